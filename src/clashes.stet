// Refuses a run whose outputs would overwrite an input, or one another.
//
// No output may share a place with an input. Two outputs may share one only in these ways:
// - Any of them may go to /dev/null.
// - A list that names a stream may follow the series, if that's printed because there's no --out.
// - The two lists may share a pipe or a device, or a file that both name as a stream.
import io
import ./command_line { Options }
import ./failures { Failure, cannot_access, cannot_start, lost_output }
import ./streams { standard_output }
import ./targets { Target, Targets }

// The lists either have a place each, or share one stream. That has to be opened just once, since a
// named pipe's reader would stop after the first list, and a descriptor's file has to be empty.
pub type Sharing = apart | one_stream

pub fn overwriting(output: Target, kept: Str) -> Failure {
  cannot_start("writing {output.name} would overwrite {kept}")
}

fn refuse_over(output: Target, name: Str, path: Path) {
  if io.is_same_file(output.path, path) { fail overwriting(output, name) }
}

fn refuse_over_inputs(output: Target, options: Options) {
  refuse_over(output, options.sensors.text(), options.sensors.path())
  refuse_over(output, options.readings.text(), options.readings.path())
}

fn refuse_over_series(list: Target, series: Target?) {
  if series is some(out) and not out.is_discarded() { refuse_over(list, out.name, out.path) }
}

fn sharing_of_lists(gaps: Target, fills: Target) -> Sharing {
  if not io.is_same_file(fills.path, gaps.path) { return :apart }
  both_name_stream = gaps.names_stream() and fills.names_stream()
  if not both_name_stream and streams.is_on_disk(gaps.path) { fail overwriting(fills, gaps.name) }

  :one_stream
}

fn refuse_to_print_into(name: Str, path: Path) {
  if io.stat(standard_output())?.kind == :file and io.is_same_file(standard_output(), path) {
    fail cannot_start("standard output is {name}, so the merged series can't be printed")
  }
}

// The shell may have pointed standard output at one of the run's other files.
fn refuse_to_print_into_files(options: Options, targets: Targets) {
  refuse_to_print_into(options.sensors.text(), options.sensors.path())
  refuse_to_print_into(options.readings.text(), options.readings.path())
  for target in [targets.gaps, targets.fills] {
    if target is some(list) and not list.names_stream() {
      refuse_to_print_into(list.name, list.path)
    }
  }
}

// Only sees the files that are there already.
pub fn refuse(options: Options, targets: Targets) -> Sharing {
  {
    if targets.out is some(out) { refuse_over_inputs(out, options) }
    for target in [targets.gaps, targets.fills] {
      list = target else continue
      refuse_over_inputs(list, options)
      refuse_over_series(list, targets.out)
    }

    sharing: Sharing = match (targets.gaps, targets.fills) {
      (some(gaps), some(fills)) => sharing_of_lists(gaps, fills)
      else => :apart
    }

    if targets.out is none { refuse_to_print_into_files(options, targets) }
    sharing
  } catch io.Error(e) {
    fail cannot_access(e)
  }
}

// Two names for a new file may only be told to be the same once it exists, as on a disk that
// ignores case. So each list is checked again, against the outputs that have been saved by then.
pub fn refuse_over_saved(list: Target, options: Options, out: Target?, gaps: Target? = none) {
  {
    refuse_over_series(list, out)
    if gaps is some(saved) { refuse_over(list, saved.name, saved.path) }
  } catch e {
    refusal = match e {
      Failure(failure) => failure
      io.Error(error) => cannot_access(error)
    }

    // With --append, it's too late for an exit code that says nothing was added.
    fail if options.append { lost_output(refusal.message) } else { refusal }
  }
}
