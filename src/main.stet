// Runs the command's stages in order, and claims what a run may do to files.
import cli
import file_changes
import file_details
import io
import sockets { Signals }
import system { Disk, Fs, Stdin }
import ./append_checks
import ./appending
import ./clashes
import ./command_line { Options }
import ./failures { Failure, cannot_access, lost_output }
import ./inputs
import ./merging
import ./offsets
import ./output
import ./places
import ./planning
import ./series
import ./stopping { Stopped }
import ./streams { standard_output }
import ./summary
import ./targets { Target, Targets, null_device }
import ./writing

fn series_lost(error: io.Error) -> Failure {
  lost_output("the merged series wasn't written: {error}")
}

fn write_merged(options: Options, out: Target?, job: writing.Job) -> writing.Outcome {
  writing.write_merged(out?.path, job, out?.mode(options) else :replace) catch e {
    match e {
      io.Error(error) => fail series_lost(error)
      series.Unreadable(error) => {
        // With --append, 2 says that nothing was written, and a stream may have some of the rows.
        is_cut = options.append
          and out is some(file)
          and not file.is_discarded()
          and (file.is_stream() catch _ { true })
        fail if is_cut { series_lost(error.cause) } else { cannot_access(error.cause) }
      }
      Stopped(stopped) => fail stopped
    }
  }
}

fn write_list(options: Options, to: Target, lists: writing.Lists, listing: writing.Listing) {
  writing.write_list(to.path, lists, listing, to.mode(options)) catch io.Error(e) {
    fail lost_output("{listing.if_lost}: {e}")
  }
}

spec fn was_told_from_inputs(path: Path, options: Options) -> Bool {
  io.is_same_file(path, options.sensors.path()) returned false
    and io.is_same_file(path, options.readings.path()) returned false
}

// Only a regular file keeps what's printed. One terminal can be both an input and the output.
spec fn printing_was_told_from(kept: Path) -> Bool {
  io.is_same_file(standard_output(), kept) returned false
    or any io.stat(path) returned found { path == standard_output() and found?.kind != :file }
}

spec fn header_was_checked(target: Target?, header: Str) -> Bool {
  if target is some(file) and not file.names_stream() {
    streams.is_stream(file.path) returned true
      or appending.can_add_to(file.path, header) returned true
  }
}

// These headers are spelled out, so that they don't come from the code that writes them.
spec fn headers_were_checked(targets: Targets) -> Bool {
  header_was_checked(targets.out, "time,value,source\n")
    and header_was_checked(targets.gaps, "first_time,last_time,moments\n")
    and header_was_checked(
      targets.fills,
      "first_time,last_time,moments,source,first_offset,last_offset,before,after\n",
    )
}

fn run(options: Options, targets: Targets) {
  // Output is only printed or saved whole, and once it's known not to be going to an input.
  claim never uses files except [
    files.read,
    file_changes.save_by_writer,
    file_changes.Writer.add,
    io.save_or_print,
    io.open_appender,
    io.remove,
  ]
  claim never uses Stdout except [io.save_or_print]
  claim before file_changes.save_by_writer(path, _, _) { was_told_from_inputs(path, options) }
  claim before io.save_or_print(to, _) {
    match to {
      some(path) => was_told_from_inputs(path, options)
      none => printing_was_told_from(options.sensors.path())
        and printing_was_told_from(options.readings.path())
    }
  }

  // Only --append locks a file, or removes one that it has found empty, and neither is an input.
  claim before io.open_appender(path) { options.append and was_told_from_inputs(path, options) }
  claim before io.remove(path) {
    options.append
      and was_told_from_inputs(path, options)
      and io.exists(path) returned false
      and last io.stat(path) returned found
      and found?.size == 0
  }

  // With --append, no output is made or written until each has passed the check of its header.
  claim before io.open_appender(_) { headers_were_checked(targets) }
  claim before file_changes.save_by_writer(_, _, _) {
    if options.append { headers_were_checked(targets) }
  }

  claim before io.save_or_print(_, _) {
    if options.append { headers_were_checked(targets) }
  }

  // With --append, a run that has added to a file can only fail by losing output, or be stopped.
  claim if options.append and fails Failure { trouble: :bad_input | :cannot_start, .. } {
    not writing.write_merged returned _ and writing.write_list never called
  }

  // Nor can one that may have begun to write to a stream, which can't be taken back.
  claim if options.append and fails Failure { trouble: :bad_input | :cannot_start, .. } {
    if targets.out is some(out) {
      not writing.write_merged called
        or out.path.display() == "/dev/null"
        or (not out.names_stream() and streams.is_stream(out.path) returned false)
    }
  }

  // A list never replaces the series, wherever that went, and the record never replaces the gaps.
  claim before writing.write_list(path, _, listing) {
    (if listing is :fills { targets.fills } else { targets.gaps }) is some(file)
      and path == file.path
      and match targets.out {
        some(out) =>
          out.path.display() == "/dev/null" or io.is_same_file(path, out.path) returned false
        none => file.names_stream() or printing_was_told_from(file.path)
      }
  }

  claim before writing.write_list(path, _, listing) {
    if listing is :fills and targets.gaps is some(gaps) {
      io.is_same_file(path, gaps.path) returned false
    }
  }

  // The merge follows the plan for this setup and these offsets.
  claim before merging.merge(_, plan) {
    last planning.make_plan returned made and identical(plan, made)
  }

  claim before planning.make_plan(setup, learned) {
    last inputs.read_setup returned parsed
      and identical(setup, parsed)
      and any offsets.learn(given, _) returned found {
        identical(given, setup) and identical(found, learned)
      }
  }

  // The rows are labelled with this setup's names, and rounded as the options say.
  claim before writing.write_merged(_, job) {
    last inputs.read_setup returned parsed
      and last output.Style.new(named, decimals) returned style
      and identical(named, parsed)
      and decimals == options.decimals
      and job.style == style
  }

  is_one_stream = clashes.refuse(options, targets) is :one_stream
  if options.append { append_checks.refuse(targets) }

  setup = inputs.read_setup(options.sensors)
  (input, learned) = inputs.read_series(options.readings, setup)
  outcome = write_merged(options, targets.out, writing.Job {
    input: take input,
    plan: planning.make_plan(setup, learned),
    style: output.Style(setup, options.decimals),
    lists_gaps: targets.gaps is not none,
    lists_fills: targets.fills is not none,
  })

  report = summary.text(setup, learned, outcome.total, outcome.spreads)
  lists = outcome.into_lists()

  if targets.gaps is some(file) {
    clashes.refuse_over_saved(file, options, targets.out)
    write_list(options, file, lists, if is_one_stream { :both } else { :gaps })
  }

  if targets.fills is some(file) and not is_one_stream {
    clashes.refuse_over_saved(file, options, targets.out, targets.gaps)
    write_list(options, file, lists, :fills)
  }

  if not options.quiet { io.print_error(report) }
}

spec fn leads_to(option: cli.File?, path: Path) -> Bool {
  option is some(file)
    and (path == file.path()
      or (path == null_device() and io.is_same_file(file.path(), null_device()) returned true)
      or any places.file_behind(link) returned behind { link == file.path() and behind == path })
}

spec fn stands_for(target: Target?, option: cli.File?) -> Bool {
  match (target, option) {
    (none, none) => true
    (some(found), some(file)) => found.name == file.text() and leads_to(option, found.path)
    else => false
  }
}

fn start(options: Options) {
  // Each output goes where its own option leads.
  claim before run(given, targets) {
    identical(given, options)
      and stands_for(targets.out, options.out)
      and stands_for(targets.gaps, options.gaps)
      and stands_for(targets.fills, options.fills)
  }

  // Nothing else is done to a file. Moving the streams to one's end adds nothing, and makes none.
  claim never uses files except [files.read, file_details.append, run]
  claim never uses Stdout except [run]
  claim before file_details.append(path, added, _) {
    added.is_empty() and last io.stat(path) returned found and found?.kind == :file
  }

  // This comes first, since a refusal's message could overwrite rows too.
  streams.keep_at_end(options)
  run(options, Targets.of(options))
}

// The path is where one of the three output options leads.
spec fn is_output(path: Path, options: Options) -> Bool {
  leads_to(options.out, path) or leads_to(options.gaps, path) or leads_to(options.fills, path)
}

// package.stet lets the program read anything, so these claims say what it does read. It gets a
// file's contents only by `io.read`, or from a file that `io.open` or `io.open_appender` has
// opened.
claim never uses files except [
  // These only look at names, folders and links.
  io.stat,
  io.stat_no_follow,
  io.exists,
  io.is_same_file,
  io.real_path,
  file_details.link_target,
  Disk.save_target,

  // These only write or remove.
  file_changes.save_by_writer,
  file_changes.Writer.add,
  io.save_or_print,
  file_details.append,
  io.remove,

  // These are the three ways to a file's contents.
  io.read,
  io.open,
  io.open_appender,

  // These need a file that's open already.
  io.File.size,
  io.File.stat,
  io.File.read_at,
  io.File.read_exact,
  io.File.reader,
  io.Reader.fill,
]

// A save or a look at a name reads no contents, and standard input is only read as a named input.
claim never uses Fs.read except [
  io.read,
  io.open_appender,
  io.File.read_at,
  io.File.read_exact,
  io.Reader.fill,
]

claim never uses Stdin except [io.Reader.fill]

// The three ways are only given the two inputs and, with --append, the outputs.
claim before io.read(path, _) {
  any cli.read<Options>(_, _, _, _, _) returned options { path == options.sensors.path() }
}

claim before io.open(path) {
  any cli.read<Options>(_, _, _, _, _) returned options {
    path == options.readings.path() or (options.append and is_output(path, options))
  }
}

claim before io.open_appender(path) {
  any cli.read<Options>(_, _, _, _, _) returned options {
    options.append and is_output(path, options)
  }
}

// A save writes to a hidden file first, so it only runs where a signal lets it remove that.
claim before file_changes.save_by_writer(_, _, _) inside stopping.at_signal { true }
claim before io.save_with(_, _, _) inside stopping.at_signal { true }

fn main() -> u8 {
  options = cli.read<Options>("fill-gaps") catch e { return cli.report(e) }
  start(options) catch e {
    return match e {
      Failure(failure) =>
        io.report(failure.trouble.exit_code, "fill-gaps: {system.unquoted_line(failure.message)}")
      Stopped(stopped) => {
        Signals.exit_with_signal(stopped.signal)
        stopped.signal.exit_code()
      }
    }
  }

  0
}
