// The command: its options, its files and its exit codes.
import cli
import io
import parallel
import system
import ./merging { Correction, Plan }
import ./offsets { Offset }
import ./output
import ./sensors { Setup }
import ./series { Series }
import ./summary
import ./tally { Tally }
import ./blocks

// Builds one clean series from a main sensor and its backups, and labels each value's source.
data Options {
  sensors: cli.File,           // JSON with each sensor's range and units, in order of trust
  readings: cli.File,          // CSV with a row for each moment
  out: cli.File?,              // write the merged series here, and not to standard output
  gaps: cli.File?,             // list the gaps that remain here
  decimals: output.Decimals?,  // round each replacement to N places
  quiet: Bool,                 // print no summary
}

Options is cli.Cli {
  sensors as "SENSORS", readings as "READINGS", out as "-o --out", quiet as "-q --quiet"
}

table Trouble  | exit_code: u8 {
  bad_input    | 1
  cannot_start | 2
  lost_output  | 3
}

type Failure { trouble: Trouble, message: Text }

fn read_setup(file: cli.File) -> Setup {
  text = io.read(file.path()) catch e { fail Failure { trouble: :cannot_start, message: "{e}" } }
  sensors.parse(text) catch e {
    fail Failure { trouble: :bad_input, message: "{file.text()}: {e}" }
  }
}

fn read_series(file: cli.File, setup: Setup) -> Series {
  series.read(io.reader(file.path()), setup) catch e {
    fail match e {
      io.Error(error) => Failure { trouble: :cannot_start, message: "{error}" }
      blocks.Problem(problem) => Failure {
        trouble: :bad_input,
        message: "{file.text()}: {problem}",
      }
    }
  }
}

fn learn_offsets(setup: Setup, input: Series) -> List<Offset> {
  offsets.learn(setup, input) catch e { fail Failure { trouble: :bad_input, message: "{e}" } }
}

fn make_plan(setup: Setup, learned: [Offset]) -> Plan {
  backups = List.filled_by(setup.backups.size, index => {
    backup = setup.backups[index]
    Correction { screen: backup.screen(), units: backup.units(), offset: learned[index].amount() }
  })

  Plan { main: setup.main.screen(), backups }
}

// Only this many blocks' output is held at a time.
const blocks_per_batch = 32

fn write_merged(to: Path?, input: Series, plan: Plan, style: output.Style) -> Tally {
  sensor_count = 1 + plan.backups.size
  var total = Tally.new(sensor_count)
  io.save_or_print(to, add => {
    add(output.header)
    for batch in input.blocks.chunks(blocks_per_batch) {
      parts = parallel.map(batch, block => {
        merged = merging.merge(block.readings, plan)
        (output.rows(block, merged, style), Tally.of(merged.sources, sensor_count))
      })

      for (text, part) in parts {
        add(text)
        total.append(part)
      }
    }
  })

  total
}

fn write_gaps(to: Path, input: Series, total: Tally) {
  io.save_or_print(to, add => {
    add(output.gaps_header)
    for run in total.gaps { add(output.gap_row(run, input)) }
  })
}

fn refuse_to_overwrite(target: cli.File?, other: cli.File?) {
  (some(file), some(kept)) = (target, other) else return
  is_same = io.is_same_file(file.path(), kept.path()) catch e {
    fail Failure { trouble: :cannot_start, message: "{e}" }
  }

  if is_same {
    fail Failure {
      trouble: :cannot_start,
      message: "writing {file.text()} would overwrite {kept.text()}",
    }
  }
}

fn run(options: Options) {
  refuse_to_overwrite(options.out, options.sensors)
  refuse_to_overwrite(options.out, options.readings)
  refuse_to_overwrite(options.gaps, options.sensors)
  refuse_to_overwrite(options.gaps, options.readings)
  refuse_to_overwrite(options.gaps, options.out)

  setup = read_setup(options.sensors)
  input = read_series(options.readings, setup)
  learned = learn_offsets(setup, input)
  style = output.Style.new(setup, options.decimals)
  total = write_merged(options.out?.path(), input, make_plan(setup, learned), style) catch e {
    fail Failure { trouble: :lost_output, message: "the merged series wasn't written: {e}" }
  }

  if options.gaps is some(file) {
    // Two names for a new file can only be told to be the same now that it exists.
    refuse_to_overwrite(file, options.out)
    write_gaps(file.path(), input, total) catch e {
      fail Failure { trouble: :lost_output, message: "the gaps weren't written: {e}" }
    }
  }

  if not options.quiet { io.print_error(summary.text(setup, learned, total)) }
}

fn main() -> u8 {
  options = cli.read<Options>("fill-gaps") catch e { return cli.report(e) }
  run(options) catch failure {
    return io.report(
      failure.trouble.exit_code,
      "fill-gaps: {system.unquoted_line(failure.message)}",
    )
  }

  0
}
