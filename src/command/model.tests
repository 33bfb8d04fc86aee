// Compares the whole command with the plain version, on drawn inputs.
import csv
import random
import server/scenarios { CommandResult, read_file }
import ../drawn
import ../main { refusal, run_on, with_tool }
import ../merging { Correction, Plan, Readings }
import ../offsets
import ../plain
import ../sensors { Backup, Main, Screen, Setup, Units }
import ../series

// The cells that a generated file has, each with the reading that it stands for.
table Cell | text: Str | reading: F64 {
  empty    | ""        | F64.nan()
  word     | "ERR"     | F64.nan()
  code     | "3"       | 3.0
  lowest   | "-2.0"    | -2.0
  too_low  | "-2.01"   | -2.01
  fraction | "0.1"     | 0.1
  whole    | "7"       | 7.0
  highest  | "1e1"     | 10.0
  too_high | "10.5"    | 10.5
}

// The order of trust is a, c, b, which isn't the order of the columns.
const model_setup = Setup {
  time_column: "t",
  main: Main { column: "a", min: -2.0, max: 10.0, failure_codes: [3.0] },
  backups: [
    Backup {
      column: "c",
      min: 0.0,
      max: 10.0,
      failure_codes: [7.0],
      zero: 1.0,
      scale: 0.3,
      fallback_offset: 4.0,
    },
    Backup { column: "b", min: -2.0, max: 11.0, scale: -2.0, fallback_offset: 5.0 },
  ],
}

fn model_backup(
  readings: Readings,
  main: Screen,
  index: Int,
  uncalibrated: Correction,
) -> Correction {
  differences = plain.differences(readings.main, main, readings.backups[index], uncalibrated)
  if differences.is_empty() { return uncalibrated }
  Correction { ..uncalibrated, offset: plain.median(differences) }
}

test "the whole command matches the plain version" (rows: List<(Cell, Cell, Cell)>) with scenarios {
  readings = Readings {
    main: rows.map(row => row.0.reading),
    backups: [rows.map(row => row.2.reading), rows.map(row => row.1.reading)],
  }

  a = Screen { min: -2.0, max: 10.0, failure_codes: [3.0] }
  c = Correction {
    screen: Screen { min: 0.0, max: 10.0, failure_codes: [7.0] },
    units: Units { zero: 1.0, scale: 0.3 },
    offset: 4.0,
  }

  b = Correction {
    screen: Screen { min: -2.0, max: 11.0 },
    units: Units { scale: -2.0 },
    offset: 5.0,
  }

  plan = Plan {
    main: a,
    backups: [model_backup(readings, a, 0, c), model_backup(readings, a, 1, b)],
  }

  merged = plain.merge(readings, plan)

  var input = "b,t,a,c\n", expected = "time,value,source\n"
  for moment, row in rows {
    input.add("{row.1.text},{moment},{row.0.text},{row.2.text}\n")
    expected.add(match merged.sources[moment] {
      0 => "{moment},{row.0.text},a\n"
      1 => "{moment},{merged.values[moment]},c\n"
      2 => "{moment},{merged.values[moment]},b\n"
      else => "{moment},,gap\n"
    })
  }

  with_tool(() => {
    expect run_on(input, "-q", model_setup) == CommandResult { stdout: expected }
  })
}

// A drawn run. Its `rows` are none if the plain version has to find them in the file.
data Case {
  setup: Setup,
  file: Text,
  rows: List<plain.Row>? = none,
  decimals: Int? = none,
  is_saved: Bool = false,
  has_record: Bool,
}

// A file with no mistakes, and any options. `padding` is the size of a column that isn't read.
fn sound_case(seed: u64, moments: Int, padding: Size, has_windows: Bool = false) -> Case {
  var rng = random.new(seed)
  var setup = drawn.any_setup(edit rng)
  if has_windows { setup = drawn.with_any_windows(edit rng, setup) }
  rows = drawn.any_rows(edit rng, setup, moments)
  decimals: Int? = if rng.chance(0.5) { rng.below(5) } else { none }
  is_saved = rng.chance(0.5)
  file = drawn.any_file(edit rng, setup, rows, padding)
  Case { setup, file, rows, decimals, is_saved, has_record: rng.chance(0.5) }
}

// A spreadsheet's file, which may have odd names, rows to skip and mistakes.
fn export_case(seed: u64, moments: Int, padding: Size, has_windows: Bool = false) -> Case {
  var rng = random.new(seed)
  usual = drawn.any_setup(edit rng)
  var setup = drawn.with_any_names(edit rng, usual)
  if has_windows { setup = drawn.with_any_windows(edit rng, setup) }
  file = drawn.any_export(edit rng, setup, moments, padding)
  Case { setup, file, has_record: has_windows }
}

fn expect_plain_results(case: Case) {
  var options = "--gaps gaps"
  if case.is_saved { options.add(" -o out") }
  if case.decimals is some(places) { options.add(" --decimals {places}") }
  if case.has_record { options.add(" --fills fills") }
  found = run_on(case.file, options, case.setup)
  expected = {
    rows = copy case.rows else plain.moments(case.setup, case.file)
    plain.run(case.setup, rows, case.decimals)
  } catch e {
    expect found == refusal(1, match e {
      plain.Refused(row) => "in: line {row.line}: {row.what}"
      plain.NoOffset(backup) => "{offsets.NoOverlap { column: backup.column }}"
      csv.ParseError(_) => panic("an export is valid CSV")
    })

    expect read_file("out") is none and read_file("gaps") is none and read_file("fills") is none
    return
  }

  stdout = if case.is_saved { "" } else { expected.series }
  expect found == CommandResult { stdout, stderr: expected.summary }
  expect read_file("out") == if case.is_saved { expected.series } else { none }
  expect read_file("gaps") == expected.gaps
  expect read_file("fills") == if case.has_record { expected.fills } else { none }
}

test "every output matches the plain version's, for any setup" (seed: u64, moments: u8)
    with scenarios {
  with_tool(() => expect_plain_results(sound_case(seed, moments, 1)))
}

test "a file of several pieces gives the plain version's results" (seed: u64) with scenarios {
  with_tool(() => expect_plain_results(sound_case(seed, 200, series.usual_piece_bytes / 60)))
}

test "pieces of many moments give the plain version's results" with scenarios {
  with_tool(() => expect_plain_results(sound_case(each(1, 2, 3), 12_000, 8)))
}

test "a spreadsheet's file gives the plain version's results, or its first mistake" (
  seed: u64,
  moments: u8,
) with scenarios {
  with_tool(() => expect_plain_results(export_case(seed, moments, 1)))
}

test "a spreadsheet's file of several pieces gives the plain version's results" (seed: u64)
    with scenarios {
  with_tool(() => expect_plain_results(export_case(seed, 200, series.usual_piece_bytes / 60)))
}

test "a run with windows matches the plain version" (seed: u64, moments: u8) with scenarios {
  with_tool(() => expect_plain_results(sound_case(seed, moments, 1, has_windows: true)))
}

test "windows that span several pieces give the plain version's results" (seed: u64)
    with scenarios {
  with_tool(
    () => expect_plain_results(
      sound_case(seed, 200, series.usual_piece_bytes / 40, has_windows: true)
    )
  )
}

test "a spreadsheet's file gives the plain version's results with windows too" (
  seed: u64,
  moments: u8,
) with scenarios {
  with_tool(() => expect_plain_results(export_case(seed, moments, 1, has_windows: true)))
}
