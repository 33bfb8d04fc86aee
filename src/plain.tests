// The plain version: one moment at a time, from the spec's words. It shares only types with the
// vector code.
import csv
import printf
import ./merging { Correction, Merged, Plan, Readings }
import ./sensors { Backup, Screen, Setup, Units }

pub fn is_valid(reading: F64, screen: Screen) -> Bool {
  if reading.is_nan() or reading < screen.min or reading > screen.max { return false }
  not screen.failure_codes.any(code => code == reading)
}

fn choose(readings: Readings, plan: Plan, moment: Int) -> (F64, Int) {
  if is_valid(readings.main[moment], plan.main) { return (readings.main[moment], 0) }
  for index, backup in plan.backups {
    reading = readings.backups[index][moment]
    if is_valid(reading, backup.screen) {
      return ((reading - backup.units.zero) * backup.units.scale + backup.offset, index + 1)
    }
  }

  (F64.nan(), -1)
}

pub fn merge(readings: Readings, plan: Plan) -> Merged {
  chosen = List.filled_by(readings.main.size, moment => choose(readings, plan, moment))
  Merged { values: chosen.map(pair => pair.0), sources: chosen.map(pair => pair.1) }
}

pub fn differences(
  main: [F64],
  main_screen: Screen,
  readings: [F64],
  backup: Correction,
) -> List<F64> {
  var found = List<F64>()
  for moment, reading in readings {
    if is_valid(main[moment], main_screen) and is_valid(reading, backup.screen) {
      found.push(main[moment] - (reading - backup.units.zero) * backup.units.scale)
    }
  }

  found
}

pub fn median(items: [F64]) -> F64 {
  ordered = items.sorted()
  (ordered[(items.size - 1) / 2] + ordered[items.size / 2]) / 2.0
}

// A local offset, and the medians that it came from.
pub data Local { before: F64? = none, after: F64? = none, offset: F64? = none }

// `all` has a difference for every moment, which is NaN unless the moment is shared.
pub fn local(all: [F64], window: Int, i: Int) -> Local {
  var earlier = List<Int>(), later = List<Int>()
  for moment in reverse 0..i {
    if earlier.size == window { break }
    if not all[moment].is_nan() { earlier.push(moment) }
  }

  for moment in i + 1..all.size {
    if later.size == window { break }
    if not all[moment].is_nan() { later.push(moment) }
  }

  if earlier.is_empty() and later.is_empty() { return Local {} }
  (left, right) = (earlier.map(moment => all[moment]), later.map(moment => all[moment]))
  if later.is_empty() { return Local { before: median(left), offset: median(left) } }
  if earlier.is_empty() { return Local { after: median(right), offset: median(right) } }
  (before, after, p, q) = (median(left), median(right), F64(earlier[0]), F64(later[0]))
  Local { before, after, offset: before + (after - before) * ((F64(i) - p) / (q - p)) }
}

// `main` is the main sensor's number as it was written, and `names` are in order of trust.
pub fn row(time: Str, main: Str, value: F64, source: Int, names: [Text], decimals: Int?) -> Text {
  if source == -1 { return "{time},,gap\n" }
  if source == 0 { return "{time},{main},{names[0]}\n" }
  text = if decimals is some(places) { value.to_fixed(places) } else { "{value}" }
  "{time},{if text.to_float() == 0.0 { text.trim_prefix("-") } else { text }},{names[source]}\n"
}

// A row of READINGS. `cells` has each sensor's text, in order of trust.
pub data Row { time: Text, cells: List<Text> }

// A mistake in READINGS. `what` is the message's words after the line number.
pub data Refused { line: Int, what: LogLine }

pub fn is_number_in_other_style(cell: Str) -> Bool {
  var mended = ""
  for character in cell.chars {
    if character == '−' {
      mended.push('-')
    } else if character != ',' {
      mended.push_char(character)
    }
  }

  cell.trim().to_float() is none and mended.trim().to_float() is not none
}

pub fn quoted_if_needed(cell: Str) -> Text {
  is_plain = not cell.bytes.any(byte => byte is ',' | '"' | '\r' | '\n')
  if is_plain { cell } else { `"` + cell.replace(`"`, `""`) + `"` }
}

fn as_names(cells: [Text]) -> List<Text> {
  ([copy cells[0].trim_prefix("\u{feff}")] + cells[1..]).map(cell => copy cell.trim())
}

// `lines` are the file's own, from the row's first to its last.
pub fn may_have_stray_quote(lines: [Str], header: [Text]) -> Bool {
  lines.size > 1 and lines.all(line => line == "" or line.count(",") == header.size - 1)
}

// The moments in a file that's valid CSV, but for byte-order marks at the start of later headers.
// Its header has to have each of the setup's columns.
pub fn moments(setup: Setup, file: Str) -> List<Row> {
  var reader = csv.reader(file.replace("\n\u{feff}\"", "\n\""), ','), rows = List<Row>()
  while reader.next() and reader.row.all(cell => cell.trim() == "") {}
  header = as_names(reader.row)
  names = [setup.main.column] + setup.backups.map(backup => backup.column)
  time = header.find(setup.time_column) else panic("there's no time column")
  columns = names.map(name => header.find(name) else panic("a sensor has no column"))
  lines = file.lines()
  while reader.next() {
    (cells, line) = (reader.row, reader.line)
    if cells.size != header.size {
      fail Refused { line, what: "a row has a different number of cells than the header" }
    }

    if cells.all(cell => cell.trim() == "") or as_names(cells) == header { continue }
    if as_names(cells)[time] == setup.time_column {
      fail Refused { line, what: "the headers differ: this one isn't the same as the first" }
    }

    if may_have_stray_quote(lines[line - 1..line + cells.sum(cell => cell.count("\n"))], header) {
      fail Refused {
        line,
        what: "a quote may be stray, since this row runs over several lines that each look like a row",
      }
    }

    for column in columns {
      if is_number_in_other_style(cells[column]) {
        fail Refused {
          line,
          what: "column {header[column]} has {cells[column]}, but a number can't have a comma or a Unicode minus",
        }
      }
    }

    rows.push(Row { time: quoted_if_needed(cells[time]), cells: columns.map(at => cells[at]) })
  }

  rows
}

// All that a run writes.
pub data Written { series: Text, gaps: Text, fills: Text, summary: Text }

pub data NoOffset { column: Text }

fn column_of(rows: [Row], sensor: Int) -> List<F64> {
  rows.map(row => row.cells[sensor].trim().to_float() else F64.nan())
}

// Returns a backup's correction, and what the summary says of its offset.
fn calibrate(
  main: [F64],
  main_screen: Screen,
  readings: [F64],
  backup: Backup,
) -> (Correction, Text) {
  screen = Screen { min: backup.min, max: backup.max, failure_codes: backup.failure_codes }
  bare = Correction { screen, units: Units { zero: backup.zero, scale: backup.scale }, offset: 0.0 }
  shared_moments = differences(main, main_screen, readings, bare)
  if not shared_moments.is_empty() {
    offset = 0.0 + median(shared_moments)
    count = shared_moments.size.with_noun("moment")
    note = "offset {printf.format_double(offset, 'g', 6)}, learned from {count}"
    return (Correction { ..bare, offset }, note)
  }

  if not readings.any(reading => is_valid(reading, screen)) { return (bare, "never valid") }
  offset = backup.fallback_offset else fail NoOffset { column: backup.column }
  (Correction { ..bare, offset }, "offset {offset}, its fallback, since none could be learned")
}

// Each moment's local offset, if the backup that supplied it has a window.
fn locals(setup: Setup, readings: Readings, plan: Plan, sources: [Int]) -> List<Local> {
  var found = List.filled(sources.size, Local {})
  for index, backup in setup.backups {
    window = backup.window?.to_int() else continue
    all = List.filled_by(sources.size, at => {
      (main, reading) = (readings.main[at], readings.backups[index][at])
      differences([main], plan.main, [reading], plan.backups[index]).first() else F64.nan()
    })

    for at, source in sources {
      if source == index + 1 { found[at] = local(all, window, at) }
    }
  }

  found
}

fn gap_rows(rows: [Row], sources: [Int]) -> List<Text> {
  var listed = List<Text>(), length = 0
  for moment, source in sources {
    length = if source == -1 { length + 1 } else { 0 }
    if length > 0 and sources.get(moment + 1) != -1 {
      listed.push("{rows[moment + 1 - length].time},{rows[moment].time},{length}\n")
    }
  }

  listed
}

fn in_full(number: F64?) -> Text { "{number else return ""}" }

// `labels` are in order of trust, and `around` has each moment's local offset.
fn fill_rows(rows: [Row], sources: [Int], labels: [Text], plan: Plan, around: [Local]) -> Text {
  var listed = "first_time,last_time,moments,source,first_offset,last_offset,before,after\n"
  var first = 0
  for last, source in sources {
    if sources.get(last - 1) != source { first = last }
    if source < 1 or sources.get(last + 1) == source { continue }
    offsets = [first, last].map(at => around[at].offset else plan.backups[source - 1].offset)
    listed.add("{rows[first].time},{rows[last].time},{last - first + 1},{labels[source]},")
    listed.add(
      "{offsets[0]},{offsets[1]},{in_full(around[last].before)},{in_full(around[last].after)}\n"
    )
  }

  listed
}

// The whole command.
pub fn run(setup: Setup, rows: [Row], decimals: Int?) -> Written {
  main = column_of(rows, 0)
  screen = Screen {
    min: setup.main.min,
    max: setup.main.max,
    failure_codes: setup.main.failure_codes,
  }

  backups = List.filled_by(setup.backups.size, index => column_of(rows, index + 1))
  calibrated =
    List.filled_by(backups.size, k => calibrate(main, screen, backups[k], setup.backups[k]))
  plan = Plan { main: screen, backups: calibrated.map(pair => pair.0) }
  readings = Readings { main, backups }
  merged = merge(readings, plan)
  (sources, around) = (merged.sources, locals(setup, readings, plan, merged.sources))
  values = List.filled_by(rows.size, at => {
    offset = around[at].offset else return merged.values[at]
    backup = setup.backups[sources[at] - 1]
    (readings.backups[sources[at] - 1][at] - backup.zero) * backup.scale + offset
  })

  names = [setup.main.column] + setup.backups.map(backup => backup.column)
  labels = names.map(name => quoted_if_needed(name))
  var series = "time,value,source\n"
  for at, given in rows {
    series.add(row(given.time, given.cells[0].trim(), values[at], sources[at], labels, decimals))
  }

  var summary = "{names[0]}: {sources.count(source => source == 0).with_noun("value")} kept\n"
  for index, (_, note) in calibrated {
    supplied = sources.count(source => source == index + 1).with_noun("value")
    summary.add("{names[index + 1]}: {supplied} supplied; {note}")
    var applied = List<F64>()
    for at, source in sources {
      if source == index + 1 and around[at].offset is some(offset) { applied.push(0.0 + offset) }
    }

    spelled = applied.sorted().map(offset => printf.format_double(offset, 'g', 6))
    if not spelled.is_empty() {
      summary.add("; local offsets {spelled[0]} to {spelled[spelled.size - 1]}")
    }

    summary.add("\n")
  }

  gaps = gap_rows(rows, sources)
  summary.add("{sources.count(source => source == -1).with_commas()} of ")
  summary.add("{rows.size.with_noun("moment")} still missing, in {gaps.size.with_noun("gap")}\n")
  fills = fill_rows(rows, sources, labels, plan, around)
  Written { series, gaps: "first_time,last_time,moments\n" + gaps.join(""), fills, summary }
}
