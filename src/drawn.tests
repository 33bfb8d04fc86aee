// Draws inputs for the tests. Each sensor has settings of its own, so that giving it another's
// changes the output.
import random { Rng }
import ./merging { Correction, Plan, Readings }
import ./plain { Row }
import ./sensors { Backup, Main, Screen, Setup, Units }

fn any_backup(edit rng: Rng, column: Text) -> Backup {
  low = F64(rng.below(40) - 20)
  fallback_offset: F64? = if rng.chance(0.8) { F64(rng.below(80) - 40) / 8.0 } else { none }
  Backup {
    column,
    min: low,
    max: low + F64(rng.below(30)),
    failure_codes: List.filled_by(rng.below(3), _ => low + F64(rng.below(9))),
    zero: F64(rng.below(20) - 10),
    scale: [1.0, 0.125, -2.0, 0.3, 5.0 / 9.0][rng.below(5)],
    fallback_offset,
  }
}

pub fn any_setup(edit rng: Rng) -> Setup {
  like = any_backup(edit rng, "main")
  Setup {
    time_column: "t",
    main: Main { column: "main", min: like.min, max: like.max, failure_codes: like.failure_codes },
    backups: List.filled_by(rng.below(5), index => any_backup(edit rng, "backup {index}")),
  }
}

// Most backups get a window, and each has its own.
pub fn with_any_windows(edit rng: Rng, take setup: Setup) -> Setup {
  for edit backup in setup.backups {
    if rng.chance(0.7) { backup.window = [1.0, 2.0, 3.0, 8.0, 70.0][rng.below(5)] }
  }

  setup
}

// A number in the range or just outside it, which is often an end of it or a failure code.
fn any_number(edit rng: Rng, low: F64, high: F64) -> Text {
  whole = low + (rng.float() * (high - low + 3.0)).floor() - 1.0
  match rng.below(8) {
    0 => (whole + rng.float()).to_fixed(rng.below(18))
    1 => "{whole * 10.0}e-1"
    2 => " {whole.to_fixed(2)} "
    3 | 4 => "{whole + 0.5}"
    else => "{whole}"
  }
}

// A sensor may never fail, never work, fail in short bursts, or be out for long stretches.
fn any_column(edit rng: Rng, moments: Int, low: F64, high: F64) -> List<Text> {
  (out_chance, change) = ([0.0, 0.1, 0.3, 0.6, 1.0][rng.below(5)], [1.0, 0.02][rng.below(2)])
  var is_out = rng.chance(out_chance)
  List.filled_by(moments, _ => {
    if rng.chance(change) { is_out = rng.chance(out_chance) }
    if is_out { ["", "ERR", "NaN", "-9999"][rng.below(4)] } else { any_number(edit rng, low, high) }
  })
}

pub fn any_rows(edit rng: Rng, setup: Setup, moments: Int) -> List<Row> {
  var columns: List<List<Text>> = [any_column(edit rng, moments, setup.main.min, setup.main.max)]
  for backup in setup.backups {
    columns.push(any_column(edit rng, moments, backup.min, backup.max))
  }

  // Some times need quotes, and a line break in one makes the file be cut a second way.
  odd_chance = [0.0, 0.0, 0.05][rng.below(3)]
  List.filled_by(moments, moment => {
    is_odd = rng.chance(odd_chance)
    time = if is_odd { "\"{moment}{[",", "\n"][rng.below(2)]} late\"" } else { "{moment}" }
    Row { time, cells: columns.map(column => column[moment]) }
  })
}

// The columns come in any order. `padding` is the size of one that no sensor names.
pub fn any_file(edit rng: Rng, setup: Setup, rows: [Row], padding: Size) -> Text {
  var order = List.filled_by(setup.backups.size + 3, column => column)
  rng.shuffle(edit order)
  line_ending = ["\n", "\n", "\r\n"][rng.below(3)]
  header = Row { time: "t", cells: ["main"] + setup.backups.map(backup => backup.column) }
  var file = ""
  for row in [header] + rows {
    cells = [row.time, "x".repeat(padding)] + row.cells
    file.add(order.map(column => cells[column]).join(",") + line_ending)
  }

  file
}

// Bits of numbers, in every style, and of things that only look like numbers.
pub const fragments: List<Text> = ["1", "05", ",", ".", "-", "−", "–", "e", " ", "\n", `"`]

fn any_odd_cell(edit rng: Rng) -> Text {
  var cell = if rng.chance(0.5) { any_number(edit rng, -2000.0, 2000.0) } else { "" }
  for _ in 0..rng.below(3) {
    cell = fragments[rng.below(fragments.size)] + cell
    if rng.chance(0.5) { cell.add(fragments[rng.below(fragments.size)]) }
  }

  if rng.chance(0.3) { cell.replace("-", "−") } else { cell.replace(".", [".", ","][rng.below(2)]) }
}

// Quoted, it makes each of its row's lines look like a row, unless it's a comma out or has a line
// of spaces. `before` and `after` count the row's other cells.
fn any_cell_of_lines(edit rng: Rng, before: Size, after: Size) -> Text {
  var lines: List<Text> = [",".repeat(after)]
  for _ in 0..rng.below(3) {
    lines.push(["", "\r", " ", "7,".repeat(before + after)][rng.below(4)])
  }

  lines.push("7,".repeat(before))
  if rng.chance(0.3) { lines[rng.below(lines.size)].add(",") }
  lines.join("\n")
}

fn any_spaces(edit rng: Rng) -> Text { ["", "", "", "", " ", "  \t"][rng.below(6)] }

fn any_empty_row(edit rng: Rng, size: Size) -> List<Text> {
  List.filled_by(size, _ => any_spaces(edit rng))
}

// A name may be empty, need quotes, or look like a time or a reading.
pub fn with_any_names(edit rng: Rng, take setup: Setup) -> Setup {
  setup.time_column = ["t", "time", "", "10t", "é", `when, "local"`][rng.below(6)]
  setup.main.column = ["main", "7", "−5", "1,5", `rain (")`][rng.below(5)]
  setup
}

// With `mistake_chance`, it has two columns swapped, or one name changed.
fn any_later_header(edit rng: Rng, header: [Text], mistake_chance: F64) -> List<Text> {
  var names = header.map(name => any_spaces(edit rng) + name + any_spaces(edit rng))
  if rng.chance(mistake_chance) { names.swap(rng.below(names.size), rng.below(names.size)) }
  if rng.chance(mistake_chance) { names[rng.below(names.size)].add(any_odd_cell(edit rng)) }
  names
}

// A file such as a spreadsheet saves, or several joined, which may have a few mistakes. `padding`
// is the size of a usual note.
pub fn any_export(edit rng: Rng, setup: Setup, moments: Int, padding: Size) -> Text {
  header = [setup.time_column, ["note", `a "b", c`][rng.below(2)]] + setup.sensor_columns()
  (odd_chance, mistake_chance) = ([0.0, 0.1][rng.below(2)], F64(rng.below(4)) / F64(moments + 1))
  extra_chance = [0.0, 0.01, 0.3][rng.below(3)]
  var order = List.filled_by(header.size, column => column), rows = List<List<Text>>()
  rng.shuffle(edit order)
  while rng.chance(extra_chance) { rows.push(any_empty_row(edit rng, header.size)) }
  rows.push(header)
  first_rows = rows.size

  // If the time column has no name, a row with no time is a mistake.
  timeless_chance = if setup.time_column == "" { mistake_chance / 4.0 } else { extra_chance }
  for moment, row in any_rows(edit rng, setup, moments) {
    var cells = ["{moment}", "x".repeat(padding)] + row.cells
    if rng.chance(odd_chance) { cells[rng.below(2)] = any_odd_cell(edit rng) }
    if rng.chance(mistake_chance) { cells[rng.below(cells.size)] = any_odd_cell(edit rng) }
    if rng.chance(mistake_chance / 2.0) {
      place = rng.below(cells.size)
      cells[order[place]] = any_cell_of_lines(edit rng, place, cells.size - 1 - place)
    }

    if rng.chance(timeless_chance) { cells[0] = any_spaces(edit rng) }
    rows.push(cells)

    // These are headers, or are empty, or are but for one cell.
    while rng.chance(extra_chance) {
      var extra = any_empty_row(edit rng, header.size)
      if rng.chance(0.4) {
        extra = any_later_header(edit rng, header, mistake_chance / extra_chance / 4.0)
      } else if rng.chance(timeless_chance / extra_chance / 3.0) {
        extra[rng.below(extra.size)] = fragments[rng.below(fragments.size)]
      }

      rows.push(extra)
    }

    edit latest = rows[rows.size - 1]
    if rng.chance(mistake_chance / 10.0) { latest.push("") }
  }

  (line_ending, quote_chance) = (["\n", "\r\n"][rng.below(2)], [0.0, 0.3][rng.below(2)])
  var file = ""
  for at, cells in rows {
    written = (order.map(column => cells[column]) + cells[order.size..]).map(cell => {
      needed = plain.quoted_if_needed(cell)
      if needed == cell and rng.chance(quote_chance) { "\"{cell}\"" } else { needed }
    })

    is_later_header = at >= first_rows and cells[2].trim() == setup.main.column
    is_noticed = cells.size == header.size and cells[0].trim() == setup.time_column
    can_be_marked = at == 0 or (is_later_header and (is_noticed or not written[0].has('"')))
    if can_be_marked and rng.chance(0.3) { file.add("\u{feff}") }
    file.add(written.join(",") + line_ending)
    if rng.chance(odd_chance / 10.0) { file.add(line_ending) }
  }

  file
}

// Limits, codes and readings all come from these few numbers, so that they often tie.
const tying_numbers: List<F64> = [
  -9999.0, -1.0, -0.0, 0.0, 5e-324, 0.1, 1.0, 1.0000000000000002, 7.5,
]

fn any_tying_number(edit rng: Rng) -> F64 { tying_numbers[rng.below(tying_numbers.size)] }

fn any_screen(edit rng: Rng) -> Screen {
  (a, b) = (any_tying_number(edit rng), any_tying_number(edit rng))
  var failure_codes = List<F64>()
  for _ in 0..rng.below(3) { failure_codes.push(any_tying_number(edit rng)) }
  Screen { min: min(a, b), max: max(a, b), failure_codes }
}

// A reading often repeats, so that whole vectors are valid or missing.
fn any_readings(edit rng: Rng, moments: Int) -> List<F64> {
  odd = [F64.nan(), F64.infinity(), -F64.infinity(), rng.float()]
  change = if rng.chance(0.5) { 1.0 } else { 0.05 }
  var column = List<F64>(), reading = any_tying_number(edit rng)
  for _ in 0..moments {
    if rng.chance(change) {
      reading = if rng.chance(0.3) { odd[rng.below(4)] } else { any_tying_number(edit rng) }
    }

    column.push(reading)
  }

  column
}

// The merge's own inputs, with no file behind them.
pub fn any_readings_and_plan(seed: u64, moments: Int) -> (Readings, Plan) {
  var rng = random.new(seed), backups = List<Correction>(), columns = List<List<F64>>()
  for _ in 0..rng.below(5) {
    units = Units { zero: rng.normal(), scale: rng.normal() }
    backups.push(Correction { screen: any_screen(edit rng), units, offset: rng.normal() })
    columns.push(any_readings(edit rng, moments))
  }

  plan = Plan { main: any_screen(edit rng), backups }
  (Readings { main: any_readings(edit rng, moments), backups: columns }, plan)
}
