// Turns rows of CSV into blocks, which hold each sensor's readings side by side for vector code.
import csv
import ./cells { Cells, are_in_order }
import ./merging { Readings }
import ./sensors { Setup }

// Every column's name, and where the columns that matter are among them.
pub data Layout { names: List<Text>, time: Size, main: Size, backups: List<Size> }
  where time < names.size and main < names.size and time != main

// The sensors' columns, in order of trust.
pub fn Layout.sensors(self) -> List<Size> { [@main] + @backups }

pub type Problem =
  | no_header
  | missing_column(Text)
  | repeated_column(Text)
  | bad_row(line: Int, kind: csv.ErrorKind)
  | other_style(line: Int, column: Text, cell: Text)
  | other_header(line: Int)
  | stray_quote(line: Int)

Problem is Shown {
  fn text(self) -> LogLine {
    match self {
      :no_header => "there's no header row"
      :missing_column(name) => "the header has no column {name}"
      :repeated_column(name) => "the header has more than one column {name}"
      :bad_row(line, kind) => "line {line}: {kind.message()}"
      :other_style(line, column, cell) => "line {line}: column {column} has {cell}, but a number can't have a comma or a Unicode minus"
      :other_header(line) => "line {line}: the headers differ: this one isn't the same as the first"
      :stray_quote(line) => "line {line}: a quote may be stray, since this row runs over several lines that each look like a row"
    }
  }
}

pub const byte_order_mark = "\u{feff}"

// A header's names, as they're compared with another's.
fn names_in(row: [Text]) -> List<Text> {
  List.filled_by(row.size, column => {
    cell = if column == 0 { row[0].trim_prefix(byte_order_mark) } else { row[column][..] }
    copy cell.trim()
  })
}

fn find_column(header: [Text], name: Str) -> Size {
  if header.count(cell => cell.trim() == name) > 1 { fail Problem.repeated_column(name) }
  header.find_where(cell => cell.trim() == name) else fail Problem.missing_column(name)
}

spec fn is_named(header: [Text], column: Size, name: Str) -> Bool {
  column < header.size and header[column].trim() == name
}

pub fn Layout.new(header: [Text], setup: Setup) -> Layout {
  claim if succeeds {
    is_named(header, result.time, setup.time_column)
      and is_named(header, result.main, setup.main.column)
      and result.backups.size == setup.backups.size
      and every index, column in result.backups {
        is_named(header, column, setup.backups[index].column)
      }
  }

  Layout {
    names: names_in(header),
    time: find_column(header, setup.time_column),
    main: find_column(header, setup.main.column),
    backups: setup.backups.map(backup => find_column(header, backup.column)),
  }
}

// Whole rows of the input, ending with a line feed.
pub data Piece { bytes: List<u8>, first_line: Int } where bytes.last() == '\n'

// Calls `handle` with each row's cells and line number. Blank lines aren't rows.
pub fn Piece.each_row<E>(self, handle: fn([Text], Int) fails E) {
  // The rows that start above a bad byte's line are read first, and whole, so that the earliest
  // mistake is the one reported.
  bad_line =
    @bytes.find_invalid_utf8().map(at => @first_line + @bytes[..at].count(byte => byte == '\n'))

  // The reader drops a byte-order mark at the start of its text. A blank line in front stops that,
  // so a cell reads the same wherever the input was cut into pieces.
  text = if @bytes.utf8() is some(good) { "\n" + good } else { "\n" + @bytes.utf8_lossy() }
  var reader = csv.reader(text, ',')
  loop {
    has_row = reader.next() catch e {
      line = @first_line + e.line - 2
      if bad_line is some(bad) and bad <= line { break }
      fail Problem.bad_row(line, e.kind)
    }

    line = @first_line + reader.line - 2
    if not has_row or (bad_line is some(bad) and bad <= line) { break }
    handle(reader.row, line)
  }

  if bad_line is some(bad) { fail Problem.bad_row(bad, :invalid_utf8) }
}

// The readings at some moments, and a row of cells for each moment.
pub data Block { readings: Readings, cells: Cells, time_column: Size, main_column: Size }

// Its cells are in order, and it has one moment for each row of them.
pub spec fn Block.is_sound(self) -> Bool {
  @cells.is_sound()
    and @cells.per_row > 0
    and @readings.main.size == (@cells.starts.size - 1) / @cells.per_row
}

pub spec fn Block.cell_at(self, moment: Int, column: Int) -> [u8] {
  @cells.contents(moment * @cells.per_row + column)
}

// The time as a CSV cell.
pub fn Block.time(self, moment: Size) -> [u8] { @cells.get(moment * @cells.per_row + @time_column) }

// The main sensor's number as it was written. Copying that to the output keeps every digit of it.
pub fn Block.main_text(self, moment: Size) -> [u8] {
  @cells.get(moment * @cells.per_row + @main_column).trim()
}

pub const needs_quotes = ascii_set(",\"\r\n")

pub fn csv_cell(text: Str) -> Text {
  if text.find_in(needs_quotes) is none { text } else { `"` + text.replace(`"`, `""`) + `"` }
}

// Anything but a number is a dropout, whether the cell is empty or says NA, ERR or the like.
pub fn to_reading(cell: [u8]) -> F64 { cell.trim().to_float() else F64.nan() }

pub const unicode_minus = "\u{2212}"

// True of a cell such as 1,000.25 or 21,5, which has to be refused before it's taken for a dropout.
pub fn is_in_other_style(cell: [u8]) -> Bool {
  to_reading(cell).is_nan()
    and not to_reading(cell.replace(",", "").replace(unicode_minus, "-")).is_nan()
}

pub fn is_empty_row(cells: [Text]) -> Bool { cells.all(cell => cell.trim().is_empty()) }

fn is_header(cells: [Text], layout: Layout) -> Bool {
  cells.size == layout.names.size and names_in(cells)[layout.time] == layout.names[layout.time]
}

// True if the row runs over several lines, and each that isn't empty has a whole row's commas. Two
// stray quotes make such a row of all the moments between them.
fn may_have_stray_quote(cells: [Text]) -> Bool {
  if not cells.any(cell => cell.has('\n')) { return false }

  // The first and the last line each had a quote, so neither is empty.
  var row = `"`
  for column, cell in cells {
    row.add(cell)
    row.push(if column == cells.size - 1 { '"' } else { ',' })
  }

  row.split('\n').all(line => line == "" or line == "\r" or line.count(",") == cells.size - 1)
}

// Any row but a header is left as it is.
fn without_header_mark(row: [u8], layout: Layout) -> [u8] {
  rest = row.strip_prefix(byte_order_mark)?.utf8() else return row
  rows = csv.rows(rest, ',') catch _ { return row }
  if rest.starts_with(`"`) and is_header(rows[0], layout) { rest.bytes } else { row }
}

// A byte-order mark before a quote is only valid CSV at the start of a file. But that's where a
// later header was, before the files were joined.
fn Piece.without_header_marks(take self, layout: Layout) -> Piece {
  var bytes = List<u8>(), start: Size = 0, is_quoted = false
  for at, byte in @bytes {
    if byte == '"' { is_quoted = not is_quoted }
    if byte == '\n' and not is_quoted {
      bytes.extend(without_header_mark(@bytes[start..at + 1], layout))
      start = at + 1
    }
  }

  bytes.extend(@bytes[start..])
  Piece { bytes, first_line: @first_line }
}

// The plain way to parse a piece. It says what's wrong with one that `scanning.parse` can't read.
pub fn parse(take piece: Piece, layout: Layout) -> Block {
  claim if succeeds { result.is_sound() }

  var main = List<F64>(), backups = layout.backups.map(_ => List<F64>())
  var text = List<u8>(), starts: List<Size> = [0]
  piece.without_header_marks(layout).each_row((cells, line) => {
    if cells.size != layout.names.size { fail Problem.bad_row(line, :wrong_cell_count) }
    if is_empty_row(cells) or names_in(cells) == layout.names { return }
    if is_header(cells, layout) { fail Problem.other_header(line) }
    if may_have_stray_quote(cells) { fail Problem.stray_quote(line) }
    for column in layout.sensors() {
      if is_in_other_style(cells[column]) {
        fail Problem.other_style(line, layout.names[column], cells[column])
      }
    }

    reading = to_reading(cells[layout.main])
    main.push(reading)
    for index, column in layout.backups { backups[index].push(to_reading(cells[column])) }
    text.extend(csv_cell(cells[layout.time]))
    text.push(',')
    starts.push(text.size)
    if not reading.is_nan() { text.extend(cells[layout.main].trim()) }
    text.push('\n')
    starts.push(text.size)
  })

  // allow(slow-guard): it takes one comparison for each backup.
  readings = Readings { main, backups }
  Block { readings, cells: Cells { text, starts, per_row: 2 }, time_column: 0, main_column: 1 }
}
