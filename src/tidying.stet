// Copies the cells of valid CSV that the vector code can't split, such as any with blank lines or
// commas between quotes, into a form whose numbers it can read.
import ./blocks { Layout, needs_quotes }
import ./cells { Cells, Work }

// The place of the first comma, quote or line ending from `from` on.
inline fn next_special(bytes: [u8], from: Int) -> Int {
  var at = from
  while not needs_quotes.has(bytes[at]) { at += 1 }
  at
}

// The place of the quote that closes a cell, looking from `from` on.
fn closing_quote(bytes: [u8], from: Int) -> Int? {
  var at = from
  loop {
    at += try bytes[at..].find('"')
    if bytes[at + 1] != '"' { return at }
    at += 2
  }
}

// `quoted_dropouts` are the places in the cells' text, in order, of the sensors' cells that need
// their quotes and aren't numbers.
pub data Tidied { cells: Cells, quoted_dropouts: List<Size> }

// Returns none if the bytes aren't valid CSV with the layout's count of cells in each row, as when
// a byte-order mark comes before a quote. They have to end with a line feed.
//
// A cell keeps its quotes just if it needs them, unless it's a sensor's number with a line break
// beside it, which is trimmed.
pub fn tidy(bytes: [u8], layout: Layout) -> Tidied? {
  require bytes.last() == '\n'
  claim if result is some(tidied) {
    tidied.cells.is_sound() and tidied.cells.per_row == layout.names.size
  }

  if bytes.utf8() is none { return none }
  var text = List<u8>(), starts: List<Size> = [0], at = 0, column = 0
  text.reserve(bytes.size)
  sensors = layout.sensors()
  var quoted_dropouts = List<Size>()
  while at < bytes.size {
    start = at
    if bytes[start] != '"' {
      at = next_special(bytes, start)
      text.extend(bytes[start..at])
    } else {
      special = next_special(bytes, start + 1)
      at = 1 + try closing_quote(bytes, special)
      inside = bytes[start + 1..at - 1]
      if special == at - 1 {
        text.extend(inside)
      } else if column == layout.time or not sensors.has(column) {
        text.extend(bytes[start..at])
      } else if blocks.to_reading(inside).is_nan() {
        quoted_dropouts.push(text.size)
        text.extend(bytes[start..at])
      } else {
        text.extend(inside.trim())
      }
    }

    is_empty = at == start
    if bytes[at] == '\r' and bytes[at + 1] == '\n' { at += 1 }
    separator = bytes[at]
    at += 1
    if column == 0 and is_empty and separator == '\n' { continue }

    is_last = column == layout.names.size - 1
    if separator != (if is_last { '\n' } else { ',' }) { return none }
    text.push(separator)
    starts.push(text.size)
    column = if is_last { 0 } else { column + 1 }
  }

  Tidied {
    cells: Cells { text, starts, per_row: layout.names.size, work: Work { way: :tidied } },
    quoted_dropouts,
  }
}
