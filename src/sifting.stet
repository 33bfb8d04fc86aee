// Looks through a piece's cells for rows that aren't moments, and for numbers that mustn't be taken
// for dropouts. `blocks.parse` has the plain version of these rules.
import masks
import ./blocks { Layout, byte_order_mark, unicode_minus }
import ./cells { Cells }

// A tidied cell still has its quotes if it needs them.
inline fn unquoted(cells: Cells, cell: Size) -> [u8] {
  text = cells.get(cell)
  if text.first() == '"' { text[1..text.size - 1] } else { text }
}

// `first` is the row's first cell, here and below.
fn is_empty_row(cells: Cells, first: Size) -> Bool {
  for cell in first..first + cells.per_row {
    if not unquoted(cells, cell).trim().is_empty() { return false }
  }

  true
}

fn has_name(cells: Cells, layout: Layout, first: Size, column: Size) -> Bool {
  cell = unquoted(cells, first + column)
  name = (if column == 0 { cell.strip_prefix(byte_order_mark) else cell } else { cell }).trim()
  wanted = layout.names[column].bytes
  if name.has('"') { name.replace(`""`, `"`) == wanted } else { name == wanted }
}

type Kind = moment | skipped | other_header

fn kind_of_row(cells: Cells, layout: Layout, first: Size) -> Kind {
  if is_empty_row(cells, first) { return :skipped }
  if not has_name(cells, layout, first, layout.time) { return :moment }
  for column in 0..cells.per_row {
    if not has_name(cells, layout, first, column) { return :other_header }
  }

  :skipped
}

// True if the five bytes from `at` may have a Unicode minus in the middle, with no digit before it
// and a digit or a point after it.
inline fn is_sign_at(bytes: [u8], at: Int) -> Bool {
  (before, after) = (bytes[at], bytes[at + 4])
  (before -% '0' > 9) & (bytes[at + 3] == unicode_minus[2]) & (after -% '.' <= '9' - '.')
}

// Returns places in order, with one in each number that has a Unicode minus and no comma.
pub simd fn find_signs(bytes: [u8]) -> List<Size> {
  var places = List<Size>(), at: Size = 0
  if bytes.starts_with(unicode_minus) { places.push(0) }
  while at + 68 <= bytes.size {
    window = bytes[at..at + 68]
    var signs = masks.bitmask_x64(k => is_sign_at(window, k))
    while signs != 0 {
      places.push(at + 1 + masks.first_set_bit(signs))
      signs = masks.clear_first_set_bit(signs)
    }

    at += 64
  }

  for rest in at..bytes.size - 4 {
    if is_sign_at(bytes, rest) { places.push(rest + 1) }
  }

  places
}

// It looks only at the sensors' cells that have one of these places in them, which are in order.
fn has_number_in_other_style(cells: Cells, layout: Layout, places: [Size]) -> Bool {
  (sensors, starts, per_row) = (layout.sensors(), cells.starts[..], cells.per_row)
  var first: Size = 0
  for place in places {
    while starts[first + per_row] <= place { first += per_row }
    for column in sensors {
      cell = first + column
      if starts[cell] <= place < starts[cell + 1]
          and blocks.is_in_other_style(unquoted(cells, cell))
          and kind_of_row(cells, layout, first) is :moment {
        return true
      }
    }
  }

  false
}

// The bytes that the time cell of a row that's no moment can have, with its separator. Nearly every
// real time is told from such a cell by its first byte.
pub fn doubtful_bytes(time_name: Str) -> [Bool; 256] {
  var is_doubtful = [false; 256]
  for byte in concat([" \t\n\r\u{c}\",", byte_order_mark, time_name]) { is_doubtful[byte] = true }
  is_doubtful
}

// The first cell in `from`'s column, from there on, that has only doubtful bytes.
fn next_doubtful(cells: Cells, from: Int, is_doubtful: [Bool; 256]) -> Int? {
  (text, starts, per_row) = (cells.text[..], cells.starts[..], cells.per_row)
  var cell = from
  while cell < starts.size - 1 {
    var at = starts[cell]
    while is_doubtful[text[at]] {
      at += 1
      if at == starts[cell + 1] { return cell }
    }

    cell += per_row
  }

  none
}

// Returns the rows that aren't moments, in order, or none if a row has a mistake. `suspects` are
// places in order, with one in each sensor's cell that may be a number in another style.
pub fn rows_to_skip(cells: Cells, layout: Layout, suspects: [Size]) -> List<Size>? {
  if has_number_in_other_style(cells, layout, suspects) { return none }
  is_doubtful = doubtful_bytes(layout.names[layout.time])
  var skipped = List<Size>(), from: Int = layout.time
  while next_doubtful(cells, from, is_doubtful) is some(time) {
    match kind_of_row(cells, layout, time - layout.time) {
      :moment => {}
      :skipped => skipped.push(time / cells.per_row)
      :other_header => return none
    }

    from = time + cells.per_row
  }

  skipped
}
