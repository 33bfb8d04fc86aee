// Looks through a piece for rows that aren't moments, for numbers that mustn't be taken for
// dropouts, and for stray quotes. `blocks.parse` has the plain version of these rules.
import masks
import ./blocks { Layout, byte_order_mark, unicode_minus }
import ./cells { Cells }
import ./counting { count_byte }

// A tidied cell still has its quotes if it needs them.
inline fn unquoted(cells: Cells, cell: Size) -> [u8] {
  text = cells.get(cell)
  if text.first() == '"' { text[1..text.size - 1] } else { text }
}

// `first` is the row's first cell, here and below.
fn is_empty_row(cells: Cells, first: Size) -> Bool {
  for cell in first..first + cells.per_row {
    if not unquoted(cells, cell).trim().is_empty() { return false }
  }

  true
}

fn has_name(cells: Cells, layout: Layout, first: Size, column: Size) -> Bool {
  cell = unquoted(cells, first + column)
  name = (if column == 0 { cell.strip_prefix(byte_order_mark) else cell } else { cell }).trim()
  wanted = layout.names[column].bytes
  if name.has('"') { name.replace(`""`, `"`) == wanted } else { name == wanted }
}

type Kind = moment | skipped | other_header

fn kind_of_row(cells: Cells, layout: Layout, first: Size) -> Kind {
  if is_empty_row(cells, first) { return :skipped }
  if not has_name(cells, layout, first, layout.time) { return :moment }
  for column in 0..cells.per_row {
    if not has_name(cells, layout, first, column) { return :other_header }
  }

  :skipped
}

// True if the five bytes from `at` may have a Unicode minus in the middle, with no digit before it
// and a digit or a point after it.
inline fn is_sign_at(bytes: [u8], at: Int) -> Bool {
  (before, after) = (bytes[at], bytes[at + 4])
  (before -% '0' > 9) & (bytes[at + 3] == unicode_minus[2]) & (after -% '.' <= '9' - '.')
}

// Returns places in order, with one in each number that has a Unicode minus and no comma.
simd fn find_signs(bytes: [u8]) -> List<Size> {
  var places = List<Size>(), at: Size = 0
  if bytes.starts_with(unicode_minus) { places.push(0) }
  while at + 68 <= bytes.size {
    window = bytes[at..at + 68]
    var signs = masks.bitmask_x64(k => is_sign_at(window, k))
    while signs != 0 {
      places.push(at + 1 + masks.first_set_bit(signs))
      signs = masks.clear_first_set_bit(signs)
    }

    at += 64
  }

  for rest in at..bytes.size - 4 {
    if is_sign_at(bytes, rest) { places.push(rest + 1) }
  }

  places
}

// It looks only at the sensors' cells that have one of these places in them, which are in order.
fn has_number_in_other_style(cells: Cells, layout: Layout, places: [Size]) -> Bool {
  (sensors, starts, per_row) = (layout.sensors(), cells.starts[..], cells.per_row)
  var first: Size = 0
  for place in places {
    while starts[first + per_row] <= place { first += per_row }
    for column in sensors {
      cell = first + column
      if starts[cell] <= place < starts[cell + 1]
          and blocks.is_in_other_style(unquoted(cells, cell))
          and kind_of_row(cells, layout, first) is :moment {
        return true
      }
    }
  }

  false
}

// The bytes that the time cell of a row that's no moment can have, with its separator. Nearly every
// real time is told from such a cell by its first byte.
pub fn doubtful_bytes(time_name: Str) -> [Bool; 256] {
  var is_doubtful = [false; 256]
  for byte in concat([" \t\n\r\u{c}\",", byte_order_mark, time_name]) { is_doubtful[byte] = true }
  is_doubtful
}

// The first cell in `from`'s column, from there on, that has only doubtful bytes.
fn next_doubtful(cells: Cells, from: Int, is_doubtful: [Bool; 256]) -> Int? {
  (text, starts, per_row) = (cells.text[..], cells.starts[..], cells.per_row)
  var cell = from
  while cell < starts.size - 1 {
    var at = starts[cell]
    while is_doubtful[text[at]] {
      at += 1
      if at == starts[cell + 1] { return cell }
    }

    cell += per_row
  }

  none
}

// Returns the rows that aren't moments, in order, or none if one is a header that differs.
pub fn rows_to_skip(cells: Cells, layout: Layout) -> List<Size>? {
  is_doubtful = doubtful_bytes(layout.names[layout.time])
  var skipped = List<Size>(), from: Int = layout.time
  while next_doubtful(cells, from, is_doubtful) is some(time) {
    match kind_of_row(cells, layout, time - layout.time) {
      :moment => {}
      :skipped => skipped.push(time / cells.per_row)
      :other_header => return none
    }

    from = time + cells.per_row
  }

  skipped
}

// Removes the rows that aren't moments. It returns false, and removes none, if a row has a mistake.
//
// A number in another style has a comma, so that it's among the `quoted_dropouts`, or else a
// Unicode minus, which ASCII doesn't have.
pub fn sift(
  edit cells: Cells,
  layout: Layout,
  quoted_dropouts: [Size],
  may_have_signs: Bool,
) -> Bool {
  proved require cells.is_sound()
  claim cells.is_sound() and cells.per_row == old cells.per_row

  if has_number_in_other_style(cells, layout, quoted_dropouts) { return false }
  if may_have_signs and has_number_in_other_style(cells, layout, find_signs(cells.text)) {
    return false
  }

  cells.remove_rows(rows_to_skip(cells, layout) else return false)
  true
}

// True if a row of this valid CSV runs over several lines, and each that isn't empty has a whole
// row's commas. It may be a header, which is allowed that, so `blocks.parse` has the last word.
pub simd fn may_have_stray_quote(bytes: [u8], rows: Size, per_row: Size) -> Bool {
  // Stray quotes have both commas and line breaks between them.
  if count_byte(bytes, ',') <= rows * (per_row - 1) or count_byte(bytes, '\n') <= rows {
    return false
  }

  var commas = 0, quotes = 0, line_start = 0  // Commas are counted from the start of the line.
  var is_long = false, all_fit = true         // These are about the row's earlier lines.
  var window = [u8(0); 64]
  for at in 0..bytes.size by 64 {
    if at + 64 <= bytes.size {
      window.copy_from(bytes[at..at + 64])
    } else {
      window = [u8(0); 64]
      window[..bytes.size - at].copy_from(bytes[at..])
    }

    var line_feeds = masks.bitmask_x64(k => window[k] == '\n')
    var comma_bits = masks.bitmask_x64(k => window[k] == ',')
    quote_bits = masks.bitmask_x64(k => window[k] == '"')
    while line_feeds != 0 {
      (end, so_far) = (at + masks.first_set_bit(line_feeds), line_feeds ^ (line_feeds -% 1))
      is_empty = end == line_start or (end == line_start + 1 and bytes[line_start] == '\r')
      all_fit &= is_empty or commas + (comma_bits & so_far).count_ones() == per_row - 1
      is_quoted = (quotes + (quote_bits & so_far).count_ones()) % 2 == 1
      if is_long and all_fit and not is_quoted { return true }
      (is_long, all_fit) = (is_quoted, all_fit or not is_quoted)
      (commas, comma_bits, line_start) = (0, comma_bits & ~so_far, end + 1)
      line_feeds = masks.clear_first_set_bit(line_feeds)
    }

    commas += comma_bits.count_ones()
    quotes += quote_bits.count_ones()
  }

  false
}
