// The fast way to parse a piece: vector code finds every separator, and then each column is read
// straight from the bytes. It leaves unusual rows to `tidying`, and wrong ones to `blocks.parse`.
import masks
import ./blocks { Block, Layout, Piece }
import ./cells { Cells, Work }
import ./counting { count_byte }
import ./lanes
import ./merging { Readings }
import ./numbers { batch }
import ./sensors { Screen }
import ./sifting
import ./tidying

type Separators {
  starts: List<Size>,  // the place after each, with room to spare past `count`
  count: Size,
  line_feeds: Int = 0,
  unusual: u64 = 0,  // not 0 if there may be a quote, a carriage return or anything but ASCII
}

spec fn Separators.are_in_order(self, end: Int) -> Bool {
  1 <= @count <= @starts.size and cells.are_in_order(@starts[..@count], end)
}

// Past its first `size` bytes, the window has only padding.
inline fn Separators.add(edit self, window: [u8], at: Size, size: Size) {
  require window.size == 64
  proved require @are_in_order(at), size <= 64, every k in size..64 { window[k] == '0' }
  claim @are_in_order(at + size)

  line_feeds = masks.bitmask_x64(k => window[k] == '\n')
  @line_feeds += line_feeds.count_ones()
  @unusual |= masks.bitmask_x64(k => i8.wrap(window[k]) <= i8('"')) ^ line_feeds
  var separators = line_feeds | masks.bitmask_x64(k => window[k] == ',')
  if @count + 64 > @starts.size { @starts.grow_by(256, 0) }

  // Storing eight places, however many there are, saves a branch that can't be predicted.
  var next = @count
  @count += separators.count_ones()
  spec var filled = next, from = 0
  loop {
    // The places before `filled` are real ones, and there's a bit left for each of the rest.
    invariant filled == next and 1 <= filled and filled + separators.count_ones() == @count

    edit slots = @starts[next..next + 8]
    for k in 0..8 {
      invariant next <= filled <= next + k and (separators == 0 or filled == next + k)
      invariant filled + separators.count_ones() == @count
      invariant 0 <= from <= size and every bit in 0..64 {
        if has_bit(separators, bit) { from <= bit < size }
      }

      invariant cells.are_in_order(@starts[..filled], at + from)

      spec from = if separators == 0 { from } else { masks.first_set_bit(separators) + 1 }
      spec filled += Int(separators != 0)
      slots[k] = at + 1 + masks.first_set_bit(separators)
      separators = masks.clear_first_set_bit(separators)
    }

    if separators == 0 { break }
    next += 8
  }
}

// Takes every comma and line feed for a separator, even between quotes.
simd fn find_separators(bytes: [u8], take spare: List<Size>) -> Separators {
  claim cells.are_in_order(result.starts, bytes.size)

  spare.grow_to(1, 0)
  spare[0] = 0
  var found = Separators { starts: spare, count: 1 }, at: Size = 0
  while at + 64 <= bytes.size {
    found.add(bytes[at..at + 64], at, 64)
    at += 64
  }

  var last = [u8('0'); 64]
  last[..bytes.size - at].copy_from(bytes[at..])
  found.add(last, at, bytes.size - at)
  found.starts.truncate(found.count)
  found
}

// True if these cells are the ones that a CSV reader would find. That's so if each line has the
// right number, each carriage return ends a line, and each quote is one of a pair around a cell.
// If so, it has called `look` with each row's first cell.
inline fn are_regular(cells: Cells, lines: Int, returns: Int, quotes: Int, look: fn(Int)) -> Bool {
  (text, starts) = (cells.text[..], cells.starts[..])
  if starts.size - 1 != lines * cells.per_row { return false }
  for next in cells.per_row..starts.size by cells.per_row {
    if text[starts[next] - 1] != '\n' { return false }
    look(next - cells.per_row)
  }

  var final_returns = 0, dropped = 0
  if returns > 0 {
    for next in cells.per_row..starts.size by cells.per_row {
      final_returns += Int(text[starts[next] - 2] == '\r')
    }
  }

  if final_returns != returns { return false }
  if quotes == 0 { return true }
  for cell in 0..starts.size - 1 { dropped += 2 * (cells.span(cell).0 - starts[cell]) }
  dropped == quotes
}

// Copies the `n` bytes from the start of each of `count` cells.
inline fn gather<n>(
  edit heads: [u8],
  cells: Cells,
  count: Size,
  has_quotes: Bool,
  cell: fn(Int) -> Int,
) {
  require count <= batch, heads.size == n * batch

  (text, starts) = (cells.text[..], cells.starts[..])
  var done: Size = 0
  while done < count {
    start = starts[cell(done)] + Int(has_quotes and text[starts[cell(done)]] == '"')
    if start > text.size - n { break }
    heads[n * done..n * done + n].copy_from(text[start..start + n])
    done += 1
  }

  // The last few cells have fewer than `n` bytes after their starts.
  for k in done..count {
    head = text[cells.span(cell(k)).0..]
    heads[n * k..n * k + head.size].copy_from(head)
  }
}

// Adds to `readings` until it has `total`, by the first `n` bytes of each cell. It stops early at a
// batch where those aren't enough for more than `patience` cells.
simd fn read_by_heads<n>(
  edit readings: List<F64>,
  cells: Cells,
  total: Size,
  patience: Int,
  cell: fn(Int) -> Int,
) {
  claim if old readings.size <= total { readings.size <= total }
  claim if old readings.size <= total and patience >= batch { readings.size == total }

  var heads = [u8(','); n * batch], values = [0.0; batch]
  for first in readings.size..total by batch {
    count = min(batch, total - first)
    if cells.has_quotes {
      gather<n>(edit heads, cells, count, true, k => cell(first + k))
    } else {
      gather<n>(edit heads, cells, count, false, k => cell(first + k))
    }

    var unread = numbers.read<n>(heads, edit values)
    if unread.count_ones() > patience { return }
    readings.extend(values)
    while masks.first_set_bit(unread) < count {
      at = first + masks.first_set_bit(unread)
      readings[at] = blocks.to_reading(cells.get(cell(at)))
      unread = masks.clear_first_set_bit(unread)
    }
  }

  readings.truncate(total)
}

// Reads `total` cells. `cell` gives their numbers, which have to rise.
fn read_cells(cells: Cells, total: Size, cell: fn(Int) -> Int) -> List<F64> {
  claim result.size == total

  var readings = List<F64>()
  readings.reserve(total + batch)
  read_by_heads<8>(edit readings, cells, total, 4, cell)
  read_by_heads<16>(edit readings, cells, total, batch, cell)
  readings
}

fn read_column(cells: Cells, column: Size) -> List<F64> {
  per_row = cells.per_row
  read_cells(cells, cells.rows(), row => row * per_row + column)
}

fn read_rows(cells: Cells, column: Size, rows: [Size]) -> List<F64> {
  read_cells(cells, rows.size, at => rows[at] * cells.per_row + column)
}

// A cell is read as the same number, whichever cells are read with it. That's only tested, so the
// claims below have it as a condition.
spec fn is_read_alike(listed: [F64], rows: [Size], whole: [F64]) -> Bool {
  listed.size == rows.size
    and every k, row in rows { row < whole.size and identical(listed[k], whole[row]) }
}

// The other rows get NaN, or else their readings if it's quicker to read them all.
fn read_column_at(cells: Cells, column: Size, rows: [Size]) -> List<F64> {
  claim if read_column(cells, column) returns whole
      and read_rows(cells, column, rows) returns listed
      and is_read_alike(listed, rows, whole) {
    every row in rows { row < result.size and identical(result[row], whole[row]) }
  }

  if 2 * rows.size > cells.rows() { return read_column(cells, column) }
  var readings = List.filled(cells.rows(), F64.nan())
  for k, reading in read_rows(cells, column, rows) { readings[rows[k]] = reading }

  readings
}

// `moments` has just those before `end` whose reading isn't valid, in order.
spec fn lists_invalid(moments: [Size], readings: [F64], screen: Screen, end: Int) -> Bool {
  (every moment in moments {
    moment < min(end, readings.size) and not screen.accepts(readings[moment])
  })
    and (every k in 1..moments.size { moments[k - 1] < moments[k] })
    and every moment in 0..min(end, readings.size) {
      screen.accepts(readings[moment]) or moments.has(moment)
    }
}

simd fn invalid_moments(readings: [F64], screen: Screen) -> List<Size> {
  claim lists_invalid(result, readings, screen, readings.size)

  var moments = List<Size>()
  for at in 0..readings.size by lanes.width {
    valid = lanes.screen(lanes.load(readings, at), screen)
    var invalid = u64(masks.bitmask_x16(k => valid[k] == 0))
    spec var from = 0
    while invalid != 0 and at + masks.first_set_bit(invalid) < readings.size {
      invariant 0 <= from <= lanes.width and lists_invalid(moments, readings, screen, at + from)
      invariant every k in 0..64 {
        has_bit(invalid, k) == (from <= k < lanes.width and valid[k] == 0)
      }

      moments.push(at + masks.first_set_bit(invalid))
      spec from = masks.first_set_bit(invalid) + 1
      invalid = masks.clear_first_set_bit(invalid)
    }
  }

  moments
}

// Which of the backups' readings have to be parsed. Any of the others may be left as NaN.
pub type Wanted = all | where_main_fails(Screen)

fn read_sensors(cells: Cells, layout: Layout, wanted: Wanted) -> Readings {
  claim identical(result.main, read_column(cells, layout.main))
  claim result.backups.size == layout.backups.size
  claim every index, column in layout.backups {
    if read_column(cells, column) returns whole {
      match wanted {
        :all => identical(result.backups[index], whole)
        :where_main_fails(screen) => if invalid_moments(result.main, screen) returns rows
            and read_rows(cells, column, rows) returns listed
            and is_read_alike(listed, rows, whole) {
          merging.agree_where_main_fails(result.backups[index], whole, result.main, screen)
        }
      }
    }
  }

  main = read_column(cells, layout.main)
  backups = match wanted {
    :all => layout.backups.map(column => read_column(cells, column))
    :where_main_fails(screen) => {
      rows = invalid_moments(main, screen)
      layout.backups.map(column => read_column_at(cells, column, rows))
    }
  }

  // allow(slow-guard): it takes one comparison for each backup.
  Readings { main, backups }
}

// Cells that may not be the real ones, and the counts that `are_regular` needs to tell.
data Split { cells: Cells, line_feeds: Int, returns: Int, quotes: Int, is_unusual: Bool }

// Takes every comma and line feed for a separator. The cells' starts overwrite `spare`.
fn split(take bytes: List<u8>, per_row: Size, take spare: List<Size>) -> Split {
  Separators { starts, line_feeds, unusual, .. } = take find_separators(bytes, spare)
  var returns = 0, quotes = 0
  if unusual != 0 {
    (returns, quotes) = (count_byte(bytes, '\r'), count_byte(bytes, '"'))
  }

  found = Cells {
    text: bytes,
    starts,
    per_row,
    has_returns: returns > 0,
    has_quotes: quotes > 0,
    work: Work { way: :in_place },
  }

  Split { cells: found, line_feeds, returns, quotes, is_unusual: unusual != 0 }
}

// The bytes are given back if they need a slower way, as they do if they have a mistake.
type Attempt = found(Cells) | given_back(List<u8>)

fn split_and_check(take bytes: List<u8>, layout: Layout, take spare: List<Size>) -> Attempt {
  Split { cells: unchecked, line_feeds, returns, quotes, is_unusual } =
    take split(bytes, layout.names.size, spare)
  var found = take unchecked
  is_ascii = not is_unusual or found.text.is_ascii()
  if not is_ascii and found.text.utf8() is none { return :given_back(take found.text) }

  // A glance at each time, while its row is being checked, shows that most pieces need no sifting.
  (is_doubtful, time) = (sifting.doubtful_bytes(layout.names[layout.time]), layout.time)
  var has_doubt = not is_ascii
  is_regular = are_regular(found, line_feeds, returns, quotes, first => {
    has_doubt |= is_doubtful[found.text[found.starts[first + time]]]
  })

  if not is_regular { return :given_back(take found.text) }
  if has_doubt and not sifting.sift(edit found, layout, [], may_have_signs: not is_ascii) {
    return :given_back(take found.text)
  }

  :found(found)
}

// Returns none if the rows are left to `blocks.parse`.
fn tidy_and_check(bytes: [u8], layout: Layout) -> Cells? {
  var tidied = try tidying.tidy(bytes, layout)
  if sifting.may_have_stray_quote(bytes, tidied.cells.rows(), layout.names.size) { return none }
  is_sifted = sifting.sift(edit tidied.cells, layout, tidied.quoted_dropouts, may_have_signs: true)
  if is_sifted { take tidied.cells } else { none }
}

// For bytes that haven't been seen yet. It tries the faster way first, and checks everything.
fn find_cells(take bytes: List<u8>, layout: Layout, take spare: List<Size>) -> Attempt {
  match take split_and_check(bytes, layout, spare) {
    :found(in_place) => :found(in_place)
    :given_back(same) => :found(tidy_and_check(same, layout) else return :given_back(same))
  }
}

// For bytes that have passed those checks. It only does the work that they took then.
fn find_cells_again(
  take bytes: List<u8>,
  layout: Layout,
  take spare: List<Size>,
  work: Work,
) -> Attempt {
  var found = match work.way {
    :in_place => split(bytes, layout.names.size, spare).cells
    :tidied => (tidying.tidy(bytes, layout) else panic("these bytes were tidied before")).cells
    :plain => return :given_back(bytes)
  }

  if work.removed_rows {
    found.remove_rows(sifting.rows_to_skip(found, layout) else panic("these rows had no mistake"))
  }

  :found(found)
}

// Gives the same moments as `blocks.parse`, or the same failure. The cells' starts overwrite
// `spare`. If these bytes have been parsed before, `earlier` is the work that their cells took
// then.
pub fn parse(
  take piece: Piece,
  layout: Layout,
  wanted: Wanted = :all,
  take spare: List<Size> = [],
  earlier: Work? = none,
) -> Block {
  claim if succeeds { result.is_sound() }

  // The readings are those of the block's own cells, and its time and main text are the layout's.
  claim if succeeds and blocks.parse never called {
    result.time_column == layout.time
      and result.main_column == layout.main
      and last read_sensors(given_cells, given_layout, _) returned readings
      and given_cells == result.cells
      and given_layout == layout
      and identical(readings, result.readings)
  }

  Piece { bytes, first_line } = take piece
  attempt = match earlier {
    none => find_cells(bytes, layout, spare)
    some(work) => find_cells_again(bytes, layout, spare, work)
  }

  found = match take attempt {
    :found(quickly) => quickly
    :given_back(same) => return blocks.parse(Piece { bytes: same, first_line }, layout)
  }

  readings = read_sensors(found, layout, wanted)
  Block { readings, cells: found, time_column: layout.time, main_column: layout.main }
}
