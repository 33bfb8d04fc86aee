// Rows of cells that are left where they were read, so that nothing is copied until it's written.

// How a piece's cells were found.
pub type Way =
  | in_place  // They were split where they lay.
  | tidied    // They had to be copied.
  | plain     // They were left to `blocks.parse`, which skips rows as it goes.

// What it took to get a row of cells for each moment from a piece's bytes.
pub data Work { way: Way, removed_rows: Bool = false }

pub data Cells {
  text: List<u8>,      // the cells, each with a separator after it
  starts: List<Size>,  // where each cell starts, row after row, and then where the last ends
  per_row: Size,
  has_returns: Bool = false,  // a carriage return at a cell's end isn't part of it
  has_quotes: Bool = false,   // nor is a pair of quotes around it
  work: Work = Work { way: :plain },
}

// Each cell starts after the one before it, and has room for its separator.
pub spec fn are_in_order(starts: [Size], text_size: Int) -> Bool {
  (every start in starts { start <= text_size })
    and every k in 1..starts.size { starts[k - 1] < starts[k] }
}

pub spec fn Cells.is_sound(self) -> Bool { are_in_order(@starts, @text.size) }

// What a cell says. It's the plain version of `get`.
pub spec fn Cells.contents(self, cell: Int) -> [u8] {
  if not (0 <= cell < @starts.size - 1 and @starts[cell] < @starts[cell + 1] <= @text.size) {
    return []
  }

  whole = @text[@starts[cell]..@starts[cell + 1] - 1]
  line = if @has_returns and whole.last() == '\r' { whole[..whole.size - 1] } else { whole }
  is_quoted = @has_quotes and line.size >= 2 and line[0] == '"' and line[line.size - 1] == '"'
  if is_quoted { line[1..line.size - 1] } else { line }
}

pub fn Cells.rows(self) -> Size { (@starts.size - 1) / @per_row }

// True if each cell is all that lies between its separators.
pub inline fn Cells.are_bare(self) -> Bool { not (@has_returns or @has_quotes) }

pub inline fn Cells.bare_span(self, cell: Int) -> (Size, Int) {
  (@starts[cell], @starts[cell + 1] - 1)
}

// Where a cell starts and ends in the text.
pub inline fn Cells.span(self, cell: Int) -> (Size, Int) {
  claim if @is_sound() {
    result.0 <= result.1 < @text.size and @text[result.0..result.1] == @contents(cell)
  }

  (start, separator) = @bare_span(cell)
  if start == separator { return (start, separator) }
  end = separator - Int(@has_returns and @text[separator - 1] == '\r')
  is_quoted = @has_quotes and end - start >= 2 and @text[start] == '"' and @text[end - 1] == '"'
  if is_quoted { (start + 1, end - 1) } else { (start, end) }
}

pub inline fn Cells.get(self, cell: Size) -> [u8] {
  (start, end) = @span(cell)
  @text[start..end]
}

// The cells before `kept` are in order, and end before those from `next` on, which are too.
spec fn Cells.is_sound_around(self, kept: Int, next: Int) -> Bool {
  0 <= kept <= next < @starts.size
    and are_in_order(@starts[..kept + 1], @starts[next])
    and (every k in next..@starts.size { @starts[k] <= @text.size })
    and every k in next + 1..@starts.size { @starts[k - 1] < @starts[k] }
}

// Moves the cells from `first` up to `end` so that they follow the first `kept`.
fn Cells.move_up(edit self, kept: Size, first: Size, end: Size) {
  require first <= end < @starts.size
  proved require @is_sound_around(kept, first)
  claim @is_sound_around(kept + end - first, end) and @per_row == old @per_row
  claim @starts.size == old @starts.size

  (from, to) = (@starts[first], @starts[kept])
  @text.copy_items(from, to, @starts[end] - from)
  for cell in first..end {
    @starts[kept + cell - first + 1] = @starts[cell + 1] - (from - to)
  }
}

// The rows have to be in order.
pub fn Cells.remove_rows(edit self, rows: [Size]) {
  require every row in rows { (row + 1) * @per_row < @starts.size }
  proved require @is_sound()
  claim @is_sound() and @per_row == old @per_row

  if rows.is_empty() { return }
  @work.removed_rows = true
  var kept: Size = 0, next: Size = 0
  for row in rows {
    invariant @is_sound_around(kept, next)
      and @per_row == old @per_row
      and @starts.size == old @starts.size

    @move_up(kept, next, row * @per_row)
    kept += row * @per_row - next
    next = (row + 1) * @per_row
  }

  @move_up(kept, next, @starts.size - 1)
  @starts.truncate(kept + @starts.size - next)
  @text.truncate(@starts[@starts.size - 1])
}

// The lists of cells that are done with. Overwriting them is quicker than clearing new ones.
pub data Spare { text: List<u8> = [], starts: List<Size> = [] }

pub fn Cells.into_spare(take self) -> Spare { Spare { text: take @text, starts: take @starts } }
