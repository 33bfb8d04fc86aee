// The fast way to parse a piece: vector code finds every separator, and then each column is read
// straight from the bytes. It leaves anything unusual or wrong to `blocks.parse`.
import masks
import ./blocks { Block, Layout, Piece }
import ./merging { Readings }
import ./numbers

type Grid {
  starts: List<Size>,  // where each cell starts, row after row, and then the piece's size
  line_feeds: Int,
  returns: Int,
  quotes: Int,
}

inline fn Grid.add(edit self, window: [u8], at: Size) {
  require window.size == 64

  line_feeds = masks.bitmask_x64(k => window[k] == '\n')
  @line_feeds += line_feeds.count_ones()
  @returns += masks.bitmask_x64(k => window[k] == '\r').count_ones()
  @quotes += masks.bitmask_x64(k => window[k] == '"').count_ones()
  var separators = line_feeds | masks.bitmask_x64(k => window[k] == ',')
  while separators != 0 {
    @starts.push(at + masks.first_set_bit(separators) + 1)
    separators = masks.clear_first_set_bit(separators)
  }
}

// Takes every comma and line feed for a separator, even between quotes.
simd fn find_cells(bytes: [u8]) -> Grid {
  var grid = Grid { starts: [0], line_feeds: 0, returns: 0, quotes: 0 }, at: Size = 0
  grid.starts.reserve(bytes.size / 4)
  while at + 64 <= bytes.size {
    grid.add(bytes[at..at + 64], at)
    at += 64
  }

  var last = [u8(0); 64]
  last[..bytes.size - at].copy_from(bytes[at..])
  grid.add(last, at)
  grid
}

// Where a cell ends, before its separator and any carriage return.
inline fn Grid.end(self, bytes: [u8], cell: Size) -> Size {
  end = @starts[cell + 1] - 1
  end - Int(@returns > 0 and end > 0 and bytes[end - 1] == '\r')
}

inline fn is_quoted(cell: [u8]) -> Bool {
  cell.size >= 2 and cell[0] == '"' and cell[cell.size - 1] == '"'
}

inline fn Grid.text(self, bytes: [u8], cell: Size) -> [u8] {
  from bytes

  written = bytes[@starts[cell]..@end(bytes, cell)]
  if @quotes > 0 and is_quoted(written) { written[1..written.size - 1] } else { written }
}

// True if the grid's cells are the ones that a CSV reader would find. That's so if each line has
// the right number, each carriage return ends a line, and each quote is one of a pair around a
// cell.
fn Grid.is_regular(self, bytes: [u8], cell_count: Size) -> Bool {
  cells = @starts.size - 1
  if cells != @line_feeds * cell_count { return false }

  var returns = 0, quotes = 0
  for row in 1..=@line_feeds {
    end = @starts[row * cell_count] - 1
    if bytes[end] != '\n' { return false }
    returns += Int(@returns > 0 and bytes[end - 1] == '\r')
  }

  if returns != @returns { return false }
  if @quotes == 0 { return true }
  for cell in 0..cells {
    quotes += 2 * Int(is_quoted(bytes[@starts[cell]..@end(bytes, cell)]))
  }

  quotes == @quotes
}

simd fn Grid.readings(self, bytes: [u8], column: Size, cell_count: Size) -> List<F64> {
  List.filled_by(@line_feeds, row => {
    cell = row * cell_count + column
    (start, end) = (@starts[cell], @end(bytes, cell))
    if start == end { return F64.nan() }
    numbers.short_decimal(bytes, start, end) else blocks.to_reading(@text(bytes, cell))
  })
}

fn try_parse(bytes: [u8], layout: Layout) -> Block? {
  grid = find_cells(bytes)
  cell_count = layout.cell_count
  if not grid.is_regular(bytes, cell_count) or bytes.utf8() is none { return none }

  main = grid.readings(bytes, layout.main, cell_count)
  backups = layout.backups.map(column => grid.readings(bytes, column, cell_count))
  var text = List<u8>(), text_ends = List<Size>()
  text.reserve(bytes.size)
  text_ends.reserve_exact(main.size)
  for row, reading in main {
    text.extend(grid.text(bytes, row * cell_count + layout.time))
    text.push(',')
    if not reading.is_nan() {
      text.extend(grid.text(bytes, row * cell_count + layout.main).trim())
    }

    text_ends.push(text.size)
  }

  text.shrink_to_fit()
  Block { readings: Readings { main, backups }, text, text_ends }
}

// Gives the same block as `blocks.parse`, or the same failure.
pub fn parse(piece: Piece, layout: Layout) -> Block {
  try_parse(piece.bytes, layout) else blocks.parse(piece, layout)
}
