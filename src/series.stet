// Reads the whole input a piece at a time, and parses the pieces on all cores.
import cores
import io
import ./blocks { Block, Layout, Piece, Problem }
import ./merging { Readings }
import ./scanning { count_byte }
import ./sensors { Setup }

// A piece, and the block that's made of it, should fit in a core's own cache.
pub const usual_piece_bytes = 256 * 1024

// An offset depends on every moment, so nothing can be written until all of this has been read.
pub data Series {
  blocks: List<Block>,
  block_ends: List<Size>,  // the number of moments up to the end of each block
}

// `moment` counts from the start of the whole series.
pub fn Series.time(self, moment: Size) -> [u8] {
  index = @block_ends.partition_point(end => end <= moment)
  @blocks[index].time(moment - if index == 0 { 0 } else { @block_ends[index - 1] })
}

// The most stretches that a sample has.
const sample_stretches = 1024

// Short stretches of the readings, in order, and evenly spread through the series.
pub fn Series.sample(self) -> List<Readings> {
  count = min(@blocks.size, sample_stretches)
  List.filled_by(count, k => {
    all = @blocks[k * @blocks.size / count].readings
    Readings {
      main: all.main.first_items(50),
      backups: all.backups.map(column => copy column.first_items(50)),
    }
  })
}

// Calls `look` with each block's readings, on all cores, and adds up what it returns.
pub inline fn Series.survey<S: Owned + Copy, R: Owned + Copy>(
  self,
  take initial: S,
  look: concurrent fn(Readings) -> R,
  add: concurrent fn(edit S, take R),
) -> S {
  cores.fold(@blocks, :any_order, initial, block => look(block.readings), add)
}

type Input { reader: io.Reader, next_line: Int = 1 }

// Returns the next `size` bytes and the rest of the row that they end in, or none at the end of the
// input. A line feed ends a row only if an even number of quotes come before it.
fn Input.next(edit self, size: Size) -> Piece? {
  available = @reader.fill(max(size, 1))
  if available == 0 { return none }
  var bytes = List<u8>()
  bytes.reserve(size + 1024)
  bytes.extend(@reader.buffered()[..min(size, available)])
  @reader.skip(bytes.size)

  var quotes = count_byte(bytes, '"')
  while @reader.read_until('\n') is some(line) {
    bytes.extend(line)
    bytes.push('\n')
    quotes += count_byte(line, '"')
    if quotes % 2 == 0 { break }
  }

  if bytes.last() != '\n' { bytes.push('\n') }
  first_line = @next_line
  @next_line += count_byte(bytes, '\n')
  Piece { bytes, first_line }
}

fn Input.read_header(edit self) -> List<Text> {
  byte_order_mark = "\u{feff}"
  _ = @reader.fill(byte_order_mark.size)
  if @reader.buffered().starts_with(byte_order_mark) { @reader.skip(byte_order_mark.size) }

  var header = List<Text>()
  while header.is_empty() {
    row = @next(0) else fail Problem.no_header
    row.each_row((cells, _) => header.extend(cells))
  }

  header
}

pub fn read(take reader: io.Reader, setup: Setup, piece_bytes: Size = usual_piece_bytes) -> Series {
  var input = Input { reader }
  layout = Layout.new(input.read_header(), setup)
  (series, _) = cores.fold_stream(
    input,
    (edit rest) => rest.next(piece_bytes),
    :in_order,
    Series { blocks: [], block_ends: [] },
    (take piece) => scanning.parse(piece, layout),
    (edit so_far, take block) => {
      so_far.block_ends.push((so_far.block_ends.last() else 0) + block.readings.main.size)
      so_far.blocks.push(block)
    },
  )

  series
}
