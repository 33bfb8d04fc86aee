// Cuts the input into pieces of whole rows.
import io
import ./blocks { Piece, Problem, byte_order_mark }
import ./counting { count_byte }

pub data Input { reader: io.Reader, next_line: Int = 1 }

spec fn as_lines(bytes: [u8]) -> [u8] {
  if bytes.last() == '\n' { bytes } else { bytes + ['\n'] }
}

// Returns the next `size` bytes and the rest of the row that they end in, or none at the end of the
// input. A line feed ends a row only if an even number of quotes come before it.
pub fn Input.next(edit self, size: Size) -> Piece? {
  spec start = (old @reader).position()
  claim if succeeds {
    (result is none) == (@reader.position() == start) and start <= @reader.position()
  }

  claim @reader.name == old @reader.name and @reader.end == old @reader.end
  claim never uses files except [files.read]

  // It has the bytes that the reader moved past, and a line feed if they lack a last one.
  claim every contents: List<u8> {
    if succeeds and io.holds(@reader.name, contents) and result is some(piece) {
      @reader.position() <= contents.size
        and piece.bytes == as_lines(contents[start..@reader.position()])
    }
  }

  available = @reader.fill(max(size, 1))
  if available == 0 { return none }
  var bytes = List<u8>()
  bytes.reserve(size + 1024)
  bytes.extend(@reader.buffered()[..min(size, available)])
  @reader.skip(bytes.size)

  var quotes = count_byte(bytes, '"')
  while @reader.fill(1) > 0 {
    invariant @reader.position() == start + bytes.size
      and (bytes.size > 0 or @reader.buffered().size > 0)
    invariant @reader.name == old @reader.name and @reader.end == old @reader.end
    invariant every contents: List<u8> {
      if io.holds(@reader.name, contents) { appears_at(contents, bytes, start) }
    }

    line = @reader.buffered().first_items(@reader.buffered().find_or_end('\n') + 1)
    bytes.extend(line)
    quotes += count_byte(line, '"')
    @reader.skip(line.size)
    if bytes.last() == '\n' and quotes % 2 == 0 { break }
  }

  if bytes.last() != '\n' { bytes.push('\n') }
  first_line = @next_line
  @next_line += count_byte(bytes, '\n')
  Piece { bytes, first_line }
}

pub fn Input.read_header(edit self) -> List<Text> {
  _ = @reader.fill(byte_order_mark.size)
  if @reader.buffered().starts_with(byte_order_mark) { @reader.skip(byte_order_mark.size) }

  // An empty row is only skipped if it has as many cells as the header below it.
  var header = @next_row() else fail Problem.no_header
  while blocks.is_empty_row(header) and @next_row() is some(below) and below.size == header.size {
    header = below
  }

  header
}

fn Input.next_row(edit self) -> List<Text>? {
  var row = List<Text>()
  while row.is_empty() {
    piece = try @next(0)
    piece.each_row((cells, _) => row.extend(cells))
  }

  row
}

// Returns the place after the first line feed between `from` and `end`.
pub fn next_line_start(file: io.File, from: Size, end: Size) -> Size? {
  var window = [u8(0); 512]
  for at in from..end by window.size {
    size = file.read_at(at, edit window.first_items(end - at))
    if window[..size].find('\n') is some(place) { return at + place + 1 }
  }

  none
}

// It's for noticing that a file was edited, and wouldn't stop someone who set out to match it.
pub simd fn checksum(bytes: [u8]) -> u64 {
  var mixed = [u64(0); 8], sums = [u64(0); 8], at: Size = 0
  while at + 64 <= bytes.size {
    for k in 0..8 {
      mixed[k] = mixed[k].rotate_left(29) +% bytes.load_le64(at + 8 * k)
    }

    for k in 0..8 { sums[k] = sums[k] +% mixed[k] }
    at += 64
  }

  var total = u64(bytes.size)
  for k in 0..8 { total = mix(mix(total, mixed[k]), sums[k]) }
  for byte in bytes[at..] { total = mix(total, byte) }
  total
}

fn mix(total: u64, next: u64) -> u64 { ((total ^ next) *% 0x9e37_79b9_7f4a_7c15).rotate_left(31) }
