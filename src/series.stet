// The readings, as pieces that can be parsed on any core, as often as they're needed.
//
// An offset depends on every moment, so the series is gone through once before anything is written,
// and again to write it. A file is read each time, since that's quicker than filling memory with
// it.
import cores
import io
import random
import ./blocks { Block, Layout, Piece, Problem }
import ./cells { Spare, Work }
import ./merging { Readings }
import ./pieces { Input }
import ./scanning { Wanted }
import ./sensors { Setup }

// A piece, and all that's made of it, should fit in a core's own cache.
pub const usual_piece_bytes = 128 * 1024

// Where a piece is in its file. `checksum` is of what the first reading found there.
data Extent { start: Size, end: Size, first_line: Int = 0, checksum: u64 = 0 }

// The extents follow one another from `start` to `end`, so each byte between is in just one.
spec fn cover(extents: [Extent], start: Int, end: Int) -> Bool {
  if extents.is_empty() { return start == end }
  extents[0].start == start
    and extents[extents.size - 1].end == end
    and (every extent in extents { extent.start < extent.end })
    and every k in 1..extents.size { extents[k - 1].end == extents[k].start }
}

type Store =
  | held(List<Piece>)  // A pipe can only be read once.
  | in_file(io.File)

pub type Series {
  layout: Layout,
  piece_bytes: Size,
  store: Store,
  body: Extent = Extent { start: 0, end: 0 },  // all the rows after the header, unless they're held

  // Until the file has been surveyed, these are cut at line feeds that may be between quotes, and
  // only the first has its line number.
  extents: List<Extent> = [],
  is_surveyed: Bool = false,
  work: List<Work> = [],  // what the survey needed for each piece
}
  claim cover(@extents, @body.start, @body.end)

// Sets a failure to read the series apart from one to write the results.
pub data Unreadable { cause: io.Error }

// Each piece is parsed as it comes, so that a bad row is refused without waiting for the rest.
fn hold(take input: Input, layout: Layout, piece_bytes: Size) -> List<Piece> {
  cores.fold_stream(
    input,
    (edit rest) => rest.next(piece_bytes),
    :in_order,
    List<Piece>(),
    (take piece) => {
      _ = scanning.parse(piece, layout)
      piece
    },
    (edit held, take piece) => held.push(piece),
  ).0
}

// Finding a line feed is too little work to hand to another core.
const cuts_per_job = 256

fn cut_at_line_feeds(file: io.File, body: Extent, piece_bytes: Size) -> List<Extent> {
  proved require body.start <= body.end
  claim if succeeds { cover(result, body.start, body.end) }

  marks = List.filled_by(
    (body.end - body.start).ceil_div(piece_bytes),
    k => body.start + (k + 1) * piece_bytes,
  )
  ends = cores.map(marks.chunks(cuts_per_job).list(), job => {
    job.filter_map(mark => pieces.next_line_start(file, mark, min(mark + piece_bytes, body.end)))
  })

  cut_at(ends.flatten(), body)
}

fn cut_at(ends: [Size], body: Extent) -> List<Extent> {
  proved require body.start <= body.end
  claim cover(result, body.start, body.end)

  var extents = List<Extent>(), start = body.start
  for end in ends {
    if start < end < body.end {
      extents.push(Extent { ..body, start, end })
      start = end
    }
  }

  if start < body.end { extents.push(Extent { ..body, start }) }
  extents
}

fn cut_at_row_ends(file: io.File, body: Extent, piece_bytes: Size) -> List<Extent> {
  claim if succeeds { cover(result, body.start, body.end) }

  reader = file.reader(at: body.start, max_bytes: body.end - body.start)
  var input = Input { reader, next_line: body.first_line }
  var extents = List<Extent>(), start = body.start
  while input.next(piece_bytes) is some(piece) {
    invariant cover(extents, body.start, start) and start == input.reader.position()

    end = input.reader.position()
    extents.push(Extent { start, end, first_line: piece.first_line })
    start = end
  }

  if start != body.end { fail file.error(:changed) }
  extents
}

// Rows that are added to the file after this aren't part of the series.
pub fn open(path: Path, setup: Setup, piece_bytes: Size = usual_piece_bytes) -> Series {
  require piece_bytes > 0

  file = io.open(path)
  var input = Input { reader: file.reader() }
  layout = Layout.new(input.read_header(), setup)
  (start, end) = (input.reader.position(), input.reader.size() else 0)
  if end - start <= piece_bytes {
    return Series { layout, piece_bytes, store: :held(hold(input, layout, piece_bytes)) }
  }

  body = Extent { start, end, first_line: input.next_line }
  extents = cut_at_line_feeds(file, body, piece_bytes)
  Series { layout, piece_bytes, store: :in_file(file), body, extents }
}

pub fn Series.piece_count(self) -> Size {
  // No row is beyond the pieces that are counted.
  claim match @store {
    :held(held) => result == held.size
    :in_file(_) => result <= @extents.size and cover(@extents[..result], @body.start, @body.end)
  }

  if @store is :held(held) { held.size } else { @extents.size }
}

// The first `most` bytes of a piece. They go in `spare`, since a new list would have to be cleared.
fn Series.bytes(self, index: Int, take spare: List<u8>, most: Size = Size.largest()) -> List<u8> {
  proved require most > 0
  claim never uses files except [files.read]
  claim every contents: List<u8> {
    if succeeds and @store is :in_file(file) and io.holds(file.name, contents) {
      extent = @extents[index]
      result.size == min(extent.end - extent.start, most)
        and appears_at(contents, result, extent.start)
    }
  }

  match @store {
    :held(held) => {
      spare.clear()
      spare.extend(held[index].bytes.first_items(most))
    }
    :in_file(file) => {
      extent = @extents[index]
      size = min(extent.end - extent.start, most)
      if spare.is_empty() { spare.reserve_exact(size + size / 64) }  // Pieces vary a little.
      spare.truncate(size)
      spare.grow_to(size, 0)
      count = file.read_at(extent.start, edit spare) catch cause { fail Unreadable { cause } }
      if count < size { fail Unreadable { cause: file.error(:changed) } }
    }
  }

  spare
}

// Returns a piece's block, and the checksum of what was read from the file.
fn Series.load(self, index: Int, wanted: Wanted, take spare: Spare) -> (Block, u64) {
  // All of that piece is parsed, with nothing added but a last line feed.
  claim before scanning.parse(piece, layout, _, _, _) {
    last Series.bytes(_, loaded, _, most) returned whole
      and loaded == index
      and most == Size.largest()
      and (piece.bytes == whole or piece.bytes == whole + ['\n'])
      and layout == @layout
  }

  var bytes = @bytes(index, take spare.text)
  (first_line, checksum) = match @store {
    :held(held) => (held[index].first_line, u64(0))
    :in_file(file) => {
      (extent, found) = (@extents[index], pieces.checksum(bytes))
      if bytes.last() != '\n' and index == @extents.size - 1 { bytes.push('\n') }
      if bytes.last() != '\n' or (@is_surveyed and found != extent.checksum) {
        fail Unreadable { cause: file.error(:changed) }
      }

      (extent.first_line, found)
    }
  }

  piece = Piece { bytes, first_line }
  earlier: Work? = if @is_surveyed { @work[index] } else { none }
  (scanning.parse(piece, @layout, wanted, take spare.starts, earlier), checksum)
}

// Fails if the piece isn't what it was when the series was surveyed.
pub fn Series.block(
  self,
  index: Int,
  wanted: Wanted = :all,
  take spare: Spare = Spare {},
) -> Block {
  require @is_surveyed
  claim before Series.load(_, loaded, _, _) { loaded == index }
  claim if succeeds { result.is_sound() }

  (@load(index, wanted, spare) catch Problem(_) { panic("the survey parsed the same bytes") }).0
}

// The first and the end of each group of `size` pieces.
fn Series.groups(self, size: Int) -> List<(Int, Int)> {
  proved require size > 0
  claim result.flat_map(((first, end)) => range_list(first, end)) == range_list(0, @piece_count())

  count = @piece_count()
  var groups = List<(Int, Int)>()
  for start in 0..count by size { groups.push((start, min(start + size, count))) }

  groups
}

const sample_stretches = 1024
const stretch_bytes = 2048

// Calls `look` with short stretches of the readings, which are evenly spread through the series. It
// leaves out any that can't be parsed by themselves.
pub inline fn Series.sample<R: Owned + Copy>(self, look: concurrent fn(Readings) -> R) -> List<R> {
  groups = @groups(1 + @piece_count() / sample_stretches)
  stretches = cores.map(groups, ((first, end)) => {
    // A fixed step might keep in time with a daily cycle.
    var rng = random.new(first)
    @stretch(first + rng.below(end - first)).map(readings => look(readings))
  })

  stretches.filter_map(seen => seen)
}

fn Series.stretch(self, index: Int) -> Readings? {
  var bytes = @bytes(index, [], stretch_bytes)
  if not bytes.has('\n') { bytes = @bytes(index, []) }
  bytes.truncate(1 + try bytes.find_last('\n'))
  block = scanning.parse(Piece { bytes, first_line: 1 }, @layout) catch Problem(_) { return none }
  block.readings
}

// A core reads this many pieces in turn, into one buffer.
const pieces_per_job = 16

// A piece that was read, its checksum and the work that its cells took.
data Visit { index: Int, checksum: u64, work: Work }

inline fn Series.visit<R: Owned + Copy>(
  self,
  first: Int,
  end: Int,
  look: fn(Readings) -> R,
) -> List<(R, Visit)> {
  claim if succeeds { result.map(seen => seen.1.index) == range_list(first, end) }

  var seen = List<(R, Visit)>(), spare = Spare {}
  for index in first..end {
    (block, checksum) = @load(index, :all, spare)
    seen.push((look(block.readings), Visit { index, checksum, work: block.cells.work }))
    spare = (take block.cells).into_spare()
  }

  seen
}

// What has been added up so far, and from which pieces.
data Survey<S> { total: S, visits: List<Visit> = [] }

spec fn Survey.pieces(self) -> [Int] { @visits.map(visit => visit.index) }

inline fn Survey.add_all<S: Owned + Copy, R: Owned + Copy>(
  edit self,
  take seen: List<(R, Visit)>,
  add: fn(edit S, take R),
) {
  claim @pieces() == (old self).pieces() + (old seen).map(each => each.1.index)

  for (found, visit) in take seen {
    add(edit @total, found)
    @visits.push(visit)
  }
}

inline fn Series.fold<S: Owned + Copy, R: Owned + Copy>(
  self,
  take initial: S,
  look: concurrent fn(Readings) -> R,
  add: concurrent fn(edit S, take R),
) -> Survey<S> {
  // Each piece is added once, in order.
  claim if succeeds { result.pieces() == range_list(0, @piece_count()) }

  var visits = List<Visit>()
  visits.reserve_exact(@piece_count())
  cores.fold(
    @groups(pieces_per_job),
    :in_order,
    Survey { total: initial, visits },
    ((first, end)) => @visit(first, end, look),
    (edit so_far, take seen) => so_far.add_all(seen, add),
  )
}

// Calls `look` with each block's readings, on all cores, and adds up what it returns. It fails at
// the first bad row.
pub inline fn Series.survey<S: Owned + Copy, R: Owned + Copy>(
  edit self,
  initial: S,
  look: concurrent fn(Readings) -> R,
  add: concurrent fn(edit S, take R),
) -> S {
  Survey { total, visits } = @fold(initial, look, add) catch Problem(_) {
    // A piece that was cut between quotes has one that isn't closed. If that wasn't the problem,
    // this finds the same one again, with its line number.
    @cut_again()
    @fold(initial, look, add)
  }

  for index, edit extent in @extents { extent.checksum = visits[index].checksum }
  @work = visits.map(visit => visit.work)
  @is_surveyed = true
  total
}

fn Series.cut_again(edit self) {
  :in_file(file) = @store else return
  @extents = cut_at_row_ends(file, @body, @piece_bytes) catch cause { fail Unreadable { cause } }
}
