// Writes a large file at the disk's pace. Only speed depends on the two sizes here.
import file_changes { Writer }

// A Writer writes once it has this much. The system takes writes fastest if they're aligned to it.
const chunk_bytes = 256 * 1024

// The runtime starts the disk on a file each time a write reaches a multiple of this, unless other
// cores are at work. If it never did, the final sync would take as long as all of the writing.
pub const usual_lap_bytes = 8 * 1024 * 1024

// It writes all that it's given until the end of a lap, and holds the rest back for `finish_lap`.
pub type Outlet {
  writer: Writer,
  lap_bytes: Size,
  waiting: Deque<List<u8>> = Deque(),
  pub readonly given: ProofOnly<List<u8>> = proof_only([]),
  pub readonly written: ProofOnly<List<u8>> = proof_only([]),
}
  // Nothing is lost, repeated or written out of turn.
  claim @given == @written + @waiting.items().flat_map(text => text)

pub fn Outlet.new(take writer: Writer, lap_bytes: Size) -> Outlet {
  claim result.given.is_empty()

  Outlet { writer, lap_bytes }
}

fn write_in_chunks(edit writer: Writer, text: [u8]) {
  var rest = text
  spec var added = text[..0]
  while not rest.is_empty() {
    // The chunks make up the text.
    invariant added + rest == text

    chunk = rest.first_items(chunk_bytes - writer.position() % chunk_bytes)
    writer.add(chunk)
    spec added = added + chunk
    rest = rest[chunk.size..]
  }
}

fn Outlet.unwritten_in_lap(self) -> Int { @lap_bytes - @writer.position() % @lap_bytes }

// How many more bytes it has to be given to finish the lap.
pub fn Outlet.wanted(self) -> Int { @unwritten_in_lap() - @waiting.map(text => text.size).sum() }

// `reuse` is called with each text that has been written, here and below.
fn Outlet.write_next(edit self, reuse: fn(take List<u8>)) {
  claim @given == old @given

  text = @waiting.pop_front() else return
  @written = proof_only(@written + text)
  write_in_chunks(edit @writer, text)
  reuse(text)
}

pub fn Outlet.add(edit self, take text: List<u8>, reuse: fn(take List<u8>)) {
  claim @given == old @given + old text

  @given = proof_only(@given + text)
  @waiting.push_back(text)
  while @waiting.first() is some(next) and next.size < @unwritten_in_lap() { @write_next(reuse) }
}

// Call it while no other core is at work. It does nothing unless the whole lap has been added.
pub fn Outlet.finish_lap(edit self, reuse: fn(take List<u8>)) { @write_next(reuse) }

pub fn Outlet.finish(take self) -> Writer {
  while not @waiting.is_empty() {
    @write_next((take _text) => {})
  }

  @into_writer()
}

fn Outlet.into_writer(take self) -> Writer {
  proved require @written == @given

  take @writer
}
