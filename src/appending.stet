// Lets a save keep what its file already has, for --append.
//
// The file is copied into the save, and isn't added to in place, where a kill or a power cut could
// leave half of a run's rows in it.
import io
import ./stopping { Stopped }

// Only a file can be added to, so a stream is always written as by `replace`.
pub type Mode = replace | append

// True if the file is empty, or its first line is the header. A header ends with its line break.
fn fits_header(file: io.File, header: Str) -> Bool {
  claim never uses files except [files.read]
  claim every contents: List<u8> {
    if succeeds and io.holds(file.name, contents) {
      result
        == (contents.is_empty()
          or contents.starts_with(header)
          or contents == header.trim_suffix("\n").bytes)
    }
  }

  start = file.read_exact(0, min(file.size(), header.size)) else fail file.error(:changed)
  start.is_empty() or start == header.bytes or start == header.trim_suffix("\n").bytes
}

// True if rows that go under this header can be added to the file, which may be missing.
pub fn can_add_to(path: Path, header: Str) -> Bool {
  claim if succeeds {
    (result and io.stat(path) returned none) or any fits_header(file, given) returned fits {
      file.name == path.display() and given == header and result == fits
    }
  }

  io.stat(path) is none or fits_header(io.open(path), header)
}

// Two runs that copied a file at once would each save it without the other's rows, so they take
// turns. The Appender is only a lock, which follows the name when a save replaces the file.
type Turn { path: Path, lock: io.Appender, found: io.Stat }

// What goes above a run's rows: all that the file had, or else the header.
pub type Top { header: Text, turn: Turn? = none }

pub fn Top.new(header: Str) -> Top { Top { header } }

const chunk_bytes = 256 * 1024

pub fn Top.write(self, add: fn([u8]) fails io.Error, check_signals: fn() fails Stopped) {
  some(turn) = @turn else return add(@header)
  file = turn.lock.file
  size = turn.found.size
  if not fits_header(file, @header) { fail file.error(:changed) }
  if size == 0 { return add(@header) }

  for at in 0..size by chunk_bytes {
    chunk = file.read_exact(at, min(chunk_bytes, size - at)) else fail file.error(:changed)
    add(chunk)
    if at + chunk.size == size and not chunk.ends_with("\n") { add("\n") }
    check_signals()
  }
}

// Other programs don't take turns. Call this last in a save, which would undo what they've done.
pub fn Top.fail_if_changed(self) {
  if @turn is some(turn) and io.stat(turn.path) != turn.found { fail io.error(turn.path, :changed) }
}

// The run has already failed, and an empty file does the next one no harm.
fn remove_if_empty(path: Path) {
  {
    if io.stat(path)?.size == 0 { io.remove(path) }
  } catch _ {}
}

// Calls `save` with what it has to write first.
pub inline fn with_top<R: Owned, E>(
  to: Path?,
  mode: Mode,
  header: Str,
  save: fn(Top) -> R fails E | io.Error,
) -> R {
  if mode is :append and to is some(path) {
    // A missing file is made, empty, so that there's something to lock.
    is_new = not io.exists(path)
    lock = io.open_appender(path)
    found = lock.file.stat()
    top = Top { header, turn: Turn { path, lock, found } }
    save(top) catch e {
      if is_new { remove_if_empty(path) }
      fail e
    }
  } else {
    save(Top(header))
  }
}
