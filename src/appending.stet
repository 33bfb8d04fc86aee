// Lets a save keep what its file already has, for --append.
//
// The file is copied into the save, and isn't added to in place, where a kill or a power cut could
// leave half of a run's rows in it.
import file_details
import io
import system { Disk }
import ./stopping { Stopped }

pub type Mode = replace | append

// True of a pipe or a device, and of a name such as /dev/stdout even if that leads to a file. Such
// a name is a link that a save doesn't follow.
fn is_stream(path: Path) -> Bool {
  found = io.stat(path) else return false
  found.kind is not :file | :folder
    or (io.stat_no_follow(path)?.kind == :link and Disk.save_target(path) is :same)
}

// True if the file is empty, or its first line is the header. A header ends with its line break.
fn fits_header(file: io.File, header: Str) -> Bool {
  start = file.read_exact(0, min(file.size(), header.size)) else fail file.error(:changed)
  start.is_empty() or start == header.bytes or start == header.trim_suffix("\n").bytes
}

// True if rows that go under this header can be added there.
pub fn can_add_to(path: Path, header: Str) -> Bool {
  io.stat(path) is none
    or is_stream(path)
    or fits_header(file_details.open_regular_file(path), header)
}

// What goes above a run's rows: all that the file had, or else the header.
pub type Top { header: Text, earlier: io.File? = none }

pub fn Top.new(header: Str) -> Top { Top { header } }

const chunk_bytes = 256 * 1024

pub fn Top.write(self, add: fn([u8]) fails io.Error, check_signals: fn() fails Stopped) {
  some(file) = @earlier else return add(@header)
  size = file.size()
  if size == 0 { return add(@header) }

  for at in 0..size by chunk_bytes {
    chunk = file.read_exact(at, min(chunk_bytes, size - at)) else fail file.error(:changed)
    add(chunk)
    if at + chunk.size == size and not chunk.ends_with("\n") { add("\n") }
    check_signals()
  }
}

// Calls `save` with what it has to write first.
pub inline fn with_top<R: Owned, E>(
  to: Path?,
  mode: Mode,
  header: Str,
  save: fn(Top) -> R fails E | io.Error,
) -> R {
  if mode is :append and to is some(path) and io.stat(path) is not none and not is_stream(path) {
    file = io.open(path)
    if not fits_header(file, header) { fail file.error(:changed) }
    save(Top { header, earlier: take file })
  } else {
    save(Top(header))
  }
}
