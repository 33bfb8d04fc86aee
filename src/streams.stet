// Tells files from streams, and looks after the files that the shell has sent a standard stream to.
//
// Three questions are asked of where a path leads. They differ on purpose, and each says why.
//
//                                     is_stream  is_on_disk  is_plain_file
//   a file, or a new name             no         yes         yes
//   a link to either                  no         yes         no
//   /dev/stdout after `> out.csv`     yes        yes         no
//   a pipe or a device                yes        no          no
//   a folder                          no         no          no
import file_details
import io
import system { Disk }
import ./command_line { Options }

pub fn standard_output() -> Path { "/dev/stdout" }
pub fn standard_error() -> Path { "/dev/stderr" }

// A save writes a stream in order, and never replaces it. So there's nothing for --append to check
// or to copy, and what has been written can't be taken back. That goes for a link to a standard
// stream too, which a save doesn't follow even if the stream has been sent to a file.
pub fn is_stream(path: Path) -> Bool {
  found = io.stat(path) else return false
  found.kind is not :file | :folder
    or (io.stat_no_follow(path)?.kind == :link and Disk.save_target(path) is :same)
}

// True if the bytes end up in a regular file, even by way of a descriptor. A write there can't get
// stuck, as one to a pipe can, but it can overwrite another output.
pub fn is_on_disk(path: Path) -> Bool {
  found = io.stat(path) else return true
  found.kind is :file
}

// True if the series can be saved the fast way, which can't write to a stream. This leaves out
// every link, since any of them may be a stream, and the other way can write anywhere.
pub fn is_plain_file(path: Path) -> Bool {
  found = io.stat_no_follow(path) else return true
  found.kind is :file
}

// This asks how an option is spelled, and not where it leads. Only by such a name does the analyst
// ask for an output to follow what's already in a descriptor's file. Any other name for that file,
// even a link, may be a slip, so it can't share the file with another output.
pub fn is_stream_name(name: Str) -> Bool {
  name == "/dev/stdout" or name == "/dev/stderr" or name.starts_with("/dev/fd/")
}

// This asks about one link in a chain, and not about its end. A link in /proc, which is where
// /dev/stdout and /dev/fd/3 lead, stands for an open stream, whatever file it points to.
pub fn has_descriptors(folder: Path) -> Bool { io.real_path(folder).starts_with("/proc/") }

// A standard stream has its own place in its file, and overwrites what's there. Opening that file
// to append makes both streams write at its end.
fn keep_at_end_of(output: Path, options: Options) {
  {
    is_shared = io.is_same_file(output, standard_error())
      or (options.append and io.is_same_file(output, standard_output()))
    if is_shared and io.stat(output)?.kind == :file { file_details.append(output, [], 0o666) }
  } catch _ {}  // Another user's file can't be opened, but is still fine to print to after 2>&1.
}

// Stops the standard streams from overwriting an output whose file they share.
pub fn keep_at_end(options: Options) {
  keep_at_end_of(options.out?.path() else standard_output(), options)
  if options.gaps is some(file) { keep_at_end_of(file.path(), options) }
  if options.fills is some(file) { keep_at_end_of(file.path(), options) }
}
