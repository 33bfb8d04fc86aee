// The standard streams, and the files that the shell may have sent them to.
import file_details
import io
import ./command_line { Options }

pub fn standard_output() -> Path { "/dev/stdout" }
pub fn standard_error() -> Path { "/dev/stderr" }

// A standard stream has its own place in its file, and overwrites what's there. Opening that file
// to append makes both streams write at its end.
fn keep_at_end_of(output: Path, options: Options) {
  {
    is_shared = io.is_same_file(output, standard_error())
      or (options.append and io.is_same_file(output, standard_output()))
    if is_shared and io.stat(output)?.kind == :file { file_details.append(output, [], 0o666) }
  } catch _ {}  // Another user's file can't be opened, but is still fine to print to after 2>&1.
}

// Stops the standard streams from overwriting an output whose file they share.
pub fn keep_at_end(options: Options) {
  keep_at_end_of(options.out?.path() else standard_output(), options)
  if options.gaps is some(file) { keep_at_end_of(file.path(), options) }
  if options.fills is some(file) { keep_at_end_of(file.path(), options) }
}
