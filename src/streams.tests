import system { FakeDisk }

with Fs, Disk, FileInfo, FileControl = FakeDisk.new()

fn answers(path: Path) -> (Bool, Bool, Bool) {
  (is_stream(path), is_on_disk(path), is_plain_file(path))
}

// A stream that has been sent to a file needs a real shell, and is tried in test/streams.sh.
test "each kind of path gets the answers in the table at the top of streams.stet" {
  io.make_folders("folder")
  io.save("file", "")
  file_details.make_symlink("file", "to_file")
  file_details.make_symlink("new", "to_new")

  expect answers("file") == (false, true, true) and answers("new") == (false, true, true)
  expect answers("to_file") == (false, true, false) and answers("to_new") == (false, true, false)
  expect answers("/dev/null") == (true, false, false)
  expect answers("folder") == (false, false, false)
}

test is_stream_name {
  "/dev/stdout"     => true
  "/dev/stderr"     => true
  "/dev/fd/3"       => true
  "/proc/self/fd/1" => false
  "/dev/null"       => false
}
