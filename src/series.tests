import system { FakeDisk }
import ./sensors { Backup, Main }

with Fs, Disk, FileInfo, FileControl = FakeDisk.new()

const setup = Setup {
  time_column: "t",
  main: Main { column: "a", min: 0.0, max: 9.0 },
  backups: [Backup { column: "b", min: 0.0, max: 9.0 }],
}

fn read_bytes(bytes: [u8], piece_bytes: Size) -> Series {
  io.save("in", bytes)
  read(io.reader("in"), setup, piece_bytes)
}

// All that was read, without the boundaries between blocks, or else the mistake.
fn describe(bytes: [u8], piece_bytes: Size) -> Text {
  series = read_bytes(bytes, piece_bytes) catch Problem(problem) { return "{problem}" }
  var text = ""
  for block in series.blocks {
    for moment, reading in block.readings.backups[0] {
      main = if block.readings.main[moment].is_nan() {
        ""
      } else {
        block.main_text(moment).utf8_lossy()
      }

      text.add("{block.time(moment).utf8_lossy()},{main},{reading};")
    }
  }

  "{text} {series.blocks.flat_map(block => block.readings.main)}"
}

test "rows are read the same wherever the pieces are cut" {
  input = "\u{feff}\n\"t\",a,b\r\n1,5,4\n\"2\n\"\"x\",,3\r\n\n3,7,5"
  expect describe(input, each(0..40)) == "1,5,4;\"2\n\"\"x\",,3;3,7,5; [5, NaN, 7]"
}

test "a mistake's line counts from the top of the file" {
  input = "t,a,b\n\"1\n\",5,4\n\n2,5\n3\n"
  expect read_bytes(input, each(0..20)) fails Problem.bad_row(5, :wrong_cell_count)
}

test "a header is needed, but rows aren't" {
  expect read_bytes(each("", "\n\r\n", "\u{feff}"), 9) fails Problem.no_header
  expect read_bytes(each("t,a,b", "t,a,b\n"), 9).blocks.is_empty()
}

table Fragment | text: Str {
  row          | "1,2,3\n"
  quoted_row   | "\"1\",\"\",3\r\n"
  two_lines    | "\"\n\",2,3\n"
  digit        | "4"
  comma        | ","
  quote        | "\""
  line_feed    | "\n"
  carriage     | "\r"
}

test "the size of a piece changes nothing, even for bad input" (
  fragments: List<Fragment>,
  size: u8,
) {
  input = "t,a,b\n" + fragments.map(fragment => fragment.text).join("")
  expect describe(input, size % 32) == describe(input, 1 << 16)
}

test "a time is found by its place in the whole series" {
  series = read_bytes("t,a,b\nx,,\n\n\ny,1,2\nz,,\n", each(0..16))
  expect [0, 1, 2].map(moment => series.time(moment).utf8_lossy()) == ["x", "y", "z"]
}
