import system { FakeDisk }
import ./sensors { Backup, Main }

with Fs, Disk, FileInfo, FileControl = FakeDisk.new()

const setup = Setup {
  time_column: "t",
  main: Main { column: "a", min: 0.0, max: 9.0 },
  backups: [Backup { column: "b", min: 0.0, max: 9.0 }],
}

fn surveyed(bytes: [u8], piece_bytes: Size) -> Series {
  io.save("in", bytes)
  var input = open("in", setup, piece_bytes)
  _ = input.survey(0, _ => 1, (edit total, take one) => { total += one })
  input
}

fn Series.blocks(self) -> List<Block> { List.filled_by(@piece_count(), index => @block(index)) }

fn read_bytes(bytes: [u8], piece_bytes: Size) -> List<Block> {
  surveyed(bytes, piece_bytes).blocks()
}

// All that was read, without the boundaries between blocks, or else the mistake.
fn describe(bytes: [u8], piece_bytes: Size) -> Text {
  series = read_bytes(bytes, piece_bytes) catch Problem(problem) { return "{problem}" }
  var text = ""
  for block in series {
    for moment, reading in block.readings.backups[0] {
      main = if block.readings.main[moment].is_nan() {
        ""
      } else {
        block.main_text(moment).utf8_lossy()
      }

      text.add("{block.time(moment).utf8_lossy()},{main},{reading};")
    }
  }

  "{text} {series.flat_map(block => block.readings.main)}"
}

test "rows are read the same wherever the pieces are cut" {
  input = "\u{feff}\n\"t\",a,b\r\n1,5,4\n\"2\n\"\"x\",,3\r\n\n3,7,5"
  expect describe(input, each(1..=40)) == "1,5,4;\"2\n\"\"x\",,3;3,7,5; [5, NaN, 7]"
}

test "a mistake's line counts from the top of the file" {
  input = "t,a,b\n\"1\n\",5,4\n\n2,5\n3\n"
  expect read_bytes(input, each(1..=20)) fails Problem.bad_row(5, :wrong_cell_count)
}

test "a header is needed, but rows aren't" {
  expect read_bytes(each("", "\n\r\n", "\u{feff}"), 9) fails Problem.no_header
  expect read_bytes(each("t,a,b", "t,a,b\n"), 9).is_empty()
}

table Fragment | text: Str {
  row          | "1,2,3\n"
  quoted_row   | "\"1\",\"\",3\r\n"
  two_lines    | "\"\n\",2,3\n"
  header       | "t,a,b\n"
  other_header | "t,b,a\n"
  empty_row    | ",,\n"
  minus        | "−"
  digit        | "4"
  comma        | ","
  quote        | "\""
  line_feed    | "\n"
  carriage     | "\r"
}

test "the size of a piece changes nothing, even for bad input" (
  fragments: List<Fragment>,
  size: u8,
) {
  input = "t,a,b\n" + fragments.map(fragment => fragment.text).join("")
  expect describe(input, 1 + size % 32) == describe(input, 1 << 16)
}

test "every time comes once, in its place" {
  series = read_bytes("t,a,b\nx,,\n\n\ny,1,2\nz,,\n", each(1..=16))
  times = series.flat_map(
    block => List.filled_by(block.readings.main.size, moment => block.time(moment).utf8_lossy())
  )
  expect times == ["x", "y", "z"]
}

const two_pieces = "t,a,b\n" + "1,2,3\n".repeat(30)

test "an edit to any byte of the rows after the survey is noticed" {
  input = surveyed(two_pieces, 100)
  io.open_to_write("in").write_at(each(6..two_pieces.size), "7")
  expect input.blocks() fails Unreadable { cause: io.Error { reason: :changed, .. } }
}

test "a file that's cut short after the survey is noticed" {
  input = surveyed(two_pieces, 100)
  io.open_to_write("in").resize(two_pieces.size - 6)
  expect input.block(1) fails Unreadable { cause: io.Error { reason: :changed, .. } }
}

test "rows that are added meanwhile are left for the next run" {
  input = surveyed(two_pieces, 100)
  io.open_to_write("in").add("4,5,6\n")
  expect input.blocks().sum(block => block.readings.main.size) == 30
}

test "a file that's cut short just before it's cut at its rows' ends is noticed" {
  io.save("in", two_pieces)
  var input = open("in", setup, 100)
  io.open_to_write("in").resize(two_pieces.size - 6)
  expect input.cut_again() fails Unreadable { cause: io.Error { reason: :changed, .. } }
}
