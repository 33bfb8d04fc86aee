import ./sensors { Backup, Main }

const setup = Setup {
  time_column: "t",
  main: Main { column: "a", min: 0.0, max: 9.0 },
  backups: [Backup { column: "b", min: 0.0, max: 9.0 }],
}

const layout = Layout { names: ["b", "t", "other", "a"], time: 1, main: 3, backups: [0] }

test "columns are found by name, in any order" {
  expect Layout.new(["b", " t", "other", "a"], setup) == layout
  expect Layout.new(["t", "a"], setup) fails Problem.missing_column("b")
  expect Layout.new(["t", "a", "b", "a"], setup) fails Problem.repeated_column("a")
}

fn parse_at_line_10(bytes: [u8]) -> Block { parse(Piece { bytes, first_line: 10 }, layout) }

test "a block keeps the times, and the main sensor's numbers as they were written" {
  block = parse_at_line_10("1,noon,x, 2.50 \r\n\nERR,\"May 1, \"\"late\"\"\",,\"E1,5\"\n")
  expect "{block.readings.main} {block.readings.backups}" == "[2.5, NaN] [[1, NaN]]"
  expect block.time(0) == "noon".bytes and block.main_text(0) == "2.50".bytes
  expect block.main_text(1).is_empty()
  expect block.time(1) == `"May 1, ""late"""`.bytes
}

test "anything but a finite number is a dropout" {
  expect to_reading(each("", " ", "NA", "NaN", "inf", "-", ".", "1e999", "2..5", "0x10")).is_nan()
  expect to_reading(each("15", " 15\t", "+15.", "1.5e1", "015.000")) == 15.0
}

test "a byte-order mark inside the file is kept" {
  time_first = Layout { names: ["t", "a"], time: 0, main: 1, backups: [] }
  piece = Piece { bytes: "\u{feff}x,1\n".bytes, first_line: 2 }
  expect parse(piece, time_first).time(0) == "\u{feff}x".bytes
}

test "the first bad row is refused, by its line" {
  expect parse_at_line_10("1,2,3,4\n1,2,3\n") fails Problem.bad_row(11, :wrong_cell_count)
  expect parse_at_line_10("\n\n1,2,3,4,5\n") fails Problem.bad_row(12, :wrong_cell_count)
  expect parse_at_line_10("1,2,3,\"4\n") fails Problem.bad_row(10, :unclosed_quote)
  expect parse_at_line_10(concat(["1,2,3,\"4\n", [u8(0xff)], "\"\n"])) fails Problem.bad_row(
    11,
    :invalid_utf8,
  )
  expect parse_at_line_10(concat(["1,2\n", [u8(0xff)], "\n"])) fails Problem.bad_row(
    10,
    :wrong_cell_count,
  )
}

test "a stray quote is named if it's on an earlier line than a bad byte" {
  bad = [u8(0xff)]
  expect parse_at_line_10(concat([
    "1,2,\",4\n1,2",
    bad,
    ",3,4\n1,2,\",4\n",
  ])) fails Problem.stray_quote(10)
  expect parse_at_line_10(concat(["1,2", bad, ",3,4\n1,2,\",4\n1,2,\",4\n"])) fails Problem.bad_row(
    10,
    :invalid_utf8,
  )
}
