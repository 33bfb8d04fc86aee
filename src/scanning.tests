import random
import ./drawn
import ./plain

const layout = Layout { names: ["time", "c", "a", "b"], time: 0, main: 2, backups: [3, 1] }

const usual_cells: List<Text> = [
  "",
  "0",
  "-0",
  "21.5",
  "-9999",
  " 3.25 ",
  "1013.250001",
  "-12345678.90123456",
  "1e-3",
  "NA",
  "é",
  `""`,
  `"4.5"`,
  `"a b"`,
]

const odd_cells: List<Text> = [
  `"`,
  `"1,5"`,
  `"1`,
  `2"`,
  `"a""b"`,
  `a"b"`,
  `"""`,
  "\"\n\"",
  "\"1\r\"",
  "\r",
  "\n",
  "1,2",
]

fn any_rows(seed: u64, rows: Int, odd_chance: F64) -> List<u8> {
  var rng = random.new(seed), text = List<u8>()
  for _ in 0..rows {
    for column in 0..4 {
      cells = if rng.chance(odd_chance) { odd_cells } else { usual_cells }
      text.extend(cells[rng.below(cells.size)])
      text.extend(if column < 3 { "," } else if rng.chance(0.3) { "\r\n" } else { "\n" })
    }
  }

  text
}

// NaN isn't equal to itself, so readings are compared by their bits.
fn reading_bits(block: Block) -> List<List<u64>> {
  ([block.readings.main] + block.readings.backups).map(column => column.map(x => x.bits()))
}

fn is_split_in_place(bytes: [u8]) -> Bool { split_and_check(bytes, layout, [9, 9, 9]) is :found(_) }

fn expect_plain_answer(bytes: [u8]) {
  piece = Piece { bytes, first_line: 1 }
  expected = blocks.parse(piece, layout) catch _ {
    expect not is_split_in_place(bytes) and tidy_and_check(bytes, layout) is none
    return
  }

  expect tidy_and_check(bytes, layout) is not none
  block = parse(piece, layout)
  expect parse(piece, layout, earlier: block.cells.work).cells == block.cells
  expect reading_bits(block) == reading_bits(expected)
  for moment, reading in expected.readings.main {
    expect block.time(moment) == expected.time(moment)
    expect reading.is_nan() or block.main_text(moment) == expected.main_text(moment)
  }
}

test "usual rows take the fast way, and match the CSV reader's" (seed: u64, rows: u8) {
  bytes = any_rows(seed, 1 + rows % 140, 0.0)
  expect is_split_in_place(bytes)
  expect_plain_answer(bytes)
}

test "odd rows match the CSV reader's, unless it refuses them" (seed: u64) {
  for round in 0..20 { expect_plain_answer(any_rows(seed +% u64(round), 3, 0.1)) }
}

test "rows match the CSV reader's with any one separator or quote put in, or any byte taken out" {
  sample = "\"t\",,1.5,\"2\"\r\n,\"\",-3,4\n".bytes
  for at in 0..sample.size - 1 {
    expect_plain_answer(concat([sample[..at], sample[at + 1..]]))
    for byte in concat([",\n\r\"", [u8(0xff)]]) {
      expect_plain_answer(concat([sample[..at], [byte], sample[at..]]))
    }
  }
}

test "a short row and a long one don't make up for each other" {
  expect not is_split_in_place("1,2,3\n1,2,3,4,5\n")
}

test "a window can be all separators" {
  bytes = ",,,\n".repeat(each(15, 16, 17, 32))
  expect is_split_in_place(bytes.bytes)
  expect_plain_answer(bytes)
}

test "a number can end at the very end of the piece" {
  expect_plain_answer("t,1,2,{"1234.567890123456789".first_bytes(each(0..=20))}\n")
}

test "a backup is read wherever the main sensor isn't valid" (seed: u64, rows: u8) {
  var rng = random.new(seed), bytes = List<u8>()
  dropout_chance = rng.float()
  for row in 0..=Int(rows) {
    main = if rng.chance(dropout_chance) { ["", "3", "10.5"][rng.below(3)] } else { "5" }
    bytes.extend("t,{row},{main},{usual_cells[rng.below(usual_cells.size)]}\n")
  }

  screen = Screen { min: 0.0, max: 10.0, failure_codes: [3.0] }
  piece = Piece { bytes, first_line: 1 }
  expected = blocks.parse(piece, layout)
  (all, found) =
    (reading_bits(expected), reading_bits(parse(piece, layout, :where_main_fails(screen))))
  expect found[0] == all[0]
  for moment, reading in expected.readings.main {
    for sensor in 1..3 {
      is_skipped = plain.is_valid(reading, screen) and found[sensor][moment] == F64.nan().bits()
      expect found[sensor][moment] == all[sensor][moment] or is_skipped
    }
  }
}

test "a short cell is refused just if it's a sensor's, and is a number in another style, or has lines like rows" {
  column = each(0..4)
  var cells: List<Text> = [""]
  for _ in 0..4 {
    cells = cells.flat_map(start => drawn.fragments.map(next => start + next))
    for cell in cells {
      var row: List<Text> = ["0", "1", "2", "3"]
      row[column] = plain.quoted_if_needed(cell)
      piece = Piece { bytes: "{row.join(",")}\n".bytes, first_line: 1 }
      is_refused = (parse(piece, layout).cells.rows() == 0) catch _ { true }
      is_stray = plain.may_have_stray_quote(row.join(",").lines(), layout.names)
      expect is_refused
        == (is_stray or (column != layout.time and plain.is_number_in_other_style(cell)))
    }
  }
}

test "a Unicode minus is noticed wherever it falls in a piece" {
  main_first = Layout { names: ["a", "t"], time: 1, main: 0, backups: [] }
  (cell, later) = (each("−5", "−.5", "5e−1"), each("", "1,{"x".repeat(70)}\n"))
  for size in 0..140 {
    earlier = if size == 0 { "" } else { "1,{"x".repeat(size - 1)}\n" }
    piece = Piece { bytes: "{earlier}{cell},\n{later}".bytes, first_line: 1 }
    expect parse(piece, main_first) fails blocks.Problem.other_style(1 + min(size, 1), "a", cell)
  }
}

test "rows that are nearly headers, or nearly empty, match the plain parser's too" {
  near: List<Text> = [
    "",
    " ",
    `""`,
    "\"\n\"",
    `","`,
    "time",
    "item",
    "\u{feff}",
    "\u{feff} time",
    "\"\ntime\"",
    "c",
    "−1",
  ]
  others = each(",", `a,"b"`, "a,1", "1,2")
  for time in near {
    for second in near {
      expect_plain_answer("0,1,2,3\n{time},{second},{others}\n4,5,6,7\n")
    }
  }
}

test "a piece is only sifted again if it had a row to skip" {
  cases: List<(Text, Work)> = [
    ("\"0\",1,2,3\r\n", Work { way: :in_place }),
    ("\"0,5\",1,2,3\n", Work { way: :tidied }),
    ("0,1,2,3\n\n", Work { way: :tidied }),
    ("0,1,2,3\n,,,\n", Work { way: :in_place, removed_rows: true }),
    ("\"0,5\",1,2,3\ntime,c,a,b\n", Work { way: :tidied, removed_rows: true }),
    ("0,1,2,3\n\u{feff}\"time\",c,a,b\n", Work { way: :plain }),
  ]

  for (text, work) in cases {
    piece = Piece { bytes: text.bytes, first_line: 1 }
    block = parse(piece, layout)
    expect block.cells.work == work and block.cells.rows() == 1
    expect parse(piece, layout, earlier: work).cells == block.cells
  }
}

test "a row's lines are judged as the plain parser does, wherever they fall in a piece" {
  first = each("0,1,2,\"", "0,1,2,\",", "0,\"1,2,3", "\"")
  between = each("", "\n", "\r\n", " \n", "\r\r\n", "0,\"\",2,3\n", "0,1,2\n")
  last = each("0,1,2,\"", "0,1,\"", "0,1\",2,3", "\",1,2,3", ",,,\",1,2,3")
  for size in 0..70 {
    expect_plain_answer("\"{"x".repeat(size)},\n\",1,2,3\n{first}\n{between}{last}\n4,5,6,7\n")
  }
}
