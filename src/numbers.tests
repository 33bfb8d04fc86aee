// Reads the cell in one lane, with digits all around it, which mustn't count.
fn read_in_lane<n>(cell: [u8], lane: Int) -> F64? {
  var heads = [u8('7'); n * batch], values = [0.0; batch]
  heads[n * lane..n * lane + n].copy_from(concat([cell, ",", "7".repeat(n)])[..n])
  unread = read<n>(heads, edit values)
  if ((unread >> lane) & 1) == 0 { values[lane] } else { none }
}

fn read_between_digits(cell: [u8]) -> F64? {
  lane = cell.sum(byte => Int(byte)) % batch
  (short, long) = (read_in_lane<8>(cell, lane), read_in_lane<16>(cell, lane))
  if cell.size < 8 or short is not none {
    expect short.map(x => x.bits()) == long.map(x => x.bits())
  }

  long
}

test "it reads a minus, digits and a point, in up to 15 bytes" {
  expect read_between_digits("0") == 0.0
  expect read_between_digits("21.5") == 21.5
  expect read_between_digits("-9999") == -9999.0
  expect read_between_digits("-1013.251") == -1013.251
  expect read_between_digits("99999999") == 99999999.0
  expect read_between_digits(".1234567") == 0.1234567
  expect read_between_digits("1234567.") == 1234567.0
  expect read_between_digits("101325.25") == 101325.25
  expect read_between_digits("999999999999999") == 999999999999999.0
  expect read_between_digits(each("1234567890123456", "1.2345678.9", "1e3", " 1", "+1")) is none
}

const cell_ends = ascii_set(",\n\r\"")

fn expect_library_answer(cell: [u8]) {
  if read_between_digits(cell) is some(number) {
    expect (cell[..cell.find_in_or_end(cell_ends)].trim().to_float() else F64.nan()).bits()
      == number.bits()
  }
}

test "any byte in any place gives the library's answer, or none" {
  for sample in ["5", "-0.0", "12345678", "-123.5678", "123456789012345", "-1.3456789012"] {
    for at in 0..sample.size {
      for byte in 0..256 {
        var cell = copy sample.bytes
        cell[at] = u8(byte)
        expect_library_answer(cell)
      }
    }
  }
}

test "a short decimal is read, and rounded as the library does" (digits: u64, is_negative: Bool) {
  padded = (digits *% 0x9e37_79b9_7f4a_7c15 % 100_000_000_000_000).zero_pad(14)
  for size in 1..=14 - Int(is_negative) {
    for point in 0..=size {
      cell = concat([
        if is_negative { "-" } else { "" },
        padded.bytes[..point],
        ".",
        padded.bytes[point..size],
      ])
      expect read_between_digits(cell) is not none
      expect_library_answer(cell)
    }
  }
}

test "an empty cell or a word is a dropout" {
  expect read_between_digits(each("", ".", "-", "-.", "NA", "NaN", "inf", "disconnected", "é"))
      is some(x)
    and x.is_nan()
}
