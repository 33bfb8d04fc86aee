// Reads the cell with digits on both sides of it, which mustn't count.
fn read_between_digits(cell: [u8]) -> F64? {
  short_decimal(concat(["77", cell, "777777777"]), 2, 2 + cell.size)
}

test "it reads up to eight digits and points, after a minus" {
  expect read_between_digits("0") == 0.0
  expect read_between_digits("21.5") == 21.5
  expect read_between_digits("-9999") == -9999.0
  expect read_between_digits("-1013.251") == -1013.251
  expect read_between_digits("99999999") == 99999999.0
  expect read_between_digits(".1234567") == 0.1234567
  expect read_between_digits("1234567.") == 1234567.0
  expect read_between_digits(each("123456789", "1e3", "", "-", "-.")) is none
}

fn expect_library_answer(cell: [u8]) {
  if read_between_digits(cell) is some(number) {
    expect cell.to_float().map(exact => exact.bits()) == number.bits()
  }
}

test "any byte in any place gives the library's answer, or none" {
  for sample in ["5", "-0.0", "12345678", "-123.5678"] {
    for at in 0..sample.size {
      for byte in 0..256 {
        var cell = copy sample.bytes
        cell[at] = u8(byte)
        expect_library_answer(cell)
      }
    }
  }
}

test "a short decimal is read, and rounded as the library does" (digits: u32, is_negative: Bool) {
  padded = (Int(digits) * 7919 % 10_000_000).zero_pad(7)
  for size in 1..=7 {
    for point in 0..=size {
      cell = concat([
        if is_negative { "-" } else { "" },
        padded.bytes[..point],
        ".",
        padded.bytes[point..size],
      ])
      expect read_between_digits(cell) is not none
      expect_library_answer(cell)
    }
  }
}

test "it doesn't read past the end of the text" { expect short_decimal("1,2.5\n", 2, 5) is none }
