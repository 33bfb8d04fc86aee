// Reads the short numbers that sensors write, 64 at a time. Each vector lane has a cell, and each
// step takes one more byte of every cell.
import masks

pub const batch = 64

type Row = [u8; batch]

// A row of answers has this for true and 0 for false, as a vector comparison does.
const yes: u8 = 0xff

inline fn yes_if(is_so: Bool) -> u8 {
  if is_so { yes } else { 0 }
}

// Each lane's number, made of its digits in the eight rows from `first`.
inline fn eight_digits<n>(digits: [Row; n], first: Int) -> [i32; batch] {
  var fours = [[u16(0); batch]; 2], eights = [i32(0); batch]
  for half in 0..2 {
    at = first + 4 * half
    var high = [u8(0); batch], low = [u8(0); batch]
    for k in 0..batch {
      high[k] = digits[at][k] *% 10 +% digits[at + 1][k]  // These are at most 99.
      low[k] = digits[at + 2][k] *% 10 +% digits[at + 3][k]
    }

    for k in 0..batch { fours[half][k] = u16(high[k]) * 100 + u16(low[k]) }
  }

  for k in 0..batch { eights[k] = i32(fours[0][k]) * 10_000 + i32(fours[1][k]) }
  eights
}

// A scale is a number of decimal places below 8, plus 8 if there's a minus. A minus takes up a
// place, which leaves the last scale free to mean that there's no number.
const minus: u8 = 8
const no_number: u8 = 15

const powers_of_ten = [1.0, 1e1, 1e2, 1e3, 1e4, 1e5, 1e6, 1e7]

// What to multiply by for each scale, as two F64s of one sign whose sum is right to about 104 bits.
//
// A whole number of seven digits over one of these powers is never within 2^-72 of halfway between
// two F64s. So multiplying by both parts, with one rounding, gives just what dividing would.
data Factors { high: [F64; 16], low: [F64; 16] }

fn Factors.new() -> Factors {
  var high = [F64.nan(); 16], low = [F64.nan(); 16]
  for scale in 0..Int(no_number) {
    divisor = powers_of_ten[scale % 8] * if scale >= minus { -1.0 } else { 1.0 }
    high[scale] = (1.0 / divisor).nextafter(0.0)
    low[scale] = high[scale].mul_add(-divisor, 1.0) / divisor
  }

  Factors { high, low }
}

const factors = Factors()

// Reads a batch of cells, given the `n` bytes from the start of each, where `n` is 8 or 16. A cell
// ends at a comma, a line ending or a quote.
//
// It reads those of under `n` bytes that are an optional minus and then digits with at most one
// point, and gives NaN for an empty cell or a word. The result has a bit for each other cell.
pub inline fn read<n>(heads: [u8], edit values: [F64]) -> u64 {
  require heads.size == n * batch, values.size == batch

  var bytes = [[u8(0); batch]; n]
  for at in 0..n {
    for k in 0..batch { bytes[at][k] = heads[n * k + at] }
  }

  // The digits before the point move along one place, to cover it, and zeros follow the last digit.
  var digits = [[u8(0); batch]; n], previous = [u8(0); batch], places = [u8(n - 1); batch]
  var in_number = [yes; batch], before_point = [yes; batch], has_digit = [u8(0); batch]
  var stop = [u8(0); batch]  // the first byte after the number
  for at in 0..n {
    for k in 0..batch {
      byte = bytes[at][k]
      stop[k] = (byte & in_number[k]) | (stop[k] & ~in_number[k])
      is_digit = in_number[k] & yes_if(byte -% '0' <= 9)
      is_minus = yes_if((at == 0) & (byte == '-'))
      digit = (byte -% '0') & is_digit
      digits[at][k] = (previous[k] & before_point[k]) | (digit & ~before_point[k])
      previous[k] = digit
      in_number[k] = is_digit | is_minus | (before_point[k] & yes_if(byte == '.'))
      before_point[k] &= is_digit | is_minus
      places[k] = places[k] +% before_point[k]  // Adding `yes` takes away 1.
      has_digit[k] |= is_digit
    }
  }

  high = eight_digits(digits, 0)
  if n == 8 {
    var scales = [u8(0); batch]
    for k in 0..batch {
      scales[k] = (places[k] | (minus & yes_if(bytes[0][k] == '-')) | ~has_digit[k]) & no_number
    }

    for k in 0..batch {
      (whole, scale) = (F64(high[k]), Int(scales[k]) & 15)
      values[k] = whole.mul_add(factors.high[scale], whole * factors.low[scale])
    }
  } else {
    // Fifteen digits and the power of ten are both exact, so their quotient is correctly rounded.
    low = eight_digits(digits, n - 8)
    for k in 0..batch {
      divisor = powers_of_ten[Int(places[k]) & 7] * if places[k] >= 8 { 1e8 } else { 1.0 }
      magnitude = (F64(high[k]) * 1e8 + F64(low[k])) / divisor
      number = if bytes[0][k] == '-' { -magnitude } else { magnitude }
      values[k] = if has_digit[k] != 0 { number } else { F64.nan() }
    }
  }

  masks.bitmask_x64(k => {
    has_ended = (stop[k] == ',') | (stop[k] == '\n') | (stop[k] == '\r') | (stop[k] == '"')
    is_word = (has_digit[k] == 0) & (stop[k] > '9')
    not (has_ended | is_word)
  })
}
