// Reads the short numbers that sensors write, eight bytes at a time.

const each_byte: u64 = 0x0101_0101_0101_0101
const powers_of_ten = [1.0, 1e1, 1e2, 1e3, 1e4, 1e5, 1e6, 1e7]

// Each byte of `digits` is from 0 to 9, and the lowest is the most significant.
inline fn eight_digits(digits: u64) -> Int {
  pairs = (digits *% 10 +% (digits >> 8)) & 0x00ff_00ff_00ff_00ff
  fours = (pairs *% 100 +% (pairs >> 16)) & 0x0000_ffff_0000_ffff
  Int((fours *% 10_000 +% (fours >> 32)) & 0xffff_ffff)
}

// Reads text[start..end] all at once, if it's an optional minus and then up to eight digits and
// points, as nearly every reading is. It returns none for anything else, number or not.
//
// The digits and the power of ten are both exact as F64s, so their quotient is correctly rounded.
pub inline fn short_decimal(text: [u8], start: Size, end: Size) -> F64? {
  require start <= end

  if start + 9 > text.size { return none }
  is_negative = text[start] == '-'
  first = start + Int(is_negative)
  size = end - first
  if not (1 <= size <= 8) { return none }

  // The shift drops what follows the cell, and puts zeros in front of it.
  var digits = (text.load_le64(first) ^ (each_byte * '0')) <<% (64 - 8 * size), places = 0
  not_digits = ((digits +% each_byte * 0x76) | digits) & (each_byte * 0x80)
  if not_digits != 0 {
    point = not_digits >> 7
    is_one_point = (point & (point - 1)) == 0 and (digits & (point *% 0xff)) == point *% ('.' ^ '0')
    if not is_one_point or size == 1 { return none }
    before = point - 1
    digits = ((digits & before) <<% 8) | (digits & (~before <<% 8))
    places = point.leading_zeros() / 8
  }

  magnitude = F64(eight_digits(digits)) / powers_of_ten[places]
  magnitude * if is_negative { -1.0 } else { 1.0 }
}
