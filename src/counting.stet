// Counts bytes with vector code.
import masks

pub simd fn count_byte(bytes: [u8], wanted: u8) -> Int {
  var count = 0, at: Size = 0
  while at + 64 <= bytes.size {
    count += masks.bitmask_x64(k => bytes[at + k] == wanted).count_ones()
    at += 64
  }

  count + bytes[at..].count(byte => byte == wanted)
}
