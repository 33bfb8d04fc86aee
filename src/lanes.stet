// Loads and screens one sensor's readings for several moments at once, one in each vector lane.
import ./sensors { Screen }

// Four AVX2 vectors of F64s.
pub const width = 16

// Returns the readings from `at` on. Lanes past the end hold NaN, as a missing reading does, so the
// last few moments need no code of their own.
pub inline fn load(readings: [F64], at: Size) -> [F64; width] {
  claim every k in 0..width {
    if at + k < readings.size { identical(result[k], readings[at + k]) } else { result[k].is_nan() }
  }

  var row = [F64.nan(); width]
  if at + width <= readings.size {
    for k in 0..width { row[k] = readings[at + k] }
  } else {
    for k in 0..width { row[k] = readings.get(at + k) else F64.nan() }
  }

  row
}

// Returns -1 in each lane whose reading is valid, and 0 in the others, as a vector comparison does.
// NaN fails both tests of the range.
pub inline fn screen(row: [F64; width], by: Screen) -> [Int; width] {
  claim every k in 0..width { (result[k] != 0) == by.accepts(row[k]) }

  var valid = [0; width]
  for k in 0..width {
    valid[k] = if (by.min <= row[k]) & (row[k] <= by.max) { -1 } else { 0 }
  }

  for code in by.failure_codes {
    for k in 0..width {
      valid[k] = if row[k] == code { 0 } else { valid[k] }
    }
  }

  valid
}
