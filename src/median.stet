// Finds the exact median of numbers that come in stretches, on all cores, without gathering them.
//
// One pass samples the numbers, to guess a narrow range that has the median. Another counts the
// numbers on each side of that range, and keeps only those inside. A wrong guess only costs time.
import parallel
import sorted

// It's prime, so that it seldom falls in step with a cycle in the readings.
const sample_step = 127

// How numbers fall around the range from `low` to `high`. Those at its ends are only counted, since
// sensors round their readings, and most of the numbers may be equal.
data Split { below: Int, up_to_low: Int, inside: List<F64>, up_to_high: Int }

simd fn split(numbers: [F64], low: F64, high: F64) -> Split {
  var below = 0, up_to_low = 0, under_high = 0, up_to_high = 0
  for number in numbers {
    below += Int(number < low)
    up_to_low += Int(number <= low)
    under_high += Int(number < high)
    up_to_high += Int(number <= high)
  }

  inside = if under_high > up_to_low { numbers.filter(x => (low < x) & (x < high)) } else { [] }
  Split { below, up_to_low, inside, up_to_high }
}

fn nth_least(edit numbers: [F64], rank: Int) -> F64 {
  sorted.select_nth(edit numbers, rank, (a, b) => a < b)
  numbers[rank]
}

// Returns none if the median isn't between `low` and `high`.
fn median_between(
  low: F64,
  high: F64,
  count: Int,
  stretches: Int,
  numbers_in: pure fn(Int) -> List<F64>,
) -> F64? {
  splits = parallel.filled_by(stretches, stretch => split(numbers_in(stretch), low, high))
  middles = [(count - 1) / 2, count / 2]
  if middles[0] < splits.sum(part => part.below) { return none }
  if middles[1] >= splits.sum(part => part.up_to_high) { return none }

  up_to_low = splits.sum(part => part.up_to_low)
  var inside = splits.flat_map(part => part.inside), total = 0.0
  for middle in middles {
    rank = middle - up_to_low
    total += if rank < 0 {
      low
    } else if rank < inside.size {
      nth_least(edit inside, rank)
    } else {
      high
    }
  }

  total / 2.0
}

fn guess_range(edit sample: [F64]) -> (F64, F64) {
  require not sample.is_empty()

  // In a random sample, the median's rank has a standard deviation of half the size's square root.
  (middle, margin) = (sample.size / 2, 3 * sample.size.isqrt())
  low = nth_least(edit sample, max(middle - margin, 0))
  (low, nth_least(edit sample, min(middle + margin, sample.size - 1)))
}

// Of an even number of items, the value is halfway between the middle two.
pub data Median { value: F64, count: Int }

// Returns none if there are no numbers. `numbers_in` is called more than once for each stretch. Its
// numbers can't be NaN, and the sum of any two has to be finite.
pub fn of(stretches: Int, numbers_in: pure fn(Int) -> List<F64>) -> Median? {
  samples = parallel.filled_by(stretches, stretch => {
    numbers = numbers_in(stretch)
    (
      numbers.size,
      List.filled_by(numbers.size.ceil_div(sample_step), k => numbers[k * sample_step]),
    )
  })

  count = samples.sum(part => part.0)
  if count == 0 { return none }
  var sample = samples.flat_map(part => part.1)
  (low, high) = guess_range(edit sample)
  value = median_between(low, high, count, stretches, numbers_in)
    else median_between(-F64.infinity(), F64.infinity(), count, stretches, numbers_in)
    else panic("every number is between the infinities")
  Median { value, count }
}
