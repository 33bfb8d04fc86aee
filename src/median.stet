// Finds the exact median of numbers that come in stretches, in one pass and without gathering them.
//
// A sample gives a guess at a narrow range that has the median. The pass counts the numbers on each
// side of that range, and keeps only those inside. A wrong guess only costs another pass.
//
// NaN stands for no number, and is passed over. The sum of any two numbers has to be finite.
import masks
import parallel
import sorted
import ./lanes { width }

pub data Range { low: F64 = -F64.infinity(), high: F64 = F64.infinity() } where low <= high

// How numbers fall around a range. Those at its ends are only counted, since sensors round their
// readings, and most of the numbers may be equal.
pub data Counts { all: Int = 0, below: Int = 0, up_to_low: Int = 0, up_to_high: Int = 0 }

pub spec fn count_below(numbers: [F64], limit: F64) -> Int {
  numbers.count(number => number < limit)
}

pub spec fn count_up_to(numbers: [F64], limit: F64) -> Int {
  numbers.count(number => number <= limit)
}

pub spec fn count_all(numbers: [F64]) -> Int { numbers.count(number => not number.is_nan()) }

spec fn inside_of(numbers: [F64], range: Range) -> [F64] {
  numbers.filter(number => range.low < number and number < range.high)
}

spec fn Counts.are_of(self, numbers: [F64], range: Range) -> Bool {
  @all == count_all(numbers)
    and @below == count_below(numbers, range.low)
    and @up_to_low == count_up_to(numbers, range.low)
    and @up_to_high == count_up_to(numbers, range.high)
}

pub type Split {
  pub readonly numbers: ProofOnly<List<F64>>,
  pub readonly range: Range,
  pub readonly counts: Counts,
  inside: List<F64>,
}
  claim @counts.are_of(@numbers, @range)
  claim identical(@inside, inside_of(@numbers, @range))

proof fn counts_add_up(numbers: [F64], range: Range) {
  claim count_up_to(numbers, range.low)
    == count_below(numbers, range.low) + numbers.count(number => number == range.low)
  claim count_up_to(numbers, range.high)
    == count_up_to(numbers, range.low)
      + inside_of(numbers, range).size
      + numbers.count(number => number == range.high and number != range.low)
  claim count_all(numbers)
    == count_up_to(numbers, range.high) + numbers.count(number => number > range.high)
}

spec fn is_tallied(done: [F64], range: Range, at_low: Int, at_high: Int, inside: [F64]) -> Bool {
  at_low == done.count(number => number == range.low)
    and at_high == done.count(number => number == range.high and number != range.low)
    and identical(inside, inside_of(done, range))
}

proof fn outside_is_not_tallied(
  numbers: [F64],
  from: Int,
  to: Int,
  range: Range,
  at_low: Int,
  at_high: Int,
  inside: [F64],
) {
  require 0 <= from <= to <= numbers.size,
    is_tallied(numbers[..from], range, at_low, at_high, inside)
  require every k in from..to { not (range.low <= numbers[k] and numbers[k] <= range.high) }
  claim is_tallied(numbers[..to], range, at_low, at_high, inside)

  prove every k in from..=to { is_tallied(numbers[..k], range, at_low, at_high, inside) }
}

pub simd fn split(numbers: [F64], range: Range) -> Split {
  claim identical(result.numbers, numbers) and identical(result.range, range)

  var below = [0; width], above = [0; width], at_low = 0, at_high = 0, inside = List<F64>()
  for at in 0..numbers.size by width {
    invariant below.sum() == count_below(numbers[..min(at, numbers.size)], range.low)
    invariant above.sum() == numbers[..min(at, numbers.size)].count(number => number > range.high)
    invariant is_tallied(numbers[..min(at, numbers.size)], range, at_low, at_high, inside)

    row = lanes.load(numbers, at)
    for k in 0..width {
      invariant below.sum() == count_below(numbers[..min(at + k, numbers.size)], range.low)
      invariant above.sum()
        == numbers[..min(at + k, numbers.size)].count(number => number > range.high)

      below[k] += Int(row[k] < range.low)
      above[k] += Int(row[k] > range.high)
    }

    var within = u64(masks.bitmask_x16(k => (range.low <= row[k]) & (row[k] <= range.high)))
    spec var from = 0
    while within != 0 {
      invariant 0 <= from <= width and at + from <= numbers.size
      invariant is_tallied(numbers[..at + from], range, at_low, at_high, inside)
      invariant every k in 0..64 {
        has_bit(within, k) == (from <= k < width and range.low <= row[k] and row[k] <= range.high)
      }

      spec lane = masks.first_set_bit(within)
      proof outside_is_not_tallied(numbers, at + from, at + lane, range, at_low, at_high, inside)
      spec from = lane + 1
      number = numbers[at + masks.first_set_bit(within)]
      if number == range.low {
        at_low += 1
      } else if number == range.high {
        at_high += 1
      } else {
        inside.push(number)
      }

      within = masks.clear_first_set_bit(within)
    }

    proof outside_is_not_tallied(
      numbers,
      at + from,
      min(at + width, numbers.size),
      range,
      at_low,
      at_high,
      inside,
    )
  }

  proof counts_add_up(numbers, range)
  up_to_low = below.sum() + at_low
  up_to_high = up_to_low + inside.size + at_high
  Split {
    numbers: proof_only(numbers),
    range,
    counts: Counts { all: up_to_high + above.sum(), below: below.sum(), up_to_low, up_to_high },
    inside,
  }
}

// With more different numbers than this, they seldom repeat, and a list holds them in less room.
const most_counted = 1 << 15

// What the stretches so far have shown.
pub type Search {
  pub readonly numbers: ProofOnly<List<F64>> = proof_only([]),
  pub readonly range: Range,
  pub readonly counts: Counts = Counts {},

  // The numbers inside the range: how often the first ones came, by their bits, and then the
  // others.
  repeats: Map<u64, Int> = Map(),
  others: List<F64> = [],
}
  claim @counts.are_of(@numbers, @range)
  claim are_kept(inside_of(@numbers, @range), @repeats, @others)

spec fn repeats_up_to(entries: [MapEntry<u64, Int>], limit: F64) -> Int {
  entries.sum(entry => if F64.from_bits(entry.key) <= limit { entry.value } else { 0 })
}

spec fn are_kept(numbers: [F64], repeats: Map<u64, Int>, others: [F64]) -> Bool {
  (every number in others { not number.is_nan() }) and every limit: F64 {
    repeats_up_to(repeats.entry_list(), limit) + count_up_to(others, limit)
      == count_up_to(numbers, limit)
  }
}

pub fn Search.new(range: Range) -> Search {
  claim result.numbers.is_empty() and identical(result.range, range)

  Search { range }
}

pub fn Search.add(edit self, part: Split) {
  require part.range == @range
  claim identical(@numbers, old @numbers + part.numbers) and identical(@range, old @range)

  proof equal_ranges_split_alike(part.numbers, part.range, @range)
  @counts.all += part.counts.all
  @counts.below += part.counts.below
  @counts.up_to_low += part.counts.up_to_low
  @counts.up_to_high += part.counts.up_to_high
  for at, number in part.inside {
    invariant are_kept(inside_of(@numbers, @range) + part.inside[..at], @repeats, @others)

    if edit @repeats.get(number.bits()) is some(count) {
      count += 1
    } else if @repeats.size < most_counted {
      @repeats[number.bits()] = 1
    } else {
      @others.push(number)
    }
  }

  @numbers = proof_only(@numbers + part.numbers)
}

proof fn equal_ranges_split_alike(numbers: [F64], a: Range, b: Range) {
  require a == b
  claim count_below(numbers, a.low) == count_below(numbers, b.low)
  claim count_up_to(numbers, a.low) == count_up_to(numbers, b.low)
  claim count_up_to(numbers, a.high) == count_up_to(numbers, b.high)
  claim identical(inside_of(numbers, a), inside_of(numbers, b))
}

fn Search.middles(self) -> [Int; 2] { [(@counts.all - 1) / 2, @counts.all / 2] }

pub spec fn has_middles(numbers: [F64], range: Range) -> Bool {
  all = count_all(numbers)
  all == 0
    or (count_below(numbers, range.low) <= (all - 1) / 2
      and all / 2 < count_up_to(numbers, range.high))
}

// A range that's sure to have the median. It's this search's own, if the guess was right.
pub fn Search.sure_range(self) -> Range {
  claim has_middles(@numbers, result)
  claim if has_middles(@numbers, @range) { identical(result, @range) }

  var range = @range
  if @counts.all == 0 { return range }
  if @middles()[0] < @counts.below { range.low = -F64.infinity() }
  if @middles()[1] >= @counts.up_to_high { range.high = F64.infinity() }
  range
}

fn nth_least(edit numbers: [F64], rank: Int) -> F64 {
  sorted.select_nth(edit numbers, rank, (a, b) => a < b)
  numbers[rank]
}

spec fn is_rising(numbers: [F64]) -> Bool {
  every j in 0..numbers.size {
    every i in 0..j { numbers[i] <= numbers[j] }
  }
}

fn Search.count_inside_up_to(self, limit: F64) -> Int {
  proved require is_rising(@others)
  claim result == count_up_to(inside_of(@numbers, @range), limit)

  var total = @others.partition_point(number => number <= limit)
  prove total == count_up_to(@others, limit) by {
    prove count_up_to(@others[..total], limit) == total
    prove count_up_to(@others[total..], limit) == 0
  }

  for bits, count in @repeats {
    invariant total + repeats_up_to(_rest.entry_list(), limit)
      == count_up_to(@others, limit) + repeats_up_to(@repeats.entry_list(), limit)

    total += if F64.from_bits(bits) <= limit { count } else { 0 }
  }

  total
}

// If the numbers were sorted, `number` would be at the index `rank`.
pub spec fn has_rank(numbers: [F64], number: F64, rank: Int) -> Bool {
  count_below(numbers, number) <= rank < count_up_to(numbers, number)
}

proof fn counts_around(numbers: [F64], range: Range, limit: F64, next: F64) {
  require range.low <= limit, limit <= range.high, next <= range.high
  require every number: F64 {
    if number < next { number <= limit }
  }

  claim count_below(numbers, next)
    <= count_up_to(numbers, range.low) + count_up_to(inside_of(numbers, range), limit)
  claim count_up_to(numbers, range.low) + count_up_to(inside_of(numbers, range), limit)
    <= count_up_to(numbers, limit)
}

proof fn bits_are_in_order(range: Range, bits: u64) {
  require range.low.ordered_bits() <= bits < range.high.ordered_bits()
  claim range.low <= F64.from_ordered_bits(bits) and F64.from_ordered_bits(bits) <= range.high
  claim F64.from_ordered_bits(bits + 1) <= range.high
  claim every number: F64 {
    if number < F64.from_ordered_bits(bits + 1) { number <= F64.from_ordered_bits(bits) }
  }
}

// Searches the F64s in the range for the least one with more than `rank` numbers up to it.
fn Search.number_at(self, rank: Int) -> F64 {
  proved require is_rising(@others), @counts.below <= rank < @counts.up_to_high
  claim has_rank(@numbers, result, rank)

  if rank < @counts.up_to_low { return @range.low }
  var low = @range.low.ordered_bits(), high = @range.high.ordered_bits()
  while low < high {
    invariant @range.low.ordered_bits() <= low <= high <= @range.high.ordered_bits()
    invariant count_below(@numbers, F64.from_ordered_bits(low)) <= rank
    invariant rank < count_up_to(@numbers, F64.from_ordered_bits(high))

    middle = low + (high - low) / 2
    proof bits_are_in_order(@range, middle)
    proof counts_around(
      @numbers,
      @range,
      F64.from_ordered_bits(middle),
      F64.from_ordered_bits(middle + 1),
    )
    if @counts.up_to_low + @count_inside_up_to(F64.from_ordered_bits(middle)) > rank {
      high = middle
    } else {
      low = middle + 1
    }
  }

  F64.from_ordered_bits(high)
}

// Of an even count, it's halfway between the middle two.
pub spec fn is_median(numbers: [F64], median: F64) -> Bool {
  all = count_all(numbers)
  any lower: F64 {
    any upper: F64 {
      has_rank(numbers, lower, (all - 1) / 2)
        and has_rank(numbers, upper, all / 2)
        and identical(median, (0.0 + lower + upper) / 2.0)
    }
  }
}

// Returns none if there were no numbers.
pub fn Search.median(edit self) -> F64? {
  require @sure_range() == @range
  claim if result is some(middle) { is_median(@numbers, middle) } else { count_all(@numbers) == 0 }
  claim identical(@numbers, old @numbers) and @counts == old @counts

  if @counts.all == 0 { return none }
  parallel.sort_with(edit @others, (a, b) => a < b)
  (0.0 + @number_at(@middles()[0]) + @number_at(@middles()[1])) / 2.0  // It's never -0.
}

// Guesses from short stretches, which are in order and evenly spread among the numbers.
pub fn guess_range(stretches: [List<F64>]) -> Range {
  var sample = stretches.flat_map(stretch => stretch.filter(number => not number.is_nan()))
  if sample.is_empty() { return Range {} }
  middle = sample.size / 2
  center = nth_least(edit sample, middle)

  // In a random sample, the variance of the median's rank is a quarter of the size. It's more if
  // the numbers in a stretch lean the same way, which shows as a jump from one stretch to the next.
  var jumps = 0, previous = 0
  for stretch in stretches {
    lean = stretch.sum(number => Int(number > center) - Int(number < center))
    jumps += (lean - previous) * (lean - previous)
    previous = lean
  }

  margin = 1 + 4 * max(jumps / 8, sample.size / 4).isqrt()
  var range = Range {}
  if middle - margin > 0 {
    range.low = nth_least(edit sample[..middle], middle - margin)
  }

  if middle + margin < sample.size { range.high = nth_least(edit sample[middle..], margin) }
  range
}
