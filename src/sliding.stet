// The exact median of a queue of numbers that's too long to sort after each change.
//
// One change moves the median by at most one place. So only the numbers around it are kept in
// order, and the queue is sorted again when the median has left them.
import sorted/numbers { sort_floats }
import ./median { count_below, count_up_to, has_rank }

// If the numbers were sorted, `near` would be those from the index `below` on.
spec fn is_slice_of_sorted(numbers: [F64], near: [F64], below: Int) -> Bool {
  every k, number in near { has_rank(numbers, number, below + k) }
}

// The sum of any two of the numbers has to be finite.
pub type Queue {
  pub readonly numbers: Deque<F64> = Deque(),
  near: List<F64> = [],
  below: Int = 0,

  // Only speed depends on these two.
  reach: Size = least_reach,  // how many places `near` covered on each side of the median at first
  moves: Int = 0,             // how many numbers have been moved along `near` since then
}
  claim every number in @numbers.items() { not number.is_nan() }
  claim is_slice_of_sorted(@numbers.items(), @near, @below)

const least_reach = 16

// Sorting a number takes about as long as moving this many.
const moves_per_sort = 16

pub fn Queue.new() -> Queue {
  claim result.numbers.is_empty()

  Queue {}
}

proof fn counts_rise(numbers: [F64], a: F64, b: F64) {
  claim if a <= b {
    count_below(numbers, a) <= count_below(numbers, b)
      and count_up_to(numbers, a) <= count_up_to(numbers, b)
  }

  claim if a < b { count_up_to(numbers, a) <= count_below(numbers, b) }
}

proof fn slice_is_rising(numbers: [F64], near: [F64], below: Int) {
  require is_slice_of_sorted(numbers, near, below)
  claim every number in near { not number.is_nan() }
  claim every j in 0..near.size {
    every i in 0..j { near[i] <= near[j] }
  }
}

// If the number belongs in `near`, this is the place after its equals there.
inline fn Queue.place_of(self, number: F64) -> Int? {
  proved require not number.is_nan()
  claim match result {
    some(place) => 0 < place <= @near.size
      and number <= @near[@near.size - 1]
      and every k, other in @near {
        if k < place { other <= number } else { number < other }
      }
    none => (every other in @near { number < other }) or every other in @near { other < number }
  }

  proof slice_is_rising(@numbers.items(), @near, @below)
  if @near.is_empty() { return none }
  if not ((@near[0] <= number) & (number <= @near[@near.size - 1])) { return none }
  @near.partition_point(other => other <= number)
}

inline fn Queue.is_below(self, number: F64) -> Bool { not @near.is_empty() and number < @near[0] }

pub fn Queue.push(edit self, number: F64) {
  proved require not number.is_nan()
  claim identical(@numbers.items(), (old @numbers).items() + [number])

  place = @place_of(number) else {
    @below += Int(@is_below(number))
    return @numbers.push_back(number)
  }

  proof counts_rise(@numbers.items(), @near[place - 1], number)
  proof counts_rise(@numbers.items(), number, @near[min(place, @near.size - 1)])
  @numbers.push_back(number)
  @moves += @near.size - place
  @near.insert(place, number)

  // Once keeping `near` in order has cost as much as a sort, it starts again with less reach.
  if @moves > moves_per_sort * max(@numbers.size, 1024) {
    @near.clear()
    @reach /= 4
  }
}

// Removes the oldest number.
pub fn Queue.pop(edit self) {
  require not @numbers.is_empty()
  claim identical(@numbers.items(), (old @numbers).items()[1..])

  number = @numbers[0]
  if @place_of(number) is some(place) {
    @moves += @near.size - place
    _ = @near.remove(place - 1)
  } else {
    @below -= Int(@is_below(number))
  }

  @numbers.pop_front()
}

proof fn sorting_gives_ranks(numbers: [F64], ordered: [F64], k: Int) {
  require is_permutation(ordered, numbers), 0 <= k < ordered.size
  require every j in 0..ordered.size {
    every i in 0..=j { ordered[i] <= ordered[j] }
  }

  claim has_rank(numbers, ordered[k], k)
}

// The result overwrites `spare`.
fn in_order(numbers: Deque<F64>, take spare: List<F64>) -> List<F64> {
  proved require every number in numbers.items() { not number.is_nan() }
  claim result.size == numbers.size and is_slice_of_sorted(numbers.items(), result, 0)

  spare.clear()
  for at, number in numbers {
    invariant identical(spare, numbers.items()[..at])

    spare.push(number)
  }

  sort_floats(edit spare)
  prove is_permutation(spare, numbers.items())
  prove every k in 0..spare.size { has_rank(numbers.items(), spare[k], k) } by {
    sorting_gives_ranks(numbers.items(), spare, k)
  }

  spare
}

fn Queue.sort(edit self) {
  claim identical(@numbers, old @numbers)

  // The reach grows while the median keeps escaping.
  count = @numbers.size
  (@reach, @moves) = (max(least_reach, min(2 * @reach, count / 8)), 0)

  @near = in_order(@numbers, replace(edit @near, []))
  @below = max(count / 2 - @reach, 0)
  @near.truncate(count / 2 + @reach)
  @near.remove_range(0, @below)
}

pub fn Queue.median(edit self) -> F64 {
  require not @numbers.is_empty()
  claim median.is_median(@numbers.items(), result) and identical(@numbers, old @numbers)

  (lower, upper) = ((@numbers.size - 1) / 2, @numbers.size / 2)
  if lower < @below or upper >= @below + @near.size { @sort() }
  (0.0 + @near[lower - @below] + @near[upper - @below]) / 2.0  // It's never -0.
}
