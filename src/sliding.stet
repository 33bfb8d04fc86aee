// The exact median of a queue of numbers that's too long to sort after each change.
//
// One change moves the median by at most one place. So only the numbers around it are kept in
// order, and the queue is sorted again when the median has left them.
import sorted/numbers { sort_floats }

// None of the numbers may be NaN, and the sum of any two has to be finite.
pub type Queue {
  numbers: Deque<F64> = Deque(),

  // If the numbers were sorted, `near` would be those from the index `below` on.
  near: List<F64> = [],
  below: Int = 0,

  // Only speed depends on these two.
  reach: Int = least_reach,  // how many places `near` covered on each side of the median at first
  moves: Int = 0,            // how many numbers have been moved along `near` since then
}

const least_reach = 16

// Sorting a number takes about as long as moving this many.
const moves_per_sort = 16

pub fn Queue.new() -> Queue { Queue {} }

pub fn Queue.count(self) -> Size { @numbers.size }

// Counts a number that comes or goes. If it belongs in `near`, this returns the place after its
// equals there.
inline fn Queue.note(edit self, number: F64, change: Int) -> Int? {
  if @near.is_empty() { return none }
  (low, high) = (@near[0], @near[@near.size - 1])
  @below += change * Int(number < low)
  if not ((low <= number) & (number <= high)) { return none }
  place = @near.partition_point(other => other <= number)
  @moves += @near.size - place
  place
}

pub fn Queue.push(edit self, number: F64) {
  @numbers.push_back(number)
  place = @note(number, 1) else return
  @near.insert(place, number)

  // Once keeping `near` in order has cost as much as a sort, it starts again with less reach.
  if @moves > moves_per_sort * max(@numbers.size, 1024) {
    @near.clear()
    @reach /= 4
  }
}

// Removes the oldest number.
pub fn Queue.pop(edit self) {
  number = @numbers.pop_front() else panic("the queue isn't empty")
  if @note(number, -1) is some(place) { _ = @near.remove(place - 1) }
}

fn Queue.sort(edit self) {
  // The reach grows while the median keeps escaping.
  count = @numbers.size
  (@reach, @moves) = (max(least_reach, min(2 * @reach, count / 8)), 0)

  @near.clear()
  for number in @numbers { @near.push(number) }
  sort_floats(edit @near)
  @below = max(count / 2 - @reach, 0)
  @near.truncate(count / 2 + @reach)
  @near.remove_range(0, @below)
}

pub fn Queue.median(edit self) -> F64 {
  require @count() > 0

  (lower, upper) = ((@numbers.size - 1) / 2, @numbers.size / 2)
  if lower < @below or upper >= @below + @near.size { @sort() }
  (0.0 + @near[lower - @below] + @near[upper - @below]) / 2.0  // It's never -0.
}
