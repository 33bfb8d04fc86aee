import random
import ./plain

fn search_in(range: Range, stretches: [List<F64>]) -> Search {
  var search = Search(range)
  for stretch in stretches { search.add(split(stretch, range)) }
  search
}

fn expect_plain_answer(stretches: [List<F64>], guess: Range) {
  whole = stretches.flatten().filter(number => not number.is_nan())
  var search = search_in(search_in(guess, stretches).sure_range(), stretches)
  expect search.counts.all == whole.size
  expect search.median() == if whole.is_empty() { none } else { plain.median(whole) }
}

fn guess_from_starts(stretches: [List<F64>]) -> Range {
  guess_range(stretches.map(stretch => copy stretch.first_items(50)))
}

test "it's the median, however the numbers are cut up" (stretches: List<List<i8?>>) {
  numbers = stretches.map(stretch => stretch.map(item => item.map(n => F64(n)) else F64.nan()))
  expect_plain_answer(numbers, guess_from_starts(numbers))
}

test "the median of many numbers is exact, whether few or most of them tie" {
  var rng = random.new(7)
  (distinct, size) = (each(1, 2, 3, 40, 1_000_000), each(2000, 2001))
  numbers = List.filled_by(5, _ => List.filled_by(size, _ => F64(rng.below(distinct))))
  guess = guess_from_starts(numbers)
  expect_plain_answer(numbers, guess)
  expect search_in(guess, numbers).sure_range() == guess and guess != Range {}
}

test "the median is exact when every sampled number is far from it" {
  outlier = each(-1e6, 1e6)
  numbers = [List.filled_by(2000, k => if k < 50 { outlier } else { F64(k) })]
  expect_plain_answer(numbers, guess_from_starts(numbers))
}

test "the median is exact when there are too many different numbers to count" {
  expect_plain_answer([List.filled_by(most_counted + 5000, k => F64(k * 7919 % 35_000))], Range {})
}

test "a guess is taken just if it has both middle numbers" {
  numbers: List<List<F64>> = [[5.0, 1.0, 2.0], [4.0, 2.0, 6.0]]
  for low in 0..8 {
    for high in low..8 {
      guess = Range { low: F64(low), high: F64(high) }
      expect (search_in(guess, numbers).sure_range() == guess) == (low <= 2 and high >= 4)
      expect_plain_answer(numbers, guess)
    }
  }
}

test "a median of zero has no minus" {
  guess = Range { low: each(-1.0, -0.0, 0.0), high: each(-0.0, 0.0, 1.0) }
  var search = search_in(guess, [[-0.0, each(-0.0, 0.0), -0.0]])
  expect search.median().map(zero => zero.bits()) == 0
}
