import random
import ./plain

fn expect_plain_answer(stretches: [List<F64>]) {
  whole = stretches.flatten()
  found = of(stretches.size, stretch => stretches[stretch])
  if whole.is_empty() {
    expect found is none
  } else {
    expect found == Median { value: plain.median(whole), count: whole.size }
  }
}

test "it's the median, however the numbers are cut up" (stretches: List<List<i8>>) {
  expect_plain_answer(stretches.map(stretch => stretch.map(n => F64(n))))
}

test "so it is of many numbers, whether few or most of them tie" {
  var rng = random.new(7)
  (distinct, size) = (each(1, 2, 3, 40, 1_000_000), each(2000, 2001))
  expect_plain_answer(List.filled_by(5, _ => List.filled_by(size, _ => F64(rng.below(distinct)))))
}

test "and when every sampled number is far from it" {
  outlier = each(-1e6, 1e6)
  expect_plain_answer([
    List.filled_by(2000, k => if k % sample_step == 0 { outlier } else { F64(k) }),
  ])
}

test "a guess is taken just if it has both middle numbers" {
  numbers: List<F64> = [5.0, 1.0, 2.0, 4.0, 2.0, 6.0]
  for low in 0..8 {
    for high in low..8 {
      found = median_between(F64(low), F64(high), 6, 2, half => numbers[3 * half..3 * half + 3])
      expect found == if low <= 2 and high >= 4 { 3.0 } else { none }
    }
  }
}
