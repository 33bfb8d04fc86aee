import random
import ./plain

type Step = push(i8) | pop | look

test "it has the median of what's left, after any steps" (steps: List<Step>) {
  var queue = Queue(), left = List<F64>()
  for step in steps + [:look] {
    match step {
      :push(number) => {
        queue.push(F64(number))
        left.push(F64(number))
      }
      :pop => if not left.is_empty() {
        queue.pop()
        _ = left.remove(0)
      }
      :look => if not left.is_empty() { expect queue.median() == plain.median(left) }
    }
  }
}

type Shape = noise | ties | rising | falling | jumps | narrowing

fn Shape.number(self, at: Int, edit rng: random.Rng) -> F64 {
  match self {
    :noise => rng.normal()
    :ties => F64(rng.below(3))
    :rising => F64(at + rng.below(9))
    :falling => F64(-at / 40)
    :jumps => F64(at / 170 % 2 * 100) + rng.float()
    :narrowing => rng.normal() / F64(1 + at * at)
  }
}

test "the median is right as the window fills, slides and drains, however the numbers move" {
  (shape, longest, look_chance) = (each(Shape.all), each(1, 2, 33, 300), each(1.0, 0.02))
  var rng = random.new(1), queue = Queue()
  numbers = List.filled_by(1000, at => shape.number(at, edit rng))
  for end in 1..numbers.size + longest {
    if end > longest { queue.pop() }
    if end <= numbers.size { queue.push(numbers[end - 1]) }
    if rng.chance(look_chance) {
      expect queue.median() == plain.median(numbers[max(end - longest, 0)..min(end, numbers.size)])
    }
  }
}

test "a median of zero has no minus" {
  var queue = Queue()
  queue.push(-0.0)
  expect queue.median().bits() == 0
}
