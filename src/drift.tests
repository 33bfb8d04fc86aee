import random
import ./plain

fn side(moment: Int, median: F64) -> Side { Side { moment, median } }

test "an offset goes in a straight line from one side to the other" {
  sides = Sides { before: side(3, 1.0), after: side(7, 3.0) }
  expect [4, 5, 6].map(moment => sides.offset_at(moment)) == [1.5, 2.0, 2.5]
  expect Sides { ..sides, before: none }.offset_at(5) == 3.0
  expect Sides { ..sides, after: none }.offset_at(5) == 1.0
  expect Sides {}.offset_at(5) is none
}

// The track is given as few pieces as it needs before each one is passed.
fn expect_plain_sides(pieces: [List<F64>], window: Size) {
  whole = pieces.flatten()
  var track = Track(window), given = 0, start = 0
  for piece in pieces {
    while given < pieces.size and not track.sees_past(start + piece.size) {
      track.add(pieces[given])
      given += 1
    }

    if given == pieces.size { track.finish() }
    stretches = track.pass(start, start + piece.size)
    for at, difference in piece {
      if not difference.is_nan() { continue }
      moment = start + at
      (found, expected) =
        (sides_of(stretches, moment, moment + 1), plain.local(whole, window, moment))
      expect found.before?.median == expected.before and found.after?.median == expected.after
      expect found.offset_at(moment) == expected.offset
    }

    start += piece.size
  }
}

test "each moment's sides match the plain version's, however the moments are cut up" (
  pieces: List<List<i8?>>,
  window: u8,
) {
  differences = pieces.map(piece => piece.map(item => item.map(n => F64(n)) else F64.nan()))
  expect_plain_sides(differences, 1 + window % 8)
}

test "the sides match the plain version's, whether shared moments are dense, rare or absent" {
  (shared_chance, window) = (each(0.0, 0.02, 0.5, 0.95), each(1, 50, 100_000))
  var rng = random.new(1)
  pieces = List.filled_by(20, k => List.filled_by(rng.below(60), _ => {
    if rng.chance(shared_chance) { F64(k) + rng.normal() } else { F64.nan() }
  }))

  expect_plain_sides(pieces, window)
}
