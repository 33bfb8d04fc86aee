// Follows a backup's drift, by the medians of its nearest shared moments around each of the others.
// A shared moment is one when both it and the main sensor are valid.
import ./median
import ./sliding { Queue }

// A shared moment, and the median difference over a window that starts or ends there.
pub data Side { moment: Int, median: F64 }

// What's around a stretch with no shared moment. A side is none if there's no shared moment on it.
pub data Sides { before: Side? = none, after: Side? = none }

// README.md's rule. `otherwise` is the offset if neither side has a shared moment.
pub spec fn Sides.plain_offset(self, i: Int, otherwise: F64) -> F64 {
  match (@before, @after) {
    (some(p), some(q)) =>
      p.median + (q.median - p.median) * (F64(i - p.moment) / F64(q.moment - p.moment))
    (some(only), none) | (none, some(only)) => only.median
    (none, none) => otherwise
  }
}

// Returns none if neither side has a shared moment.
pub fn Sides.offset_at(self, moment: Int) -> F64? {
  before = @before else return @after?.median
  after = @after else return before.median
  share = F64(moment - before.moment) / F64(after.moment - before.moment)
  before.median + (after.median - before.median) * share
}

// The sides of each stretch in a piece, in order, and where the piece starts in the series.
pub data Stretches { start: Size = 0, sides: List<Sides> = [] }

// A backup's shared moments in order, and the difference at each, for claims to refer to.
pub spec data Shared { moments: List<Int> = [], differences: List<F64> = [] }

// The side is the shared moment with this index, and has the median of those in `first..end`.
spec fn Shared.gives(self, side: Side, index: Int, first: Int, end: Int) -> Bool {
  0 <= first <= index < end <= @differences.size
    and @moments.size == @differences.size
    and side.moment == @moments[index]
    and median.is_median(@differences[first..end], side.median)
}

// README.md's rule, for the stretch that comes after `count` shared moments.
pub spec fn Shared.has_sides(self, sides: Sides, count: Int, window: Int) -> Bool {
  all = @moments.size
  (if sides.before is some(side) {
    @gives(side, count - 1, max(count - window, 0), count)
  } else {
    count == 0
  })
    and if sides.after is some(side) {
      @gives(side, count, count, min(count + window, all))
    } else {
      count == all
    }
}

// Is given a backup's differences in order, and follows a little way behind with their sides.
pub type Track {
  pub readonly window: Size,
  pub readonly added: Size = 0,  // how many moments it has been given
  pub readonly is_complete: Bool = false,
  latest: Queue = Queue(),  // the differences at the last `window` shared ones

  // The shared moments that haven't been passed, and the last that has. Each has the median of the
  // window that ends with it.
  ahead: Deque<Side> = Deque(),
  behind: Side? = none,
  pub readonly seen: ProofOnly<Shared> = proof_only(Shared {}),
}
  claim @window > 0
    and @ahead.size <= @seen.moments.size
    and @seen.moments.size == @seen.differences.size
  claim @seen.ends_with(@latest.numbers.items())
    and min(@ahead.size, @window) <= @latest.numbers.size <= @window
  claim @is_complete or @latest.numbers.size == min(@seen.moments.size, @window)
  claim every k, side in @ahead.items() {
    @seen.ends_window(side, @seen.moments.size - @ahead.size + k, @window)
  }
  claim if @behind is some(side) {
    @seen.ends_window(side, @seen.moments.size - @ahead.size - 1, @window)
  } else {
    @ahead.size == @seen.moments.size
  }

spec fn Shared.ends_with(self, latest: [F64]) -> Bool {
  latest.size <= @differences.size
    and identical(latest, @differences[@differences.size - latest.size..])
}

spec fn Shared.ends_window(self, side: Side, index: Int, window: Int) -> Bool {
  @gives(side, index, max(index + 1 - window, 0), index + 1)
}

pub fn Track.new(window: Size) -> Track {
  require window > 0
  claim result.window == window and result.seen.moments.is_empty()

  Track { window }
}

inline fn Track.add_shared(edit self, moment: Int, difference: F64) {
  proved require not @is_complete, not difference.is_nan()
  claim @seen.moments == old @seen.moments + [moment]
  claim identical(@seen.differences, old @seen.differences + [difference])
  claim @window == old @window and @added == old @added and not @is_complete

  if @latest.numbers.size == @window { @latest.pop() }
  @latest.push(difference)
  @seen = proof_only(
    Shared { moments: @seen.moments + [moment], differences: @seen.differences + [difference] }
  )
  @ahead.push_back(Side { moment, median: @latest.median() })
}

// Takes the next moments' differences, with NaN for those that aren't shared.
pub fn Track.add(edit self, differences: [F64]) {
  require not @is_complete
  claim @seen.moments
    == old @seen.moments
      + range_list(0, differences.size)
        .filter(at => not differences[at].is_nan())
        .map(at => old @added + at)
  claim identical(
    @seen.differences,
    old @seen.differences + differences.filter(difference => not difference.is_nan()),
  )
  claim @added == old @added + differences.size and @window == old @window

  for at, difference in differences {
    if not difference.is_nan() { @add_shared(@added + at, difference) }
  }

  @added += differences.size
}

// Says that it has been given every moment.
pub fn Track.finish(edit self) { @is_complete = true }

// True if it has a whole window of shared moments from `end` on.
pub fn Track.sees_past(self, end: Int) -> Bool {
  @ahead.size >= @window and @ahead[@ahead.size - @window].moment >= end
}

// The sides of the stretch before the next shared moment.
fn Track.sides(edit self) -> Sides {
  require @is_complete or @ahead.size >= @window
  claim @seen.has_sides(result, @seen.moments.size - @ahead.size, @window)
  claim identical(self, Track { ..old self, latest: @latest })

  moment = @ahead.first()?.moment else return Sides { before: @behind }
  if @ahead.size >= @window {
    return Sides { before: @behind, after: Side { moment, median: @ahead[@window - 1].median } }
  }

  // The series ends before the window does.
  while @latest.numbers.size > @ahead.size { @latest.pop() }
  Sides { before: @behind, after: Side { moment, median: @latest.median() } }
}

// Passes the moments from `start` up to `end`, which follow those that were passed last. It has to
// see past them, or be complete.
//
// Returns the sides of each stretch among them, in order.
pub fn Track.pass(edit self, start: Size, end: Size) -> List<Sides> {
  claim identical(@seen, old @seen) and @window == old @window

  // Each has a whole window after it unless the series ends, so no later moment could change it.
  claim every sides in result {
    any count in 0..=@seen.moments.size {
      @seen.has_sides(sides, count, @window)
        and (@is_complete or count + @window <= @seen.moments.size)
    }
  }

  var stretches = List<Sides>(), at: Int = start
  while at < end {
    next = @ahead.first()?.moment
    if next == at {
      @behind = @ahead.pop_front()
      at += 1
    } else {
      stretches.push(@sides())
      at = next else end
    }
  }

  stretches
}

// The moments from `start` up to `end` are all between the sides.
pub spec fn Sides.enclose(self, start: Int, end: Int) -> Bool {
  (if @before is some(side) { side.moment < start })
    and if @after is some(side) { end <= side.moment }
}

// Finds the sides of the moments from `start` up to `end`, among those that `pass` returned. None
// of them can be a shared moment.
pub fn sides_of(stretches: [Sides], start: Int, end: Int) -> Sides {
  claim result.enclose(start, end) and any sides in stretches { identical(sides, result) }

  found = stretches[
    stretches.partition_point(sides => sides.after is some(after) and after.moment < start)
  ]
  if (found.before?.moment else -1) >= start or (found.after?.moment else end) < end {
    panic("no shared moment is among these")
  }

  found
}
