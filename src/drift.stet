// Follows a backup's drift, by the medians of its nearest shared moments around each of the others.
// A shared moment is one when both it and the main sensor are valid.
import ./sliding { Queue }

// A shared moment, and the median difference over a window that starts or ends there.
pub data Side { moment: Int, median: F64 }

// What's around a stretch with no shared moment. A side is none if there's no shared moment on it.
pub data Sides { before: Side? = none, after: Side? = none }

// Returns none if neither side has a shared moment.
pub fn Sides.offset_at(self, moment: Int) -> F64? {
  before = @before else return @after?.median
  after = @after else return before.median
  share = F64(moment - before.moment) / F64(after.moment - before.moment)
  before.median + (after.median - before.median) * share
}

// Is given a backup's differences in order, and follows a little way behind with their sides.
pub type Track {
  window: Size,
  pub readonly added: Size = 0,  // how many moments it has been given
  latest: Queue = Queue(),       // the differences at the last `window` shared ones

  // The shared moments that haven't been passed, and the last that has. Each has the median of the
  // window that ends with it.
  ahead: Deque<Side> = Deque(),
  behind: Side? = none,
}

pub fn Track.new(window: Size) -> Track {
  require window > 0

  Track { window }
}

// Takes the next moments' differences, with NaN for those that aren't shared.
pub fn Track.add(edit self, differences: [F64]) {
  for at, difference in differences {
    if difference.is_nan() { continue }
    if @latest.count() == @window { @latest.pop() }
    @latest.push(difference)
    @ahead.push_back(Side { moment: @added + at, median: @latest.median() })
  }

  @added += differences.size
}

// True if it has a whole window of shared moments from `end` on.
pub fn Track.sees_past(self, end: Int) -> Bool {
  @ahead.size >= @window and @ahead[@ahead.size - @window].moment >= end
}

// The median of the window that starts with the next shared moment.
fn Track.median_ahead(edit self) -> F64 {
  if @ahead.size >= @window { return @ahead[@window - 1].median }

  // The series ends before the window does.
  while @latest.count() > @ahead.size { @latest.pop() }
  @latest.median()
}

// Passes the moments from `start` up to `end`, which follow those that were passed last. It has to
// see past them, or have been given every moment.
//
// Returns the sides of each stretch among them, in order. Their moments count from `start`.
pub fn Track.pass(edit self, start: Size, end: Size) -> List<Sides> {
  var stretches = List<Sides>(), at: Int = start
  while at < end {
    next = @ahead.first()?.moment
    if next == at {
      @behind = @ahead.pop_front()
      at += 1
    } else {
      var sides = Sides {
        before: @behind.map(side => Side { ..side, moment: side.moment - start }),
      }

      if next is some(moment) {
        sides.after = Side { moment: moment - start, median: @median_ahead() }
      }

      stretches.push(sides)
      at = next else end
    }
  }

  stretches
}

// Finds a moment's own sides, among those that `pass` returned. It can't be a shared moment.
pub fn sides_of(stretches: [Sides], moment: Int) -> Sides {
  stretches[
    stretches.partition_point(sides => sides.after is some(after) and after.moment < moment)
  ]
}
