// Counts the values that each sensor supplied, and finds the gaps that remain.
import ./merging { gap }

// A run of moments with no value, from `start` up to but not including `end`.
pub data Gap { start: Size, end: Size }

pub type Tally {
  pub readonly moments: Size = 0,
  pub readonly by_source: List<Int>,
  pub readonly gaps: List<Gap> = [],
}

pub fn Tally.new(sensor_count: Size) -> Tally { Tally { by_source: List.filled(sensor_count, 0) } }

// A gap that starts where the last one ends is part of it.
fn add_gap(edit gaps: List<Gap>, next: Gap) {
  if edit gaps.last() is some(last) and last.end == next.start {
    last.end = next.end
  } else {
    gaps.push(next)
  }
}

pub fn Tally.of(sources: [Int], sensor_count: Size) -> Tally {
  var by_source = List.filled(sensor_count, 0), gaps = List<Gap>()
  for moment, source in sources {
    if source == gap {
      add_gap(edit gaps, Gap { start: moment, end: moment + 1 })
    } else {
      by_source[source] += 1
    }
  }

  Tally { moments: sources.size, by_source, gaps }
}

// Adds the tally of the moments that come next.
pub fn Tally.append(edit self, later: Tally) {
  for source, count in later.by_source { @by_source[source] += count }
  for run in later.gaps {
    add_gap(edit @gaps, Gap { start: @moments + run.start, end: @moments + run.end })
  }

  @moments += later.moments
}
