// Counts the values that each sensor supplied, and finds the gaps that remain.
import ./merging { gap }

// A run of moments with no value, from `start` up to but not including `end`.
pub data Gap { start: Size, end: Size, first_time: List<u8>, last_time: List<u8> }

// The tally of one block. Its gaps count from the block's first moment.
pub type Part { moments: Size, by_source: List<Int>, gaps: List<Gap> }

simd fn count_of(sources: [Int], wanted: Int) -> Int { sources.count(source => source == wanted) }

pub fn Part.of(sources: [Int], sensor_count: Size, time: fn(Size) -> List<u8>) -> Part {
  var by_source = List.filled(sensor_count, 0), gaps = List<Gap>(), left: Int = sources.size
  for source in 0..sensor_count {
    if left == 0 { break }
    by_source[source] = count_of(sources, source)
    left -= by_source[source]
  }

  var end: Size = 0
  while left > 0 {
    start = end + (sources[end..].find(gap) else panic("every other source was counted"))
    end = start
    while end < sources.size and sources[end] == gap { end += 1 }
    gaps.push(Gap { start, end, first_time: time(start), last_time: time(end - 1) })
    left -= end - start
  }

  Part { moments: sources.size, by_source, gaps }
}

pub type Tally {
  pub readonly moments: Size = 0,
  pub readonly by_source: List<Int>,
  pub readonly gap_count: Int = 0,
  pub readonly last_gap: Gap? = none,  // It may yet grow.
}

pub fn Tally.new(sensor_count: Size) -> Tally { Tally { by_source: List.filled(sensor_count, 0) } }

pub fn Tally.missing(self) -> Int { @moments - @by_source.sum() }

// Adds the moments that come next, and calls `finish` with each gap once another has followed it.
pub fn Tally.append(edit self, take later: Part, finish: fn(Gap)) {
  for source, count in later.by_source { @by_source[source] += count }
  for run in take later.gaps {
    (start, end) = (@moments + run.start, @moments + run.end)

    // A gap that starts where the last one ends is part of it.
    if edit @last_gap is some(last) and last.end == start {
      (last.end, last.last_time) = (end, run.last_time)
    } else {
      if @last_gap is some(last) { finish(last) }
      @last_gap = Gap { ..run, start, end }
      @gap_count += 1
    }
  }

  @moments += later.moments
}
