// Counts the values that each sensor supplied, and finds the gaps that remain.
import ./blocks { Block }
import ./merging { gap }

// A run of moments with no value, from `start` up to but not including `end`.
pub data Gap { start: Size, end: Size, first_time: List<u8>, last_time: List<u8> }

// The source and the time of each of some moments, for claims to refer to.
pub spec data Moments { sources: List<Int> = [], times: List<List<u8>> = [] }

pub spec fn Moments.of(sources: [Int], block: Block) -> Moments {
  Moments {
    sources,
    times: range_list(0, sources.size).map(moment => block.cell_at(moment, block.time_column)),
  }
}

pub spec fn Moments.then(self, later: Moments) -> Moments {
  Moments { sources: @sources + later.sources, times: @times + later.times }
}

spec fn Moments.has_run(self, run: Gap) -> Bool {
  run.start < run.end <= @sources.size
    and @times.size == @sources.size
    and (every moment in run.start..run.end { @sources[moment] == gap })
    and run.first_time == @times[run.start]
    and run.last_time == @times[run.end - 1]
}

spec fn Moments.have_values(self, start: Int, end: Int) -> Bool {
  every moment in max(start, 0)..min(end, @sources.size) { @sources[moment] != gap }
}

spec fn end_of(runs: [Gap]) -> Int {
  if runs.last() is some(run) { run.end } else { 0 }
}

// These are the gaps up to the end of the last one: in order, with values between them.
spec fn Moments.start_with_gaps(self, runs: [Gap]) -> Bool {
  every k, run in runs {
    @has_run(run)
      and if k == 0 {
        @have_values(0, run.start)
      } else {
        runs[k - 1].end < run.start and @have_values(runs[k - 1].end, run.start)
      }
  }
}

// These are exactly the runs of moments that are labelled `gap`, each whole and with its own times.
pub spec fn Moments.have_gaps(self, runs: [Gap]) -> Bool {
  @times.size == @sources.size
    and @start_with_gaps(runs)
    and @have_values(end_of(runs), @sources.size)
}

pub spec fn Moments.have_counts(self, by_source: [Int]) -> Bool {
  every source, count in by_source { count == @sources.count(label => label == source) }
}

// The tally of one block. Its gaps count from the block's first moment.
pub type Part {
  pub readonly seen: ProofOnly<Moments>,
  moments: Size,
  by_source: List<Int>,
  gaps: List<Gap>,
}
  claim @moments == @seen.sources.size and @seen.have_counts(@by_source)
  claim @seen.have_gaps(@gaps)

simd fn count_of(sources: [Int], wanted: Int) -> Int { sources.count(source => source == wanted) }

spec fn count_uncounted(sources: [Int], counted: Int) -> Int {
  sources.count(source => not (0 <= source < counted))
}

// Returns how many values each sensor supplied, and how many moments that leaves.
fn count_sources(sources: [Int], sensor_count: Size) -> (List<Int>, Int) {
  claim every source, count in result.0 { count == sources.count(label => label == source) }
  claim result.1 >= sources.count(label => label == gap)

  var by_source = List.filled(sensor_count, 0), left: Int = sources.size
  for source in 0..sensor_count {
    invariant left == count_uncounted(sources, source)

    if left == 0 { break }
    by_source[source] = count_of(sources, source)
    left -= by_source[source]
  }

  (by_source, left)
}

pub fn Part.of(sources: [Int], sensor_count: Size, block: Block) -> Part {
  proved require block.cells.is_sound()
  claim result.seen == Moments.of(sources, block)

  spec seen = Moments.of(sources, block)
  (by_source, missing) = count_sources(sources, sensor_count)
  var gaps = List<Gap>(), left = missing, end: Size = 0
  while left > 0 {
    invariant end == end_of(gaps) and end <= sources.size and seen.start_with_gaps(gaps)
    invariant gaps.is_empty() or end == sources.size or sources[end] != gap
    invariant left >= sources[end..].count(label => label == gap)

    start = end + (sources[end..].find(gap) else panic("every other source was counted"))
    spec from = end
    end = start
    while end < sources.size and sources[end] == gap {
      invariant start <= end <= sources.size
        and every moment in start..end { sources[moment] == gap }
      invariant sources[from..].count(label => label == gap)
        >= sources[end..].count(label => label == gap) + end - start

      end += 1
    }

    gaps.push(Gap { start, end, first_time: block.time(start), last_time: block.time(end - 1) })
    left -= end - start
  }

  Part { seen: proof_only(seen), moments: sources.size, by_source, gaps }
}

pub type Tally {
  pub readonly seen: ProofOnly<Moments> = proof_only(Moments {}),
  pub readonly finished: ProofOnly<List<Gap>> = proof_only([]),
  pub readonly moments: Size = 0,
  pub readonly by_source: List<Int>,
  pub readonly gap_count: Int = 0,
  pub readonly last_gap: Gap? = none,  // It may yet grow.
}
  claim @moments == @seen.sources.size and @seen.have_counts(@by_source)
  claim @seen.have_gaps(all_gaps(@finished, @last_gap))
  claim @gap_count == all_gaps(@finished, @last_gap).size
  claim @last_gap is not none or @finished.is_empty()

pub spec fn all_gaps(finished: [Gap], last: Gap?) -> [Gap] {
  if last is some(run) { finished + [run] } else { finished }
}

pub fn Tally.new(sensor_count: Size) -> Tally {
  claim result.seen == Moments {} and result.finished.is_empty()

  Tally { by_source: List.filled(sensor_count, 0) }
}

pub fn Tally.missing(self) -> Int { @moments - @by_source.sum() }

// Adds the moments that come next, and returns each gap that another has now followed.
pub fn Tally.append(edit self, take later: Part) -> List<Gap> {
  require later.by_source.size == @by_source.size
  claim @seen == (old @seen).then(old later.seen) and @finished == old @finished + result

  spec seen = @seen.then(later.seen)
  for source, count in later.by_source { @by_source[source] += count }
  var finished = List<Gap>()
  for k, run in take later.gaps {
    spec listed = all_gaps(@finished + finished, @last_gap)

    invariant seen.start_with_gaps(listed) and @gap_count == listed.size
    invariant @last_gap is not none or (@finished + finished).is_empty()
    invariant if k == 0 {
      identical(@last_gap, old @last_gap) and finished.is_empty()
    } else {
      end_of(listed) == @moments + (old later).gaps[k - 1].end
    }

    (start, end) = (@moments + run.start, @moments + run.end)
    prove end_of(listed) <= start and seen.have_values(end_of(listed), start)

    // A gap that starts where the last one ends is part of it.
    if edit @last_gap is some(last) and last.end == start {
      (last.end, last.last_time) = (end, run.last_time)
    } else {
      if @last_gap.take() is some(last) { finished.push(last) }
      @last_gap = Gap { ..run, start, end }
      @gap_count += 1
    }
  }

  @moments += later.moments
  (@seen, @finished) = (proof_only(seen), proof_only(@finished + finished))
  finished
}
