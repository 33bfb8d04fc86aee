import ./blocks { Layout, Piece, parse }

type Source = Int where -1 <= it <= 1

// Each moment's time is its number.
fn block_at(first: Int, moments: Size) -> Block {
  rows = List.filled_by(moments, moment => "{first + moment},\n").join("") + "\n"
  layout = Layout { names: ["t", "a"], time: 0, main: 1, backups: [] }
  parse(Piece { bytes: rows.bytes, first_line: 1 }, layout)
}

fn tally_of(blocks: [List<Int>]) -> (Tally, List<Gap>) {
  var tally = Tally.new(2), gaps = List<Gap>()
  for sources in blocks {
    gaps.append(tally.append(Part.of(sources, 2, block_at(tally.moments, sources.size))))
  }

  if tally.last_gap is some(run) { gaps.push(run) }
  (tally, gaps)
}

test "a gap that spans blocks is listed once" {
  blocks: List<List<Int>> = [[gap, 0, gap], [], [gap], [gap, 1, 1, gap]]
  (tally, gaps) = tally_of(blocks)
  expect "{gaps.map(run => (run.start, run.end))}" == "[(0, 1), (2, 5), (7, 8)]"
  expect tally.by_source == [1, 2] and tally.moments == 8
}

test "the gaps are just the moments with no source" (blocks: List<List<Source>>) {
  sources = blocks.map(block => block.map(source => Int(source)))
  (tally, gaps) = tally_of(sources)
  all = sources.flatten()
  expect tally.gap_count == gaps.size and tally.missing() == all.count(source => source == -1)
  for moment, source in all {
    expect gaps.count(run => run.start <= moment < run.end) == Int(source == -1)
  }

  for index, run in gaps {
    expect run.start < run.end <= all.size
    expect run.first_time == "{run.start}".bytes and run.last_time == "{run.end - 1}".bytes
    expect index == 0 or gaps[index - 1].end < run.start
  }

  expect tally.by_source == [all.count(source => source == 0), all.count(source => source == 1)]
}
