type Source = Int where -1 <= it <= 1

test "a gap that spans blocks is listed once" {
  var tally = Tally.new(2)
  blocks: List<List<Int>> = [[gap, 0, gap], [], [gap], [gap, 1, 1, gap]]
  for sources in blocks { tally.append(Tally.of(sources, 2)) }
  expect tally.gaps
    == [Gap { start: 0, end: 1 }, Gap { start: 2, end: 5 }, Gap { start: 7, end: 8 }]
  expect tally.by_source == [1, 2] and tally.moments == 8
}

test "the gaps are just the moments with no source" (blocks: List<List<Source>>) {
  var tally = Tally.new(2), all = List<Int>()
  for block in blocks {
    sources = block.map(source => Int(source))
    tally.append(Tally.of(sources, 2))
    all.extend(sources)
  }

  for moment, source in all {
    expect tally.gaps.count(run => run.start <= moment < run.end) == Int(source == -1)
  }

  for index, run in tally.gaps {
    expect run.start < run.end <= all.size
    expect index == 0 or tally.gaps[index - 1].end < run.start
  }

  expect tally.by_source == [all.count(source => source == 0), all.count(source => source == 1)]
}
