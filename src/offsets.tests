import ./plain

const spare = Backup { column: "b", min: 0.0, max: 100.0, failure_codes: [99.0], scale: 0.5 }

fn learn_from(main: [F64], readings: [F64], backup: Backup) -> Offset {
  main_screen = Screen { min: 0.0, max: 50.0, failure_codes: [13.0] }
  learn(backup, [compare(main, main_screen, readings, backup.screen(), backup.units())])
}

test "only the moments when both sensors worked count" {
  main = [11.0, 13.0, 51.0, F64.nan(), 1.0, 1.0, 1.0, 12.0]
  readings = [20.0, 2.0, 2.0, 2.0, 99.0, 101.0, F64.nan(), 20.0]
  expect learn_from(main, readings, spare) == :learned(1.5, 2)
}

test "a wrong reading inside the range doesn't drag the offset" {
  expect learn_from([11.0, 12.0, 49.0], [20.0, 22.0, 0.0], spare) == :learned(1.0, 3)
}

test "a backup that never worked beside the main sensor needs a fallback" {
  with_fallback = Backup { ..spare, fallback_offset: 7.0 }
  expect learn_from([1.0, 13.0], [99.0, 4.0], spare) fails NoOverlap { column: "b" }
  expect learn_from([1.0, 13.0], [99.0, 4.0], with_fallback) == :fallback(7.0)
  expect learn_from([1.0, 13.0], [4.0, 4.0], with_fallback) == :learned(-1.0, 1)
}

test "a backup that never worked needs no offset" {
  expect learn_from([1.0, 13.0], [99.0, F64.nan()], spare) == :unneeded
  expect learn(spare, []) == :unneeded
}

test "the differences match the plain version's" (seed: u64, moments: u8) {
  (readings, plan) = plain.any_case(seed, moments)
  for index, backup in plan.backups {
    column = readings.backups[index]
    found = compare(readings.main, plan.main, column, backup.screen, backup.units)
    expect found.differences == plain.differences(readings.main, plan.main, column, backup)
    expect found.valid_readings == column.count(reading => plain.is_valid(reading, backup.screen))
  }
}

test "the offset is the median, however the series is cut up" (stretches: List<List<i8>>) {
  evidence = stretches.map(stretch => {
    Evidence { differences: stretch.map(n => F64(n)), valid_readings: stretch.size }
  })

  whole = evidence.flat_map(stretch => stretch.differences)
  if not whole.is_empty() {
    expect learn(spare, evidence) == :learned(plain.median(whole), whole.size)
  }
}
