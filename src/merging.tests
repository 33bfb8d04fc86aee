import ./drawn
import ./plain

fn bits(values: [F64]) -> List<u64> { values.map(value => value.bits()) }

test "the main sensor comes first, then each backup in order, and then a gap" {
  nan = F64.nan()
  readings = Readings {
    main: [10.0, 0.0, nan, 10.5, 5.0, -1.0],
    backups: [[40.0, 40.0, 40.0, 99.0, nan, 101.0], [1.0, 1.0, 1.0, 2.0, 3.0, nan]],
  }

  plan = Plan {
    main: Screen { min: 0.0, max: 10.0, failure_codes: [5.0] },
    backups: [
      Correction {
        screen: Screen { min: 0.0, max: 100.0, failure_codes: [98.0, 99.0] },
        units: Units { zero: 32.0, scale: 0.5 },
        offset: 0.25,
      },
      Correction { screen: Screen { min: 0.0, max: 3.0 }, units: Units {}, offset: -1.0 },
    ],
  }

  merged = merge(readings, plan)
  expect merged.sources == [0, 0, 1, 2, 2, gap]
  expect bits(merged.values) == bits([10.0, 0.0, 4.25, 1.0, 2.0, nan])
}

fn expect_plain_answer(seed: u64, moments: Int) {
  (readings, plan) = drawn.any_readings_and_plan(seed, moments)
  (merged, expected) = (merge(readings, plan), plain.merge(readings, plan))
  expect merged.sources == expected.sources
  expect bits(merged.values) == bits(expected.values)
}

test "sources and values match the plain version's, bit for bit" (seed: u64, moments: u8) {
  expect_plain_answer(seed, moments)
}

test "sources and values match the plain version's at every length around a vector's" {
  for moments in 0..=3 * width + 1 { expect_plain_answer(u64(moments), moments) }
}
