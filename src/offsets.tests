import ./blocks { Block }
import ./cells { Cells }
import ./plain
import ./sensors { Main }

const spare = Backup { column: "b", min: 0.0, max: 100.0, failure_codes: [99.0], scale: 0.5 }

// Each moment is a block of its own.
fn learn_from(main: [F64], readings: [F64], backup: Backup) -> Offset {
  setup = Setup {
    time_column: "t",
    main: Main { column: "a", min: 0.0, max: 50.0, failure_codes: [13.0] },
    backups: [backup],
  }

  held = List.filled_by(main.size, moment => Block {
    readings: Readings { main: [main[moment]], backups: [[readings[moment]]] },
    cells: Cells { text: [',', '\n'], starts: [0, 1, 2], per_row: 2 },
    time_column: 0,
    main_column: 1,
  })

  learn(setup, Series { blocks: held, block_ends: [] })[0]
}

test "only the moments when both sensors worked count" {
  main = [11.0, 13.0, 51.0, F64.nan(), 1.0, 1.0, 1.0, 12.0]
  readings = [20.0, 2.0, 2.0, 2.0, 99.0, 101.0, F64.nan(), 20.0]
  expect learn_from(main, readings, spare) == :learned(1.5, 2)
}

test "a wrong reading inside the range doesn't drag the offset" {
  expect learn_from([11.0, 12.0, 49.0], [20.0, 22.0, 0.0], spare) == :learned(1.0, 3)
}

test "a backup that never worked beside the main sensor needs a fallback" {
  with_fallback = Backup { ..spare, fallback_offset: 7.0 }
  expect learn_from([1.0, 13.0], [99.0, 4.0], spare) fails NoOverlap { column: "b" }
  expect learn_from([1.0, 13.0], [99.0, 4.0], with_fallback) == :fallback(7.0)
  expect learn_from([1.0, 13.0], [4.0, 4.0], with_fallback) == :learned(-1.0, 1)
}

test "a backup that never worked needs no offset" {
  expect learn_from([1.0, 13.0], [99.0, F64.nan()], spare) == :unneeded
  expect learn_from([], [], spare) == :unneeded
}

test "the differences match the plain version's" (seed: u64, moments: u8) {
  (readings, plan) = plain.any_case(seed, moments)
  for index, backup in plan.backups {
    column = readings.backups[index]
    expect differences(readings.main, plan.main, column, backup.screen, backup.units)
        .filter(x => not x.is_nan())
      == plain.differences(readings.main, plan.main, column, backup)
    expect is_ever_valid(column, backup.screen) == column.any(x => plain.is_valid(x, backup.screen))
  }
}
