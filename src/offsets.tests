import io
import system { FakeDisk }
import ./drawn
import ./plain
import ./sensors { Main }

with Fs, Disk, FileInfo, FileControl = FakeDisk.new()

const spare = Backup { column: "b", min: 0.0, max: 100.0, failure_codes: [99.0], scale: 0.5 }

// Each moment is a block of its own, unless `piece_bytes` says otherwise.
fn learn_from(main: [F64], readings: [F64], backup: Backup, piece_bytes: Size = 1) -> Offset {
  setup = Setup {
    time_column: "t",
    main: Main { column: "a", min: 0.0, max: 50.0, failure_codes: [13.0] },
    backups: [backup],
  }

  rows = List.filled_by(main.size, moment => "{moment},{main[moment]},{readings[moment]}\n")
  io.save("in", "t,a,b\n" + rows.join(""))
  var input = series.open("in", setup, piece_bytes)
  learn(setup, edit input)[0]
}

test "only the moments when both sensors worked count" {
  main = [11.0, 13.0, 51.0, F64.nan(), 1.0, 1.0, 1.0, 12.0]
  readings = [20.0, 2.0, 2.0, 2.0, 99.0, 101.0, F64.nan(), 20.0]
  expect learn_from(main, readings, spare) == :learned(1.5, 2)
}

test "a wrong reading inside the range doesn't drag the offset" {
  expect learn_from([11.0, 12.0, 49.0], [20.0, 22.0, 0.0], spare) == :learned(1.0, 3)
}

test "an offset is exact even if the sample is misleading" {
  main = List.filled_by(1001, moment => if moment < 300 { 1.0 } else { 20.0 + F64(moment) / 100.0 })
  expect learn_from(main, List.filled(1001, 0.0), spare, 1 << 16) == :learned(25.0, 1001)
}

test "a backup that never worked beside the main sensor needs a fallback" {
  with_fallback = Backup { ..spare, fallback_offset: 7.0 }
  expect learn_from([1.0, 13.0], [99.0, 4.0], spare) fails NoOverlap { column: "b" }
  expect learn_from([1.0, 13.0], [99.0, 4.0], with_fallback) == :fallback(7.0)
  expect learn_from([1.0, 13.0], [4.0, 4.0], with_fallback) == :learned(-1.0, 1)
}

test "a backup that never worked needs no offset" {
  expect learn_from([1.0, 13.0], [99.0, F64.nan()], spare) == :unneeded
  expect learn_from([], [], spare) == :unneeded
}

test "the differences match the plain version's" (seed: u64, moments: u8) {
  (readings, plan) = drawn.any_readings_and_plan(seed, moments)
  for index, backup in plan.backups {
    column = readings.backups[index]
    expect differences(readings.main, plan.main, column, backup.screen, backup.units)
        .filter(x => not x.is_nan())
      == plain.differences(readings.main, plan.main, column, backup)
    expect is_ever_valid(column, backup.screen) == column.any(x => plain.is_valid(x, backup.screen))
  }
}
