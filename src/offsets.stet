// Learns each backup's offset from the moments when both it and the main sensor worked.
import ./blocks { Block }
import ./lanes { width }
import ./median
import ./sensors { Screen, Setup, Units }

// The main sensor's reading less the backup's converted one, wherever both are valid before `end`.
spec fn plain_differences(
  main: [F64],
  main_screen: Screen,
  backup: [F64],
  backup_screen: Screen,
  units: Units,
  end: Int,
) -> [F64] {
  require backup.size == main.size, end <= main.size
  decreases end

  if end <= 0 { return [] }
  last = end - 1
  earlier = plain_differences(main, main_screen, backup, backup_screen, units, last)
  if main_screen.accepts(main[last]) and backup_screen.accepts(backup[last]) {
    earlier + [main[last] - (backup[last] - units.zero) * units.scale]
  } else {
    earlier
  }
}

simd fn differences(
  main: [F64],
  main_screen: Screen,
  backup: [F64],
  backup_screen: Screen,
  units: Units,
) -> List<F64> {
  require backup.size == main.size
  claim identical(
    result[..],
    plain_differences(main, main_screen, backup, backup_screen, units, main.size),
  )

  var found = List.filled(main.size + width, 0.0), kept: Size = 0, at: Size = 0
  while at < main.size {
    invariant identical(
      found[..kept],
      plain_differences(main, main_screen, backup, backup_screen, units, min(at, main.size)),
    )

    (main_row, backup_row) = (lanes.load(main, at), lanes.load(backup, at))
    main_valid = lanes.screen(main_row, main_screen)
    backup_valid = lanes.screen(backup_row, backup_screen)
    var row = [0.0; width], steps = [0; width]
    for k in 0..width {
      row[k] = main_row[k] - units.convert(backup_row[k])
      steps[k] = Int((main_valid[k] != 0) & (backup_valid[k] != 0))
    }

    // Every lane is stored, and only the valid ones are stepped past, so there's no branch.
    for k in 0..width {
      invariant kept <= min(at + k, main.size) and found.size == main.size + width
      invariant identical(
        found[..kept],
        plain_differences(main, main_screen, backup, backup_screen, units, min(at + k, main.size)),
      )

      found[kept] = row[k]
      kept += steps[k]
    }

    at += width
  }

  found.truncate(kept)
  found
}

simd fn is_ever_valid(readings: [F64], screen: Screen) -> Bool {
  for at in 0..readings.size by width {
    if lanes.screen(lanes.load(readings, at), screen).any(valid => valid != 0) { return true }
  }

  false
}

pub type Offset =
  | learned(offset: F64, moments: Int)
  | fallback(offset: F64)  // The backup never worked beside the main sensor.
  | unneeded               // The backup never worked at all.

// What to add to the backup's converted readings.
pub fn Offset.amount(self) -> F64 {
  match self {
    :learned(offset, _) | :fallback(offset) => offset
    :unneeded => 0.0
  }
}

pub data NoOverlap { column: Text }

NoOverlap is Shown {
  fn text(self) -> LogLine {
    "column {@column} is never valid when the main sensor is, so its offset can't be learned: give it a fallback_offset, or leave it out"
  }
}

// `index` is the backup's place among the setup's backups.
pub fn learn(setup: Setup, index: Size, series: [Block]) -> Offset {
  backup = setup.backups[index]
  (main_screen, screen) = (setup.main.screen(), backup.screen())
  learned = median.of(series.size, block => {
    readings = series[block].readings
    differences(readings.main, main_screen, readings.backups[index], screen, backup.units())
  })

  if learned is some(middle) { return :learned(middle.value, middle.count) }
  if not series.any(block => is_ever_valid(block.readings.backups[index], screen)) {
    return :unneeded
  }

  :fallback(backup.fallback_offset else fail NoOverlap { column: backup.column })
}
