// Learns each backup's offset from the moments when both it and the main sensor worked.
import sorted
import ./lanes { width }
import ./sensors { Backup, Screen, Units }

// What a stretch of the series shows about one backup.
pub data Evidence {
  // The main sensor's reading less the backup's converted one, wherever both were valid.
  differences: List<F64>,
  valid_readings: Int,
}

pub simd fn compare(
  main: [F64],
  main_screen: Screen,
  backup: [F64],
  backup_screen: Screen,
  units: Units,
) -> Evidence {
  require backup.size == main.size

  var differences = List.filled(main.size + width, 0.0), kept: Size = 0, valid_readings = 0
  for at in 0..main.size by width {
    (main_row, backup_row) = (lanes.load(main, at), lanes.load(backup, at))
    main_valid = lanes.screen(main_row, main_screen)
    backup_valid = lanes.screen(backup_row, backup_screen)
    var row = [0.0; width], backup_count = 0
    for k in 0..width {
      row[k] = main_row[k] - units.convert(backup_row[k])
      backup_count += backup_valid[k] & 1
    }

    // Every lane is stored, and only the valid ones are stepped past, so there's no branch.
    for k in 0..width {
      differences[kept] = row[k]
      kept += main_valid[k] & backup_valid[k] & 1
    }

    valid_readings += backup_count
  }

  differences.truncate(kept)
  Evidence { differences, valid_readings }
}

// Of an even number of items, it's halfway between the middle two.
fn median(take numbers: List<F64>) -> F64 {
  require not numbers.is_empty()

  var items = numbers
  middle = items.size / 2
  sorted.select_nth(edit items, middle, (a, b) => a < b)
  if items.size % 2 == 1 { return items[middle] }
  below = items[..middle].max() else panic("an even number of items has one before the middle")
  (below + items[middle]) / 2.0
}

pub type Offset =
  | learned(offset: F64, moments: Int)
  | fallback(offset: F64)  // The backup never worked beside the main sensor.
  | unneeded               // The backup never worked at all.

// What to add to the backup's converted readings.
pub fn Offset.amount(self) -> F64 {
  match self {
    :learned(offset, _) | :fallback(offset) => offset
    :unneeded => 0.0
  }
}

pub data NoOverlap { column: Text }

NoOverlap is Shown {
  fn text(self) -> LogLine {
    "column {@column} is never valid when the main sensor is, so its offset can't be learned: give it a fallback_offset, or leave it out"
  }
}

// `evidence` has an item for each stretch of the series.
pub fn learn(backup: Backup, evidence: [Evidence]) -> Offset {
  differences = evidence.flat_map(stretch => stretch.differences)
  moments = differences.size
  if moments > 0 { return :learned(median(differences), moments) }
  if evidence.all(stretch => stretch.valid_readings == 0) { return :unneeded }
  :fallback(backup.fallback_offset else fail NoOverlap { column: backup.column })
}
