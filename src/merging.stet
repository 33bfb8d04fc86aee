// Screens, corrects and chooses a value for every moment.
import ./lanes { width }
import ./sensors { Screen, Units }

// A value's source is its sensor's place in the order of trust: 0 for the main sensor, 1 for the
// first backup, and so on. It's as wide as an F64, so that one vector mask chooses both.
pub const main_source = 0
pub const gap = -1

// How to screen and correct one backup.
pub data Correction { screen: Screen, units: Units, offset: F64 }

pub data Plan { main: Screen, backups: List<Correction> }

// Each sensor's readings for the same moments, with NaN where it gave no number.
pub data Readings { main: List<F64>, backups: List<List<F64>> }
  where every backup in backups { backup.size == main.size }

// The value is NaN wherever the source is `gap`.
pub data Merged { values: List<F64>, sources: List<Int> }

data Choice { values: [F64; width], sources: [Int; width] }

inline fn Choice.has_gap(self) -> Bool {
  var lowest = 0
  for k in 0..width { lowest |= @sources[k] }
  lowest < 0
}

inline fn choose_main(row: [F64; width], screen: Screen) -> Choice {
  valid = lanes.screen(row, screen)
  var values = row, sources = [gap; width]
  for k in 0..width {
    values[k] = if valid[k] != 0 { row[k] } else { F64.nan() }
    sources[k] = if valid[k] != 0 { main_source } else { gap }
  }

  Choice { values, sources }
}

// Fills each lane that's still a gap, if this backup is valid there.
inline fn Choice.fill(edit self, row: [F64; width], backup: Correction, source: Int) {
  valid = lanes.screen(row, backup.screen)
  for k in 0..width {
    fills = (valid[k] != 0) & (@sources[k] == gap)
    corrected = backup.units.convert(row[k]) + backup.offset
    @values[k] = if fills { corrected } else { @values[k] }
    @sources[k] = if fills { source } else { @sources[k] }
  }
}

inline fn choose(readings: Readings, plan: Plan, at: Size) -> Choice {
  require readings.backups.size == plan.backups.size

  var choice = choose_main(lanes.load(readings.main, at), plan.main)
  for index, backup in plan.backups {
    if not choice.has_gap() { break }
    choice.fill(lanes.load(readings.backups[index], at), backup, index + 1)
  }

  choice
}

pub simd fn merge(readings: Readings, plan: Plan) -> Merged {
  require readings.backups.size == plan.backups.size

  moments = readings.main.size
  var values = List<F64>(), sources = List<Int>(), at: Size = 0
  values.reserve(moments + width)
  sources.reserve(moments + width)
  while at < moments {
    choice = choose(readings, plan, at)
    values.extend(choice.values)
    sources.extend(choice.sources)
    at += width
  }

  values.truncate(moments)
  sources.truncate(moments)
  Merged { values, sources }
}
