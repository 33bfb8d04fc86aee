// Screens, corrects and chooses a value for every moment.
import ./lanes { width }
import ./sensors { Screen, Units, Window }

// A value's source is its sensor's place in the order of trust: 0 for the main sensor, 1 for the
// first backup, and so on. It's as wide as an F64, so that one vector mask chooses both.
pub const main_source = 0
pub const gap = -1

// How to screen and correct one backup. If it has a window, fills.stet corrects it again.
pub data Correction { screen: Screen, units: Units, offset: F64, window: Window? = none }

pub data Plan { main: Screen, backups: List<Correction> }

// Each sensor's readings for the same moments, with NaN where it gave no number.
pub data Readings { main: List<F64>, backups: List<List<F64>> }
  where every backup in backups { backup.size == main.size }

// The value is NaN wherever the source is `gap`.
pub data Merged { values: List<F64>, sources: List<Int> }

spec fn is_backup_valid(readings: Readings, plan: Plan, index: Int, moment: Int) -> Bool {
  require readings.backups.size == plan.backups.size
  require 0 <= moment < readings.main.size, 0 <= index < plan.backups.size

  plan.backups[index].screen.accepts(readings.backups[index][moment])
}

// The plain version of the labels: the first valid sensor, among the main one and the `trusted`
// backups that come first.
spec fn plain_source(readings: Readings, plan: Plan, moment: Int, trusted: Int) -> Int {
  require readings.backups.size == plan.backups.size
  require 0 <= moment < readings.main.size, 0 <= trusted <= plan.backups.size
  decreases trusted

  claim gap <= result <= trusted
  claim (result == main_source) == plan.main.accepts(readings.main[moment])
  claim if result > main_source { is_backup_valid(readings, plan, result - 1, moment) }
  claim every index in 0..trusted {
    if is_backup_valid(readings, plan, index, moment) { main_source <= result <= index + 1 }
  }

  if trusted == 0 {
    return if plan.main.accepts(readings.main[moment]) { main_source } else { gap }
  }

  earlier = plain_source(readings, plan, moment, trusted - 1)
  if earlier != gap { return earlier }
  if is_backup_valid(readings, plan, trusted - 1, moment) { trusted } else { gap }
}

// The value that goes with a label.
spec fn is_value_from(
  readings: Readings,
  plan: Plan,
  moment: Int,
  source: Int,
  value: F64,
) -> Bool {
  require readings.backups.size == plan.backups.size, 0 <= moment < readings.main.size

  if source == gap { return value.is_nan() }
  if source == main_source { return identical(value, readings.main[moment]) }
  if not (1 <= source <= plan.backups.size) { return false }
  backup = plan.backups[source - 1]
  reading = readings.backups[source - 1][moment]
  identical(value, (reading - backup.units.zero) * backup.units.scale + backup.offset)
}

data Choice { values: [F64; width], sources: [Int; width] }

inline fn Choice.has_gap(self) -> Bool {
  claim result or every k in 0..width { @sources[k] != gap }

  var lowest = 0
  for k in 0..width { lowest = min(lowest, @sources[k]) }
  lowest < 0
}

inline fn choose_main(row: [F64; width], screen: Screen) -> Choice {
  claim every k in 0..width {
    if screen.accepts(row[k]) {
      result.sources[k] == main_source and identical(result.values[k], row[k])
    } else {
      result.sources[k] == gap and result.values[k].is_nan()
    }
  }

  valid = lanes.screen(row, screen)
  var values = row, sources = [gap; width]
  for k in 0..width {
    values[k] = if valid[k] != 0 { row[k] } else { F64.nan() }
    sources[k] = if valid[k] != 0 { main_source } else { gap }
  }

  Choice { values, sources }
}

// Fills each lane that's still a gap, if this backup is valid there.
inline fn Choice.fill(edit self, row: [F64; width], backup: Correction, source: Int) {
  claim every k in 0..width {
    if (old self).sources[k] == gap and backup.screen.accepts(row[k]) {
      @sources[k] == source and identical(@values[k], backup.units.convert(row[k]) + backup.offset)
    } else {
      @sources[k] == (old self).sources[k] and identical(@values[k], (old self).values[k])
    }
  }

  valid = lanes.screen(row, backup.screen)
  for k in 0..width {
    fills = (valid[k] != 0) & (@sources[k] == gap)
    corrected = backup.units.convert(row[k]) + backup.offset
    @values[k] = if fills { corrected } else { @values[k] }
    @sources[k] = if fills { source } else { @sources[k] }
  }
}

inline fn choose(readings: Readings, plan: Plan, at: Size) -> Choice {
  require readings.backups.size == plan.backups.size
  claim every k in 0..width {
    if at + k < readings.main.size {
      result.sources[k] == plain_source(readings, plan, at + k, plan.backups.size)
        and is_value_from(readings, plan, at + k, result.sources[k], result.values[k])
    }
  }

  var choice = choose_main(lanes.load(readings.main, at), plan.main)
  for index, backup in plan.backups {
    invariant every k in 0..width {
      if at + k < readings.main.size {
        choice.sources[k] == plain_source(readings, plan, at + k, index)
          and is_value_from(readings, plan, at + k, choice.sources[k], choice.values[k])
      }
    }

    if choice.has_gap() {
      choice.fill(lanes.load(readings.backups[index], at), backup, index + 1)
    }
  }

  choice
}

pub simd fn merge(readings: Readings, plan: Plan) -> Merged {
  require readings.backups.size == plan.backups.size
  claim result.values.size == readings.main.size and result.sources.size == readings.main.size
  claim every moment in 0..readings.main.size {
    result.sources[moment] == plain_source(readings, plan, moment, plan.backups.size)
      and is_value_from(readings, plan, moment, result.sources[moment], result.values[moment])
  }

  // A valid reading from the main sensor is never altered.
  claim every moment, reading in readings.main {
    if plan.main.accepts(reading) {
      result.sources[moment] == main_source and identical(result.values[moment], reading)
    }
  }

  // No value comes from a reading that isn't valid.
  claim every moment, source in result.sources {
    if source == main_source {
      plan.main.accepts(readings.main[moment])
    } else {
      source == gap or is_backup_valid(readings, plan, source - 1, moment)
    }
  }

  // A valid backup is never passed over for a less trusted one, or for a gap.
  claim every moment, source in result.sources {
    every index in 0..plan.backups.size {
      if is_backup_valid(readings, plan, index, moment) { main_source <= source <= index + 1 }
    }
  }

  moments = readings.main.size
  var values = List<F64>(), sources = List<Int>(), at: Size = 0
  values.reserve(moments + width)
  sources.reserve(moments + width)
  while at < moments {
    invariant values.size == at and sources.size == at
    invariant every moment in 0..min(at, moments) {
      sources[moment] == plain_source(readings, plan, moment, plan.backups.size)
        and is_value_from(readings, plan, moment, sources[moment], values[moment])
    }

    choice = choose(readings, plan, at)
    values.extend(choice.values)
    sources.extend(choice.sources)
    at += width
  }

  values.truncate(moments)
  sources.truncate(moments)
  Merged { values, sources }
}

pub spec fn agree_where_main_fails(a: [F64], b: [F64], main: [F64], screen: Screen) -> Bool {
  every moment, reading in main {
    screen.accepts(reading) or (moment < min(a.size, b.size) and identical(a[moment], b[moment]))
  }
}

// What the backups read while the main sensor is valid changes nothing, so it needn't be parsed.
pub proof fn skipped_readings_change_nothing(parsed: Readings, whole: Readings, plan: Plan) {
  require parsed.backups.size == plan.backups.size, whole.backups.size == plan.backups.size
  require identical(parsed.main, whole.main)
  require every index, backup in parsed.backups {
    agree_where_main_fails(backup, whole.backups[index], whole.main, plan.main)
  }

  claim merge(parsed, plan).sources == merge(whole, plan).sources
  claim every moment, source in merge(whole, plan).sources {
    source == gap
      or identical(merge(parsed, plan).values[moment], merge(whole, plan).values[moment])
  }

  // The labels agree with no backups, and go on agreeing as each is added.
  prove every moment in 0..whole.main.size {
    every trusted in 0..=plan.backups.size {
      plain_source(parsed, plan, moment, trusted) == plain_source(whole, plan, moment, trusted)
    }
  }
}
