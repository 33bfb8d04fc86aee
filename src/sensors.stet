// What the analyst says about each sensor: its column, its units and which readings to believe.
import json { Json }

// The source label of a moment with no value, so no sensor can have this name.
pub const gap_label = "gap"

// The largest size of a number in the main sensor's units. It leaves room to subtract two such
// numbers, and add the difference to a third, without reaching infinity.
const largest = F64.max_value() / 4.0

// Which of a sensor's readings are valid. All of these are in the sensor's own units.
pub data Screen { min: F64, max: F64, failure_codes: List<F64> = [] }

// NaN, which stands for a missing reading, is in no range.
pub spec fn Screen.accepts(self, reading: F64) -> Bool {
  @min <= reading and reading <= @max and every code in @failure_codes { not (reading == code) }
}

// `zero` is what a backup reads when the main sensor would read 0, and `scale` is the size of its
// unit in the main sensor's.
pub data Units { zero: F64 = 0.0, scale: F64 = 1.0 }

pub inline fn Units.convert(self, reading: F64) -> F64 { (reading - @zero) * @scale }

// How many shared moments on each side a local offset comes from.
pub type Window = Int where 1 <= it <= 100_000

fn to_window(number: F64) -> Window? {
  whole = try number.to_int()
  if F64(whole) == number { Window.of(whole) } else { none }
}

pub data Main is Json { column: Text, min: F64, max: F64, failure_codes: List<F64> = [] }

pub data Backup is Json {
  column: Text,
  min: F64,
  max: F64,
  failure_codes: List<F64> = [],
  zero: F64 = 0.0,
  scale: F64 = 1.0,
  fallback_offset: F64? = none,
  window: F64? = none,  // It's read as a float so that 3600.0 and 1e5 count as whole numbers.
}

// The backups are in order of trust, with the most trusted first.
pub data Setup is Json { time_column: Text, main: Main, backups: List<Backup> }

// The next three are the README's words, on the analyst's own fields. Claims use them to check that
// each sensor is handed its own settings.
pub spec fn Main.is_valid(self, reading: F64) -> Bool {
  @min <= reading and reading <= @max and every code in @failure_codes { not (reading == code) }
}

pub spec fn Backup.is_valid(self, reading: F64) -> Bool {
  @min <= reading and reading <= @max and every code in @failure_codes { not (reading == code) }
}

pub spec fn Backup.converted(self, reading: F64) -> F64 { (reading - @zero) * @scale }

pub fn Main.screen(self) -> Screen {
  Screen { min: @min, max: @max, failure_codes: @failure_codes }
}

pub fn Backup.screen(self) -> Screen {
  Screen { min: @min, max: @max, failure_codes: @failure_codes }
}

pub fn Backup.units(self) -> Units { Units { zero: @zero, scale: @scale } }

pub fn Backup.checked_window(self) -> Window? {
  to_window(try @window) else panic("`parse` refuses any other window")
}

// The main sensor's column, and then each backup's.
pub fn Setup.sensor_columns(self) -> List<Text> {
  [@main.column] + @backups.map(backup => backup.column)
}

pub table Mistake | message: LogLine {
  reserved_name   | "a sensor can't have the name that marks a gap"
  empty_name      | "a sensor's column needs a name, to label its values"
  listed_twice    | "it's listed twice"
  empty_range     | "its min is above its max"
  zero_scale      | "its scale is 0"
  too_large       | "its numbers are so large that a corrected value could overflow"
  bad_window      | "its window isn't a whole number from 1 to 100,000"
}

pub data BadSensor { column: Text, mistake: Mistake }

BadSensor is Shown {
  fn text(self) -> LogLine { "column {@column}: {@mistake.message}" }
}

fn mistake_in(screen: Screen, units: Units, fallback_offset: F64?) -> Mistake? {
  if screen.min > screen.max { return :empty_range }
  if units.scale == 0.0 { return :zero_scale }
  extremes = [units.convert(screen.min), units.convert(screen.max), fallback_offset else 0.0]
  if extremes.all(extreme => extreme.abs() <= largest) { none } else { :too_large }
}

// Spaces around a name are ignored here, as they are in the header.
fn Setup.trim_names(edit self) {
  @time_column = @time_column.trim()
  @main.column = @main.column.trim()
  for edit backup in @backups { backup.column = backup.column.trim() }
}

pub fn parse(text: [u8]) -> Setup {
  var setup = json.decode_strict<Setup>(text, accepts_non_finite: false)
  setup.trim_names()
  var seen = Set.of([setup.time_column])
  for column in setup.sensor_columns() {
    if column == gap_label { fail BadSensor { column, mistake: :reserved_name } }
    if column == "" { fail BadSensor { column, mistake: :empty_name } }
    if seen.has(column) { fail BadSensor { column, mistake: :listed_twice } }
    seen.add(column)
  }

  if mistake_in(setup.main.screen(), Units {}, none) is some(mistake) {
    fail BadSensor { column: setup.main.column, mistake }
  }

  for backup in setup.backups {
    if mistake_in(backup.screen(), backup.units(), backup.fallback_offset) is some(mistake) {
      fail BadSensor { column: backup.column, mistake }
    }

    if backup.window is some(number) and to_window(number) is none {
      fail BadSensor { column: backup.column, mistake: :bad_window }
    }
  }

  setup
}
