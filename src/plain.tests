// The plain version: one moment at a time, from the spec's words. It shares only types with the
// vector code.
import random
import ./merging { Correction, Merged, Plan, Readings }
import ./sensors { Screen, Units }

pub fn is_valid(reading: F64, screen: Screen) -> Bool {
  if reading.is_nan() or reading < screen.min or reading > screen.max { return false }
  not screen.failure_codes.any(code => code == reading)
}

fn choose(readings: Readings, plan: Plan, moment: Int) -> (F64, Int) {
  if is_valid(readings.main[moment], plan.main) { return (readings.main[moment], 0) }
  for index, backup in plan.backups {
    reading = readings.backups[index][moment]
    if is_valid(reading, backup.screen) {
      return ((reading - backup.units.zero) * backup.units.scale + backup.offset, index + 1)
    }
  }

  (F64.nan(), -1)
}

pub fn merge(readings: Readings, plan: Plan) -> Merged {
  chosen = List.filled_by(readings.main.size, moment => choose(readings, plan, moment))
  Merged { values: chosen.map(pair => pair.0), sources: chosen.map(pair => pair.1) }
}

pub fn differences(
  main: [F64],
  main_screen: Screen,
  readings: [F64],
  backup: Correction,
) -> List<F64> {
  var found = List<F64>()
  for moment, reading in readings {
    if is_valid(main[moment], main_screen) and is_valid(reading, backup.screen) {
      found.push(main[moment] - (reading - backup.units.zero) * backup.units.scale)
    }
  }

  found
}

pub fn median(items: [F64]) -> F64 {
  ordered = items.sorted()
  (ordered[(items.size - 1) / 2] + ordered[items.size / 2]) / 2.0
}

// `main` is the main sensor's number as it was written, and `names` are in order of trust.
pub fn row(time: Str, main: Str, value: F64, source: Int, names: [Text], decimals: Int?) -> Text {
  if source == -1 { return "{time},,gap\n" }
  if source == 0 { return "{time},{main},{names[0]}\n" }
  text = if decimals is some(places) { value.to_fixed(places) } else { "{value}" }
  "{time},{if text.to_float() == 0.0 { text.trim_prefix("-") } else { text }},{names[source]}\n"
}

// Limits, codes and readings all come from these few numbers, so that they often tie.
const numbers: List<F64> = [-9999.0, -1.0, -0.0, 0.0, 5e-324, 0.1, 1.0, 1.0000000000000002, 7.5]

fn any_number(edit rng: random.Rng) -> F64 { numbers[rng.below(numbers.size)] }

fn any_screen(edit rng: random.Rng) -> Screen {
  (a, b) = (any_number(edit rng), any_number(edit rng))
  var failure_codes = List<F64>()
  for _ in 0..rng.below(3) { failure_codes.push(any_number(edit rng)) }
  Screen { min: min(a, b), max: max(a, b), failure_codes }
}

// A reading often repeats, so that whole vectors are valid or missing.
fn any_column(edit rng: random.Rng, moments: Int) -> List<F64> {
  odd = [F64.nan(), F64.infinity(), -F64.infinity(), rng.float()]
  change = if rng.chance(0.5) { 1.0 } else { 0.05 }
  var column = List<F64>(), reading = any_number(edit rng)
  for _ in 0..moments {
    if rng.chance(change) {
      reading = if rng.chance(0.3) { odd[rng.below(4)] } else { any_number(edit rng) }
    }

    column.push(reading)
  }

  column
}

pub fn any_case(seed: u64, moments: Int) -> (Readings, Plan) {
  var rng = random.new(seed), backups = List<Correction>(), columns = List<List<F64>>()
  for _ in 0..rng.below(5) {
    units = Units { zero: rng.normal(), scale: rng.normal() }
    backups.push(Correction { screen: any_screen(edit rng), units, offset: rng.normal() })
    columns.push(any_column(edit rng, moments))
  }

  plan = Plan { main: any_screen(edit rng), backups }
  (Readings { main: any_column(edit rng, moments), backups: columns }, plan)
}
