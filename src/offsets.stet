// Learns each backup's offset from the moments when both it and the main sensor worked.
import ./lanes { width }
import ./median { Range, Search, Split }
import ./merging { Readings }
import ./sensors { Backup, Screen, Setup, Units }
import ./series { Series }

// The main sensor's reading less the backup's converted one where both are valid, and NaN
// elsewhere.
pub simd fn differences(
  main: [F64],
  main_screen: Screen,
  backup: [F64],
  backup_screen: Screen,
  units: Units,
) -> List<F64> {
  require backup.size == main.size
  claim result.size == main.size
  claim every moment in 0..main.size {
    if main_screen.accepts(main[moment]) and backup_screen.accepts(backup[moment]) {
      identical(result[moment], main[moment] - (backup[moment] - units.zero) * units.scale)
    } else {
      result[moment].is_nan()
    }
  }

  var found = List<F64>(), at: Size = 0
  found.reserve(main.size + width)
  while at < main.size {
    invariant found.size == at
    invariant every moment in 0..min(at, main.size) {
      if main_screen.accepts(main[moment]) and backup_screen.accepts(backup[moment]) {
        identical(found[moment], main[moment] - (backup[moment] - units.zero) * units.scale)
      } else {
        found[moment].is_nan()
      }
    }

    (main_row, backup_row) = (lanes.load(main, at), lanes.load(backup, at))
    main_valid = lanes.screen(main_row, main_screen)
    backup_valid = lanes.screen(backup_row, backup_screen)
    var row = [0.0; width]
    for k in 0..width {
      difference = main_row[k] - units.convert(backup_row[k])
      row[k] = if (main_valid[k] != 0) & (backup_valid[k] != 0) { difference } else { F64.nan() }
    }

    found.extend(row)
    at += width
  }

  found.truncate(main.size)
  found
}

simd fn is_ever_valid(readings: [F64], screen: Screen) -> Bool {
  claim result == any reading in readings { screen.accepts(reading) }

  for at in 0..readings.size by width {
    if lanes.screen(lanes.load(readings, at), screen).any(valid => valid != 0) { return true }
  }

  false
}

pub type Offset =
  | learned(offset: F64, moments: Int)
  | fallback(offset: F64)  // The backup never worked beside the main sensor.
  | unneeded               // The backup never worked at all.

// What to add to the backup's converted readings.
pub fn Offset.amount(self) -> F64 {
  match self {
    :learned(offset, _) | :fallback(offset) => offset
    :unneeded => 0.0
  }
}

pub data NoOverlap { column: Text }

NoOverlap is Shown {
  fn text(self) -> LogLine {
    "column {@column} is never valid when the main sensor is, so its offset can't be learned: give it a fallback_offset, or leave it out"
  }
}

spec fn are_differences(found: [F64], setup: Setup, index: Int, readings: Readings) -> Bool {
  if not (0 <= index < min(setup.backups.size, readings.backups.size)) { return false }
  (backup, column) = (setup.backups[index], readings.backups[index])
  found.size == readings.main.size and every moment, main in readings.main {
    if setup.main.is_valid(main) and backup.is_valid(column[moment]) {
      identical(found[moment], main - backup.converted(column[moment]))
    } else {
      found[moment].is_nan()
    }
  }
}

// `index` is the backup's place among the setup's backups.
fn differences_for(setup: Setup, index: Int, readings: Readings) -> List<F64> {
  claim are_differences(result, setup, index, readings)

  backup = setup.backups[index]
  column = readings.backups[index]
  differences(readings.main, setup.main.screen(), column, backup.screen(), backup.units())
}

fn guess_ranges(setup: Setup, input: Series) -> List<Range> {
  backups = setup.backups.size
  sample = input.sample(readings => {
    List.filled_by(backups, index => differences_for(setup, index, readings))
  })

  List.filled_by(backups, index => median.guess_range(sample.map(stretch => stretch[index])))
}

// What one block shows about a backup, and what all of them do.
data Finding { split: Split, was_valid: Bool }
data Evidence { search: Search, was_valid: Bool = false }

fn examine(setup: Setup, index: Int, readings: Readings, range: Range) -> Finding {
  claim are_differences(result.split.numbers, setup, index, readings)
  claim result.was_valid
    == any reading in readings.backups[index] { setup.backups[index].is_valid(reading) }

  split = median.split(differences_for(setup, index, readings), range)
  was_valid =
    split.counts.all > 0 or is_ever_valid(readings.backups[index], setup.backups[index].screen())
  Finding { split, was_valid }
}

fn examine_all(setup: Setup, readings: Readings, ranges: [Range]) -> List<Finding> {
  claim result.size == ranges.size
  claim every index, finding in result {
    are_differences(finding.split.numbers, setup, index, readings)
  }

  List.filled_by(ranges.size, index => examine(setup, index, readings, ranges[index]))
}

fn add_findings(edit evidence: List<Evidence>, take findings: List<Finding>) {
  require findings.size == evidence.size
  claim evidence.size == findings.size
  claim every index, finding in findings {
    identical(
      evidence[index].search.numbers,
      (old evidence)[index].search.numbers + finding.split.numbers,
    ) and evidence[index].was_valid == ((old evidence)[index].was_valid or finding.was_valid)
  }

  for index, finding in findings {
    evidence[index].search.add(finding.split)
    evidence[index].was_valid |= finding.was_valid
  }
}

// Goes through the series once, looking for each backup's offset in its range.
fn gather(setup: Setup, edit input: Series, ranges: [Range]) -> List<Evidence> {
  input.survey(
    ranges.map(range => Evidence { search: Search(range) }),
    readings => examine_all(setup, readings, ranges),
    add_findings,
  )
}

spec fn follows_from(offset: Offset, evidence: Evidence, backup: Backup) -> Bool {
  shared_moments = median.count_all(evidence.search.numbers)
  match offset {
    :learned(amount, moments) =>
      moments == shared_moments and median.is_median(evidence.search.numbers, amount)
    :fallback(amount) => shared_moments == 0
      and evidence.was_valid
      and backup.fallback_offset is some(given)
      and identical(amount, given)
    :unneeded => shared_moments == 0 and not evidence.was_valid
  }
}

fn conclude(take evidence: Evidence, backup: Backup) -> Offset {
  claim if succeeds { follows_from(result, old evidence, backup) }
  claim fails
    == (old evidence.search.counts.all == 0
      and old evidence.was_valid
      and backup.fallback_offset is none)

  if evidence.search.median() is some(middle) {
    return :learned(middle, evidence.search.counts.all)
  }

  if not evidence.was_valid { return :unneeded }
  :fallback(backup.fallback_offset else fail NoOverlap { column: backup.column })
}

// Returns each backup's offset. It reads every row, even with no backups, and fails at a bad one.
pub fn learn(setup: Setup, edit input: Series) -> List<Offset> {
  claim if succeeds {
    last gather returned evidence
      and result.size == evidence.size
      and result.size <= setup.backups.size
      and every index, offset in result {
        follows_from(offset, evidence[index], setup.backups[index])
      }
  }

  guesses = guess_ranges(setup, input)
  var evidence = gather(setup, edit input, guesses)
  sure = evidence.map(found => found.search.sure_range())
  if sure != guesses { evidence = gather(setup, edit input, sure) }
  var learned = List<Offset>()
  for index, found in take evidence { learned.push(conclude(found, setup.backups[index])) }
  learned
}
