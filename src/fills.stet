// Corrects each run of replacements by its local offsets, and says which offsets were applied.
import ./drift { Stretches }
import ./merging { Correction, Merged, Plan, Readings, main_source }

// A run of moments that one backup supplied, from `start` up to but not including `end`.
pub data Run { start: Size, end: Size, source: Int }

// A run, the offsets at its ends, and the medians that they came from if they're local.
pub data Fill {
  run: Run,
  first_offset: F64,
  last_offset: F64,
  before: F64? = none,
  after: F64? = none,
}

// Works out a run's values again, if their backup has a window.
fn correct_run(
  edit values: [F64],
  readings: [F64],
  backup: Correction,
  stretches: Stretches,
  run: Run,
) -> Fill {
  claim every moment in 0..values.size {
    if backup.window is none or not (run.start <= moment < run.end) {
      identical(values[moment], (old values)[moment])
    }
  }

  if backup.window is none {
    return Fill { run, first_offset: backup.offset, last_offset: backup.offset }
  }

  // The main sensor isn't valid anywhere in the run, so all of it has the same sides.
  (first, end) = (stretches.start + run.start, stretches.start + run.end)
  sides = drift.sides_of(stretches.sides, first, end)
  for moment in run.start..run.end {
    offset = sides.offset_at(stretches.start + moment) else backup.offset
    values[moment] = backup.units.convert(readings[moment]) + offset
  }

  Fill {
    run,
    first_offset: sides.offset_at(first) else backup.offset,
    last_offset: sides.offset_at(end - 1) else backup.offset,
    before: sides.before?.median,
    after: sides.after?.median,
  }
}

// The labels are the same, and so is each value but those from a backup with a window.
pub spec fn differs_only_by_windows(corrected: Merged, merged: Merged, plan: Plan) -> Bool {
  corrected.sources == merged.sources
    and corrected.values.size == merged.values.size
    and every moment, value in merged.values {
      identical(corrected.values[moment], value)
        or (merged.sources.get(moment) is some(source)
          and plan.backups.get(source - 1) is some(backup)
          and backup.window is not none)
    }
}

// `stretches` has each backup's sides.
pub fn correct(
  edit merged: Merged,
  readings: Readings,
  plan: Plan,
  stretches: [Stretches],
) -> List<Fill> {
  claim differs_only_by_windows(merged, old merged, plan)

  var fills = List<Fill>(), end: Size = 0
  while end < merged.sources.size {
    invariant differs_only_by_windows(merged, old merged, plan)

    (start, source) = (end, merged.sources[end])
    while end < merged.sources.size and merged.sources[end] == source { end += 1 }
    if source <= main_source { continue }

    (backup, column) = (plan.backups[source - 1], readings.backups[source - 1])
    run = Run { start, end, source }
    fills.push(correct_run(edit merged.values, column, backup, stretches[source - 1], run))
  }

  fills
}

// The least and the greatest of a backup's local offsets.
pub data Spread { least: F64, greatest: F64 }

// `spreads` has one for each backup, or none until it has had a local offset.
pub fn widen(edit spreads: [Spread?], fill: Fill) {
  if fill.before is none and fill.after is none { return }

  // Along a run, the offset only rises or only falls.
  (least, greatest) =
    (min(fill.first_offset, fill.last_offset), max(fill.first_offset, fill.last_offset))
  so_far = spreads[fill.run.source - 1] else Spread { least, greatest }
  spreads[fill.run.source - 1] = Spread {
    least: min(so_far.least, least),
    greatest: max(so_far.greatest, greatest),
  }
}
