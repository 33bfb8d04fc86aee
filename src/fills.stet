// Corrects each run of replacements by its local offsets, and says which offsets were applied.
import ./drift { Sides }
import ./merging { Correction, Merged, Plan, Readings, main_source }

// A run of moments that one backup supplied, from `start` up to but not including `end`.
pub data Fill {
  start: Size,
  end: Size,
  source: Int,
  first_offset: F64,
  last_offset: F64,
  before: F64?,
  after: F64?,
}

// Works out the values from `start` up to `end` again, if their backup has a window.
fn correct_run(
  edit values: [F64],
  readings: [F64],
  backup: Correction,
  stretches: [Sides],
  start: Size,
  end: Size,
) -> Sides {
  claim every moment in 0..values.size {
    if backup.window is none or not (start <= moment < end) {
      identical(values[moment], (old values)[moment])
    }
  }

  if backup.window is none { return Sides {} }

  // The main sensor isn't valid anywhere in the run, so all of it has the same sides.
  sides = drift.sides_of(stretches, start)
  for moment in start..end {
    values[moment] =
      backup.units.convert(readings[moment]) + (sides.offset_at(moment) else backup.offset)
  }

  sides
}

// The labels are the same, and so is each value but those from a backup with a window.
pub spec fn differs_only_by_windows(corrected: Merged, merged: Merged, plan: Plan) -> Bool {
  corrected.sources == merged.sources
    and corrected.values.size == merged.values.size
    and every moment, value in merged.values {
      identical(corrected.values[moment], value)
        or (merged.sources.get(moment) is some(source)
          and plan.backups.get(source - 1) is some(backup)
          and backup.window is not none)
    }
}

// `stretches` has each backup's sides.
pub fn correct(
  edit merged: Merged,
  readings: Readings,
  plan: Plan,
  stretches: [List<Sides>],
) -> List<Fill> {
  claim differs_only_by_windows(merged, old merged, plan)

  var fills = List<Fill>(), end: Size = 0
  while end < merged.sources.size {
    invariant differs_only_by_windows(merged, old merged, plan)

    (start, source) = (end, merged.sources[end])
    while end < merged.sources.size and merged.sources[end] == source { end += 1 }
    if source <= main_source { continue }

    (backup, column) = (plan.backups[source - 1], readings.backups[source - 1])
    sides = correct_run(edit merged.values, column, backup, stretches[source - 1], start, end)
    fills.push(Fill {
      start,
      end,
      source,
      first_offset: sides.offset_at(start) else backup.offset,
      last_offset: sides.offset_at(end - 1) else backup.offset,
      before: sides.before?.median,
      after: sides.after?.median,
    })
  }

  fills
}

// The least and the greatest of a backup's local offsets.
pub data Spread { least: F64, greatest: F64 }

// `spreads` has one for each backup, or none until it has had a local offset.
pub fn widen(edit spreads: [Spread?], fill: Fill) {
  if fill.before is none and fill.after is none { return }

  // Along a run, the offset only rises or only falls.
  (least, greatest) =
    (min(fill.first_offset, fill.last_offset), max(fill.first_offset, fill.last_offset))
  so_far = spreads[fill.source - 1] else Spread { least, greatest }
  spreads[fill.source - 1] = Spread {
    least: min(so_far.least, least),
    greatest: max(so_far.greatest, greatest),
  }
}
