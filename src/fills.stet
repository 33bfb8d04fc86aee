// Corrects each run of replacements by its local offsets, and says which offsets were applied.
import ./drift { Sides }
import ./merging { Merged, Plan, Readings, main_source }

// A run of moments that one backup supplied, from `start` up to but not including `end`.
pub data Fill {
  start: Size,
  end: Size,
  source: Int,
  first_offset: F64,
  last_offset: F64,
  before: F64?,
  after: F64?,
}

// `stretches` has each backup's sides. A backup's own offset applies where it has none.
pub fn correct(
  edit merged: Merged,
  readings: Readings,
  plan: Plan,
  stretches: [List<Sides>],
) -> List<Fill> {
  var fills = List<Fill>(), end: Size = 0
  while end < merged.sources.size {
    (start, source) = (end, merged.sources[end])
    while end < merged.sources.size and merged.sources[end] == source { end += 1 }
    if source <= main_source { continue }

    // The main sensor isn't valid anywhere in the run, so all of it has the same sides.
    (backup, sides) = (plan.backups[source - 1], drift.sides_of(stretches[source - 1], start))
    for moment in start..end {
      converted = backup.units.convert(readings.backups[source - 1][moment])
      merged.values[moment] = converted + (sides.offset_at(moment) else backup.offset)
    }

    fills.push(Fill {
      start,
      end,
      source,
      first_offset: sides.offset_at(start) else backup.offset,
      last_offset: sides.offset_at(end - 1) else backup.offset,
      before: sides.before?.median,
      after: sides.after?.median,
    })
  }

  fills
}

// The least and the greatest of a backup's local offsets.
pub data Spread { least: F64, greatest: F64 }

// `spreads` has one for each backup, or none until it has had a local offset.
pub fn widen(edit spreads: [Spread?], fill: Fill) {
  if fill.before is none and fill.after is none { return }

  // Along a run, the offset only rises or only falls.
  (least, greatest) =
    (min(fill.first_offset, fill.last_offset), max(fill.first_offset, fill.last_offset))
  so_far = spreads[fill.source - 1] else Spread { least, greatest }
  spreads[fill.source - 1] = Spread {
    least: min(so_far.least, least),
    greatest: max(so_far.greatest, greatest),
  }
}
