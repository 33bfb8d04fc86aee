// Corrects each run of replacements by its local offsets, and says which offsets were applied.
import ./drift { Sides, Stretches }
import ./merging { Correction, Merged, Plan, Readings, main_source }

// A run of moments that one backup supplied, from `start` up to but not including `end`.
pub data Run { start: Size, end: Size, source: Int }

// A run, the offsets at its ends, and the medians that they came from if they're local.
pub data Fill {
  run: Run,
  first_offset: F64,
  last_offset: F64,
  before: F64? = none,
  after: F64? = none,
}

// The fill's numbers are those of these sides, and so are the offsets in its values.
spec fn Fill.follows(
  self,
  sides: Sides,
  first: Int,
  values: [F64],
  readings: [F64],
  backup: Correction,
) -> Bool {
  @run.end <= min(values.size, readings.size)
    and sides.enclose(first + @run.start, first + @run.end)
    and identical(@before, sides.before?.median)
    and identical(@after, sides.after?.median)
    and identical(@first_offset, sides.plain_offset(first + @run.start, backup.offset))
    and identical(@last_offset, sides.plain_offset(first + @run.end - 1, backup.offset))
    and every moment in @run.start..@run.end {
      converted = (readings[moment] - backup.units.zero) * backup.units.scale
      identical(values[moment], converted + sides.plain_offset(first + moment, backup.offset))
    }
}

spec fn Fill.was_applied(
  self,
  values: [F64],
  readings: [F64],
  backup: Correction,
  stretches: Stretches,
) -> Bool {
  if backup.window is none {
    identical(@first_offset, backup.offset)
      and identical(@last_offset, backup.offset)
      and @before is none
      and @after is none
  } else {
    any sides in stretches.sides { @follows(sides, stretches.start, values, readings, backup) }
  }
}

// Works out a run's values again, if their backup has a window.
fn correct_run(
  edit values: [F64],
  readings: [F64],
  backup: Correction,
  stretches: Stretches,
  run: Run,
) -> Fill {
  proved require run.start < run.end
  claim result.run == run and result.was_applied(values, readings, backup, stretches)
  claim every moment in 0..values.size {
    if backup.window is none or not (run.start <= moment < run.end) {
      identical(values[moment], (old values)[moment])
    }
  }

  if backup.window is none {
    return Fill { run, first_offset: backup.offset, last_offset: backup.offset }
  }

  // The main sensor isn't valid anywhere in the run, so all of it has the same sides.
  (first, end) = (stretches.start + run.start, stretches.start + run.end)
  sides = drift.sides_of(stretches.sides, first, end)
  for moment in run.start..run.end {
    offset = sides.offset_at(stretches.start + moment) else backup.offset
    values[moment] = backup.units.convert(readings[moment]) + offset
  }

  Fill {
    run,
    first_offset: sides.offset_at(first) else backup.offset,
    last_offset: sides.offset_at(end - 1) else backup.offset,
    before: sides.before?.median,
    after: sides.after?.median,
  }
}

// The labels are the same, and so is each value but those from a backup with a window.
pub spec fn differs_only_by_windows(corrected: Merged, merged: Merged, plan: Plan) -> Bool {
  corrected.sources == merged.sources
    and corrected.values.size == merged.values.size
    and every moment, value in merged.values {
      identical(corrected.values[moment], value)
        or (merged.sources.get(moment) is some(source)
          and plan.backups.get(source - 1) is some(backup)
          and backup.window is not none)
    }
}

spec fn end_of(fills: [Fill]) -> Int {
  if fills.last() is some(fill) { fill.run.end } else { 0 }
}

spec fn has_no_replacement(sources: [Int], start: Int, end: Int) -> Bool {
  every moment in max(start, 0)..min(end, sources.size) { sources[moment] <= main_source }
}

// These are exactly the runs that backups supplied before `end`, each whole, in order.
spec fn are_runs(fills: [Fill], sources: [Int], end: Int) -> Bool {
  end_of(fills) <= end
    and has_no_replacement(sources, end_of(fills), end)
    and every k, fill in fills {
      (run, previous) = (fill.run, if k == 0 { 0 } else { fills[k - 1].run.end })
      previous <= run.start < run.end <= min(end, sources.size)
        and run.source > main_source
        and (every moment in run.start..run.end { sources[moment] == run.source })
        and (run.end == sources.size or sources[run.end] != run.source)
        and has_no_replacement(sources, previous, run.start)
    }
}

spec fn were_applied(
  fills: [Fill],
  values: [F64],
  readings: Readings,
  plan: Plan,
  stretches: [Stretches],
) -> Bool {
  every fill in fills {
    index = fill.run.source - 1
    0 <= index < min(plan.backups.size, min(readings.backups.size, stretches.size))
      and fill.was_applied(values, readings.backups[index], plan.backups[index], stretches[index])
  }
}

// `stretches` has each backup's sides.
pub fn correct(
  edit merged: Merged,
  readings: Readings,
  plan: Plan,
  stretches: [Stretches],
) -> List<Fill> {
  claim differs_only_by_windows(merged, old merged, plan)

  // Each replacement is in just one fill, which has the offsets that were applied to it.
  claim are_runs(result, merged.sources, merged.sources.size)
  claim were_applied(result, merged.values, readings, plan, stretches)

  var fills = List<Fill>(), end: Size = 0
  while end < merged.sources.size {
    invariant end <= merged.sources.size and are_runs(fills, merged.sources, end)
    invariant were_applied(fills, merged.values, readings, plan, stretches)

    (start, source) = (end, merged.sources[end])
    while end < merged.sources.size and merged.sources[end] == source { end += 1 }
    if source <= main_source { continue }

    (backup, column) = (plan.backups[source - 1], readings.backups[source - 1])
    run = Run { start, end, source }
    fills.push(correct_run(edit merged.values, column, backup, stretches[source - 1], run))
  }

  fills
}

// The least and the greatest of a backup's local offsets.
pub data Spread { least: F64, greatest: F64 }

// `spreads` has one for each backup, or none until it has had a local offset.
pub fn widen(edit spreads: [Spread?], fill: Fill) {
  if fill.before is none and fill.after is none { return }

  // Along a run, the offset only rises or only falls.
  (least, greatest) =
    (min(fill.first_offset, fill.last_offset), max(fill.first_offset, fill.last_offset))
  so_far = spreads[fill.run.source - 1] else Spread { least, greatest }
  spreads[fill.run.source - 1] = Spread {
    least: min(so_far.least, least),
    greatest: max(so_far.greatest, greatest),
  }
}
