// Joins the analyst's settings and the learned offsets into the plan that the merge follows.
import ./merging { Correction, Plan }
import ./offsets { Offset }
import ./sensors { Setup }

pub fn make_plan(setup: Setup, learned: [Offset]) -> Plan {
  // Each sensor gets its own range, failure codes, units, window and offset, and its place in the
  // order.
  claim every reading: F64 { result.main.accepts(reading) == setup.main.is_valid(reading) }
  claim result.backups.size == setup.backups.size
  claim every index, backup in setup.backups {
    given = result.backups[index]
    identical(given.units.zero, backup.zero)
      and identical(given.units.scale, backup.scale)
      and given.window.map(window => F64(window)) == backup.window
      and (every reading: F64 { given.screen.accepts(reading) == backup.is_valid(reading) })
      and match learned[index] {
        :learned(amount, _) | :fallback(amount) => identical(given.offset, amount)
        :unneeded => true
      }
  }

  backups = List.filled_by(setup.backups.size, index => {
    backup = setup.backups[index]
    Correction {
      screen: backup.screen(),
      units: backup.units(),
      offset: learned[index].amount(),
      window: backup.checked_window(),
    }
  })

  Plan { main: setup.main.screen(), backups }
}
