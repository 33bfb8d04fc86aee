// The small setups that tests of the whole command share. A test that needs another starts from one
// of these, as in `roof_with([Backup { ..shed, window: 2.0 }])`.
import ./sensors { Backup, Main, Setup }

pub const roof = Main { column: "roof", min: -40.0, max: 50.0, failure_codes: [-9999.0] }

pub const mast = Backup {
  column: "mast",
  min: -40.0,
  max: 122.0,
  failure_codes: [0.0],
  zero: 32.0,
  scale: 0.5,
}

pub const shed = Backup { column: "shed", min: -40.0, max: 50.0 }

// For readings with the columns time, roof and these backups'.
pub fn roof_with(backups: [Backup]) -> Setup { Setup { time_column: "time", main: roof, backups } }

// For readings with the columns t, a and b, where both sensors have this range.
pub fn a_and_b(min: F64, max: F64) -> Setup {
  Setup {
    time_column: "t",
    main: Main { column: "a", min, max },
    backups: [Backup { column: "b", min, max }],
  }
}

// The same columns, where b reads twice as much as a.
pub fn a_and_double() -> Setup {
  Setup { ..a_and_b(0.0, 9.0), backups: [Backup { column: "b", min: 0.0, max: 99.0, scale: 0.5 }] }
}
