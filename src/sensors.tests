const plain_main = `"column": "a", "min": 0, "max": 9`

fn parse_with(main_fields: Str, backup_fields: Str) -> Setup {
  parse(`{"time_column": "t", "main": {` + main_fields + `}, "backups": [{` + backup_fields + `}]}`)
}

test "a backup is in the main sensor's units unless it says otherwise" {
  setup = parse_with(plain_main, `"column": "b", "min": -1.5, "max": 2, "failure_codes": [0]`)
  expect setup.sensor_columns() == ["a", "b"]
  expect setup.main.screen() == Screen { min: 0.0, max: 9.0 }
  expect setup.backups[0].screen() == Screen { min: -1.5, max: 2.0, failure_codes: [0.0] }
  expect setup.backups[0].units().convert(1.25) == 1.25
}

test "Fahrenheit converts to Celsius" {
  fields = `"column": "b", "min": 0, "max": 300, "zero": 32, "scale": 0.5555555555555556`
  expect parse_with(plain_main, fields).backups[0].units().convert(212.0) == 100.0
}

fn mistake_in_backup(fields: Str) -> Mistake? {
  _ = parse_with(plain_main, fields) catch BadSensor(bad) { return bad.mistake }
  none
}

test mistake_in_backup {
  `"column": "b", "min": 1, "max": 1`                           => none
  `"column": "b", "min": 0, "max": 1, "scale": -1`              => none
  `"column": "a", "min": 0, "max": 1`                           => :listed_twice
  `"column": "t", "min": 0, "max": 1`                           => :listed_twice
  `"column": "gap", "min": 0, "max": 1`                         => :reserved_name
  `"column": "", "min": 0, "max": 1`                            => :empty_name
  `"column": "b", "min": 2, "max": 1`                           => :empty_range
  `"column": "b", "min": 0, "max": 1, "scale": 0`               => :zero_scale
  `"column": "b", "min": -1e200, "max": 1, "scale": 1e200`      => :too_large
  `"column": "b", "min": 0, "max": 1, "fallback_offset": 1e308` => :too_large
}

test "a window is any whole number from 1 to 100,000, however it's written" {
  fields = `"column": "b", "min": 0, "max": 1, "window": `
  (text, window) = each(("1", 1), ("100000", 100_000), ("3600.0", 3600), ("1e5", 100_000))
  expect parse_with(plain_main, fields + text).backups[0].checked_window() == window
  expect mistake_in_backup(fields + each("0", "-1", "0.5", "2.5", "100001", "1e30")) == :bad_window
}

test "the main sensor has no window" {
  expect parse_with(
    plain_main + `, "window": 2`,
    `"column": "b", "min": 0, "max": 1`,
  ) fails json.Error { .. }
}

test "spaces don't get a name past the checks" {
  name = each("a", "t", "gap", "")
  expect mistake_in_backup("\"column\": \" {name} \", \"min\": 0, \"max\": 1")
    == mistake_in_backup("\"column\": \"{name}\", \"min\": 0, \"max\": 1")
}

test "the main sensor's range is checked too" {
  expect parse_with(
    `"column": "a", "min": 1, "max": 0`,
    `"column": "b", "min": 0, "max": 1`,
  ) fails BadSensor { column: "a", mistake: :empty_range }
}

test "a misspelled field is refused, and so are units for the main sensor" {
  backup = `"column": "b", "min": 0, "max": 1`
  expect parse_with(plain_main, backup + `, "failure_code": [0]`) fails json.Error { .. }
  expect parse_with(plain_main + `, "scale": 2`, backup) fails json.Error { .. }
}

test "a limit has to be a finite number" {
  expect parse_with(plain_main, `"column": "b", "min": "NaN", "max": 1`) fails json.Error { .. }
}
