// Runs the real main on a simulated machine, for the tests in command/, which has a file for each
// subject.
import json
import server/scenarios { CommandResult, read_file, run_command, write_file }
import ./sensors { Setup }
import ./setups { mast, roof_with }

pub const demo_sensors: Str = embed "../demo/sensors.json"
pub const demo_readings: Str = embed "../demo/readings.csv"

pub const demo_merged = """
  time,value,source
  06:00,10.0,roof
  06:10,10.5,roof
  06:20,11.00,mast
  06:30,11.50,shed
  06:40,12.00,mast
  06:50,,gap
  07:00,,gap
  07:10,13.5,roof
  07:20,14.0,roof

  """

pub const demo_summary = """
  roof: 4 values kept
  mast: 2 values supplied; offset -0.5, learned from 4 moments
  shed: 1 value supplied; offset 1.15, learned from 3 moments
  2 of 9 moments still missing, in 1 gap

  """

pub const fills_header =
  "first_time,last_time,moments,source,first_offset,last_offset,before,after\n"

pub fn with_tool(scene: fn()) {
  scenarios.run(
    main,
    autostart: false,
    files: [("sensors", demo_sensors), ("in", demo_readings)],
    scene,
  )
}

pub fn refusal(exit_code: u8, message: Str) -> CommandResult {
  CommandResult { exit_code, stderr: "fill-gaps: {message}\n" }
}

pub fn run_on(readings: Str, options: Str = "", setup: Setup = roof_with([mast])) -> CommandResult {
  write_file("sensors", json.encode(setup))
  write_file("in", readings)
  run_command("sensors in {options}")
}

test "the demo" with scenarios {
  with_tool(() => {
    expect run_command("sensors in --decimals 2")
      == CommandResult { stdout: demo_merged, stderr: demo_summary }
    expect run_command("sensors in --decimals 2 -o out --gaps gaps -q") == CommandResult {}
    expect read_file("gaps") == "first_time,last_time,moments\n06:50,07:00,2\n"
    expect read_file("out") == demo_merged
  })
}
