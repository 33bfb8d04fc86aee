// What the series and the summary say, for readings that are written out here.
import server/scenarios { CommandResult, read_file, run_command, write_file }
import ../main { demo_sensors, run_on, with_tool }
import ../sensors { Backup, Main, Setup }
import ../setups { a_and_b }

test "a valid main reading keeps every digit, even if replacements are rounded" with scenarios {
  with_tool(() => {
    write_file("in", "time,roof,mast,shed\n1,1.23456789012345678901,,\n2,-0,,\n3,+1.50e1,,\n")
    expect run_command("sensors in --decimals 0").stdout
      == "time,value,source\n1,1.23456789012345678901,roof\n2,-0,roof\n3,+1.50e1,roof\n"
  })
}

test "the summary says when an offset wasn't learned" with scenarios {
  with_tool(() => {
    write_file("sensors", demo_sensors.replace(`"zero": 32`, `"fallback_offset": 1, "zero": 32`))
    write_file("in", "time,roof,mast,shed\n1,2,,\n2,,50,\n")
    expect run_command("sensors in") == CommandResult {
      stdout: "time,value,source\n1,2,roof\n2,11,mast\n",
      stderr: """
        roof: 1 value kept
        mast: 1 value supplied; offset 1, its fallback, since none could be learned
        shed: 0 values supplied; never valid
        0 of 2 moments still missing, in 0 gaps

        """,
    }
  })
}

test "the widest ranges that are allowed give finite values" with scenarios {
  with_tool(() => {
    expect run_on("t,a,b\n1,4.4e307,-4.4e307\n2,,4.4e307\n", "", a_and_b(-4.4e307, 4.4e307)).stdout
      == "time,value,source\n1,4.4e307,a\n2,{4.4e307 * 3.0},b\n"
  })
}

test "times and sensors' names are quoted where CSV needs it" with scenarios {
  with_tool(() => {
    write_file("sensors", demo_sensors.replace("roof", "roof, °C"))
    write_file("in", "time,\"roof, °C\",mast,shed\n\"May 1, 6:00\",2,,\n\"May 1, 7:00\",,,\n")
    expect run_command("sensors in --gaps gaps").stdout
      == "time,value,source\n\"May 1, 6:00\",2,\"roof, °C\"\n\"May 1, 7:00\",,gap\n"
    expect read_file("gaps") == "first_time,last_time,moments\n\"May 1, 7:00\",\"May 1, 7:00\",1\n"
  })
}

test "each sensor is screened by its own range and codes, in the order of trust" with scenarios {
  setup = Setup {
    time_column: "t",
    main: Main { column: "a", min: 0.0, max: 10.0, failure_codes: [7.0] },
    backups: [
      Backup { column: "b", min: 32.0, max: 122.0, zero: 32.0, scale: 0.5 },
      Backup { column: "c", min: 0.0, max: 20.0 },
    ],
  }

  readings =
    "t,c,b,a\n1,1,34,0\n2,8,54,1e1\n3,5,44,7.0\n4,5,122,10.01\n5,5,122.5,NaN\n6,21,31,inf\n"
  with_tool(() => {
    found = run_on(readings, "", setup)
    expect found.stdout == "time,value,source\n1,0,a\n2,1e1,a\n3,5,b\n4,44,b\n5,5.5,c\n6,,gap\n"
    expect found.exit_code == 0
    expect found.stderr.contains("c: 1 value supplied; offset 0.5, learned from 2 moments")
  })
}

test "a tie is rounded away from zero, and a rounded zero has no minus" with scenarios {
  readings = "t,a,b\n1,1.23456,1.23456\n2,,1.125\n3,,-1.125\n4,,1.005\n5,,-0.004\n"
  with_tool(() => {
    expect run_on(readings, "--decimals 2 -q", a_and_b(-50.0, 50.0)) == CommandResult {
      stdout: "time,value,source\n1,1.23456,a\n2,1.13,b\n3,-1.13,b\n4,1.00,b\n5,0.00,b\n",
    }
  })
}
