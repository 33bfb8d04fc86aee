// What the series and the summary say, for readings that are written out here.
import server/scenarios { CommandResult, read_file, run_command, write_file }
import ../main { demo_sensors, run_on, with_tool }
import ../setups { a_and_b }

test "a valid main reading keeps every digit, even if replacements are rounded" with scenarios {
  with_tool(() => {
    write_file("in", "time,roof,mast,shed\n1,1.23456789012345678901,,\n2,-0,,\n3,+1.50e1,,\n")
    expect run_command("sensors in --decimals 0").stdout
      == "time,value,source\n1,1.23456789012345678901,roof\n2,-0,roof\n3,+1.50e1,roof\n"
  })
}

test "the summary says when an offset wasn't learned" with scenarios {
  with_tool(() => {
    write_file("sensors", demo_sensors.replace(`"zero": 32`, `"fallback_offset": 1, "zero": 32`))
    write_file("in", "time,roof,mast,shed\n1,2,,\n2,,50,\n")
    expect run_command("sensors in") == CommandResult {
      stdout: "time,value,source\n1,2,roof\n2,11,mast\n",
      stderr: """
        roof: 1 value kept
        mast: 1 value supplied; offset 1, its fallback, since none could be learned
        shed: 0 values supplied; never valid
        0 of 2 moments still missing, in 0 gaps

        """,
    }
  })
}

test "the widest ranges that are allowed give finite values" with scenarios {
  with_tool(() => {
    expect run_on("t,a,b\n1,4.4e307,-4.4e307\n2,,4.4e307\n", "", a_and_b(-4.4e307, 4.4e307)).stdout
      == "time,value,source\n1,4.4e307,a\n2,{4.4e307 * 3.0},b\n"
  })
}

test "times and sensors' names are quoted where CSV needs it" with scenarios {
  with_tool(() => {
    write_file("sensors", demo_sensors.replace("roof", "roof, °C"))
    write_file("in", "time,\"roof, °C\",mast,shed\n\"May 1, 6:00\",2,,\n\"May 1, 7:00\",,,\n")
    expect run_command("sensors in --gaps gaps").stdout
      == "time,value,source\n\"May 1, 6:00\",2,\"roof, °C\"\n\"May 1, 7:00\",,gap\n"
    expect read_file("gaps") == "first_time,last_time,moments\n\"May 1, 7:00\",\"May 1, 7:00\",1\n"
  })
}
