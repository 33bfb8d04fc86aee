// Where the outputs may go, and what is left when a save fails.
import json
import server/scenarios {
  CommandResult, check_all_or_nothing, check_concurrent, read_file, run_command, start_command,
  write_file,
}
import ../main {
  demo_merged, demo_readings, demo_sensors, fills_header, refusal, run_on, with_tool,
}
import ../sensors { Backup, Main, Setup }
import ../setups { a_and_b, mast, roof_with, shed }
import ./nights { all_files, make_links, outputs, tuesday, write_monday }

const three_moments = "t,a,b\n1,5.0,4\n2,,7\n3,,\n"

test "an input is never overwritten" with scenarios {
  with_tool(() => {
    expect run_command("sensors in -o ./in") == refusal(2, "writing ./in would overwrite in")
    expect run_command("sensors in -o sensors")
      == refusal(2, "writing sensors would overwrite sensors")
    expect run_command("sensors in --gaps in") == refusal(2, "writing in would overwrite in")
    expect run_command("sensors in --gaps sensors")
      == refusal(2, "writing sensors would overwrite sensors")
    expect read_file("in") == demo_readings and read_file("sensors") == demo_sensors
  })
}

test "the record never overwrites an input" with scenarios {
  name = each("in", "sensors")
  with_tool(() => {
    expect run_command("sensors in --fills ./{name}")
      == refusal(2, "writing ./{name} would overwrite {name}")
    expect read_file("in") == demo_readings and read_file("sensors") == demo_sensors
  })
}

test "the gaps never overwrite the merged series" with scenarios {
  with_tool(() => {
    expect run_command("sensors in --decimals 2 -o out --gaps ./out")
      == refusal(2, "writing ./out would overwrite out")
    expect read_file("out") == demo_merged
  })
}

test "a series that's saved before its clash is found can be read back" with scenarios {
  as_readings = Setup {
    time_column: "time",
    main: Main { column: "value", min: -1000.0, max: 1000.0 },
    backups: [],
  }

  with_tool(() => {
    expect run_on(three_moments, "-q -o new.csv --gaps ./new.csv", a_and_b(-50.0, 50.0))
      == refusal(2, "writing ./new.csv would overwrite new.csv")
    write_file("series.json", json.encode(as_readings))
    expect run_command("series.json new.csv -q")
      == CommandResult { stdout: "time,value,source\n1,5.0,value\n2,8,value\n3,,gap\n" }
  })
}

test "the record never overwrites another output, whether that's new or not" with scenarios {
  (option, saved) =
    each(("-o", demo_merged), ("--gaps", "first_time,last_time,moments\n06:50,07:00,2\n"))
  with_tool(() => {
    command = "sensors in --decimals 2 {option} other --fills ./other"
    refused = refusal(2, "writing ./other would overwrite other")
    expect CommandResult { ..run_command(command), stdout: "" } == refused
    expect read_file("other") == saved

    write_file("other", "old")
    expect run_command(command) == refused and read_file("other") == "old"
  })
}

test "both lists can follow the series on one stream" with scenarios {
  readings = "time,roof,mast,shed\na,10,52,11\nb,10,0,11\nc,,52,11\nd,,52,11\ne,,ERR,13\nf,,,\n"
    + "g,,54,11\nh,,54,\ni,15,54,18\n"
  setup = roof_with([Backup { ..mast, window: 1.0 }, shed])
  with_tool(() => {
    expect run_on(readings, "--fills /dev/stdout --gaps /dev/stdout -q", setup) == CommandResult {
      stdout: """
        time,value,source
        a,10,roof
        b,10,roof
        c,11,mast
        d,11.5,mast
        e,12,shed
        f,,gap
        g,14,mast
        h,14.5,mast
        i,15,roof
        first_time,last_time,moments
        f,f,1
        {fills_header}c,d,2,mast,1,1.5,0,4
        e,e,1,shed,-1,-1,,
        g,h,2,mast,3,3.5,0,4

        """,
    }
  })
}

test "any outputs may go to /dev/null, and the rest of the run is the same" with scenarios {
  (mode, null) = (each("", "--append"), each("/dev/null", "/dev/../dev/null", "none"))
  are_dropped = [each(true, false), each(true, false), each(true, false)]
  names =
    List.filled_by(3, index => copy if are_dropped[index] { null } else { all_files[index].file })
  with_tool(() => {
    make_links()
    write_monday()
    before = outputs()
    usual = run_on(tuesday, "{mode} -o year.csv --gaps gaps.csv --fills fills.csv")
    after = outputs()

    write_monday()
    expect run_command("sensors in {mode} -o {names[0]} --gaps {names[1]} --fills {names[2]}")
      == usual
    expect usual.exit_code == 0 and usual.stderr.contains("1 of 4 moments still missing, in 1 gap")
    for index, found in outputs() {
      expect found == if are_dropped[index] { before[index] } else { after[index] }
    }
  })
}

test "output that can't be written is reported" with scenarios {
  with_tool(() => {
    expect run_command("sensors in -o no/out")
      == refusal(3, `the merged series wasn't written: "no/out": no such file or folder`)
    expect run_command("sensors in -o out --gaps no/gaps")
      == refusal(3, `the gaps weren't written: "no/gaps": no such file or folder`)
  })
}

test "the series is still printed if its gaps can't be saved" with scenarios {
  with_tool(() => {
    expect run_on(three_moments, "-q --gaps nodir/gaps.csv", a_and_b(-50.0, 50.0))
      == CommandResult {
        ..refusal(3, `the gaps weren't written: "nodir/gaps.csv": no such file or folder`),
        stdout: "time,value,source\n1,5.0,a\n2,8,b\n3,,gap\n",
      }
  })
}

test "the record is saved last, and its loss is reported" with scenarios {
  with_tool(() => {
    expect run_command("sensors in -o out --gaps no/gaps --fills fills").exit_code == 3
    expect read_file("fills") is none
    expect run_command("sensors in -o out --gaps gaps --fills no/fills")
      == refusal(3, `the record of fills wasn't written: "no/fills": no such file or folder`)
    expect read_file("out") is not none and read_file("gaps") is not none
  })
}

test "a reader that goes away ends the tool with 141" with scenarios {
  with_tool(() => {
    process = start_command("sensors in")
    process.close_output()
    expect process.wait_for_exit(1m) == 141
  })
}

test "whatever fails, the output file is the old one or the new one" with scenarios {
  with_tool(() => {
    write_file("out", "old")
    check_all_or_nothing("sensors in -o out")
  })
}

test "whatever fails, the list of gaps is the old one or the new one" with scenarios {
  with_tool(() => {
    write_file("gaps", "old")
    check_all_or_nothing("sensors in --gaps gaps")
  })
}

test "whatever fails, the record is the old one or the new one" with scenarios {
  with_tool(() => {
    write_file("fills", "old")
    check_all_or_nothing("sensors in --fills fills")
  })
}

test "two runs with one output act as if one ran after the other" with scenarios {
  with_tool(() => check_concurrent("sensors in -o out", "sensors in -o out --decimals 1"))
}
