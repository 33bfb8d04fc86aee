// Inputs that are refused, and those that only look like them.
import random
import server/scenarios { CommandResult, read_file, run_command, write_file }
import ../main {
  demo_merged, demo_readings, demo_sensors, demo_summary, refusal, run_on, with_tool,
}
import ../sensors { Backup, Main, Setup }
import ../series
import ../setups { a_and_b, a_and_double }

test "bad input is refused before anything is written" with scenarios {
  with_tool(() => {
    write_file("short", "time,roof,mast,shed\n1,2,3,4\n1,2,3\n")
    write_file("apart", "time,roof,mast,shed\n1,2,,\n2,,50,\n")
    write_file("empty.json", `{}`)
    expect run_command("sensors short")
      == refusal(1, "short: line 3: a row has a different number of cells than the header")
    expect run_command("sensors apart") == refusal(
      1,
      "column mast is never valid when the main sensor is, so its offset can't be learned: give it a fallback_offset, or leave it out",
    )
    expect run_command("empty.json in") == refusal(1, `empty.json: "time_column": is needed`)
    expect run_command("sensors x") == refusal(2, `"x": no such file or folder`)
    expect run_command("x in") == refusal(2, `"x": no such file or folder`)
    expect run_command("sensors in --decimals -1").exit_code == 2
  })
}

test "a backup that's only valid while the main sensor isn't needs a fallback" with scenarios {
  with_tool(() => {
    found = run_on("t,a,b\n1,5,\n2,,6\n", "", a_and_b(-50.0, 50.0))
    expect found.exit_code == 1 and found.stdout == "" and found.stderr.contains("fallback_offset")
  })
}

table BadRow  | text: Str   | message: Str {
  short       | "1,2,3"     | "a row has a different number of cells than the header"
  open_quote  | "\"1,2,3,4" | "a quote isn't closed"
  inner_quote | "1,2\",3,4" | "an unquoted cell contains a quote"
}

// The sample for the offsets comes upon the bad row at line 5, but not the later ones.
test "a bad row anywhere in a file of several pieces is refused before anything is written"
    with scenarios {
  (bad, earlier) = (each(BadRow.all), each(3, 700, 1000))
  row = "{"x".repeat(series.usual_piece_bytes / 400)},10,50,2830\n"
  rows = row.repeat(earlier) + "{bad.text}\n" + row.repeat(1000 - earlier)
  with_tool(() => {
    write_file("in", "time,roof,mast,shed\n" + rows)
    expect run_command("sensors in --gaps gaps")
      == refusal(1, "in: line {earlier + 2}: {bad.message}")
    expect read_file("gaps") is none
  })
}

test "a mistake in a header or a sensor is named" with scenarios {
  with_tool(() => {
    write_file("blank", "\n")
    write_file("few", "time,roof,mast\n")
    write_file("twice", "time,roof,mast,shed,roof\n")
    write_file("binary", [u8(0xff), 0xfe])
    write_file("flat", demo_sensors.replace(`"scale": 0.1`, `"scale": 0`))
    expect run_command("sensors blank") == refusal(1, "blank: there's no header row")
    expect run_command("sensors few") == refusal(1, "few: the header has no column shed")
    expect run_command("sensors twice")
      == refusal(1, "twice: the header has more than one column roof")
    expect run_command("sensors binary").stderr.starts_with("fill-gaps: binary: line 1: ")
    expect run_command("flat in") == refusal(1, "flat: column shed: its scale is 0")
  })
}

test "a name can be copied from the header with the space before it" with scenarios {
  with_tool(() => {
    write_file("sensors", demo_sensors.replace(`"roof"`, `" roof"`))
    write_file("in", demo_readings.replace(",roof", ", roof"))
    expect run_command("sensors in --decimals 2 -q") == CommandResult { stdout: demo_merged }
  })
}

test "spaces around any name, in either file, change nothing" with scenarios {
  name = each("time", "roof", "mast", "shed")
  (in_sensors, in_header) = (each(" {name}", "{name}  "), each("{name}", " {name} "))
  with_tool(() => {
    write_file("sensors", demo_sensors.replace("\"{name}\"", "\"{in_sensors}\""))
    write_file("in", demo_readings.replace(name, in_header))
    expect run_command("sensors in --decimals 2")
      == CommandResult { stdout: demo_merged, stderr: demo_summary }
  })
}

const style_advice = "but a number can't have a comma or a Unicode minus"

test "a reading with a thousands separator is refused, and not replaced" with scenarios {
  setup = Setup {
    time_column: "time",
    main: Main { column: "baro", min: 900.0, max: 1100.0 },
    backups: [Backup { column: "spare", min: 900.0, max: 1100.0 }],
  }

  readings = """
    time,baro,spare
    06:00,999.5,998.5
    06:10,"1,000.25",999
    06:20,"1,001.5","1,000.5"
    """
  with_tool(() => {
    expect run_on(readings, "", setup)
      == refusal(1, "in: line 3: column baro has \"1,000.25\", {style_advice}")
  })
}

test "a Unicode minus is refused, even in a backup that the moment doesn't need" with scenarios {
  with_tool(() => {
    expect run_on("time,roof,mast\n06:00,1,34\n06:10,-18.5,−5\n06:20,,36\n")
      == refusal(1, "in: line 3: column mast has \"−5\", {style_advice}")
  })
}

test "a cell that's no number in any style is a dropout, and times and notes aren't checked"
    with scenarios {
  readings = """
    time,roof,mast,note
    "1,5",5.0,41,"21,5"
    b,E42,43,−5
    c,"E4,2",45,
    d,1.2.3,−,
    """
  with_tool(() => {
    expect run_on(readings, "--decimals 1 -q") == CommandResult {
      stdout: "time,value,source\n\"1,5\",5.0,roof\nb,6.0,mast\nc,7.0,mast\nd,,gap\n",
    }
  })
}

const stray_advice =
  "a quote may be stray, since this row runs over several lines that each look like a row"

test "two stray quotes are refused, and don't swallow the moments between them" with scenarios {
  (readings, line) = each(
    ("t,a,b,note\n1,5,8,\"\n2,6,8,\"\n3,7,8,\n", 2),
    ("t,a,b\r\n0,5,8\r\n1,\",8\r\n\r\n2,6,8\r\n3,\",8\r\n4,\"7,5\",8\r\n", 3),
  )
  with_tool(() => {
    expect run_on(readings, "-q", a_and_double()) == refusal(1, "in: line {line}: {stray_advice}")
  })
}

test "a row with quoted line breaks is a moment, if its lines don't each look like a row"
    with scenarios {
  readings = "t,a,b,note\n1,5.0,8,\"cleaned\nthe screen\"\n"
    + "2,,10,\"checked:\nfan, mast, cable, box\nall sound\"\n3,\"7\n\",12,\n"
  with_tool(() => {
    expect run_on(readings, "-q", a_and_double())
      == CommandResult { stdout: "time,value,source\n1,5.0,a\n2,6,b\n3,7,a\n" }
  })
}

// Each line is a moment as it's drawn, so what's right doesn't depend on any reading of CSV.
test "stray quotes in any column never lose a moment, and the first is named" (seed: u64)
    with scenarios {
  var rng = random.new(seed)
  (column, line_ending) = (rng.below(4), ["\n", "\r\n"][rng.below(2)])
  note = "x".repeat([0, series.usual_piece_bytes / 20][rng.below(2)])
  (first, last) = (rng.below(30), 30 + rng.below(30))
  var file = "t,a,note,b{line_ending}", first_line = 0
  for moment in 0..60 {
    var cells: List<Text> = ["{moment}", "5", note, "8"]
    if moment == first { first_line = file.count("\n") + 1 }
    if moment == first or moment == last or (first < moment < last and rng.chance(0.02)) {
      cells[column] = `"`
    }

    file.add(cells.join(",") + line_ending.repeat(1 + Int(rng.chance(0.1))))
  }

  with_tool(() => {
    expect run_on(file, "-o out --gaps gaps", a_and_double())
      == refusal(1, "in: line {first_line}: {stray_advice}")
    expect read_file("out") is none and read_file("gaps") is none
  })
}

test "a header isn't a moment, so its lines may look like rows" with scenarios {
  header = "t,a,b,\"note\nwho,what,when,why\"\n"
  with_tool(() => {
    expect run_on(header + "1,5,8,\n" + header + "2,6,8,\n", "-q", a_and_double())
      == CommandResult { stdout: "time,value,source\n1,5,a\n2,6,a\n" }
  })
}
