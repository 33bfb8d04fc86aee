// Runs the real main on a simulated machine, for the tests in command/, which has a file for each
// subject.
import file_details
import json
import random
import system { Disk, Fs }
import unix { FileControl, FileInfo }
import server/scenarios {
  CommandResult, check_all_or_nothing, check_concurrent, read_file, read_file_bytes, run_command,
  start_command, write_file,
}
import ./drawn
import ./sensors { Backup, Setup }
import ./setups { a_and_double, mast, roof_with, shed }

pub const demo_sensors: Str = embed "../demo/sensors.json"
pub const demo_readings: Str = embed "../demo/readings.csv"

pub const demo_merged = """
  time,value,source
  06:00,10.0,roof
  06:10,10.5,roof
  06:20,11.00,mast
  06:30,11.50,shed
  06:40,12.00,mast
  06:50,,gap
  07:00,,gap
  07:10,13.5,roof
  07:20,14.0,roof

  """

pub const demo_summary = """
  roof: 4 values kept
  mast: 2 values supplied; offset -0.5, learned from 4 moments
  shed: 1 value supplied; offset 1.15, learned from 3 moments
  2 of 9 moments still missing, in 1 gap

  """

pub const fills_header =
  "first_time,last_time,moments,source,first_offset,last_offset,before,after\n"

pub fn with_tool(scene: fn()) {
  scenarios.run(
    main,
    autostart: false,
    files: [("sensors", demo_sensors), ("in", demo_readings)],
    scene,
  )
}

pub fn refusal(exit_code: u8, message: Str) -> CommandResult {
  CommandResult { exit_code, stderr: "fill-gaps: {message}\n" }
}

pub fn run_on(readings: Str, options: Str = "", setup: Setup = roof_with([mast])) -> CommandResult {
  write_file("sensors", json.encode(setup))
  write_file("in", readings)
  run_command("sensors in {options}")
}

test "the demo" with scenarios {
  with_tool(() => {
    expect run_command("sensors in --decimals 2")
      == CommandResult { stdout: demo_merged, stderr: demo_summary }
    expect run_command("sensors in --decimals 2 -o out --gaps gaps -q") == CommandResult {}
    expect read_file("gaps") == "first_time,last_time,moments\n06:50,07:00,2\n"
    expect read_file("out") == demo_merged
  })
}

test "an input is never overwritten" with scenarios {
  with_tool(() => {
    expect run_command("sensors in -o ./in") == refusal(2, "writing ./in would overwrite in")
    expect run_command("sensors in -o sensors")
      == refusal(2, "writing sensors would overwrite sensors")
    expect run_command("sensors in --gaps in") == refusal(2, "writing in would overwrite in")
    expect run_command("sensors in --gaps sensors")
      == refusal(2, "writing sensors would overwrite sensors")
    expect read_file("in") == demo_readings and read_file("sensors") == demo_sensors
  })
}

test "the gaps never overwrite the merged series" with scenarios {
  with_tool(() => {
    expect run_command("sensors in --decimals 2 -o out --gaps ./out")
      == refusal(2, "writing ./out would overwrite out")
    expect read_file("out") == demo_merged
  })
}

test "output that can't be written is reported" with scenarios {
  with_tool(() => {
    expect run_command("sensors in -o no/out")
      == refusal(3, `the merged series wasn't written: "no/out": no such file or folder`)
    expect run_command("sensors in -o out --gaps no/gaps")
      == refusal(3, `the gaps weren't written: "no/gaps": no such file or folder`)
  })
}

test "whatever fails, the output file is the old one or the new one" with scenarios {
  with_tool(() => {
    write_file("out", "old")
    check_all_or_nothing("sensors in -o out")
  })
}

test "whatever fails, the list of gaps is the old one or the new one" with scenarios {
  with_tool(() => {
    write_file("gaps", "old")
    check_all_or_nothing("sensors in --gaps gaps")
  })
}

test "two runs with one output act as if one ran after the other" with scenarios {
  with_tool(() => check_concurrent("sensors in -o out", "sensors in -o out --decimals 1"))
}

test "a reader that goes away ends the tool with 141" with scenarios {
  with_tool(() => {
    process = start_command("sensors in")
    process.close_output()
    expect process.wait_for_exit(1m) == 141
  })
}

test "the record never overwrites an input" with scenarios {
  name = each("in", "sensors")
  with_tool(() => {
    expect run_command("sensors in --fills ./{name}")
      == refusal(2, "writing ./{name} would overwrite {name}")
    expect read_file("in") == demo_readings and read_file("sensors") == demo_sensors
  })
}

test "the record never overwrites another output, whether that's new or not" with scenarios {
  (option, saved) =
    each(("-o", demo_merged), ("--gaps", "first_time,last_time,moments\n06:50,07:00,2\n"))
  with_tool(() => {
    command = "sensors in --decimals 2 {option} other --fills ./other"
    refused = refusal(2, "writing ./other would overwrite other")
    expect CommandResult { ..run_command(command), stdout: "" } == refused
    expect read_file("other") == saved

    write_file("other", "old")
    expect run_command(command) == refused and read_file("other") == "old"
  })
}

test "the record is saved last, and its loss is reported" with scenarios {
  with_tool(() => {
    expect run_command("sensors in -o out --gaps no/gaps --fills fills").exit_code == 3
    expect read_file("fills") is none
    expect run_command("sensors in -o out --gaps gaps --fills no/fills")
      == refusal(3, `the record of fills wasn't written: "no/fills": no such file or folder`)
    expect read_file("out") is not none and read_file("gaps") is not none
  })
}

test "whatever fails, the record is the old one or the new one" with scenarios {
  with_tool(() => {
    write_file("fills", "old")
    check_all_or_nothing("sensors in --fills fills")
  })
}

test "both lists can follow the series on one stream" with scenarios {
  readings = "time,roof,mast,shed\na,10,52,11\nb,10,0,11\nc,,52,11\nd,,52,11\ne,,ERR,13\nf,,,\n"
    + "g,,54,11\nh,,54,\ni,15,54,18\n"
  setup = roof_with([Backup { ..mast, window: 1.0 }, shed])
  with_tool(() => {
    expect run_on(readings, "--fills /dev/stdout --gaps /dev/stdout -q", setup) == CommandResult {
      stdout: """
        time,value,source
        a,10,roof
        b,10,roof
        c,11,mast
        d,11.5,mast
        e,12,shed
        f,,gap
        g,14,mast
        h,14.5,mast
        i,15,roof
        first_time,last_time,moments
        f,f,1
        {fills_header}c,d,2,mast,1,1.5,0,4
        e,e,1,shed,-1,-1,,
        g,h,2,mast,3,3.5,0,4

        """,
    }
  })
}

const tuesday = "time,roof,mast\ntue1,10.50,52\ntue2,,54\ntue3,,\ntue4,13.5,58\n"
const append_all = "--append -o year.csv --gaps gaps.csv --fills fills.csv"

// Each file, with its header and two nights' rows.
data Output { file: Str, header: Str, monday: Str, tuesday: Str }

const year_file = Output {
  file: "year.csv",
  header: "time,value,source\n",
  monday: "mon1,9.00,roof\nmon2,8.25,mast\nmon3,,gap\n",
  tuesday: "tue1,10.50,roof\ntue2,11.5,mast\ntue3,,gap\ntue4,13.5,roof\n",
}

const gaps_file = Output {
  file: "gaps.csv",
  header: "first_time,last_time,moments\n",
  monday: "mon3,mon3,1\n",
  tuesday: "tue3,tue3,1\n",
}

const fills_file = Output {
  file: "fills.csv",
  header: fills_header,
  monday: "mon2,mon2,1,mast,-0.25,-0.25,,\n",
  tuesday: "tue2,tue2,1,mast,0.5,0.5,,\n",
}

const all_files = [year_file, gaps_file, fills_file]

fn write_monday() {
  for saved in all_files { write_file(saved.file, saved.header + saved.monday) }
}

fn outputs() -> List<Text?> { all_files.map(saved => read_file(saved.file)) }

test "a night's rows go at the end of each file, after a line break if that's missing"
    with scenarios {
  last_break = each("\n", "")
  with_tool(() => {
    for saved in all_files {
      write_file(saved.file, saved.header + saved.monday.trim_suffix("\n") + last_break)
    }

    expect run_on(tuesday, append_all) == CommandResult {
      stderr: """
        roof: 2 values kept
        mast: 1 value supplied; offset 0.5, learned from 2 moments
        1 of 4 moments still missing, in 1 gap

        """,
    }

    for saved in all_files {
      expect read_file(saved.file) == saved.header + saved.monday + saved.tuesday
    }
  })
}

test "a file with no rows yet gets one header, and the same readings are added twice"
    with scenarios {
  had = each("no file", "nothing", "a header", "a header with no line break")
  with_tool(() => {
    for saved in all_files {
      if had == "nothing" { write_file(saved.file, "") }
      if had == "a header" { write_file(saved.file, saved.header) }
      if had == "a header with no line break" { write_file(saved.file, saved.header.trim()) }
    }

    for runs in 1..=2 {
      expect run_on(tuesday, "{append_all} -q") == CommandResult {}
      for saved in all_files {
        expect read_file(saved.file) == saved.header + saved.tuesday.repeat(runs)
      }
    }
  })
}

test "a first line that isn't the exact header is refused before any output is written"
    with scenarios {
  (wrong, others_exist) = (each(all_files), each(true, false))
  line = wrong.header.trim()
  contents = each(
    "\n",
    "\n{line}\n",
    "{line}\r\n",
    "{line},note\n",
    "{line} ",
    "\u{feff}{line}\n",
    "{line[..line.size - 1]}",
    "{line[..line.size - 1]}\n",
    "{if wrong == gaps_file { fills_header } else { gaps_file.header }}",
    "{wrong.monday}",
  )
  with_tool(() => {
    if others_exist { write_monday() }
    write_file(wrong.file, contents)
    before = outputs()
    expect run_on(tuesday, append_all)
      == refusal(2, "can't add to {wrong.file}, since its first line isn't exactly {line}")
    expect outputs() == before
  })
}

test "--append needs -o" with scenarios {
  with_tool(() => {
    found = run_on(tuesday, "--append --gaps gaps.csv")
    expect found.exit_code == 2
      and found.stdout == ""
      and found.stderr.contains("--append needs -o")
    expect read_file("gaps.csv") is none
  })
}

test "a stream gets its headers, even with --append" with scenarios {
  (series, gaps, fills) = (year_file, gaps_file, fills_file)
  with_tool(() => {
    expect run_on(tuesday, "--append -o new.csv --gaps /dev/stdout -q")
      == CommandResult { stdout: gaps.header + gaps.tuesday }
    expect read_file("new.csv") == series.header + series.tuesday
    expect run_on(tuesday, "--append -o new.csv --gaps /dev/stdout --fills /dev/stdout -q")
      == CommandResult { stdout: gaps.header + gaps.tuesday + fills.header + fills.tuesday }
  })
}

test "nothing is added to an input, or for readings that are refused" with scenarios {
  with_tool(() => {
    write_monday()
    before = outputs()
    expect run_command("sensors year.csv --append -o ./year.csv")
      == refusal(2, "writing ./year.csv would overwrite year.csv")
    expect run_on(tuesday + "tue5,1\n", append_all).exit_code == 1
    expect outputs() == before
  })
}

const one_file_options = [
  "-o year.csv",
  "-o /dev/null --gaps gaps.csv",
  "-o /dev/null --fills fills.csv",
]

test "whatever fails, a file gets all of the rows or none" with scenarios {
  set_time_limit(120s)
  target = each(one_file_options)
  with_tool(() => {
    write_monday()
    check_all_or_nothing("sensors in --append {target}")
  })
}

// The earlier rows may be any bytes, and may end at or near the end of a chunk of the copy.
test "a file keeps its bytes, and gains just the rows of a run without --append" (
  seed: u64,
  moments: u8,
  ending: List<u8>,
) with scenarios {
  var rng = random.new(seed)
  usual = drawn.any_setup(edit rng)
  setup = drawn.with_any_windows(edit rng, usual)
  readings = drawn.any_file(edit rng, setup, drawn.any_rows(edit rng, setup, moments), 1)
  earlier = all_files.map(saved => {
    padding = if rng.chance(0.5) { 0 } else { 256 * 1024 - saved.header.size - rng.below(4) }
    concat([saved.header, "x".repeat(padding), ending])
  })

  with_tool(() => {
    alone = run_on(readings, append_all.replace("--append", ""), setup)
    rows = outputs().map(text => text.map(whole => copy (whole.cut('\n').1 else "")))
    for index, saved in all_files { write_file(saved.file, earlier[index]) }
    expect run_command("sensors in {append_all}") == alone
    for index, saved in all_files {
      had = earlier[index]
      expect read_file_bytes(saved.file) == match rows[index] {
        some(added) => concat([had, if had.last() == '\n' { "" } else { "\n" }, added])
        none => had
      }
    }
  })
}

test "two runs that add to one file take turns, even if it's new" with scenarios {
  (target, is_new) = (each(one_file_options), each(false, true))
  with_tool(() => {
    if not is_new { write_monday() }
    write_file("later", demo_readings.replace("06:", "16:"))
    check_concurrent("sensors in --append {target}", "sensors later --append {target}")
  })
}

test "a new file that can't be saved isn't left empty, and an old one stays" with scenarios {
  had: Text? = each(none, "", year_file.header + year_file.monday)
  name = each("new", "sub/link")
  with_tool(() => {
    make_links()
    if had is some(contents) { write_file("new", contents) }
    write_file("in", demo_readings + "07:30,14.0,58.1,\n".repeat(5000))
    scenarios.main_host().edit_disk(disk => { disk.free_bytes = 20_000 })
    expect run_command("sensors in --append -o {name}").exit_code == 3
    expect read_file("new") == had
  })
}

const night = "t,a,b\n1,5.0,8\n2,,10\n3,10,100\n"

test "a slip in a list's name is refused before the night is added" with scenarios {
  (lists, message) = each(
    ("--gaps nodir/gaps.csv", "can't add to nodir/gaps.csv, since there's no folder nodir/"),
    ("--gaps new.csv --fills ./new.csv", "writing ./new.csv would overwrite new.csv"),
  )
  with_tool(() => {
    write_file("year.csv", "time,value,source\nold,1,a\n")
    found = run_on(night, "-q --append -o year.csv {lists}", a_and_double())
    expect read_file("year.csv") == "time,value,source\nold,1,a\n" and read_file("new.csv") is none
    expect found == refusal(2, message)
  })
}

// Ways to name an output, each with the file that it leads to, or none if that has no folder.
table Spelling    | text: Str      | file: Str? {
  bare            | "new"          | "new"
  dotted          | "./new"        | "new"
  absolute        | "/here/new"    | "new"
  down_and_up     | "sub/../new"   | "new"
  link            | "link"         | "new"
  two_links       | "sub/link"     | "new"
  below           | "sub/new"      | "sub/new"
  linked_folder   | "shortcut/new" | "sub/new"
  second          | "second"       | "second"
  third           | "sub//third"   | "sub/third"
  no_folder       | "nodir/new"    | none
  past_no_folder  | "nodir/../new" | none
  file_for_folder | "in/new"       | none
  just_a_folder   | "nodir/"       | none
  link_to_nowhere | "lost"         | none
}

fn make_links() {
  scenarios.main_host().edit_disk(disk => {
    disk.write_file("sub/other", "")
    with Fs, Disk, FileInfo, FileControl = edit disk {
      file_details.make_symlink("new", "link")
      file_details.make_symlink("../link", "sub/link")
      file_details.make_symlink("sub", "shortcut")
      file_details.make_symlink("nodir/new", "lost")
      file_details.make_symlink("/dev/null", "none")
    }
  })
}

fn all_on_disk() -> Map<Text, List<u8>> { scenarios.main_host().edit_disk(disk => copy disk.files) }

test "however the outputs are named, each gets its rows, or a slip is named and nothing changes" (
  names: [Spelling; 3],
  are_there: [Bool; 3],
) with scenarios {
  files = names.filter_map(spelling => spelling.file)
  slips = names.filter(
    spelling => spelling.file is none or files.count(file => file == spelling.file) > 1
  )
  with_tool(() => {
    make_links()
    write_file("sensors", json.encode(roof_with([mast])))
    write_file("in", tuesday)
    for index, saved in all_files {
      if are_there[index] and names[index].file is some(file) {
        write_file(file, saved.header + saved.monday)
      }
    }

    before = all_on_disk()
    found = run_command(
      "sensors in -q --append -o {names[0].text} --gaps {names[1].text} --fills {names[2].text}"
    )
    if slips.is_empty() {
      expect found == CommandResult {}
      for index, saved in all_files {
        expect read_file(files[index])
          == saved.header + (if are_there[index] { saved.monday } else { "" }) + saved.tuesday
      }
    } else {
      expect all_on_disk() == before
      expect found.exit_code == 2 and slips.any(slip => found.stderr.contains(slip.text))
    }
  })
}

test "two names that only the disk can tell to be one are noticed, and aren't called a refusal"
    with scenarios {
  with_tool(() => {
    scenarios.main_host().edit_disk(disk => { disk.ignores_case = true })
    expect run_on(tuesday, "--append -o new --gaps NEW")
      == refusal(3, "writing NEW would overwrite new")
    expect read_file("new") == year_file.header + year_file.tuesday
  })
}

test "README.md's way to finish a night adds just the record" with scenarios {
  with_tool(() => {
    write_monday()
    expect run_on(tuesday, "-q --append -o /dev/null --gaps /dev/null --fills fills.csv")
      == CommandResult {}
    expect read_file("fills.csv") == fills_header + fills_file.monday + fills_file.tuesday
    expect run_on(
      night,
      "-q --append -o /dev/null --gaps /dev/null --fills /dev/stdout",
      a_and_double(),
    ) == CommandResult { stdout: fills_header + "2,2,1,b,1,1,,\n" }
  })
}

test "any outputs may go to /dev/null, and the rest of the run is the same" with scenarios {
  (mode, null) = (each("", "--append"), each("/dev/null", "/dev/../dev/null", "none"))
  are_dropped = [each(true, false), each(true, false), each(true, false)]
  names =
    List.filled_by(3, index => copy if are_dropped[index] { null } else { all_files[index].file })
  with_tool(() => {
    make_links()
    write_monday()
    before = outputs()
    usual = run_on(tuesday, "{mode} -o year.csv --gaps gaps.csv --fills fills.csv")
    after = outputs()

    write_monday()
    expect run_command("sensors in {mode} -o {names[0]} --gaps {names[1]} --fills {names[2]}")
      == usual
    expect usual.exit_code == 0 and usual.stderr.contains("1 of 4 moments still missing, in 1 gap")
    for index, found in outputs() {
      expect found == if are_dropped[index] { before[index] } else { after[index] }
    }
  })
}
