// Adding a night's rows with --append.
import json
import random
import server/scenarios {
  CommandResult, check_all_or_nothing, check_concurrent, read_file, read_file_bytes, run_command,
  write_file,
}
import ../drawn
import ../main { demo_readings, fills_header, refusal, run_on, with_tool }
import ../setups { a_and_b, a_and_double, mast, roof_with }
import ./nights {
  all_files, append_all, fills_file, gaps_file, make_links, outputs, tuesday, write_monday,
  year_file,
}

const night = "t,a,b\n1,5.0,8\n2,,10\n3,10,100\n"

test "a night's rows go at the end of each file, after a line break if that's missing"
    with scenarios {
  last_break = each("\n", "")
  with_tool(() => {
    for saved in all_files {
      write_file(saved.file, saved.header + saved.monday.trim_suffix("\n") + last_break)
    }

    expect run_on(tuesday, append_all) == CommandResult {
      stderr: """
        roof: 2 values kept
        mast: 1 value supplied; offset 0.5, learned from 2 moments
        1 of 4 moments still missing, in 1 gap

        """,
    }

    for saved in all_files {
      expect read_file(saved.file) == saved.header + saved.monday + saved.tuesday
    }
  })
}

test "a file with no rows yet gets one header, and the same readings are added twice"
    with scenarios {
  had = each("no file", "nothing", "a header", "a header with no line break")
  with_tool(() => {
    for saved in all_files {
      if had == "nothing" { write_file(saved.file, "") }
      if had == "a header" { write_file(saved.file, saved.header) }
      if had == "a header with no line break" { write_file(saved.file, saved.header.trim()) }
    }

    for runs in 1..=2 {
      expect run_on(tuesday, "{append_all} -q") == CommandResult {}
      for saved in all_files {
        expect read_file(saved.file) == saved.header + saved.tuesday.repeat(runs)
      }
    }
  })
}

// The earlier rows may be any bytes, and may end at or near the end of a chunk of the copy.
test "a file keeps its bytes, and gains just the rows of a run without --append" (
  seed: u64,
  moments: u8,
  ending: List<u8>,
) with scenarios {
  var rng = random.new(seed)
  usual = drawn.any_setup(edit rng)
  setup = drawn.with_any_windows(edit rng, usual)
  readings = drawn.any_file(edit rng, setup, drawn.any_rows(edit rng, setup, moments), 1)
  earlier = all_files.map(saved => {
    padding = if rng.chance(0.5) { 0 } else { 256 * 1024 - saved.header.size - rng.below(4) }
    concat([saved.header, "x".repeat(padding), ending])
  })

  with_tool(() => {
    alone = run_on(readings, append_all.replace("--append", ""), setup)
    rows = outputs().map(text => text.map(whole => copy (whole.cut('\n').1 else "")))
    for index, saved in all_files { write_file(saved.file, earlier[index]) }
    expect run_command("sensors in {append_all}") == alone
    for index, saved in all_files {
      had = earlier[index]
      expect read_file_bytes(saved.file) == match rows[index] {
        some(added) => concat([had, if had.last() == '\n' { "" } else { "\n" }, added])
        none => had
      }
    }
  })
}

test "a stream gets its headers, even with --append" with scenarios {
  (series, gaps, fills) = (year_file, gaps_file, fills_file)
  with_tool(() => {
    expect run_on(tuesday, "--append -o new.csv --gaps /dev/stdout -q")
      == CommandResult { stdout: gaps.header + gaps.tuesday }
    expect read_file("new.csv") == series.header + series.tuesday
    expect run_on(tuesday, "--append -o new.csv --gaps /dev/stdout --fills /dev/stdout -q")
      == CommandResult { stdout: gaps.header + gaps.tuesday + fills.header + fills.tuesday }
  })
}

test "README.md's way to finish a night adds just the record" with scenarios {
  with_tool(() => {
    write_monday()
    expect run_on(tuesday, "-q --append -o /dev/null --gaps /dev/null --fills fills.csv")
      == CommandResult {}
    expect read_file("fills.csv") == fills_header + fills_file.monday + fills_file.tuesday
    expect run_on(
      night,
      "-q --append -o /dev/null --gaps /dev/null --fills /dev/stdout",
      a_and_double(),
    ) == CommandResult { stdout: fills_header + "2,2,1,b,1,1,,\n" }
  })
}

test "--append needs -o" with scenarios {
  with_tool(() => {
    found = run_on(tuesday, "--append --gaps gaps.csv")
    expect found.exit_code == 2
      and found.stdout == ""
      and found.stderr.contains("--append needs -o")
    expect read_file("gaps.csv") is none
  })
}

test "a first line that isn't the exact header is refused before any output is written"
    with scenarios {
  (wrong, others_exist) = (each(all_files), each(true, false))
  line = wrong.header.trim()
  contents = each(
    "\n",
    "\n{line}\n",
    "{line}\r\n",
    "{line},note\n",
    "{line} ",
    "\u{feff}{line}\n",
    "{line[..line.size - 1]}",
    "{line[..line.size - 1]}\n",
    "{if wrong == gaps_file { fills_header } else { gaps_file.header }}",
    "{wrong.monday}",
  )
  with_tool(() => {
    if others_exist { write_monday() }
    write_file(wrong.file, contents)
    before = outputs()
    expect run_on(tuesday, append_all)
      == refusal(2, "can't add to {wrong.file}, since its first line isn't exactly {line}")
    expect outputs() == before
  })
}

test "a file whose lines end in CR LF is refused, and keeps its rows" with scenarios {
  had = "time,value,source\r\nold,1,a\r\n"
  with_tool(() => {
    write_file("year.csv", had)
    expect run_on("t,a,b\n1,5.0,4\n2,,7\n3,,\n", "-q --append -o year.csv", a_and_b(-50.0, 50.0))
      == refusal(2, "can't add to year.csv, since its first line isn't exactly time,value,source")
    expect read_file("year.csv") == had
  })
}

test "nothing is added to an input, or for readings that are refused" with scenarios {
  with_tool(() => {
    write_monday()
    before = outputs()
    expect run_command("sensors year.csv --append -o ./year.csv")
      == refusal(2, "writing ./year.csv would overwrite year.csv")
    expect run_on(tuesday + "tue5,1\n", append_all).exit_code == 1
    expect outputs() == before
  })
}

test "a slip in a list's name is refused before the night is added" with scenarios {
  (lists, message) = each(
    ("--gaps nodir/gaps.csv", "can't add to nodir/gaps.csv, since there's no folder nodir/"),
    ("--gaps new.csv --fills ./new.csv", "writing ./new.csv would overwrite new.csv"),
  )
  with_tool(() => {
    write_file("year.csv", "time,value,source\nold,1,a\n")
    found = run_on(night, "-q --append -o year.csv {lists}", a_and_double())
    expect read_file("year.csv") == "time,value,source\nold,1,a\n" and read_file("new.csv") is none
    expect found == refusal(2, message)
  })
}

// Ways to name an output, each with the file that it leads to, or none if that has no folder.
table Spelling    | text: Str      | file: Str? {
  bare            | "new"          | "new"
  dotted          | "./new"        | "new"
  absolute        | "/here/new"    | "new"
  down_and_up     | "sub/../new"   | "new"
  link            | "link"         | "new"
  two_links       | "sub/link"     | "new"
  below           | "sub/new"      | "sub/new"
  linked_folder   | "shortcut/new" | "sub/new"
  second          | "second"       | "second"
  third           | "sub//third"   | "sub/third"
  no_folder       | "nodir/new"    | none
  past_no_folder  | "nodir/../new" | none
  file_for_folder | "in/new"       | none
  just_a_folder   | "nodir/"       | none
  link_to_nowhere | "lost"         | none
}

fn all_on_disk() -> Map<Text, List<u8>> { scenarios.main_host().edit_disk(disk => copy disk.files) }

test "however the outputs are named, each gets its rows, or a slip is named and nothing changes" (
  names: [Spelling; 3],
  are_there: [Bool; 3],
) with scenarios {
  files = names.filter_map(spelling => spelling.file)
  slips = names.filter(
    spelling => spelling.file is none or files.count(file => file == spelling.file) > 1
  )
  with_tool(() => {
    make_links()
    write_file("sensors", json.encode(roof_with([mast])))
    write_file("in", tuesday)
    for index, saved in all_files {
      if are_there[index] and names[index].file is some(file) {
        write_file(file, saved.header + saved.monday)
      }
    }

    before = all_on_disk()
    found = run_command(
      "sensors in -q --append -o {names[0].text} --gaps {names[1].text} --fills {names[2].text}"
    )
    if slips.is_empty() {
      expect found == CommandResult {}
      for index, saved in all_files {
        expect read_file(files[index])
          == saved.header + (if are_there[index] { saved.monday } else { "" }) + saved.tuesday
      }
    } else {
      expect all_on_disk() == before
      expect found.exit_code == 2 and slips.any(slip => found.stderr.contains(slip.text))
    }
  })
}

test "two names that only the disk can tell to be one are noticed, and aren't called a refusal"
    with scenarios {
  with_tool(() => {
    scenarios.main_host().edit_disk(disk => { disk.ignores_case = true })
    expect run_on(tuesday, "--append -o new --gaps NEW")
      == refusal(3, "writing NEW would overwrite new")
    expect read_file("new") == year_file.header + year_file.tuesday
  })
}

const one_file_options = [
  "-o year.csv",
  "-o /dev/null --gaps gaps.csv",
  "-o /dev/null --fills fills.csv",
]

test "whatever fails, a file gets all of the rows or none" with scenarios {
  set_time_limit(120s)
  target = each(one_file_options)
  with_tool(() => {
    write_monday()
    check_all_or_nothing("sensors in --append {target}")
  })
}

test "a new file that can't be saved isn't left empty, and an old one stays" with scenarios {
  had: Text? = each(none, "", year_file.header + year_file.monday)
  name = each("new", "sub/link")
  with_tool(() => {
    make_links()
    if had is some(contents) { write_file("new", contents) }
    write_file("in", demo_readings + "07:30,14.0,58.1,\n".repeat(5000))
    scenarios.main_host().edit_disk(disk => { disk.free_bytes = 20_000 })
    expect run_command("sensors in --append -o {name}").exit_code == 3
    expect read_file("new") == had
  })
}

test "two runs that add to one file take turns, even if it's new" with scenarios {
  (target, is_new) = (each(one_file_options), each(false, true))
  with_tool(() => {
    if not is_new { write_monday() }
    write_file("later", demo_readings.replace("06:", "16:"))
    check_concurrent("sensors in --append {target}", "sensors later --append {target}")
  })
}
