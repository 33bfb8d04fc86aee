// Empty rows and repeated headers, as in files that a spreadsheet saved or that were joined.
import server/scenarios { CommandResult, read_file }
import ../main { refusal, run_on, with_tool }
import ../sensors { Setup }
import ../setups { mast, roof_with }

test "a spreadsheet's empty rows aren't moments, but other rows with no time are" with scenarios {
  readings = "time,roof,mast,note\n,,,\na,5,42,\n , ,\"\",\n,7,46,\n,,,visit\nb,,,\n,,,\n"
  with_tool(() => {
    expect run_on(readings) == CommandResult {
      stdout: "time,value,source\na,5,roof\n,7,roof\n,,gap\nb,,gap\n",
      stderr: """
        roof: 2 values kept
        mast: 0 values supplied; offset 0, learned from 2 moments
        2 of 4 moments still missing, in 1 gap

        """,
    }
  })
}

test "an empty row is skipped above the header too, but only if it has the right count of cells"
    with scenarios {
  with_tool(() => {
    expect run_on(",,\n\n\"\", ,\ntime,roof,mast\na,5,42\n", "-q")
      == CommandResult { stdout: "time,value,source\na,5,roof\n" }
    expect run_on(each(",\ntime,roof,mast\n", ",,\n,\ntime,roof,mast\n", ",,\n"))
      == refusal(1, "in: the header has no column time")
    expect run_on(",,\ntime,roof,mast\n,,\n,\n")
      == refusal(1, "in: line 4: a row has a different number of cells than the header")
  })
}

test "a repeated header isn't a moment, and doesn't split a gap" with scenarios {
  readings = "\u{feff}time,roof,mast\njan-30,5,41\njan-31,,\n"
    + "\u{feff}time, roof ,\"mast\"\nfeb-01,,\nfeb-02,,43\n"
  with_tool(() => {
    expect run_on(readings, "--decimals 1 --gaps gaps") == CommandResult {
      stdout: "time,value,source\njan-30,5,roof\njan-31,,gap\nfeb-01,,gap\nfeb-02,6.0,mast\n",
      stderr: """
        roof: 1 value kept
        mast: 1 value supplied; offset 0.5, learned from 1 moment
        2 of 4 moments still missing, in 1 gap

        """,
    }

    expect read_file("gaps") == "first_time,last_time,moments\njan-31,feb-01,2\n"
  })
}

test "a header with other columns is refused, and skipped rows count in its line" with scenarios {
  readings =
    "time,roof,mast\njan,5,42\n,,\ntime,roof,mast\ntime,mast,roof\nfeb,44,6\nfeb-2,\"6,5\",7\n"
  with_tool(() => {
    expect run_on(readings)
      == refusal(1, "in: line 5: the headers differ: this one isn't the same as the first")
  })
}

test "if the time column has no name, a row with no time is a header or is empty" with scenarios {
  setup = Setup { ..roof_with([mast]), time_column: "" }
  with_tool(() => {
    expect run_on(",roof,mast\na,5,42\n,,\n\"\",roof,mast\nb,,44\n", "-q", setup)
      == CommandResult { stdout: "time,value,source\na,5,roof\nb,6,mast\n" }
    expect run_on(",roof,mast\na,5,42\n,6,44\n", "", setup)
      == refusal(1, "in: line 3: the headers differ: this one isn't the same as the first")
  })
}

test "files that start with a byte-order mark and a quoted name can be joined" with scenarios {
  january = "\u{feff}\"time\",\"roof\",\"mast\"\r\n\"jan\",\"5\",\"42\"\r\n"
  with_tool(() => {
    expect run_on(january + january.replace("jan", "feb"), "-q")
      == CommandResult { stdout: "time,value,source\njan,5,roof\nfeb,5,roof\n" }
    expect run_on(january + "\u{feff}\"time\",\"mast\",\"roof\"\r\n")
      == refusal(1, "in: line 3: the headers differ: this one isn't the same as the first")
  })
}

test "a byte-order mark before a quote is only ignored in a header" with scenarios {
  with_tool(() => {
    expect run_on("time,roof,mast\na,5,42\n\u{feff}{each(`"b",6,44`, `"",,`)}\n")
      == refusal(1, "in: line 3: an unquoted cell contains a quote")
    expect run_on("time,roof,mast\n\"a\n\u{feff}\",5,42\n\u{feff}\"time\",roof,mast\n", "-q")
      == CommandResult { stdout: "time,value,source\n\"a\n\u{feff}\",5,roof\n" }
  })
}

test "a header that isn't valid CSV, or has too many cells, is refused like any row"
    with scenarios {
  with_tool(() => {
    expect run_on("time,roof,mast\na,5,42\ntime,roof,mast,shed\n")
      == refusal(1, "in: line 3: a row has a different number of cells than the header")
    expect run_on("time,roof,mast\na,5,42\n{each(" ", "\u{feff} ")}\"time\",roof,mast\n")
      == refusal(1, "in: line 3: an unquoted cell contains a quote")
  })
}
