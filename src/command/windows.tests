// Offsets that follow drift, and the record of fills that shows them.
import server/scenarios { CommandResult, read_file }
import ../main { fills_header, refusal, run_on, with_tool }
import ../offsets
import ../sensors { Backup }
import ../setups { a_and_b, mast, roof_with, shed }

const one_outage = "time,roof,mast\na,10,34\nb,10,50\nc,10.50,50\nd,11,53\ne,,52\nf,-9999,54\n"
  + "g,85,56\nh,15,56\ni,15,48\nj,15,57\nk,15,72\n"

const one_outage_merged = "time,value,source\na,10,roof\nb,10,roof\nc,10.50,roof\nd,11,roof\n"
  + "e,11.5,mast\nf,13,mast\ng,14.5,mast\nh,15,roof\ni,15,roof\nj,15,roof\nk,15,roof\n"

test "an outage is corrected by the readings around it" with scenarios {
  with_tool(() => {
    expect run_on(one_outage, "--fills /dev/stdout", roof_with([Backup { ..mast, window: 3.0 }]))
      == CommandResult {
        stdout: one_outage_merged + fills_header + "e,g,3,mast,1.5,2.5,1,3\n",
        stderr: """
          roof: 8 values kept
          mast: 3 values supplied; offset 2, learned from 8 moments; local offsets 1.5 to 2.5
          0 of 11 moments still missing, in 0 gaps

          """,
      }
  })
}

test "a window reaches across other outages, and one side will do" with scenarios {
  readings = "time,roof,shed\na,,10\nb,11,10\nc,,10\nd,12,10\ne,14,10\nf,,10\ng,18,10\nh,,10\n"
  with_tool(() => {
    expect run_on(readings, "--fills /dev/stdout -q", roof_with([Backup { ..shed, window: 2.0 }]))
      == CommandResult {
        stdout: """
          time,value,source
          a,11.5,shed
          b,11,roof
          c,12,shed
          d,12,roof
          e,14,roof
          f,15.5,shed
          g,18,roof
          h,16,shed
          {fills_header}a,a,1,shed,1.5,1.5,,1.5
          c,c,1,shed,2,2,1,3
          f,f,1,shed,5.5,5.5,3,8
          h,h,1,shed,6,6,6,

          """,
      }
  })
}

test "skipped rows have no position, and the record isn't rounded" with scenarios {
  readings = "time,roof,shed\njan-29,5.25,5\njan-30,,6\n,,\ntime,roof,shed\njan-31,,7\nfeb-01,,8\n"
    + ",,\nfeb-02,8.50,9\n"
  with_tool(() => {
    found = run_on(readings, "--decimals 1 --fills /dev/stdout", roof_with([
      Backup { ..shed, window: 100000.0 },
    ]))
    expect found.exit_code == 0 and found.stderr.contains("; local offsets -0.3125 to 0.0625\n")
    expect found.stdout == """
      time,value,source
      jan-29,5.25,roof
      jan-30,6.1,shed
      jan-31,6.9,shed
      feb-01,7.7,shed
      feb-02,8.50,roof
      {fills_header}jan-30,feb-01,3,shed,0.0625,-0.3125,0.25,-0.5

      """
  })
}

test "a window with no shared moment needs a fallback, which isn't a local offset" with scenarios {
  readings = "time,roof,shed\na,10,\nb,,12\nc,,13\n"
  with_tool(() => {
    expect run_on(readings, "", roof_with([Backup { ..shed, window: 5.0 }]))
      == refusal(1, "{offsets.NoOverlap { column: "shed" }}")
    setup = roof_with([Backup { ..shed, window: 5.0, fallback_offset: -1.5 }])
    expect run_on(readings, "--fills /dev/stdout", setup) == CommandResult {
      stdout: "time,value,source\na,10,roof\nb,10.5,shed\nc,11.5,shed\n{fills_header}b,c,2,shed,-1.5,-1.5,,\n",
      stderr: """
        roof: 1 value kept
        shed: 2 values supplied; offset -1.5, its fallback, since none could be learned
        0 of 3 moments still missing, in 0 gaps

        """,
    }
  })
}

test "a window of 0 is refused" with scenarios {
  with_tool(() => {
    expect run_on("time,roof,shed\na,10,9\nb,,12\n", "", roof_with([
      Backup { ..shed, window: 0.0 },
    ])) == refusal(1, "sensors: column shed: its window isn't a whole number from 1 to 100,000")
  })
}

test "local offsets stay finite between the widest differences that are allowed" with scenarios {
  var setup = a_and_b(-4.4e307, 4.4e307)
  setup.backups[0].window = 1.0
  with_tool(() => {
    expect run_on("t,a,b\n1,4.4e307,-4.4e307\n2,,5\n3,-4.4e307,4.4e307\n", "", setup).stdout
      == "time,value,source\n1,4.4e307,a\n2,5,b\n3,-4.4e307,a\n"
  })
}

test "the record quotes times and names as the series does" with scenarios {
  readings = "time,roof,\"shed, N\"\na,10,9\n\"May 1, 6:00\",,12\n\"b\",,12\n"
  with_tool(() => {
    _ = run_on(readings, "--fills fills", roof_with([Backup { ..shed, column: "shed, N" }]))
    expect read_file("fills") == fills_header + "\"May 1, 6:00\",b,2,\"shed, N\",1,1,,\n"
  })
}
