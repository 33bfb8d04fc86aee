import sockets
import system { FakeDisk }
import ./merging { Correction }
import ./offsets
import ./sensors { Backup, Main, Setup }
import ./series { Unreadable }

with Fs, Disk, FileInfo, FileControl = FakeDisk.new(), Spares = Shelf {}
with Signals = sockets.FakeSignals.new()

const spare = Backup { column: "b", min: 0.0, max: 9.0 }

const setup = Setup {
  time_column: "t",
  main: Main { column: "a", min: 0.0, max: 9.0 },
  backups: [spare],
}

const readings = "t,a,b\n" + "1,5,4\n2,,3\n3,,\n4,,\n5,,\n".repeat(4)
const merged = output.header + "1,5,a\n2,4,b\n3,,gap\n4,,gap\n5,,gap\n".repeat(4)

fn new_job(piece_bytes: Size, file: Str = readings) -> Job {
  io.save("in", file)
  io.save("out", "old")
  var input = series.open("in", setup, piece_bytes)
  offset = offsets.learn(setup, edit input)[0].amount()
  backup = Correction { screen: spare.screen(), units: spare.units(), offset }
  plan = Plan { main: setup.main.screen(), backups: [backup] }
  Job { input, plan, style: Style(setup, none), lists_gaps: true, lists_fills: false }
}

test "the series and its gaps are the same, whatever the sizes of pieces and laps" {
  job = new_job(each(1, 7, 40, 1000))
  lap_bytes: Size? = each(none, 1, 19, 64, 1000)
  outcome = if lap_bytes is some(size) {
    job.save("out", Top(output.header), size, () => {})
  } else {
    job.write_in_batches("out", Top(output.header), () => {})
  }

  write_list("gaps", outcome.into_lists(), :gaps)
  expect io.read_text("out") == merged
  expect io.read_text("gaps") == gap_list.header + "3,5,3\n".repeat(4)
}

test "skipped rows change nothing, even if they fill whole pieces in the middle of a gap" {
  skipped =
    each(",,\n", " ,\"\",\" \"\r\n", "t,a,b\n", "\u{feff}t,\"a\", b\n,,\n").repeat(each(1, 9))
  job = new_job(each(1, 7, 40, 10_000), readings.replace("\n", "\n" + skipped))
  write_list("gaps", write_merged("out", job).into_lists(), :gaps)
  expect io.read_text("out") == merged
  expect io.read_text("gaps") == gap_list.header + "3,5,3\n".repeat(4)
}

test "however the cores take turns and whatever fails, the file is the old one or the new one" {
  job = new_job(20)
  var is_saved = false
  simulate(() => {
    _ = job.save("out", Top(output.header), 64, () => {}) catch _ { return }
    is_saved = true
  })

  expect io.read_text("out") == merged or (not is_saved and io.read_text("out") == "old")
}

test "nothing is saved if the readings have changed since the offsets were learned" {
  job = new_job(20)
  io.open_to_write("in").write_at(readings.size - 4, "6")
  expect write_merged("out", job) fails Unreadable { .. }
  expect io.read_text("out") == "old"
}

test "local offsets and the record are the same, whatever the sizes of pieces and laps" {
  skipped = each("", ",,\nt,a,b\n".repeat(3))
  file = "t,a,b\n1,,1\n2,5,4\n3,9,\n4,,3\n5,,3\n6,,3\n7,,\n8,,2\n9,9,\n10,7,2\n11,,1\n12,,1\n"
  var job = new_job(each(1, 7, 40, 1000), file.replace("\n", "\n" + skipped))
  (job.plan.backups[0].window, job.lists_fills) = (1, true)
  lap_bytes: Size? = each(none, 1, 64)
  outcome = if lap_bytes is some(size) {
    job.save("out", Top(output.header), size, () => {})
  } else {
    job.write_in_batches("out", Top(output.header), () => {})
  }

  expect outcome.spreads == [Spread { least: 1.0, greatest: 5.0 }]
  write_list("fills", outcome.into_lists(), :fills)
  expect io.read_text("out")
    == output.header
      + "1,2,b\n2,5,a\n3,9,a\n4,5,b\n5,5.5,b\n6,6,b\n7,,gap\n8,6,b\n9,9,a\n10,7,a\n11,6,b\n12,6,b\n"
  expect io.read_text("fills")
    == record.header + "1,1,1,b,1,1,,1\n4,6,3,b,2,3,1,5\n8,8,1,b,4,4,1,5\n11,12,2,b,5,5,5,\n"
}

test "a save doesn't undo what another program has done to the file during its turn" {
  job = new_job(20)
  io.save("out", merged)
  (is_by_writer, is_replaced) = (each(true, false), each(true, false))
  theirs = merged + "6,7,a\n"
  expect appending.with_top("out", :append, output.header, top => {
    if is_replaced { io.save("out", theirs) } else { io.open_to_write("out").add("6,7,a\n") }
    if is_by_writer {
      job.save("out", top, 64, () => {})
    } else {
      job.write_in_batches("out", top, () => {})
    }
  }) fails io.Error { reason: :changed, .. }

  expect io.read_text("out") == theirs
}

test "a save doesn't add to a file whose header has changed since it was checked" {
  job = new_job(20)
  expect write_merged("out", job, :append) fails io.Error { reason: :changed, .. }
  expect io.read_text("out") == "old"
}
