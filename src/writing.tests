import sockets
import system { FakeDisk }
import ./merging { Correction }
import ./offsets
import ./sensors { Backup, Main, Setup }
import ./series { Unreadable }

with Fs, Disk, FileInfo, FileControl = FakeDisk.new(), Spares = Shelf {}
with Signals = sockets.FakeSignals.new()

const spare = Backup { column: "b", min: 0.0, max: 9.0 }

const setup = Setup {
  time_column: "t",
  main: Main { column: "a", min: 0.0, max: 9.0 },
  backups: [spare],
}

const readings = "t,a,b\n" + "1,5,4\n2,,3\n3,,\n4,,\n5,,\n".repeat(4)
const merged = output.header + "1,5,a\n2,4,b\n3,,gap\n4,,gap\n5,,gap\n".repeat(4)

fn new_job(piece_bytes: Size, file: Str = readings) -> Job {
  io.save("in", file)
  io.save("out", "old")
  var input = series.open("in", setup, piece_bytes)
  offset = offsets.learn(setup, edit input)[0].amount()
  backup = Correction { screen: spare.screen(), units: spare.units(), offset }
  plan = Plan { main: setup.main.screen(), backups: [backup] }
  Job { input, plan, style: Style(setup, none), lists_gaps: true }
}

test "the series and its gaps are the same, whatever the sizes of pieces and laps" {
  job = new_job(each(1, 7, 40, 1000))
  lap_bytes: Size? = each(none, 1, 19, 64, 1000)
  outcome = if lap_bytes is some(size) {
    job.save("out", size, () => {})
  } else {
    job.write_in_batches("out", () => {})
  }

  write_gaps("gaps", outcome)
  expect io.read_text("out") == merged
  expect io.read_text("gaps") == output.gaps_header + "3,5,3\n".repeat(4)
}

test "skipped rows change nothing, even if they fill whole pieces in the middle of a gap" {
  skipped =
    each(",,\n", " ,\"\",\" \"\r\n", "t,a,b\n", "\u{feff}t,\"a\", b\n,,\n").repeat(each(1, 9))
  job = new_job(each(1, 7, 40, 10_000), readings.replace("\n", "\n" + skipped))
  write_gaps("gaps", write_merged("out", job))
  expect io.read_text("out") == merged
  expect io.read_text("gaps") == output.gaps_header + "3,5,3\n".repeat(4)
}

test "however the cores take turns and whatever fails, the file is the old one or the new one" {
  job = new_job(20)
  var is_saved = false
  simulate(() => {
    _ = job.save("out", 64, () => {}) catch _ { return }
    is_saved = true
  })

  expect io.read_text("out") == merged or (not is_saved and io.read_text("out") == "old")
}

test "nothing is saved if the readings have changed since the offsets were learned" {
  job = new_job(20)
  io.open_to_write("in").write_at(readings.size - 4, "6")
  expect write_merged("out", job) fails Unreadable { .. }
  expect io.read_text("out") == "old"
}
