// The record of fills: a row for each whole run of moments that one backup supplied.
import ./blocks { Block }
import ./fills { Fill, Run }
import ./output
import ./pages { Pages }

pub const header = "first_time,last_time,moments,source,first_offset,last_offset,before,after\n"

pub data Entry { fill: Fill, first_time: List<u8>, last_time: List<u8> }

pub fn Entry.of(fill: Fill, block: Block) -> Entry {
  Entry { fill, first_time: block.time(fill.run.start), last_time: block.time(fill.run.end - 1) }
}

pub type Record {
  labels: List<Text>,  // each source's name, as a CSV cell
  rows: Pages = Pages {},
  last: Entry? = none,  // It may yet grow.
}

pub fn Record.new(labels: [Text]) -> Record { Record { labels } }

fn in_full(number: F64?) -> Text { output.replacement_text(number else return "", none) }

fn row(entry: Entry, labels: [Text]) -> List<u8> {
  (fill, run) = (entry.fill, entry.fill.run)
  concat([
    entry.first_time,
    ",",
    entry.last_time,
    ",{run.end - run.start},{labels[run.source]}",
    ",{in_full(fill.first_offset)},{in_full(fill.last_offset)}",
    ",{in_full(fill.before)},{in_full(fill.after)}\n",
  ])
}

fn Record.finish_last(edit self) {
  if @last.take() is some(entry) { @rows.add(row(entry, @labels)) }
}

// Adds the next block's entries, whose moments count from `first`.
pub fn Record.append(edit self, first: Size, take entries: List<Entry>) {
  for entry in take entries {
    run = Run {
      ..entry.fill.run,
      start: first + entry.fill.run.start,
      end: first + entry.fill.run.end,
    }

    // A run that goes on from the last block has the same sides there.
    if edit @last is some(last)
        and last.fill.run.end == run.start
        and last.fill.run.source == run.source {
      (last.fill.run.end, last.fill.last_offset) = (run.end, entry.fill.last_offset)
      last.last_time = take entry.last_time
    } else {
      @finish_last()
      @last = Entry { ..entry, fill: Fill { ..entry.fill, run } }
    }
  }
}

pub fn Record.finish(take self) -> Pages {
  @finish_last()
  take @rows
}
