// The list of gaps: a row for each whole run of moments that's still missing.
import ./pages { Pages }
import ./tally { Gap }

pub const header = "first_time,last_time,moments\n"

pub type GapList { rows: Pages = Pages {} }

pub spec fn GapList.text(self) -> [u8] { @rows.text() }

// The plain version of the rows.
pub spec fn plain_rows(runs: [Gap]) -> [u8] {
  runs.flat_map(
    run => run.first_time
      + [',']
      + run.last_time
      + [',']
      + signed_decimal(run.end - run.start)
      + ['\n']
  )
}

pub fn GapList.new() -> GapList { GapList {} }

fn GapList.add(edit self, run: Gap) {
  claim @text() == (old self).text() + plain_rows([run])

  @rows.make_room(run.first_time.size + run.last_time.size + 24)
  edit out = @rows.pages[@rows.pages.size - 1]
  out.extend(run.first_time)
  out.push(',')
  out.extend(run.last_time)
  out.push(',')
  out.extend_number(run.end - run.start, 10)
  out.push('\n')
}

// Adds the gaps that the next block has finished.
pub fn GapList.append(edit self, finished: [Gap]) {
  claim @text() == (old self).text() + plain_rows(finished)

  for run in finished { @add(run) }
}

// `last` is the latest gap, which the tally holds back in case it grows.
pub fn GapList.finish(take self, last: Gap?) -> Pages {
  if last is some(run) { @add(run) }
  take @rows
}
