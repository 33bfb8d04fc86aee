// Merges the series on all cores, and writes it in order.
import cores
import io
import ./merging { Plan }
import ./output { Style }
import ./series { Series }
import ./tally { Part, Tally }

pub data Job { input: Series, plan: Plan, style: Style, lists_gaps: Bool }

// What's left to report once the series has been written. `gap_rows` is none if nobody wants them.
pub data Outcome { total: Tally, gap_rows: List<u8>? }

fn Job.start(self) -> Outcome {
  Outcome {
    total: Tally(1 + @plan.backups.size),
    gap_rows: if @lists_gaps { List<u8>() } else { none },
  }
}

fn Job.merge_piece(self, index: Int) -> (List<u8>, Part) {
  block = @input.block(index)
  merged = merging.merge(block.readings, @plan)
  part = Part.of(merged.sources, 1 + @plan.backups.size, moment => copy block.time(moment))
  (output.rows(block, merged, @style), part)
}

fn Outcome.append(edit self, take part: Part) {
  edit gap_rows = @gap_rows
  @total.append(part, run => if edit gap_rows is some(rows) { output.add_gap_row(edit rows, run) })
}

// Only this many pieces' output is held at a time.
const pieces_per_batch = 32

pub fn write_merged(to: Path?, job: Job) -> Outcome {
  var outcome = job.start()
  io.save_or_print(to, add => {
    add(output.header)
    for batch in job.input.indexes().chunks(pieces_per_batch) {
      for (text, part) in take cores.map(batch, index => job.merge_piece(index)) {
        add(text)
        outcome.append(part)
      }
    }
  })

  outcome
}

pub fn write_gaps(to: Path, take outcome: Outcome) {
  var rows = outcome.gap_rows else panic("the job lists its gaps")
  if outcome.total.last_gap is some(run) { output.add_gap_row(edit rows, run) }
  io.save_or_print(to, add => {
    add(output.gaps_header)
    add(rows)
  })
}
