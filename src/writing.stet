// Merges the series on all cores, and writes it in order.
import cores
import file_changes
import io
import ./appending { Mode, Top }
import ./cells { Spare }
import ./fills { Fill, Spread }
import ./following { Lookahead, Assignment }
import ./gap_list { GapList }
import ./merging { Merged, Plan, Readings }
import ./outlet { Outlet }
import ./output { Recent, Style }
import ./pages { Pages }
import ./record { Entry, Record }
import ./series { Series, usual_piece_bytes }
import ./stopping { Stopped }
import ./streams
import ./tally { Part, Tally }
import ./scanning

pub data Job { input: Series, plan: Plan, style: Style, lists_gaps: Bool, lists_fills: Bool }

// What came of merging the piece with this number.
data Rows { index: Int, text: List<u8>, part: Part, filled: List<Fill>, entries: List<Entry> }

// What's left to report once the series has been written. Rows are none if nobody wants them.
pub type Outcome {
  pub readonly total: Tally,
  pub readonly spreads: List<Spread?>,
  gap_rows: GapList?,
  fill_rows: Record?,
  pieces: ProofOnly<List<Rows>> = proof_only([]),
}
  claim @total.seen.sources == @pieces.flat_map(piece => piece.part.seen.sources)
  claim @total.seen.times == @pieces.flat_map(piece => piece.part.seen.times)
  claim if @gap_rows is some(rows) { rows.text() == gap_list.plain_rows(@total.finished) }

// It has the first `count` pieces, each once and in order.
spec fn Outcome.has_pieces(self, count: Int) -> Bool {
  @pieces.map(piece => piece.index) == range_list(0, count)
}

// Counts the next piece, and returns its text.
fn Outcome.append(edit self, take piece: Rows) -> List<u8> {
  claim identical(@pieces, old @pieces + [old piece]) and result == old piece.text

  @pieces = proof_only(@pieces + [piece])
  Rows { text, part, filled, entries, .. } = take piece
  for fill in filled { fills.widen(edit @spreads, fill) }
  if edit @fill_rows is some(rows) { rows.append(@total.moments, entries) }
  finished = @total.append(part)
  if edit @gap_rows is some(rows) { rows.append(finished) }
  text
}

// Each is none if nobody wants it.
pub data Lists { gaps: Pages?, fills: Pages? }

pub fn Outcome.into_lists(take self) -> Lists {
  // There's a row for each run of moments that are labelled `gap`, and no other.
  spec runs = tally.all_gaps(old @total.finished, old @total.last_gap)
  claim (result.gaps is none) == (old @gap_rows is none)
  claim if result.gaps is some(rows) {
    (old @total.seen).have_gaps(runs) and rows.text() == gap_list.plain_rows(runs)
  }

  var lists = Lists { gaps: none, fills: none }
  if take @gap_rows is some(rows) { lists.gaps = rows.finish(@total.last_gap) }
  if take @fill_rows is some(rows) { lists.fills = rows.finish() }
  lists
}

fn Job.start(self) -> Outcome {
  claim result.pieces.is_empty()

  Outcome {
    total: Tally(1 + @plan.backups.size),
    spreads: List.filled(@plan.backups.size, none),
    gap_rows: if @lists_gaps { GapList() } else { none },
    fill_rows: if @lists_fills { Record(@style.labels) } else { none },
  }
}

// What merging one piece leaves for another.
data Scratch { spare: Spare = Spare {}, recent: Recent = Recent() }

// Reusing memory saves clearing it, and leaves less of it idle in each core's heap.
locked port Spares = Shelf { take_scratch, take_output, put_scratch, put_output, outputs_lent }

type Shelf { scratches: List<Scratch> = [], outputs: List<List<u8>> = [], made: Int = 0 }

fn Shelf.take_scratch(edit self) -> Scratch { @scratches.pop() else Scratch {} }
fn Shelf.put_scratch(edit self, take scratch: Scratch) { @scratches.push(scratch) }
fn Shelf.put_output(edit self, take text: List<u8>) { @outputs.push(text) }
fn Shelf.outputs_lent(self) -> Int { @made - @outputs.size }

fn Shelf.take_output(edit self) -> List<u8> {
  @made += Int(@outputs.is_empty())
  @outputs.pop() else []
}

fn reuse(take text: List<u8>) { Spares.put_output(text) }

// Otherwise the merge's own values stand, and nobody asks about its runs.
fn Job.needs_fills(self) -> Bool {
  @lists_fills or @plan.backups.any(backup => backup.window is not none)
}

fn Job.merge(self, readings: Readings, assignment: Assignment) -> (Merged, List<Fill>) {
  claim last merging.merge(given, _) returned merged
    and identical(given, readings)
    and fills.differs_only_by_windows(result.0, merged, @plan)

  var merged = merging.merge(readings, @plan), filled = List<Fill>()
  if @needs_fills() {
    filled = fills.correct(edit merged, readings, @plan, assignment.stretches)
  }

  (merged, filled)
}

fn Job.merge_piece(self, assignment: Assignment) -> Rows {
  // Backups are skipped by the same screen that the merge judges the main sensor by.
  claim before merging.merge(_, plan) { identical(plan, @plan) }
  claim before scanning.read_sensors(_, _, wanted) {
    wanted is :where_main_fails(screen) and identical(screen, @plan.main)
  }

  claim if succeeds { result.index == assignment.index }

  // The text has one row for each of the piece's own, and is made from the merge of its readings.
  claim if succeeds {
    last Series.block(_, loaded, _, _) returned block
      and loaded == assignment.index
      and last Job.merge(_, readings, _) returned merged
      and identical(readings, block.readings)
      and result.part.seen == tally.Moments.of(merged.0.sources, block)
      and result.text == output.plain_rows(block, merged.0, @style, block.cells.rows())
  }

  var scratch = Spares.take_scratch()
  block = @input.block(
    assignment.index,
    :where_main_fails(@plan.main),
    replace(edit scratch.spare, Spare {}),
  )
  (merged, filled) = @merge(block.readings, assignment)
  entries: List<Entry> = if @lists_fills { filled.map(fill => Entry.of(fill, block)) } else { [] }

  part = Part.of(merged.sources, 1 + @plan.backups.size, block)
  text = output.rows(block, merged, @style, Spares.take_output(), edit scratch.recent)
  scratch.spare = (take block.cells).into_spare()
  Spares.put_scratch(scratch)
  Rows { index: assignment.index, text, part, filled, entries }
}

type Progress {
  outlet: Outlet,
  outcome: Outcome,
  last_size: Size = usual_piece_bytes,  // of the latest piece's output
}
  claim @outlet.given == @outcome.pieces.flat_map(piece => piece.text)

fn Progress.add(edit self, take piece: Rows) {
  @last_size = piece.text.size
  @outlet.add(@outcome.append(piece), reuse)
}

// Merges about as many pieces as will finish the outlet's lap, from the lookahead's next one on.
// One core writes each as its turn comes, while the others merge the next ones.
fn Job.run_lap(self, take ahead: Lookahead, take progress: Progress) -> (Progress, Lookahead) {
  proved require 0 <= ahead.next <= @input.piece_count(), progress.outcome.has_pieces(ahead.next)
  claim if succeeds {
    old ahead.next <= result.1.next <= @input.piece_count()
      and result.0.outcome.has_pieces(result.1.next)
  }

  first = ahead.next
  likely = max(progress.outlet.wanted(), 0) / max(progress.last_size, 1) + 2
  end = min(first + likely, @input.piece_count())

  // A fold has up to four pieces in hand for each core. More are out only if the lap is full.
  most_lent = 4 * cores.count() + 2
  cores.fold_stream(
    ahead,
    (edit rest) => {
      if rest.next == end or (rest.next > first and Spares.outputs_lent() > most_lent) {
        return none
      }

      rest.assign_next(@input, @plan)
    },
    :in_order,
    progress,
    (take assignment) => @merge_piece(assignment),
    Progress.add,
  )
}

fn Job.save(self, to: Path, top: Top, lap_bytes: Size, check: fn() fails Stopped) -> Outcome {
  claim if succeeds { result.has_pieces(@input.piece_count()) }

  var outcome = @start()
  file_changes.save_by_writer(to, (edit writer) => {
    top.write(text => writer.add(text), check)
    var progress = Progress { outlet: Outlet(writer.take(), lap_bytes), outcome: @start() }
    var ahead = Lookahead(@plan)
    while ahead.next < @input.piece_count() {
      invariant 0 <= ahead.next <= @input.piece_count() and progress.outcome.has_pieces(ahead.next)

      (progress, ahead) = @run_lap(ahead, progress)
      progress.outlet.finish_lap(reuse)
      check()
    }

    writer = (take progress.outlet).finish()
    outcome = take progress.outcome
    top.fail_if_changed()
  })

  outcome
}

// Only this many pieces' output is held at a time.
const pieces_per_batch = 32

fn Job.merge_batch(self, edit ahead: Lookahead, count: Size) -> List<Rows> {
  claim if succeeds {
    result.size == count
      and ahead.next == old ahead.next + count
      and every k, piece in result { piece.index == old ahead.next + k }
  }

  var assignments = List<Assignment>()
  for _ in 0..count { assignments.push(ahead.assign_next(@input, @plan)) }
  cores.map(assignments, assignment => @merge_piece(assignment))
}

fn Job.add_batches(self, add: fn([u8]) fails io.Error, check: fn() fails Stopped) -> Outcome {
  claim if succeeds { result.has_pieces(@input.piece_count()) }

  var outcome = @start(), ahead = Lookahead(@plan)
  for first in 0..@input.piece_count() by pieces_per_batch {
    count = min(pieces_per_batch, @input.piece_count() - first)
    for k, piece in take @merge_batch(edit ahead, count) {
      invariant outcome.has_pieces(first + k)

      text = outcome.append(piece)
      add(text)
      reuse(text)
    }

    check()
  }

  outcome
}

// This can write anywhere, but only from the main core, so merging and writing take turns.
fn Job.write_in_batches(self, to: Path?, top: Top, check: fn() fails Stopped) -> Outcome {
  claim if succeeds { result.has_pieces(@input.piece_count()) }

  var outcome = @start()
  io.save_or_print(to, add => {
    top.write(add, check)
    outcome = @add_batches(add, check)
    top.fail_if_changed()
  })

  outcome
}

pub fn write_merged(to: Path?, job: Job, mode: Mode = :replace) -> Outcome {
  claim if succeeds { result.has_pieces(job.input.piece_count()) }

  with Spares = Shelf {} {
    appending.with_top(to, mode, output.header, top => {
      stopping.at_signal(to, check => {
        if to is some(path) and streams.is_plain_file(path) {
          job.save(path, top, outlet.usual_lap_bytes, check)
        } else {
          job.write_in_batches(to, top, check)
        }
      })
    })
  }
}

pub table Listing | if_lost: Str {
  gaps            | "the gaps weren't written"
  fills           | "the record of fills wasn't written"
  both            | "the gaps and the record of fills weren't both written"
}

pub fn write_list(to: Path, lists: Lists, listing: Listing, mode: Mode = :replace) {
  header = if listing is :fills { record.header } else { gap_list.header }
  appending.with_top(to, mode, header, top => {
    stopping.at_signal(to, check => {
      io.save_or_print(to, add => {
        match listing {
          :gaps => add_list(top, lists.gaps, add, check)
          :fills => add_list(top, lists.fills, add, check)
          :both => {
            add_list(top, lists.gaps, add, check)
            add_list(Top(record.header), lists.fills, add, check)
          }
        }

        top.fail_if_changed()
      })
    })
  })
}

fn add_list(top: Top, rows: Pages?, add: fn([u8]) fails io.Error, check: fn() fails Stopped) {
  some(listed) = rows else panic("the job made this list")
  top.write(add, check)
  for page in listed.pages {
    add(page)
    check()
  }
}
