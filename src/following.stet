// Reads ahead of the merge, as far as each backup's window needs.
//
// Each backup has its own place in the series, since its next shared moment may be months after
// another's. Just the shared moments are kept, so looking further ahead takes no more memory.
import ./cells { Spare }
import ./drift { Stretches, Track }
import ./merging { Plan }
import ./offsets
import ./series { Series }

type Follower {
  backup: Size,  // its place among the plan's backups
  track: Track,
  starts: List<Size> = [0],  // the first moment of each piece that has been read, and of the next
}

fn Follower.pieces_read(self) -> Int { @starts.size - 1 }

fn Follower.read_piece(edit self, input: Series, plan: Plan, edit spare: Spare) {
  block = input.block(@pieces_read(), :all, replace(edit spare, Spare {}))
  (readings, backup) = (block.readings, plan.backups[@backup])
  column = readings.backups[@backup]
  @track.add(offsets.differences(readings.main, plan.main, column, backup.screen, backup.units))
  @starts.push(@track.added)
  spare = (take block.cells).into_spare()
}

fn Follower.sees_past(self, piece: Int) -> Bool {
  piece < @pieces_read() and @track.sees_past(@starts[piece + 1])
}

fn Follower.pass(edit self, piece: Int, input: Series, plan: Plan, edit spare: Spare) -> Stretches {
  while @pieces_read() < input.piece_count() and not @sees_past(piece) {
    @read_piece(input, plan, edit spare)
  }

  if @pieces_read() == input.piece_count() { @track.finish() }
  Stretches { start: @starts[piece], sides: @track.pass(@starts[piece], @starts[piece + 1]) }
}

// What a core needs to merge a piece: its number, and the sides of each backup's stretches in it. A
// backup with no window has none.
pub data Assignment { index: Int, stretches: List<Stretches> }

pub type Lookahead {
  pub readonly next: Int = 0,
  followers: List<Follower>,
  spare: Spare = Spare {},
}

pub fn Lookahead.new(plan: Plan) -> Lookahead {
  claim result.next == 0

  var followers = List<Follower>()
  for index, backup in plan.backups {
    if backup.window is some(window) {
      followers.push(Follower { backup: index, track: Track(window) })
    }
  }

  Lookahead { followers }
}

pub fn Lookahead.assign_next(edit self, input: Series, plan: Plan) -> Assignment {
  claim if succeeds { result.index == old @next and @next == old @next + 1 }

  var stretches = List.filled(plan.backups.size, Stretches {})
  for edit follower in @followers {
    stretches[follower.backup] = follower.pass(@next, input, plan, edit @spare)
  }

  @next += 1
  Assignment { index: @next - 1, stretches }
}
