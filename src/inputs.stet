// Reads the run's two inputs, and words what's wrong with them.
import cli
import io
import ./blocks
import ./failures { bad_input, cannot_access }
import ./offsets { Offset }
import ./sensors { Setup }
import ./series { Series }

pub fn read_setup(file: cli.File) -> Setup {
  text = io.read(file.path()) catch e { fail cannot_access(e) }
  sensors.parse(text) catch e { fail bad_input("{file.text()}: {e}") }
}

// Checks every row of the readings, and learns the offsets from them.
pub fn read_series(file: cli.File, setup: Setup) -> (Series, List<Offset>) {
  {
    var input = series.open(file.path(), setup)
    learned = offsets.learn(setup, edit input)
    (input, learned)
  } catch e {
    fail match e {
      io.Error(error) => cannot_access(error)
      series.Unreadable(error) => cannot_access(error.cause)
      blocks.Problem(problem) => bad_input("{file.text()}: {problem}")
      offsets.NoOverlap(backup) => bad_input("{backup}")
    }
  }
}
