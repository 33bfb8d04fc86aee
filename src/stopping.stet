// Lets Ctrl-C stop a save between its steps, so that the save fails and removes its unfinished
// file.
//
// `sockets.until_signal` would be simpler, but while its task waits, the runtime doesn't start the
// disk on each lap (see outlet.stet), and a run takes half as long again.
import io
import sockets { SignalQueue }
import unix

pub data Stopped { signal: unix.SignalKind }

// Calls `write` with a check to make between its steps, which fails once a signal has come.
pub inline fn at_signal<R: Owned, E>(
  to: Path?,
  write: fn(fn() fails Stopped) -> R fails E | Stopped,
) -> R {
  // A write to a pipe or a device leaves nothing to remove, and may be stuck between two checks.
  if not is_saved(to) {
    return write(() => {})
  }

  sockets.receive_signals([:int, :term, :hup], signals => {
    written = write(() => check(signals))
    check(signals)
    written
  })
}

fn is_saved(to: Path?) -> Bool {
  path = to else return false
  found = io.stat(path) else return true
  found.kind is :file
}

fn check(signals: SignalQueue) {
  if signals.next(wait: 0s) is some(signal) { fail Stopped { signal } }
}
