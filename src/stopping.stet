// Lets Ctrl-C stop a save between its steps, so that the save fails and removes its unfinished
// file.
//
// `sockets.until_signal` would be simpler, but while its task waits, the runtime doesn't start the
// disk on each lap (see outlet.stet), and a run takes half as long again.
import sockets { SignalQueue }
import unix
import ./streams

pub data Stopped { signal: unix.SignalKind }

// Calls `write` with a check to make between its steps, which fails once a signal has come.
pub inline fn at_signal<R: Owned, E>(
  to: Path?,
  write: fn(fn() fails Stopped) -> R fails E | Stopped,
) -> R {
  // A write to a pipe or a device leaves nothing to remove, and may be stuck between two checks.
  if to.map(path => streams.is_on_disk(path)) != true {
    return write(() => {})
  }

  sockets.receive_signals([:int, :term, :hup], signals => {
    written = write(() => check(signals))
    check(signals)
    written
  })
}

fn check(signals: SignalQueue) {
  if signals.next(wait: 0s) is some(signal) { fail Stopped { signal } }
}
