// Where each of the run's outputs goes.
import cli
import io
import ./appending { Mode }
import ./command_line { Options }
import ./failures { cannot_access }
import ./places
import ./streams

// An output as the command line names it, and the path that it's checked and written by.
pub data Target { name: Text, path: Path }

// Each is none if its option wasn't given.
pub data Targets { out: Target?, gaps: Target?, fills: Target? }

pub fn null_device() -> Path { "/dev/null" }

// A save takes /dev/null only by that name, so any other name for it is replaced.
fn resolve(option: cli.File?, options: Options) -> Target? {
  file = try option
  var target = Target { name: file.text(), path: file.path() }
  if io.is_same_file(target.path, null_device()) {
    target.path = null_device()
  } else if options.append {
    target.path = places.file_behind(target.path)
  }

  target
}

pub fn Targets.of(options: Options) -> Targets {
  {
    Targets {
      out: resolve(options.out, options),
      gaps: resolve(options.gaps, options),
      fills: resolve(options.fills, options),
    }
  } catch e {
    fail cannot_access(e)
  }
}

pub fn Target.is_discarded(self) -> Bool { @path.display() == "/dev/null" }

pub fn Target.names_stream(self) -> Bool { streams.is_stream_name(@name) }

// A descriptor's name counts even if it's closed, and so leads nowhere.
pub fn Target.is_stream(self) -> Bool { @names_stream() or streams.is_stream(@path) }

// Ask this just before the save, since the name may lead somewhere else by then.
pub fn Target.mode(self, options: Options) -> Mode {
  if options.append and not @is_stream() { :append } else { :replace }
}
