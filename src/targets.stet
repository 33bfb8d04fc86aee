// Where each of the run's outputs goes.
import cli
import io
import ./command_line { Options }
import ./failures { cannot_access }
import ./places

// An output as the command line names it, and the path that it's checked and written by.
pub data Target { name: Text, path: Path }

// Each is none if its option wasn't given.
pub data Targets { out: Target?, gaps: Target?, fills: Target? }

pub fn null_device() -> Path { "/dev/null" }

// A save takes /dev/null only by that name, so any other name for it is replaced.
fn resolve(option: cli.File?, options: Options) -> Target? {
  file = try option
  var target = Target { name: file.text(), path: file.path() }
  if io.is_same_file(target.path, null_device()) {
    target.path = null_device()
  } else if options.append {
    target.path = places.file_behind(target.path)
  }

  target
}

pub fn Targets.of(options: Options) -> Targets {
  {
    Targets {
      out: resolve(options.out, options),
      gaps: resolve(options.gaps, options),
      fills: resolve(options.fills, options),
    }
  } catch e {
    fail cannot_access(e)
  }
}

pub fn Target.is_discarded(self) -> Bool { @path.display() == "/dev/null" }

// Such a name is written in order, after whatever has been printed, and its file is never replaced.
pub fn Target.names_stream(self) -> Bool {
  @name == "/dev/stdout" or @name == "/dev/stderr" or @name.starts_with("/dev/fd/")
}
