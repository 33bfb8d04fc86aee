// Why a run fails, and the exit code that says so.
import io

pub table Trouble | exit_code: u8 {
  bad_input       | 1
  cannot_start    | 2
  lost_output     | 3
}

pub data Failure { trouble: Trouble, message: Text }

pub fn bad_input(message: Str) -> Failure { Failure { trouble: :bad_input, message } }
pub fn cannot_start(message: Str) -> Failure { Failure { trouble: :cannot_start, message } }
pub fn lost_output(message: Str) -> Failure { Failure { trouble: :lost_output, message } }

// An input couldn't be read, or an output couldn't be looked at.
pub fn cannot_access(error: io.Error) -> Failure { cannot_start("{error}") }
