// Why a run stops, and how it tells its caller.

// A wrong request is a wrong option, a palette that can't be read, too many recipes, or a file that
// would overwrite one that has to be kept. Nothing has been written yet.
pub table ExitCode | number: u8 {
  palette_mistake  | 1
  wrong_request    | 2
  not_written      | 3
}

pub data Failure { exit_code: ExitCode, message: Text }

pub fn Failure.new(exit_code: ExitCode, take message: Text) -> Failure {
  Failure { exit_code, message }
}
