// The exit codes, and the failures that end the command early.

pub table Exit | code: u8 {
  explained    | 0
  withheld     | 1
  bad_input    | 2
  incomplete   | 3
}

pub data Failure { exit: Exit, message: Text }

pub fn bad_input(message: Str) -> Failure { Failure { exit: :bad_input, message } }

pub fn stopped_at(year: Int, problem: Str) -> Failure {
  Failure { exit: :incomplete, message: "stopped at {year}: {problem}" }
}
