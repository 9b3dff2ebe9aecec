// Why a run ends without a whole result.
import io

pub table Cause | exit_code: u8 {
  invalid_input | 1
  bad_argument  | 2
  output_lost   | 3
}

pub data Failure { cause: Cause, message: Text }

pub fn invalid_input(take message: Text) -> Failure { Failure { cause: :invalid_input, message } }

pub fn unreadable(error: io.Error) -> Failure {
  Failure { cause: :bad_argument, message: "{error.unquoted()}" }
}
