// How a run ends when it doesn't succeed.

pub table Exit | code: u8 {
  refused      | 1
  bad_input    | 2
  not_written  | 3
}

pub data Failure { exit: Exit, message: Text }
