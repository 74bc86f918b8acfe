// The ways in which a command can stop short.

pub table Kind | exit_code: u8 {
  unusable     | 2  // A setting or a file is wrong, or can't be read.
}

pub data Failure { kind: Kind, message: Text }

pub fn unusable(message: Str) -> Failure { Failure { kind: :unusable, message } }
