// The ways in which a command can stop short.

pub table Kind | exit_code: u8 {
  refused      | 1  // The rules don't allow the claim.
  unusable     | 2  // A setting or a file is wrong, or can't be read.
}

pub data Failure { kind: Kind, message: Text }

pub fn refused(reason: Str) -> Failure { Failure { kind: :refused, message: "refused: {reason}" } }

pub fn unusable(message: Str) -> Failure { Failure { kind: :unusable, message } }
