// The ways in which a command can stop short.

pub table Kind | exit_code: u8 {
  refused      | 1  // The rules don't allow the claim.
  called_off   | 1  // The clerk didn't approve it.
  unusable     | 2  // A setting or a file is wrong, or can't be read.
  not_sent     | 3  // The mail certainly didn't go, so it can be tried again.
  unconfirmed  | 4  // The ledger has an attempt that has to be settled.
}

pub data Failure { kind: Kind, message: Text }

pub fn refused(reason: Str) -> Failure { Failure { kind: :refused, message: "refused: {reason}" } }

pub fn unusable(message: Str) -> Failure { Failure { kind: :unusable, message } }
