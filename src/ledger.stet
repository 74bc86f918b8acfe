// The record of every attempt to mail a claim.
import json { Json }
import time
import unicode
import zone
import ./failure { Failure, refused }
import ./money { Currency, Money }
import ./names { Name }

// An attempt is recorded as unconfirmed, and stays so unless it's learned what became of the mail.
pub table Outcome | label: Str {
  unconfirmed     | "unconfirmed"
  sent            | "sent"
  not_sent        | "not sent"
}

pub data Attempt {
  vessel: Name,
  voyage: Name,
  at: time.Timestamp,
  to: Text,
  amount: Money,
  currency: Currency,
  message_id: Text,
  attachments: List<Text>,
  outcome: Outcome,
  note: Text = "",
}

// The clerk knows an attempt by its number, which counts from 1.
pub type Ledger { pub readonly attempts: List<Attempt> }
pub Ledger is Json { is_saved = true }

pub fn Ledger.new() -> Ledger { Ledger { attempts: [] } }

// A mail that may have gone counts as a claim.
pub fn Attempt.claims(self, vessel: Str, voyage: Str) -> Bool {
  claim if @vessel == vessel and @voyage == voyage { result == (@outcome is not :not_sent) }

  @outcome is not :not_sent
    and names.voyage_key(@voyage) == names.voyage_key(voyage)
    and names.key(@vessel) == names.key(vessel)
}

pub spec fn Ledger.has_claimed(self, vessel: Str, voyage: Str) -> Bool {
  any attempt in @attempts { attempt.claims(vessel, voyage) }
}

// No attempt is lost, only an unconfirmed one is settled, and a new one is for an unclaimed voyage.
pub spec fn Ledger.may_follow(self, was: Ledger) -> Bool {
  was.attempts.size <= @attempts.size <= was.attempts.size + 1
    and (every index, earlier in was.attempts {
      later = @attempts[index]
      later == earlier
        or (earlier.outcome is :unconfirmed
          and later == Attempt { ..earlier, outcome: later.outcome, note: later.note })
    })
    and every added in @attempts[was.attempts.size..] {
      not was.has_claimed(added.vessel, added.voyage)
    }
}

// However the ledger changes, a voyage that was sent stays claimed, and none is claimed twice.
pub proof fn nothing_is_claimed_twice(was: Ledger, book: Ledger, vessel: Str, voyage: Str) {
  require book.may_follow(was)

  claim every earlier in was.attempts {
    if earlier.outcome is :sent and earlier.claims(vessel, voyage) {
      book.has_claimed(vessel, voyage)
    }
  }

  claim if book.has_claimed_twice(vessel, voyage) { was.has_claimed_twice(vessel, voyage) }
}

spec fn Ledger.has_claimed_twice(self, vessel: Str, voyage: Str) -> Bool {
  any later in 0..@attempts.size {
    @attempts[later].claims(vessel, voyage)
      and any earlier in 0..later { @attempts[earlier].claims(vessel, voyage) }
  }
}

pub fn Ledger.check_unclaimed(self, vessel: Str, voyage: Str) fails Failure {
  claim fails == @has_claimed(vessel, voyage)

  index = @attempts.find_where(attempt => attempt.claims(vessel, voyage)) else return
  earlier = @attempts[index]
  if earlier.outcome is :sent {
    fail refused("this voyage was already claimed on {earlier.time_text()} (attempt {index + 1})")
  }

  fail refused("this voyage may have been claimed already. {earlier.how_to_settle(index + 1)}")
}

// Returns the attempt's number.
pub fn Ledger.record(edit self, attempt: Attempt) -> Int fails Failure {
  claim fails == (old self).has_claimed(attempt.vessel, attempt.voyage)
  claim if succeeds {
    @attempts == old @attempts + [attempt] and result == @attempts.size
  }

  @check_unclaimed(attempt.vessel, attempt.voyage)
  @attempts.push(attempt)
  @attempts.size
}

// Says what became of an unconfirmed attempt.
pub fn Ledger.settle(edit self, number: Int, outcome: Outcome, note: Str) fails Failure {
  claim succeeds
    == (1 <= number <= old @attempts.size and (old @attempts)[number - 1].outcome is :unconfirmed)
  claim if succeeds {
    @attempts[number - 1] == Attempt { ..(old @attempts)[number - 1], outcome, note }
  }

  // No other attempt changes, so a claim that was sent can never be made to look unsent.
  claim @attempts.size == old @attempts.size
  claim every index, was in old @attempts {
    if index != number - 1 or was.outcome is not :unconfirmed { @attempts[index] == was }
  }

  if not (1 <= number <= @attempts.size) { fail refused("the ledger has no attempt {number}") }
  edit attempt = @attempts[number - 1]
  if attempt.outcome is not :unconfirmed {
    fail refused("attempt {number} is already recorded as {attempt.outcome.label}")
  }

  attempt.outcome = outcome
  attempt.note = note
}

pub fn Attempt.how_to_settle(self, number: Int) -> Text {
  "Ask whether the mail relay took <{@message_id}> on {@time_text()}, and then run "
    + "\"demurrage settle {number} sent\" or \"demurrage settle {number} not-sent\""
}

pub fn Ledger.listing(self) -> Text {
  var rows: List<List<Text>> = [["No.", "Time", "Vessel", "Voyage", "Amount", "To", "Outcome"]]
  for index, attempt in @attempts {
    rows.push([
      "{index + 1}",
      attempt.time_text(),
      attempt.vessel,
      attempt.voyage,
      money.format(attempt.amount, attempt.currency),
      attempt.to,
      attempt.outcome.label + if attempt.note.is_empty() { "" } else { " ({attempt.note})" },
    ])
  }

  unicode.format_table(rows, [:right, :left, :left, :left, :right])
}

fn Attempt.time_text(self) -> Text { zone.format("%Y-%m-%d %H:%M UTC", @at.moment()) }
