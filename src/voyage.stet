// Reads a voyage folder, and works out what's owed for the voyage.
import io
import json
import ./charter { Charter }
import ./facts { Facts }
import ./failure { Failure, unusable }
import ./laytime { Tally }
import ./money { Money }
import ./names
import ./stamp { Stamp }

pub type Voyage {
  pub readonly terms: Charter,
  pub readonly statement: Facts,
  pub readonly tally: Tally,
  pub readonly amount: Money,
  pub readonly deadline: Stamp,
}
  // The time is counted from this voyage's own statement of facts and terms.
  claim @tally.is_count_of(@statement, @terms.laytime)

  // The amount is the charter's rate for the time on demurrage.
  claim @terms.demurrage_rate.charge(@tally.demurrage()) == @amount

  // The deadline is the clause's days after discharge was completed.
  claim @deadline.minute == @statement.discharge_completed().minute + @terms.time_bar.days * 1440

// A charterer is never billed more for having agreed half time or a pumping warranty.
pub proof fn relief_never_raises_a_claim(sailed: Voyage, plain: Voyage) {
  require plain.statement.calls == sailed.statement.calls
  require plain.terms.demurrage_rate == sailed.terms.demurrage_rate
  require plain.terms.laytime.is_plain_form_of(sailed.terms.laytime)
  claim sailed.amount <= plain.amount

  laytime.relief_never_adds_time(sailed.statement.calls, sailed.terms.laytime, plain.terms.laytime)
}

// Listing a moment never changes the amount or the deadline.
pub proof fn moments_never_change_a_claim(sailed: Voyage, plain: Voyage) {
  require plain.terms == sailed.terms
  require facts.differ_only_in_moments(sailed.statement.calls, plain.statement.calls)
  claim sailed.amount == plain.amount and sailed.deadline.minute == plain.deadline.minute

  laytime.moments_take_no_time(sailed.statement.calls, plain.statement.calls, sailed.terms.laytime)
}

pub fn Voyage.new(take terms: Charter, take statement: Facts) -> Voyage fails Failure {
  claim if succeeds {
    result.terms == old terms and result.statement == old statement
  }

  tally = laytime.tally(statement, terms.laytime)
  amount = terms.demurrage_rate.charge(tally.demurrage())
    else fail unusable("the demurrage comes to more than can be counted in cents")
  deadline = terms.time_bar.deadline(statement.discharge_completed())
    else fail unusable("the time-bar clause puts the deadline after the year 9999")
  Voyage { terms, statement, tally, amount, deadline }
}

pub fn load(folder: Path) -> Voyage fails Failure {
  claim if succeeds { result.terms.time_bar.lists_each_once() }
  claim if succeeds { names.are_distinct(result.terms.laytime.half_time_causes()) }
  claim if succeeds {
    every call in result.statement.calls { laytime.has_own_delays(call, result.terms.laytime) }
  }

  claim if succeeds {
    every call in result.statement.calls {
      laytime.no_moment_names_a_cause(call, result.terms.laytime)
    }
  }

  claim if succeeds and result.terms.laytime.pumping is not none {
    every call in result.statement.calls {
      call.operation is :loading or call.discharge_commenced is not none
    }
  }

  terms_path: Path = "{folder}/charter.json"
  terms = json.decode_strict<Charter>(read_text(terms_path)) catch json.Error(e) {
    fail unusable("{terms_path.display()}: {e}")
  }

  if terms.time_bar.repeated_name() is some(name) {
    fail unusable(
      "{terms_path.display()}: the time-bar clause lists \"{name}\" twice, "
        + "so give each document its own name"
    )
  }

  if names.first_repeated(terms.laytime.half_time_causes()) is some(cause) {
    fail unusable("{terms_path.display()}: half_time lists \"{cause}\" twice")
  }

  facts_path: Path = "{folder}/facts.csv"
  statement = facts.parse(read_text(facts_path)) catch facts.Invalid(e) {
    fail unusable("{facts_path.display()}: {e.message}")
  }

  for call in statement.calls {
    if terms.laytime.warrants_pumping_at(call) and call.discharge_commenced is none {
      fail unusable(
        "{facts_path.display()}: {call.port}: the pumping warranty needs a row for "
          + "\"discharge commenced\", with no \"to\" time"
      )
    }

    if laytime.moment_naming_cause(call, terms.laytime) is some((moment, cause, treatment)) {
      fail unusable(
        "{facts_path.display()}: {call.port}: the moment \"{moment.name}\" at {moment.at} "
          + "names a cause that {treatment.description}, "
          + "so enter one delay called \"{cause}\" in its place, with a \"to\" time"
      )
    }

    (delay, treatment) = laytime.stray_delay(call, terms.laytime) else continue
    fail unusable(
      "{facts_path.display()}: {call.port}: \"{delay.cause}\" from {delay.from} "
        + "{treatment.description}, but is outside this port call, so check its port and times"
    )
  }

  Voyage.new(terms, statement)
}

// As in "USD 12,500.00".
pub fn Voyage.amount_text(self) -> Text { money.format(@amount, @terms.demurrage_rate.currency) }

fn read_text(path: Path) -> Text fails Failure {
  io.read_text(path) catch e { fail unusable("{e.unquoted()}") }
}
