// Reads a voyage folder, and works out what's owed for the voyage.
import io
import json
import ./charter { Charter }
import ./checks
import ./facts { Facts }
import ./failure { Failure, unusable }
import ./laytime { Tally }
import ./money { Money }
import ./names
import ./stamp { Stamp }

pub type Voyage {
  pub readonly terms: Charter,
  pub readonly statement: Facts,
  pub readonly tally: Tally,
  pub readonly amount: Money,
  pub readonly deadline: Stamp,
}
  // The time is counted from this voyage's own statement of facts and terms.
  claim @tally.is_count_of(@statement, @terms.laytime)

  // The amount is the charter's rate for the time on demurrage.
  claim @terms.demurrage_rate.charge(@tally.demurrage()) == @amount

  // The deadline is the clause's days after discharge was completed.
  claim @deadline.minute == @statement.discharge_completed().minute + @terms.time_bar.days * 1440

// A charterer is never billed more for having agreed half time or a pumping warranty.
pub proof fn relief_never_raises_a_claim(sailed: Voyage, plain: Voyage) {
  require plain.statement.calls == sailed.statement.calls
  require plain.terms.demurrage_rate == sailed.terms.demurrage_rate
  require plain.terms.laytime.is_plain_form_of(sailed.terms.laytime)
  claim sailed.amount <= plain.amount

  laytime.relief_never_adds_time(sailed.statement.calls, sailed.terms.laytime, plain.terms.laytime)
}

// Listing a moment never changes the amount or the deadline.
pub proof fn moments_never_change_a_claim(sailed: Voyage, plain: Voyage) {
  require plain.terms == sailed.terms
  require facts.differ_only_in_moments(sailed.statement.calls, plain.statement.calls)
  claim sailed.amount == plain.amount and sailed.deadline.minute == plain.deadline.minute

  laytime.moments_take_no_time(sailed.statement.calls, plain.statement.calls, sailed.terms.laytime)
}

pub fn Voyage.new(take terms: Charter, take statement: Facts) -> Voyage fails Failure {
  claim if succeeds {
    result.terms == old terms and result.statement == old statement
  }

  tally = laytime.tally(statement, terms.laytime)
  amount = terms.demurrage_rate.charge(tally.demurrage())
    else fail unusable("the demurrage comes to more than can be counted in cents")
  deadline = terms.time_bar.deadline(statement.discharge_completed())
    else fail unusable("the time-bar clause puts the deadline after the year 9999")
  Voyage { terms, statement, tally, amount, deadline }
}

// As in "USD 12,500.00".
pub fn Voyage.amount_text(self) -> Text { money.format(@amount, @terms.demurrage_rate.currency) }

pub fn load(folder: Path) -> Voyage fails Failure {
  claim if succeeds { result.terms.time_bar.lists_each_once() }
  claim if succeeds { names.are_distinct(result.terms.laytime.half_time_causes()) }
  claim if succeeds {
    every call in result.statement.calls { laytime.has_own_delays(call, result.terms.laytime) }
  }

  claim if succeeds {
    every call in result.statement.calls {
      laytime.no_moment_names_a_cause(call, result.terms.laytime)
    }
  }

  claim if succeeds and result.terms.laytime.pumping is not none {
    every call in result.statement.calls {
      call.operation is :loading or call.discharge_commenced is not none
    }
  }

  terms = read_charter("{folder}/charter.json")
  statement = read_statement("{folder}/facts.csv", terms.laytime)
  Voyage.new(terms, statement)
}

fn read_charter(path: Path) -> Charter fails Failure {
  terms = json.decode_strict<Charter>(read_text(path)) catch json.Error(e) {
    fail wrong_in(path, "{e}")
  }

  if checks.charter_problem(terms) is some(problem) { fail wrong_in(path, problem) }
  terms
}

fn read_statement(path: Path, terms: laytime.Terms) -> Facts fails Failure {
  claim if succeeds {
    every call in result.calls { checks.suits_terms(call, terms) }
  }

  statement = facts.parse(read_text(path)) catch facts.Invalid(e) { fail wrong_in(path, e.message) }
  for call in statement.calls {
    if checks.call_problem(call, terms) is some(problem) {
      fail wrong_in(path, "{call.port}: {problem}")
    }
  }

  statement
}

fn read_text(path: Path) -> Text fails Failure {
  io.read_text(path) catch e { fail unusable("{e.unquoted()}") }
}

fn wrong_in(path: Path, problem: Str) -> Failure { unusable("{path.display()}: {problem}") }
