// Counts the time that a voyage used in port, under the charter's laytime terms.
part laytime_rules

import json { Json }
import ./facts { Delay, Facts, PortCall }
import ./names { Name }
import ./stamp { Halves, Minute }

type Hundredths = Decimal(2)

pub type Hours = Hundredths
  where it >= 0 and it.units % 5 == 0, "must be 0 or more hours that come to whole minutes"

// A cause of delay that doesn't count. Once on demurrage, always on demurrage, unless the charter
// says that this cause is excepted then too.
pub data Exception is Json { cause: Name, also_on_demurrage: Bool = false }

pub data Terms is Json { allowed_hours: Hours, notice_hours: Hours, exceptions: List<Exception> }

// A delay whose cause is excepted.
data Pause { from: Minute, to: Minute, cause: Name, also_on_demurrage: Bool }

// The part of a port call in which time runs.
data Stay { from: Minute, to: Minute, pauses: List<Pause> } where from <= to

pub type Counting = laytime | demurrage | excepted(cause: Name)
pub data Span { from: Minute, to: Minute, counting: Counting } where from < to

// `spans` has a list for each port call, and `used` includes the time on demurrage.
pub type Tally {
  pub readonly allowed_minutes: Int,
  pub readonly used: Halves,
  pub readonly spans: List<List<Span>>,
} where allowed_minutes >= 0
  // The time sheet's lines add up to its totals.
  claim @spans.sum(lines => laytime_in(lines)) == min(@used, 2 * @allowed_minutes)
  claim @spans.sum(lines => demurrage_in(lines)) == max(@used - 2 * @allowed_minutes, 0)

pub fn Tally.demurrage(self) -> Halves {
  claim result == max(@used - 2 * @allowed_minutes, 0)

  if @used / 2 >= @allowed_minutes { @used - 2 * @allowed_minutes } else { 0 }
}

pub fn tally(statement: Facts, terms: Terms) -> Tally {
  spec allowed = exact_halves(terms.allowed_hours)

  claim result.is_count_of(statement, terms)

  // Nobody is charged for more time than the vessel spent in port.
  claim result.used
    <= 2 * statement.calls.sum(call => call.hoses_disconnected.minute - call.arrival())

  calls = statement.calls
  var used: Halves = 0, spans = List<List<Span>>()
  for at, call in calls {
    invariant used == used_in(calls[..at], terms) and spans.size == at
    invariant every done in 0..at {
      are_lines_for(spans[done], calls[done], terms, used_in(calls[..done], terms))
    }

    invariant spans.sum(lines => laytime_in(lines)) == min(used, allowed)
    invariant spans.sum(lines => demurrage_in(lines)) == max(used - allowed, 0)

    spans.push(count_call(call, terms, edit used))
  }

  Tally { allowed_minutes: minutes_in(terms.allowed_hours), used, spans }
}

pub fn minutes_in(hours: Hours) -> Int {
  claim result * 100 == hours.units * 60

  hours.units / 5 * 3
}

fn Exception.covers(self, delay: Delay) -> Bool {
  claim if @cause == delay.cause { result }

  names.key(@cause) == names.key(delay.cause)
}

// Finds an excepted delay that doesn't even touch its call. It was probably typed with the wrong
// port or date, and the time that it should have stopped would be charged for.
pub fn stray_exception(call: PortCall, terms: Terms) -> Delay? {
  claim (result is none) == has_own_exceptions(call, terms)

  call.delays.first_where(delay => {
    (delay.to.minute < call.arrival() or delay.from.minute > call.hoses_disconnected.minute)
      and terms.exceptions.any(exception => exception.covers(delay))
  })
}

// Time runs from the end of the notice time or from all fast, whichever is first, until the hoses
// are disconnected.
fn stay_of(call: PortCall, terms: Terms) -> Stay {
  claim result.from == start_of(call, terms) and result.to == call.hoses_disconnected.minute
  claim every minute: Int, is_on_demurrage: Bool {
    is_paused(result.pauses, minute, is_on_demurrage)
      == is_excepted(call, terms, minute, is_on_demurrage)
  }

  var pauses = List<Pause>()
  for at, delay in call.delays {
    for exception in terms.exceptions {
      invariant every pause in pauses { pause.comes_from(call.delays, terms.exceptions) }
      invariant every done in call.delays[..at] { has_pauses(pauses, done, terms.exceptions) }

      if not exception.covers(delay) { continue }
      pauses.push(Pause {
        from: delay.from.minute,
        to: delay.to.minute,
        cause: delay.cause,
        also_on_demurrage: exception.also_on_demurrage,
      })
    }
  }

  notice_ends = call.notice_tendered.minute + minutes_in(terms.notice_hours)
  Stay { from: min(notice_ends, call.all_fast.minute), to: call.hoses_disconnected.minute, pauses }
}

// Cuts a call's running time into spans, and adds those that count to `used`.
fn count_call(call: PortCall, terms: Terms, edit used: Halves) -> List<Span> {
  spec allowed = exact_halves(terms.allowed_hours)

  proved require used % 2 == 0
  claim used % 2 == 0
  claim used == used_until(call, terms, call.hoses_disconnected.minute, old used)
  claim used - old used <= 2 * (call.hoses_disconnected.minute - call.arrival())
  claim are_lines_for(result, call, terms, old used)
  claim laytime_in(result) == min(used, allowed) - min(old used, allowed)
  claim demurrage_in(result) == max(used, allowed) - max(old used, allowed)

  stay = stay_of(call, terms)
  allowed_minutes = minutes_in(terms.allowed_hours)
  var spans = List<Span>(), from = stay.from
  while from < stay.to {
    invariant used == used_until(call, terms, from, old used)
    invariant used % 2 == 0
    invariant run_from_to(spans, stay.from, from)
    invariant every span in spans { is_marked_right(span, call, terms, old used) }
    invariant laytime_in(spans) == min(used, allowed) - min(old used, allowed)
    invariant demurrage_in(spans) == max(used, allowed) - max(old used, allowed)

    span = next_span(stay, from, allowed_minutes - used / 2)

    // This is why a whole span can be added at once.
    proof span_counts_as_one(call, terms, from, span.to, old used)
    if span.counting is not :excepted(_) { used += 2 * (span.to - span.from) }
    from = span.to
    spans.push(span)
  }

  spans
}

// Returns the span from `from` until a pause begins or ends, laytime runs out or the stay is over.
fn next_span(stay: Stay, from: Minute, laytime_left: Int) -> Span {
  require from < stay.to
  claim result.from == from and result.to <= stay.to
  claim every minute in from..result.to {
    (result.counting is :excepted(_)) == is_paused(stay.pauses, minute, laytime_left <= 0)
  }

  claim if result.counting is :laytime { result.to - from <= laytime_left }
  claim if result.counting is :demurrage { laytime_left <= 0 }

  var to = stay.to
  for at, pause in stay.pauses {
    invariant every done in stay.pauses[..at] {
      not (from < done.from < to) and not (from < done.to < to)
    }

    if from < pause.from < to { to = pause.from }
    if from < pause.to < to { to = pause.to }
  }

  is_on_demurrage = laytime_left <= 0
  stopped_by = stay.pauses.first_where(pause => {
    pause.from <= from < pause.to and (pause.also_on_demurrage or not is_on_demurrage)
  })

  if stopped_by is some(pause) { return Span { from, to, counting: :excepted(pause.cause) } }
  if is_on_demurrage { return Span { from, to, counting: :demurrage } }
  Span { from, to: from + min(to - from, laytime_left), counting: :laytime }
}
