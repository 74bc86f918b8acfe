// Counts the time that a voyage used in port, under the charter's laytime terms.
part causes, laytime_rules, pumping

import json { Json }
import ./facts { Delay, Facts, PortCall }
import ./names { Name }
import ./stamp { Halves, Minute }

pub type Hundredths = Decimal(2)

pub type Hours = Hundredths
  where it >= 0 and it.units % 5 == 0, "must be 0 or more hours that come to whole minutes"

// A cause of delay that doesn't count. Once on demurrage, always on demurrage, unless the charter
// says that this cause is excepted then too.
pub data Exception is Json { cause: Name, also_on_demurrage: Bool = false }

// A cause of delay that counts half on demurrage, and in laytime only if the charter says so.
pub data HalfTime is Json { cause: Name, also_in_laytime: Bool = false }

pub data Terms is Json {
  allowed_hours: Hours,
  notice_hours: Hours,
  exceptions: List<Exception>,
  half_time: List<HalfTime> = [],
  pumping: Warranty?,
}

// When an exception, a half-time term or the pumping warranty applies.
type Scope = in_laytime | on_demurrage | always

// A period that one of those terms covers.
data Relief { from: Minute, to: Minute, cause: Name, scope: Scope }

// The part of a port call in which time runs. Pauses stop the count, and halvings halve it.
data Stay { from: Minute, to: Minute, pauses: List<Relief>, halvings: List<Relief> }
  where from <= to

pub type Counting =
  | laytime
  | half_laytime(cause: Name)
  | laytime_runs_out  // It's one minute, for which only half a minute of laytime was left.
  | demurrage
  | half_demurrage(cause: Name)
  | excepted(cause: Name)

pub data Span { from: Minute, to: Minute, counting: Counting } where from < to

// `used` includes the time on demurrage. `spans` and `pumping_minutes` have an item for each port
// call, and pumping is only counted under a warranty.
pub type Tally {
  pub readonly allowed_minutes: Int,
  pub readonly used: Halves,
  pub readonly spans: List<List<Span>>,
  pub readonly pumping_minutes: List<Size>,
} where allowed_minutes >= 0
  // The time sheet's lines add up to its totals.
  claim @spans.sum(lines => laytime_in(lines)) == min(@used, 2 * @allowed_minutes)
  claim @spans.sum(lines => demurrage_in(lines)) == max(@used - 2 * @allowed_minutes, 0)

pub fn Tally.demurrage(self) -> Halves {
  claim result == max(@used - 2 * @allowed_minutes, 0)

  if @used / 2 >= @allowed_minutes { @used - 2 * @allowed_minutes } else { 0 }
}

pub fn tally(statement: Facts, terms: Terms) -> Tally {
  claim result.is_count_of(statement, terms)

  // Nobody is charged for more time than the vessel spent in port.
  claim result.used
    <= 2 * statement.calls.sum(call => call.hoses_disconnected.minute - call.arrival())

  calls = statement.calls
  var used: Halves = 0, spans = List<List<Span>>()
  var pumped: Size = 0, pumping_minutes = List<Size>()
  for at, call in calls {
    // These two totals are all that one port carries to the next.
    invariant used == used_in(calls[..at], terms) and spans.size == at
    invariant pumped == pumped_in(calls[..at], terms) and pumping_minutes.size == at

    pumped_on_arrival = pumped
    spans.push(count_call(call, terms, edit used, edit pumped))
    pumping_minutes.push(pumped - pumped_on_arrival)
  }

  Tally { allowed_minutes: minutes_in(terms.allowed_hours), used, spans, pumping_minutes }
}

pub fn minutes_in(hours: Hours) -> Int {
  claim result * 100 == hours.units * 60

  hours.units / 5 * 3
}

// Time runs from the end of the notice time or from all fast, whichever is first, until the hoses
// are disconnected.
fn stay_of(call: PortCall, terms: Terms, slow_pumping: [Relief]) -> Stay {
  claim result.from == start_of(call, terms) and result.to == call.hoses_disconnected.minute
  claim every minute: Int, is_on_demurrage: Bool {
    is_relieved(result.pauses, minute, is_on_demurrage)
      == (is_excepted(call, terms, minute, is_on_demurrage)
        or is_relieved(slow_pumping, minute, is_on_demurrage))
  }

  claim every minute: Int, is_on_demurrage: Bool {
    is_relieved(result.halvings, minute, is_on_demurrage)
      == is_halved(call, terms, minute, is_on_demurrage)
  }

  exceptions = terms.exceptions.map(term => {
    (term.cause, if term.also_on_demurrage { Scope.always } else { Scope.in_laytime })
  })

  half_time = terms.half_time.map(term => {
    (term.cause, if term.also_in_laytime { Scope.always } else { Scope.on_demurrage })
  })

  notice_ends = call.notice_tendered.minute + minutes_in(terms.notice_hours)
  Stay {
    from: min(notice_ends, call.all_fast.minute),
    to: call.hoses_disconnected.minute,
    pauses: reliefs_for(call.delays, exceptions) + slow_pumping,
    halvings: reliefs_for(call.delays, half_time),
  }
}

// They keep the delays' order, which decides the cause that a line names.
fn reliefs_for(delays: [Delay], causes: [(Name, Scope)]) -> List<Relief> {
  claim every relief in result { relief.comes_from(delays, causes) }
  claim every delay in delays { has_reliefs(result, delay, causes) }

  var reliefs = List<Relief>()
  for at, delay in delays {
    for (cause, scope) in causes {
      // The earlier delays keep their reliefs.
      invariant every done in delays[..at] { has_reliefs(reliefs, done, causes) }

      if not delay.has_cause(cause) { continue }
      reliefs.push(Relief {
        from: delay.from.minute,
        to: delay.to.minute,
        cause: delay.cause,
        scope,
      })
    }
  }

  reliefs
}

// Cuts a call's running time into spans, and adds them to `used` and its pumping to `pumped`.
fn count_call(call: PortCall, terms: Terms, edit used: Halves, edit pumped: Size) -> List<Span> {
  spec allowance = exact_halves(terms.allowed_hours)
  spec carried = Carried { used: old used, pumped: old pumped }

  claim pumped == old pumped + pumped_at(call, terms)
  claim used == used_until(call, terms, call.hoses_disconnected.minute, carried)
  claim used - old used <= 2 * (call.hoses_disconnected.minute - call.arrival())
  claim are_lines_for(result, call, terms, carried)
  claim laytime_in(result) == min(used, allowance) - min(old used, allowance)
  claim demurrage_in(result) == max(used, allowance) - max(old used, allowance)

  stay = stay_of(call, terms, count_pumping(call, terms, edit pumped))
  allowed = 2 * i128(minutes_in(terms.allowed_hours))  // It may be too large for an Int.
  var spans = List<Span>(), from = stay.from
  while from < stay.to {
    invariant used == used_until(call, terms, from, carried)
    invariant used - old used <= 2 * (from - stay.from)
    invariant laytime_in(spans) == min(used, allowed) - min(old used, allowed)
    invariant demurrage_in(spans) == max(used, allowed) - max(old used, allowed)

    // Each line so far says how its minutes count.
    invariant every span in spans { is_marked_right(span, call, terms, carried) }

    span = next_span(stay, from, allowed - used)

    // This is why a whole span can be added at once.
    proof span_counts_as_one(span, call, terms, span.to, carried)
    used += span.counted()
    from = span.to
    spans.push(span)
  }

  spans
}

fn Span.counted(self) -> Halves {
  match @counting {
    :laytime | :demurrage => 2 * (@to - @from)
    :half_laytime(_) | :laytime_runs_out | :half_demurrage(_) => @to - @from
    :excepted(_) => 0
  }
}

// Returns the span from `from` until a pause or a halving begins or ends, laytime runs out or the
// stay is over.
fn next_span(stay: Stay, from: Minute, halves_left: i128) -> Span {
  require from < stay.to
  claim result.from == from and result.to <= stay.to
  claim every minute in from..result.to {
    result.counting.is_right(
      is_relieved(stay.pauses, minute, halves_left <= 0),
      is_relieved(stay.halvings, minute, halves_left <= 0),
      halves_left,
    )
  }

  claim halves_left <= 0 or result.counted() <= halves_left

  to = next_edge(stay.halvings, from, next_edge(stay.pauses, from, stay.to))
  is_on_demurrage = halves_left <= 0
  if first_cause(stay.pauses, from, is_on_demurrage) is some(cause) {
    return Span { from, to, counting: :excepted(cause) }
  }

  if first_cause(stay.halvings, from, is_on_demurrage) is some(cause) {
    if is_on_demurrage { return Span { from, to, counting: :half_demurrage(cause) } }
    minutes = Int(min(to - from, halves_left))
    return Span { from, to: from + minutes, counting: :half_laytime(cause) }
  }

  if is_on_demurrage { return Span { from, to, counting: :demurrage } }
  if halves_left == 1 {
    return Span { from, to: from + 1, counting: :laytime_runs_out }
  }

  Span { from, to: from + Int(min(to - from, halves_left / 2)), counting: :laytime }
}

// Returns the first time after `from` at which a relief begins or ends, or else `end`.
fn next_edge(reliefs: [Relief], from: Minute, end: Minute) -> Minute {
  require from < end
  claim from < result <= end
  claim every relief in reliefs {
    not (from < relief.from < result) and not (from < relief.to < result)
  }

  var to = end
  for relief in reliefs {
    if from < relief.from < to { to = relief.from }
    if from < relief.to < to { to = relief.to }
  }

  to
}

fn first_cause(reliefs: [Relief], minute: Minute, is_on_demurrage: Bool) -> Name? {
  reliefs.first_where(relief => relief.applies(minute, is_on_demurrage))?.cause
}

fn Relief.applies(self, minute: Int, is_on_demurrage: Bool) -> Bool {
  @from <= minute < @to and match @scope {
    :in_laytime => not is_on_demurrage
    :on_demurrage => is_on_demurrage
    :always => true
  }
}
