// Counts the time that a voyage used in port, under the charter's laytime terms.
import json { Json }
import ./facts { Facts, PortCall }
import ./names { Name }
import ./stamp { Minute }

type Hundredths = Decimal(2)

pub type Hours = Hundredths
  where it >= 0 and it.units % 5 == 0, "must be 0 or more hours that come to whole minutes"

// A cause of delay that doesn't count. Once on demurrage, always on demurrage, unless the charter
// says that this cause is excepted then too.
pub data Exception is Json { cause: Name, also_on_demurrage: Bool = false }

pub data Terms is Json { allowed_hours: Hours, notice_hours: Hours, exceptions: List<Exception> }

// A delay whose cause is excepted.
data Pause { from: Minute, to: Minute, cause: Name, also_on_demurrage: Bool }

// The part of a port call in which time runs.
data Stay { from: Minute, to: Minute, pauses: List<Pause> } where from <= to

pub type Counting = laytime | demurrage | excepted(cause: Name)
pub data Span { from: Minute, to: Minute, counting: Counting } where from < to

// In minutes. `spans` has a list for each port call, and `used` includes the time on demurrage.
pub data Tally { allowed: Int, used: Size, spans: List<List<Span>> } where allowed >= 0

pub fn Tally.demurrage(self) -> Size {
  claim result == max(@used - @allowed, 0)

  if @used > @allowed { @used - @allowed } else { 0 }
}

pub fn tally(statement: Facts, terms: Terms) -> Tally {
  count_stays(statement.calls.map(call => stay_of(call, terms)), minutes_in(terms.allowed_hours))
}

pub fn minutes_in(hours: Hours) -> Int {
  claim result * 100 == hours.units * 60

  hours.units / 5 * 3
}

// Time runs from the end of the notice time or from all fast, whichever is first, until the hoses
// are disconnected.
fn stay_of(call: PortCall, terms: Terms) -> Stay {
  var pauses = List<Pause>()
  for delay in call.delays {
    for exception in terms.exceptions {
      if names.key(exception.cause) != names.key(delay.cause) { continue }
      pauses.push(Pause {
        from: delay.from.minute,
        to: delay.to.minute,
        cause: delay.cause,
        also_on_demurrage: exception.also_on_demurrage,
      })
    }
  }

  notice_ends = call.notice_tendered.minute + minutes_in(terms.notice_hours)
  Stay { from: min(notice_ends, call.all_fast.minute), to: call.hoses_disconnected.minute, pauses }
}

fn count_stays(stays: [Stay], allowed: Int) -> Tally {
  require allowed >= 0

  // The time used is what a count of one minute at a time would give.
  claim result.allowed == allowed and result.used == used_in(stays, allowed)

  // Nobody is charged for more time than the vessel spent in port.
  claim result.used <= stays.sum(stay => stay.to - stay.from)

  var used: Size = 0, spans = List<List<Span>>()
  for at, stay in stays {
    invariant used == used_in(stays[..at], allowed)

    spans.push(count_stay(stay, allowed, edit used))
  }

  Tally { allowed, used, spans }
}

// Cuts a stay into spans, and adds those that count to `used`.
fn count_stay(stay: Stay, allowed: Int, edit used: Size) -> List<Span> {
  require allowed >= 0
  claim used == used_until(stay, stay.to, allowed, old used)
  claim used - old used <= stay.to - stay.from

  // The lines of the time sheet add up to the time that's used.
  claim used - old used == result.sum(span => counted_minutes(span))

  var spans = List<Span>(), from = stay.from
  while from < stay.to {
    invariant used == used_until(stay, from, allowed, old used)

    span = next_span(stay, from, allowed - used)

    // This is why a whole span can be added at once.
    proof span_counts_as_one(stay, from, span.to, allowed, old used)
    if span.counting is not :excepted(_) { used += span.to - span.from }
    from = span.to
    spans.push(span)
  }

  spans
}

// Returns the span from `from` until a pause begins or ends, laytime runs out or the stay is over.
fn next_span(stay: Stay, from: Minute, laytime_left: Int) -> Span {
  require from < stay.to
  claim result.from == from and result.to <= stay.to
  claim is_unbroken(stay, from, result.to)
  claim (result.counting is :excepted(_)) == is_excepted(stay, from, laytime_left <= 0)
  claim if result.counting is :laytime { result.to - from <= laytime_left }
  claim if result.counting is :demurrage { laytime_left <= 0 }

  var to = stay.to
  for pause in stay.pauses {
    if from < pause.from < to { to = pause.from }
    if from < pause.to < to { to = pause.to }
  }

  is_on_demurrage = laytime_left <= 0
  stopped_by = stay.pauses.first_where(pause => {
    pause.from <= from < pause.to and (pause.also_on_demurrage or not is_on_demurrage)
  })

  if stopped_by is some(pause) { return Span { from, to, counting: :excepted(pause.cause) } }
  if is_on_demurrage { return Span { from, to, counting: :demurrage } }
  Span { from, to: from + min(to - from, laytime_left), counting: :laytime }
}

// What the count has to be, a minute at a time.

spec fn used_in(stays: [Stay], allowed: Int) -> Int {
  last = stays.last() else return 0
  used_until(last, last.to, allowed, used_in(stays[..stays.size - 1], allowed))
}

spec fn used_until(stay: Stay, until: Int, allowed: Int, used_on_arrival: Int) -> Int {
  decreases max(until - stay.from, 0)

  if until <= stay.from { return used_on_arrival }
  used = used_until(stay, until - 1, allowed, used_on_arrival)
  if is_excepted(stay, until - 1, used >= allowed) { used } else { used + 1 }
}

spec fn is_excepted(stay: Stay, minute: Int, is_on_demurrage: Bool) -> Bool {
  any pause in stay.pauses {
    pause.from <= minute < pause.to and (pause.also_on_demurrage or not is_on_demurrage)
  }
}

spec fn counted_minutes(span: Span) -> Int {
  if span.counting is :excepted(_) { 0 } else { span.to - span.from }
}

// No pause begins or ends between these times.
spec fn is_unbroken(stay: Stay, from: Int, to: Int) -> Bool {
  every pause in stay.pauses { not (from < pause.from < to) and not (from < pause.to < to) }
}

// Every minute of an unbroken span counts as its first does, unless laytime runs out in it.
proof fn span_counts_as_one(stay: Stay, from: Int, to: Int, allowed: Int, used_on_arrival: Int) {
  spec used = used_until(stay, from, allowed, used_on_arrival)
  spec is_stopped = is_excepted(stay, from, used >= allowed)

  require stay.from <= from <= to and is_unbroken(stay, from, to)
  require is_stopped or used >= allowed or used + (to - from) <= allowed

  claim used_until(stay, to, allowed, used_on_arrival)
    == if is_stopped { used } else { used + (to - from) }

  decreases to - from

  if to > from {
    span_counts_as_one(stay, from, to - 1, allowed, used_on_arrival)
  }
}
