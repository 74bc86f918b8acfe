// What the count has to be, a minute at a time, from the statement of facts and the terms alone.
// Time that's used is in half minutes.
part of laytime

pub spec fn Tally.is_count_of(self, statement: Facts, terms: Terms) -> Bool {
  calls = statement.calls
  @allowed_minutes == exact_minutes(terms.allowed_hours)
    and @used == used_in(calls, terms)
    and @spans.size == calls.size
    and @pumping_minutes.size == calls.size
    and every at, call in calls {
      are_lines_for(@spans[at], call, terms, carried_from(calls[..at], terms))
        and @pumping_minutes[at] == pumped_at(call, terms)
    }
}

// The half minutes that were used at earlier ports, and the minutes that were pumped there.
spec data Carried { used: Int, pumped: Int }

spec fn carried_from(calls: [PortCall], terms: Terms) -> Carried {
  Carried { used: used_in(calls, terms), pumped: pumped_in(calls, terms) }
}

spec fn used_in(calls: [PortCall], terms: Terms) -> Int {
  last = calls.last() else return 0
  earlier = calls[..calls.size - 1]
  carried = Carried { used: used_in(earlier, terms), pumped: pumped_in(earlier, terms) }
  used_until(last, terms, last.hoses_disconnected.minute, carried)
}

spec fn used_until(call: PortCall, terms: Terms, until: Int, carried: Carried) -> Int {
  decreases max(until - start_of(call, terms), 0)

  if until <= start_of(call, terms) { return carried.used }
  used = used_until(call, terms, until - 1, carried)
  used + halves_for(call, terms, until - 1, used, carried.pumped)
}

// What one minute counts as.
spec fn halves_for(
  call: PortCall,
  terms: Terms,
  minute: Int,
  used: Int,
  pumped_on_arrival: Int,
) -> Int {
  is_on_demurrage = is_used_up(terms, used)
  if is_excepted(call, terms, minute, is_on_demurrage) { return 0 }
  if is_slow(call, terms, minute, pumped_on_arrival) { return 0 }
  if is_halved(call, terms, minute, is_on_demurrage) { return 1 }
  if is_on_demurrage { 2 } else { min(2, exact_halves(terms.allowed_hours) - used) }
}

spec fn start_of(call: PortCall, terms: Terms) -> Int {
  min(call.notice_tendered.minute + exact_minutes(terms.notice_hours), call.all_fast.minute)
}

spec fn is_used_up(terms: Terms, used: Int) -> Bool { used >= exact_halves(terms.allowed_hours) }

spec fn exact_minutes(hours: Hours) -> Int { hours.units * 60 / 100 }

spec fn exact_halves(hours: Hours) -> Int { 2 * exact_minutes(hours) }

spec fn is_excepted(call: PortCall, terms: Terms, minute: Int, is_on_demurrage: Bool) -> Bool {
  any delay in call.delays {
    delay.from.minute <= minute < delay.to.minute and any exception in terms.exceptions {
      delay.has_cause(exception.cause) and (exception.also_on_demurrage or not is_on_demurrage)
    }
  }
}

spec fn is_halved(call: PortCall, terms: Terms, minute: Int, is_on_demurrage: Bool) -> Bool {
  any delay in call.delays {
    delay.from.minute <= minute < delay.to.minute and any term in terms.half_time {
      delay.has_cause(term.cause) and (term.also_in_laytime or is_on_demurrage)
    }
  }
}

spec fn is_slow(call: PortCall, terms: Terms, minute: Int, pumped_on_arrival: Int) -> Bool {
  warranty = terms.pumping else return false
  is_pumping(call, terms, minute)
    and pumped_on_arrival + pumped_until(call, terms, minute) >= exact_minutes(warranty.hours)
}

spec fn is_pumping(call: PortCall, terms: Terms, minute: Int) -> Bool {
  commenced = call.discharge_commenced else return false
  commenced.minute <= minute < call.completed.minute and every delay in call.delays {
    if is_named(terms, delay) { minute < delay.from.minute or delay.to.minute <= minute }
  }
}

spec fn pumped_in(calls: [PortCall], terms: Terms) -> Int {
  calls.sum(call => pumped_at(call, terms))
}

spec fn pumped_at(call: PortCall, terms: Terms) -> Int {
  if terms.pumping is none { 0 } else { pumped_until(call, terms, call.completed.minute) }
}

spec fn pumped_until(call: PortCall, terms: Terms, until: Int) -> Int {
  decreases max(until - call.all_fast.minute, 0)

  if until <= call.all_fast.minute { return 0 }
  pumped_until(call, terms, until - 1) + if is_pumping(call, terms, until - 1) { 1 } else { 0 }
}

// The lines have each minute of the call's running time once, and mark it as the count does.
spec fn are_lines_for(lines: [Span], call: PortCall, terms: Terms, carried: Carried) -> Bool {
  run_from_to(lines, start_of(call, terms), call.hoses_disconnected.minute)
    and every line in lines { is_marked_right(line, call, terms, carried) }
}

spec fn run_from_to(lines: [Span], from: Int, to: Int) -> Bool {
  if lines.is_empty() { return from == to }
  lines[0].from == from
    and lines[lines.size - 1].to == to
    and every at in 1..lines.size { lines[at - 1].to == lines[at].from }
}

spec fn is_marked_right(line: Span, call: PortCall, terms: Terms, carried: Carried) -> Bool {
  every minute in line.from..line.to {
    used = used_until(call, terms, minute, carried)
    is_right_at(line.counting, call, terms, minute, used, carried.pumped)
  }
}

spec fn is_right_at(
  counting: Counting,
  call: PortCall,
  terms: Terms,
  minute: Int,
  used: Int,
  pumped_on_arrival: Int,
) -> Bool {
  opaque

  is_on_demurrage = is_used_up(terms, used)
  counting.is_right(
    is_excepted(call, terms, minute, is_on_demurrage)
      or is_slow(call, terms, minute, pumped_on_arrival),
    is_halved(call, terms, minute, is_on_demurrage),
    exact_halves(terms.allowed_hours) - used,
  )
}

spec fn Counting.is_right(self, is_stopped: Bool, is_half: Bool, halves_left: Int) -> Bool {
  match self {
    :excepted(_) => is_stopped
    :half_laytime(_) => not is_stopped and is_half and halves_left > 0
    :half_demurrage(_) => not is_stopped and is_half and halves_left <= 0
    :laytime => not is_stopped and not is_half and halves_left > 1
    :laytime_runs_out => not is_stopped and not is_half and halves_left == 1
    :demurrage => not is_stopped and not is_half and halves_left <= 0
  }
}

spec fn laytime_in(lines: [Span]) -> Int {
  lines.sum(line => match line.counting {
    :laytime => 2 * (line.to - line.from)
    :half_laytime(_) | :laytime_runs_out => line.to - line.from
    else => 0
  })
}

spec fn demurrage_in(lines: [Span]) -> Int {
  lines.sum(line => match line.counting {
    :demurrage => 2 * (line.to - line.from)
    :half_demurrage(_) => line.to - line.from
    else => 0
  })
}

// Whether any term has the delay's cause, whenever that term applies.
spec fn is_named(terms: Terms, delay: Delay) -> Bool {
  (any exception in terms.exceptions { delay.has_cause(exception.cause) })
    or (any term in terms.half_time { delay.has_cause(term.cause) })
    or (terms.pumping is some(warranty)
      and any cause in warranty.excused { delay.has_cause(cause) })
}

// Each such delay has an instant at which the vessel was at the port where it's listed.
pub spec fn has_own_delays(call: PortCall, terms: Terms) -> Bool {
  arrival = min(call.notice_tendered.minute, call.all_fast.minute)
  every delay in call.delays {
    if is_named(terms, delay) {
      max(delay.from.minute, arrival) <= min(delay.to.minute, call.hoses_disconnected.minute)
    }
  }
}

// No row that is a cause, or has one among its words, was taken for a moment, and so left out of
// the count. The first is said apart, so that it holds even if the search for words is wrong.
pub spec fn no_moment_names_a_cause(call: PortCall, terms: Terms) -> Bool {
  every moment in call.moments {
    every cause: Name {
      if lists_cause(terms, cause) {
        names.key(moment.name) != names.key(cause) and not names.has_words(moment.name, cause)
      }
    }
  }
}

spec fn lists_cause(terms: Terms, cause: Name) -> Bool {
  (any exception in terms.exceptions { exception.cause == cause })
    or (any term in terms.half_time { term.cause == cause })
    or (terms.pumping is some(warranty) and warranty.excused.has(cause))
}

// What a charterer would object to never happens, whatever the facts and the terms are.
pub proof fn nothing_is_overcharged(counted: Tally, statement: Facts, terms: Terms) {
  require counted.is_count_of(statement, terms)

  // No minute is on two lines, at one port or at two.
  claim every lines in counted.spans {
    every later in 0..lines.size {
      every earlier in 0..later { lines[earlier].to <= lines[later].from }
    }
  }

  claim every later in 0..counted.spans.size {
    every earlier in 0..later {
      every first in counted.spans[earlier] {
        every second in counted.spans[later] { first.to <= second.from }
      }
    }
  }

  // No line is for a time when the vessel wasn't in port.
  claim every at, call in statement.calls {
    every line in counted.spans[at] {
      call.arrival() <= line.from and line.to <= call.hoses_disconnected.minute
    }
  }

  // No laytime runs during an excepted delay, and no demurrage during one that's excepted then too.
  claim every at, call in statement.calls {
    every line in counted.spans[at] { respects_exceptions(line, call, terms) }
  }

  // Without this step, the last claim is only proved by a long search.
  prove every at, call in statement.calls {
    every line in counted.spans[at] { respects_exceptions(line, call, terms) }
  } by {
    lines_respect_exceptions(
      counted.spans[at],
      call,
      terms,
      carried_from(statement.calls[..at], terms),
    )
  }
}

spec fn respects_exceptions(line: Span, call: PortCall, terms: Terms) -> Bool {
  every minute in line.from..line.to {
    match line.counting {
      :laytime | :half_laytime(_) | :laytime_runs_out => not is_excepted(call, terms, minute, false)
      :demurrage | :half_demurrage(_) => not is_excepted(call, terms, minute, true)
      :excepted(_) => true
    }
  }
}

// Whether these are `terms` with no half time and no pumping warranty.
pub spec fn Terms.is_plain_form_of(self, terms: Terms) -> Bool {
  @allowed_hours == terms.allowed_hours
    and @notice_hours == terms.notice_hours
    and @exceptions == terms.exceptions
    and @half_time.is_empty()
    and @pumping is none
}

// Half time and a pumping warranty never add to the time that's used, though they move the minute
// at which laytime runs out, and with it which exceptions apply.
pub proof fn relief_never_adds_time(calls: [PortCall], terms: Terms, plain: Terms) {
  require plain.is_plain_form_of(terms)
  claim used_in(calls, terms) <= used_in(calls, plain)
  claim used_in(calls, plain) % 2 == 0
  decreases calls.size

  if calls.last() is some(last) {
    earlier = calls[..calls.size - 1]
    relief_never_adds_time(earlier, terms, plain)
    stays_behind(
      last,
      terms,
      plain,
      last.hoses_disconnected.minute,
      carried_from(earlier, terms),
      carried_from(earlier, plain),
    )
  }
}

pub proof fn moments_take_no_time(calls: [PortCall], others: [PortCall], terms: Terms) {
  require facts.differ_only_in_moments(calls, others)
  claim used_in(calls, terms) == used_in(others, terms)
  claim pumped_in(calls, terms) == pumped_in(others, terms)
  decreases calls.size

  if calls.last() is some(last) {
    at = calls.size - 1
    moments_take_no_time(calls[..at], others[..at], terms)
  }
}

// The rest only helps to prove that the code gives that count.

spec fn is_relieved(reliefs: [Relief], minute: Int, is_on_demurrage: Bool) -> Bool {
  any relief in reliefs {
    relief.from <= minute < relief.to
      and relief.scope != if is_on_demurrage { Scope.in_laytime } else { Scope.on_demurrage }
  }
}

spec fn Relief.comes_from(self, delays: [Delay], causes: [(Name, Scope)]) -> Bool {
  any delay in delays {
    any term in causes { delay.has_cause(term.0) and @is_for(delay, term.1) }
  }
}

spec fn has_reliefs(reliefs: [Relief], delay: Delay, causes: [(Name, Scope)]) -> Bool {
  every term in causes {
    if delay.has_cause(term.0) {
      any relief in reliefs { relief.is_for(delay, term.1) }
    }
  }
}

spec fn Relief.is_for(self, delay: Delay, scope: Scope) -> Bool {
  @from == delay.from.minute and @to == delay.to.minute and @scope == scope
}

// If no relief begins or ends in a span, each of its minutes counts as its first does, unless
// laytime runs out in it.
proof fn span_counts_as_one(span: Span, call: PortCall, terms: Terms, to: Int, carried: Carried) {
  spec used = used_until(call, terms, span.from, carried)

  require start_of(call, terms) <= span.from <= to <= span.to
  require every minute in span.from..span.to {
    span.counting.is_right(
      is_excepted(call, terms, minute, is_used_up(terms, used))
        or is_slow(call, terms, minute, carried.pumped),
      is_halved(call, terms, minute, is_used_up(terms, used)),
      exact_halves(terms.allowed_hours) - used,
    )
  }

  require is_used_up(terms, used) or used + span.counted() <= exact_halves(terms.allowed_hours)

  claim used_until(call, terms, to, carried)
    == used + match span.counting {
      :laytime | :demurrage => 2 * (to - span.from)
      :excepted(_) => 0
      else => to - span.from
    }

  claim if to == span.to { is_marked_right(span, call, terms, carried) }
  claim every minute in span.from..to {
    is_right_at(
      span.counting,
      call,
      terms,
      minute,
      used_until(call, terms, minute, carried),
      carried.pumped,
    )
  }

  decreases to - span.from

  if to > span.from {
    span_counts_as_one(span, call, terms, to - 1, carried)
    prove is_right_at(span.counting, call, terms, to - 1, used, carried.pumped)
  }
}

proof fn lines_respect_exceptions(lines: [Span], call: PortCall, terms: Terms, carried: Carried) {
  require every line in lines { is_marked_right(line, call, terms, carried) }
  claim every line in lines { respects_exceptions(line, call, terms) }
}

spec fn is_within(periods: [Period], minute: Int) -> Bool {
  any period in periods { period.from <= minute < period.to }
}

spec fn is_during(stops: [Delay], minute: Int) -> Bool {
  any stop in stops { stop.from.minute <= minute < stop.to.minute }
}

spec fn are_apart(periods: [Period]) -> Bool {
  every later in 0..periods.size {
    every earlier in 0..later { periods[earlier].to < periods[later].from }
  }
}

// A stretch in which the pumps run throughout, or not at all, can be added at once.
proof fn pumps_evenly(call: PortCall, terms: Terms, from: Int, to: Int, is_running: Bool) {
  require call.all_fast.minute <= from <= to
  require every minute in from..to { is_pumping(call, terms, minute) == is_running }

  claim every minute in from..=to {
    pumped_until(call, terms, minute)
      == pumped_until(call, terms, from) + if is_running { minute - from } else { 0 }
  }

  decreases to - from

  if to > from { pumps_evenly(call, terms, from, to - 1, is_running) }
}

// A count that's behind the plain one on arrival never overtakes it.
proof fn stays_behind(
  call: PortCall,
  terms: Terms,
  plain: Terms,
  until: Int,
  carried: Carried,
  plain_carried: Carried,
) {
  require plain.is_plain_form_of(terms)
  require carried.used <= plain_carried.used and plain_carried.used % 2 == 0
  claim used_until(call, terms, until, carried) <= used_until(call, plain, until, plain_carried)
  claim used_until(call, plain, until, plain_carried) % 2 == 0
  decreases max(until - start_of(call, terms), 0)

  if until > start_of(call, terms) {
    stays_behind(call, terms, plain, until - 1, carried, plain_carried)
  }
}
