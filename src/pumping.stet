// Finds the time that a vessel pumped for beyond the hours that its owner warranted.
part of laytime

// `hours` is shared by all discharge ports. A delay with an excused cause isn't pumping time.
pub data Warranty is Json { hours: Hours, excused: List<Name> = [] }

data Period { from: Minute, to: Minute } where from < to

// Whether the warranty applies at a call, which then has to say when discharge commenced.
pub fn Terms.warrants_pumping_at(self, call: PortCall) -> Bool {
  @pumping is not none and call.operation is :discharge
}

// Adds a call's pumping minutes to `pumped`, and returns those beyond the warranty as pauses.
fn count_pumping(call: PortCall, terms: Terms, edit pumped: Size) -> List<Relief> {
  claim pumped == old pumped + pumped_at(call, terms)
  claim every minute: Int, is_on_demurrage: Bool {
    is_relieved(result, minute, is_on_demurrage) == is_slow(call, terms, minute, old pumped)
  }

  warranty = terms.pumping else return []
  var slow = List<Relief>()
  periods = pumping_periods(call, terms)
  spec var reached: Int = call.all_fast.minute
  for at, period in periods {
    invariant reached == if at == 0 { call.all_fast.minute } else { periods[at - 1].to }
    invariant pumped == old pumped + pumped_until(call, terms, reached)
    invariant every relief in slow { relief.scope is :always }
    invariant every minute: Int {
      is_relieved(slow, minute, true)
        == (minute < reached and is_slow(call, terms, minute, old pumped))
    }

    proof pumps_evenly(call, terms, reached, period.from, false)
    proof pumps_evenly(call, terms, period.from, period.to, true)
    minutes_left = max(minutes_in(warranty.hours) - pumped, 0)
    if minutes_left < period.to - period.from {
      from = period.from + minutes_left
      slow.push(Relief { from, to: period.to, cause: "slow pumping", scope: :always })
    }

    pumped += period.to - period.from
    spec reached = period.to
  }

  proof pumps_evenly(call, terms, reached, call.completed.minute, false)
  slow
}

// Returns what's left of the discharge when the delays that the terms name are taken out. No two
// periods touch, or the time sheet would begin a new line between them.
fn pumping_periods(call: PortCall, terms: Terms) -> List<Period> {
  claim every minute: Int { is_within(result, minute) == is_pumping(call, terms, minute) }
  claim are_apart(result)
  claim every period in result {
    call.all_fast.minute <= period.from and period.to <= call.completed.minute
  }

  commenced = call.discharge_commenced else return []
  causes = terms.causes()
  stops = call.delays
    .filter(
      delay => delay.from.minute < delay.to.minute and treatment_of(delay, causes) is not none
    )
    .sorted_by(delay => delay.from.minute)

  var periods = List<Period>(), from = commenced.minute
  prove every minute: Int {
    is_pumping(call, terms, minute)
      == (commenced.minute <= minute < call.completed.minute and not is_during(stops, minute))
  }

  for at, stop in stops {
    invariant from >= commenced.minute
    invariant every period in periods {
      commenced.minute <= period.from and period.to < from and period.to <= call.completed.minute
    }

    invariant every done in stops[..at] { done.to.minute <= from }
    invariant every period in periods {
      every later in stops[at..] { period.to <= later.from.minute }
    }

    invariant every minute in commenced.minute..min(from, call.completed.minute) {
      is_within(periods, minute) == not is_during(stops[..at], minute)
    }

    to = min(stop.from.minute, call.completed.minute)
    if from < to { periods.push(Period { from, to }) }
    from = max(from, stop.to.minute)
  }

  if from < call.completed.minute { periods.push(Period { from, to: call.completed.minute }) }
  periods
}
