// Finds the time that a vessel pumped for beyond the hours that its owner warranted.
part of laytime

// `hours` is shared by all discharge ports. A delay with an excused cause isn't pumping time.
pub data Warranty is Json { hours: Hours, excused: List<Name> = [] }

data Period { from: Minute, to: Minute } where from < to

// Whether the warranty applies at a call, which then has to say when discharge commenced.
pub fn Terms.warrants_pumping_at(self, call: PortCall) -> Bool {
  @pumping is not none and call.operation is :discharge
}

// Adds a call's pumping minutes to `pumped`, and returns those beyond the warranty as pauses.
fn count_pumping(call: PortCall, terms: Terms, edit pumped: Size) -> List<Relief> {
  claim pumped == old pumped + pumped_at(call, terms)
  claim every minute: Int, is_on_demurrage: Bool {
    is_relieved(result, minute, is_on_demurrage) == is_slow(call, terms, minute, old pumped)
  }

  warranty = terms.pumping else return []
  var slow = List<Relief>()
  for period in pumping_periods(call, terms) {
    minutes_left = max(minutes_in(warranty.hours) - pumped, 0)
    if minutes_left < period.to - period.from {
      from = period.from + minutes_left
      slow.push(Relief { from, to: period.to, cause: "slow pumping", scope: :always })
    }

    pumped += period.to - period.from
  }

  slow
}

// Returns what's left of the discharge when the delays that the terms name are taken out. No two
// periods touch, or the time sheet would begin a new line between them.
fn pumping_periods(call: PortCall, terms: Terms) -> List<Period> {
  commenced = call.discharge_commenced else return []
  stops = call.delays
    .filter(delay => delay.from.minute < delay.to.minute and terms.treatment(delay) is not none)
    .sorted_by(delay => delay.from.minute)

  var periods = List<Period>(), from = commenced.minute
  for stop in stops {
    to = min(stop.from.minute, call.completed.minute)
    if from < to { periods.push(Period { from, to }) }
    from = max(from, stop.to.minute)
  }

  if from < call.completed.minute { periods.push(Period { from, to: call.completed.minute }) }
  periods
}
