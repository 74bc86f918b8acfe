// Finds what's wrong in a voyage's files, once each has been read. Only the first problem is
// reported, so a clerk would notice a change in the order of these checks.
import ./charter { Charter }
import ./facts { Delay, PortCall, PortMoment }
import ./laytime { AgreedCause, Terms, Treatment }
import ./names

pub fn charter_problem(terms: Charter) -> Text? {
  claim (result is none)
    == (terms.time_bar.lists_each_once() and names.are_distinct(terms.laytime.half_time_causes()))

  if terms.time_bar.repeated_name() is some(name) {
    return "the time-bar clause lists \"{name}\" twice, so give each document its own name"
  }

  if names.first_repeated(terms.laytime.half_time_causes()) is some(cause) {
    return "half_time lists \"{cause}\" twice"
  }

  none
}

// Says why a call would be miscounted under these terms.
pub fn call_problem(call: PortCall, terms: Terms) -> Text? {
  claim (result is none) == suits_terms(call, terms)

  if terms.warrants_pumping_at(call) and call.discharge_commenced is none {
    return `the pumping warranty needs a row for "discharge commenced", with no "to" time`
  }

  if moment_naming_cause(call, terms) is some((moment, cause)) {
    return "the moment \"{moment.name}\" at {moment.at} "
      + "names a cause that {cause.treatment.description}, "
      + "so enter one delay called \"{cause.name}\" in its place, with a \"to\" time"
  }

  if stray_delay(call, terms) is some((delay, treatment)) {
    return "\"{delay.cause}\" from {delay.from} {treatment.description}, "
      + "but is outside this port call, so check its port and times"
  }

  none
}

pub spec fn suits_terms(call: PortCall, terms: Terms) -> Bool {
  (terms.pumping is none or call.operation is :loading or call.discharge_commenced is not none)
    and laytime.no_moment_names_a_cause(call, terms)
    and laytime.has_own_delays(call, terms)
}

// Finds a moment that has a cause in its name, and that cause. It's probably one end of a delay,
// and if it were only listed, the time that the delay should have covered would be miscounted.
fn moment_naming_cause(call: PortCall, terms: Terms) -> (PortMoment, AgreedCause)? {
  claim (result is none) == laytime.no_moment_names_a_cause(call, terms)

  causes = terms.causes()
  for moment in call.moments {
    named = causes.filter(cause => names.has_words(moment.name, cause.name))

    // "Ice breaking ceased" is about ice breaking, even if ice is a cause too.
    if named.max_by(cause => names.key(cause.name).size) is some(cause) { return (moment, cause) }
  }

  none
}

// Finds a delay that the terms name, but that doesn't even touch its call. It was probably typed
// with the wrong port or date, and the time that it should have covered would be miscounted.
fn stray_delay(call: PortCall, terms: Terms) -> (Delay, Treatment)? {
  claim (result is none) == laytime.has_own_delays(call, terms)

  causes = terms.causes()
  for delay in call.delays {
    if delay.to.minute < call.arrival() or delay.from.minute > call.hoses_disconnected.minute {
      if laytime.treatment_of(delay, causes) is some(treatment) { return (delay, treatment) }
    }
  }

  none
}
