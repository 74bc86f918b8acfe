import ./example { example_facts }
import ./visits { Allowance, Holdup, Visit }

pub fn terms(allowed_hours: Hours, notice_hours: Hours = 6) -> Terms {
  Terms {
    allowed_hours,
    notice_hours,
    exceptions: [
      Exception { cause: "Bad Weather" },
      Exception { cause: "shifting to berth", also_on_demurrage: true },
    ],
    pumping: none,
  }
}

test "the example voyage, worked out by hand" {
  // Ras Tanura: 55h15 less 2h30 of shifting and 6h of weather. Rotterdam: 59h08 less 3h of
  // shifting. Its weather comes on demurrage, and counts.
  counted = tally(facts.parse(example_facts), terms(72))
  expect counted.used == 2 * ((46 * 60 + 45) + (56 * 60 + 8))
  expect counted.demurrage() == 2 * (30 * 60 + 53)

  // With laytime to spare, that weather is excepted too.
  roomy = tally(facts.parse(example_facts), terms(100))
  expect (roomy.used, roomy.demurrage()) == (counted.used - 2 * 180, 0)
}

test "weather that begins just as laytime runs out counts, and a minute sooner it doesn't" {
  for (weather_begins, demurrage) in [(12, 20), (11, 10)] {
    weather = Holdup { cause: :weather, from: weather_begins, minutes: 10 }
    visit = Visit { notice: 0, all_fast: 0, work: 30, holdups: [weather] }
    statement = facts.parse("port,event,from,to\n{visit.rows("A", 0)}")
    counted = tally(statement, terms(0.2))  // 12 of 32 minutes are allowed.
    expect counted.demurrage() == 2 * demurrage
  }
}

test "matches a count of one minute at a time" (first: Visit, second: Visit, allowed: Allowance) {
  var used = 0, demurrage = 0
  for visit in [first, second] {
    for minute in 0..visit.end() + 2 {
      if minute < visit.notice + 6 and minute < visit.all_fast { continue }
      causes = visit.holdups
        .filter(holdup => holdup.from <= minute < holdup.from + holdup.minutes)
        .map(holdup => holdup.cause)
      if causes.has(:shifting) { continue }
      if used >= allowed.minutes() { demurrage += 1 } else if causes.has(:weather) { continue }
      used += 1
    }
  }

  statement = facts.parse("port,event,from,to\n{second.rows("A", 100)}{first.rows("B", 0)}")
  counted = tally(statement, terms(allowed.hours(), 0.1))
  expect (counted.used, counted.demurrage()) == (2 * used, 2 * demurrage)

  spans = counted.spans.flat_map(port_spans => port_spans)
  expect spans.filter(span => span.counting is :demurrage).sum(span => span.to - span.from)
    == demurrage
  expect every at in 1..spans.size { spans[at - 1].to <= spans[at].from }
}
