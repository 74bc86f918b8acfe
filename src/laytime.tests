import ./visits { Holdup, Small, Visit }

const example: Str = embed "../example/facts.csv"

fn terms(allowed_hours: Hours, notice_hours: Hours = 6) -> Terms {
  Terms {
    allowed_hours,
    notice_hours,
    exceptions: [
      Exception { cause: "Bad Weather" },
      Exception { cause: "shifting to berth", also_on_demurrage: true },
    ],
    pumping: none,
  }
}

test "the example voyage, worked out by hand" {
  // Ras Tanura: 55h15 less 2h30 of shifting and 6h of weather. Rotterdam: 59h08 less 3h of
  // shifting. Its weather comes on demurrage, and counts.
  counted = tally(facts.parse(example), terms(72))
  expect counted.used == 2 * ((46 * 60 + 45) + (56 * 60 + 8))
  expect counted.demurrage() == 2 * (30 * 60 + 53)

  // With laytime to spare, that weather is excepted too.
  roomy = tally(facts.parse(example), terms(100))
  expect (roomy.used, roomy.demurrage()) == (counted.used - 2 * 180, 0)
}

test "weather that begins just as laytime runs out counts, and a minute sooner it doesn't" {
  for (weather_begins, demurrage) in [(12, 20), (11, 10)] {
    weather = Holdup { cause: :weather, from: weather_begins, minutes: 10 }
    visit = Visit { notice: 0, all_fast: 0, work: 30, holdups: [weather] }
    statement = facts.parse("port,event,from,to\n{visit.rows("A", 0)}")
    counted = tally(statement, terms(0.2))  // 12 of 32 minutes are allowed.
    expect counted.demurrage() == 2 * demurrage
  }
}

test "matches a count of one minute at a time" (first: Visit, second: Visit, thirds: Small) {
  var used = 0, demurrage = 0
  for visit in [first, second] {
    for minute in 0..visit.end() + 2 {
      if minute < visit.notice + 6 and minute < visit.all_fast { continue }
      causes = visit.holdups
        .filter(holdup => holdup.from <= minute < holdup.from + holdup.minutes)
        .map(holdup => holdup.cause)
      if causes.has(:shifting) { continue }
      if used >= thirds * 3 { demurrage += 1 } else if causes.has(:weather) { continue }
      used += 1
    }
  }

  statement = facts.parse("port,event,from,to\n{second.rows("A", 100)}{first.rows("B", 0)}")
  counted = tally(statement, terms(Hundredths.units(thirds * 5), 0.1))
  expect (counted.used, counted.demurrage()) == (2 * used, 2 * demurrage)

  spans = counted.spans.flat_map(port_spans => port_spans)
  expect spans.filter(span => span.counting is :demurrage).sum(span => span.to - span.from)
    == demurrage
  expect every at in 1..spans.size { spans[at - 1].to <= spans[at].from }
}

// Most of these are part of another, or differ from one by a mark.
table Word     | plain: Str | retyped: Str {
  ice          | "ice"      | "ICE"
  notice       | "notice"   | "Not\u{ad}ice"
  iced         | "iced"     | "ｉｃｅｄ"
  accented     | "icé"      | "ICE\u{301}"
  eight        | "8"        | "８"
  eighty_eight | "88"       | "٨٨"
  rain         | "مطر"      | "مَطَر"
  rainy        | "مطري"     | "مَطَرِيّ"
}

table Gap    | text: Str {
  space      | " "
  no_break   | "\u{a0}"
  zero_width | "\u{200b}"
  hyphen     | "-"
  plus       | "+"
  bracket    | " ("
  dash       | "—"
  comma      | ", "
}

type Phrase = List<Word> where 1 <= it.size <= 3

test "a moment is caught just if it has a cause's words, together and in order" (
  cause: Phrase,
  others: List<Word>,
  kept: List<Bool>,
  position: u8,
  gaps: [Gap; 3],
  treatment: Treatment,
) {
  // The cause goes among other words, and may lose some of its own.
  var words = others.first_items(Int(position) % 4).map(word => word)
  rest = others[words.size..]
  for at, word in cause {
    if kept.get(at) != false { words.push(word) }
  }

  words.extend(rest)
  var name = ""
  for at, word in words { name.add("{word.retyped}{gaps[at % 3].text}") }
  if words.is_empty() { return }

  cause_name = cause.map(word => Text(word.plain)).join(" ")
  agreed = match treatment {
    :excepted => Terms { ..terms(72), exceptions: [Exception { cause: cause_name }] }
    :half_time => Terms { ..terms(72), half_time: [HalfTime { cause: cause_name }] }
    :excused => Terms { ..terms(72), pumping: Warranty { hours: 24, excused: [cause_name] } }
  }

  call = facts.parse("{example}Rotterdam,\"{name}\",2026-12-26 14:00+01:00,\n").calls[1]
  expect (moment_naming_cause(call, agreed) is not none)
    == any at in 0..words.size { words[at..].starts_with(cause) }
}

test "of the causes in a moment's name, the longest is reported, under its strongest term" {
  agreed = Terms {
    ..terms(72),
    exceptions: [Exception { cause: "ice" }],
    half_time: [HalfTime { cause: "ice breaking" }],
    pumping: Warranty { hours: 24, excused: ["Ice-Breaking"] },
  }

  call = facts.parse("{example}Rotterdam,ice breaking ceased,2026-12-26 14:00+01:00,\n").calls[1]
  expect moment_naming_cause(call, agreed) is some((_, "ice breaking", :half_time))
}

test "a stray delay is reported under the strongest term that names its cause" {
  call = facts.parse("{example}Rotterdam,ice,2026-11-01 10:00Z,2026-11-01 11:00Z\n").calls[1]
  excused = Terms { ..terms(72), pumping: Warranty { hours: 24, excused: ["ice"] } }
  halved = Terms { ..excused, half_time: [HalfTime { cause: "Ice" }] }
  excepted = Terms { ..halved, exceptions: [Exception { cause: "ICE" }] }
  expect [excepted, halved, excused, terms(72)].map(agreed => stray_delay(call, agreed)?.1)
    == [:excepted, :half_time, :excused, none]
}
