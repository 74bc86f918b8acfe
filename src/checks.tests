import ./example { example_facts }
import ./laytime { Exception, HalfTime, Warranty, terms }

// Most of these are part of another, or differ from one by a mark.
table Word     | plain: Str | retyped: Str {
  ice          | "ice"      | "ICE"
  notice       | "notice"   | "Not\u{ad}ice"
  iced         | "iced"     | "ｉｃｅｄ"
  accented     | "icé"      | "ICE\u{301}"
  eight        | "8"        | "８"
  eighty_eight | "88"       | "٨٨"
  rain         | "مطر"      | "مَطَر"
  rainy        | "مطري"     | "مَطَرِيّ"
}

table Gap    | text: Str {
  space      | " "
  no_break   | "\u{a0}"
  zero_width | "\u{200b}"
  hyphen     | "-"
  plus       | "+"
  bracket    | " ("
  dash       | "—"
  comma      | ", "
}

type Phrase = List<Word> where 1 <= it.size <= 3

test "a moment is caught just if it has a cause's words, together and in order" (
  cause: Phrase,
  others: List<Word>,
  kept: List<Bool>,
  position: u8,
  gaps: [Gap; 3],
  treatment: Treatment,
) {
  // The cause goes among other words, and may lose some of its own.
  var words = others.first_items(Int(position) % 4).map(word => word)
  rest = others[words.size..]
  for at, word in cause {
    if kept.get(at) != false { words.push(word) }
  }

  words.extend(rest)
  var name = ""
  for at, word in words { name.add("{word.retyped}{gaps[at % 3].text}") }
  if words.is_empty() { return }

  cause_name = cause.map(word => Text(word.plain)).join(" ")
  agreed = match treatment {
    :excepted => Terms { ..terms(72), exceptions: [Exception { cause: cause_name }] }
    :half_time => Terms { ..terms(72), half_time: [HalfTime { cause: cause_name }] }
    :excused => Terms { ..terms(72), pumping: Warranty { hours: 24, excused: [cause_name] } }
  }

  call = facts.parse("{example_facts}Rotterdam,\"{name}\",2026-12-26 14:00+01:00,\n").calls[1]
  expect (moment_naming_cause(call, agreed) is not none)
    == any at in 0..words.size { words[at..].starts_with(cause) }
}

test "of the causes in a moment's name, the longest is reported, under its strongest term" {
  agreed = Terms {
    ..terms(72),
    exceptions: [Exception { cause: "ice" }],
    half_time: [HalfTime { cause: "ice breaking" }],
    pumping: Warranty { hours: 24, excused: ["Ice-Breaking"] },
  }

  call =
    facts.parse("{example_facts}Rotterdam,ice breaking ceased,2026-12-26 14:00+01:00,\n").calls[1]
  expect moment_naming_cause(call, agreed)?.1
    == AgreedCause { name: "ice breaking", treatment: :half_time }
}

test "a stray delay is reported under the strongest term that names its cause" {
  call = facts.parse("{example_facts}Rotterdam,ice,2026-11-01 10:00Z,2026-11-01 11:00Z\n").calls[1]
  excused = Terms { ..terms(72), pumping: Warranty { hours: 24, excused: ["ice"] } }
  halved = Terms { ..excused, half_time: [HalfTime { cause: "Ice" }] }
  excepted = Terms { ..halved, exceptions: [Exception { cause: "ICE" }] }
  expect [excepted, halved, excused, terms(72)].map(agreed => stray_delay(call, agreed)?.1)
    == [:excepted, :half_time, :excused, none]
}
