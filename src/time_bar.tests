fn at(text: Str) -> Stamp { Stamp.read(text) else panic("that's a time") }

fn signed(name: Str) -> Document { Document { name, bytes: copy "signed".bytes } }

test "the deadline is whole days after discharge, and is itself too late" {
  deadline = Clause { days: 90, documents: [] }.deadline(at("2027-12-27 14:00+01:00"))
    else panic("it's in range")
  expect "{deadline}" == "2028-03-26 14:00+01:00"  // 2028 is a leap year.

  in_utc = at("2028-03-26 13:00Z").instant()
  expect is_in_time(in_utc - 1us, deadline)
  expect not is_in_time(in_utc + each(0us, 1us, 24h), deadline)
}

test "a deadline too far off for the calendar isn't wrapped around" {
  clause = Clause { days: each(3_000_000, Int.max_value()), documents: [] }
  expect clause.deadline(at("2026-12-27 14:00Z")) is none
}

test "a document is found by its file's name, however that's written" {
  clause = Clause { days: 90, documents: ["Notice of readiness", "log.pdf"] }
  notice = signed(each("notice-of-readiness.pdf", "Notice_Of_Readiness.JPG", "notice of readiness"))
  expect clause.missing([signed("log.pdf"), notice]) == []
  expect clause.missing([signed("log.txt"), notice]) == ["log.pdf"]
}

test "a draft, a part of the name or an empty file doesn't count" {
  clause = Clause { days: 90, documents: ["pumping log"] }
  document = each(
    signed("pumping-log-draft.pdf"),
    signed("log.pdf"),
    signed("pumping-log.pdf.part"),
    Document { name: "pumping-log.pdf", bytes: [] },
  )
  expect clause.missing([document]) == ["pumping log"]
}

test "one file doesn't do for two documents that are told apart by a number" {
  (first, second) = each(("1", "2"), ("１", "２"), ("Ⅰ", "Ⅱ"))
  clause = Clause { days: 90, documents: ["log {first}", "log {second}"] }
  expect clause.missing([signed("log {first}.pdf")]) == ["log {second}"]
  expect clause.missing([signed("log.pdf")]) == clause.documents
}

test "a number after a full stop isn't an extension" {
  clause = Clause { days: 90, documents: ["Annex 1", "Annex 1.2"] }
  expect clause.missing([signed("Annex 1.2")]) == ["Annex 1"]
}

test "a file whose name goes on is another document, with or without an extension" {
  more = each(" ", "-", "_", ".", ". ") + each("2", "2026", "first draft", "v2 (old)")
  clause = Clause { days: 90, documents: ["log 1"] }
  expect clause.missing([signed("log 1{more}{each("", ".pdf", ".7z")}")]) == ["log 1"]
}

test "one file doesn't do for two documents that are told apart by a vowel sign" {
  (first, second) = each(("बिल", "बोल"), ("ใบรับ", "ใบรบ"))
  clause = Clause { days: 90, documents: [first, second] }
  expect clause.missing([signed("{first}.pdf")]) == [second]
}

const document_kinds = "pdf txt csv rtf doc docx odt xls xlsx ods jpg jpeg png tif tiff eml msg"

// Every word of up to three letters, and each kind of document with a character more.
fn endings() -> List<Text> {
  characters = "abcdefghijklmnopqrstuvwxyz".char_list()
  var found = List<Text>(), shorter: List<Text> = [""]
  for _ in 0..3 {
    shorter = shorter.flat_map(start => characters.map(last => "{start}{last}"))
    found.extend(shorter)
  }

  for kind in document_kinds.words() {
    for extra in characters + ['2'] { found.extend(["{kind}{extra}", "{extra}{kind}"]) }
  }

  found
}

test "only a document's extension can be left out of a name, and the whole name always does" {
  kinds = document_kinds.words().list()
  for ending in endings() {
    for written in [ending, ending.upper_ascii()] {
      file = signed("log.{written}")
      expect (written, file.answers_to("Log")) == (written, kinds.has(ending))
      expect file.answers_to("Log.{ending}")
    }
  }
}

test "names that only differ in a number aren't one name twice" {
  clause = Clause { days: 90, documents: ["Log 1", "Log 2", "Log 01", "Log 1.2", "Log 12"] }
  expect clause.repeated_name() is none
}
