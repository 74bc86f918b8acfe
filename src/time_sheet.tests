import json
import ./charter { Charter }
import ./facts
import ./visits { Small, Visit }

const example_charter: Str = embed "../example/charter.json"

// A line of a port's count, as the charterer reads it.
data Line { from: Int, to: Int, time: Text, counts_as: Text }

fn read_line(text: Str) -> Line? {
  [from, to, time, counts_as] = text.split_text("  ") else return none
  Line { from: (try Stamp.read(from)).minute, to: (try Stamp.read(to)).minute, time, counts_as }
}

fn minutes_written(time: Str) -> Int {
  [days, hours, minutes, ..] = time.words().list() else panic("that's a length of time")
  [(days, 1440), (hours, 60), (minutes, 1)].sum(((word, unit)) => {
    unit * (word[..word.size - 1].to_int() else panic("that's a number"))
  })
}

fn figure(sheet: Str, label: Str) -> Text {
  line = sheet.lines().first_where(line => line.starts_with(label)) else panic("it's on the sheet")
  line.trim_prefix(label).trim()
}

test "a charterer who adds up the printed lines gets the printed totals" (
  first: Visit,
  second: Visit,
  thirds: Small,
) {
  terms = json.decode<Charter>(
    example_charter.replace("72", "{thirds / 20}.{(thirds % 20 * 5).zero_pad(2)}")
  )
  statement = facts.parse("port,event,from,to\n{first.rows("A", 0)}{second.rows("B", 100)}")
  sheet = write(Voyage.new(terms, statement))
  lines = sheet.lines().filter_map(read_line)

  for line in lines {
    expect minutes_written(line.time) == line.to - line.from
    cause = line.counts_as.strip_prefix("excepted: ") else continue
    (visit, start) = if line.from < 100 { (first, 0) } else { (second, 100) }
    expect cause != "awaiting cargo" and visit.holdups.any(holdup => {
      holdup.cause.text == cause
        and start + holdup.from <= line.from
        and line.to <= start + holdup.from + holdup.minutes
    })
  }

  laytime = lines.filter(line => line.counts_as == "laytime").sum(line => line.to - line.from)
  demurrage = lines.filter(line => line.counts_as == "demurrage").sum(line => line.to - line.from)
  expect minutes_written(figure(sheet, "Laytime used")) == laytime + demurrage
  expect minutes_written(figure(sheet, "Laytime allowed")) == thirds * 3
  expect minutes_written(figure(sheet, "Time on demurrage")) == demurrage
  expect figure(sheet, "Time on demurrage").ends_with("({demurrage} min)")

  cents = demurrage * 2_500_000 / 1440
  expect figure(sheet, "Demurrage due")
    == "USD {(cents / 100).with_commas()}.{(cents % 100).zero_pad(2)}"
  expect lines.size >= 2
}
