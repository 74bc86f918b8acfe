// Generates the rows of a statement of facts, and the hours that a charter allows for them.
import ./laytime { Hours }
import ./stamp { Minute, Stamp }

// Small numbers, so that delays often overlap, touch and stick out of the stay.
pub type Small = Int where 0 <= it <= 40

// A charter's hours have two decimals and come to whole minutes, so they go up by three minutes.
pub data Allowance { steps: Small }

pub fn Allowance.minutes(self) -> Int { 3 * @steps }

pub fn Allowance.hours(self) -> Hours { laytime.Hundredths.units(5 * @steps) }

pub table Cause | text: Str {
  weather       | "bad weather"
  shifting      | "shifting to berth"
  no_cargo      | "awaiting cargo"
  storm         | "storm"
  swell         | "swell"
  stoppage      | "shore stoppage"
}

pub data Holdup { cause: Cause, from: Small, minutes: Small }

pub data Visit {
  notice: Small,
  all_fast: Small,
  work: Small,
  holdups: List<Holdup>,
  idle: Small = 0,
}

pub fn Visit.end(self) -> Int { max(@notice, @all_fast) + @work }

pub fn Visit.commenced(self) -> Int { min(@all_fast + @idle, @end()) }

pub fn Visit.rows_with_commenced(self, port: Str, start: Int) -> Text {
  "{@rows(port, start)}{port},discharge commenced,{written(start + @commenced())},\n"
}

pub fn Visit.rows(self, port: Str, start: Int) -> Text {
  var rows = ""
  for (event, minute) in [
    ("notice tendered", Int(@notice)),
    ("all fast", Int(@all_fast)),
    ("discharge completed", @end()),
    ("hoses disconnected", @end() + 2),
  ] {
    rows.add("{port},{event},{written(start + minute)},\n")
  }

  for holdup in @holdups {
    from = start + holdup.from
    rows.add("{port},{holdup.cause.text},{written(from)},{written(from + holdup.minutes)}\n")
  }

  rows
}

// Each time is written in another zone.
fn written(minute: Minute) -> Text {
  offsets = [-210, -150, -60, 0, 30, 60, 90]
  "{Stamp { minute, offset: offsets[minute % offsets.size] }}"
}
