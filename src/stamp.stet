// Times as a statement of facts gives them: to the minute, by the clock of a port.
import time
import zone

// Minutes since the start of 1970 in UTC, within the years 0 to 9999.
pub type Minute = Int where -1_036_120_320 <= it <= 4_223_371_679

// A length of time in half minutes, the least that a minute can count as, short of nothing.
pub type Halves = Size

// `offset` only says how the time is written. Compare times by `minute`.
pub data Stamp { minute: Minute, offset: time.Offset }

pub Stamp is Shown {
  fn text(self) -> Text {
    zone.Offset { seconds: @offset * 60, name: "" }.format("%Y-%m-%d %H:%M%:z", @instant())
  }
}

pub Stamp is FromText {
  misfit = "must be a time to the minute with its UTC offset, as in 2026-11-02 06:00+03:00"

  fn read(text: Str) -> Stamp? {
    parsed = try zone.parse_iso8601(text)
    offset = try parsed.offset
    micros = (try parsed.moment()).micros()
    if micros % 60_000_000 != 0 { return none }
    Stamp { minute: try Minute.of(micros / 60_000_000), offset: try time.Offset.of(offset / 60) }
  }
}

// A span such as 14:30-15:08 reads as a time behind UTC, so only a real clock's offset is taken.
pub type PortTime = Stamp
  where is_port_offset(it.offset), "has a wrong UTC offset, or is a span of time and not one time"

fn is_port_offset(minutes: time.Offset) -> Bool {
  -12 * 60 <= minutes <= 14 * 60
    and (minutes >= 0 or minutes % 60 == 0 or minutes is -150 | -210 | -570)
}

pub fn Stamp.instant(self) -> Moment { Moment.from_seconds(@minute * 60) }

// As in "1d 02h 05m".
pub fn format_minutes(minutes: Int, fraction: Str = "") -> Text {
  require minutes >= 0

  "{minutes / 1440}d {(minutes / 60 % 24).zero_pad(2)}h {(minutes % 60).zero_pad(2)}{fraction}m"
}

// As in "1d 02h 05.5m".
pub fn format_halves(halves: Halves) -> Text { format_minutes(halves / 2, fraction_of(halves)) }

// As in "1565.5 min".
pub fn format_as_minutes(halves: Halves) -> Text { "{halves / 2}{fraction_of(halves)} min" }

fn fraction_of(halves: Halves) -> Str {
  if halves % 2 == 1 { ".5" } else { "" }
}

test "a time keeps its offset, and is the same minute in any zone" {
  expect Stamp.read("1970-01-01 03:01+03:00") == Stamp { minute: 1, offset: 180 }
  expect Stamp.read("1969-12-31 20:31-03:30") == Stamp { minute: 1, offset: -210 }
  expect Stamp.read("1970-01-01 24:00Z") == Stamp { minute: 1440, offset: 0 }
  expect "{Stamp { minute: 1, offset: -210 }}" == "1969-12-31 20:31-03:30"
}

test "a time that's vague, or finer than a minute, isn't read" {
  expect Stamp.read(each("", "2026-11-02", "2026-11-02 06:00", "2026-11-02 06:00:30Z")) is none
  expect Stamp.read("2026-02-30 06:00Z") is none
}

expect format_minutes(1565) == "1d 02h 05m"
expect [Halves(1), 3130, 3131].map(format_halves) == ["0d 00h 00.5m", "1d 02h 05m", "1d 02h 05.5m"]
expect [Halves(1), 3130, 3131].map(format_as_minutes) == ["0.5 min", "1565 min", "1565.5 min"]
