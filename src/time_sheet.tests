import json
import ./charter { Charter }
import ./example { example_charter, example_facts }
import ./facts
import ./laytime
import ./money
import ./visits { Allowance, Cause, Small, Visit }

// A line of a port's count, as the charterer reads it.
data Line { from: Int, to: Int, time: Text, counts_as: Text }

fn read_line(text: Str) -> Line? {
  [from, to, time, counts_as] = text.split_text("  ") else return none
  Line { from: (try Stamp.read(from)).minute, to: (try Stamp.read(to)).minute, time, counts_as }
}

fn minutes_written(time: Str) -> Int {
  [days, hours, minutes, ..] = time.words().list() else panic("that's a length of time")
  [(days, 1440), (hours, 60), (minutes, 1)].sum(((word, unit)) => {
    unit * (word[..word.size - 1].to_int() else panic("that's a number"))
  })
}

fn figure(sheet: Str, label: Str) -> Text {
  line = sheet.lines().first_where(line => line.starts_with(label)) else panic("it's on the sheet")
  line.trim_prefix(label).trim()
}

test "a charterer who adds up the printed lines gets the printed totals" (
  first: Visit,
  second: Visit,
  allowed: Allowance,
) {
  terms = json.decode<Charter>(example_charter.replace("72", "{allowed.hours()}"))
  statement = facts.parse("port,event,from,to\n{first.rows("A", 0)}{second.rows("B", 100)}")
  sheet = write(Voyage.new(terms, statement))
  lines = sheet.lines().filter_map(read_line)

  for line in lines {
    expect minutes_written(line.time) == line.to - line.from
    cause = line.counts_as.strip_prefix("excepted: ") else continue
    (visit, start) = if line.from < 100 { (first, 0) } else { (second, 100) }
    expect cause != "awaiting cargo" and visit.holdups.any(holdup => {
      holdup.cause.text == cause
        and start + holdup.from <= line.from
        and line.to <= start + holdup.from + holdup.minutes
    })
  }

  laytime = lines.filter(line => line.counts_as == "laytime").sum(line => line.to - line.from)
  demurrage = lines.filter(line => line.counts_as == "demurrage").sum(line => line.to - line.from)
  expect minutes_written(figure(sheet, "Laytime used")) == laytime + demurrage
  expect minutes_written(figure(sheet, "Laytime allowed")) == allowed.minutes()
  expect minutes_written(figure(sheet, "Time on demurrage")) == demurrage
  expect figure(sheet, "Time on demurrage").ends_with("({demurrage} min)")

  cents = demurrage * 2_500_000 / 1440
  expect figure(sheet, "Demurrage due")
    == "USD {(cents / 100).with_commas()}.{(cents % 100).zero_pad(2)}"
  expect lines.size >= 2
}

// The sheet for the example's charter with other laytime terms, from its exceptions on.
fn sheet_under(laytime_terms: Str, statement: Str, rate: Str? = none) -> Text {
  var terms = Charter {
    ..json.decode<Charter>(example_charter),
    laytime: json.decode_strict<laytime.Terms>(laytime_terms),
  }

  if rate is some(other) { terms.demurrage_rate = json.decode_strict<money.Rate>(other) }
  sheet = write(Voyage.new(terms, facts.parse(statement)))
  sheet[sheet.find_bytes("Exceptions") else panic("it's on the sheet")..]
}

test "a cause in both lists stops laytime, and counts half on demurrage" {
  terms = `
    {
      "allowed_hours": 72,
      "notice_hours": 6,
      "exceptions": [
        {"cause": "bad weather"},
        {"cause": "shifting to berth", "also_on_demurrage": true}
      ],
      "half_time": [{"cause": "bad weather"}]
    }
    `
  expect sheet_under(terms, example_facts) == """
    Exceptions           bad weather, shifting to berth (also on demurrage)
    Half time            bad weather

    RAS TANURA (loading)
    Notice tendered           2026-12-01 06:00+03:00
    All fast                  2026-12-02 10:30+03:00
    Loading completed         2026-12-03 18:00+03:00
    Hoses disconnected        2026-12-03 19:15+03:00
    Delay: shifting to berth  2026-12-02 08:00+03:00 to 2026-12-02 10:30+03:00
    Delay: bad weather        2026-12-02 20:00+03:00 to 2026-12-03 02:00+03:00

    From                    To                            Time  Counts as
    2026-12-01 12:00+03:00  2026-12-02 08:00+03:00  0d 20h 00m  laytime
    2026-12-02 08:00+03:00  2026-12-02 10:30+03:00  0d 02h 30m  excepted: shifting to berth
    2026-12-02 10:30+03:00  2026-12-02 20:00+03:00  0d 09h 30m  laytime
    2026-12-02 20:00+03:00  2026-12-03 02:00+03:00  0d 06h 00m  excepted: bad weather
    2026-12-03 02:00+03:00  2026-12-03 19:15+03:00  0d 17h 15m  laytime

    ROTTERDAM (discharge)
    Notice tendered           2026-12-24 22:00+01:00
    All fast                  2026-12-26 12:00+01:00
    Discharge completed       2026-12-27 14:00+01:00
    Hoses disconnected        2026-12-27 15:08+01:00
    Delay: awaiting berth     2026-12-24 22:00+01:00 to 2026-12-26 09:00+01:00
    Delay: shifting to berth  2026-12-26 09:00+01:00 to 2026-12-26 12:00+01:00
    Delay: bad weather        2026-12-27 01:00+01:00 to 2026-12-27 04:00+01:00

    From                    To                            Time  Counts as
    2026-12-25 04:00+01:00  2026-12-26 05:15+01:00  1d 01h 15m  laytime
    2026-12-26 05:15+01:00  2026-12-26 09:00+01:00  0d 03h 45m  demurrage
    2026-12-26 09:00+01:00  2026-12-26 12:00+01:00  0d 03h 00m  excepted: shifting to berth
    2026-12-26 12:00+01:00  2026-12-27 01:00+01:00  0d 13h 00m  demurrage
    2026-12-27 01:00+01:00  2026-12-27 04:00+01:00  0d 03h 00m  half demurrage: bad weather
    2026-12-27 04:00+01:00  2026-12-27 15:08+01:00  0d 11h 08m  demurrage

    Laytime used       4d 05h 23m
    Laytime allowed    3d 00h 00m
    Time on demurrage  1d 05h 23m (1763 min)
    Demurrage rate     USD 25,000.00 per day
    Demurrage due      USD 30,607.63

    """
}

test "a half minute is carried to the next port, where laytime runs out on it" {
  terms = `
    {
      "allowed_hours": 12,
      "notice_hours": 6,
      "exceptions": [{"cause": "strike"}],
      "half_time": [{"cause": "storm"}, {"cause": "swell", "also_in_laytime": true}]
    }
    `
  statement = """
    port,event,from,to
    Mongstad,notice tendered,2026-12-01 00:00+01:00,
    Mongstad,all fast,2026-12-01 06:00+01:00,
    Mongstad,storm,2026-12-01 07:00+01:00,2026-12-01 08:00+01:00
    Mongstad,swell,2026-12-01 09:00+01:00,2026-12-01 11:01+01:00
    Mongstad,strike,2026-12-01 10:00+01:00,2026-12-01 10:30+01:00
    Mongstad,loading completed,2026-12-01 15:00+01:00,
    Mongstad,hoses disconnected,2026-12-01 16:00+01:00,
    Le Havre,notice tendered,2026-12-05 00:00+01:00,
    Le Havre,all fast,2026-12-05 02:00+01:00,
    Le Havre,storm,2026-12-05 08:00+01:00,2026-12-05 10:00+01:00
    Le Havre,swell,2026-12-05 09:00+01:00,2026-12-05 11:01+01:00
    Le Havre,discharge completed,2026-12-05 13:00+01:00,
    Le Havre,hoses disconnected,2026-12-05 14:00+01:00,
    """
  expect sheet_under(terms, statement) == """
    Exceptions           strike
    Half time            storm, swell (also in laytime)

    MONGSTAD (loading)
    Notice tendered     2026-12-01 00:00+01:00
    All fast            2026-12-01 06:00+01:00
    Loading completed   2026-12-01 15:00+01:00
    Hoses disconnected  2026-12-01 16:00+01:00
    Delay: storm        2026-12-01 07:00+01:00 to 2026-12-01 08:00+01:00
    Delay: swell        2026-12-01 09:00+01:00 to 2026-12-01 11:01+01:00
    Delay: strike       2026-12-01 10:00+01:00 to 2026-12-01 10:30+01:00

    From                    To                            Time  Counts as
    2026-12-01 06:00+01:00  2026-12-01 07:00+01:00  0d 01h 00m  laytime
    2026-12-01 07:00+01:00  2026-12-01 08:00+01:00  0d 01h 00m  laytime
    2026-12-01 08:00+01:00  2026-12-01 09:00+01:00  0d 01h 00m  laytime
    2026-12-01 09:00+01:00  2026-12-01 10:00+01:00  0d 01h 00m  half laytime: swell
    2026-12-01 10:00+01:00  2026-12-01 10:30+01:00  0d 00h 30m  excepted: strike
    2026-12-01 10:30+01:00  2026-12-01 11:01+01:00  0d 00h 31m  half laytime: swell
    2026-12-01 11:01+01:00  2026-12-01 16:00+01:00  0d 04h 59m  laytime

    LE HAVRE (discharge)
    Notice tendered      2026-12-05 00:00+01:00
    All fast             2026-12-05 02:00+01:00
    Discharge completed  2026-12-05 13:00+01:00
    Hoses disconnected   2026-12-05 14:00+01:00
    Delay: storm         2026-12-05 08:00+01:00 to 2026-12-05 10:00+01:00
    Delay: swell         2026-12-05 09:00+01:00 to 2026-12-05 11:01+01:00

    From                    To                            Time  Counts as
    2026-12-05 02:00+01:00  2026-12-05 05:15+01:00  0d 03h 15m  laytime
    2026-12-05 05:15+01:00  2026-12-05 05:16+01:00  0d 00h 01m  half laytime: runs out
    2026-12-05 05:16+01:00  2026-12-05 08:00+01:00  0d 02h 44m  demurrage
    2026-12-05 08:00+01:00  2026-12-05 09:00+01:00  0d 01h 00m  half demurrage: storm
    2026-12-05 09:00+01:00  2026-12-05 10:00+01:00  0d 01h 00m  half demurrage: storm
    2026-12-05 10:00+01:00  2026-12-05 11:01+01:00  0d 01h 01m  half demurrage: swell
    2026-12-05 11:01+01:00  2026-12-05 14:00+01:00  0d 02h 59m  demurrage

    Laytime used       0d 19h 13.5m
    Laytime allowed    0d 12h 00m
    Time on demurrage  0d 07h 13.5m (433.5 min)
    Demurrage rate     USD 25,000.00 per day
    Demurrage due      USD 7,526.04

    """
}

const thirty_hours_of_discharge = """
  port,event,from,to
  Mongstad,notice tendered,2026-12-01 00:00+01:00,
  Mongstad,all fast,2026-12-01 06:00+01:00,
  Mongstad,loading completed,2026-12-01 15:00+01:00,
  Mongstad,hoses disconnected,2026-12-01 16:00+01:00,
  Le Havre,notice tendered,2026-12-05 00:00+01:00,
  Le Havre,all fast,2026-12-05 04:00+01:00,
  Le Havre,discharge commenced,2026-12-05 04:00+01:00,
  Le Havre,discharge completed,2026-12-06 10:00+01:00,
  Le Havre,hoses disconnected,2026-12-06 13:00+01:00,
  """

test "without a warranty, discharge commenced is only shown" {
  terms = `{"allowed_hours": 36, "notice_hours": 6, "exceptions": [], "half_time": []}`
  expect sheet_under(terms, thirty_hours_of_discharge) == """
    Exceptions           none

    MONGSTAD (loading)
    Notice tendered     2026-12-01 00:00+01:00
    All fast            2026-12-01 06:00+01:00
    Loading completed   2026-12-01 15:00+01:00
    Hoses disconnected  2026-12-01 16:00+01:00

    From                    To                            Time  Counts as
    2026-12-01 06:00+01:00  2026-12-01 16:00+01:00  0d 10h 00m  laytime

    LE HAVRE (discharge)
    Notice tendered      2026-12-05 00:00+01:00
    All fast             2026-12-05 04:00+01:00
    Discharge commenced  2026-12-05 04:00+01:00
    Discharge completed  2026-12-06 10:00+01:00
    Hoses disconnected   2026-12-06 13:00+01:00

    From                    To                            Time  Counts as
    2026-12-05 04:00+01:00  2026-12-06 06:00+01:00  1d 02h 00m  laytime
    2026-12-06 06:00+01:00  2026-12-06 13:00+01:00  0d 07h 00m  demurrage

    Laytime used       1d 19h 00m
    Laytime allowed    1d 12h 00m
    Time on demurrage  0d 07h 00m (420 min)
    Demurrage rate     USD 25,000.00 per day
    Demurrage due      USD 7,291.66

    """
}

test "slow pumping uses no laytime" {
  terms = `{"allowed_hours": 36, "notice_hours": 6, "exceptions": [], "pumping": {"hours": 24}}`
  expect sheet_under(terms, thirty_hours_of_discharge) == """
    Exceptions           none
    Pumping warranty     1d 00h 00m

    MONGSTAD (loading)
    Notice tendered     2026-12-01 00:00+01:00
    All fast            2026-12-01 06:00+01:00
    Loading completed   2026-12-01 15:00+01:00
    Hoses disconnected  2026-12-01 16:00+01:00

    From                    To                            Time  Counts as
    2026-12-01 06:00+01:00  2026-12-01 16:00+01:00  0d 10h 00m  laytime

    LE HAVRE (discharge)
    Notice tendered      2026-12-05 00:00+01:00
    All fast             2026-12-05 04:00+01:00
    Discharge commenced  2026-12-05 04:00+01:00
    Discharge completed  2026-12-06 10:00+01:00
    Hoses disconnected   2026-12-06 13:00+01:00
    Pumping time         1d 06h 00m

    From                    To                            Time  Counts as
    2026-12-05 04:00+01:00  2026-12-06 04:00+01:00  1d 00h 00m  laytime
    2026-12-06 04:00+01:00  2026-12-06 10:00+01:00  0d 06h 00m  excepted: slow pumping
    2026-12-06 10:00+01:00  2026-12-06 12:00+01:00  0d 02h 00m  laytime
    2026-12-06 12:00+01:00  2026-12-06 13:00+01:00  0d 01h 00m  demurrage

    Laytime used       1d 13h 00m
    Laytime allowed    1d 12h 00m
    Time on demurrage  0d 01h 00m (60 min)
    Demurrage rate     USD 25,000.00 per day
    Demurrage due      USD 1,041.66

    """
}

test "the warranted hours are shared by two ports, and other minutes count as usual" {
  terms = `
    {
      "allowed_hours": 23,
      "notice_hours": 6,
      "exceptions": [{"cause": "bad weather"}],
      "half_time": [{"cause": "storm"}],
      "pumping": {"hours": 24, "excused": ["shore stoppage"]}
    }
    `
  statement = """
    port,event,from,to
    Le Havre,notice tendered,2026-12-05 00:00+01:00,
    Le Havre,all fast,2026-12-05 04:00+01:00,
    Le Havre,discharge commenced,2026-12-05 06:00+01:00,
    Le Havre,shore stoppage,2026-12-05 10:00+01:00,2026-12-05 13:00+01:00
    Le Havre,discharge completed,2026-12-06 00:00+01:00,
    Le Havre,hoses disconnected,2026-12-06 01:00+01:00,
    Rotterdam,notice tendered,2026-12-08 00:00+01:00,
    Rotterdam,all fast,2026-12-08 02:00+01:00,
    Rotterdam,discharge commenced,2026-12-08 03:00+01:00,
    Rotterdam,bad weather,2026-12-08 05:00+01:00,2026-12-08 06:00+01:00
    Rotterdam,ship's pump failure,2026-12-08 07:00+01:00,2026-12-08 09:00+01:00
    Rotterdam,shore stoppage,2026-12-08 15:00+01:00,2026-12-08 16:00+01:00
    Rotterdam,storm,2026-12-08 17:00+01:00,2026-12-08 18:00+01:00
    Rotterdam,discharge completed,2026-12-08 20:00+01:00,
    Rotterdam,hoses disconnected,2026-12-08 21:00+01:00,
    """
  expect sheet_under(terms, statement) == """
    Exceptions           bad weather
    Half time            storm
    Pumping warranty     1d 00h 00m, excused: shore stoppage

    LE HAVRE (discharge)
    Notice tendered        2026-12-05 00:00+01:00
    All fast               2026-12-05 04:00+01:00
    Discharge commenced    2026-12-05 06:00+01:00
    Discharge completed    2026-12-06 00:00+01:00
    Hoses disconnected     2026-12-06 01:00+01:00
    Pumping time           0d 15h 00m
    Delay: shore stoppage  2026-12-05 10:00+01:00 to 2026-12-05 13:00+01:00

    From                    To                            Time  Counts as
    2026-12-05 04:00+01:00  2026-12-06 01:00+01:00  0d 21h 00m  laytime

    ROTTERDAM (discharge)
    Notice tendered             2026-12-08 00:00+01:00
    All fast                    2026-12-08 02:00+01:00
    Discharge commenced         2026-12-08 03:00+01:00
    Discharge completed         2026-12-08 20:00+01:00
    Hoses disconnected          2026-12-08 21:00+01:00
    Pumping time                0d 14h 00m
    Delay: bad weather          2026-12-08 05:00+01:00 to 2026-12-08 06:00+01:00
    Delay: ship's pump failure  2026-12-08 07:00+01:00 to 2026-12-08 09:00+01:00
    Delay: shore stoppage       2026-12-08 15:00+01:00 to 2026-12-08 16:00+01:00
    Delay: storm                2026-12-08 17:00+01:00 to 2026-12-08 18:00+01:00

    From                    To                            Time  Counts as
    2026-12-08 02:00+01:00  2026-12-08 04:00+01:00  0d 02h 00m  laytime
    2026-12-08 04:00+01:00  2026-12-08 05:00+01:00  0d 01h 00m  demurrage
    2026-12-08 05:00+01:00  2026-12-08 06:00+01:00  0d 01h 00m  demurrage
    2026-12-08 06:00+01:00  2026-12-08 13:00+01:00  0d 07h 00m  demurrage
    2026-12-08 13:00+01:00  2026-12-08 15:00+01:00  0d 02h 00m  excepted: slow pumping
    2026-12-08 15:00+01:00  2026-12-08 16:00+01:00  0d 01h 00m  demurrage
    2026-12-08 16:00+01:00  2026-12-08 17:00+01:00  0d 01h 00m  excepted: slow pumping
    2026-12-08 17:00+01:00  2026-12-08 18:00+01:00  0d 01h 00m  half demurrage: storm
    2026-12-08 18:00+01:00  2026-12-08 20:00+01:00  0d 02h 00m  excepted: slow pumping
    2026-12-08 20:00+01:00  2026-12-08 21:00+01:00  0d 01h 00m  demurrage

    Laytime used       1d 10h 30m
    Laytime allowed    0d 23h 00m
    Time on demurrage  0d 11h 30m (690 min)
    Demurrage rate     USD 25,000.00 per day
    Demurrage due      USD 11,979.16

    """
}

test "an excused delay begins no line of its own, and a tie goes to the earlier row" {
  terms = `
    {
      "allowed_hours": 0,
      "notice_hours": 0,
      "exceptions": [],
      "half_time": [{"cause": "storm"}, {"cause": "swell"}],
      "pumping": {"hours": 1, "excused": ["shore stoppage", "pressure maintained"]}
    }
    `
  statement = """
    port,event,from,to
    A,notice tendered,2026-12-05 00:00Z,
    A,all fast,2026-12-05 00:00Z,
    A,discharge commenced,2026-12-05 01:00Z,
    A,pressure maintained,2026-12-05 03:00Z,2026-12-05 04:00Z
    A,shore stoppage,2026-12-05 02:00Z,2026-12-05 03:00Z
    A,shore stoppage,2026-12-05 05:00Z,2026-12-05 05:00Z
    A,Swell,2026-12-05 06:00Z,2026-12-05 07:00Z
    A,storm,2026-12-05 06:00Z,2026-12-05 08:00Z
    A,discharge completed,2026-12-05 08:00Z,
    A,hoses disconnected,2026-12-05 08:00Z,
    """
  sheet = sheet_under(terms, statement)
  expect figure(sheet, "Pumping warranty")
    == "0d 01h 00m, excused: shore stoppage, pressure maintained"
  expect sheet.lines().filter_map(read_line).map(line => "{line.time} {line.counts_as}") == [
    "0d 04h 00m demurrage",
    "0d 02h 00m excepted: slow pumping",
    "0d 01h 00m half demurrage: Swell",
    "0d 01h 00m half demurrage: storm",
  ]
}

test "shuffled rows are put in order, with a second call at a port and a rate per hour" {
  terms = `{"allowed_hours": 20, "notice_hours": 6, "exceptions": [{"cause": "bad weather"}]}`
  rate = `{"amount": 1041.675, "currency": "EUR", "per": "hour"}`
  statement = """
    port,event,from,to
    Rotterdam 2,hoses disconnected,2026-12-06 04:07+01:00,
    Rotterdam,bad weather,2026-12-05 14:00+01:00,2026-12-05 16:00+01:00
    Mongstad,notice tendered,2026-12-01 06:00+01:00,
    Rotterdam,all fast,2026-12-05 10:00+01:00,
    Mongstad,all fast,2026-12-01 04:00+01:00,
    Rotterdam 2,all fast,2026-12-05 21:00+00:00,
    Mongstad,hoses disconnected,2026-12-01 16:00+01:00,
    Rotterdam,notice tendered,2026-12-05 00:00+01:00,
    Rotterdam 2,notice tendered,2026-12-05 20:00+01:00,
    Mongstad,loading completed,2026-12-01 15:00+01:00,
    Rotterdam,hoses disconnected,2026-12-05 20:00+01:00,
    Rotterdam 2,discharge completed,2026-12-06 04:00+01:00,
    Rotterdam,discharge completed,2026-12-05 19:00+01:00,
    """
  expect sheet_under(terms, statement, rate) == """
    Exceptions           bad weather

    MONGSTAD (loading)
    Notice tendered     2026-12-01 06:00+01:00
    All fast            2026-12-01 04:00+01:00
    Loading completed   2026-12-01 15:00+01:00
    Hoses disconnected  2026-12-01 16:00+01:00

    From                    To                            Time  Counts as
    2026-12-01 04:00+01:00  2026-12-01 16:00+01:00  0d 12h 00m  laytime

    ROTTERDAM (discharge)
    Notice tendered      2026-12-05 00:00+01:00
    All fast             2026-12-05 10:00+01:00
    Discharge completed  2026-12-05 19:00+01:00
    Hoses disconnected   2026-12-05 20:00+01:00
    Delay: bad weather   2026-12-05 14:00+01:00 to 2026-12-05 16:00+01:00

    From                    To                            Time  Counts as
    2026-12-05 06:00+01:00  2026-12-05 14:00+01:00  0d 08h 00m  laytime
    2026-12-05 14:00+01:00  2026-12-05 16:00+01:00  0d 02h 00m  demurrage
    2026-12-05 16:00+01:00  2026-12-05 20:00+01:00  0d 04h 00m  demurrage

    ROTTERDAM 2 (discharge)
    Notice tendered      2026-12-05 20:00+01:00
    All fast             2026-12-05 21:00+00:00
    Discharge completed  2026-12-06 04:00+01:00
    Hoses disconnected   2026-12-06 04:07+01:00

    From                    To                            Time  Counts as
    2026-12-05 22:00+01:00  2026-12-06 04:07+01:00  0d 06h 07m  demurrage

    Laytime used       1d 08h 07m
    Laytime allowed    0d 20h 00m
    Time on demurrage  0d 12h 07m (727 min)
    Demurrage rate     EUR 1,041.675 per hour
    Demurrage due      EUR 12,621.62

    """
}

test "hours are decimal, and laytime to spare comes to nothing" {
  terms = `{"allowed_hours": 72.3, "notice_hours": 6, "exceptions": []}`
  rate = `{"amount": 17.3611, "currency": "USD", "per": "minute"}`
  statement = """
    port,event,from,to
    Rotterdam,notice tendered,2026-12-10 06:00+01:00,
    Rotterdam,all fast,2026-12-11 08:00+01:00,
    Rotterdam,discharge completed,2026-12-12 20:00+01:00,
    Rotterdam,hoses disconnected,2026-12-12 21:00+01:00,
    """
  expect sheet_under(terms, statement, rate) == """
    Exceptions           none

    ROTTERDAM (discharge)
    Notice tendered      2026-12-10 06:00+01:00
    All fast             2026-12-11 08:00+01:00
    Discharge completed  2026-12-12 20:00+01:00
    Hoses disconnected   2026-12-12 21:00+01:00

    From                    To                            Time  Counts as
    2026-12-10 12:00+01:00  2026-12-12 21:00+01:00  2d 09h 00m  laytime

    Laytime used       2d 09h 00m
    Laytime allowed    3d 00h 18m
    Time on demurrage  0d 00h 00m (0 min)
    Demurrage rate     USD 17.3611 per minute
    Demurrage due      USD 0.00

    """
}

test "the most laytime that can be written is still allowed" {
  terms = `{"allowed_hours": 92233720368547758.05, "notice_hours": 6, "exceptions": []}`
  expect figure(sheet_under(terms, example_facts), "Time on demurrage") == "0d 00h 00m (0 min)"
}

test "moments are listed as written, by time and then by row, and may be repeated" {
  terms = `{"allowed_hours": 24, "notice_hours": 6, "exceptions": []}`
  statement = """
    port,event,from,to
    Rotterdam,Pilot on board,2026-12-12 23:30+01:00,
    Rotterdam,notice tendered,2026-12-10 06:00+01:00,
    Rotterdam,all fast,2026-12-11 08:00+01:00,
    Rotterdam,discharge completed,2026-12-12 20:00+01:00,
    Rotterdam,hoses disconnected,2026-12-12 21:00+01:00,
    Rotterdam,tanks inspected,2026-12-11 09:00+01:00,
    Rotterdam,hoses connected,2026-12-11 09:00+01:00,
    ROTTERDAM,free pratique granted by the port,2026-12-11 08:15+00:00,
    Rotterdam,pilot on board,2026-12-11 06:30+01:00,
    Rotterdam,end of sea passage,2026-12-09 23:00+01:00,
    """
  expect sheet_under(terms, statement) == """
    Exceptions           none

    ROTTERDAM (discharge)
    Notice tendered                           2026-12-10 06:00+01:00
    All fast                                  2026-12-11 08:00+01:00
    Discharge completed                       2026-12-12 20:00+01:00
    Hoses disconnected                        2026-12-12 21:00+01:00
    Event: end of sea passage                 2026-12-09 23:00+01:00
    Event: pilot on board                     2026-12-11 06:30+01:00
    Event: tanks inspected                    2026-12-11 09:00+01:00
    Event: hoses connected                    2026-12-11 09:00+01:00
    Event: free pratique granted by the port  2026-12-11 08:15+00:00
    Event: Pilot on board                     2026-12-12 23:30+01:00

    From                    To                            Time  Counts as
    2026-12-10 12:00+01:00  2026-12-11 12:00+01:00  1d 00h 00m  laytime
    2026-12-11 12:00+01:00  2026-12-12 21:00+01:00  1d 09h 00m  demurrage

    Laytime used       2d 09h 00m
    Laytime allowed    1d 00h 00m
    Time on demurrage  1d 09h 00m (1980 min)
    Demurrage rate     USD 25,000.00 per day
    Demurrage due      USD 34,375.00

    """
}

test "a moment begins no line, in half time or in slow pumping" {
  terms = `
    {
      "allowed_hours": 24,
      "notice_hours": 6,
      "exceptions": [],
      "half_time": [{"cause": "storm"}],
      "pumping": {"hours": 24}
    }
    `
  statement = """
    port,event,from,to
    Rotterdam,notice tendered,2026-12-10 06:00+01:00,
    Rotterdam,all fast,2026-12-11 08:00+01:00,
    Rotterdam,discharge completed,2026-12-12 20:00+01:00,
    Rotterdam,hoses disconnected,2026-12-12 21:00+01:00,
    Rotterdam,discharge commenced,2026-12-11 10:00+01:00,
    Rotterdam,storm,2026-12-12 02:00+01:00,2026-12-12 02:45+01:00
    Rotterdam,second pump started,2026-12-11 14:00+01:00,
    Rotterdam,stripping begun,2026-12-12 16:00+01:00,
    Rotterdam,gangway lifted,2026-12-12 02:20+01:00,
    """
  expect sheet_under(terms, statement) == """
    Exceptions           none
    Half time            storm
    Pumping warranty     1d 00h 00m

    ROTTERDAM (discharge)
    Notice tendered             2026-12-10 06:00+01:00
    All fast                    2026-12-11 08:00+01:00
    Discharge commenced         2026-12-11 10:00+01:00
    Discharge completed         2026-12-12 20:00+01:00
    Hoses disconnected          2026-12-12 21:00+01:00
    Pumping time                1d 09h 15m
    Delay: storm                2026-12-12 02:00+01:00 to 2026-12-12 02:45+01:00
    Event: second pump started  2026-12-11 14:00+01:00
    Event: gangway lifted       2026-12-12 02:20+01:00
    Event: stripping begun      2026-12-12 16:00+01:00

    From                    To                            Time  Counts as
    2026-12-10 12:00+01:00  2026-12-11 12:00+01:00  1d 00h 00m  laytime
    2026-12-11 12:00+01:00  2026-12-12 02:00+01:00  0d 14h 00m  demurrage
    2026-12-12 02:00+01:00  2026-12-12 02:45+01:00  0d 00h 45m  half demurrage: storm
    2026-12-12 02:45+01:00  2026-12-12 10:45+01:00  0d 08h 00m  demurrage
    2026-12-12 10:45+01:00  2026-12-12 20:00+01:00  0d 09h 15m  excepted: slow pumping
    2026-12-12 20:00+01:00  2026-12-12 21:00+01:00  0d 01h 00m  demurrage

    Laytime used       1d 23h 22.5m
    Laytime allowed    1d 00h 00m
    Time on demurrage  0d 23h 22.5m (1402.5 min)
    Demurrage rate     USD 25,000.00 per day
    Demurrage due      USD 24,348.95

    """
}

test "a moment doesn't make its call longer, so it may lie in another" {
  terms = `{"allowed_hours": 24, "notice_hours": 6, "exceptions": []}`
  statement = """
    port,event,from,to
    Rotterdam,notice tendered,2026-12-10 06:00+01:00,
    Rotterdam,all fast,2026-12-11 08:00+01:00,
    Rotterdam,discharge completed,2026-12-12 20:00+01:00,
    Rotterdam,hoses disconnected,2026-12-12 21:00+01:00,
    Rotterdam,sailed,2026-12-13 03:00+01:00,
    Antwerp,pilot ordered,2026-12-12 18:00+01:00,
    Antwerp,notice tendered,2026-12-13 02:00+01:00,
    Antwerp,all fast,2026-12-13 14:00+01:00,
    Antwerp,discharge completed,2026-12-14 02:00+01:00,
    Antwerp,hoses disconnected,2026-12-14 02:30+01:00,
    """
  expect sheet_under(terms, statement) == """
    Exceptions           none

    ROTTERDAM (discharge)
    Notice tendered      2026-12-10 06:00+01:00
    All fast             2026-12-11 08:00+01:00
    Discharge completed  2026-12-12 20:00+01:00
    Hoses disconnected   2026-12-12 21:00+01:00
    Event: sailed        2026-12-13 03:00+01:00

    From                    To                            Time  Counts as
    2026-12-10 12:00+01:00  2026-12-11 12:00+01:00  1d 00h 00m  laytime
    2026-12-11 12:00+01:00  2026-12-12 21:00+01:00  1d 09h 00m  demurrage

    ANTWERP (discharge)
    Notice tendered       2026-12-13 02:00+01:00
    All fast              2026-12-13 14:00+01:00
    Discharge completed   2026-12-14 02:00+01:00
    Hoses disconnected    2026-12-14 02:30+01:00
    Event: pilot ordered  2026-12-12 18:00+01:00

    From                    To                            Time  Counts as
    2026-12-13 08:00+01:00  2026-12-14 02:30+01:00  0d 18h 30m  demurrage

    Laytime used       3d 03h 30m
    Laytime allowed    1d 00h 00m
    Time on demurrage  2d 03h 30m (3090 min)
    Demurrage rate     USD 25,000.00 per day
    Demurrage due      USD 53,645.83

    """
}

test "times at the furthest and oddest offsets are counted as written" {
  terms = `{"allowed_hours": 24, "notice_hours": 6, "exceptions": []}`
  statement = """
    port,event,from,to
    Whiffen Head,notice tendered,2026-12-10 06:00-03:30,
    Whiffen Head,all fast,2026-12-10 03:30-09:30,
    Whiffen Head,hoses connected,2026-12-10 11:30-02:30,
    Whiffen Head,tanks inspected,2026-12-10 20:15+05:45,
    Whiffen Head,discharge completed,2026-12-11 11:00-12:00,
    Whiffen Head,hoses disconnected,2026-12-12 15:00+14:00,
    """
  expect sheet_under(terms, statement) == """
    Exceptions           none

    WHIFFEN HEAD (discharge)
    Notice tendered         2026-12-10 06:00-03:30
    All fast                2026-12-10 03:30-09:30
    Discharge completed     2026-12-11 11:00-12:00
    Hoses disconnected      2026-12-12 15:00+14:00
    Event: hoses connected  2026-12-10 11:30-02:30
    Event: tanks inspected  2026-12-10 20:15+05:45

    From                    To                            Time  Counts as
    2026-12-10 09:30-03:30  2026-12-11 09:30-03:30  1d 00h 00m  laytime
    2026-12-11 09:30-03:30  2026-12-11 21:30-03:30  0d 12h 00m  demurrage

    Laytime used       1d 12h 00m
    Laytime allowed    1d 00h 00m
    Time on demurrage  0d 12h 00m (720 min)
    Demurrage rate     USD 25,000.00 per day
    Demurrage due      USD 12,500.00

    """
}

test "remarks, and moments that only resemble a cause, change no figure" {
  terms = `{"allowed_hours": 24, "notice_hours": 6, "exceptions": [{"cause": "bad weather"}], `
    + `"half_time": [{"cause": "ice"}]}`
  statement = """
    port,event,from,to,remarks
    Porvoo,notice tendered,2026-12-10 06:00+02:00,,"by email, to the agent"
    Porvoo,notice accepted,2026-12-10 07:00+02:00,,
    Porvoo,icebreaker alongside,2026-12-10 09:00+02:00,,
    Porvoo,weather report received,2026-12-10 10:00+02:00,,
    Porvoo,all fast,2026-12-10 12:00+02:00,,"two 16"" arms"
    Porvoo,ice,2026-12-11 14:00+02:00,2026-12-11 18:00+02:00,per agent
    Porvoo,discharge completed,2026-12-11 22:00+02:00,,
    Porvoo,hoses disconnected,2026-12-12 00:00+02:00,,
    """
  expect sheet_under(terms, statement) == """
    Exceptions           bad weather
    Half time            ice

    PORVOO (discharge)
    Notice tendered                 2026-12-10 06:00+02:00
    All fast                        2026-12-10 12:00+02:00
    Discharge completed             2026-12-11 22:00+02:00
    Hoses disconnected              2026-12-12 00:00+02:00
    Delay: ice                      2026-12-11 14:00+02:00 to 2026-12-11 18:00+02:00
    Event: notice accepted          2026-12-10 07:00+02:00
    Event: icebreaker alongside     2026-12-10 09:00+02:00
    Event: weather report received  2026-12-10 10:00+02:00

    From                    To                            Time  Counts as
    2026-12-10 12:00+02:00  2026-12-11 12:00+02:00  1d 00h 00m  laytime
    2026-12-11 12:00+02:00  2026-12-11 14:00+02:00  0d 02h 00m  demurrage
    2026-12-11 14:00+02:00  2026-12-11 18:00+02:00  0d 04h 00m  half demurrage: ice
    2026-12-11 18:00+02:00  2026-12-12 00:00+02:00  0d 06h 00m  demurrage

    Laytime used       1d 10h 00m
    Laytime allowed    1d 00h 00m
    Time on demurrage  0d 10h 00m (600 min)
    Demurrage rate     USD 25,000.00 per day
    Demurrage due      USD 10,416.66

    """
}

test "discharge commenced with a to time is listed as a delay, before the moments" {
  terms = `{"allowed_hours": 24, "notice_hours": 6, "exceptions": []}`
  statement = """
    port,event,from,to
    Rotterdam,notice tendered,2026-12-10 06:00+01:00,
    Rotterdam,all fast,2026-12-11 08:00+01:00,
    Rotterdam,discharge completed,2026-12-12 20:00+01:00,
    Rotterdam,hoses disconnected,2026-12-12 21:00+01:00,
    Rotterdam,discharge commenced,2026-12-11 10:00+01:00,2026-12-11 10:30+01:00
    Rotterdam,hoses connected,2026-12-11 09:00+01:00,
    """
  expect sheet_under(terms, statement) == """
    Exceptions           none

    ROTTERDAM (discharge)
    Notice tendered             2026-12-10 06:00+01:00
    All fast                    2026-12-11 08:00+01:00
    Discharge completed         2026-12-12 20:00+01:00
    Hoses disconnected          2026-12-12 21:00+01:00
    Delay: discharge commenced  2026-12-11 10:00+01:00 to 2026-12-11 10:30+01:00
    Event: hoses connected      2026-12-11 09:00+01:00

    From                    To                            Time  Counts as
    2026-12-10 12:00+01:00  2026-12-11 12:00+01:00  1d 00h 00m  laytime
    2026-12-11 12:00+01:00  2026-12-12 21:00+01:00  1d 09h 00m  demurrage

    Laytime used       2d 09h 00m
    Laytime allowed    1d 00h 00m
    Time on demurrage  1d 09h 00m (1980 min)
    Demurrage rate     USD 25,000.00 per day
    Demurrage due      USD 34,375.00

    """
}

// A slow model of the rules, which decides each minute by itself and then joins them into lines.
data Model {
  halves_left: Int,
  has_half_time: Bool,
  warranted: Int?,
  pumped: List<Int> = [],
  lines: List<Line> = [],
}

fn Model.add_call(edit self, visit: Visit, start: Int) {
  // With no half time, storm and swell are delays that no term names.
  holdups = visit.holdups
    .filter(holdup => @has_half_time or not (holdup.cause is :storm | :swell))
    .sorted_by(holdup => holdup.from)
  @pumped.push(0)
  begins = min(visit.notice + 6, visit.all_fast)
  for minute in begins..visit.end() + 2 {
    under_way = holdups.filter(holdup => holdup.from <= minute < holdup.from + holdup.minutes)
    causes = under_way.map(holdup => holdup.cause)
    is_pumping =
      visit.commenced() <= minute < visit.end() and causes.all(cause => cause is :no_cargo)
    is_slow = is_pumping and @warranted is some(minutes) and @pumped.sum() >= minutes
    (counts_as, halves) = if is_slow { ("excepted: slow pumping", 0) } else { @decide(causes) }
    if is_pumping { @pumped[@pumped.size - 1] += 1 }
    @halves_left -= halves

    is_edge = minute == begins or holdups.any(holdup => {
      holdup.cause is :weather | :shifting | :storm | :swell
        and (minute == holdup.from or minute == holdup.from + holdup.minutes)
    })

    if is_edge or @lines[@lines.size - 1].counts_as != counts_as {
      @lines.push(Line { from: start + minute, to: 0, time: "", counts_as })
    }

    edit line = @lines[@lines.size - 1]
    line.to = start + minute + 1
    line.time = format_minutes(line.to - line.from)
  }
}

// Says what a minute with these delays counts as, and for how many halves.
fn Model.decide(self, causes: [Cause]) -> (Text, Int) {
  if @halves_left <= 0 {
    if causes.has(:shifting) { return ("excepted: shifting to berth", 0) }
    if not @has_half_time { return ("demurrage", 2) }
    half =
      causes.first_where(cause => cause is :weather | :storm | :swell) else return ("demurrage", 2)
    return ("half demurrage: {half.text}", 1)
  }

  if causes.first_where(cause => cause is :weather | :shifting) is some(cause) {
    return ("excepted: {cause.text}", 0)
  }

  if causes.has(:swell) { return ("half laytime: swell", 1) }
  if @halves_left == 1 { ("half laytime: runs out", 1) } else { ("laytime", 2) }
}

const model_terms = `
  {
    "allowed_hours": ALLOWED,
    "notice_hours": 0.1,
    "exceptions": [
      {"cause": "Bad Weather"},
      {"cause": "shifting to berth", "also_on_demurrage": true}
    ],
    "half_time": HALF_TIME,
    "pumping": WARRANTY
  }
  `

const model_half_time =
  `[{"cause": "SWELL", "also_in_laytime": true}, {"cause": "storm"}, {"cause": "bad-weather"}]`

test "the lines and the amount are those of a count of one minute at a time" (
  first: Visit,
  second: Visit,
  allowed: Allowance,
  pumping: Allowance,
) {
  has_half_time = each(false, true)

  // The warranty is kept short, so that it often runs out.
  warranted: Allowance? = each(none, Allowance { steps: pumping.steps / 4 })
  var model = Model {
    halves_left: 2 * allowed.minutes(),
    has_half_time,
    warranted: warranted?.minutes(),
  }

  model.add_call(first, 0)
  model.add_call(second, 100)

  warranty = match warranted {
    some(time) => `{"excused": ["Shore Stoppage"], "hours": ` + "{time.hours()}}"
    none => "null"
  }

  terms = model_terms
    .replace("ALLOWED", "{allowed.hours()}")
    .replace("HALF_TIME", if has_half_time { model_half_time } else { "[]" })
    .replace("WARRANTY", warranty)
  sheet = sheet_under(
    terms,
    "port,event,from,to\n{first.rows_with_commenced("A", 0)}{second.rows_with_commenced("B", 100)}",
  )
  pumping_times =
    sheet.lines().filter_map(line => Text((try line.strip_prefix("Pumping time")).trim()))
  expect pumping_times
    == if warranted is none { [] } else { model.pumped.map(minutes => format_minutes(minutes)) }

  lines = sheet.lines().filter_map(read_line)
  expect lines == model.lines
  expect figure(sheet, "Laytime used") == format_halves(2 * allowed.minutes() - model.halves_left)

  // The charterer can get the amount from the printed lines alone.
  halves = lines.sum(line => {
    if line.counts_as == "demurrage" { return 2 * minutes_written(line.time) }
    if line.counts_as.starts_with("half demurrage: ") { minutes_written(line.time) } else { 0 }
  })

  cents = halves * 2_500_000 / (2 * 1440)
  expect figure(sheet, "Demurrage due")
    == "USD {(cents / 100).with_commas()}.{(cents % 100).zero_pad(2)}"
}

// A moment, and the row of the statement that it's typed before.
data TypedMoment { is_at_first_port: Bool, minute: u8, before_row: Small }

// A long name widens its column.
fn squeezed(line: Str) -> Text { line.words().list().join(" ") }

test "moments add their own rows to a sheet, and change nothing else" (
  first: Visit,
  second: Visit,
  allowed: Allowance,
  moments: List<TypedMoment>,
) {
  plain = "{first.rows_with_commenced("A", 0)}{second.rows_with_commenced("B", 100)}"
  var rows = plain.lines().map(row => Text(row))
  for number, moment in moments {
    port = if moment.is_at_first_port { "(a)" } else { "(b)" }
    at = Stamp { minute: Int(moment.minute) / 10 * 10 - 30, offset: number % 5 * 60 }
    rows.insert(moment.before_row % (rows.size + 1), "{port},moment {number},{at},")
  }

  terms = model_terms
    .replace("ALLOWED", "{allowed.hours()}")
    .replace("HALF_TIME", model_half_time)
    .replace("WARRANTY", `{"hours": 0.2}`)
  lines = sheet_under(terms, "port,event,from,to\n{rows.join("\n")}").lines().map(squeezed)
  expect lines.filter(line => not line.starts_with("Event: "))
    == sheet_under(terms, "port,event,from,to\n{plain}").lines().map(squeezed)

  second_begins = lines.find("B (discharge)") else panic("it's on the sheet")
  for (port, section) in [("(a)", lines[..second_begins]), ("(b)", lines[second_begins..])] {
    var expected = List<Text>()
    for minute in -30..=220 by 10 {
      for row in rows {
        [row_port, name, at, _] = row.split(',').list() else panic("a row has four cells")
        if row_port == port and Stamp.read(at)?.minute == minute {
          expected.push("Event: {name} {at}")
        }
      }
    }

    expect section.filter(line => line.starts_with("Event: ")) == expected
  }
}
