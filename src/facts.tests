import ./example { example_facts }

fn problem(text: Str) -> Text {
  _ = parse(text) catch e { return e.message }
  "no problem"
}

fn problem_with(original: Str, replacement: Str) -> Text {
  problem(example_facts.replace(original, replacement))
}

test "the rows are gathered by port, in whatever order they come" {
  facts = parse(example_facts)
  expect facts.calls.map(call => "{call.port} {call.operation} {call.delays.size}")
    == ["Ras Tanura loading 2", "Rotterdam discharge 3"]
  expect "{facts.discharge_completed()}" == "2026-12-27 14:00+01:00"

  lines = example_facts.lines()
  expect parse("{lines[0]}\n{lines[1..].reversed().join("\r\n")}").calls == facts.calls
}

test "discharge is completed at the last of several discharge ports" {
  facts = parse(
    example_facts + """
      Hamburg,Notice Tendered,2026-12-29 00:00+01:00,
      Hamburg,All fast,2026-12-29 01:00+01:00,
      hamburg,discharge completed,2026-12-30 02:00+01:00,
      Hamburg,hoses disconnected,2026-12-30 03:00+01:00,
      """
  )
  expect "{facts.discharge_completed()}" == "2026-12-30 02:00+01:00"
}

test "facts that are incomplete are refused" {
  expect problem("port,event,from,to\n") == "there are no port calls"
  expect problem_with("Rotterdam,all fast,2026-12-26 12:00+01:00,\n", "")
    == `Rotterdam: "all fast" is missing`
  expect problem_with("Rotterdam,discharge completed,2026-12-27 14:00+01:00,\n", "")
    == `Rotterdam: it needs either "loading completed" or "discharge completed"`
  expect problem_with("discharge completed", "loading completed")
    == "Rotterdam: the last call isn't a discharge"
  expect problem_with("06:00+03:00", "06:00").contains("with its UTC offset")
}

test "facts that contradict each other are refused" {
  expect problem_with("Rotterdam,all fast", "Ras Tanura,all fast")
    == `Ras Tanura: "all fast" is there twice`
  expect problem_with("Tanura,bad weather", "Tanura,all fast")
    == `Ras Tanura: "all fast" can't have a "to" time`
  expect problem_with("12-03 02:00", "12-02 02:00")
    == `Ras Tanura: "bad weather" ends before it begins`
  expect problem_with("12-27 14:00", "12-26 11:00")
    == "Rotterdam: discharge is completed before notice is tendered or all is fast"
  expect problem_with("12-27 15:08", "12-27 13:59")
    == "Rotterdam: the hoses are disconnected before discharge is completed"
  expect problem_with("12-03 19:15", "12-25 19:15")
    == "Rotterdam: the call begins before the one at Ras Tanura ends"
}

fn commenced(port: Str, time: Str) -> Text { "{port},Discharge Commenced,2026-{time}+01:00,\n" }

test "discharge commences once, at a discharge port, between all fast and its completion" {
  (rows, expected) = each(
    (commenced("Rotterdam", "12-26 11:59"), "Rotterdam: discharge is commenced before all is fast"),
    (commenced("Rotterdam", "12-26 12:00"), "no problem"),
    (commenced("Rotterdam", "12-27 14:00"), "no problem"),
    (
      commenced("Rotterdam", "12-27 14:01"),
      "Rotterdam: discharge is commenced after it's completed",
    ),
    (
      commenced("Ras Tanura", "12-03 12:00"),
      "Ras Tanura: discharge is commenced at a loading port",
    ),
    (
      commenced("Rotterdam", "12-26 13:00").repeat(2),
      `Rotterdam: "discharge commenced" is there twice`,
    ),
  )
  expect problem(example_facts + rows) == expected
}

test "discharge commenced with a to time is a delay, as it was before it became a milestone" {
  row = "Rotterdam,discharge commenced,2026-12-26 13:00+01:00,2026-12-26 13:00+01:00"
  call = parse(example_facts + row).calls[1]
  expect call.discharge_commenced is none
  expect call.delays.any(delay => delay.cause == "discharge commenced")
}

test "moments don't stand in for milestones" {
  moment = "Europoort,pilot on board,2026-12-26 08:40+01:00,\n"
  expect problem(each(example_facts, "port,event,from,to\n") + moment)
    == `Europoort: it needs either "loading completed" or "discharge completed"`
  expect problem_with("Rotterdam,hoses disconnected", "Rotterdam,hoses disconected")
    == `Rotterdam: "hoses disconnected" is missing`
  expect problem(
    example_facts + """
      Rotterdam,anchored,2026-12-24 21:30+01:00,
      Rotterdam,All Fast,2026-12-26 13:00+01:00,
      """
  ) == `Rotterdam: "all fast" is there twice`
}

test "a moment doesn't decide which of two calls that begin together is the last" {
  rows = """
    A,notice tendered,2026-12-05 00:00Z,
    A,all fast,2026-12-05 00:00Z,
    A,loading completed,2026-12-05 00:00Z,
    A,hoses disconnected,2026-12-05 00:00Z,
    B,notice tendered,2026-12-05 00:00Z,
    B,all fast,2026-12-05 01:00Z,
    B,discharge completed,2026-12-05 08:00Z,
    B,hoses disconnected,2026-12-05 08:00Z,
    """
  moment = each("", "B,anchored,2026-12-04 23:00Z,\n")
  expect parse("port,event,from,to\n{moment}{rows}").calls.map(call => call.port) == ["A", "B"]
}

test "a call may begin at the minute that the last one ends, but no sooner" {
  expect problem_with("12-03 19:15+03:00", "12-24 22:00+01:00") == "no problem"
  expect problem_with("12-03 19:15+03:00", "12-24 22:01+01:00")
    == "Rotterdam: the call begins before the one at Ras Tanura ends"

  // A vessel can be all fast before notice is tendered, and its call begins then.
  expect problem_with("all fast,2026-12-26 12:00", "all fast,2026-12-03 12:00")
    == "Rotterdam: the call begins before the one at Ras Tanura ends"
}

const clocks_behind_utc =
  "00:00 01:00 02:00 02:30 03:00 03:30 04:00 05:00 06:00 07:00 08:00 09:00 09:30 10:00 11:00 12:00"

test "in any row and any spelling, an offset is read just if a port's clock can have it" {
  (row, column) = each(
    ("A,notice tendered,2026-12-02 10:00OFFSET,", "from"),
    ("A,notice tendered,2026-12-02 10:00Z,\nA,anchored,2026-12-02T10:00OFFSET,", "from"),
    ("A,notice tendered,2026-12-02 10:00Z,\nA,fog,2026-12-01 10:00Z,2026-12-03 10:00 OFFSET", "to"),
  )
  statement = """
    port,event,from,to
    A,all fast,2026-12-05 00:00Z,
    A,discharge completed,2026-12-06 00:00Z,
    A,hoses disconnected,2026-12-06 01:00Z,
    {row}
    """
  refusal = "{column}: has a wrong UTC offset, or is a span of time and not one time, "
    + "on line {statement.lines().size}"
  (sign, colon) = (each("+", "-"), each(":", ""))
  for minutes in 0..24 * 60 {
    clock = "{(minutes / 60).zero_pad(2)}:{(minutes % 60).zero_pad(2)}"
    is_real = if sign == "+" { clock <= "14:00" } else { clocks_behind_utc.contains(clock) }
    offset = sign + clock.replace(":", colon)
    expect (offset, problem(statement.replace("OFFSET", offset)))
      == (offset, if is_real { "no problem" } else { refusal })
  }
}

table Remark    | text: Str                  | runs_over: Bool {
  plain         | "per agent"                | false
  quoted        | `"by email, to the agent"` | false
  inches        | `"two 16"" arms"`          | false
  empty_quotes  | `""`                       | false
  ditto         | `"`                        | true
  unclosed      | `"16"" arm`                | true
  two_lines     | "\"by\nemail\""            | true
  old_mac_lines | "\"by\remail\""            | true
}

test "whatever is in an extra column, each line is a row or the statement is refused" (
  remarks: List<(u8, Remark)>,
  is_first_column: Bool,
  is_from_windows: Bool,
  is_double_spaced: Bool,
) {
  // A spreadsheet's blank row can have a remark's quotes too.
  lines = "{example_facts},,,".lines()
  line_end = if is_from_windows { "\r\n" } else { "\n" }
  var text = if is_from_windows { "\u{feff}" } else { "" }, first_bad_line: Int? = none
  for at, line in lines {
    remark = remarks.first_where(((row, _)) => Int(row) % lines.size == at)?.1
    runs_over = remark?.runs_over == true
    if runs_over and first_bad_line is none { first_bad_line = text.count("\n") + 1 }
    cell = if line == ",,," and not runs_over { "" } else { remark?.text else "" }
    text.add(if is_first_column { "{cell},{line}" } else { "{line},{cell}" })
    text.add(line_end.repeat(if is_double_spaced { 2 } else { 1 }))
  }

  if first_bad_line is some(number) {
    expect problem(text).starts_with("a cell that begins on line {number} runs over")
  } else {
    expect parse(text).calls == parse(example_facts).calls
  }
}

test "damaged facts are read or refused, and never crash" (position: u16, new_byte: u8?) {
  var damaged = copy example_facts.bytes
  at = Int(position) % damaged.size
  if new_byte is some(byte) { damaged[at] = byte } else { damaged.truncate(at) }
  _ = problem(damaged.utf8_lossy())
}
