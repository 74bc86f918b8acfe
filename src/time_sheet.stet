// Writes the time sheet, from which the charterer can check a claim line by line.
import unicode
import ./facts { PortCall }
import ./laytime { Span }
import ./stamp { Stamp, format_as_minutes, format_halves, format_minutes }
import ./voyage { Voyage }

pub const file_name = "demurrage-time-sheet.txt"

// printed_sheet.stet knows a sheet by these, even one that an earlier release printed.
pub const title_label = "TIME SHEET: "
pub const date_label = "Charter party dated"

pub fn write(sailed: Voyage) -> Text {
  var sections: List<Text> = [heading(sailed)]
  for at, call in sailed.statement.calls {
    has_warranty = sailed.terms.laytime.warrants_pumping_at(call)
    sections.push(
      facts_of(call, if has_warranty { sailed.tally.pumping_minutes[at] } else { none })
    )
    sections.push(count_of(call, sailed.tally.spans[at]))
  }

  sections.push(totals(sailed))
  sections.join("\n")
}

// The figures that the claim comes down to.
pub fn totals(sailed: Voyage) -> Text {
  tally = sailed.tally
  demurrage = tally.demurrage()
  columns([
    ["Laytime used", format_halves(tally.used)],
    ["Laytime allowed", format_minutes(tally.allowed_minutes)],
    ["Time on demurrage", "{format_halves(demurrage)} ({format_as_minutes(demurrage)})"],
    ["Demurrage rate", sailed.terms.demurrage_rate.describe()],
    ["Demurrage due", sailed.amount_text()],
  ])
}

fn heading(sailed: Voyage) -> Text {
  terms = sailed.terms
  exceptions = terms.laytime.exceptions.map(exception => {
    if exception.also_on_demurrage {
      "{exception.cause} (also on demurrage)"
    } else {
      exception.cause
    }
  })

  half_time = terms.laytime.half_time.map(term => {
    if term.also_in_laytime { "{term.cause} (also in laytime)" } else { term.cause }
  })

  var rows: List<List<Text>> = [
    ["Owner", terms.owner],
    ["Charterer", terms.charterer],
    [date_label, "{terms.dated}"],
    ["Notice time", format_minutes(laytime.minutes_in(terms.laytime.notice_hours))],
    ["Exceptions", if exceptions.is_empty() { "none" } else { exceptions.join(", ") }],
  ]
  if not half_time.is_empty() { rows.push(["Half time", half_time.join(", ")]) }
  if terms.laytime.pumping is some(warranty) {
    excused = if warranty.excused.is_empty() {
      ""
    } else {
      ", excused: {warranty.excused.join(", ")}"
    }

    rows.push(["Pumping warranty", format_minutes(laytime.minutes_in(warranty.hours)) + excused])
  }

  "{title_label}{terms.title()}\n\n{columns(rows)}"
}

// Lists every delay, so that one whose cause is misspelled or whose date is wrong can be seen.
fn facts_of(call: PortCall, pumping_minutes: Size?) -> Text {
  var rows: List<List<Text>> = [
    ["Notice tendered", "{call.notice_tendered}"],
    ["All fast", "{call.all_fast}"],
  ]
  if call.discharge_commenced is some(commenced) {
    rows.push(["Discharge commenced", "{commenced}"])
  }

  completion = if call.operation is :loading { "Loading completed" } else { "Discharge completed" }
  rows.push([completion, "{call.completed}"])
  rows.push(["Hoses disconnected", "{call.hoses_disconnected}"])
  if pumping_minutes is some(minutes) { rows.push(["Pumping time", format_minutes(minutes)]) }
  for delay in call.delays {
    rows.push(["Delay: {delay.cause}", "{delay.from} to {delay.to}"])
  }

  for moment in call.moments { rows.push(["Event: {moment.name}", "{moment.at}"]) }

  "{unicode.upper(call.port)} ({call.operation.name})\n{columns(rows)}"
}

fn count_of(call: PortCall, spans: [Span]) -> Text {
  offset = call.notice_tendered.offset
  var rows: List<List<Text>> = [["From", "To", "Time", "Counts as"]]
  for span in spans {
    counts_as = match span.counting {
      :laytime => "laytime"
      :half_laytime(cause) => "half laytime: {cause}"
      :laytime_runs_out => "half laytime: runs out"
      :demurrage => "demurrage"
      :half_demurrage(cause) => "half demurrage: {cause}"
      :excepted(cause) => "excepted: {cause}"
    }

    rows.push([
      "{Stamp { minute: span.from, offset }}",
      "{Stamp { minute: span.to, offset }}",
      format_minutes(span.to - span.from),
      counts_as,
    ])
  }

  unicode.format_table(rows, [:left, :left, :right])
}

fn columns(rows: [List<Text>]) -> Text { unicode.format_table(rows, []) }
