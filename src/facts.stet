// The statement of facts: what happened at each port, and when.
import csv
import ./names { Name }
import ./stamp { PortTime, Stamp }

pub type Operation = loading | discharge

// A period in which something held the vessel up. The charter says whether it counts.
pub data Delay { cause: Name, from: Stamp, to: Stamp } where from.minute <= to.minute

// What the documents and errors call a moment: a row with one time that's no milestone, such as
// "pilot on board". It's only listed. The plain name `Moment` is taken by the clock's instants.
pub data PortMoment { name: Name, at: Stamp }

pub data PortCall {
  port: Name,
  operation: Operation,
  notice_tendered: Stamp,
  all_fast: Stamp,
  discharge_commenced: Stamp?,
  completed: Stamp,
  hoses_disconnected: Stamp,
  delays: List<Delay>,
  moments: List<PortMoment>,
}
  where notice_tendered.minute <= completed.minute,
    all_fast.minute <= completed.minute <= hoses_disconnected.minute,
    if discharge_commenced is some(commenced) {
      operation is :discharge and all_fast.minute <= commenced.minute <= completed.minute
    }

pub type Facts { pub readonly calls: List<PortCall> } where calls.size > 0
  // Each call is over before any later one begins, so no minute belongs to two ports.
  claim are_in_order(@calls)
  claim @calls[@calls.size - 1].operation is :discharge

pub spec fn are_in_order(calls: [PortCall]) -> Bool {
  every later in 0..calls.size {
    every earlier in 0..later {
      calls[earlier].hoses_disconnected.minute <= calls[later].notice_tendered.minute
        and calls[earlier].hoses_disconnected.minute <= calls[later].all_fast.minute
    }
  }
}

pub spec fn PortCall.differs_only_in_moments(self, other: PortCall) -> Bool {
  PortCall { ..self, moments: other.moments } == other
}

pub spec fn differ_only_in_moments(calls: [PortCall], others: [PortCall]) -> Bool {
  calls.size == others.size and every at, call in calls { call.differs_only_in_moments(others[at]) }
}

pub data Invalid { message: Text }

table Milestone       | label: Str {
  notice_tendered     | "notice tendered"
  all_fast            | "all fast"
  loading_completed   | "loading completed"
  discharge_commenced | "discharge commenced"
  discharge_completed | "discharge completed"
  hoses_disconnected  | "hoses disconnected"
}

// These are worked out once, since every row's name is compared with them.
const milestone_keys: List<(Milestone, Text)> =
  Milestone.all.map(milestone => (milestone, names.key(milestone.label)))

fn milestone_named(name: Str) -> Milestone? {
  wanted = names.key(name)
  milestone_keys.first_where(((_, key)) => key == wanted)?.0
}

data Row is csv.Csv { port: Name, event: Name, from: PortTime, to: PortTime? }

type RowKind =
  | milestone(Milestone)
  | moment
  | delay(to: Stamp)
  | milestone_with_end(Milestone)  // This is an error.

fn Row.kind(self) -> RowKind {
  match (milestone_named(@event), @to) {
    (some(milestone), none) => :milestone(milestone)
    (none, none) => :moment

    // Older statements could only give discharge commenced as a delay, and their time sheets
    // mustn't change.
    (none | some(:discharge_commenced), some(to)) => :delay(to)
    (some(milestone), some(_)) => :milestone_with_end(milestone)
  }
}

fn Row.is_at(self, port: Str) -> Bool { names.key(@port) == names.key(port) }

pub fn parse(text: Str) -> Facts fails Invalid {
  claim if succeeds {
    last csv.decode<Row>(source) returned rows and source == text and result.agrees_with(rows)
  }

  if text.lines().find_where(has_cell_that_runs_over) is some(at) {
    fail Invalid {
      message: "a cell that begins on line {at + 1} runs over the line's end, "
        + "so close its quote or remove the ditto mark",
    }
  }

  rows = csv.decode<Row>(text, ',', csv.RecordOptions { trim_cells: true }) catch e {
    fail Invalid { message: "{e}" }
  }

  gather(rows)
}

// CSV allows that in quotes, but the cell would swallow the rows below it. Some editors end a line
// at a lone CR too.
fn has_cell_that_runs_over(line: Str) -> Bool {
  rows = csv.rows(line, ',') catch e { return e.kind is :unclosed_quote }
  rows.any(cells => cells.any(cell => cell.has('\r')))
}

fn gather(rows: [Row]) -> Facts fails Invalid {
  claim if succeeds { result.agrees_with(rows) }

  // A port's first row gives its spelling, and orders calls that begin together. Moments go last,
  // so that they decide neither.
  ordered =
    rows.filter(row => row.kind() is not :moment) + rows.filter(row => row.kind() is :moment)
  prove every row in ordered { rows.has(row) }
  prove every row in rows { ordered.has(row) }

  var calls = List<PortCall>()
  by_port = ordered.group_by(row => names.key(row.port))
  for port_key, port_rows in by_port {
    invariant every row in rows {
      _rest.has(names.key(row.port))
        or any call in calls { row.is_at(call.port) and call.records(row) }
    }

    invariant every call in calls { call.is_backed_by(rows) }

    prove every row in port_rows { rows.has(row) and names.key(row.port) == port_key }
    prove every row in rows {
      if names.key(row.port) == port_key { port_rows.has(row) }
    }

    call = port_call(port_rows)
    proof more_rows_still_back(call, port_rows, rows)
    calls.push(call)
  }

  calls.sort_by(call => call.arrival())

  // Sorting only moves the calls, so each still comes from the rows.
  prove every call in calls { call.is_backed_by(rows) }

  last = calls.last() else fail Invalid { message: "there are no port calls" }
  for at in 1..calls.size {
    if calls[at].arrival() < calls[at - 1].hoses_disconnected.minute {
      fail invalid(calls[at].port, "the call begins before the one at {calls[at - 1].port} ends")
    }
  }

  if last.operation is :loading { fail invalid(last.port, "the last call isn't a discharge") }
  Facts { calls }
}

// With several discharge ports, it's the last one's.
pub fn Facts.discharge_completed(self) -> Stamp {
  claim any call in @calls { call.operation is :discharge and call.completed == result }
  claim every call in @calls { call.completed.minute <= result.minute }

  @calls[@calls.size - 1].completed
}

// The time at which the vessel was released from its last port.
pub fn Facts.end(self) -> Stamp {
  claim any call in @calls { call.hoses_disconnected == result }
  claim every call in @calls { call.hoses_disconnected.minute <= result.minute }

  @calls[@calls.size - 1].hoses_disconnected
}

pub fn Delay.has_cause(self, cause: Name) -> Bool {
  claim if @cause == cause { result }

  names.key(@cause) == names.key(cause)
}

pub fn PortCall.arrival(self) -> Int { min(@notice_tendered.minute, @all_fast.minute) }

// Puts together the rows of one port.
fn port_call(rows: [Row]) -> PortCall fails Invalid {
  require rows.size > 0
  proved require every row in rows { row.is_at(rows[0].port) }
  claim if succeeds { result.port == rows[0].port }
  claim if succeeds {
    every row in rows { result.records(row) }
  }

  claim if succeeds { result.is_backed_by(rows) }

  port = rows[0].port
  Entries { times, delays, moments } = take sort_out(rows, port)
  milestones = find_milestones(times, port)
  milestones.check_order(port)
  PortCall {
    port,
    operation: milestones.operation,
    notice_tendered: milestones.notice_tendered,
    all_fast: milestones.all_fast,
    discharge_commenced: milestones.discharge_commenced,
    completed: milestones.completed,
    hoses_disconnected: milestones.hoses_disconnected,
    delays,
    moments,
  }
}

// A port's rows, by kind. The delays and the moments are in order of time.
data Entries { times: Map<Milestone, Stamp>, delays: List<Delay>, moments: List<PortMoment> }

fn sort_out(rows: [Row], port: Str) -> Entries fails Invalid {
  proved require every row in rows { row.is_at(port) }

  var times = Map<Milestone, Stamp>(), delays = List<Delay>(), moments = List<PortMoment>()
  for at, row in rows {
    invariant every done in rows[..at] {
      match done.milestone() {
        some(known) => times.get(known) == done.from
        none if done.to is none => any moment in moments { done.gives_moment(moment) }
        none => any delay in delays { done.gives_delay(delay) }
      }
    }

    invariant every known, time in times { has_milestone(rows, port, known, time) }
    invariant every delay in delays {
      any other in rows { other.is_at(port) and other.gives_delay(delay) }
    }

    invariant every moment in moments {
      any other in rows { other.is_at(port) and other.gives_moment(moment) }
    }

    match row.kind() {
      :milestone(known) => {
        if times.has(known) { fail invalid(port, "\"{known.label}\" is there twice") }
        times[known] = row.from
      }
      :moment => moments.push(PortMoment { name: row.event, at: row.from })
      :delay(to) => {
        if to.minute < row.from.minute {
          fail invalid(port, "\"{row.event}\" ends before it begins")
        }

        delays.push(Delay { cause: row.event, from: row.from, to })
      }
      :milestone_with_end(known) => fail invalid(port, "\"{known.label}\" can't have a \"to\" time")
    }
  }

  delays.sort_by(delay => delay.from.minute)
  moments.sort_by(moment => moment.at.minute)
  Entries { times, delays, moments }
}

// A call's milestones, which may still be out of order.
data Milestones {
  operation: Operation,
  notice_tendered: Stamp,
  all_fast: Stamp,
  discharge_commenced: Stamp?,
  completed: Stamp,
  hoses_disconnected: Stamp,
}

fn find_milestones(times: Map<Milestone, Stamp>, port: Str) -> Milestones fails Invalid {
  (operation, completed) = match (times.get(:loading_completed), times.get(:discharge_completed)) {
    (some(loaded), none) => (Operation.loading, loaded)
    (none, some(discharged)) => (Operation.discharge, discharged)
    else => fail invalid(port, "it needs either \"loading completed\" or \"discharge completed\"")
  }

  Milestones {
    operation,
    notice_tendered: time_of(times, :notice_tendered, port),
    all_fast: time_of(times, :all_fast, port),
    discharge_commenced: times.get(:discharge_commenced),
    completed,
    hoses_disconnected: time_of(times, :hoses_disconnected, port),
  }
}

fn time_of(times: Map<Milestone, Stamp>, milestone: Milestone, port: Str) -> Stamp fails Invalid {
  times.get(milestone) else fail invalid(port, "\"{milestone.label}\" is missing")
}

fn Milestones.check_order(self, port: Str) fails Invalid {
  // This is just what PortCall requires.
  claim succeeds
    == (@notice_tendered.minute <= @completed.minute
      and @all_fast.minute <= @completed.minute <= @hoses_disconnected.minute
      and if @discharge_commenced is some(commenced) {
        @operation is :discharge and @all_fast.minute <= commenced.minute <= @completed.minute
      })

  if @completed.minute < max(@notice_tendered.minute, @all_fast.minute) {
    fail invalid(port, "{@operation.name} is completed before notice is tendered or all is fast")
  }

  if @hoses_disconnected.minute < @completed.minute {
    fail invalid(port, "the hoses are disconnected before {@operation.name} is completed")
  }

  commenced = @discharge_commenced else return
  if @operation is :loading {
    fail invalid(port, "discharge is commenced at a loading port")
  }

  if commenced.minute < @all_fast.minute {
    fail invalid(port, "discharge is commenced before all is fast")
  }

  if commenced.minute > @completed.minute {
    fail invalid(port, "discharge is commenced after it's completed")
  }
}

fn invalid(port: Str, problem: Str) -> Invalid { Invalid { message: "{port}: {problem}" } }

// No row is lost, and no time, delay or moment is made up or taken from another port.
spec fn Facts.agrees_with(self, rows: [Row]) -> Bool {
  (every row in rows {
    any call in @calls { row.is_at(call.port) and call.records(row) }
  }) and every call in @calls { call.is_backed_by(rows) }
}

// The milestone that a row stands for. The claims ask this, and not `Row.kind`, which they check.
spec fn Row.milestone(self) -> Milestone? {
  named = milestone_named(@event)
  if named is some(:discharge_commenced) and @to is not none { none } else { named }
}

spec fn PortCall.records(self, row: Row) -> Bool {
  match row.milestone() {
    some(:notice_tendered) => @notice_tendered == row.from
    some(:all_fast) => @all_fast == row.from
    some(:loading_completed) => @operation is :loading and @completed == row.from
    some(:discharge_commenced) => @discharge_commenced == row.from
    some(:discharge_completed) => @operation is :discharge and @completed == row.from
    some(:hoses_disconnected) => @hoses_disconnected == row.from
    none if row.to is none => any moment in @moments { row.gives_moment(moment) }
    none => any delay in @delays { row.gives_delay(delay) }
  }
}

spec fn PortCall.is_backed_by(self, rows: [Row]) -> Bool {
  completion: Milestone = if @operation is :loading {
    :loading_completed
  } else {
    :discharge_completed
  }

  has_milestone(rows, @port, :notice_tendered, @notice_tendered)
    and has_milestone(rows, @port, :all_fast, @all_fast)
    and (if @discharge_commenced is some(commenced) {
      has_milestone(rows, @port, :discharge_commenced, commenced)
    })
    and has_milestone(rows, @port, completion, @completed)
    and has_milestone(rows, @port, :hoses_disconnected, @hoses_disconnected)
    and every delay in @delays {
      any row in rows { row.is_at(@port) and row.gives_delay(delay) }
    }
    and every moment in @moments {
      any row in rows { row.is_at(@port) and row.gives_moment(moment) }
    }
}

proof fn more_rows_still_back(call: PortCall, some_rows: [Row], rows: [Row]) {
  require call.is_backed_by(some_rows), every row in some_rows { rows.has(row) }
  claim call.is_backed_by(rows)
}

spec fn has_milestone(rows: [Row], port: Str, milestone: Milestone, time: Stamp) -> Bool {
  any row in rows {
    row.is_at(port) and row.milestone() == milestone and row.from == time
  }
}

spec fn Row.gives_delay(self, delay: Delay) -> Bool {
  @event == delay.cause and @from == delay.from and @to == delay.to
}

spec fn Row.gives_moment(self, moment: PortMoment) -> Bool {
  @milestone() is none and @event == moment.name and @from == moment.at and @to is none
}
