// Runs the real main on a simulated machine. The tests in scenes/ share these helpers, and have a
// file for each subject.
import io
import json
import tasks
import time
import server/scenarios {
  Checkpoint, CommandResult, HostProcess, OutgoingCall, becomes_true, checkpoint,
  mail_relay_address, move_clock, read_file, run_command, start_command, write_file,
}
import ./example { example_charter, example_documents, example_facts, example_sheet }
import ./ledger { Attempt, Ledger, Outcome }

pub const empty_ledger = `{"attempts": []}`
pub const deadline = "2027-03-27T13:00:00Z"

pub const unconfirmed_ledger = """
  \{"attempts": [\{
    "vessel": "M/T NORDIC STAR", "voyage": "12-26", "at": "2027-01-05T10:00:00Z",
    "to": "claims@meridian.example", "amount": 32170.13, "currency": "USD",
    "message_id": "1@fjord.example", "attachments": [], "outcome": "unconfirmed"
  }]}
  """

// Copies the example. With another number, it's another voyage.
pub fn add_voyage(folder: Str, number: Str = "12/26") {
  write_file("{folder}/charter.json", example_charter.replace("12/26", number))
  write_file("{folder}/facts.csv", example_facts)
  for (name, bytes) in example_documents { write_file("{folder}/documents/{name}", bytes) }
}

pub fn instant(text: Str) -> Moment { time.parse(text) else panic("that's a time") }

pub fn set_clock(to: Moment) { move_clock(to - Moment.from_ms(checkpoint().at)) }

// What the clerk does in the editor. An empty `original` stands for the whole letter.
pub data Edit is json.Json { original: Text, replacement: Text, minutes: u8 = 0, exit_code: u8 = 0 }

pub fn plan_edit(planned: Edit) { write_file("edit.json", json.encode(planned)) }

// Stands in for the shell that runs the editor, which finds the letter's file in APP_FILE.
fn editor() -> u8 {
  planned = json.try_decode<Edit>(read_file("edit.json") else return 0) else panic("it's an Edit")
  path = Env.get("APP_FILE") else panic("the editor is given a file")
  letter = read_file(path) else panic("the letter is there")
  edited = if planned.original.is_empty() {
    planned.replacement
  } else {
    letter.replace(planned.original, planned.replacement)
  }

  _ = tasks.sleep(1m * planned.minutes)
  io.save("{path}", edited) catch _ { panic("the letter can be saved") }
  planned.exit_code
}

// Runs a test on a machine that has the example voyage in the folder v.
pub fn in_office(more_settings: [Str] = [], scene: fn()) {
  settings: [Str] = [
    "DEMURRAGE_LEDGER=books",
    "DEMURRAGE_FROM=clerk@fjord.example",
    "EDITOR=ed",
    "SMTP={mail_relay_address("smtp")}",
  ]
  scenarios.run(
    main,
    autostart: false,
    settings: settings + more_settings,
    files: [("books/ledger.json", empty_ledger), ("/tmp/.keep", "")],
    other_programs: _ => editor(),
    () => {
      set_clock(instant("2027-01-07T09:00:00Z"))
      add_voyage("v")
      scene()
    },
  )
}

// Runs a test on a machine that has nothing but these settings and files.
pub fn on_bare_machine(settings: [Str] = [], files: [(Str, [u8])] = [], scene: fn()) {
  scenarios.run(main, autostart: false, settings: settings, files: files, scene)
}

pub fn change_file(path: Str, original: Str, replacement: Str) {
  text = read_file(path) else panic("the file is there")
  expect text.contains(original)
  write_file(path, text.replace(original, replacement))
}

pub fn add_terms(members: Str) {
  change_file("v/charter.json", `"exceptions"`, "{members}, \"exceptions\"")
}

pub const commenced_row = "Rotterdam,discharge commenced,2026-12-26 12:00+01:00,\n"

pub fn send(folder: Str = "v") -> CommandResult { run_command("send {folder}", input: "y\n") }

// Starts a send, and lets it get as far as its question.
pub fn send_until_asked() -> HostProcess {
  sending = start_command("send v")
  expect becomes_true(1m, () => sending.stdout().ends_with("[y/N] "))
  sending
}

pub fn mails() -> List<OutgoingCall> { Checkpoint {}.outgoing_calls("MAIL") }

pub fn attempts() -> List<Attempt> {
  saved = read_file("books/ledger.json") else return []
  json.decode<Ledger>(saved).attempts
}

pub fn outcomes() -> List<Outcome> { attempts().map(attempt => attempt.outcome) }

pub fn stopped(exit_code: Int, message: Str) -> CommandResult {
  CommandResult { exit_code, stderr: "demurrage: {message}\n" }
}

// Each command that reads the voyage in v stops in this way, and nothing is mailed.
pub fn expect_all_stop(expected: CommandResult) {
  expect run_command(each("send v", "check v", "sheet v"), input: "y\n") == expected
  expect mails() == []
}

test "sheet prints the time sheet" with scenarios {
  in_office(() => {
    expect run_command("sheet v") == CommandResult { stdout: example_sheet }
  })
}

test "a reader that goes away ends the tool quietly" with scenarios {
  in_office(() => {
    printing = start_command("sheet v")
    printing.close_output()
    expect printing.wait_for_exit(1m) == 141 and printing.stderr() == ""
  })
}
