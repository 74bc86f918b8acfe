// Runs the real main on a simulated machine. The tests in scenes/ share these helpers, and have a
// file for each subject.
import io
import json
import tasks
import time
import server/scenarios {
  Checkpoint, CommandResult, HostProcess, OutgoingCall, becomes_true, checkpoint,
  mail_relay_address, main_host, move_clock, power_loss, read_file, remove_file, run_command,
  set_peer, start_command, wait, write_file,
}
import ./example { example_charter, example_documents, example_facts, example_sheet }
import ./ledger { Attempt, Ledger, Outcome }

pub const empty_ledger = `{"attempts": []}`
pub const deadline = "2027-03-27T13:00:00Z"

pub const unconfirmed_ledger = """
  \{"attempts": [\{
    "vessel": "M/T NORDIC STAR", "voyage": "12-26", "at": "2027-01-05T10:00:00Z",
    "to": "claims@meridian.example", "amount": 32170.13, "currency": "USD",
    "message_id": "1@fjord.example", "attachments": [], "outcome": "unconfirmed"
  }]}
  """

// Copies the example. With another number, it's another voyage.
pub fn add_voyage(folder: Str, number: Str = "12/26") {
  write_file("{folder}/charter.json", example_charter.replace("12/26", number))
  write_file("{folder}/facts.csv", example_facts)
  for (name, bytes) in example_documents { write_file("{folder}/documents/{name}", bytes) }
}

pub fn instant(text: Str) -> Moment { time.parse(text) else panic("that's a time") }

pub fn set_clock(to: Moment) { move_clock(to - Moment.from_ms(checkpoint().at)) }

// What the clerk does in the editor. An empty `original` stands for the whole letter.
data Edit is json.Json { original: Text, replacement: Text, minutes: u8 = 0, exit_code: u8 = 0 }

fn plan_edit(planned: Edit) { write_file("edit.json", json.encode(planned)) }

// Stands in for the shell that runs the editor, which finds the letter's file in APP_FILE.
fn editor() -> u8 {
  planned = json.try_decode<Edit>(read_file("edit.json") else return 0) else panic("it's an Edit")
  path = Env.get("APP_FILE") else panic("the editor is given a file")
  letter = read_file(path) else panic("the letter is there")
  edited = if planned.original.is_empty() {
    planned.replacement
  } else {
    letter.replace(planned.original, planned.replacement)
  }

  _ = tasks.sleep(1m * planned.minutes)
  io.save("{path}", edited) catch _ { panic("the letter can be saved") }
  planned.exit_code
}

// Runs a test on a machine that has the example voyage in the folder v.
pub fn in_office(more_settings: [Str] = [], scene: fn()) {
  settings: [Str] = [
    "DEMURRAGE_LEDGER=books",
    "DEMURRAGE_FROM=clerk@fjord.example",
    "EDITOR=ed",
    "SMTP={mail_relay_address("smtp")}",
  ]
  scenarios.run(
    main,
    autostart: false,
    settings: settings + more_settings,
    files: [("books/ledger.json", empty_ledger), ("/tmp/.keep", "")],
    other_programs: _ => editor(),
    () => {
      set_clock(instant("2027-01-07T09:00:00Z"))
      add_voyage("v")
      scene()
    },
  )
}

// Runs a test on a machine that has nothing but these settings and files.
pub fn on_bare_machine(settings: [Str] = [], files: [(Str, [u8])] = [], scene: fn()) {
  scenarios.run(main, autostart: false, settings: settings, files: files, scene)
}

pub fn change_file(path: Str, original: Str, replacement: Str) {
  text = read_file(path) else panic("the file is there")
  expect text.contains(original)
  write_file(path, text.replace(original, replacement))
}

pub fn add_terms(members: Str) {
  change_file("v/charter.json", `"exceptions"`, "{members}, \"exceptions\"")
}

pub const commenced_row = "Rotterdam,discharge commenced,2026-12-26 12:00+01:00,\n"

pub fn send(folder: Str = "v") -> CommandResult { run_command("send {folder}", input: "y\n") }

// Starts a send, and lets it get as far as its question.
pub fn send_until_asked() -> HostProcess {
  sending = start_command("send v")
  expect becomes_true(1m, () => sending.stdout().ends_with("[y/N] "))
  sending
}

pub fn mails() -> List<OutgoingCall> { Checkpoint {}.outgoing_calls("MAIL") }

pub fn attempts() -> List<Attempt> {
  saved = read_file("books/ledger.json") else return []
  json.decode<Ledger>(saved).attempts
}

pub fn outcomes() -> List<Outcome> { attempts().map(attempt => attempt.outcome) }

pub fn stopped(exit_code: Int, message: Str) -> CommandResult {
  CommandResult { exit_code, stderr: "demurrage: {message}\n" }
}

// Each command that reads the voyage in v stops in this way, and nothing is mailed.
pub fn expect_all_stop(expected: CommandResult) {
  expect run_command(each("send v", "check v", "sheet v"), input: "y\n") == expected
  expect mails() == []
}

test "sheet prints the time sheet" with scenarios {
  in_office(() => {
    expect run_command("sheet v") == CommandResult { stdout: example_sheet }
  })
}

table Trip | folder: Str | voyage: Str {
  first    | "v"         | "12/26"
  again    | "copy"      | "12/26"
  second   | "next"      | "13/26"
}

table Relay | exit_code: Int | outcome: Outcome {
  accepts   | 0              | :sent
  is_down   | 3              | :not_sent
  refuses   | 3              | :not_sent
  is_silent | 4              | :unconfirmed
}

type AttemptNumber = Int where 1 <= it <= 3

type Action =
  | send(Trip, Relay)
  | settle(AttemptNumber, was_sent: Bool)
  | lose_or_find_log(Trip)
  | lose_or_find_ledger
  | start_ledger
  | reach_deadline
  | lose_power

type Actions = List<Action> where it.size <= 10

test "the commands agree with a plain list of attempts" (actions: Actions) with scenarios {
  set_time_limit(120s)
  in_office(() => {
    add_voyage("copy")
    change_file("copy/charter.json", "MT Nordic Star", "M/T NORDIC STAR")
    add_voyage("next", "13/26")

    var model = List<(Text, Outcome)>(), incomplete = List<Trip>(), is_late = false
    var lost_ledger: Text? = none
    for action in actions {
      match action {
        :send(trip, relay) => {
          set_peer(
            "smtp",
            response: match relay {
              :accepts => :ok
              :is_down => :down
              :refuses => :status(550)
              :is_silent => :slow(20m)
            },
            optional: true,
          )

          heard = checkpoint()
          exit_code = send(trip.folder).exit_code
          is_claimed =
            model.any(((voyage, outcome)) => voyage == trip.voyage and outcome != :not_sent)
          if lost_ledger is not none and not incomplete.has(trip) {
            expect exit_code == 2 and heard.outgoing_calls("MAIL") == []
          } else if is_late or is_claimed or incomplete.has(trip) {
            expect exit_code == 1 and heard.outgoing_calls("MAIL") == []
          } else {
            expect exit_code == relay.exit_code
            expect heard.outgoing_calls("MAIL").size
              == if relay.outcome is :not_sent { 0 } else { 1 }
            model.push((trip.voyage, relay.outcome))
          }
        }
        :settle(number, was_sent) => {
          ran = run_command("settle {number} {if was_sent { "sent" } else { "not-sent" }}")
          is_open = number <= model.size and model[number - 1].1 is :unconfirmed
          expect ran.exit_code == if lost_ledger is not none { 2 } else if is_open { 0 } else { 1 }
          if ran.exit_code == 0 {
            model[number - 1].1 = if was_sent { :sent } else { :not_sent }
          }
        }
        :lose_or_find_log(trip) => {
          was_lost = incomplete.has(trip)
          write_file(
            "{trip.folder}/documents/pumping-log.txt",
            if was_lost { "signed" } else { "" },
          )
          if was_lost { incomplete.retain(other => other != trip) } else { incomplete.push(trip) }
        }
        :lose_or_find_ledger => if lost_ledger.take() is some(saved) {
          write_file("books/ledger.json", saved)
        } else {
          lost_ledger = read_file("books/ledger.json")
          remove_file("books/ledger.json")
        }
        :start_ledger => {
          was_lost = lost_ledger.take() is not none
          expect run_command("start-ledger books").exit_code == if was_lost { 0 } else { 1 }
          if was_lost { model.clear() }
        }
        :reach_deadline => {
          set_clock(instant(deadline))
          is_late = true
        }
        :lose_power => power_loss()
      }

      if lost_ledger is none {
        expect attempts().map(attempt => (Text(attempt.voyage), attempt.outcome)) == model
      } else {
        expect read_file("books/ledger.json") is none
      }
    }
  })
}

// Returns the letter that a command which stopped says it has kept.
fn kept_letter(ran: CommandResult) -> Text {
  (_, some(path)) = ran.stderr.cut_text(". Your letter is in ") else panic("it says where")
  read_file(path.trim()) else panic("the letter is there")
}

fn temp_files_with(text: Str) -> Int {
  main_host().edit_disk(disk => {
    disk.files.count((path, bytes) => path.starts_with("/tmp/") and bytes.contains(text))
  })
}

test "the letter goes out as the clerk edited it" with scenarios {
  in_office(() => {
    plan_edit(Edit { original: "Yours faithfully,", replacement: ".\nMed vennlig hilsen, Åse" })
    lines = send().stdout.lines()
    expect lines[lines.size - 6].starts_with("Your letter is in /tmp/demurrage-letter-")
    expect temp_files_with("Med vennlig hilsen") == 0
    expect lines.last_items(5) == [
      "Claim      MT Nordic Star, voyage 12/26, USD 32,170.13",
      "To         claims@meridian.example",
      "Documents  charter-party.txt, notice-of-readiness.txt, pumping-log.txt, statement-of-facts.txt",
      "Deadline   2027-03-27 14:00+01:00",
      "Send this claim? [y/N] Sent to claims@meridian.example, and recorded as attempt 1.",
    ]
    expect mails()[0].body.contains("payment.\n\n.\nMed vennlig hilsen, Åse\nFjord Tankers AS")
  })
}

test "removing the copy of an edited letter leaves the ledger alone" with scenarios {
  // The copy may even be kept in the ledger's folder.
  in_office(["TMPDIR={each("/tmp", "books")}"], () => {
    plan_edit(Edit { original: "Yours", replacement: "Ours" })
    sent = send()
    expect sent.exit_code == 0 and sent.stdout.contains("/demurrage-letter-")
    expect outcomes() == [:sent] and read_file("books/ledger.lock") is not none
    expect send().exit_code == 1 and mails().size == 1
  })
}

test "nothing is sent or recorded without the clerk's yes" with scenarios {
  in_office(() => {
    ran = run_command("send v", input: each("", "\n", "n\n", "yes, but not yet\n"))
    expect (ran.exit_code, ran.stderr)
      == (1, "demurrage: nothing was sent: the answer wasn't yes\n")
    expect mails() == [] and outcomes() == []
  })
}

test "an emptied letter calls the claim off" with scenarios {
  in_office(() => {
    plan_edit(Edit { original: "", replacement: " \n" })
    expect send() == stopped(1, "nothing was sent: the letter is empty")
    expect mails() == [] and outcomes() == []
  })
}

test "an edit that stops the claim isn't lost" with scenarios {
  (planned, reason) = each(
    (Edit { original: "Yours", replacement: "Ours", exit_code: 1 }, "the editor failed"),
    (Edit { original: "32,170.13", replacement: "35,000.00" }, "state the amount as USD 32,170.13"),
    (Edit { original: "170.13", replacement: "170.135" }, "state the amount as USD 32,170.13"),
    (Edit { original: "Yours", replacement: "Ours", minutes: 11 }, "has been time-barred"),
  )
  in_office(() => {
    set_clock(instant(deadline) - 10m)
    plan_edit(planned)
    ran = send()
    expect ran.exit_code == 1 and ran.stderr.contains(reason)
    expect kept_letter(ran).contains(planned.replacement)
    expect mails() == [] and outcomes() == []
  })
}

test "a claim that was sent while another clerk was editing it isn't sent again" with scenarios {
  in_office(() => {
    plan_edit(Edit { original: "Yours", replacement: "Ours", minutes: 5 })
    slow = start_command("send v")
    wait(1m)
    remove_file("edit.json")
    expect send().exit_code == 0

    slow.type_text("y\n")
    expect slow.wait_for_exit(10m) == 1 and slow.stderr().contains("already claimed")
    expect mails().size == 1
  })
}

test "the clerk is warned if the editor returned before anything was saved" with scenarios {
  in_office(() => {
    shown = send_until_asked().stdout()
    expect shown.contains("If your editor is still open, what you save there won't be sent.\n")
  })
}

table Phrase | text: Str {
  plain      | "We reserve our rights. "
  accented   | "Åse"
  garbled    | "\u{fffd}se"
  line_break | "\n"
  lone_dot   | "\n.\n"
}

test "the letter that's mailed was shown before the clerk said yes" (added: List<Phrase>)
    with scenarios {
  in_office(() => {
    plan_edit(Edit {
      original: "Yours",
      replacement: "{added.map(phrase => Text(phrase.text)).join("")}Yours",
    })

    sending = send_until_asked()
    shown = sending.stdout()
    sending.type_text("y\n")
    expect sending.wait_for_exit(1m) == 0
    (letter, _) = mails()[0].body.cut_text("attachment; filename=")
    expect letter.contains("Yours") and shown.starts_with(letter)
  })
}

test "an edit isn't lost to Ctrl-C or a closed terminal" with scenarios {
  in_office(() => {
    plan_edit(Edit { original: "Yours faithfully", replacement: "With an hour's work" })
    sending = send_until_asked()
    sending.signal(each(:int, :hup, :kill))
    expect sending.wait_for_exit(1m) is not none
    expect temp_files_with("With an hour's work") == 1
    (_, some(rest)) = sending.stdout().cut_text("Your letter is in ") else panic("it says where")
    (path, _) = rest.cut('\n')
    expect read_file(path) is some(letter) and letter.contains("With an hour's work")
  })
}

test "a claim isn't sent as it was before the clerk corrected its folder" with scenarios {
  (path, original, replacement) = each(
    ("v/documents/pumping-log.txt", "pumping log", "pumping log, countersigned"),
    ("v/facts.csv", "2026-12-27 15:08", "2026-12-27 14:08"),
    ("v/charter.json", "claims@", "demurrage@"),
  )
  in_office(() => {
    sending = send_until_asked()
    change_file(path, original, replacement)
    sending.type_text("y\n")
    expect sending.wait_for_exit(1m) == 1
    expect sending.stderr()
      == "demurrage: refused: the voyage's folder changed during the review, so run send again\n"
    expect mails() == [] and outcomes() == []
    expect send().exit_code == 0
  })
}

test "a reader that goes away ends the tool quietly" with scenarios {
  in_office(() => {
    printing = start_command("sheet v")
    printing.close_output()
    expect printing.wait_for_exit(1m) == 141 and printing.stderr() == ""
  })
}
