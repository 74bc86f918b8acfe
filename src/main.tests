// These tests run the real main on a simulated machine.
import time
import server/scenarios {
  CommandResult, check_all_or_nothing, check_concurrent, checkpoint, move_clock, read_file,
  remove_file, run_command, write_file,
}

const example_charter: Str = embed "../example/charter.json"
const example_facts: Str = embed "../example/facts.csv"
const example_sheet: Str = embed "../test/time-sheet.txt"
const example_documents = embed "../example/documents/"

const deadline = "2027-03-27T13:00:00Z"

fn add_voyage(folder: Str) {
  write_file("{folder}/charter.json", example_charter)
  write_file("{folder}/facts.csv", example_facts)
  for (name, bytes) in example_documents { write_file("{folder}/documents/{name}", bytes) }
}

fn moment(text: Str) -> Moment { time.parse(text) else panic("that's a time") }

fn set_clock(to: Moment) { move_clock(to - Moment.from_ms(checkpoint().at)) }

// Runs a test on a machine that has the example voyage in the folder v.
fn in_office(scene: fn()) {
  settings: [Str] = ["DEMURRAGE_LEDGER=books"]
  scenarios.run(main, autostart: false, settings: settings, files: [("books/.keep", "")], () => {
    set_clock(moment("2027-01-07T09:00:00Z"))
    add_voyage("v")
    scene()
  })
}

fn change_file(path: Str, original: Str, replacement: Str) {
  text = read_file(path) else panic("the file is there")
  expect text.contains(original)
  write_file(path, text.replace(original, replacement))
}

fn stopped(exit_code: Int, message: Str) -> CommandResult {
  CommandResult { exit_code, stderr: "demurrage: {message}\n" }
}

test "sheet prints the time sheet" with scenarios {
  in_office(() => {
    expect run_command("sheet v") == CommandResult { stdout: example_sheet }
  })
}

test "a voyage folder that's wrong is reported by file" with scenarios {
  in_office(() => {
    change_file("v/facts.csv", "Rotterdam,all fast", "Ras Tanura,all fast")
    expect run_command("sheet v")
      == stopped(2, `v/facts.csv: Ras Tanura: "all fast" is there twice`)
    remove_file("v/facts.csv")
    expect run_command("sheet v") == stopped(2, "v/facts.csv: no such file or folder")
  })
}

test "a misspelled or impossible term isn't passed over" with scenarios {
  (original, replacement, field) = each(
    ("also_on_demurrage", "also_on_demurage", "also_on_demurage"),
    ("25000", "0", "amount"),
    ("25000", "0.0000001", "amount"),
    ("72", "-72", "allowed_hours"),
    ("72", "72.01", "allowed_hours"),
    ("USD", "dollars", "currency"),
    ("Nordic Star", `Nordic\nStar`, "vessel"),
    ("90", "0", "days"),
    ("claims@meridian.example", "a@meridian.example, b@meridian.example", "claims_email"),
  )
  in_office(() => {
    change_file("v/charter.json", original, replacement)
    ran = run_command("sheet v")
    expect ran.exit_code == 2 and ran.stdout == ""
    expect ran.stderr.starts_with("demurrage: v/charter.json: ") and ran.stderr.contains(field)
  })
}

test "check passes a claim until its deadline" with scenarios {
  in_office(() => {
    set_clock(moment(deadline) - 1s)
    expect run_command("check v") == CommandResult {
      stdout: "MT Nordic Star, voyage 12/26: USD 32,170.13 can be claimed before 2027-03-27 14:00+01:00\n",
    }

    set_clock(moment(deadline))
    expect run_command("check v")
      == stopped(1, "refused: the claim has been time-barred since 2027-03-27 14:00+01:00")
  })
}

test "every document that's missing or empty is named" with scenarios {
  in_office(() => {
    remove_file("v/documents/statement-of-facts.txt")
    write_file("v/documents/pumping-log.txt", "")
    expect run_command("check v") == stopped(
      1,
      "refused: documents that the time-bar clause names are missing: Statement of facts, Pumping log",
    )
  })
}

test "a subfolder of documents isn't silently left out" with scenarios {
  in_office(() => {
    write_file("v/documents/protests/terminal.pdf", "signed")
    expect run_command("check v") == stopped(2, "v/documents/protests: only a file can be attached")
  })
}

test "there's no claim for nothing, or for a voyage that isn't over" with scenarios {
  in_office(() => {
    set_clock(moment("2026-12-27T14:07:00Z"))
    expect run_command("check v")
      == stopped(1, "refused: the statement of facts ends in the future, at 2026-12-27 15:08+01:00")
    change_file("v/charter.json", "72", "120")
    expect run_command("check v") == stopped(1, "refused: no demurrage is due")
  })
}

const unconfirmed_ledger = """
  \{"attempts": [\{
    "vessel": "M/T NORDIC STAR", "voyage": "12-26", "at": "2027-01-05T10:00:00Z",
    "to": "claims@meridian.example", "amount": 32170.13, "currency": "USD",
    "message_id": "1@fjord.example", "attachments": [], "outcome": "unconfirmed"
  }]}
  """

test "an unconfirmed attempt holds a voyage until it's settled" with scenarios {
  in_office(() => {
    write_file("books/ledger.json", unconfirmed_ledger)
    expect run_command("check v") == stopped(
      1,
      "refused: this voyage may have been claimed already. Ask whether the mail relay took "
        + "<1@fjord.example> on 2027-01-05 10:00 UTC, and then run "
        + `"demurrage settle 1 sent" or "demurrage settle 1 not-sent"`,
    )

    (finding, listed, exit_code) = each(("sent", "  sent", 1), ("not-sent", "  not sent", 0))
    expect run_command("settle 1 {finding}") == CommandResult {}
    expect run_command("ledger").stdout.ends_with("{listed} (settled by hand)\n")
    expect run_command("check v").exit_code == exit_code
  })
}

test "a ledger that's damaged isn't taken for an empty one" with scenarios {
  damaged = each("", "\{}", unconfirmed_ledger.first_bytes(60))
  in_office(() => {
    write_file("books/ledger.json", damaged)
    ran = run_command(each("check v", "ledger", "settle 1 sent"))
    expect ran.exit_code == 2 and ran.stderr.starts_with("demurrage: books/ledger.json is damaged")
    expect read_file("books/ledger.json") == damaged
  })
}

test "a ledger's folder that's missing isn't taken for an empty one" with scenarios {
  scenarios.run(main, autostart: false, settings: ["DEMURRAGE_LEDGER=bokos"], () => {
    expect run_command("ledger") == stopped(2, "the ledger's folder bokos isn't there")
  })
}

test "of two clerks who settle an attempt at once, one is refused" with scenarios {
  in_office(() => {
    write_file("books/ledger.json", unconfirmed_ledger)
    check_concurrent("settle 1 sent", "settle 1 not-sent", reads: ["ledger"])
  })
}

test "whatever fails, an attempt is settled or left as it was" with scenarios {
  in_office(() => {
    write_file("books/ledger.json", unconfirmed_ledger)
    check_all_or_nothing("settle 1 sent", reads: ["ledger"])
  })
}
