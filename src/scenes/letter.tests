// The clerk's review of the cover letter, from the editor to the yes.
import server/scenarios {
  CommandResult, main_host, read_file, remove_file, run_command, start_command, wait,
}
import ../main {
  Edit, change_file, deadline, in_office, instant, mails, outcomes, plan_edit, send,
  send_until_asked, set_clock, stopped,
}

// Returns the letter that a command which stopped says it has kept.
fn kept_letter(ran: CommandResult) -> Text {
  (_, some(path)) = ran.stderr.cut_text(". Your letter is in ") else panic("it says where")
  read_file(path.trim()) else panic("the letter is there")
}

fn temp_files_with(text: Str) -> Int {
  main_host().edit_disk(disk => {
    disk.files.count((path, bytes) => path.starts_with("/tmp/") and bytes.contains(text))
  })
}

test "the letter goes out as the clerk edited it" with scenarios {
  in_office(() => {
    plan_edit(Edit { original: "Yours faithfully,", replacement: ".\nMed vennlig hilsen, Åse" })
    lines = send().stdout.lines()
    expect lines[lines.size - 6].starts_with("Your letter is in /tmp/demurrage-letter-")
    expect temp_files_with("Med vennlig hilsen") == 0
    expect lines.last_items(5) == [
      "Claim      MT Nordic Star, voyage 12/26, USD 32,170.13",
      "To         claims@meridian.example",
      "Documents  charter-party.txt, notice-of-readiness.txt, pumping-log.txt, statement-of-facts.txt",
      "Deadline   2027-03-27 14:00+01:00",
      "Send this claim? [y/N] Sent to claims@meridian.example, and recorded as attempt 1.",
    ]
    expect mails()[0].body.contains("payment.\n\n.\nMed vennlig hilsen, Åse\nFjord Tankers AS")
  })
}

test "removing the copy of an edited letter leaves the ledger alone" with scenarios {
  // The copy may even be kept in the ledger's folder.
  in_office(["TMPDIR={each("/tmp", "books")}"], () => {
    plan_edit(Edit { original: "Yours", replacement: "Ours" })
    sent = send()
    expect sent.exit_code == 0 and sent.stdout.contains("/demurrage-letter-")
    expect outcomes() == [:sent] and read_file("books/ledger.lock") is not none
    expect send().exit_code == 1 and mails().size == 1
  })
}

test "nothing is sent or recorded without the clerk's yes" with scenarios {
  in_office(() => {
    ran = run_command("send v", input: each("", "\n", "n\n", "yes, but not yet\n"))
    expect (ran.exit_code, ran.stderr)
      == (1, "demurrage: nothing was sent: the answer wasn't yes\n")
    expect mails() == [] and outcomes() == []
  })
}

test "an emptied letter calls the claim off" with scenarios {
  in_office(() => {
    plan_edit(Edit { original: "", replacement: " \n" })
    expect send() == stopped(1, "nothing was sent: the letter is empty")
    expect mails() == [] and outcomes() == []
  })
}

test "an edit that stops the claim isn't lost" with scenarios {
  (planned, reason) = each(
    (Edit { original: "Yours", replacement: "Ours", exit_code: 1 }, "the editor failed"),
    (Edit { original: "32,170.13", replacement: "35,000.00" }, "state the amount as USD 32,170.13"),
    (Edit { original: "170.13", replacement: "170.135" }, "state the amount as USD 32,170.13"),
    (Edit { original: "Yours", replacement: "Ours", minutes: 11 }, "has been time-barred"),
  )
  in_office(() => {
    set_clock(instant(deadline) - 10m)
    plan_edit(planned)
    ran = send()
    expect ran.exit_code == 1 and ran.stderr.contains(reason)
    expect kept_letter(ran).contains(planned.replacement)
    expect mails() == [] and outcomes() == []
  })
}

test "a claim that was sent while another clerk was editing it isn't sent again" with scenarios {
  in_office(() => {
    plan_edit(Edit { original: "Yours", replacement: "Ours", minutes: 5 })
    slow = start_command("send v")
    wait(1m)
    remove_file("edit.json")
    expect send().exit_code == 0

    slow.type_text("y\n")
    expect slow.wait_for_exit(10m) == 1 and slow.stderr().contains("already claimed")
    expect mails().size == 1
  })
}

test "the clerk is warned if the editor returned before anything was saved" with scenarios {
  in_office(() => {
    shown = send_until_asked().stdout()
    expect shown.contains("If your editor is still open, what you save there won't be sent.\n")
  })
}

table Phrase | text: Str {
  plain      | "We reserve our rights. "
  accented   | "Åse"
  garbled    | "\u{fffd}se"
  line_break | "\n"
  lone_dot   | "\n.\n"
}

test "the letter that's mailed was shown before the clerk said yes" (added: List<Phrase>)
    with scenarios {
  in_office(() => {
    plan_edit(Edit {
      original: "Yours",
      replacement: "{added.map(phrase => Text(phrase.text)).join("")}Yours",
    })

    sending = send_until_asked()
    shown = sending.stdout()
    sending.type_text("y\n")
    expect sending.wait_for_exit(1m) == 0
    (letter, _) = mails()[0].body.cut_text("attachment; filename=")
    expect letter.contains("Yours") and shown.starts_with(letter)
  })
}

test "an edit isn't lost to Ctrl-C or a closed terminal" with scenarios {
  in_office(() => {
    plan_edit(Edit { original: "Yours faithfully", replacement: "With an hour's work" })
    sending = send_until_asked()
    sending.signal(each(:int, :hup, :kill))
    expect sending.wait_for_exit(1m) is not none
    expect temp_files_with("With an hour's work") == 1
    (_, some(rest)) = sending.stdout().cut_text("Your letter is in ") else panic("it says where")
    (path, _) = rest.cut('\n')
    expect read_file(path) is some(letter) and letter.contains("With an hour's work")
  })
}

test "a claim isn't sent as it was before the clerk corrected its folder" with scenarios {
  (path, original, replacement) = each(
    ("v/documents/pumping-log.txt", "pumping log", "pumping log, countersigned"),
    ("v/facts.csv", "2026-12-27 15:08", "2026-12-27 14:08"),
    ("v/charter.json", "claims@", "demurrage@"),
  )
  in_office(() => {
    sending = send_until_asked()
    change_file(path, original, replacement)
    sending.type_text("y\n")
    expect sending.wait_for_exit(1m) == 1
    expect sending.stderr()
      == "demurrage: refused: the voyage's folder changed during the review, so run send again\n"
    expect mails() == [] and outcomes() == []
    expect send().exit_code == 0
  })
}
