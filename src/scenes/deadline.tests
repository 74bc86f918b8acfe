// When a claim can be made.
import server/scenarios { CommandResult, becomes_true, run_command, set_disk_fault, start_command }
import ../main { change_file, deadline, in_office, instant, mails, outcomes, set_clock, stopped }

test "check passes a claim until its deadline" with scenarios {
  in_office(() => {
    set_clock(instant(deadline) - 1s)
    expect run_command("check v") == CommandResult {
      stdout: "MT Nordic Star, voyage 12/26: USD 32,170.13 can be claimed before 2027-03-27 14:00+01:00\n",
    }

    set_clock(instant(deadline))
    expect run_command("check v")
      == stopped(1, "refused: the claim has been time-barred since 2027-03-27 14:00+01:00")
  })
}

test "there's no claim for nothing, or for a voyage that isn't over" with scenarios {
  in_office(() => {
    set_clock(instant("2026-12-27T14:07:00Z"))
    expect run_command("check v")
      == stopped(1, "refused: the statement of facts ends in the future, at 2026-12-27 15:08+01:00")
    change_file("v/charter.json", "72", "120")
    expect run_command("check v") == stopped(1, "refused: no demurrage is due")
  })
}

test "a mail is withheld if the deadline passes after its attempt is recorded" with scenarios {
  in_office(() => {
    set_disk_fault(:slow(2s))  // This holds the command up just after the attempt is written.
    sending = start_command("send v", piped_input: "y\n")
    expect becomes_true(1m, () => outcomes() == [:unconfirmed])
    set_clock(instant(deadline))

    expect sending.wait_for_exit(1m) == 1
    expect sending.stderr().ends_with("passed while the mail was going out, so it was withheld\n")
    expect mails() == [] and outcomes() == [:not_sent]
  })
}
