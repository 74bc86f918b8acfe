// An unconfirmed attempt holds its voyage until the clerk settles it.
import server/scenarios {
  CommandResult, becomes_true, check_all_or_nothing, check_concurrent, run_command, set_peer,
  start_command, write_file,
}
import ../main { in_office, mails, outcomes, send, stopped, unconfirmed_ledger }

test "an unconfirmed attempt holds a voyage until it's settled" with scenarios {
  in_office(() => {
    write_file("books/ledger.json", unconfirmed_ledger)
    expect run_command("check v") == stopped(
      1,
      "refused: this voyage may have been claimed already. Ask whether the mail relay took "
        + "<1@fjord.example> on 2027-01-05 10:00 UTC, and then run "
        + `"demurrage settle 1 sent" or "demurrage settle 1 not-sent"`,
    )

    (finding, listed, exit_code) = each(("sent", "  sent", 1), ("not-sent", "  not sent", 0))
    expect run_command("settle 1 {finding}") == CommandResult {}
    expect run_command("ledger").stdout.ends_with("{listed} (settled by hand)\n")
    expect run_command("check v").exit_code == exit_code
  })
}

test "a ledger that has a voyage in two spellings still works" with scenarios {
  in_office(() => {
    attempt = unconfirmed_ledger.trim_prefix(`{"attempts": [`).trim_suffix("]}")
    write_file(
      "books/ledger.json",
      "\{\"attempts\": [{attempt}, {attempt.replace("12-26", "012/26")}]}",
    )
    expect run_command("ledger").stdout.lines().size == 3

    (finding, exit_code) = each(("sent", 1), ("not-sent", 0))
    expect run_command("settle 1 not-sent").exit_code == 0
    expect send().exit_code == 1
    expect run_command("settle 2 {finding}").exit_code == 0
    expect send().exit_code == exit_code
  })
}

test "of two clerks who settle an attempt at once, one is refused" with scenarios {
  in_office(() => {
    write_file("books/ledger.json", unconfirmed_ledger)
    check_concurrent("settle 1 sent", "settle 1 not-sent", reads: ["ledger"])
  })
}

test "whatever fails, an attempt is settled or left as it was" with scenarios {
  in_office(() => {
    write_file("books/ledger.json", unconfirmed_ledger)
    check_all_or_nothing("settle 1 sent", reads: ["ledger"])
  })
}

test "an attempt can't be settled while its mail is going out" with scenarios {
  in_office(() => {
    set_peer("smtp", :slow(5s))
    sending = start_command("send v", piped_input: "y\n")
    expect becomes_true(1m, () => outcomes() == [:unconfirmed])

    settling = start_command("settle 1 not-sent")
    expect sending.wait_for_exit(10m) == 0
    expect settling.wait_for_exit(1m) == 1
    expect settling.stderr() == "demurrage: refused: attempt 1 is already recorded as sent\n"
    expect mails().size == 1 and outcomes() == [:sent]
  })
}
