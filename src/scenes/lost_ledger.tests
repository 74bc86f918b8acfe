// A ledger that's missing or damaged is never taken for an empty one.
import server/scenarios { read_file, remove_file, run_command, write_file }
import ../main {
  in_office, mails, on_bare_machine, send, send_until_asked, stopped, unconfirmed_ledger,
}

const lost_ledger_advice =
  ". Look for the ledger first, since it may have been moved or its drive may not be mounted. "
    + `"demurrage start-ledger" is only for first use, and would let voyages be claimed again`

test "a ledger that's damaged isn't taken for an empty one" with scenarios {
  damaged = each("", "\{}", unconfirmed_ledger.first_bytes(60))
  in_office(() => {
    write_file("books/ledger.json", damaged)
    ran = run_command(each("check v", "ledger", "settle 1 sent"))
    expect ran.exit_code == 2 and ran.stderr.starts_with("demurrage: books/ledger.json is damaged")
    expect read_file("books/ledger.json") == damaged
  })
}

test "a ledger's folder that's missing isn't taken for an empty one" with scenarios {
  on_bare_machine(settings: ["DEMURRAGE_LEDGER=bokos"], () => {
    expect run_command("ledger")
      == stopped(2, "the ledger's folder bokos isn't there{lost_ledger_advice}")
  })
}

test "no folder is assumed for the ledger" with scenarios {
  on_bare_machine(() => {
    expect run_command(each("ledger", "settle 1 sent"))
      == stopped(2, "set DEMURRAGE_LEDGER to the folder that the ledger is kept in")
  })
}

test "without its ledger, a voyage isn't mailed again and nothing is recorded" with scenarios {
  in_office(() => {
    expect send().exit_code == 0
    remove_file("books/ledger.json")
    remove_file("books/ledger.lock")

    expect run_command(each("send v", "check v", "ledger", "settle 1 sent"), input: "y\n")
      == stopped(2, "books/ledger.json isn't there{lost_ledger_advice}")
    expect mails().size == 1
    expect read_file("books/ledger.json") is none and read_file("books/ledger.lock") is none
  })
}

test "a ledger that's lost during the review stops the send" with scenarios {
  in_office(() => {
    sending = send_until_asked()
    remove_file("books/ledger.json")
    sending.type_text("y\n")
    expect sending.wait_for_exit(1m) == 2
    expect sending.stderr() == "demurrage: books/ledger.json isn't there{lost_ledger_advice}\n"
    expect mails() == [] and read_file("books/ledger.json") is none
  })
}
