// Relays that refuse a mail, don't answer or can't be trusted.
import server/scenarios {
  mail_relay_address, read_file, run_command, set_certificate_problem, set_peer, write_file,
}
import ../main {
  add_voyage, empty_ledger, in_office, instant, mails, on_bare_machine, outcomes, send, set_clock,
}

test "a claim that the relay didn't take can be sent again" with scenarios {
  in_office(() => {
    set_peer("smtp", each(:down, :status(451), :status(550)))
    failed = send()
    expect failed.exit_code == 3 and outcomes() == [:not_sent]

    set_peer("smtp", :ok)
    expect send().exit_code == 0 and outcomes() == [:not_sent, :sent]
  })
}

test "a claim that the relay never confirmed isn't sent again until it's settled" with scenarios {
  in_office(() => {
    set_peer("smtp", :slow(20m))
    expect send().exit_code == 4 and outcomes() == [:unconfirmed]

    set_peer("smtp", :ok)
    expect send().stderr.contains(mails()[0].header("message-id"))
    expect mails().size == 1

    expect run_command("settle 1 not-sent").exit_code == 0
    expect send().exit_code == 0 and outcomes() == [:not_sent, :sent]
  })
}

test "a relay that only prints mail is refused" with scenarios {
  settings: [Str] = ["DEMURRAGE_LEDGER=v", "DEMURRAGE_FROM=clerk@fjord.example", "SMTP=log"]
  on_bare_machine(settings: settings, () => {
    set_clock(instant("2027-01-07T09:00:00Z"))
    add_voyage("v")
    write_file("v/ledger.json", empty_ledger)
    ran = send()
    expect ran.exit_code == 2 and ran.stderr.contains("SMTP")
    expect read_file("v/ledger.json") == empty_ledger
  })
}

test "a login goes only over TLS, to a relay whose certificate is good" with scenarios {
  (host, _) = mail_relay_address("smtp").cut_last(':')
  in_office(["SMTP_LOGIN=clerk:secret@{host}"], () => {
    set_certificate_problem("smtp", :wrong_host)
    expect send().exit_code == 3 and mails() == []
    expect not Net.write.calls.any(call => call.args.bytes.starts_with("AUTH"))

    set_certificate_problem("smtp", none)
    expect send().exit_code == 0 and outcomes() == [:not_sent, :sent]
  })
}
