// A claim is recorded before it goes, and is mailed once whatever happens.
import tasks
import server/scenarios {
  becomes_true, power_loss, remove_file, run_command, set_disk_fault, set_peer, start_command,
  write_file,
}
import ../main {
  add_voyage, change_file, deadline, in_office, instant, mails, outcomes, send, set_clock, stopped,
  unconfirmed_ledger,
}

test "a claim is mailed once, even from a copy of its folder" with scenarios {
  in_office(() => {
    expect send().stdout.ends_with("Sent to claims@meridian.example, and recorded as attempt 1.\n")
    [sent] = mails() else panic("there's one mail")
    expect sent.header("subject") == "Demurrage claim: MT Nordic Star, voyage 12/26, USD 32,170.13"
    expect sent.text.starts_with("MAIL claims@meridian.example from clerk@fjord.example")

    add_voyage("copy")
    change_file("copy/charter.json", "MT Nordic Star", "M/T NORDIC STAR")
    expect send(each("v", "copy"))
      == stopped(1, "refused: this voyage was already claimed on 2027-01-07 09:00 UTC (attempt 1)")
    expect mails().size == 1 and outcomes() == [:sent]

    change_file("copy/charter.json", "12/26", "13/26")
    expect send("copy").exit_code == 0
    expect mails().size == 2 and outcomes() == [:sent, :sent]
  })
}

test "voyage 012/26 isn't mailed after 12/26, or the other way round" with scenarios {
  (recorded, typed) = each(("12/26", "012/26"), ("012/026", "12/26"), ("T01", "T1"))
  in_office(() => {
    write_file("books/ledger.json", unconfirmed_ledger.replace("12-26", recorded))
    expect run_command("settle 1 sent").exit_code == 0
    change_file("v/charter.json", "12/26", typed)
    expect send()
      == stopped(1, "refused: this voyage was already claimed on 2027-01-05 10:00 UTC (attempt 1)")
    expect mails() == []
  })
}

test "the attempt is written and synced before the message data goes out" with scenarios {
  in_office(() => {
    expect send().exit_code == 0
    expect Net.write.calls.any(call => call.args.bytes.contains("Subject: Demurrage claim"))
    expect before Net.write(_, bytes) {
      if bytes.contains("Subject: Demurrage claim") {
        Disk.write_at.calls.any(call => call.args.data.contains(`"outcome": "unconfirmed"`))
          and Disk.publish returned :done
          and after Disk.publish returned _ { Disk.sync_yielding returned :done }
      }
    }
  })
}

test "a claim that's late, incomplete or can't be recorded never reaches the relay" with scenarios {
  in_office(() => {
    obstacle = each("late", "incomplete", "disk full")
    if obstacle == "late" { set_clock(instant(deadline)) }
    if obstacle == "incomplete" { remove_file("v/documents/pumping-log.txt") }
    if obstacle == "disk full" { set_disk_fault(:full) }

    expect send().exit_code == if obstacle == "disk full" { 2 } else { 1 }
    expect Net.write never called
    expect outcomes() == []
  })
}

test "a slow send doesn't erase a claim that was made after its lock was removed" with scenarios {
  in_office(() => {
    add_voyage("next", "13/26")
    set_peer("smtp", :slow(1m))
    sending = start_command("send v", piped_input: "y\n")
    expect becomes_true(5m, () => mails().size == 1)

    // A second clerk takes the lock's file for a stale one.
    remove_file("books/ledger.lock")
    set_peer("smtp", :ok)
    expect send("next").exit_code == 0 and sending.exit_code() is none

    expect sending.wait_for_exit(10m) == 4
    expect sending.stderr().ends_with("Run \"demurrage settle 1 sent\"\n")
    expect outcomes() == [:unconfirmed, :sent]
    expect send("next").exit_code == 1 and mails().size == 2
  })
}

test "whatever fails, a claim ends up mailed once, and the ledger knows" with scenarios {
  in_office(() => {
    first = simulate(() => send())
    expect if first.exit_code == 0 { outcomes() == [:sent] }
    expect send().exit_code is 0 | 1

    // This may undo an attempt whose save failed, but never one that was mailed.
    power_loss()
    claims = outcomes().filter(outcome => outcome is not :not_sent)
    expect mails().size <= claims.size <= 1
    expect if claims == [:sent] { mails().size == 1 }

    // The clerk asks the relay, settles the attempt and tries again.
    if claims == [:unconfirmed] {
      finding = if mails().is_empty() { "not-sent" } else { "sent" }
      expect run_command("settle {outcomes().size} {finding}").exit_code == 0
    }

    was_mailed = mails().size == 1
    expect send().exit_code == if was_mailed { 1 } else { 0 }
    expect mails().size == 1
  })
}

test "clerks who send at the same time mail each voyage once" with scenarios {
  in_office(() => {
    add_voyage("copy")
    add_voyage("next", "13/26")
    folders = ["v", "copy", "next"]
    runs = simulate(only: [], () => tasks.map_index(3, index => send(folders[index])))

    expect runs.map(ran => ran.exit_code).sorted() == [0, 0, 1]
    expect mails().size == 2 and outcomes() == [:sent, :sent]
  })
}
