// start-ledger makes an empty ledger, and never replaces one.
import json
import sim
import server/scenarios {
  CommandResult, check_all_or_nothing, check_concurrent, main_host, read_file, remove_file,
  run_command, write_file,
}
import ../ledger { Ledger }
import ../main { in_office, on_bare_machine, outcomes, send, stopped, unconfirmed_ledger }

fn already_started(folder: Str) -> CommandResult {
  stopped(1, "refused: {folder}/ledger.json is there already, and was left alone")
}

test "a ledger is started once, with no settings" with scenarios {
  on_bare_machine(files: [("new/about.txt", "It's kept here.\n")], () => {
    expect run_command("start-ledger new")
      == CommandResult { stdout: "Started an empty ledger in new.\n" }
    expect read_file("new/ledger.json") is some(saved) and json.decode<Ledger>(saved).attempts == []
    expect run_command("start-ledger new") == already_started("new")
  })
}

test "starting leaves a ledger alone, even a damaged one" with scenarios {
  saved = each(unconfirmed_ledger, "", "\{\"attem")
  in_office(() => {
    write_file("books/ledger.json", saved)
    expect run_command("start-ledger books") == already_started("books")
    expect read_file("books/ledger.json") == saved
  })
}

test "a ledger isn't started where there's no folder" with scenarios {
  in_office(() => {
    folder = each("bokos", "v/facts.csv")
    expect run_command("start-ledger {folder}")
      == stopped(2, "the ledger's folder {folder} isn't there")
    expect read_file("{folder}/ledger.json") is none
  })
}

test "of two clerks who start a ledger at once, one is refused" with scenarios {
  in_office(() => {
    remove_file("books/ledger.json")
    check_concurrent("start-ledger books", "start-ledger books")
  })
}

test "a ledger that's put back during a start isn't replaced" with scenarios {
  in_office(() => {
    remove_file("books/ledger.json")
    operation = each(1..=30)
    (started, was_there) = sim.pause_at_file_operation(
      operation,
      10s,
      () => run_command("start-ledger books"),
      _ => {
        is_there = read_file("books/ledger.json") is not none
        write_file("books/ledger.json", unconfirmed_ledger)
        is_there
      },
    )

    if operation == 30 { expect was_there is none }  // So no operation was left out.
    expect if was_there == false {
      started == already_started("books")
    } else {
      started.exit_code == 0
    }

    expect if was_there is not none { read_file("books/ledger.json") == unconfirmed_ledger }
  })
}

test "a slow start doesn't erase a claim, even on a drive that can only look and then rename"
    with scenarios {
  in_office(() => {
    remove_file("books/ledger.json")
    main_host().edit_disk(disk => {
      disk.supports_links = false
      disk.supports_new_renames = false
    })

    operation = each(1..=30)
    (slow, quick) = sim.pause_at_file_operation(
      operation,
      10s,
      () => run_command("start-ledger books"),
      _ => {
        started = run_command("start-ledger books")
        expect send().exit_code == 0
        started
      },
    )

    if operation == 30 { expect quick is none }  // So no operation was left out.
    other = quick else return
    expect [slow.exit_code, other.exit_code].sorted() == [0, 1]
    expect outcomes() == [:sent]
  })
}

test "whatever fails, a ledger is started whole or not at all" with scenarios {
  in_office(() => {
    remove_file("books/ledger.json")
    check_all_or_nothing("start-ledger books", reads: ["ledger"])
  })
}
