// Clerks who reach the ledger through symbolic links.
import file_details
import json
import system
import tasks
import server/scenarios { CommandResult, read_file, remove_file, run_command, write_file }
import ../ledger { Ledger }
import ../main { add_voyage, empty_ledger, in_office, mails, send_until_asked, stopped }

fn make_link(target: Path, at: Path) {
  file_details.make_symlink(target, at) catch _ { panic("the link can be made") }
}

fn send_with(ledger_folder: Str, folder: Str = "v") -> CommandResult {
  run_command("DEMURRAGE_LEDGER={ledger_folder} send {folder}", input: "y\n")
}

fn linked_ledger(folder: Str) -> CommandResult {
  stopped(
    2,
    "{folder}/ledger.json is a symbolic link, which could let a voyage be mailed twice. "
      + "Set DEMURRAGE_LEDGER to the ledger's own folder",
  )
}

test "a clerk whose ledger.json is a link doesn't mail a voyage a second time" with scenarios {
  in_office(() => {
    write_file("/tmp/books/ledger.json", empty_ledger)
    write_file("/tmp/b2/.keep", "")
    make_link("../books/ledger.json", "/tmp/b2/ledger.json")
    folders = ["/tmp/books", "/tmp/b2"]
    runs = simulate(only: [], () => tasks.map_index(2, index => send_with(folders[index])))

    expect mails().size == 1
    expect runs[0].exit_code == 0 and runs[1] == linked_ledger("/tmp/b2")
    expect read_file("/tmp/b2/ledger.lock") is none
  })
}

// Ways to reach the ledger in /tmp/books: the folder that a clerk sets, and the link that it takes.
table Route       | folder: Str  | link: Str               | target: Str            | is_own_folder: Bool {
  own             | "/tmp/books" | "/tmp/books/other.json" | "ledger.json"          | true
  folder_link     | "/tmp/alias" | "/tmp/alias"            | "books"                | true
  file_link       | "/tmp/b2"    | "/tmp/b2/ledger.json"   | "../books/ledger.json" | false
  link_to_link    | "/tmp/b3"    | "/tmp/b3/ledger.json"   | "/tmp/b2/ledger.json"  | false
  link_from_above | "/tmp"       | "/tmp/ledger.json"      | "alias/ledger.json"    | false
}

test "however two clerks reach the ledger, what's mailed is mailed once and stays in it" (
  first: Route,
  second: Route,
  is_same_voyage: Bool,
) with scenarios {
  in_office(() => {
    write_file("/tmp/books/ledger.json", empty_ledger)
    for folder in ["/tmp/b2", "/tmp/b3"] { write_file("{folder}/.keep", "") }
    for route in Route.all {
      make_link(system.any_path(route.target), system.any_path(route.link))
    }

    add_voyage("next", if is_same_voyage { "12/26" } else { "13/26" })

    clerks = [(first, "v"), (second, "next")]
    runs = simulate(only: [], () => {
      tasks.map_index(2, index => send_with(clerks[index].0.folder, clerks[index].1))
    })

    saved = read_file("/tmp/books/ledger.json") else panic("the ledger is there")
    expect json.decode<Ledger>(saved).attempts.map(attempt => "<{attempt.message_id}>")
      == mails().map(mail => Text(mail.header("message-id")))

    able = clerks.count(((route, _)) => route.is_own_folder)
    expect mails().size == if is_same_voyage { min(able, 1) } else { able }
    expect runs.count(ran => ran.exit_code == 0) == mails().size
  })
}

test "a ledger.json that becomes a link during the review stops every command" with scenarios {
  in_office(() => {
    sending = send_until_asked()
    remove_file("books/ledger.json")
    write_file("books/moved/ledger.json", empty_ledger)
    make_link("moved/ledger.json", "books/ledger.json")
    sending.type_text("y\n")
    expect sending.wait_for_exit(1m) == 2 and sending.stderr() == linked_ledger("books").stderr

    expect run_command(each("check v", "ledger", "settle 1 sent")) == linked_ledger("books")
    expect mails() == [] and read_file("books/moved/ledger.json") == empty_ledger
  })
}
