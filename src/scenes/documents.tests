// Which files in documents/ are attached, and which meet the time-bar clause.
import server/scenarios { remove_file, run_command, write_file }
import ../example { example_charter, example_documents, example_facts }
import ../main { attempts, in_office, mails, send, stopped }

test "every document that's missing or empty is named" with scenarios {
  in_office(() => {
    remove_file("v/documents/statement-of-facts.txt")
    write_file("v/documents/pumping-log.txt", "")
    expect run_command("check v") == stopped(
      1,
      "refused: documents that the time-bar clause names are missing: Statement of facts, Pumping log",
    )
  })
}

test "hidden files don't meet the clause, and nor does a voyage with no documents" with scenarios {
  has_folder = each(true, false)
  in_office(() => {
    for (name, bytes) in example_documents {
      if has_folder { write_file("bare/documents/.{name}", bytes) }
    }

    write_file("bare/charter.json", example_charter)
    write_file("bare/facts.csv", example_facts)
    expect run_command("check bare") == stopped(
      1,
      "refused: documents that the time-bar clause names are missing: "
        + "Statement of facts, Notice of readiness, Pumping log",
    )
  })
}

test "the lock file that Excel leaves isn't taken for the spreadsheet" with scenarios {
  in_office(() => {
    remove_file("v/documents/pumping-log.txt")
    write_file("v/documents/~$Pumping log.xlsx", "the clerk's user name")
    expect run_command("check v")
      == stopped(1, "refused: documents that the time-bar clause names are missing: Pumping log")
  })
}

test "a shortcut or half a download isn't taken for the document, but is attached" with scenarios {
  name = "pumping-log.{each("part", "crdownload", "lnk")}"
  in_office(() => {
    remove_file("v/documents/pumping-log.txt")
    write_file("v/documents/{name}", "not the log")
    expect run_command(each("check v", "send v"), input: "y\n")
      == stopped(1, "refused: documents that the time-bar clause names are missing: Pumping log")
    expect mails() == []

    write_file("v/documents/pumping-log.PDF", "signed")
    expect send().exit_code == 0 and attempts()[0].attachments.has(name)
  })
}

// How programs name the files that they leave beside one that's being worked on.
table Leftover | prefix: Str | suffix: Str {
  office_lock  | "~$"        | ""
  libre_lock   | ".~lock."   | "#"
  backup       | ""          | "~"
  autosave     | "#"         | "#"
  swap         | "."         | ".swp"
  mac_details  | "._"        | ""
}

test "what other programs leave in documents changes nothing about a claim" (
  leftovers: List<(Leftover, u8)>,
  lost: u8?,
) with scenarios {
  in_office(() => {
    file_names = example_documents.map(((name, _)) => Text(name))
    if lost is some(at) {
      remove_file("v/documents/{file_names[Int(at) % file_names.size]}")
    }

    checked = run_command("check v")

    for (leftover, at) in leftovers {
      name = file_names[Int(at) % file_names.size]
      write_file("v/documents/{leftover.prefix}{name}{leftover.suffix}", "left over")
    }

    expect run_command("check v") == checked
    expect send().exit_code == checked.exit_code
    for attempt in attempts() {
      expect attempt.attachments[1..].all(name => file_names.has(name))
    }
  })
}

test "a subfolder of documents isn't silently left out" with scenarios {
  in_office(() => {
    write_file("v/documents/protests/terminal.pdf", "signed")
    expect run_command("check v") == stopped(2, "v/documents/protests: only a file can be attached")
  })
}
