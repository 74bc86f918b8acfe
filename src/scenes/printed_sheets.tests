// A time sheet that the clerk has printed into documents/.
import server/scenarios { CommandResult, remove_file, run_command, write_file }
import ../example { example_sheet }
import ../main { add_voyage, attempts, change_file, in_office, mails, outcomes, send, stopped }
import ../printed_sheet { Handling, KeepsHeading, KeepsTitleFirst, saved_after }

fn stale_sheet(name: Str) -> CommandResult {
  stopped(
    1,
    "refused: a time sheet in documents/ isn't the present one, so print it again or remove it: {name}",
  )
}

test "a time sheet that was printed before a correction doesn't go out" with scenarios {
  name = each("printed.txt", "demurrage-time-sheet.txt")
  in_office(() => {
    write_file("v/documents/{name}", run_command("sheet v").stdout)
    change_file("v/charter.json", "25000", "30000")
    expect run_command(each("send v", "check v"), input: "y\n") == stale_sheet(name)
    expect mails() == [] and outcomes() == []

    write_file("v/documents/{name}", run_command("sheet v").stdout)
    expect send().exit_code == 0
  })
}

table Correction | path: Str        | original: Str    | replacement: Str {
  rate           | "v/charter.json" | "25000"          | "30000"
  hoses          | "v/facts.csv"    | "15:08"          | "16:08"
  vessel         | "v/charter.json" | "MT Nordic Star" | "M/T NORDIC STAR"
  voyage         | "v/charter.json" | "12/26"          | "012-26"
  address        | "v/charter.json" | "claims@"        | "demurrage@"
}

// Makes each of them once, however often it's listed.
fn correct(corrections: [Correction]) {
  for correction in Correction.all {
    if corrections.has(correction) {
      change_file(correction.path, correction.original, correction.replacement)
    }
  }
}

table SheetName | text: Str {
  own           | "demurrage-time-sheet.txt"
  other         | "printed.txt"
  bare          | "sheet"
  renamed       | "sheet.pdf"
}

test "whatever became of a printed sheet and its voyage, no other figures go out" (
  name: SheetName,
  handlings: List<KeepsTitleFirst>,
  corrections: List<Correction>,
) with scenarios {
  in_office(() => {
    printed = saved_after(handlings, run_command("sheet v").stdout)
    write_file("v/documents/{name.text}", printed)
    correct(corrections)

    if printed == run_command("sheet v").stdout.bytes {
      expect send().exit_code == 0
    } else {
      expect send() == stale_sheet(name.text) and mails() == []
    }
  })
}

test "a sheet is known by its title, despite a remark and another spelling" with scenarios {
  in_office(() => {
    write_file("v/documents/sheet", example_sheet.replace("voyage 12/26", "voyage 012-26, signed"))
    expect run_command("check v") == stale_sheet("sheet")
  })
}

test "a file with the time sheet's name is checked, whatever is in it" with scenarios {
  name = each("demurrage-time-sheet.txt", "Demurrage Time Sheet.TXT")
  in_office(() => {
    write_file("v/documents/{name}", "Demurrage due USD 1.00\n")
    expect run_command("check v") == stale_sheet(name)
  })
}

test "a scan, or another voyage's time sheet, is attached like any document" with scenarios {
  (name, text) = each(
    ("demurrage-time-sheet.pdf", "%PDF-1.7\n{example_sheet}"),
    ("other.txt", example_sheet.replace("12/26", each("12/2", "12/261", "12/26-B", "13/26"))),
    ("other.txt", example_sheet.replace("Star", "Sun")),
  )
  in_office(() => {
    write_file("v/documents/{name}", text)
    expect send().exit_code == 0 and attempts()[0].attachments.has(name)
  })
}

test "a stale time sheet is reported before the ledger is looked for" with scenarios {
  in_office(() => {
    write_file("v/documents/demurrage-time-sheet.txt", "")
    remove_file("books/ledger.json")
    expect run_command(each("send v", "check v")) == stale_sheet("demurrage-time-sheet.txt")
  })
}

fn only_a_sheet(wanted: Str, file_name: Str) -> CommandResult {
  stopped(
    1,
    "refused: documents that the time-bar clause names are missing: {wanted}. "
      + "This tool's own time sheet doesn't count: {file_name}",
  )
}

test "the tool's own time sheet doesn't meet the clause, but a signed scan does" with scenarios {
  (wanted, stem) = each(
    ("Pumping log", "pumping-log"),
    ("Time sheet", "time-sheet"),
    ("Demurrage time sheet", "demurrage-time-sheet"),
  )
  in_office(() => {
    change_file("v/charter.json", "Pumping log", wanted)
    write_file("v/documents/{stem}.txt", run_command("sheet v").stdout)
    expect run_command(each("send v", "check v"), input: "y\n")
      == only_a_sheet(wanted, "{stem}.txt")
    expect mails() == [] and outcomes() == []

    write_file("v/documents/{stem}.pdf", "%PDF-1.7\n{example_sheet}signed")
    expect send().exit_code == 0
    expect attempts()[0].attachments[1..].count(name => name.starts_with(stem)) == 2
  })
}

test "no sheet that the tool printed stands for a document, however old or however saved" (
  is_same_voyage: Bool,
  corrections: List<Correction>,
  handlings: List<KeepsHeading>,
) with scenarios {
  in_office(() => {
    add_voyage("other", if is_same_voyage { "12/26" } else { "13/26" })
    sheet = run_command("sheet other").stdout
    write_file("v/documents/pumping-log.txt", saved_after(handlings, sheet))
    correct(corrections)

    expect send() == only_a_sheet("Pumping log", "pumping-log.txt") and mails() == []
  })
}

test "a document that's only a sheet is reported before a sheet that's stale" with scenarios {
  in_office(() => {
    write_file("v/documents/pumping-log.txt", "\n{example_sheet.replace("12/26", "12/2")}")
    write_file("v/documents/demurrage-time-sheet.txt", example_sheet.replace("12/26", "012-26"))
    expect run_command("check v") == only_a_sheet("Pumping log", "pumping-log.txt")
  })
}

test "somebody else's time sheet meets the clause, even as text" with scenarios {
  text = each(
    "TIME SHEET: Rotterdam terminal, voyage 88\n\nSigned by the master\n",
    "Time sheet\nOwner  Fjord Tankers AS\nCharter party dated  2026-11-16\nSigned by the master\n",
  )
  in_office(() => {
    change_file("v/charter.json", "Pumping log", "Time sheet")
    handlings: List<Handling> = each([], [:utf16_le], [:utf16_be])
    write_file("v/documents/time-sheet.txt", saved_after(handlings, text))
    expect send().exit_code == 0
  })
}
