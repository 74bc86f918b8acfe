// These tests run the real main on a simulated machine.
import server/scenarios { CommandResult, read_file, remove_file, run_command, write_file }

const example_charter: Str = embed "../example/charter.json"
const example_facts: Str = embed "../example/facts.csv"
const example_sheet: Str = embed "../test/time-sheet.txt"

fn add_voyage(folder: Str) {
  write_file("{folder}/charter.json", example_charter)
  write_file("{folder}/facts.csv", example_facts)
}

// Runs a test on a machine that has the example voyage in the folder v.
fn in_office(scene: fn()) {
  scenarios.run(main, autostart: false, () => {
    add_voyage("v")
    scene()
  })
}

fn change_file(path: Str, original: Str, replacement: Str) {
  text = read_file(path) else panic("the file is there")
  expect text.contains(original)
  write_file(path, text.replace(original, replacement))
}

fn stopped(exit_code: Int, message: Str) -> CommandResult {
  CommandResult { exit_code, stderr: "demurrage: {message}\n" }
}

test "sheet prints the time sheet" with scenarios {
  in_office(() => {
    expect run_command("sheet v") == CommandResult { stdout: example_sheet }
  })
}

test "a voyage folder that's wrong is reported by file" with scenarios {
  in_office(() => {
    change_file("v/facts.csv", "Rotterdam,all fast", "Ras Tanura,all fast")
    expect run_command("sheet v")
      == stopped(2, `v/facts.csv: Ras Tanura: "all fast" is there twice`)
    remove_file("v/facts.csv")
    expect run_command("sheet v") == stopped(2, "v/facts.csv: no such file or folder")
  })
}

test "a misspelled or impossible term isn't passed over" with scenarios {
  (original, replacement, field) = each(
    ("also_on_demurrage", "also_on_demurage", "also_on_demurage"),
    ("25000", "0", "amount"),
    ("25000", "0.0000001", "amount"),
    ("72", "-72", "allowed_hours"),
    ("72", "72.01", "allowed_hours"),
    ("USD", "dollars", "currency"),
    ("Nordic Star", `Nordic\nStar`, "vessel"),
  )
  in_office(() => {
    change_file("v/charter.json", original, replacement)
    ran = run_command("sheet v")
    expect ran.exit_code == 2 and ran.stdout == ""
    expect ran.stderr.starts_with("demurrage: v/charter.json: ") and ran.stderr.contains(field)
  })
}
