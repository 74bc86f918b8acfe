// Moments are only listed, and one that names a cause of delay is an error.
import server/scenarios { CommandResult, run_command, write_file }
import ../example { example_facts, example_sheet }
import ../main {
  add_terms, change_file, deadline, expect_all_stop, in_office, instant, send, set_clock, stopped,
}

test "moments are listed after each port's delays, and change nothing else" with scenarios {
  moments = """
    Ras Tanura,pilot on board,2026-12-02 07:45+03:00,
    Ras Tanura,sailed,2026-12-03 22:00+03:00,
    Rotterdam,anchored,2026-12-24 21:30+01:00,
    Rotterdam,pilot on board,2026-12-26 08:40+01:00,
    """
  sheet = example_sheet
    .replace(
      "02:00+03:00\n",
      """
        02:00+03:00
        Event: pilot on board     2026-12-02 07:45+03:00
        Event: sailed             2026-12-03 22:00+03:00

        """,
    )
    .replace(
      "04:00+01:00\n",
      """
        04:00+01:00
        Event: anchored           2026-12-24 21:30+01:00
        Event: pilot on board     2026-12-26 08:40+01:00

        """,
    )
  in_office(() => {
    write_file("v/facts.csv", example_facts + moments)
    expect run_command("sheet v") == CommandResult { stdout: sheet }
  })
}

test "a moment in the future neither holds a claim up nor moves its deadline" with scenarios {
  in_office(() => {
    checked = run_command("check v")
    write_file("v/facts.csv", "{example_facts}Rotterdam,sailed,2027-12-27 18:00+01:00,\n")
    expect checked.exit_code == 0 and run_command("check v") == checked

    set_clock(instant(deadline))
    expect send()
      == stopped(1, "refused: the claim has been time-barred since 2027-03-27 14:00+01:00")
  })
}

fn moment_for_delay(
  port: Str,
  name: Str,
  at: Str,
  cause: Str,
  treatment: Str = "is an agreed exception",
) -> CommandResult {
  stopped(
    2,
    "v/facts.csv: {port}: the moment \"{name}\" at {at} names a cause that {treatment}, "
      + "so enter one delay called \"{cause}\" in its place, with a \"to\" time",
  )
}

test "an exception that's written as two moments isn't charged" with scenarios {
  in_office(() => {
    change_file(
      "v/facts.csv",
      "bad weather,2026-12-02 20:00+03:00,2026-12-03 02:00+03:00",
      "bad weather commenced,2026-12-02 20:00+03:00,\n"
        + "Ras Tanura,bad weather ceased,2026-12-03 02:00+03:00,",
    )
    expect_all_stop(
      moment_for_delay(
        "Ras Tanura",
        "bad weather commenced",
        "2026-12-02 20:00+03:00",
        "bad weather",
      )
    )
  })
}

test "a moment can't name a cause even beside its delay, but may resemble one" with scenarios {
  at = "2026-12-26 14:00+01:00"
  rows = """
    Rotterdam,ice,{at},2026-12-26 18:00+01:00
    Rotterdam,notice accepted,{at},
    Rotterdam,icebreaker alongside,{at},
    Rotterdam,weather report received,{at},

    """
  in_office(() => {
    add_terms(`"half_time": [{"cause": "ice"}]`)
    write_file("v/facts.csv", example_facts + rows)
    expect run_command("sheet v").stdout.count("\nEvent: ") == 3

    write_file("v/facts.csv", "{example_facts}{rows}Rotterdam,Stopped (ICE),{at},\n")
    expect run_command("sheet v")
      == moment_for_delay("Rotterdam", "Stopped (ICE)", at, "ice", "counts as half time")
  })
}

test "an exception whose end was left out isn't taken for a moment, and charged" with scenarios {
  in_office(() => {
    change_file("v/facts.csv", ",2026-12-03 02:00+03:00", ",")
    expect_all_stop(
      moment_for_delay("Ras Tanura", "bad weather", "2026-12-02 20:00+03:00", "bad weather")
    )
  })
}

test "a half-time or excused cause needs its end, but only under those terms" with scenarios {
  (cause, agreed, treatment) = each(
    ("STORM", "storm", "counts as half time"),
    ("shore-stoppage", "shore stoppage", "is excused under the pumping warranty"),
  )
  at = "2026-12-26 13:00+01:00"
  in_office(() => {
    write_file(
      "v/facts.csv",
      "{example_facts}Rotterdam,discharge commenced,{at},\nRotterdam,{cause},{at},\n",
    )
    expect run_command("sheet v").stdout.contains("\nEvent: {cause} ")

    add_terms(
      `"half_time": [{"cause": "storm"}], "pumping": {"hours": 24, "excused": ["shore stoppage"]}`
    )
    expect run_command("sheet v") == moment_for_delay("Rotterdam", cause, at, agreed, treatment)
  })
}

test "a cause is found in a moment's name however it's spaced" with scenarios {
  (name, cause) = each(
    ("break-down commenced", "breakdown"),
    ("ship's well sounded", "swell"),
    ("ice breaking ceased", "Ice-Breaking"),
  )
  at = "2026-12-26 14:00+01:00"
  in_office(() => {
    add_terms("\"half_time\": [\{\"cause\": \"{cause}\"}]")
    change_file("v/charter.json", "bad weather", "ice")
    write_file("v/facts.csv", "{example_facts}Rotterdam,{name},{at},\n")
    expect run_command("sheet v")
      == moment_for_delay("Rotterdam", name, at, cause, "counts as half time")
  })
}
