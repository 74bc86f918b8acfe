// What's wrong in charter.json or facts.csv, and which error is reported.
import server/scenarios { CommandResult, remove_file, run_command, write_file }
import ../example { example_facts, example_sheet }
import ../main {
  add_terms, change_file, commenced_row, deadline, expect_all_stop, in_office, instant, mails, send,
  set_clock, stopped,
}

test "a voyage folder that's wrong is reported by file" with scenarios {
  in_office(() => {
    change_file("v/facts.csv", "Rotterdam,all fast", "Ras Tanura,all fast")
    expect run_command("sheet v")
      == stopped(2, `v/facts.csv: Ras Tanura: "all fast" is there twice`)
    remove_file("v/facts.csv")
    expect run_command("sheet v") == stopped(2, "v/facts.csv: no such file or folder")
  })
}

test "a misspelled or impossible term isn't passed over" with scenarios {
  (original, replacement, field) = each(
    ("also_on_demurrage", "also_on_demurage", "also_on_demurage"),
    (
      `"exceptions"`,
      `"half_time": [{"cause": "fog", "in_laytime": true}], "exceptions"`,
      "in_laytime",
    ),
    (`"exceptions"`, `"pumping": {"hours": 24.01}, "exceptions"`, "pumping.hours"),
    (`"exceptions"`, `"pumping": {"hours": 24, "excuses": []}, "exceptions"`, "excuses"),
    ("25000", "0", "amount"),
    ("25000", "0.0000001", "amount"),
    ("72", "-72", "allowed_hours"),
    ("72", "72.01", "allowed_hours"),
    ("USD", "dollars", "currency"),
    ("Nordic Star", `Nordic\nStar`, "vessel"),
    ("90", "0", "days"),
    ("90", `90, "days": 900`, "days"),
    ("claims@meridian.example", "a@meridian.example, b@meridian.example", "claims_email"),
  )
  in_office(() => {
    change_file("v/charter.json", original, replacement)
    ran = run_command("sheet v")
    expect ran.exit_code == 2 and ran.stdout == ""
    expect ran.stderr.starts_with("demurrage: v/charter.json: ") and ran.stderr.contains(field)
  })
}

test "a clause that lists a document twice is an error" with scenarios {
  again = each("Notice of readiness", "NOTICE-OF-READINESS")
  in_office(() => {
    change_file("v/charter.json", `"Pumping log"`, "\"Pumping log\", \"{again}\"")
    expect_all_stop(
      stopped(
        2,
        "v/charter.json: the time-bar clause lists \"{again}\" twice, so give each document its own name",
      )
    )
  })
}

test "a cause that half_time lists twice is an error" with scenarios {
  in_office(() => {
    add_terms(`"half_time": [{"cause": "storm"}, {"cause": "STORM!", "also_in_laytime": true}]`)
    expect_all_stop(stopped(2, `v/charter.json: half_time lists "STORM!" twice`))
  })
}

test "a voyage whose figures are too large is reported" with scenarios {
  in_office(() => {
    change_file("v/charter.json", "90", "3000000")
    expect run_command("check v")
      == stopped(2, "the time-bar clause puts the deadline after the year 9999")

    change_file("v/charter.json", "25000", "9000000000000")
    change_file("v/charter.json", `"day"`, `"minute"`)
    change_file("v/facts.csv", "2026-12-27 15:08", "2027-12-27 15:08")
    expect run_command("check v")
      == stopped(2, "the demurrage comes to more than can be counted in cents")
  })
}

fn wrong_offset(line: Int) -> CommandResult {
  stopped(
    2,
    "v/facts.csv: from: has a wrong UTC offset, or is a span of time and not one time, "
      + "on line {line}",
  )
}

test "a span isn't taken for a time with its UTC offset" with scenarios {
  (time_written, span, line) = each(
    ("12-27 15:08+01:00", "12-27 14:30-15:08", 14),
    ("fast,2026-12-26 12:00+01:00", "fast,2026-12-26 09:45-10:30", 11),
  )
  in_office(() => {
    change_file("v/facts.csv", time_written, span)
    expect_all_stop(wrong_offset(line))
  })
}

test "spans don't let a claim go out after its deadline" with scenarios {
  in_office(() => {
    change_file("v/facts.csv", "12-27 14:00+01:00", "12-27 13:30-14:00")
    change_file("v/facts.csv", "12-27 15:08+01:00", "12-27 14:30-15:08")
    set_clock(instant(deadline))
    expect send() == wrong_offset(13) and mails() == []
  })
}

test "ditto marks in an extra column don't swallow a row" with scenarios {
  statement = example_facts.replace("\n", ",\n").replace("to,\n", "to,remarks\n")
  in_office(() => {
    write_file("v/facts.csv", statement)
    change_file(
      "v/facts.csv",
      "10:30+03:00,\nRas Tanura,all",
      "10:30+03:00,per agent\nRas Tanura,all",
    )
    expect run_command("sheet v") == CommandResult { stdout: example_sheet }

    change_file("v/facts.csv", "\nRas Tanura,bad weather", "\"\nRas Tanura,bad weather")
    change_file("v/facts.csv", "\nRas Tanura,loading", "\"\nRas Tanura,loading")
    expect_all_stop(
      stopped(
        2,
        "v/facts.csv: a cell that begins on line 4 runs over the line's end, "
          + "so close its quote or remove the ditto mark",
      )
    )
  })
}

test "under a warranty, each discharge port needs discharge commenced" with scenarios {
  in_office(() => {
    add_terms(`"pumping": {"hours": 20}`)
    write_file("v/facts.csv", example_facts + commenced_row)

    // Of 26 hours, 3 were bad weather and 3 were slow. The deadline hasn't moved.
    expect run_command("check v") == CommandResult {
      stdout: "MT Nordic Star, voyage 12/26: USD 29,045.13 can be claimed before 2027-03-27 14:00+01:00\n",
    }

    port = each("Ras Tanura", "Rotterdam")
    if port == "Rotterdam" {
      change_file("v/facts.csv", commenced_row, "")
    } else {
      change_file("v/facts.csv", "loading completed", "discharge completed")
    }

    expect_all_stop(
      stopped(
        2,
        "v/facts.csv: {port}: the pumping warranty needs a row for \"discharge commenced\", with no \"to\" time",
      )
    )
  })
}

fn outside_call(
  port: Str,
  cause: Str,
  from: Str,
  treatment: Str = "is an agreed exception",
) -> CommandResult {
  stopped(
    2,
    "v/facts.csv: {port}: \"{cause}\" from {from} {treatment}, "
      + "but is outside this port call, so check its port and times",
  )
}

test "an exception that's typed under the wrong port isn't charged for" with scenarios {
  in_office(() => {
    change_file("v/facts.csv", "Rotterdam,shifting", "Ras Tanura,shifting")
    expect_all_stop(outside_call("Ras Tanura", "shifting to berth", "2026-12-26 09:00+01:00"))
  })
}

test "a delay that the terms name has to touch its call, and any other needn't" with scenarios {
  (from, to, does_touch) = each(
    ("2026-12-24 20:00+01:00", "2026-12-24 21:59+01:00", false),
    ("2026-12-24 20:00+01:00", "2026-12-24 21:00Z", true),
    ("2026-12-24 20:00+01:00", "2026-12-28 00:00+01:00", true),
    ("2026-12-27 15:08+01:00", "2026-12-27 20:00+01:00", true),
    ("2026-12-27 15:09+01:00", "2026-12-27 20:00+01:00", false),
  )
  (cause, treatment) = each(
    ("BAD-WEATHER", "is an agreed exception"),
    ("Storm", "counts as half time"),
    ("Shore stoppage", "is excused under the pumping warranty"),
    ("bad wether", ""),
  )
  in_office(() => {
    if cause == "Storm" { add_terms(`"half_time": [{"cause": "storm"}]`) }
    write_file("v/facts.csv", "{example_facts}Rotterdam,{cause},{from},{to}\n")
    if cause == "Shore stoppage" {
      add_terms(`"pumping": {"hours": 24, "excused": ["shore stoppage"]}`)
      change_file("v/facts.csv", "Rotterdam,hoses", "{commenced_row}Rotterdam,hoses")
    }

    // The call begins at 22:00 whichever of these comes first.
    if each(false, true) {
      change_file("v/facts.csv", "tendered,2026-12-24 22:00", "tendered,2026-12-26 12:00")
      change_file("v/facts.csv", "all fast,2026-12-26 12:00", "all fast,2026-12-24 22:00")
    }

    ran = run_command("sheet v")
    if treatment != "" and not does_touch {
      expect ran == outside_call("Rotterdam", cause, from, treatment)
    } else {
      expect ran.exit_code == 0 and ran.stdout.contains("Delay: {cause}")
    }
  })
}

test "exceptions that only touch their call are listed, and stop no time" with scenarios {
  facts = """
    port,event,from,to
    Rotterdam,awaiting berth,2026-12-24 22:00+01:00,2026-12-26 09:00+01:00
    Rotterdam,shifting to berth,2026-12-26 09:00+01:00,2026-12-26 12:00+01:00
    Rotterdam,notice tendered,2026-12-26 12:00+01:00,
    Rotterdam,all fast,2026-12-26 12:00+01:00,
    Rotterdam,discharge completed,2026-12-27 14:00+01:00,
    Rotterdam,hoses disconnected,2026-12-27 15:08+01:00,
    Rotterdam,bad weather,2026-12-27 15:08+01:00,2026-12-27 20:00+01:00
    """
  in_office(() => {
    write_file("v/facts.csv", facts)
    change_file("v/charter.json", "72", "24")
    ran = run_command("sheet v")
    expect ran.exit_code == 0 and ran.stdout.ends_with("""
      Delay: awaiting berth     2026-12-24 22:00+01:00 to 2026-12-26 09:00+01:00
      Delay: shifting to berth  2026-12-26 09:00+01:00 to 2026-12-26 12:00+01:00
      Delay: bad weather        2026-12-27 15:08+01:00 to 2026-12-27 20:00+01:00

      From                    To                            Time  Counts as
      2026-12-26 12:00+01:00  2026-12-27 12:00+01:00  1d 00h 00m  laytime
      2026-12-27 12:00+01:00  2026-12-27 15:08+01:00  0d 03h 08m  demurrage

      Laytime used       1d 03h 08m
      Laytime allowed    1d 00h 00m
      Time on demurrage  0d 03h 08m (188 min)
      Demurrage rate     USD 25,000.00 per day
      Demurrage due      USD 3,263.88

      """)
  })
}

test "of several errors in a folder, the first in this order is reported" with scenarios {
  in_office(() => {
    change_file("v/charter.json", "25000", "-25000")
    change_file("v/charter.json", `"Pumping log"`, `"Pumping log", "PUMPING LOG"`)
    add_terms(`"half_time": [{"cause": "fog"}, {"cause": "FOG"}], "pumping": {"hours": 24}`)
    write_file(
      "v/facts.csv",
      example_facts + """
        Rotterdam,fog,2026-11-02 10:00Z,2026-11-02 11:00Z
        Rotterdam,fog lifted,2026-12-26 10:00Z,
        Ras Tanura,fog,2026-11-01 10:00Z,2026-11-01 11:00Z
        Rotterdam,All Fast,2026-12-26 10:00Z,
        """,
    )

    // Each is mended once it has been reported.
    for (file, problem, original, replacement) in [
      ("charter.json", `"demurrage_rate.amount"`, "-25000", "25000"),
      ("charter.json", "the time-bar clause lists", `, "PUMPING LOG"`, ""),
      ("charter.json", "half_time lists", "FOG", "swell"),
      ("facts.csv", `Rotterdam: "all fast" is there twice`, "All Fast", "anchored"),
      ("facts.csv", `Ras Tanura: "fog" from`, "Tanura,fog", "Tanura,rain"),
      ("facts.csv", "Rotterdam: the pumping warranty", "to\n", "to\n{commenced_row}"),
      ("facts.csv", `Rotterdam: the moment "fog lifted"`, "fog lifted", "pilot on board"),
      ("facts.csv", `Rotterdam: "fog" from`, "fog", "rain"),
    ] {
      expect run_command("sheet v").stderr.starts_with("demurrage: v/{file}: {problem}")
      change_file("v/{file}", original, replacement)
    }

    expect run_command("sheet v").exit_code == 0
  })
}

test "what's wrong in a voyage folder is reported before the ledger is looked for" with scenarios {
  in_office(() => {
    remove_file(each("v/charter.json", "v/facts.csv", "v/documents/pumping-log.txt"))
    command = each("check v", "send v")
    reported = run_command(command)
    remove_file("books/ledger.json")
    expect reported.stderr != "" and run_command(command) == reported
  })
}
