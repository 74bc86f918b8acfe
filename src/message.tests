import json
import ./charter { Charter }
import ./example { example_charter, example_facts }
import ./facts
import ./voyage { Voyage }

fn papers_for(charter_json: Str = example_charter, statement: Str = example_facts) -> Dossier {
  sailed = Voyage.new(json.decode<Charter>(charter_json), facts.parse(statement))
  file_names = ["notice-of-readiness.eml", "protest", "pumping-log.jpg", "statement-of-facts.PDF"]
  Dossier.new(sailed, file_names.map(name => Document { name, bytes: concat(["signed {name}"]) }))
}

test "the letter gives the figures, and lists what's attached" {
  expect draft_letter(papers_for()) == """
    To Meridian Oil Trading Ltd

    MT Nordic Star, voyage 12/26: claim for demurrage

    Discharge was completed on 2026-12-27 14:00+01:00. The laytime allowed
    by the charter party dated 2026-11-16 was exceeded, and we claim
    demurrage as follows:

    Laytime used       4d 06h 53m
    Laytime allowed    3d 00h 00m
    Time on demurrage  1d 06h 53m (1853 min)
    Demurrage rate     USD 25,000.00 per day
    Demurrage due      USD 32,170.13

    The time sheet and the supporting documents are attached:

    - demurrage-time-sheet.txt
    - notice-of-readiness.eml
    - protest
    - pumping-log.jpg
    - statement-of-facts.PDF

    Please acknowledge this claim, and arrange payment.

    Yours faithfully,
    Fjord Tankers AS

    """
}

test "the letter gives counted time, to the half minute" {
  papers = papers_for(
    example_charter.replace(
      `"exceptions"`,
      `"half_time": [{"cause": "bad weather"}], "exceptions"`,
    ),
    example_facts.replace("12-27 04:00", "12-27 04:01"),
  )
  expect draft_letter(papers).contains("""
    Laytime used       4d 05h 22.5m
    Laytime allowed    3d 00h 00m
    Time on demurrage  1d 05h 22.5m (1762.5 min)
    Demurrage rate     USD 25,000.00 per day
    Demurrage due      USD 30,598.95
    """)
}

test "the mail has the time sheet and every document, named in the clause or not" {
  papers = papers_for()
  sender = smtp.Address.parse("clerk@fjord.example") else panic("that's an address")
  mail = compose(papers, sender, "Please pay.", "1@fjord.example")

  mail.validate()
  expect mail.subject == "Demurrage claim: MT Nordic Star, voyage 12/26, USD 32,170.13"
  expect mail.to.map(mailbox => "{mailbox.address.as_str()}") == ["claims@meridian.example"]
  expect mail.attachments[0].bytes == time_sheet.write(papers.sailed).bytes
  expect mail.attachments.map(file => "{file.name} {file.media_type}") == [
    "demurrage-time-sheet.txt text/plain",
    "notice-of-readiness.eml application/octet-stream",
    "protest application/octet-stream",
    "pumping-log.jpg image/jpeg",
    "statement-of-facts.PDF application/pdf",
  ]
}
