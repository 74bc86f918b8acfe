fn attempt_on(vessel: Name, voyage: Name) -> Attempt {
  Attempt {
    vessel,
    voyage,
    at: time.Timestamp.of(Moment.epoch()),
    to: "claims@example.com",
    amount: 1500,
    currency: "USD",
    message_id: "id@example.com",
    attachments: [],
    outcome: :unconfirmed,
  }
}

test "a voyage that was or may have been claimed is refused, however it's spelled" {
  var book = Ledger.new()
  expect book.record(attempt_on("MT Nordic Star", "12/26")) == 1
  if each(false, true) { book.settle(1, :sent, "") }

  expect book.record(attempt_on("M/T NORDIC STAR", "12-26")) fails Failure { kind: :refused, .. }
  expect book.record(attempt_on("MT Nordic Star", "1/226")) == 2
  expect book.record(attempt_on("MT Nordic Sun", "12/26")) == 3
}

test "a voyage isn't claimed again in Turkish capitals, or in full-width letters" {
  var book = Ledger.new()
  expect book.record(attempt_on("Bandırma", "12A")) == 1
  expect book.record(attempt_on("BANDIRMA", "12A")) fails Failure { kind: :refused, .. }
  expect book.record(attempt_on("Bandırma", "１２Ａ")) fails Failure { kind: :refused, .. }
}

test "an attempt that wasn't sent stays in the ledger, and allows one more" {
  var book = Ledger.new()
  attempt = attempt_on("Aurora", "7")
  book.settle(book.record(attempt), :not_sent, "the relay is down")
  book.settle(book.record(attempt), :sent, "")

  expect book.record(attempt) fails refused(
    "this voyage was already claimed on 1970-01-01 00:00 UTC (attempt 2)"
  )
  expect book.listing().lines() == [
    "No.  Time                  Vessel  Voyage        Amount  To                  Outcome",
    "  1  1970-01-01 00:00 UTC  Aurora  7       USD 1,500.00  claims@example.com  not sent (the relay is down)",
    "  2  1970-01-01 00:00 UTC  Aurora  7       USD 1,500.00  claims@example.com  sent",
  ]
}

test "only an unconfirmed attempt can be settled" {
  var book = Ledger.new()
  book.settle(book.record(attempt_on("Aurora", "7")), :sent, "")
  expect book.settle(1, :not_sent, "") fails refused("attempt 1 is already recorded as sent")

  number = each(Int.min_value(), 0, 2)
  expect book.settle(number, :sent, "") fails refused("the ledger has no attempt {number}")
}

test "sister ships that are told apart by a vowel sign are claimed apart" {
  var book = Ledger.new()
  expect book.record(attempt_on("सागर", "7")) == 1
  expect book.record(attempt_on("सागरी", "7")) == 2
}

fn is_same_voyage(recorded: Str, typed: Str) -> Bool {
  attempt_on("Aurora", Text(recorded)).claims("Aurora", typed)
}

test "two voyages are the same just if their numbers have the same values" {
  (before, after) = each(("", ""), ("T", ""), ("", "/26"), ("2026-", "A"), ("7b", " 0"))
  zeros = each("", "0", "00", "０", "٠")
  for recorded in 0..=120 {
    for typed in [recorded, recorded * 10, recorded / 10, recorded + 100, recorded % 10] {
      plain = "{before}{recorded}{after}"
      padded = "{before}{zeros}{typed}{after}"
      expect (padded, is_same_voyage(plain, padded)) == (padded, typed == recorded)
      expect (padded, is_same_voyage(padded, plain)) == (padded, typed == recorded)
    }
  }
}

test "nothing more is guessed about a voyage" {
  (recorded, typed) =
    each(("12/26", "V12/26"), ("1/023", "10/23"), ("102", "12"), ("0/12", "12"), ("T0", "T"))
  expect not is_same_voyage(recorded, typed)
  expect not attempt_on("MT Star 1", "7").claims(each("Star 1", "MT Star 01"), "7")
}
