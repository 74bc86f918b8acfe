import json
import ./charter { Charter }
import ./example { example_charter, example_facts, example_sheet }
import ./facts

// Returns whether a file among the example's documents is printed, and whether it's stale.
fn judge(name: Str, bytes: [u8]) -> (Bool, Bool) {
  sailed = Voyage.new(json.decode<Charter>(example_charter), facts.parse(example_facts))
  document = Document { name, bytes }
  (is_printed(document, example_sheet), is_stale(document, sailed))
}

test "a file can be printed, stale, both or neither" {
  outdated = example_sheet.replace("32,170.13", "30,000.00")
  respelled = example_sheet.replace("12/26", "012-26, agreed").replace("\n", "\r\n")

  expect judge("copy.txt", example_sheet) == (true, false)
  expect judge("copy.txt", outdated.replace("12/26", "12/2")) == (true, false)
  expect judge("copy.txt", "\n{outdated}") == (true, false)
  expect judge("copy.txt", outdated.bytes.flat_map(byte => [byte, 0])) == (true, false)

  expect judge("copy.txt", outdated) == (true, true)
  expect judge("copy.txt", "\u{feff}{respelled}") == (true, true)

  expect judge("copy.txt", outdated.lines()[0]) == (false, true)
  expect judge("demurrage-time-sheet.txt", "Demurrage due USD 1.00\n") == (false, true)

  expect judge("demurrage-time-sheet.pdf", "%PDF-1.7\n{outdated}") == (false, false)
}
