// The voyage in example/, from which most tests start.
pub const example_charter: Str = embed "../example/charter.json"
pub const example_facts: Str = embed "../example/facts.csv"
pub const example_documents = embed "../example/documents/"
pub const example_sheet: Str = embed "../test/time-sheet.txt"

const readme: Str = embed "../README.md"

test "README.md shows the example whole, and the sheet that it gets" {
  expect readme.contains("\n{each(example_charter, example_facts, example_sheet)}```\n")
}
