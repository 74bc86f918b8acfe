import json
import ./charter { Charter }
import ./example { example_charter, example_facts, example_sheet }
import ./facts

// What may happen to a printed sheet, in an editor or on its way to the folder.
pub table Handling   | keeps_heading: Bool | keeps_title_first: Bool {
  windows_line_ends  | true                | true
  byte_order_mark    | true                | true
  remark_after_title | true                | true
  cut_to_title       | false               | true
  blank_line_first   | true                | false
  utf16_le           | true                | false
  utf16_be           | true                | false
}

pub type KeepsHeading = Handling where it.keeps_heading
pub type KeepsTitleFirst = Handling where it.keeps_title_first

// The file is in the last encoding that's listed, or else in UTF-8.
pub fn saved_after(handlings: [Handling], sheet: Str) -> List<u8> {
  var text = Text(sheet)
  for handling in handlings {
    match handling {
      :windows_line_ends => text = text.replace("\n", "\r\n")
      :byte_order_mark => text = "\u{feff}{text.trim_prefix("\u{feff}")}"
      :remark_after_title => text = text.replace("voyage 12/26", "voyage 12/26, signed")
      :cut_to_title => text = Text(text.lines().first() else "")
      :blank_line_first => text = "\n{text}"
      :utf16_le | :utf16_be => {}
    }
  }

  encoding = handlings.last_where(handling => handling is :utf16_le | :utf16_be)
    else return text.into_bytes()
  var bytes = List<u8>()
  for char in "\u{feff}{text}".chars {
    if encoding is :utf16_le {
      bytes.put_le16(u16(Int(char)))
    } else {
      bytes.put_be16(u16(Int(char)))
    }
  }

  bytes
}

// Returns whether a file among the example's documents is printed, and whether it's stale.
fn judge(name: Str, bytes: [u8]) -> (Bool, Bool) {
  sailed = Voyage.new(json.decode<Charter>(example_charter), facts.parse(example_facts))
  document = Document { name, bytes }
  (is_printed(document, example_sheet), is_stale(document, sailed))
}

test "a file can be printed, stale, both or neither" {
  outdated = example_sheet.replace("32,170.13", "30,000.00")
  respelled = example_sheet.replace("12/26", "012-26, agreed").replace("\n", "\r\n")

  expect judge("copy.txt", example_sheet) == (true, false)
  expect judge("copy.txt", outdated.replace("12/26", "12/2")) == (true, false)
  expect judge("copy.txt", "\n{outdated}") == (true, false)
  expect judge("copy.txt", saved_after([:utf16_le], outdated)) == (true, false)

  expect judge("copy.txt", outdated) == (true, true)
  expect judge("copy.txt", "\u{feff}{respelled}") == (true, true)

  expect judge("copy.txt", outdated.lines()[0]) == (false, true)
  expect judge("demurrage-time-sheet.txt", "Demurrage due USD 1.00\n") == (false, true)

  expect judge("demurrage-time-sheet.pdf", "%PDF-1.7\n{outdated}") == (false, false)
}

test "an old sheet is printed while it has its heading, and stale while its title is first" {
  handlings = [each(Handling.all), each(Handling.all), each(Handling.all)]
  saved = saved_after(handlings, example_sheet.replace("32,170.13", "30,000.00"))
  expect judge("copy.txt", saved)
    == (
      handlings.all(handling => handling.keeps_heading),
      handlings.all(handling => handling.keeps_title_first),
    )
}
