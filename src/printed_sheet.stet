// Recognizes a time sheet that a clerk has printed into documents/. Two questions are asked of a
// file there, and neither answer implies the other:
//
// - `is_printed` asks whether it's a sheet of this tool's, for any voyage. If so, it doesn't meet
//   the time-bar clause, though it's still attached.
// - `is_stale` asks whether it would pass for this voyage's sheet, but isn't the present one. If
//   so, the claim is refused.
//
// Each looks for the title in its own way, and sharing one way would change which claims go out. An
// old sheet that follows a blank line, or was saved as UTF-16, is printed but not stale. One that
// was cut down to its title is stale but not printed.
import ./names
import ./time_bar { Document }
import ./time_sheet { date_label, title_label }
import ./voyage { Voyage }

const byte_order_mark = "\u{feff}"

pub fn is_printed(document: Document, present: Str) -> Bool {
  claim if document.bytes == present.bytes { result }

  document.bytes == present.bytes or looks_like_any_sheet(document.bytes)
}

// The title may be any voyage's, so it takes the charter's date too to tell this tool's sheet from
// a terminal's. It may follow a byte-order mark or blank lines. A shell on Windows saves it as
// UTF-16, which has a zero between letters.
fn looks_like_any_sheet(bytes: [u8]) -> Bool {
  start = bytes.find_where(byte => byte is '!'..='~') else return false
  text = bytes[start..]
  if text.starts_with("T\0") { return looks_like_any_sheet(text.filter(byte => byte != 0)) }
  text.starts_with(title_label) and text.contains("\n{date_label}  ")
}

pub fn is_stale(document: Document, sailed: Voyage) -> Bool {
  claim if document.name == time_sheet.file_name or result {
    result == (document.bytes != time_sheet.write(sailed).bytes)
  }

  passes_for_sheet = names.key(document.name) == names.key(time_sheet.file_name)
    or first_line_names_voyage(document.bytes, sailed)
  passes_for_sheet and document.bytes != time_sheet.write(sailed).bytes
}

// The title has to be in UTF-8, with nothing before it but a byte-order mark. The voyage may have
// been spelled another way when the sheet was printed, and a remark may follow it. Only whole words
// count, since 12/26 isn't voyage 12/2.
fn first_line_names_voyage(bytes: [u8], sailed: Voyage) -> Bool {
  text = bytes.strip_prefix(byte_order_mark) else bytes
  rest = text.strip_prefix(title_label) else return false
  (line, _) = rest.cut('\n')
  wanted = names.voyage_key(sailed.terms.title())
  var start = ""
  for word in line.words() {
    start.add("{word.utf8_lossy()} ")
    found = names.voyage_key(start)
    if found.size >= wanted.size { return found == wanted }
  }

  false
}
