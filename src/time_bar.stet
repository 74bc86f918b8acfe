// The time-bar clause: when a claim has to be made by, and which documents have to come with it.
import json { Json }
import ./names { Name }
import ./stamp { Minute, Stamp }

pub type Days = Int where it >= 1

pub data Clause is Json { days: Days, documents: List<Name> }

// A signed document, by the name of its file.
pub data Document { name: Text, bytes: List<u8> }

// Returns the first minute at which a claim is too late, or none if that's after the year 9999.
pub fn Clause.deadline(self, discharge_completed: Stamp) -> Stamp? {
  claim if result is some(deadline) {
    deadline.minute - discharge_completed.minute == @days * 24 * 60
  }

  claim (result is none) == (discharge_completed.minute + @days * 24 * 60 > 4_223_371_679)

  minute = try discharge_completed.minute.checked_add(try @days.checked_mul(1440))
  Stamp { minute: try Minute.of(minute), offset: discharge_completed.offset }
}

pub fn is_in_time(now: Moment, deadline: Stamp) -> Bool {
  claim result == (now.micros() < deadline.minute * 60_000_000)

  now < deadline.instant()
}

// Returns the names in the clause that none of the documents answers to.
pub fn Clause.missing(self, documents: [Document]) -> List<Name> {
  claim result.is_empty() == @is_met_by(documents)

  @documents.filter(name => not documents.any(document => document.answers_to(name)))
}

pub spec fn Clause.is_met_by(self, documents: [Document]) -> Bool {
  every name in @documents {
    any document in documents { document.answers_to(name) }
  }
}

pub fn Clause.repeated_name(self) -> Name? {
  claim (result is none) == @lists_each_once()

  names.first_repeated(@documents)
}

// Otherwise one file would do for two documents.
pub spec fn Clause.lists_each_once(self) -> Bool { names.are_distinct(@documents) }

// The clause may name a file with or without its extension. An empty file is no document.
pub fn Document.answers_to(self, name: Str) -> Bool {
  claim if result { @bytes.size > 0 }

  wanted = names.key(name)
  @bytes.size > 0 and (names.key(stem(@name)) == wanted or names.key(@name) == wanted)
}

// Any other ending is part of the name, since the file may be a shortcut or half a download.
const document_extensions: List<Text> = [
  "pdf", "txt", "csv", "rtf", "doc", "docx", "odt", "xls", "xlsx", "ods", "jpg", "jpeg", "png",
  "tif", "tiff", "eml", "msg",
]

fn stem(file_name: Str) -> Str {
  (start, some(ending)) = file_name.cut_last('.') else return file_name
  if document_extensions.has(ending.lower_ascii()) { start } else { file_name }
}
