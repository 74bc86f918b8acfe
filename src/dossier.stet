// A voyage together with its signed documents: all that a claim is made from.
import io
import ./failure { Failure, refused, unusable }
import ./printed_sheet { is_printed, is_stale }
import ./time_bar { Document }
import ./time_sheet
import ./voyage { Voyage }

// It holds the documents themselves, so the bytes that were checked are the ones that are sent.
pub type Dossier { pub readonly sailed: Voyage, pub readonly documents: List<Document> }
  claim meet_clause(@documents, @sailed)
  claim @sailed.amount > 0
  claim has_no_stale_sheet(@documents, @sailed)

// Each name in the clause is met by something other than a time sheet that this tool printed.
spec fn meet_clause(documents: [Document], sailed: Voyage) -> Bool {
  every name in sailed.terms.time_bar.documents {
    any document in documents {
      document.answers_to(name) and not is_printed(document, time_sheet.write(sailed))
    }
  }
}

spec fn has_no_stale_sheet(documents: [Document], sailed: Voyage) -> Bool {
  every document in documents { not is_stale(document, sailed) }
}

pub fn Dossier.new(take sailed: Voyage, take documents: List<Document>) -> Dossier fails Failure {
  // A complete claim for money that's owed is never refused here, unless it has an old time sheet.
  claim succeeds
    == (old sailed.amount > 0
      and meet_clause(old documents, old sailed)
      and has_no_stale_sheet(old documents, old sailed))
  claim if succeeds {
    result.sailed == old sailed and result.documents == old documents
  }

  if sailed.amount <= 0 { fail refused("no demurrage is due") }
  check_clause(documents, sailed)
  if documents.first_where(document => is_stale(document, sailed)) is some(stale) {
    fail refused(
      "a time sheet in documents/ isn't the present one, so print it again or remove it: {stale.name}"
    )
  }

  Dossier { sailed, documents }
}

fn check_clause(documents: [Document], sailed: Voyage) fails Failure {
  claim succeeds == meet_clause(documents, sailed)

  present = time_sheet.write(sailed)
  missing =
    sailed.terms.time_bar.missing(documents.filter(document => not is_printed(document, present)))
  if missing.is_empty() { return }

  var reason = "documents that the time-bar clause names are missing: {missing.join(", ")}"

  sheets = documents.filter(document => missing.any(name => document.answers_to(name)))

  // Any other file with one of those names would have met the clause, so these are printed sheets.
  prove every sheet in sheets { is_printed(sheet, present) }
  if not sheets.is_empty() {
    file_names = sheets.map(sheet => sheet.name).join(", ")
    reason.add(". This tool's own time sheet doesn't count: {file_names}")
  }

  fail refused(reason)
}

pub fn load(folder: Path) -> Dossier fails Failure {
  sailed = voyage.load(folder)
  documents = read_documents("{folder}/documents") catch io.Error(e) {
    fail unusable("{e.unquoted()}")
  }

  Dossier.new(sailed, documents)
}

// Fails unless a claim may be sent at this time.
pub fn Dossier.check_time(self, now: Moment) fails Failure {
  // A claim for a voyage that's over is never refused before its deadline.
  claim succeeds
    == (time_bar.is_in_time(now, @sailed.deadline)
      and every call in @sailed.statement.calls { call.hoses_disconnected.instant() <= now })

  if not time_bar.is_in_time(now, @sailed.deadline) {
    fail refused("the claim has been time-barred since {@sailed.deadline}")
  }

  // A mistyped year would otherwise move the deadline, and let a late claim through.
  end = @sailed.statement.end()
  if now < end.instant() {
    fail refused("the statement of facts ends in the future, at {end}")
  }
}

// Anything that can't be attached, such as a subfolder, fails rather than being left out.
fn read_documents(folder: Path) -> List<Document> fails io.Error | Failure {
  file_names = io.list_names(folder) catch io.Error { reason: :missing, .. } { return [] }

  var documents = List<Document>()
  for name in file_names {
    if is_leftover(name) { continue }
    path: Path = "{folder}/{name}"
    if io.stat(path)?.kind != :file {
      fail unusable("{path.display()}: only a file can be attached")
    }

    documents.push(Document { name, bytes: io.read(path) })
  }

  documents
}

// Hidden files, Office's lock files, and editors' backups and autosaves. They're named after a
// document but for some punctuation, so they would otherwise be taken for it.
fn is_leftover(name: Str) -> Bool {
  name.starts_with(".")
    or name.starts_with("~$")
    or name.ends_with("~")
    or (name.starts_with("#") and name.ends_with("#"))
}

expect not is_leftover(each("#1 tank log.pdf", "Log #", "~log.pdf", "$ invoice.pdf"))
