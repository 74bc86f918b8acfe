// Keeps the ledger on disk, in one folder for all voyages.
import io
import json
import settings
import ./failure { Failure, unusable }
import ./ledger { Ledger }

// There's no default, and the folder is never created, since a run that looked in the wrong place
// would find no claims and send them again.
pub fn find_folder() -> Path fails Failure {
  setting = settings.path("DEMURRAGE_LEDGER") catch e { fail unusable("{e}") }
  folder =
    setting else fail unusable("set DEMURRAGE_LEDGER to the folder that the ledger is kept in")
  found = io.stat(folder) catch e { fail unusable("{e.unquoted()}") }
  if found?.kind != :folder {
    fail unusable("the ledger's folder {folder.display()} isn't there")
  }

  folder
}

// Waits for other runs, and keeps them from changing the ledger until the result is dropped. Unlike
// a lock on the folder, one on a file also works between machines that share a drive.
pub fn lock(folder: Path) -> io.File fails Failure {
  {
    file = io.open_to_write("{folder}/ledger.lock")
    file.lock()
    file
  } catch e {
    fail unusable("{e.unquoted()}")
  }
}

pub fn load(folder: Path) -> Ledger fails Failure {
  path: Path = "{folder}/ledger.json"
  saved = io.read(path) catch e {
    if e.reason is :missing { return Ledger.new() }
    fail unusable("{e.unquoted()}")
  }

  json.decode_saved<Ledger>(saved) catch e { fail unusable("{path.display()} is damaged: {e}") }
}

// Hold the lock from before the load. What's saved survives a power cut once this returns.
pub fn save(folder: Path, book: Ledger) fails Failure {
  claim if succeeds {
    any io.save(_, _, is_durable) returned _ { is_durable }
  }

  text = json.pretty(json.encode(book))
  io.save("{folder}/ledger.json", "{text}\n") catch e { fail unusable("{e.unquoted()}") }
}
