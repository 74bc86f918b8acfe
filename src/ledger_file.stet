// Keeps the ledger on disk, in one folder for all voyages.
import file_details
import io
import json
import settings
import ./failure { Failure, refused, unusable }
import ./ledger { Ledger }

// There's no default, and the folder has to have a ledger, so that not even a lock is left in the
// wrong place.
pub fn find_folder() -> Path fails Failure {
  setting = settings.path("DEMURRAGE_LEDGER") catch e { fail unusable("{e}") }
  folder =
    setting else fail unusable("set DEMURRAGE_LEDGER to the folder that the ledger is kept in")
  if not is_folder(folder) { fail lost("the ledger's folder {folder.display()}") }
  if not has_ledger(folder) { fail lost(ledger_path(folder).display()) }
  check_unlinked(ledger_path(folder))
  folder
}

// Fails unless this is a folder with no ledger. It takes no lock, so `Lock.start` has the last
// word.
pub fn check_unstarted(folder: Path) fails Failure {
  if not is_folder(folder) {
    fail unusable("the ledger's folder {folder.display()} isn't there")
  }

  if has_ledger(folder) { fail already_started(folder) }
}

fn has_ledger(folder: Path) -> Bool fails Failure {
  io.exists(ledger_path(folder)) catch e { fail unusable("{e.unquoted()}") }
}

// Through a link, a clerk would change the ledger under another folder's lock.
fn check_unlinked(path: Path) fails Failure {
  found = file_details.metadata(path, follow: false) catch e { fail unusable("{e.unquoted()}") }
  if found?.kind == :link {
    fail unusable(
      "{path.display()} is a symbolic link, which could let a voyage be mailed twice. "
        + "Set DEMURRAGE_LEDGER to the ledger's own folder"
    )
  }
}

fn is_folder(path: Path) -> Bool fails Failure {
  found = io.stat(path) catch e { fail unusable("{e.unquoted()}") }
  found?.kind == :folder
}

// Keeps other runs from changing the ledger until it's dropped. Saving takes one, so nothing can be
// saved without the lock, or in another folder than the one that's locked.
pub type Lock { pub readonly folder: Path, file: io.File }
  claim @file.name == lock_path(@folder).display()

// Waits for other runs. Unlike a lock on the folder, one on a file also works between machines that
// share a drive.
pub fn lock(folder: Path) -> Lock fails Failure {
  claim never uses files except [io.open_to_write, io.File.lock]
  claim before io.open_to_write(path, _, _) { path == lock_path(folder) }
  claim if succeeds {
    result.folder == folder and any io.File.lock(locked, _, is_shared) returned _ {
      locked.name == result.file.name and not is_shared
    }
  }

  {
    file = io.open_to_write(lock_path(folder))
    file.lock()
    Lock { folder, file }
  } catch e {
    fail unusable("{e.unquoted()}")
  }
}

// Without the lock, the ledger may be out of date as soon as it's read.
pub fn read(folder: Path) -> Ledger fails Failure {
  claim before io.read(path, _) { path == ledger_path(folder) }

  // What's read was found in this very folder, so it's this folder's lock that guards it.
  claim before io.read(path, _) {
    last file_details.metadata(looked_at, follows_links) returned found
      and looked_at == path
      and not follows_links
      and found?.kind != :link
  }

  // A ledger is only ever what its file says, so nothing stands in for one that's lost.
  claim if succeeds {
    last io.read returned saved
      and last json.decode_saved<Ledger>(source) returned book
      and source == saved
      and book == result
  }

  path = ledger_path(folder)
  check_unlinked(path)
  saved = io.read(path) catch e {
    fail if e.reason is :missing { lost(path.display()) } else { unusable("{e.unquoted()}") }
  }

  json.decode_saved<Ledger>(saved) catch e { fail unusable("{path.display()} is damaged: {e}") }
}

pub fn Lock.load(self) -> Ledger fails Failure {
  claim if succeeds {
    last read(folder) returned book and folder == @folder and book == result
  }

  read(@folder)
}

// What's saved survives a power cut once this returns.
pub fn Lock.save(self, book: Ledger) fails Failure {
  claim never uses files except [io.save]
  claim if succeeds { io.save returned _ }
  claim before io.save(path, bytes, is_durable) {
    path == ledger_path(@folder) and is_durable and json.means_as_saved(bytes, book)
  }

  io.save(ledger_path(@folder), encode(book)) catch e { fail unusable("{e.unquoted()}") }
}

// Saves an empty ledger, unless something has its name. This needs the lock because on some shared
// drives, `io.save_new` can only look first and then rename.
pub fn Lock.start(self) fails Failure {
  claim never uses files except [io.save_new]
  claim if succeeds { io.save_new returned _ }
  claim before io.save_new(path, bytes, _) {
    path == ledger_path(@folder) and json.means_as_saved(bytes, Ledger.new())
  }

  io.save_new(ledger_path(@folder), encode(Ledger.new())) catch e {
    fail if e.reason is :exists { already_started(@folder) } else { unusable("{e.unquoted()}") }
  }
}

fn lost(what: Str) -> Failure {
  unusable(
    "{what} isn't there. Look for the ledger first, since it may have been moved or its drive may "
      + `not be mounted. "demurrage start-ledger" is only for first use, and would let voyages be `
      + "claimed again"
  )
}

fn already_started(folder: Path) -> Failure {
  refused("{ledger_path(folder).display()} is there already, and was left alone")
}

fn encode(book: Ledger) -> Text { "{json.pretty(json.encode(book))}\n" }

fn ledger_path(folder: Path) -> Path { "{folder}/ledger.json" }

fn lock_path(folder: Path) -> Path { "{folder}/ledger.lock" }
