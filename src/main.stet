// The command line, and the exit codes.
import cli
import io
import system
import user
import ./dispatch
import ./dossier
import ./failure { Failure, unusable }
import ./ledger_file
import ./message
import ./post
import ./review
import ./time_sheet
import ./voyage

// Nothing is mailed except by the function that checks the rules and keeps the ledger. Starting the
// editor is excepted because a child's streams count as connections.
claim never uses network except [dispatch.send, user.any_editor]

// Every voyage has been through the checks on its folder.
claim never uses voyage.Voyage.new except [voyage.load]

// Every command changes the ledger only as its rules allow, from what it loaded under the same
// lock.
claim before ledger_file.Lock.save(_, saved) {
  last ledger_file.Lock.load returned was and saved.may_follow(was)
}

// The only other folder that's ever locked is one in which a ledger is to be started.
claim before ledger_file.lock(folder) {
  ledger_file.lock never called
    and ((last ledger_file.find_folder returned found and folder == found)
      or ledger_file.check_unstarted(folder) returned _)
}

claim before ledger_file.Lock.save(lock, _) {
  last ledger_file.find_folder returned found and lock.folder == found
}

claim never uses io.File.unlock

// Each of this program's functions here has claims of its own on what it writes, and where.
claim never uses files except [
  files.read,
  ledger_file.lock,
  ledger_file.Lock.save,
  ledger_file.Lock.start,
  review.keep_letter,
  user.any_editor,
  io.remove,
]

// The only file that's ever removed is this run's copy of an edited letter.
claim before io.remove(path, _) { last review.new_letter_path returned kept and path == kept }

// Works out and mails demurrage claims from voyage folders.
data Options { command: Command }

type Command =
  | sheet(voyage: cli.File)                // print a voyage's time sheet
  | check(voyage: cli.File)                // say whether its claim could be sent now
  | send(voyage: cli.File)                 // review its cover letter, and mail its claim
  | ledger                                 // list the attempts to send a claim
  | settle(number: Int, outcome: Finding)  // record an unconfirmed attempt as sent or not-sent
  | start_ledger(folder: cli.File)         // start an empty ledger, on first use only

type Finding = sent | not_sent

Options is cli.Cli { command as "COMMAND" }

fn run(command: Command) fails Failure {
  // A ledger is only started when the clerk asks for that, and then nothing else is done.
  claim if command is :start_ledger(_) {
    ledger_file.Lock.save never called and dispatch.send never called
  } else {
    ledger_file.Lock.start never called
  }

  match command {
    :sheet(folder) => print(time_sheet.write(voyage.load(folder.path())))
    :check(folder) => check_claim(folder.path())
    :send(folder) => send_claim(folder.path())
    :ledger => print(ledger_file.read(ledger_file.find_folder()).listing())
    :settle(number, finding) => settle(number, finding)
    :start_ledger(folder) => start_ledger(folder.path())
  }
}

fn check_claim(folder: Path) fails Failure {
  papers = dossier.load(folder)
  sailed = papers.sailed
  dispatch.check_ready(papers, ledger_file.read(ledger_file.find_folder()))
  print("{sailed.terms.title()}: {sailed.amount_text()} can be claimed before {sailed.deadline}\n")
}

fn send_claim(folder: Path) fails Failure {
  // What's sent is this folder's claim, with the letter that the clerk edited and then approved.
  claim before dispatch.send(papers, letter, _, _) {
    last dossier.load(from) returned loaded
      and from == folder
      and loaded == papers
      and last review.edit_letter returned edited
      and edited == letter
      and review.approve(papers, letter) returned _
  }

  // The review can take hours, so the claim is the one that's in the folder once it's over.
  claim before dispatch.send(papers, _, _, _) {
    after review.approve returned _ { last dossier.load returned loaded and loaded == papers }
  }

  // A run can be killed at any time, so the clerk's edits are saved before it waits for anything.
  claim before review.approve(_, letter, _) {
    last message.draft_letter returned draft
      and (letter == draft or review.keep_letter(letter) returned _)
  }

  claim before review.KeptLetter.discard(_) { dispatch.send returned _ }

  // Whatever can be refused now is refused before the clerk spends time on the letter.
  papers = dossier.load(folder)
  ledger_folder = ledger_file.find_folder()
  dispatch.check_ready(papers, ledger_file.read(ledger_folder))
  office = post.Office.from_settings()

  draft = message.draft_letter(papers)
  letter = review.edit_letter(draft)
  kept = if letter == draft { none } else { review.keep_letter(letter) }
  number = {
    review.approve(papers, letter, kept)
    if dossier.load(folder) != papers {
      fail failure.refused("the voyage's folder changed during the review, so run send again")
    }

    dispatch.send(papers, letter, office, ledger_folder)
  } catch e {
    file = kept else fail e
    fail Failure { ..e, message: "{e.message}. {file.notice}" }
  }

  if kept is some(file) { file.discard() }
  print("Sent to {papers.sailed.terms.claims_email}, and recorded as attempt {number}.\n")
}

fn settle(number: Int, finding: Finding) fails Failure {
  claim if succeeds { ledger_file.Lock.save returned _ }

  // The only attempt that changes is the one that the clerk named, as the clerk found it.
  claim before ledger_file.Lock.save(_, saved) {
    last ledger_file.Lock.load returned was
      and saved.attempts.size == was.attempts.size
      and every index, attempt in saved.attempts {
        if index != number - 1 {
          attempt == was.attempts[index]
        } else if finding is :sent {
          attempt.outcome is :sent
        } else {
          attempt.outcome is :not_sent
        }
      }
  }

  lock = ledger_file.lock(ledger_file.find_folder())
  var book = lock.load()
  book.settle(number, if finding is :sent { :sent } else { :not_sent }, "settled by hand")
  lock.save(book)
}

fn start_ledger(folder: Path) fails Failure {
  ledger_file.check_unstarted(folder)
  ledger_file.lock(folder).start()
  print("Started an empty ledger in {folder.display()}.\n")
}

fn print(text: Str) fails Failure {
  io.with_stdout(add => add(text)) catch e { fail unusable("the output is incomplete: {e.text()}") }
}

fn main() -> u8 {
  options = cli.read<Options>("demurrage") catch e { return cli.report(e) }
  run(options.command) catch e {
    return io.report(e.kind.exit_code, "demurrage: {system.unquoted_line(e.message)}")
  }

  0
}
