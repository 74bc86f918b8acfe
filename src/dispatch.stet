// Sends a claim at most once, by recording each attempt before it's made.
import smtp
import time
import ./dossier { Dossier }
import ./failure { Failure }
import ./ledger { Attempt, Ledger }
import ./ledger_file { Lock }
import ./message
import ./post { Delivery, Office }
import ./time_bar

// Fails unless the claim could be sent now.
pub fn check_ready(papers: Dossier, book: Ledger) fails Failure {
  book.check_unclaimed(papers.sailed.terms.vessel, papers.sailed.terms.voyage)
  papers.check_time(Clock.now())
}

// Returns the number of the attempt, if the relay accepted the mail and the ledger says so.
pub fn send(papers: Dossier, letter: Str, office: Office, ledger_folder: Path) -> Int
    fails Failure {
  spec terms = papers.sailed.terms

  claim never uses network except [Office.deliver]
  claim Office.deliver.calls.size <= 1
  claim before Office.deliver(_, email, _) {
    message.has_required_documents(email, papers) and message.is_claim_for(email, papers, letter)
  }

  claim before Office.deliver(_, _, deadline) {
    deadline == papers.sailed.deadline
      and last Clock.now returned now
      and time_bar.is_in_time(now, deadline)
  }

  // There's one lock, on the ledger's folder, so it's held from the load to the last save.
  claim ledger_file.lock.calls.size <= 1
  claim before Lock.load(lock) { lock.folder == ledger_folder }
  claim before Lock.save(lock, _) { lock.folder == ledger_folder }

  // The ledger had no claim for the voyage, and has been saved with this attempt added to it.
  claim before Office.deliver(_, email, _) {
    last Lock.load returned was
      and not was.has_claimed(terms.vessel, terms.voyage)
      and any Lock.save(_, saved) returned _ {
        saved.attempts.starts_with(was.attempts)
          and saved.has_claimed(terms.vessel, terms.voyage)
          and saved.attempts.size == was.attempts.size + 1
          and is_record_of(saved.attempts[was.attempts.size], email, papers)
      }
  }

  // Each save has this attempt, and never says more of it than is known.
  claim before Lock.save(_, saved) {
    last Lock.load returned was
      and saved.attempts.starts_with(was.attempts)
      and saved.attempts.size == was.attempts.size + 1
      and last message.compose returned email
      and is_record_of(saved.attempts[was.attempts.size], email, papers)
      and match saved.attempts[was.attempts.size].outcome {
        :unconfirmed => Office.deliver never called
        :sent => Office.deliver returned :sent
        :not_sent => Office.deliver returned :too_late or Office.deliver returned :not_sent(_)
      }
  }

  // A relay can take minutes, so what's saved after it loses nothing that the ledger has by then.
  claim before Lock.save(_, saved) {
    after Office.deliver returned _ {
      last ledger_file.read returned found and saved.may_follow(found)
    }
  }

  // Nor is the clerk told that a mail was sent unless it was, or to try again if it may have been.
  claim if succeeds {
    Office.deliver returned :sent
      and last Lock.save(_, saved) returned _
      and result == saved.attempts.size
      and saved.attempts[result - 1].outcome is :sent
  }

  claim if Office.deliver returned :sent or Office.deliver returned :unknown(_) {
    succeeds or fails Failure { kind: :unconfirmed, .. }
  }

  message_id = office.new_message_id()
  email = message.compose(papers, office.sender, letter, message_id)

  // The lock is held until the outcome is saved, so nobody can settle an attempt that's under way.
  lock = ledger_file.lock(ledger_folder)
  var book = lock.load()
  now = Clock.now()
  papers.check_time(now)
  attempt = new_attempt(papers, email, message_id, now)
  number = book.record(attempt)
  lock.save(book) catch e {
    fail failure.unusable(
      "nothing was sent, since the attempt couldn't be recorded: {e.message}. "
        + "If the ledger lists it anyway, settle it as not-sent"
    )
  }

  match office.deliver(email, papers.sailed.deadline) {
    :sent => conclude(lock, book, number, :sent, "")
    :too_late => {
      conclude(lock, book, number, :not_sent, "the deadline passed")
      fail failure.refused("the deadline passed while the mail was going out, so it was withheld")
    }
    :not_sent(reason) => {
      conclude(lock, book, number, :not_sent, reason)
      fail Failure { kind: :not_sent, message: "the claim wasn't sent: {reason}" }
    }
    :unknown(reason) => fail Failure {
      kind: :unconfirmed,
      message: "the claim may have been sent: {reason}. {attempt.how_to_settle(number)}",
    }
  }

  number
}

spec fn is_record_of(attempt: Attempt, email: smtp.Mail, papers: Dossier) -> Bool {
  terms = papers.sailed.terms
  attempt.vessel == terms.vessel
    and attempt.voyage == terms.voyage
    and attempt.to == terms.claims_email
    and attempt.amount == papers.sailed.amount
    and attempt.currency == terms.demurrage_rate.currency
    and attempt.message_id == email.message_id
    and attempt.attachments == email.attachments.map(file => file.name)
}

fn new_attempt(papers: Dossier, email: smtp.Mail, message_id: Str, now: Moment) -> Attempt {
  terms = papers.sailed.terms
  Attempt {
    vessel: terms.vessel,
    voyage: terms.voyage,
    at: time.Timestamp.of(now),
    to: terms.claims_email,
    amount: papers.sailed.amount,
    currency: terms.demurrage_rate.currency,
    message_id,
    attachments: email.attachments.map(file => file.name),
    outcome: :unconfirmed,
  }
}

// Saves an outcome that's known. If that fails, the clerk is told how to record it.
fn conclude(lock: Lock, take book: Ledger, number: Int, outcome: ledger.Outcome, note: Str)
    fails Failure {
  {
    // The lock doesn't stop a person who edits the ledger, or who removes the lock's file.
    if ledger_file.read(lock.folder) != book {
      fail failure.unusable("it was changed meanwhile, so check that it still lists this attempt")
    }

    book.settle(number, outcome, note)
    lock.save(book)
  } catch e {
    fail Failure {
      kind: :unconfirmed,
      message: "the claim was {outcome.label}, but the ledger couldn't be told: {e.message}. "
        + "Run \"demurrage settle {number} {outcome.name.replace("_", "-")}\"",
    }
  }
}
