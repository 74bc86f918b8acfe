// Lets the clerk edit the cover letter, and have the last word on sending it.
import codec
import io
import printf
import unicode
import user
import ./dossier { Dossier }
import ./failure { Failure, unusable }

const max_answer_bytes = 1024

pub fn edit_letter(draft: Str) -> Text fails Failure {
  edited = user.any_editor(draft, io.temp_folder(), ".txt") catch e {
    fail unusable("the letter couldn't be edited: {e.unquoted()}")
  }

  match edited {
    :saved(letter) => if letter.is_blank() {
      fail called_off("the letter is empty")
    } else {
      letter
    }
    :no_editor => fail unusable("set VISUAL or EDITOR to the editor for reviewing the letter")
    :failed(_) => fail called_off("the editor failed or was aborted")
    :draft_left(path, _) => {
      fail called_off("the editor failed or was aborted. Your letter is in {path.display()}")
    }
  }
}

// Some editors return at once, before the clerk has read anything. So closing one isn't consent,
// and the clerk is shown the letter that would go. `kept` is none if it's still the draft.
pub fn approve(papers: Dossier, letter: Str, kept: KeptLetter?) fails Failure {
  claim if succeeds {
    states(letter, papers.sailed.amount_text()) and last ask returned true
  }

  sailed = papers.sailed
  if not states(letter, sailed.amount_text()) {
    fail failure.refused("the letter has to state the amount as {sailed.amount_text()}")
  }

  summary = unicode.format_table(
    [
      ["Claim", "{sailed.terms.title()}, {sailed.amount_text()}"],
      ["To", sailed.terms.claims_email],
      ["Documents", papers.documents.map(document => document.name).join(", ")],
      ["Deadline", "{sailed.deadline}"],
    ],
    [],
  )
  notice = kept?.notice
    else "The letter is unchanged. If your editor is still open, what you save there won't be sent."
  if not ask("{printable(letter)}\n{notice}\n{summary}Send this claim? [y/N] ") {
    fail called_off("the answer wasn't yes")
  }
}

fn printable(letter: Str) -> Text {
  letter.lines().map(line => "{printf.replace_control_chars(line.replace("\t", " "))}\n").join("")
}

expect printable("a\tb\r\n\u{1b}[2J") == "a b\n\u{fffd}[2J\n"

// With a digit after it, an amount is another amount.
fn states(letter: Str, amount: Str) -> Bool {
  claim if result { letter.contains(amount) }

  var rest = letter
  while rest.cut_text(amount) is (_, some(after)) {
    if after.get(0) is not some('0'..='9') { return true }
    rest = after[1..]
  }

  false
}

expect states(each("USD 1.50", "Pay USD 1.50.", "USD 1.505, or rather USD 1.50\n"), "USD 1.50")
expect not states(each("", "USD 1.5", "USD 11.50", "USD 1.505"), "USD 1.50")

// `notice` tells the clerk where the file is, or why it couldn't be saved.
pub type KeptLetter { path: Path, pub readonly notice: Text }

// Saves a letter that the clerk worked on, in case it doesn't go.
pub fn keep_letter(letter: Str) -> KeptLetter {
  claim never uses files except [io.save_private]
  claim io.save_private called
  claim before io.save_private(path, bytes) {
    last new_letter_path returned kept and path == kept and bytes == letter.bytes
  }

  path = new_letter_path()
  io.save_private(path, letter) catch e {
    return KeptLetter { path, notice: "Your letter couldn't be kept: {e.unquoted()}" }
  }

  KeptLetter { path, notice: "Your letter is in {path.display()}" }
}

fn new_letter_path() -> Path {
  "{io.temp_folder()}/demurrage-letter-{codec.hex(Random.bytes(8))}.txt"
}

pub fn KeptLetter.discard(self) {
  // A claim that has gone mustn't look as if it failed.
  io.remove(@path, durable: false) catch _ {}
}

fn ask(question: Str) -> Bool fails Failure {
  {
    io.write_stdout(question)
    answer = io.read_stdin_line(max_answer_bytes) else return false
    answer.trim().equals_no_case_ascii("y") or answer.trim().equals_no_case_ascii("yes")
  } catch e {
    fail unusable("the question couldn't be asked: {e.text()}")
  }
}

fn called_off(reason: Str) -> Failure {
  Failure { kind: :called_off, message: "nothing was sent: {reason}" }
}
