// The command line, and the exit codes.
import cli
import io
import system
import ./dossier
import ./failure { Failure, unusable }
import ./time_sheet
import ./voyage

// Works out demurrage claims from voyage folders.
data Options { command: Command }

type Command =
  | sheet(voyage: cli.File)  // print a voyage's time sheet
  | check(voyage: cli.File)  // say whether its claim could be sent now

Options is cli.Cli { command as "COMMAND" }

fn run(command: Command) fails Failure {
  match command {
    :sheet(folder) => print(time_sheet.write(voyage.load(folder.path())))
    :check(folder) => check_claim(folder.path())
  }
}

fn check_claim(folder: Path) fails Failure {
  papers = dossier.load(folder)
  papers.check_time(Clock.now())
  sailed = papers.sailed
  print("{sailed.terms.title()}: {sailed.amount_text()} can be claimed before {sailed.deadline}\n")
}

fn print(text: Str) fails Failure {
  io.write_stdout(text) catch e { fail unusable("the output is incomplete: {e.text()}") }
}

fn main() -> u8 {
  options = cli.read<Options>("demurrage") catch e { return cli.report(e) }
  run(options.command) catch e {
    return io.report(e.kind.exit_code, "demurrage: {system.unquoted_line(e.message)}")
  }

  0
}
