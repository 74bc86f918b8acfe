// Runs generated commands and mishaps, and compares the ledger with a slow model's.
import server/scenarios {
  checkpoint, power_loss, read_file, remove_file, run_command, set_peer, write_file,
}
import ../ledger { Outcome }
import ../main { add_voyage, attempts, change_file, deadline, in_office, instant, send, set_clock }

table Trip | folder: Str | voyage: Str {
  first    | "v"         | "12/26"
  again    | "copy"      | "12/26"
  second   | "next"      | "13/26"
}

table Relay | exit_code: Int | outcome: Outcome {
  accepts   | 0              | :sent
  is_down   | 3              | :not_sent
  refuses   | 3              | :not_sent
  is_silent | 4              | :unconfirmed
}

type AttemptNumber = Int where 1 <= it <= 3

type Action =
  | send(Trip, Relay)
  | settle(AttemptNumber, was_sent: Bool)
  | lose_or_find_log(Trip)
  | lose_or_find_ledger
  | start_ledger
  | reach_deadline
  | lose_power

type Actions = List<Action> where it.size <= 10

test "the commands agree with a plain list of attempts" (actions: Actions) with scenarios {
  set_time_limit(120s)
  in_office(() => {
    add_voyage("copy")
    change_file("copy/charter.json", "MT Nordic Star", "M/T NORDIC STAR")
    add_voyage("next", "13/26")

    var model = List<(Text, Outcome)>(), incomplete = List<Trip>(), is_late = false
    var lost_ledger: Text? = none
    for action in actions {
      match action {
        :send(trip, relay) => {
          set_peer(
            "smtp",
            response: match relay {
              :accepts => :ok
              :is_down => :down
              :refuses => :status(550)
              :is_silent => :slow(20m)
            },
            optional: true,
          )

          heard = checkpoint()
          exit_code = send(trip.folder).exit_code
          is_claimed =
            model.any(((voyage, outcome)) => voyage == trip.voyage and outcome != :not_sent)
          if lost_ledger is not none and not incomplete.has(trip) {
            expect exit_code == 2 and heard.outgoing_calls("MAIL") == []
          } else if is_late or is_claimed or incomplete.has(trip) {
            expect exit_code == 1 and heard.outgoing_calls("MAIL") == []
          } else {
            expect exit_code == relay.exit_code
            expect heard.outgoing_calls("MAIL").size
              == if relay.outcome is :not_sent { 0 } else { 1 }
            model.push((trip.voyage, relay.outcome))
          }
        }
        :settle(number, was_sent) => {
          ran = run_command("settle {number} {if was_sent { "sent" } else { "not-sent" }}")
          is_open = number <= model.size and model[number - 1].1 is :unconfirmed
          expect ran.exit_code == if lost_ledger is not none { 2 } else if is_open { 0 } else { 1 }
          if ran.exit_code == 0 {
            model[number - 1].1 = if was_sent { :sent } else { :not_sent }
          }
        }
        :lose_or_find_log(trip) => {
          was_lost = incomplete.has(trip)
          write_file(
            "{trip.folder}/documents/pumping-log.txt",
            if was_lost { "signed" } else { "" },
          )
          if was_lost { incomplete.retain(other => other != trip) } else { incomplete.push(trip) }
        }
        :lose_or_find_ledger => if lost_ledger.take() is some(saved) {
          write_file("books/ledger.json", saved)
        } else {
          lost_ledger = read_file("books/ledger.json")
          remove_file("books/ledger.json")
        }
        :start_ledger => {
          was_lost = lost_ledger.take() is not none
          expect run_command("start-ledger books").exit_code == if was_lost { 0 } else { 1 }
          if was_lost { model.clear() }
        }
        :reach_deadline => {
          set_clock(instant(deadline))
          is_late = true
        }
        :lose_power => power_loss()
      }

      if lost_ledger is none {
        expect attempts().map(attempt => (Text(attempt.voyage), attempt.outcome)) == model
      } else {
        expect read_file("books/ledger.json") is none
      }
    }
  })
}
