// Hands a mail to the relay, and says what's known of its fate.
import codec
import error
import settings
import smtp
import server/mail
import ./failure { Failure, unusable }
import ./stamp { Stamp }
import ./time_bar

pub type Office { relay: mail.Relay, pub readonly sender: smtp.Address }

// After `too_late` or `not_sent`, it's certain that nobody has the mail.
pub type Delivery = sent | too_late | not_sent(reason: Text) | unknown(reason: Text)

pub fn Office.from_settings() -> Office fails Failure {
  {
    sender = settings.parsed("DEMURRAGE_FROM", smtp.Address.parse, "an e-mail address")
      else fail settings.invalid("DEMURRAGE_FROM", "set it to the address that claims come from")

    // This also rules out SMTP=log, with which a claim would be recorded as sent but only printed.
    _ = settings.peer("SMTP") else fail settings.invalid("SMTP", "set it to the relay's HOST:PORT")
    Office { relay: open_relay(), sender }
  } catch e {
    fail unusable("{e}")
  }
}

// Only a relay on this machine that takes no login is used without TLS.
fn open_relay() -> mail.Relay fails error.Error {
  if settings.has("SMTP_LOGIN") { return mail.relay("SMTP").with_login_from_env("SMTP_LOGIN") }
  mail.relay_plain("SMTP") catch _ { mail.relay("SMTP") }
}

pub fn Office.new_message_id(self) -> Text {
  (_, domain) = @sender.as_str().cut_last('@')
  "{codec.hex(Random.bytes(16))}@{domain else panic("an address has a domain")}"
}

// A slow relay can take a mail past the deadline. So the clock is read once more before the line
// that completes the mail, without which the relay discards it.
pub fn Office.deliver(self, take email: smtp.Mail, deadline: Stamp) -> Delivery {
  claim never uses network except [mail.try_send_smtp_if]
  claim mail.try_send_smtp_if.calls.size <= 1
  claim before mail.try_send_smtp_if(m: handed_over) { identical(handed_over, old email) }
  claim before may_finish(checked) { checked == deadline }

  // A mail is called sent only if the relay accepted it. It's called unsent only if its final line
  // was never let go, or the failure is known to have had no effect.
  claim last mail.try_send_smtp_if returned verdict and match result {
    :sent => verdict is :done(_)
    :too_late | :not_sent(_) => may_finish never returned true or had_no_effect(verdict)
    :unknown(_) => verdict is not :done(_)
  }

  var was_in_time: Bool? = none
  verdict = mail.try_send_smtp_if(@relay, "", email, confirm: () => {
    claim if succeeds { last may_finish returned is_allowed and result == is_allowed }

    is_in_time = may_finish(deadline)
    was_in_time = is_in_time
    is_in_time
  })

  if was_in_time == false { return :too_late }
  match verdict {
    :done(_) => :sent
    :outcome_unknown(e) => :unknown(e.operator_message())
    :give_up(e, _) | :retry(e) | :busy(e) => {
      if was_in_time is none or e.had_no_effect() {
        :not_sent(e.operator_message())
      } else {
        :unknown(e.operator_message())
      }
    }
  }
}

fn may_finish(deadline: Stamp) -> Bool {
  claim last Clock.now returned now and result == time_bar.is_in_time(now, deadline)

  time_bar.is_in_time(Clock.now(), deadline)
}

spec fn had_no_effect(verdict: error.Verdict<Text>) -> Bool {
  match verdict {
    :give_up(e, _) | :retry(e) | :busy(e) => e.had_no_effect()
    :done(_) | :outcome_unknown(_) => false
  }
}
