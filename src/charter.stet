// The terms of the charter party that a claim rests on.
import json { Json }
import smtp
import time
import ./laytime
import ./money
import ./names { Name }
import ./time_bar

pub type Email = Text where smtp.Address.parse(it) is not none, "must be one e-mail address"

pub data Charter is Json {
  vessel: Name,
  voyage: Name,
  dated: time.Date,
  owner: Name,
  charterer: Name,
  claims_email: Email,
  laytime: laytime.Terms,
  demurrage_rate: money.Rate,
  time_bar: time_bar.Clause,
}

pub fn Charter.title(self) -> Text { "{@vessel}, voyage {@voyage}" }

pub fn Charter.claims_address(self) -> smtp.Address {
  smtp.Address.parse(@claims_email) else panic("an Email is an address")
}
