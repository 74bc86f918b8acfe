// The terms of the charter party that a claim rests on.
import json { Json }
import time
import ./laytime
import ./money
import ./names { Name }
import ./time_bar

pub data Charter is Json {
  vessel: Name,
  voyage: Name,
  dated: time.Date,
  owner: Name,
  charterer: Name,
  laytime: laytime.Terms,
  demurrage_rate: money.Rate,
  time_bar: time_bar.Clause,
}

pub fn Charter.title(self) -> Text { "{@vessel}, voyage {@voyage}" }
