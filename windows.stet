// The two dates that a dated day is made for.

must not panic

import time { Date }

// Bands are for `trading_date`. A close is accepted from `earliest_date` up to the day before that.
pub type Window { pub readonly trading_date: Date, pub readonly earliest_date: Date }
  claim @earliest_date < @trading_date

pub data WindowError { trading_date: Date, earliest_date: Date }

WindowError is Shown {
  fn text(self) -> Text {
    "the earliest date, {@earliest_date}, isn't before the trading date, {@trading_date}"
  }
}

pub fn Window.new(trading_date: Date, earliest_date: Date) -> Window fails WindowError {
  claim succeeds == (earliest_date < trading_date)
  claim if succeeds {
    result.trading_date == trading_date and result.earliest_date == earliest_date
  }

  if earliest_date >= trading_date { fail WindowError { trading_date, earliest_date } }
  Window { trading_date, earliest_date }
}
