// Picks the close that an instrument's band starts from, out of its closes on many dates.

must not panic

import time { Date }
import ./prices { Price }
import ./refusals { Refusal }

// `price` is none if the instrument didn't trade on that date.
pub data DatedClose { symbol: Text, date: Date, price: Price? }

pub data LastClose { date: Date, price: Price }

// `rows` are one instrument's closes from before the trading date.
pub fn last_close(rows: [DatedClose], earliest_date: Date) -> LastClose fails Refusal {
  claim if succeeds { is_last_close(result, rows) and result.date >= earliest_date }

  // Each refusal is given just when it applies, and the first that applies wins.
  claim succeeds or fails :no_close or fails :conflicting_closes or fails :stale_close
  claim (fails :no_close) == every row in rows { row.price is none }
  claim (fails :conflicting_closes) == is_disputed(rows)
  claim (fails :stale_close)
    == (not is_disputed(rows)
      and any row in rows { is_latest_price(row, rows) and row.date < earliest_date })

  var latest: LastClose? = none
  for at, row in rows {
    invariant (latest is none) == every seen in rows[..at] { seen.price is none }
    invariant if latest is some(best) {
      (any seen in rows[..at] { seen.date == best.date and seen.price == best.price })
        and every seen in rows[..at] { seen.price is none or seen.date <= best.date }
    }

    price = row.price else continue
    if latest is some(best) and best.date >= row.date { continue }
    latest = LastClose { date: row.date, price }
  }

  close = latest else fail :no_close
  if rows.any(row => row.date == close.date and row.price != close.price) {
    fail :conflicting_closes
  }

  if close.date < earliest_date { fail :stale_close }
  close
}

// It's listed, every row of its date agrees with it, and every later row is blank.
pub spec fn is_last_close(close: LastClose, rows: [DatedClose]) -> Bool {
  (any row in rows { row.date == close.date })
    and (every row in rows {
      if row.date == close.date { row.price == close.price }
    })
    and every row in rows { row.date <= close.date or row.price is none }
}

spec fn is_latest_price(row: DatedClose, rows: [DatedClose]) -> Bool {
  row.price is not none and every other in rows { other.date <= row.date or other.price is none }
}

spec fn is_disputed(rows: [DatedClose]) -> Bool {
  any row in rows {
    is_latest_price(row, rows)
      and any other in rows { other.date == row.date and other.price != row.price }
  }
}
