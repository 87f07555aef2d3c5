// Changes each of a million instruments in a dated day, and checks each band against plain
// arithmetic in cents. Changes that each copied or searched the day would take hours.

import price_bands { DatedAction, DatedClose, DatedDay, Percent, Split, Window }
import time { Date }
import ./markets { cents, flat_rules }

const instruments = 1_000_000
const yesterday = Date { year: 2027, month: 1, day: 6 }
const today = Date { year: 2027, month: 1, day: 7 }

// The changes take under a second, and the rest allows for a slow or busy machine.
const time_limit = 30s

fn make_day() -> DatedDay {
  closes = List.filled_by(instruments, n => DatedClose {
    symbol: "S{n}",
    date: yesterday,
    price: cents(1000 + n),
  })

  actions = List.filled_by(instruments, n => DatedAction {
    symbol: "S{n}",
    ex_date: today,
    action: :split(Split { new_shares: 3, old_shares: 1 }),
  })

  DatedDay.new(flat_rules(), Window.new(today, yesterday), closes, actions)
}

fn percent_for(n: Int) -> Int { 1 + n % 99 }

fn main() -> u8 {
  var dated = make_day()
  start = Clock.monotonic()
  for n in 0..instruments { dated.set_percent("S{n}", Percent(percent_for(n))) }

  elapsed = Clock.monotonic() - start
  Log.line("the changes took {elapsed}")
  if elapsed > time_limit { return 1 }

  for n in 0..instruments {
    band = dated.band("S{n}")
    lower = ((1000 + n) * (100 - percent_for(n))).ceil_div(300)
    upper = (1000 + n) * (100 + percent_for(n)) / 300
    if band.lower != cents(lower) or band.upper != cents(upper) {
      Log.line("S{n} has the wrong band: {band.lower} to {band.upper}")
      return 1
    }
  }

  0
}
