// Loads a million dated closes from real files, in three shapes, and checks each outcome.

import price_bands { DatedActionFeed, DatedDay, DatedPriceFile, Window }
import time { Date }
import ./markets { flat_rules, load_from_files }

const rows = 1_000_000
const trading_date = Date { year: 3000, month: 1, day: 7 }

// Each load takes a few seconds at most, and the rest allows for a slow or busy machine.
const time_limit = 30s

data Wrong { what: Text }

fn days_ago(count: Int) -> Date {
  trading_date.plus_days(-count) else panic("it's after year 0")
}

fn load(closes: Str, actions: Str) -> DatedDay {
  window = Window.new(trading_date, earliest_date: days_ago(rows))
  (dated, elapsed) = load_from_files(
    "tmp/dated_market",
    "symbol,date,close\n{closes}",
    "symbol,ex_date,action,new_shares,old_shares,amount\n{actions}",
    folder => with DatedPriceFile, DatedActionFeed = folder {
      price_bands.load_dated(flat_rules(), window, "closes.csv", "actions.csv")
    },
  )

  Log.line("a load took {elapsed}")
  if elapsed > time_limit { fail Wrong { what: "the time" } }
  dated
}

// Each instrument has 50 dates, and a split that's past, one that's due and one that's announced.
fn months_of_closes() {
  instruments = rows / 50
  var closes = "", actions = ""
  for age in 1..=50 {
    for n in 0..instruments { closes.add("S{n},{days_ago(age)},{100 * age}\n") }
  }

  for n in 0..instruments {
    for age in [1, 0, -1] { actions.add("S{n},{days_ago(age)},split,2,1,\n") }
  }

  dated = load(closes, actions)
  for n in 0..instruments {
    if dated.band("S{n}").reference != 50 { fail Wrong { what: "S{n}" } }
  }
}

// Each of a million instruments has a stray action that looks like it, and half of those are due.
fn many_instruments() {
  var closes = "", actions = ""
  for n in 0..rows {
    closes.add("S.{n},{days_ago(1)},100\n")
    actions.add("s-{n},{days_ago(n % 2)},split,2,1,\n")
  }

  dated = load(closes, actions)
  for n in 0..rows {
    is_right = match dated.day.outcomes["S.{n}"] {
      :banded(band) => n % 2 == 1 and band.reference == 100
      :refused(refusal) => n % 2 == 0 and refusal is :unmatched_action
    }

    if not is_right { fail Wrong { what: "S.{n}" } }
  }
}

// One instrument hasn't traded on a million dates, and each has a dividend. The newest come first.
fn one_long_history() {
  var closes = "", actions = ""
  for age in 0..rows {
    closes.add("S,{days_ago(age)},\n")
    actions.add("S,{days_ago(age)},dividend,,,0.0001\n")
  }

  dated = load("{closes}S,{days_ago(rows)},150\n", actions)
  if dated.band("S").reference != 50 or dated.origins["S"].actions.size != rows {
    fail Wrong { what: "S" }
  }
}

fn main() {
  months_of_closes()
  many_instruments()
  one_long_history()
}
