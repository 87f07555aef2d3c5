// These see only what a user's tests would.

import price_bands { DatedActionFeed, DatedDay, DatedPriceFile, LoadError, Price }
import sim
import tasks
import ../samples { january }
import ./helpers { failure_message, load_dated }

with price_bands

test "a dated day is loaded from the two paths that were named" {
  expect load_dated().day.outcomes.is_empty()
  expect DatedPriceFile.read_dated_closes.calls[0].args.path == "closes.csv"
  expect DatedActionFeed.read_dated_actions.calls[0].args.path == "actions.csv"
}

test "an instrument that last traded before its ex-dates is adjusted, from the fakes" {
  (split_day, dividend_day, lower, upper): (Int, Int, Price, Price) =
    each((5, 7, 41.40, 50.60), (7, 5, 43.20, 52.80), (5, 5, 43.20, 52.80))

  DatedPriceFile.set_close("THIN", january(4), 100)
  DatedPriceFile.set_close("THIN", january(5), none)
  DatedPriceFile.set_close("THIN", january(6), none)
  DatedActionFeed.add_split("THIN", january(split_day), new_shares: 2, old_shares: 1)
  DatedActionFeed.add_dividend("THIN", january(dividend_day), 4)
  band = load_dated().band("THIN")
  expect band.lower == lower and band.upper == upper
}

test "the fake price file replaces only the close of that symbol and date" {
  DatedPriceFile.set_close("ACME", january(6), 100)
  DatedPriceFile.set_close("BOLT", january(6), 70)
  DatedPriceFile.set_close("ACME", january(6), 80)
  DatedPriceFile.set_close("ACME", january(5), 90)
  expect load_dated().band("ACME").reference == 80 and load_dated().band("BOLT").reference == 70
}

test "the fake price file takes a market's history, one close at a time" {
  for age in 1..=60 {
    day = january(7).plus_days(-age) else panic("it's after year 0")
    for n in 0..5_000 { DatedPriceFile.set_close("S{n}", day, 50) }
  }

  DatedPriceFile.set_close("S7", january(6), 80)
  dated = load_dated()
  expect dated.day.outcomes.size == 5_000
  expect dated.band("S7").lower == 72 and dated.band("S7").upper == 88
  expect dated.band("S8").lower == 45 and dated.band("S8").upper == 55
}

test "the fake feed can bring about a repeated or an unknown action" {
  DatedPriceFile.set_close("ACME", january(6), 100)
  for _ in 0..2 { DatedActionFeed.add_dividend("ACME", january(7), 4) }
  expect load_dated().band("ACME") fails :repeated_action

  DatedActionFeed.add_unknown("ACME", january(7))
  expect load_dated().band("ACME") fails :unknown_action
}

// Another task may add to the feed during a load, and then the load has to be made again.
fn load_when_still() -> DatedDay {
  loop {
    return load_dated() catch LoadError { problem: :unreadable(helpers.files_changed), .. } {
      continue
    }
  }
}

test "tasks that fill the dated fakes and load from them at the same time lose no rows" {
  references = simulate(only: [], () => tasks.map(["ACME", "BOLT", "CALM"], symbol => {
    DatedPriceFile.set_close(symbol, january(6), 100)
    DatedActionFeed.add_dividend(symbol, january(7), 4)
    load_when_still().band(symbol).reference
  }))

  expect references == [96, 96, 96] and load_dated().origins.size == 3
}

test "there are no bands without the dated price file, and its reason is passed on" {
  (answer, message): (DatedPriceFile.read_dated_closes, Text) = each(
    (:failed(:missing), "closes.csv is missing"),
    (:failed(:invalid(7, "bad")), "closes.csv, line 7: bad"),
    (:timed_out, "reading closes.csv timed out"),
    (:canceled, "reading closes.csv was canceled"),
    (:malformed, "closes.csv can't be read: the call to its provider broke"),
  )

  DatedPriceFile.read_dated_closes.answer_next(answer)
  expect failure_message(() => load_dated().day) == message
}

test "there are no bands without the dated feed, and its reason is passed on" {
  (answer, message): (DatedActionFeed.read_dated_actions, Text) = each(
    (:failed(:missing), "actions.csv is missing"),
    (:failed(:invalid(7, "bad")), "actions.csv, line 7: bad"),
    (:timed_out, "reading actions.csv timed out"),
    (:canceled, "reading actions.csv was canceled"),
    (:malformed, "actions.csv can't be read: the call to its provider broke"),
  )

  DatedActionFeed.read_dated_actions.answer_next(answer)
  expect failure_message(() => load_dated().day) == message
}
