// Changing one instrument's percentage, under README.md's rules, as a user's tests would.

import price_bands {
  ActionFeed, AppliedAction, DatedActionFeed, DatedPriceFile, Day, LastClose, Percent, Price,
  PriceFile,
}
import ../samples { date, january, split }
import ./helpers { load, load_dated }

with price_bands

fn edges(day: Day, symbol: Str) -> (Price, Price) {
  band = day.band(symbol)
  (band.lower, band.upper)
}

// An order check that was written for an undated day.
fn is_held(day: Day, symbol: Str, price: Price) -> Bool {
  band = day.band(symbol) catch _ { return true }
  not band.contains(price)
}

fn load_acme() -> Day {
  PriceFile.set_close("ACME", 148.30)
  PriceFile.set_close("OTH", 100)
  ActionFeed.add_split("ACME", new_shares: 3, old_shares: 2)
  ActionFeed.add_dividend("ACME", 0.85)
  load()
}

test "widening one band lets its order go ahead, and leaves the rest of its tier alone" {
  var day = load_acme()
  expect edges(day, "ACME") == (88.47, 108.10) and is_held(day, "ACME", 115)

  day.set_percent("ACME", 20)
  expect edges(day, "ACME") == (78.64, 117.95) and not is_held(day, "ACME", 115)
  expect day.band("ACME").percent == 20 and day.band("ACME").reference == 98.30
  expect day.outcomes.keys() == ["ACME", "OTH"]
  expect edges(day, "OTH") == (90, 110)
  expect PriceFile.read_closes.calls.size == 1 and ActionFeed.read_actions.calls.size == 2
}

test "each instrument has its own last change, and a new day starts from the tiers" {
  var day = load_acme()
  day.set_percent("ACME", 20)
  day.set_percent("ACME", 5)
  expect edges(day, "ACME") == (93.39, 103.20)

  day.set_percent("OTH", 12.5)
  expect edges(day, "OTH") == (87.50, 112.50) and edges(day, "ACME") == (93.39, 103.20)
  expect edges(load(), "ACME") == (88.47, 108.10)
}

test "a copy of the day from before a change keeps the old band" {
  var day = load_acme()
  before = day
  day.set_percent("ACME", 20)
  expect edges(before, "ACME") == (88.47, 108.10) and day != before

  day.set_percent("ACME", 10)
  expect day == before
}

test "a change in a dated day keeps the close and the actions" {
  DatedPriceFile.set_close("THIN", january(4), 100)
  DatedActionFeed.add_split("THIN", january(5), new_shares: 2, old_shares: 1)
  DatedActionFeed.add_dividend("THIN", january(7), 4)
  var dated = load_dated()
  dated.set_percent("THIN", 15)

  expect dated.band("THIN").percent == 15 and edges(dated.day, "THIN") == (39.10, 52.90)
  expect not is_held(dated.day, "THIN", each(39.10, 52.90))
  expect is_held(dated.day, "THIN", 39.09) and is_held(dated.day, "THIN", 52.91)
  expect dated.origins["THIN"].close == LastClose { date: january(4), price: 100 }
  expect dated.origins["THIN"].actions == [
    AppliedAction { ex_date: january(5), action: split(2, 1) },
    AppliedAction { ex_date: january(7), action: :dividend(4) },
  ]
}

test "the percentage can be any that a tier can have" {
  PriceFile.set_close("LOW", 2)
  var day = load()
  expect edges(day, "LOW") == (1.60, 2.40)
  day.set_percent("LOW", 150)
  expect edges(day, "LOW") == (0.01, 5)
  day.set_percent("LOW", 0)
  expect edges(day, "LOW") == (2, 2)
}

test "a change that leaves no tick fails, and the change before it stands" {
  PriceFile.set_close("ODD", 10.005)
  var day = load()
  day.set_percent("ODD", 20)
  expect edges(day, "ODD") == (8.01, 12)
  expect day.set_percent("ODD", 0.01) fails :no_tick_in_band
  expect edges(day, "ODD") == (8.01, 12) and day.band("ODD").percent == 20
}

test "a change that's too large fails, and the band stands" {
  PriceFile.set_close("BIG", 50_000_000_000)
  var day = load()
  expect day.set_percent("BIG", each(100, Percent.units(Int.max_value()))) fails :too_large
  expect edges(day, "BIG") == (45_000_000_000, 55_000_000_000)
}

test "a change for an instrument with no band fails with its refusal" {
  PriceFile.set_close("REP", 50)
  for _ in 0..2 { ActionFeed.add_dividend("REP", 1) }
  var day = load()
  expect day.set_percent("REP", 20) fails :repeated_action
  expect day.band("REP") fails :repeated_action
  expect day.set_percent(each("NONE", "rep"), 20) fails :no_close
  expect day.outcomes.keys() == ["REP"]
}

test "a change for a stale instrument fails, and gives it no origin" {
  DatedPriceFile.set_close("OLD", date("2026-12-28"), 50)
  var dated = load_dated()
  expect dated.set_percent("OLD", 20) fails :stale_close
  expect dated.set_percent("NONE", 20) fails :no_close
  expect dated == load_dated()
}

test "a change doesn't rescue an instrument that was refused at its tier's percentage" {
  PriceFile.set_close("TINY", 0.005)
  PriceFile.set_close("HUGE", 90_000_000_000)
  var day = load()
  expect day.set_percent("TINY", 200) fails :no_tick_in_band
  expect day.set_percent("HUGE", 1) fails :too_large
  expect day == load()
}

test "the new edges come from the exact reference, and not the one that's shown" {
  // 50% either side of 10 / 3 is 1.666… to exactly 5, which 3.33333333 would fall short of.
  PriceFile.set_close("ACME", 10)
  ActionFeed.add_split("ACME", new_shares: 3, old_shares: 1)
  var day = load()
  day.set_percent("ACME", 50)
  expect edges(day, "ACME") == (1.67, 5) and day.band("ACME").reference == 3.33333333

  DatedPriceFile.set_close("ACME", january(6), 10)
  DatedActionFeed.add_split("ACME", january(7), new_shares: 3, old_shares: 1)
  var dated = load_dated(), plain = copy dated.day
  dated.set_percent("ACME", 50)
  plain.set_percent("ACME", 50)
  expect dated.day == day and plain == day
}
