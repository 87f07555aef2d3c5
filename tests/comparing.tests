// What `==` says of days and bands, through the names that a user imports.

import price_bands { Close, CorporateAction, DatedClose, DatedDay, Day, Price, Rules, Window }
import ../samples { january, rules_of, split }

fn rules(tick: Price) -> Rules { rules_of([(0, tick)], [(0, 10)]) }

fn day_at(price: Price) -> Day { Day.new(rules(0.01), [Close { symbol: "ACME", price }], []) }

fn dated_at(tick: Price, close_day: Int) -> DatedDay {
  closes = [DatedClose { symbol: "ACME", date: january(close_day), price: 50 }]
  DatedDay.new(rules(tick), Window.new(january(7), january(1)), closes, [])
}

test "days with the same outcomes are equal, whatever they were made from" {
  halved = Day.new(
    rules(0.05),
    [Close { symbol: "ACME", price: 100 }],
    [CorporateAction { symbol: "ACME", action: split(2, 1) }],
  )

  expect halved == day_at(50) and halved != day_at(51)
  expect Set.of([halved.band("ACME"), day_at(50).band("ACME")]).size == 1
}

test "dated days are equal if their outcomes and their origins are" {
  expect dated_at(0.01, 6) == dated_at(0.05, 6)
  expect dated_at(0.01, 6) != dated_at(0.01, 5)
  expect dated_at(0.01, 5).day == day_at(50)
}
