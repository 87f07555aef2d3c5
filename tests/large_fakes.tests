// The fake price files, at a market's size and with rows that a test has edited itself.

import price_bands { Close, DatedClose, DatedPriceFile, Price, PriceFile }
import ../samples { january }

with price_bands

const market = 200_000

test "the dated fake takes a market's closes, set, pushed or replaced, in a test's usual time" {
  for n in 0..market {
    DatedPriceFile.rows.push(DatedClose { symbol: "S{n}", date: january(5), price: 50 })
    DatedPriceFile.set_close("S{n}", january(6), 50)
  }

  for n in 0..market { DatedPriceFile.set_close("S{n}", january(5 + n % 2), 80) }
  expect DatedPriceFile.rows.size == 2 * market
  expect DatedPriceFile.rows.count(row => row.price == 80) == market
}

test "the undated fake takes a market's closes, set and replaced, in a test's usual time" {
  for price in [Price.units(1), 80] {
    for n in 0..market { PriceFile.set_close("S{n}", price) }
  }

  expect PriceFile.rows.size == market and PriceFile.rows.all(row => row.price == 80)
}

type Symbol = a | b
type DayOfJanuary = Int where 5 <= it <= 6
data Listing { symbol: Symbol, day: DayOfJanuary, price: Price? }

fn Listing.row(self) -> DatedClose {
  DatedClose { symbol: @symbol.name, date: january(@day), price: @price }
}

// Every step but `set` edits `rows` itself.
type Step =
  | set(Listing)
  | push(Listing)
  | insert_first(Listing)
  | replace_last(Listing)
  | remove(Symbol)
  | reverse

type Steps = List<Step> where it.size <= 24

fn in_order(rows: [DatedClose]) -> List<DatedClose> {
  rows.sorted_by(row => (row.symbol[..], row.date, row.price?.units else -1))
}

// The edit that README.md warns of in a long list: the last row stayed, and those above it didn't.
fn is_hidden_edit(before: [DatedClose], after: [DatedClose]) -> Bool {
  last = before.last() else return false
  in_its_place = after.get(before.size - 1) else return false
  in_its_place.symbol == last.symbol
    and in_its_place.date == last.date
    and after[..before.size] != before
}

test "setting a close replaces just those of its symbol and date, however they got there" (
  steps: Steps,
  is_long: Bool,
) {
  others = if is_long { 1_500 } else { 0 }
  DatedPriceFile.rows =
    List.filled_by(others, n => DatedClose { symbol: "S{n}", date: january(6), price: 1 })
  var seen = List<DatedClose>()
  for step in steps {
    match step {
      :set(listing) => {
        if is_long and is_hidden_edit(seen, DatedPriceFile.rows) { return }
        close = listing.row()
        kept =
          DatedPriceFile.rows.filter(row => row.symbol != close.symbol or row.date != close.date)
        DatedPriceFile.set_close(close.symbol, close.date, close.price)
        expect in_order(DatedPriceFile.rows) == in_order(kept + [close])
        seen = DatedPriceFile.rows
      }
      :push(listing) => DatedPriceFile.rows.push(listing.row())
      :insert_first(listing) => DatedPriceFile.rows.insert(0, listing.row())
      :replace_last(listing) => {
        _ = DatedPriceFile.rows.pop()
        DatedPriceFile.rows.push(listing.row())
      }
      :remove(symbol) => DatedPriceFile.rows.retain(row => row.symbol != symbol.name)
      :reverse => DatedPriceFile.rows.reverse()
    }
  }
}

test "setting a close finds a row whose symbol was edited in place" {
  DatedPriceFile.set_close("OLD", january(6), 100)
  DatedPriceFile.set_close("BOLT", january(6), 70)
  DatedPriceFile.rows[0].symbol = "NEW"
  DatedPriceFile.set_close("NEW", january(6), 80)
  expect DatedPriceFile.rows.map(row => row.symbol) == ["BOLT", "NEW"]
}
