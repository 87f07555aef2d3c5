// A user's tests can only be as right as the shipped fakes are.

import price_bands {
  ActionFeed, Close, CorporateAction, DatedActionFeed, DatedClose, DatedDay, DatedPriceFile,
  LoadError, Price, PriceFile, Shares,
}
import sim
import tasks
import ../samples { january, split }
import ./helpers { describe, load, load_dated }

with price_bands

// The rows in order of symbol, since nothing says where a replaced close is listed.
fn closes(path: Str = "closes.csv") -> List<Close> {
  :ok(rows) = PriceFile.read_closes(path) else panic("the fake always answers")
  rows.sorted_by(row => row.symbol[..])
}

fn actions(path: Str = "actions.csv") -> List<CorporateAction> {
  :ok(rows) = ActionFeed.read_actions(path) else panic("the fake always answers")
  rows
}

test "both fakes start empty" { expect closes() == [] and actions() == [] }

test "setting a close leaves the other symbols' closes alone" {
  PriceFile.set_close("ACME", 100)
  PriceFile.set_close("BOLT", 100)
  PriceFile.set_close("ACME", 80)
  expect closes() == [Close { symbol: "ACME", price: 80 }, Close { symbol: "BOLT", price: 100 }]
}

test "the fake price file keeps a symbol's latest close" {
  PriceFile.set_close("ACME", 100)
  PriceFile.set_close("ACME", 80)
  expect load().band("ACME").reference == 80
}

test "a close that's replaced goes to the end of a short list" {
  PriceFile.set_close("A", 100)
  PriceFile.set_close("B", 100)
  PriceFile.set_close("A", 80)
  expect load().outcomes.keys() == ["B", "A"]
}

test "a close that's replaced keeps its place in a long list" {
  for n in 0..1_500 { PriceFile.set_close("S{n}", 50) }
  PriceFile.set_close("S0", 80)
  outcomes = describe(load())
  expect outcomes.size == 1_500 and outcomes[0] == "S0: 72 to 88"
}

test "the fake feed keeps a repeated action, so that a test can bring about its refusal" {
  for _ in 0..2 {
    ActionFeed.add_split("ACME", new_shares: 3, old_shares: 2)
    ActionFeed.add_dividend("ACME", 4)
  }

  expect actions().map(row => row.action) == [split(3, 2), :dividend(4), split(3, 2), :dividend(4)]
}

// These are in sorted order, and only an exact comparison tells them all apart.
table Symbol | spelling: Str {
  acme       | "ACME"
  class_b    | "ACME.B"
  lower_case | "acme"
}

type Step = close(Symbol, Price) | divide(Symbol, Shares, Shares) | pay(Symbol, Price)

test "the fakes agree with a plain model, at any path" (steps: List<Step>, path: Text) {
  var latest = Map<Symbol, Price>(), feed = List<CorporateAction>()
  for step in steps {
    match step {
      :close(symbol, price) => {
        PriceFile.set_close(symbol.spelling, price)
        latest[symbol] = price
      }
      :divide(symbol, new_shares, old_shares) => {
        ActionFeed.add_split(symbol.spelling, new_shares, old_shares)
        feed.push(CorporateAction {
          symbol: symbol.spelling,
          action: split(new_shares, old_shares),
        })
      }
      :pay(symbol, amount) => {
        ActionFeed.add_dividend(symbol.spelling, amount)
        feed.push(CorporateAction { symbol: symbol.spelling, action: :dividend(amount) })
      }
    }

    expect actions(path) == feed
    expect closes(path) == Symbol.all.filter_map(symbol => Close {
      symbol: symbol.spelling,
      price: try latest.get(symbol),
    })
  }
}

test "tasks that fill and read the fakes at the same time lose no rows" {
  sees_own_rows = simulate(only: [], () => tasks.map(Symbol.all, symbol => {
    name = symbol.spelling
    PriceFile.set_close(name, 100)
    has_close = closes().any(row => row.symbol == name)
    ActionFeed.add_dividend(name, 4)
    has_close and actions().any(row => row.symbol == name)
  }))

  expect sees_own_rows == [true, true, true]
  expect closes().size == 3 and actions().size == 3
}

// The dated fakes.

test "the fake price file replaces only the close of that symbol and date" {
  DatedPriceFile.set_close("ACME", january(6), 100)
  DatedPriceFile.set_close("BOLT", january(6), 70)
  DatedPriceFile.set_close("ACME", january(6), 80)
  DatedPriceFile.set_close("ACME", january(5), 90)
  expect load_dated().band("ACME").reference == 80 and load_dated().band("BOLT").reference == 70
}

test "the fake feed can bring about a repeated or an unknown action" {
  DatedPriceFile.set_close("ACME", january(6), 100)
  for _ in 0..2 { DatedActionFeed.add_dividend("ACME", january(7), 4) }
  expect load_dated().band("ACME") fails :repeated_action

  DatedActionFeed.add_unknown("ACME", january(7))
  expect load_dated().band("ACME") fails :unknown_action
}

// Another task may add to the feed during a load, and then the load has to be made again.
fn load_when_still() -> DatedDay {
  loop {
    return load_dated() catch LoadError { problem: :unreadable(helpers.files_changed), .. } {
      continue
    }
  }
}

test "tasks that fill the dated fakes and load from them at the same time lose no rows" {
  references = simulate(only: [], () => tasks.map(["ACME", "BOLT", "CALM"], symbol => {
    DatedPriceFile.set_close(symbol, january(6), 100)
    DatedActionFeed.add_dividend(symbol, january(7), 4)
    load_when_still().band(symbol).reference
  }))

  expect references == [96, 96, 96] and load_dated().origins.size == 3
}

// The price files at a market's size.

const market = 200_000

test "the dated fake takes a market's closes, set, pushed or replaced, in a test's usual time" {
  for n in 0..market {
    DatedPriceFile.rows.push(DatedClose { symbol: "S{n}", date: january(5), price: 50 })
    DatedPriceFile.set_close("S{n}", january(6), 50)
  }

  for n in 0..market { DatedPriceFile.set_close("S{n}", january(5 + n % 2), 80) }
  expect DatedPriceFile.rows.size == 2 * market
  expect DatedPriceFile.rows.count(row => row.price == 80) == market
}

test "the undated fake takes a market's closes, set and replaced, in a test's usual time" {
  for price in [Price.units(1), 80] {
    for n in 0..market { PriceFile.set_close("S{n}", price) }
  }

  expect PriceFile.rows.size == market and PriceFile.rows.all(row => row.price == 80)
}

test "the fake price file takes a market's history, one close at a time" {
  for age in 1..=60 {
    day = january(7).plus_days(-age) else panic("it's after year 0")
    for n in 0..5_000 { DatedPriceFile.set_close("S{n}", day, 50) }
  }

  DatedPriceFile.set_close("S7", january(6), 80)
  dated = load_dated()
  expect dated.day.outcomes.size == 5_000
  expect dated.band("S7").lower == 72 and dated.band("S7").upper == 88
  expect dated.band("S8").lower == 45 and dated.band("S8").upper == 55
}

// Rows that a test has edited itself.

type Letter = a | b
type DayOfJanuary = Int where 5 <= it <= 6
data Listing { symbol: Letter, day: DayOfJanuary, price: Price? }

fn Listing.row(self) -> DatedClose {
  DatedClose { symbol: @symbol.name, date: january(@day), price: @price }
}

// Every step but `set` edits `rows` itself.
type Edit =
  | set(Listing)
  | push(Listing)
  | insert_first(Listing)
  | replace_last(Listing)
  | remove(Letter)
  | reverse

type Edits = List<Edit> where it.size <= 24

fn in_order(rows: [DatedClose]) -> List<DatedClose> {
  rows.sorted_by(row => (row.symbol[..], row.date, row.price?.units else -1))
}

// The edit that README.md warns of in a long list: the last row stayed, and those above it didn't.
fn is_hidden_edit(before: [DatedClose], after: [DatedClose]) -> Bool {
  last = before.last() else return false
  in_its_place = after.get(before.size - 1) else return false
  in_its_place.symbol == last.symbol
    and in_its_place.date == last.date
    and after[..before.size] != before
}

test "setting a close replaces just those of its symbol and date, however they got there" (
  steps: Edits,
  is_long: Bool,
) {
  others = if is_long { 1_500 } else { 0 }
  DatedPriceFile.rows =
    List.filled_by(others, n => DatedClose { symbol: "S{n}", date: january(6), price: 1 })
  var seen = List<DatedClose>()
  for step in steps {
    match step {
      :set(listing) => {
        if is_long and is_hidden_edit(seen, DatedPriceFile.rows) { return }
        close = listing.row()
        kept =
          DatedPriceFile.rows.filter(row => row.symbol != close.symbol or row.date != close.date)
        DatedPriceFile.set_close(close.symbol, close.date, close.price)
        expect in_order(DatedPriceFile.rows) == in_order(kept + [close])
        seen = DatedPriceFile.rows
      }
      :push(listing) => DatedPriceFile.rows.push(listing.row())
      :insert_first(listing) => DatedPriceFile.rows.insert(0, listing.row())
      :replace_last(listing) => {
        _ = DatedPriceFile.rows.pop()
        DatedPriceFile.rows.push(listing.row())
      }
      :remove(symbol) => DatedPriceFile.rows.retain(row => row.symbol != symbol.name)
      :reverse => DatedPriceFile.rows.reverse()
    }
  }
}

test "setting a close finds a row whose symbol was edited in place" {
  DatedPriceFile.set_close("OLD", january(6), 100)
  DatedPriceFile.set_close("BOLT", january(6), 70)
  DatedPriceFile.rows[0].symbol = "NEW"
  DatedPriceFile.set_close("NEW", january(6), 80)
  expect DatedPriceFile.rows.map(row => row.symbol) == ["BOLT", "NEW"]
}
