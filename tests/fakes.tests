// A user's tests can only be as right as the shipped fakes are.

import price_bands { ActionFeed, Close, CorporateAction, Price, PriceFile, Shares }
import sim
import tasks
import ../samples { split }

with price_bands

// The rows in order of symbol, since nothing says where a replaced close is listed.
fn closes(path: Str = "closes.csv") -> List<Close> {
  :ok(rows) = PriceFile.read_closes(path) else panic("the fake always answers")
  rows.sorted_by(row => row.symbol[..])
}

fn actions(path: Str = "actions.csv") -> List<CorporateAction> {
  :ok(rows) = ActionFeed.read_actions(path) else panic("the fake always answers")
  rows
}

test "both fakes start empty" { expect closes() == [] and actions() == [] }

test "setting a close leaves the other symbols' closes alone" {
  PriceFile.set_close("ACME", 100)
  PriceFile.set_close("BOLT", 100)
  PriceFile.set_close("ACME", 80)
  expect closes() == [Close { symbol: "ACME", price: 80 }, Close { symbol: "BOLT", price: 100 }]
}

test "the fake feed keeps a repeated action, so that a test can bring about its refusal" {
  for _ in 0..2 {
    ActionFeed.add_split("ACME", new_shares: 3, old_shares: 2)
    ActionFeed.add_dividend("ACME", 4)
  }

  expect actions().map(row => row.action) == [split(3, 2), :dividend(4), split(3, 2), :dividend(4)]
}

// These are in sorted order, and only an exact comparison tells them all apart.
table Symbol | spelling: Str {
  acme       | "ACME"
  class_b    | "ACME.B"
  lower_case | "acme"
}

type Step = close(Symbol, Price) | divide(Symbol, Shares, Shares) | pay(Symbol, Price)

test "the fakes agree with a plain model, at any path" (steps: List<Step>, path: Text) {
  var latest = Map<Symbol, Price>(), feed = List<CorporateAction>()
  for step in steps {
    match step {
      :close(symbol, price) => {
        PriceFile.set_close(symbol.spelling, price)
        latest[symbol] = price
      }
      :divide(symbol, new_shares, old_shares) => {
        ActionFeed.add_split(symbol.spelling, new_shares, old_shares)
        feed.push(CorporateAction {
          symbol: symbol.spelling,
          action: split(new_shares, old_shares),
        })
      }
      :pay(symbol, amount) => {
        ActionFeed.add_dividend(symbol.spelling, amount)
        feed.push(CorporateAction { symbol: symbol.spelling, action: :dividend(amount) })
      }
    }

    expect actions(path) == feed
    expect closes(path) == Symbol.all.filter_map(symbol => Close {
      symbol: symbol.spelling,
      price: try latest.get(symbol),
    })
  }
}

test "tasks that fill and read the fakes at the same time lose no rows" {
  sees_own_rows = simulate(only: [], () => tasks.map(Symbol.all, symbol => {
    name = symbol.spelling
    PriceFile.set_close(name, 100)
    has_close = closes().any(row => row.symbol == name)
    ActionFeed.add_dividend(name, 4)
    has_close and actions().any(row => row.symbol == name)
  }))

  expect sees_own_rows == [true, true, true]
  expect closes().size == 3 and actions().size == 3
}
