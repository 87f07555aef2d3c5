import random
import ./samples { sample_rules, split }

fn close(symbol: Str, price: Price?) -> Close { Close { symbol, price } }
fn action(symbol: Str, action: Action) -> CorporateAction { CorporateAction { symbol, action } }

test "each instrument is adjusted for its own actions" {
  day = Day.new(
    sample_rules(),
    [close("ACME", 100), close("BOLT", 100), close("CALM", 100)],
    [action("BOLT", split(2, 1)), action("ACME", :dividend(10)), action("BOLT", :dividend(4))],
  )

  expect day.outcomes.keys() == ["ACME", "BOLT", "CALM"]
  expect day.band("ACME").reference == 90
  expect day.band("BOLT").reference == 48
  expect day.band("CALM").reference == 100
}

test "a refused instrument doesn't affect the others" {
  day = Day.new(
    sample_rules(),
    [close("ACME", 1), close("BOLT", 1)],
    [action("ACME", :dividend(1))],
  )
  expect day.band("ACME") fails :no_value_left
  expect day.band("BOLT").reference == 1
}

test "an instrument with no close has no band" {
  day = Day.new(sample_rules(), [close("NEW", none)], [action("GONE", split(2, 1))])
  expect day.outcomes.keys() == ["NEW", "GONE"]
  expect day.band(each("NEW", "GONE", "UNKNOWN")) fails :no_close
}

test "a close may be listed twice, but only with the same price" {
  expect Day.new(sample_rules(), [close("ACME", 5), close("ACME", 5)], []).band("ACME").reference
    == 5

  other: Price? = each(some(Price(6)), none)
  day = Day.new(sample_rules(), [close("ACME", 5), close("ACME", other)], [])
  expect day.band("ACME") fails :conflicting_closes
}

test "an action that's listed twice is never applied twice" {
  repeated = action("ACME", each(split(2, 1), Action.dividend(1)))
  day = Day.new(
    sample_rules(),
    [close("ACME", 100)],
    [repeated, action("ACME", :dividend(2)), repeated],
  )
  expect day.band("ACME") fails :repeated_action
}

// With so few values, rows often share a symbol or repeat each other.
type Symbol = acme | bolt | calm
type Few = Int where 1 <= it <= 3
type Row = closed(Symbol, Few?) | divided(Symbol, Few, Few) | paid(Symbol, Few)

test "shuffling both files changes no outcome" (rows: List<Row>, seed: Int) {
  var closes = List<Close>(), actions = List<CorporateAction>()
  for row in rows {
    match row {
      :closed(symbol, price) => closes.push(close(symbol.name, price.map(n => Price(n * 2))))
      :divided(symbol, after, before) => actions.push(action(symbol.name, split(after, before)))
      :paid(symbol, amount) => actions.push(action(symbol.name, :dividend(Price(amount))))
    }
  }

  listed = Day.new(sample_rules(), closes, actions)
  var rng = random.new(seed)
  rng.shuffle(edit closes)
  rng.shuffle(edit actions)
  expect Day.new(sample_rules(), closes, actions).outcomes == listed.outcomes
}
