// Runs of changes, against a model that makes a fresh day with the new percentage as its only tier.

import price_bands {
  Action, Close, CorporateAction, DatedAction, DatedClose, DatedDay, Day, Outcome, Percent, Price,
  Rules, Tier, Tiers, Window,
}
import ../samples { january, sample_rules, split }

// Refused instruments come between the others, so that a mix-up of positions shows.
table Symbol | close: Price?  | action: Action? {
  blank      | none           | none
  plain      | 100            | none
  thirds     | 2.5            | split(3, 1)
  worthless  | 1              | :dividend(1)
  off_tick   | 10.005         | none
  paying     | 148.30         | :dividend(0.85)
  big        | 50_000_000_000 | none
  unreduced  | 600_000        | split(1 << 62, 1 << 62)
}

fn actions() -> List<CorporateAction> {
  Symbol.all.filter_map(symbol => CorporateAction {
    symbol: symbol.name,
    action: try symbol.action,
  }) + [CorporateAction { symbol: "stray", action: split(2, 1) }]
}

fn undated(rules: Rules) -> Day {
  Day.new(
    rules,
    Symbol.all.map(symbol => Close { symbol: symbol.name, price: symbol.close }),
    actions(),
  )
}

fn dated(rules: Rules) -> DatedDay {
  DatedDay.new(
    rules,
    Window.new(january(7), january(1)),
    Symbol.all.map(symbol => DatedClose {
      symbol: symbol.name,
      date: january(6),
      price: symbol.close,
    }),
    actions()
      .map(row => DatedAction { symbol: row.symbol, ex_date: january(7), action: row.action }),
  )
}

fn model_outcome(symbol: Symbol, percent: Percent) -> Outcome {
  as_loaded = undated(sample_rules()).outcomes[symbol.name]
  if as_loaded is :refused(_) { return as_loaded }
  rules = Rules { ..sample_rules(), tiers: Tiers.new([Tier { from: 0, percent }]) }
  undated(rules).outcomes[symbol.name]
}

type Usual = Percent where it <= 200
type Width = zero | usual(Usual) | anything(Percent)

table Width.percent(self) -> Percent {
  :zero              => 0
  :usual(percent)    => percent
  :anything(percent) => percent
}

test "after any changes, each instrument has what a tier of its last good percentage gives" (
  changes: List<(Symbol, Width)>,
) {
  var day = undated(sample_rules()), dated_day = dated(sample_rules())
  var expected = copy day.outcomes
  for (symbol, width) in changes {
    percent = width.percent()
    match model_outcome(symbol, percent) {
      :banded(band) => {
        day.set_percent(symbol.name, percent)
        dated_day.set_percent(symbol.name, percent)
        expected[symbol.name] = :banded(band)
      }
      :refused(refusal) => {
        expect day.set_percent(symbol.name, percent) fails same and same == refusal
        expect dated_day.set_percent(symbol.name, percent) fails other and other == refusal
      }
    }

    expect day.outcomes.entry_list() == expected.entry_list()
    expect dated_day.day.outcomes.entry_list() == expected.entry_list()
  }

  expect dated_day.origins == dated(sample_rules()).origins
}

test "a change has the same limit on its exact fraction as a tier" {
  var day = undated(sample_rules())
  day.set_percent("unreduced", 22)
  expect day.set_percent("unreduced", 23) fails :too_large
  expect model_outcome(:unreduced, 23) == :refused(:too_large)
}
