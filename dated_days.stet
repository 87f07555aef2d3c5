// A whole market's bands for a trading date, from closes and actions of many dates.

must not panic

import ./bands { Band, Rules }
import ./by_symbol
import ./days { Day, Outcome, ExactOutcome }
import ./due_actions { DatedAction }
import ./last_closes { DatedClose }
import ./prices { Percent }
import ./refusals { Refusal }
import ./strays { latest_stray }
import ./dated_outcomes { Origin, DatedOutcome, dated_outcome }
import ./windows { Window }

// The outcomes are in a plain `Day`, so that an order check that takes one needs no change.
// `origins` has each symbol that has a band.
pub type DatedDay { pub readonly day: Day, pub readonly origins: Map<Text, Origin> }

pub fn DatedDay.new(
  rules: Rules,
  window: Window,
  closes: [DatedClose],
  actions: [DatedAction],
) -> DatedDay {
  // The rows that are left out have no part in the day.
  claim identical(
    result,
    from_kept_rows(rules, window, kept_closes(window, closes), kept_actions(window, actions)),
  )

  from_kept_rows(
    rules,
    window,
    closes.filter(row => row.date < window.trading_date),
    actions.filter(row => window.earliest_date < row.ex_date <= window.trading_date),
  )
}

// Fails with `no_close` for a symbol that isn't among the outcomes.
pub fn DatedDay.band(self, symbol: Str) -> Band fails Refusal {
  claim if succeeds { @day.band(symbol) returns same and same == result }
  claim if fails refusal { @day.band(symbol) fails same and same == refusal }

  @day.band(symbol)
}

// Like `Day.set_percent`. The instrument keeps its origin.
pub fn DatedDay.set_percent(edit self, symbol: Str, percent: Percent) fails Refusal {
  claim if fails { identical(self, old self) }
  claim identical(@origins, old @origins)

  // Every other instrument is as it was, and each keeps its place.
  claim @day.outcomes.keys() == (old @day).outcomes.keys() and @day.ticks == (old @day).ticks
  claim every other: Text {
    other == symbol
      or (@day.outcomes.get(other) == (old @day).outcomes.get(other)
        and @day.exact_outcome(other) == (old @day).exact_outcome(other))
  }

  claim @day.is_changed_from(
    old @day,
    symbol,
    percent,
    if fails refusal { some(refusal) } else { none },
  )

  @day.set_percent(symbol, percent)
}

pub fn from_kept_rows(
  rules: Rules,
  window: Window,
  closes: [DatedClose],
  actions: [DatedAction],
) -> DatedDay {
  spec inputs = Inputs { rules, window, closes, actions }

  // Each symbol is decided by all of its own rows, and by the stray actions that look like it.
  claim every symbol, found in result.day.outcomes {
    inputs.decides(symbol, found, result.day.exact_outcome(symbol), result.origins.get(symbol))
  }

  claim result.day.ticks == rules.ticks
  claim every symbol, _ in result.origins { result.day.outcomes.has(symbol) }
  claim every row in closes { result.day.outcomes.has(row.symbol) }
  claim every row in actions { result.day.outcomes.has(row.symbol) }
  claim every symbol, _ in result.day.outcomes {
    closes.any(row => row.symbol == symbol) or actions.any(row => row.symbol == symbol)
  }

  grouped = by_symbol.group(closes, actions)
  var day = Day.empty(rules.ticks), origins = Map<Text, Origin>()
  for symbol, own_closes in grouped.closes {
    invariant every done, found in day.outcomes {
      inputs.decides(done, found, day.exact_outcome(done), origins.get(done))
    }

    invariant every done, _ in origins { day.outcomes.has(done) }
    invariant every done, _ in day.outcomes { grouped.closes.has(done) and not _rest.has(done) }
    invariant every row in closes { _rest.has(row.symbol) or day.outcomes.has(row.symbol) }

    stray_date = strays.latest_like(grouped.strays, symbol)
    own_actions = grouped.actions_of(symbol)
    prove own_closes == closes.filter(row => row.symbol == symbol)
    prove own_actions == actions.filter(row => row.symbol == symbol)
    prove stray_date == latest_stray(symbol, closes, actions) by {
      strays.lookup_is_right(grouped.strays, symbol, closes, actions)
    }

    match dated_outcome(rules, window.earliest_date, own_closes, own_actions, stray_date) {
      :banded(band, exact, origin) => {
        day.add(symbol, :banded(band, exact))
        origins[symbol] = origin
      }
      :refused(refusal) => day.add(symbol, :refused(refusal))
    }
  }

  day.add_strays(grouped.actions.keys())
  prove every symbol, found in day.outcomes {
    inputs.decides(symbol, found, day.exact_outcome(symbol), origins.get(symbol))
  } by {
    if not grouped.closes.has(symbol) { unlisted_has_no_close(inputs, symbol) }
  }

  DatedDay { day, origins }
}

// The claims are written in terms of these definitions.

pub spec fn kept_closes(window: Window, closes: [DatedClose]) -> [DatedClose] {
  closes.filter(row => not (row.date >= window.trading_date))
}

pub spec fn kept_actions(window: Window, actions: [DatedAction]) -> [DatedAction] {
  actions.filter(
    row => not (row.ex_date > window.trading_date or row.ex_date <= window.earliest_date)
  )
}

// All that a day is made from.
pub spec data Inputs {
  rules: Rules,
  window: Window,
  closes: List<DatedClose>,
  actions: List<DatedAction>,
}

// What a day holds for `symbol` is what `dated_outcome` makes of all of that symbol's rows.
pub spec fn Inputs.decides(
  self,
  symbol: Str,
  outcome: Outcome,
  exact_outcome: ExactOutcome?,
  origin: Origin?,
) -> Bool {
  opaque

  own_closes = @closes.filter(row => row.symbol == symbol)
  own_actions = @actions.filter(row => row.symbol == symbol)
  stray_date = latest_stray(symbol, @closes, @actions)
  dated_outcome(@rules, @window.earliest_date, own_closes, own_actions, stray_date) returns _
    and match dated_outcome(@rules, @window.earliest_date, own_closes, own_actions, stray_date) {
      :banded(band, exact, source) =>
        outcome == :banded(band) and exact_outcome == :banded(band, exact) and origin == source
      :refused(refusal) => outcome == :refused(refusal) and origin is none
    }
}

proof fn unlisted_has_no_close(inputs: Inputs, symbol: Str) {
  require every row in inputs.closes { row.symbol != symbol }
  require inputs.actions.size <= Size.max_items()

  claim inputs.decides(symbol, :refused(:no_close), :refused(:no_close), none)
}
