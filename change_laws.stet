// The laws of changes to a percentage that span several calls. This file is only here for its
// proofs.

import ./bands { Band, Rules }
import ./dated_days { DatedDay }
import ./days { Close, CorporateAction, Day, Outcome }
import ./due_actions { DatedAction }
import ./last_closes { DatedClose }
import ./prices { Percent }
import ./references
import ./refusals { Refusal }
import ./ticks { TickGrid }
import ./dated_outcomes
import ./windows { Window }

pub data Change { symbol: Text, percent: Percent }

// After any run of changes, an instrument is as if only its own last successful one had been made.
// That takes in its exact reference, so no later change can tell the two apart either.
pub fn only_the_last_change_counts(day: Day, changes: [Change], symbol: Text) -> ProofOnly<Bool> {
  claim result

  var changed = copy day, last: Percent? = none
  for change in changes {
    invariant has_only_the_last(changed, day, symbol, last)

    changed.set_percent(change.symbol, change.percent) catch _ { continue }
    if change.symbol == symbol { last = change.percent }
  }

  var direct = copy day
  if last is some(percent) {
    direct.set_percent(symbol, percent) catch _ { return proof_only(false) }
  }

  proof_only(is_alike(changed, direct, symbol))
}

pub fn only_the_last_dated_change_counts(
  dated: DatedDay,
  changes: [Change],
  symbol: Text,
) -> ProofOnly<Bool> {
  claim result

  var changed = copy dated, last: Percent? = none
  for change in changes {
    invariant has_only_the_last(changed.day, dated.day, symbol, last)

    changed.set_percent(change.symbol, change.percent) catch _ { continue }
    if change.symbol == symbol { last = change.percent }
  }

  var direct = copy dated
  if last is some(percent) {
    direct.set_percent(symbol, percent) catch _ { return proof_only(false) }
  }

  proof_only(
    is_alike(changed.day, direct.day, symbol) and identical(changed.origins, direct.origins)
  )
}

spec fn has_only_the_last(changed: Day, day: Day, symbol: Text, last: Percent?) -> Bool {
  match last {
    some(percent) => changed.is_changed_from(day, symbol, percent, failure: none)
    none => is_alike(changed, day, symbol)
  }
}

// These are all that a day holds for one instrument.
spec fn is_alike(a: Day, b: Day, symbol: Text) -> Bool {
  a.outcomes.get(symbol) == b.outcomes.get(symbol)
    and a.exact_outcome(symbol) == b.exact_outcome(symbol)
    and a.ticks == b.ticks
}

// From the day's rows, through any earlier changes, to what a change then gives.
pub fn change_is_around_the_adjusted_close(
  rules: Rules,
  closes: [Close],
  feed: [CorporateAction],
  earlier: [Change],
  symbol: Text,
  percent: Percent,
) -> ProofOnly<Bool> {
  spec own_closes = closes.filter(row => row.symbol == symbol)
  spec actions = feed.filter(row => row.symbol == symbol).map(row => row.action)

  claim result

  loaded = Day.new(rules, closes, feed)
  var day = copy loaded
  for change in earlier {
    invariant has_same_footing(day, loaded, symbol)

    day.set_percent(change.symbol, change.percent) catch _ {}
  }

  spec before = day
  var failure: Refusal? = none
  day.set_percent(symbol, percent) catch refusal { failure = refusal }
  was = loaded.band(symbol) catch refusal { return proof_only(failure == refusal) }
  proof change_is_around_the_kept_reference(loaded, before, day, symbol, percent, failure)
  proof kept_reference_is_adjusted(rules, closes, feed, loaded, symbol)
  proof_only(
    own_closes.size > 0 and every row in own_closes {
      row.price is some(close)
        and is_right_change(
          rules.ticks,
          (close.units - references.total_dividends(actions)) * references.shares_before(actions),
          references.shares_after(actions),
          was,
          percent,
          failure,
          day.outcomes.get(symbol),
        )
    }
  )
}

// The same for a dated day. dated_laws.stet says which close and actions its origin has.
pub fn dated_change_is_around_the_adjusted_close(
  rules: Rules,
  window: Window,
  closes: [DatedClose],
  feed: [DatedAction],
  earlier: [Change],
  symbol: Text,
  percent: Percent,
) -> ProofOnly<Bool> {
  claim result

  loaded = DatedDay.new(rules, window, closes, feed)
  var dated = copy loaded
  for change in earlier {
    invariant has_same_footing(dated.day, loaded.day, symbol)

    dated.set_percent(change.symbol, change.percent) catch _ {}
  }

  spec before = dated.day
  var failure: Refusal? = none
  dated.set_percent(symbol, percent) catch refusal { failure = refusal }
  was = loaded.band(symbol) catch refusal { return proof_only(failure == refusal) }
  proof change_is_around_the_kept_reference(loaded.day, before, dated.day, symbol, percent, failure)
  proof dated_kept_reference_is_adjusted(rules, window, closes, feed, loaded, symbol)
  proof_only(
    loaded.origins.get(symbol) is some(origin)
      and is_right_change(
        rules.ticks,
        references.value_in_turn(origin.close.price, origin.actions.map(applied => applied.action)),
        references.shares_after(origin.actions.map(applied => applied.action)),
        was,
        percent,
        failure,
        dated.day.outcomes.get(symbol),
      )
  )
}

proof fn change_is_around_the_kept_reference(
  loaded: Day,
  before: Day,
  after: Day,
  symbol: Text,
  percent: Percent,
  failure: Refusal?,
) {
  require has_same_footing(before, loaded, symbol)
  require after.is_changed_from(before, symbol, percent, failure)

  claim if loaded.outcomes.get(symbol) is some(:banded(was))
      and loaded.exact_outcome(symbol) is some(:banded(_, exact)) {
    is_right_change(
      loaded.ticks,
      exact.numerator.value(),
      exact.denominator,
      was,
      percent,
      failure,
      after.outcomes.get(symbol),
    )
  }
}

proof fn kept_reference_is_adjusted(
  rules: Rules,
  closes: [Close],
  feed: [CorporateAction],
  day: Day,
  symbol: Text,
) {
  spec own_closes = closes.filter(row => row.symbol == symbol)
  spec actions = feed.filter(row => row.symbol == symbol).map(row => row.action)

  require Day.new(rules, closes, feed) returns _
  require identical(day, Day.new(rules, closes, feed))
  require day.outcomes.get(symbol) is some(:banded(_))

  claim day.exact_outcome(symbol) is some(:banded(_, exact))
    and exact.denominator == references.shares_after(actions)
    and own_closes.size > 0
    and every row in own_closes {
      row.price is some(close)
        and exact.numerator.value()
          == (close.units - references.total_dividends(actions)) * references.shares_before(actions)
    }
}

proof fn dated_kept_reference_is_adjusted(
  rules: Rules,
  window: Window,
  closes: [DatedClose],
  feed: [DatedAction],
  dated: DatedDay,
  symbol: Text,
) {
  require DatedDay.new(rules, window, closes, feed) returns _
  require identical(dated, DatedDay.new(rules, window, closes, feed))
  require dated.day.outcomes.get(symbol) is some(:banded(_))

  claim dated.day.ticks == rules.ticks
  claim dated.day.exact_outcome(symbol) is some(:banded(_, exact))
    and dated.origins.get(symbol) is some(origin)
    and dated_outcomes.is_reference_of(exact, origin)
}

// The instrument has the same refusal in both days, or else bands around the same reference.
spec fn has_same_footing(day: Day, loaded: Day, symbol: Text) -> Bool {
  day.ticks == loaded.ticks and match loaded.outcomes.get(symbol) {
    some(:banded(was)) => day.outcomes.get(symbol) is some(:banded(band))
      and band.reference == was.reference
      and loaded.exact_outcome(symbol) is some(:banded(_, exact))
      and day.exact_outcome(symbol) == :banded(band, exact)
    else => day.outcomes.get(symbol) == loaded.outcomes.get(symbol)
  }
}

// A change shows its percentage and the old reference, and passes just the ticks that are within
// that percentage of `value / shares` units. If it fails, its reason is true.
spec fn is_right_change(
  ticks: TickGrid,
  value: Int,
  shares: Int,
  was: Band,
  percent: Percent,
  failure: Refusal?,
  outcome: Outcome?,
) -> Bool {
  opaque

  match failure {
    none => outcome is some(:banded(band))
      and band.percent == percent
      and band.reference == was.reference
      and ticks.is_tick(band.lower.units)
      and ticks.is_tick(band.upper.units)
      and every price: Int {
        is_inside = band.lower.units <= price <= band.upper.units
        is_near = is_within(percent, value, shares, price)
        (is_near or not is_inside) and (is_inside or not (is_near and ticks.is_tick(price)))
      }
    some(:no_tick_in_band) => every price: Int {
      not (ticks.is_tick(price) and is_within(percent, value, shares, price))
    }
    some(:too_large) => bands.is_too_large_at(percent, value, shares)
    else => false
  }
}

// It's worded apart from the definitions in bands.stet, so that a slip in those fails a proof.
spec fn is_within(percent: Percent, value: Int, shares: Int, price: Int) -> Bool {
  max(price * shares - value, value - price * shares) * 100 * 10_000 <= value * percent.units
}
