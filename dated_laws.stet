// The laws of a dated day that span several calls. This file is only here for its proofs.

import time { Date }
import ./bands { Rules }
import ./dated_days { DatedDay, Inputs, from_kept_rows, kept_actions, kept_closes }
import ./due_actions { AppliedAction, DatedAction, due_after, known_after }
import ./last_closes { DatedClose, LastClose, last_close }
import ./spellings
import ./strays { latest_stray }
import ./dated_outcomes { Origin, dated_outcome }
import ./windows { Window }

// What the band that an order is checked against came from, in terms of the whole files.
pub proof fn band_is_adjusted_from_its_close(
  rules: Rules,
  window: Window,
  closes: [DatedClose],
  feed: [DatedAction],
  symbol: Text,
) {
  claim if DatedDay.new(rules, window, closes, feed) returns dated
      and dated.band(symbol) returns band {
    dated.origins.get(symbol) is some(origin)
      and dated_outcomes.is_band_of(rules, band, origin)
      and due_actions.is_in_turn(origin.actions)
      and is_the_right_close(origin.close, window, closes, symbol)
      and has_just_the_due_actions(origin, window, feed, symbol)
      and has_no_due_stray(origin.close, window, closes, feed, symbol)
  }

  if DatedDay.new(rules, window, closes, feed) returns dated and dated.band(symbol) returns band {
    kept = kept_closes(window, closes)
    kept_feed = kept_actions(window, feed)
    own_closes = kept.filter(row => row.symbol == symbol)
    own_rows = kept_feed.filter(row => row.symbol == symbol)
    stray_date = latest_stray(symbol, kept, kept_feed)
    prove dated.day.outcomes.get(symbol) == :banded(band)
    inputs = Inputs { rules, window, closes: kept, actions: kept_feed }
    exact_outcome = dated.day.exact_outcome(symbol)
    prove inputs.decides(symbol, :banded(band), exact_outcome, dated.origins.get(symbol))
    unfold inputs.decides(symbol, :banded(band), exact_outcome, dated.origins.get(symbol))
    prove dated.origins.has(symbol)
    origin = dated.origins[symbol]
    prove dated_outcome(rules, window.earliest_date, own_closes, own_rows, stray_date) returns _
    prove dated_outcome(rules, window.earliest_date, own_closes, own_rows, stray_date)
        is :banded(same, _, source)
      and same == band
      and source == origin
    close_is_right(origin.close, window, closes, symbol)
    actions_are_right(origin, window, feed, symbol)
    no_stray_is_due(origin.close, window, closes, feed, symbol)
  }
}

// These three are worded from the whole files, so that a slip in what's left out fails a proof.

// It's the symbol's own, it's recent, and there's no other price from then until the trading date.
spec fn is_the_right_close(
  close: LastClose,
  window: Window,
  closes: [DatedClose],
  symbol: Text,
) -> Bool {
  opaque

  window.earliest_date <= close.date < window.trading_date
    and (any row in closes { row.symbol == symbol and row.date == close.date })
    and every row in closes {
      if row.symbol == symbol and close.date <= row.date < window.trading_date {
        if row.date == close.date { row.price == close.price } else { row.price is none }
      }
    }
}

// Each of the symbol's actions from after the close up to the trading date is applied exactly once,
// and no other is.
spec fn has_just_the_due_actions(
  origin: Origin,
  window: Window,
  feed: [DatedAction],
  symbol: Text,
) -> Bool {
  opaque

  (every row in feed {
    if row.symbol == symbol and origin.close.date < row.ex_date <= window.trading_date {
      row.action is some(action)
        and origin.actions.count_of(AppliedAction { ex_date: row.ex_date, action }) == 1
    }
  })
    and every applied in origin.actions {
      origin.close.date < applied.ex_date <= window.trading_date and any row in feed {
        row.symbol == symbol and row.ex_date == applied.ex_date and row.action == applied.action
      }
    }
}

// Any action of those dates whose symbol looks the same belongs to an instrument that's listed.
spec fn has_no_due_stray(
  close: LastClose,
  window: Window,
  closes: [DatedClose],
  feed: [DatedAction],
  symbol: Text,
) -> Bool {
  opaque

  every row in feed {
    if spellings.look_alike(row.symbol, symbol)
        and close.date < row.ex_date <= window.trading_date {
      any listed in closes {
        listed.symbol == row.symbol and listed.date < window.trading_date
      }
    }
  }
}

proof fn close_is_right(close: LastClose, window: Window, closes: [DatedClose], symbol: Text) {
  spec own_closes = kept_closes(window, closes).filter(row => row.symbol == symbol)

  require close.date >= window.earliest_date, last_closes.is_last_close(close, own_closes)

  claim is_the_right_close(close, window, closes, symbol)
}

proof fn actions_are_right(origin: Origin, window: Window, feed: [DatedAction], symbol: Text) {
  spec own_rows = kept_actions(window, feed).filter(row => row.symbol == symbol)
  spec known = known_after(own_rows, origin.close.date)

  require origin.close.date >= window.earliest_date
  require every row in own_rows { row.ex_date <= origin.close.date or row.action is not none }
  require is_permutation(origin.actions, known), not due_actions.is_any_repeated(known)

  claim has_just_the_due_actions(origin, window, feed, symbol)

  applied_are_the_due_rows(own_rows, origin.close.date, origin.actions)
}

proof fn applied_are_the_due_rows(rows: [DatedAction], close_date: Date, due: [AppliedAction]) {
  spec known = known_after(rows, close_date)

  require is_permutation(due, known), not due_actions.is_any_repeated(known)

  claim every row in rows {
    if row.ex_date > close_date and row.action is some(action) {
      due.count_of(AppliedAction { ex_date: row.ex_date, action }) == 1
    }
  }

  claim every applied in due {
    applied.ex_date > close_date and any row in rows {
      row.ex_date == applied.ex_date and row.action == applied.action
    }
  }

  prove every applied in known { due.count_of(applied) == 1 } by {
    unrepeated_are_distinct(known, applied)
  }
}

proof fn unrepeated_are_distinct(actions: [AppliedAction], applied: AppliedAction) {
  require not due_actions.is_any_repeated(actions)

  claim actions.count_of(applied) <= 1
}

proof fn no_stray_is_due(
  close: LastClose,
  window: Window,
  closes: [DatedClose],
  feed: [DatedAction],
  symbol: Text,
) {
  spec kept = kept_closes(window, closes)
  spec kept_feed = kept_actions(window, feed)

  require close.date >= window.earliest_date
  require kept_feed.size <= Size.max_items()
  require not (latest_stray(symbol, kept, kept_feed) is some(date) and date > close.date)

  claim has_no_due_stray(close, window, closes, feed, symbol)

  prove every row in feed {
    if close.date < row.ex_date <= window.trading_date { kept_feed.has(row) }
  }

  prove every row in kept { closes.has(row) and row.date < window.trading_date }
}

// Files that differ only in rows that are left out give the very same day.
pub proof fn left_out_rows_are_ignored(
  rules: Rules,
  window: Window,
  closes: [DatedClose],
  feed: [DatedAction],
  other_closes: [DatedClose],
  other_feed: [DatedAction],
) {
  require kept_closes(window, closes) == kept_closes(window, other_closes)
  require kept_actions(window, feed) == kept_actions(window, other_feed)

  claim identical(
    DatedDay.new(rules, window, closes, feed),
    DatedDay.new(rules, window, other_closes, other_feed),
  )
}

// However both files are ordered, a symbol gets the same outcome, from the same origin.
pub proof fn row_order_is_ignored(
  rules: Rules,
  window: Window,
  closes: [DatedClose],
  feed: [DatedAction],
  other_closes: [DatedClose],
  other_feed: [DatedAction],
  symbol: Text,
) {
  require is_permutation(closes, other_closes), is_permutation(feed, other_feed)

  claim if DatedDay.new(rules, window, closes, feed) returns a
      and DatedDay.new(rules, window, other_closes, other_feed) returns b {
    a.day.outcomes.get(symbol) == b.day.outcomes.get(symbol)
      and a.origins.get(symbol) == b.origins.get(symbol)
  }

  if DatedDay.new(rules, window, closes, feed) returns a
      and DatedDay.new(rules, window, other_closes, other_feed) returns b {
    kept_order_is_ignored(
      rules,
      window,
      kept_closes(window, closes),
      kept_actions(window, feed),
      kept_closes(window, other_closes),
      kept_actions(window, other_feed),
      symbol,
      a,
      b,
    )
  }
}

proof fn kept_order_is_ignored(
  rules: Rules,
  window: Window,
  closes: [DatedClose],
  feed: [DatedAction],
  other_closes: [DatedClose],
  other_feed: [DatedAction],
  symbol: Text,
  a: DatedDay,
  b: DatedDay,
) {
  require is_permutation(closes, other_closes), is_permutation(feed, other_feed)
  require from_kept_rows(rules, window, closes, feed) returns _
  require identical(a, from_kept_rows(rules, window, closes, feed))
  require from_kept_rows(rules, window, other_closes, other_feed) returns _
  require identical(b, from_kept_rows(rules, window, other_closes, other_feed))

  claim a.day.outcomes.get(symbol) == b.day.outcomes.get(symbol)
  claim a.origins.get(symbol) == b.origins.get(symbol)

  prove a.day.outcomes.has(symbol) == b.day.outcomes.has(symbol)

  strays_ignore_order(symbol, closes, feed, other_closes, other_feed)
  outcome_ignores_order(
    rules,
    window.earliest_date,
    closes.filter(row => row.symbol == symbol),
    feed.filter(row => row.symbol == symbol),
    other_closes.filter(row => row.symbol == symbol),
    other_feed.filter(row => row.symbol == symbol),
    latest_stray(symbol, closes, feed),
  )
}

proof fn strays_ignore_order(
  symbol: Text,
  closes: [DatedClose],
  feed: [DatedAction],
  other_closes: [DatedClose],
  other_feed: [DatedAction],
) {
  require is_permutation(closes, other_closes), is_permutation(feed, other_feed)

  claim latest_stray(symbol, closes, feed) == latest_stray(symbol, other_closes, other_feed)
}

proof fn outcome_ignores_order(
  rules: Rules,
  earliest_date: Date,
  closes: [DatedClose],
  rows: [DatedAction],
  other_closes: [DatedClose],
  other_rows: [DatedAction],
  stray_date: Date?,
) {
  require is_permutation(closes, other_closes), is_permutation(rows, other_rows)

  claim dated_outcome(rules, earliest_date, closes, rows, stray_date)
    == dated_outcome(rules, earliest_date, other_closes, other_rows, stray_date)

  close_ignores_order(earliest_date, closes, other_closes)
  if last_close(closes, earliest_date) returns close {
    due_actions.order_is_ignored(close.date, rows, other_rows)
  }
}

proof fn close_ignores_order(earliest_date: Date, a: [DatedClose], b: [DatedClose]) {
  require is_permutation(a, b)

  claim if last_close(a, earliest_date) returns close {
    last_close(b, earliest_date) returns same and same == close
  }

  claim if last_close(a, earliest_date) fails refusal {
    last_close(b, earliest_date) fails same and same == refusal
  }
}
