// The laws of a dated day that span several calls. This file is only here for its proofs.

import time { Date }
import ./bands { Band, Rules }
import ./dated_days { DatedDay, from_kept_rows, kept_actions, kept_closes }
import ./due_actions { AppliedAction, DatedAction, due_after, known_after }
import ./last_closes { DatedClose, last_close }
import ./strays { latest_stray }
import ./verdicts { Origin, judge }
import ./windows { Window }

// Files that differ only in rows that are left out give the very same day.
pub proof fn left_out_rows_are_ignored(
  rules: Rules,
  window: Window,
  closes: [DatedClose],
  feed: [DatedAction],
  other_closes: [DatedClose],
  other_feed: [DatedAction],
) {
  require kept_closes(window, closes) == kept_closes(window, other_closes)
  require kept_actions(window, feed) == kept_actions(window, other_feed)

  claim identical(
    DatedDay.new(rules, window, closes, feed),
    DatedDay.new(rules, window, other_closes, other_feed),
  )
}

// However both files are ordered, a symbol gets the same outcome, from the same origin.
pub proof fn row_order_is_ignored(
  rules: Rules,
  window: Window,
  closes: [DatedClose],
  feed: [DatedAction],
  other_closes: [DatedClose],
  other_feed: [DatedAction],
  symbol: Text,
) {
  require is_permutation(closes, other_closes), is_permutation(feed, other_feed)

  claim if DatedDay.new(rules, window, closes, feed) returns a
      and DatedDay.new(rules, window, other_closes, other_feed) returns b {
    a.day.outcomes.get(symbol) == b.day.outcomes.get(symbol)
      and a.origins.get(symbol) == b.origins.get(symbol)
  }

  if DatedDay.new(rules, window, closes, feed) returns a
      and DatedDay.new(rules, window, other_closes, other_feed) returns b {
    kept_order_is_ignored(
      rules,
      window,
      kept_closes(window, closes),
      kept_actions(window, feed),
      kept_closes(window, other_closes),
      kept_actions(window, other_feed),
      symbol,
      a,
      b,
    )
  }
}

proof fn kept_order_is_ignored(
  rules: Rules,
  window: Window,
  closes: [DatedClose],
  feed: [DatedAction],
  other_closes: [DatedClose],
  other_feed: [DatedAction],
  symbol: Text,
  a: DatedDay,
  b: DatedDay,
) {
  require is_permutation(closes, other_closes), is_permutation(feed, other_feed)
  require from_kept_rows(rules, window, closes, feed) returns _
  require identical(a, from_kept_rows(rules, window, closes, feed))
  require from_kept_rows(rules, window, other_closes, other_feed) returns _
  require identical(b, from_kept_rows(rules, window, other_closes, other_feed))

  claim a.day.outcomes.get(symbol) == b.day.outcomes.get(symbol)
  claim a.origins.get(symbol) == b.origins.get(symbol)

  prove a.day.outcomes.has(symbol) == b.day.outcomes.has(symbol)

  strays_ignore_order(symbol, closes, feed, other_closes, other_feed)
  verdict_ignores_order(
    rules,
    window.earliest_date,
    closes.filter(row => row.symbol == symbol),
    feed.filter(row => row.symbol == symbol),
    other_closes.filter(row => row.symbol == symbol),
    other_feed.filter(row => row.symbol == symbol),
    latest_stray(symbol, closes, feed),
  )
}

proof fn strays_ignore_order(
  symbol: Text,
  closes: [DatedClose],
  feed: [DatedAction],
  other_closes: [DatedClose],
  other_feed: [DatedAction],
) {
  require is_permutation(closes, other_closes), is_permutation(feed, other_feed)

  claim latest_stray(symbol, closes, feed) == latest_stray(symbol, other_closes, other_feed)
}

proof fn verdict_ignores_order(
  rules: Rules,
  earliest_date: Date,
  closes: [DatedClose],
  rows: [DatedAction],
  other_closes: [DatedClose],
  other_rows: [DatedAction],
  stray_date: Date?,
) {
  require is_permutation(closes, other_closes), is_permutation(rows, other_rows)

  claim judge(rules, earliest_date, closes, rows, stray_date)
    == judge(rules, earliest_date, other_closes, other_rows, stray_date)

  close_ignores_order(earliest_date, closes, other_closes)
  if last_close(closes, earliest_date) returns close {
    due_actions.order_is_ignored(close.date, rows, other_rows)
  }
}

proof fn close_ignores_order(earliest_date: Date, a: [DatedClose], b: [DatedClose]) {
  require is_permutation(a, b)

  claim if last_close(a, earliest_date) returns close {
    last_close(b, earliest_date) returns same and same == close
  }

  claim if last_close(a, earliest_date) fails refusal {
    last_close(b, earliest_date) fails same and same == refusal
  }
}
