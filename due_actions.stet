// Finds the actions that an instrument's close has to be adjusted for, and puts them in order.

must not panic

import time { Date }
import ./references { Action }
import ./refusals { Refusal }
import ./repeats

// `action` is none if it can't be adjusted for, as with a spinoff or an unfinished announcement.
pub data DatedAction { symbol: Text, ex_date: Date, action: Action? }

pub data AppliedAction { ex_date: Date, action: Action }

// `rows` are one instrument's actions up to the trading date.
pub fn due_after(rows: [DatedAction], close_date: Date) -> List<AppliedAction> fails Refusal {
  spec known = known_after(rows, close_date)

  claim if succeeds { is_permutation(result, known) and is_in_turn(result) }
  claim if succeeds { result == known.sorted_by(turn) }

  // Each refusal is given just when it applies, and the first that applies wins.
  spec has_unknown = any row in rows { row.ex_date > close_date and row.action is none }

  claim succeeds or fails :unknown_action or fails :repeated_action
  claim (fails :unknown_action) == has_unknown
  claim (fails :repeated_action) == (not has_unknown and is_any_repeated(known))

  if rows.any(row => row.ex_date > close_date and row.action is none) { fail :unknown_action }
  due = rows
    .filter(row => row.ex_date > close_date)
    .filter_map(row => AppliedAction { ex_date: row.ex_date, action: try row.action })

  if repeats.has_repeat(due, each => (each.ex_date, each.action)) { fail :repeated_action }
  due.sorted_by(turn)
}

// Oldest first, and dividends before splits. The numbers only settle ties, so that the order of the
// feed never shows in a band's list of actions.
fn turn(applied: AppliedAction) -> (Date, Int, Int, Int) {
  match applied.action {
    :dividend(amount) => (applied.ex_date, 0, amount.units, 0)
    :split(split) => (applied.ex_date, 1, split.new_shares, split.old_shares)
  }
}

// The claims are written in terms of these definitions.

// The splits and dividends that are due, as the feed lists them.
pub spec fn known_after(rows: [DatedAction], close_date: Date) -> [AppliedAction] {
  rows
    .filter(row => row.ex_date > close_date)
    .filter_map(row => AppliedAction { ex_date: row.ex_date, action: try row.action })
}

// No action comes before an older one, and no split before a dividend of its own ex-date.
pub spec fn is_in_turn(actions: [AppliedAction]) -> Bool {
  every i, later in actions {
    every j in 0..i {
      earlier = actions[j]
      earlier.ex_date < later.ex_date
        or (earlier.ex_date == later.ex_date
          and (earlier.action is :dividend(_) or later.action is :split(_)))
    }
  }
}

pub spec fn is_any_repeated(actions: [AppliedAction]) -> Bool {
  any i, applied in actions {
    any j in 0..i {
      actions[j].ex_date == applied.ex_date
        and repeats.is_same_action(actions[j].action, applied.action)
    }
  }
}

// However the feed is ordered, an instrument gets the same list or the same refusal.
pub proof fn order_is_ignored(close_date: Date, a: [DatedAction], b: [DatedAction]) {
  require is_permutation(a, b)

  claim if due_after(a, close_date) returns due {
    due_after(b, close_date) returns same and same == due
  }

  claim if due_after(a, close_date) fails refusal {
    due_after(b, close_date) fails same and same == refusal
  }

  known_a = known_after(a, close_date)
  known_b = known_after(b, close_date)

  // In both lists, an action is there once for each of its rows, and the rows are the same.
  prove every applied in known_a + known_b {
    known_a.count_of(applied) == known_b.count_of(applied)
  } by {
    each_row_counts_once(a, close_date, applied)
    each_row_counts_once(b, close_date, applied)  // The same holds for both lists.
  }

  prove is_permutation(known_a, known_b)
  prove is_any_repeated(known_a) == is_any_repeated(known_b)
  sorts_agree(known_a, known_b)
}

proof fn sorts_agree(a: [AppliedAction], b: [AppliedAction]) {
  require is_permutation(a, b)

  claim a.sorted_by(turn) == b.sorted_by(turn)

  permutation_sorted(a.sorted_by(turn), b.sorted_by(turn), (x, y) => turn(x) < turn(y))
}

pub proof fn each_row_counts_once(rows: [DatedAction], close_date: Date, applied: AppliedAction) {
  claim known_after(rows, close_date).count_of(applied) == rows.count(
    row => row.ex_date > close_date
      and row.ex_date == applied.ex_date
      and row.action == applied.action
  )
}
