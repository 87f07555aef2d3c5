// Finds the actions that an instrument's close has to be adjusted for, and puts them in order.

must not panic

import time { Date }
import ./references { Action }
import ./refusals { Refusal }

// `action` is none for a kind that can't be adjusted for, such as a spinoff.
pub data DatedAction { symbol: Text, ex_date: Date, action: Action? }

pub data AppliedAction { ex_date: Date, action: Action }

// `rows` are one instrument's actions up to the trading date.
pub fn due_after(rows: [DatedAction], close_date: Date) -> List<AppliedAction> fails Refusal {
  spec known = known_after(rows, close_date)

  claim if succeeds { is_permutation(result, known) and is_in_turn(result) }
  claim if succeeds { result == known.sorted_by(turn) }

  // Each refusal is given just when it applies, and the first that applies wins.
  spec has_unknown = any row in rows { row.ex_date > close_date and row.action is none }

  claim succeeds or fails :unknown_action or fails :repeated_action
  claim (fails :unknown_action) == has_unknown
  claim (fails :repeated_action) == (not has_unknown and is_any_repeated(known))

  if rows.any(row => row.ex_date > close_date and row.action is none) { fail :unknown_action }
  due = rows
    .filter(row => row.ex_date > close_date)
    .filter_map(row => AppliedAction { ex_date: row.ex_date, action: try row.action })

  if has_repeat(due) { fail :repeated_action }
  due.sorted_by(turn)
}

// Oldest first, and dividends before splits. The numbers only settle ties, so that the order of the
// feed never shows in a band's list of actions.
fn turn(applied: AppliedAction) -> (Date, Int, Int, Int) {
  match applied.action {
    :dividend(amount) => (applied.ex_date, 0, amount.units, 0)
    :split(split) => (applied.ex_date, 1, split.new_shares, split.old_shares)
  }
}

fn has_repeat(due: [AppliedAction]) -> Bool {
  claim result == is_any_repeated(due)

  reduced = due.map(each => (each.ex_date, references.in_lowest_terms(each.action)))
  prove every i, a in due {
    every j, b in due { (reduced[i] == reduced[j]) == is_repeat(a, b) }
  } by {
    references.lowest_terms_are_unique(a.action, b.action)
  }

  Set.of(reduced).size < reduced.size
}

// The claims are written in terms of these definitions.

// The splits and dividends that are due, as the feed lists them.
pub spec fn known_after(rows: [DatedAction], close_date: Date) -> [AppliedAction] {
  rows
    .filter(row => row.ex_date > close_date)
    .filter_map(row => AppliedAction { ex_date: row.ex_date, action: try row.action })
}

// No action comes before an older one, and no split before a dividend of its own ex-date.
pub spec fn is_in_turn(actions: [AppliedAction]) -> Bool {
  every i, later in actions {
    every j in 0..i {
      earlier = actions[j]
      earlier.ex_date < later.ex_date
        or (earlier.ex_date == later.ex_date
          and (earlier.action is :dividend(_) or later.action is :split(_)))
    }
  }
}

pub spec fn is_any_repeated(actions: [AppliedAction]) -> Bool {
  any i, action in actions {
    any j in 0..i { is_repeat(actions[j], action) }
  }
}

spec fn is_repeat(a: AppliedAction, b: AppliedAction) -> Bool {
  a.ex_date == b.ex_date and references.is_same_action(a.action, b.action)
}
