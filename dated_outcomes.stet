// Decides one instrument's outcome from its dated rows.

must not panic

import time { Date }
import ./bands { Band, Rules }
import ./due_actions { AppliedAction, DatedAction, due_after }
import ./last_closes { DatedClose, LastClose, last_close }
import ./references { Reference }
import ./refusals { Refusal }

// What a band came from. `actions` are in the order that they were applied, which is oldest first.
pub data Origin { close: LastClose, actions: List<AppliedAction> }

// An `ExactOutcome`, with the origin that a dated day keeps for each band.
pub type DatedOutcome = banded(Band, Reference, Origin) | refused(Refusal)

// `closes` and `rows` are the instrument's own, without those that the day leaves out. `stray_date`
// is the latest ex-date of a stray action that looks like it.
pub fn dated_outcome(
  rules: Rules,
  earliest_date: Date,
  closes: [DatedClose],
  rows: [DatedAction],
  stray_date: Date?,
) -> DatedOutcome {
  // A band comes from a recent close that's beyond doubt, and takes in just the actions after it.
  claim if result is :banded(band, exact, origin) {
    last_closes.is_last_close(origin.close, closes)
      and origin.close.date >= earliest_date
      and not is_due(stray_date, origin.close)
      and (every row in rows { row.ex_date <= origin.close.date or row.action is not none })
      and is_permutation(origin.actions, due_actions.known_after(rows, origin.close.date))
      and not due_actions.is_any_repeated(due_actions.known_after(rows, origin.close.date))
      and due_actions.is_in_turn(origin.actions)
      and is_band_of(rules, band, origin)
      and is_reference_of(exact, origin)
  }

  // The refusals rank in this order, and each function claims just when it gives its own.
  claim if last_close(closes, earliest_date) fails refusal { result == :refused(refusal) }
  claim if last_close(closes, earliest_date) returns close {
    if is_due(stray_date, close) {
      result == :refused(:unmatched_action)
    } else if due_after(rows, close.date) fails refusal {
      result == :refused(refusal)
    } else {
      due_after(rows, close.date) returns actions
        and result == outcome_from_origin(rules, Origin { close, actions })
    }
  }

  close = last_close(closes, earliest_date) catch refusal { return :refused(refusal) }
  if stray_date is some(ex_date) and ex_date > close.date { return :refused(:unmatched_action) }
  actions = due_after(rows, close.date) catch refusal { return :refused(refusal) }
  outcome_from_origin(rules, Origin { close, actions })
}

fn outcome_from_origin(rules: Rules, origin: Origin) -> DatedOutcome {
  spec actions = origin.actions.map(applied => applied.action)

  claim match result {
    :banded(band, exact, same) =>
      same == origin and is_band_of(rules, band, origin) and is_reference_of(exact, origin)
    :refused(refusal) =>
      rules.band_in_turn(origin.close.price, actions) fails other and other == refusal
  }

  (band, exact) = rules.band_in_turn(
    origin.close.price,
    origin.actions.map(applied => applied.action),
  ) catch refusal {
    return :refused(refusal)
  }

  :banded(band, exact, origin)
}

spec fn is_due(ex_date: Date?, close: LastClose) -> Bool {
  ex_date is some(date) and date > close.date
}

// The edges are the outermost ticks in the unrounded band of the exactly adjusted close.
pub spec fn is_band_of(rules: Rules, band: Band, origin: Origin) -> Bool {
  actions = origin.actions.map(applied => applied.action)
  value = references.value_in_turn(origin.close.price, actions)
  rules.is_band(band, value, references.shares_after(actions))
}

pub spec fn is_reference_of(exact: Reference, origin: Origin) -> Bool {
  actions = origin.actions.map(applied => applied.action)
  exact.numerator.value() == references.value_in_turn(origin.close.price, actions)
    and exact.denominator == references.shares_after(actions)
}
