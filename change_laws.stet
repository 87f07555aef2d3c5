// The laws of changes to a percentage that span several calls. This file is only here for its
// proofs.

import ./dated_days { DatedDay }
import ./days { Day }
import ./prices { Percent }

pub data Change { symbol: Text, percent: Percent }

// After any run of changes, an instrument is as if only its own last successful one had been made.
// That takes in its exact reference, so no later change can tell the two apart either.
pub fn only_the_last_change_counts(day: Day, changes: [Change], symbol: Text) -> ProofOnly<Bool> {
  claim result

  var changed = copy day, last: Percent? = none
  for change in changes {
    invariant changed.ticks == day.ticks
    invariant has_only_the_last(changed, day, symbol, last)

    changed.set_percent(change.symbol, change.percent) catch _ { continue }
    if change.symbol == symbol { last = change.percent }
  }

  var direct = copy day
  if last is some(percent) {
    direct.set_percent(symbol, percent) catch _ { return proof_only(false) }
  }

  proof_only(is_alike(changed, direct, symbol))
}

pub fn only_the_last_dated_change_counts(
  dated: DatedDay,
  changes: [Change],
  symbol: Text,
) -> ProofOnly<Bool> {
  claim result

  var changed = copy dated, last: Percent? = none
  for change in changes {
    invariant changed.day.ticks == dated.day.ticks and identical(changed.origins, dated.origins)
    invariant has_only_the_last(changed.day, dated.day, symbol, last)

    changed.set_percent(change.symbol, change.percent) catch _ { continue }
    if change.symbol == symbol { last = change.percent }
  }

  var direct = copy dated
  if last is some(percent) {
    direct.set_percent(symbol, percent) catch _ { return proof_only(false) }
  }

  proof_only(
    is_alike(changed.day, direct.day, symbol) and identical(changed.origins, direct.origins)
  )
}

spec fn has_only_the_last(changed: Day, day: Day, symbol: Text, last: Percent?) -> Bool {
  match last {
    some(percent) => changed.is_changed_from(day, symbol, percent, failure: none)
    none => is_alike(changed, day, symbol)
  }
}

// These are all that a day holds for one instrument.
spec fn is_alike(a: Day, b: Day, symbol: Text) -> Bool {
  a.outcomes.get(symbol) == b.outcomes.get(symbol)
    and a.ruling(symbol) == b.ruling(symbol)
    and a.ticks == b.ticks
}
