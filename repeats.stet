// Finds an action that a feed has listed twice, in a dated day or an undated one.

must not panic

import ./ratios
import ./references { Action, Split }

// Whether the same action takes effect twice at one time. `timed` gives a row's time and its
// action. 4 for 2 is the same split as 2 for 1.
pub fn has_repeat<Row, When: Key + Plain>(
  rows: [Row],
  timed: pure fn(Row) -> (When, Action),
) -> Bool {
  claim result == any i, row in rows {
    any j in 0..i { is_repeat(timed(rows[j]), timed(row)) }
  }

  reduced = rows.map(row => (timed(row).0, in_lowest_terms(timed(row).1)))
  prove every i, a in rows {
    every j, b in rows { (reduced[i] == reduced[j]) == is_repeat(timed(a), timed(b)) }
  } by {
    lowest_terms_are_unique(timed(a).1, timed(b).1)
  }

  Set.of(reduced).size < reduced.size
}

fn in_lowest_terms(action: Action) -> Action {
  :split(split) = action else return action
  common = split.new_shares.gcd(split.old_shares)
  :split(Split { new_shares: split.new_shares / common, old_shares: split.old_shares / common })
}

// The claims are written in terms of these definitions.

spec fn is_repeat<When: Equal>(a: (When, Action), b: (When, Action)) -> Bool {
  a.0 == b.0 and is_same_action(a.1, b.1)
}

// Whether a holder gets the same from both, however they're written.
pub spec fn is_same_action(a: Action, b: Action) -> Bool {
  match (a, b) {
    (:split(x), :split(y)) => x.new_shares * y.old_shares == y.new_shares * x.old_shares
    (:dividend(x), :dividend(y)) => x == y
    else => false
  }
}

proof fn lowest_terms_are_unique(a: Action, b: Action) {
  claim (in_lowest_terms(a) == in_lowest_terms(b)) == is_same_action(a, b)

  :split(x) = a else return
  :split(y) = b else return
  if is_same_action(a, b) {
    ratios.equal_ratios_reduce_alike(x.new_shares, x.old_shares, y.new_shares, y.old_shares)
  }
}
