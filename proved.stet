// The laws that compare two calls. This file is only here for its proofs.

import ./bands { Rules }
import ./days { Close, CorporateAction, Day, judge, outcome }
import ./prices { Price }
import ./references { Action }

// However the actions are listed, an instrument gets the same band or the same refusal.
pub proof fn order_is_ignored(rules: Rules, close: Price, a: [Action], b: [Action]) {
  require is_permutation(a, b)

  claim outcome(rules, close, a) == outcome(rules, close, b)

  references.totals_ignore_order(a, b)
}

// The same goes for a whole feed, in which the instruments' rows are mixed together.
pub proof fn feed_order_is_ignored(
  rules: Rules,
  closes: [Close],
  a: [CorporateAction],
  b: [CorporateAction],
  symbol: Text,
) {
  require is_permutation(a, b)

  spec own_closes = closes.filter(row => row.symbol == symbol)
  spec own_a = a.filter(row => row.symbol == symbol)
  spec own_b = b.filter(row => row.symbol == symbol)

  // The condition only rules out a call that runs out of memory.
  claim if judge(rules, own_closes, own_a) returns _ and judge(rules, own_closes, own_b) returns _ {
    Day.new(rules, closes, a).outcomes.get(symbol) == Day.new(rules, closes, b).outcomes.get(symbol)
  }

  row_order_is_ignored(rules, own_closes, own_a, own_b)
}

proof fn row_order_is_ignored(
  rules: Rules,
  closes: [Close],
  a: [CorporateAction],
  b: [CorporateAction],
) {
  require is_permutation(a, b)

  claim judge(rules, closes, a) == judge(rules, closes, b)

  permutation_distinct(a.map(row => row.action), b.map(row => row.action), action => action)
  first = closes.first() else return
  close = first.price else return
  order_is_ignored(rules, close, a.map(row => row.action), b.map(row => row.action))
}
