// The laws that compare two calls. This file is only here for its proofs.

import ./bands { Rules }
import ./days { outcome }
import ./prices { Price }
import ./references { Action }

// However the actions are listed, an instrument gets the same band or the same refusal.
pub proof fn order_is_ignored(rules: Rules, close: Price, a: [Action], b: [Action]) {
  require is_permutation(a, b)

  claim outcome(rules, close, a) == outcome(rules, close, b)

  references.totals_ignore_order(a, b)
}
