// The laws of an undated day that span several calls. Nothing in the package calls this file,
// though `goes_ahead` is ordinary code, which its test runs.

import ./bands { Band, Rules }
import ./days { Close, CorporateAction, Day, undated_outcome, outcome_from_close }
import ./prices { Price }
import ./references { Action }
import ./strays { looks_like_a_stray }
import ./tiers { Tier }

// However the actions are listed, an instrument gets the same band or the same refusal.
pub proof fn order_is_ignored(rules: Rules, close: Price, a: [Action], b: [Action]) {
  require is_permutation(a, b)

  claim outcome_from_close(rules, close, a) == outcome_from_close(rules, close, b)

  references.totals_ignore_order(a, b)
}

// The same goes for a whole feed, in which the instruments' rows are mixed together.
pub proof fn feed_order_is_ignored(
  rules: Rules,
  closes: [Close],
  a: [CorporateAction],
  b: [CorporateAction],
  symbol: Text,
) {
  require is_permutation(a, b)

  spec own_closes = closes.filter(row => row.symbol == symbol)
  spec own_a = a.filter(row => row.symbol == symbol)
  spec own_b = b.filter(row => row.symbol == symbol)
  spec is_like_stray = looks_like_a_stray(symbol, closes, a)

  // The condition only rules out a call that runs out of memory.
  claim if undated_outcome(rules, own_closes, own_a, is_like_stray) returns _
      and undated_outcome(rules, own_closes, own_b, is_like_stray) returns _ {
    Day.new(rules, closes, a).outcomes.get(symbol) == Day.new(rules, closes, b).outcomes.get(symbol)
  }

  prove looks_like_a_stray(symbol, closes, b) == is_like_stray
  row_order_is_ignored(rules, own_closes, own_a, own_b, is_like_stray)
}

proof fn row_order_is_ignored(
  rules: Rules,
  closes: [Close],
  a: [CorporateAction],
  b: [CorporateAction],
  is_like_stray: Bool,
) {
  require is_permutation(a, b)

  claim undated_outcome(rules, closes, a, is_like_stray)
    == undated_outcome(rules, closes, b, is_like_stray)

  first = closes.first() else return
  close = first.price else return
  order_is_ignored(rules, close, a.map(row => row.action), b.map(row => row.action))
}

// Nor does the order of the closes matter. Together, the two laws let both files be reordered.
pub proof fn close_order_is_ignored(
  rules: Rules,
  a: [Close],
  b: [Close],
  feed: [CorporateAction],
  symbol: Text,
) {
  require is_permutation(a, b)

  spec own_a = a.filter(row => row.symbol == symbol)
  spec own_b = b.filter(row => row.symbol == symbol)
  spec own_rows = feed.filter(row => row.symbol == symbol)
  spec is_like_stray = looks_like_a_stray(symbol, a, feed)

  // The condition only rules out a call that runs out of memory.
  claim if undated_outcome(rules, own_a, own_rows, is_like_stray) returns _
      and undated_outcome(rules, own_b, own_rows, is_like_stray) returns _ {
    Day.new(rules, a, feed).outcomes.get(symbol) == Day.new(rules, b, feed).outcomes.get(symbol)
  }

  prove looks_like_a_stray(symbol, b, feed) == is_like_stray

  // Without this lemma, the claim needs a search that only just finishes.
  own_close_order_is_ignored(rules, own_a, own_b, own_rows, is_like_stray)
}

proof fn own_close_order_is_ignored(
  rules: Rules,
  a: [Close],
  b: [Close],
  rows: [CorporateAction],
  is_like_stray: Bool,
) {
  require is_permutation(a, b)

  claim undated_outcome(rules, a, rows, is_like_stray)
    == undated_outcome(rules, b, rows, is_like_stray)
}

// The calls that an order check makes, from the day's rows to its answer. Returns none if the
// symbol has no band.
pub fn goes_ahead(
  rules: Rules,
  closes: [Close],
  feed: [CorporateAction],
  symbol: Text,
  price: Price,
) -> Bool? {
  spec own_closes = closes.filter(row => row.symbol == symbol)
  spec own_rows = feed.filter(row => row.symbol == symbol)
  spec actions = own_rows.map(row => row.action)
  spec is_like_stray = looks_like_a_stray(symbol, closes, feed)

  // This only rules out a call that runs out of memory.
  spec fits = undated_outcome(rules, own_closes, own_rows, is_like_stray) returns _

  // A symbol has a band unless `undated_outcome` refuses it, and that claims when it does.
  claim if fits {
    (result is none) == (undated_outcome(rules, own_closes, own_rows, is_like_stray) is :refused(_))
  }

  // An order never goes ahead if it's far from any close that its symbol is listed with.
  claim if fits and result == true {
    own_closes.size > 0 and every row in own_closes {
      row.price is some(close) and is_near(rules, close, actions, price)
    }
  }

  // A band never holds an order that's on a tick and near the close.
  claim if fits and result == false and rules.ticks.is_tick(price.units) {
    every row in own_closes {
      row.price is some(close) and not is_near(rules, close, actions, price)
    }
  }

  band = Day.new(rules, closes, feed).band(symbol) catch _ { return none }
  spec close = own_closes[0].price else 0
  proof {
    if fits { band_has_the_near_ticks(rules, close, actions, band, price) }
  }

  band.contains(price)
}

// Whether `price` is within its tier's percentage of the adjusted close, `value / shares` units.
// It's worded apart from the definitions in bands.stet, so that a slip in those fails a proof.
spec fn is_near(rules: Rules, close: Price, actions: [Action], price: Price) -> Bool {
  value = (close.units - references.total_dividends(actions)) * references.shares_before(actions)
  shares = references.shares_after(actions)
  distance = max(price.units * shares - value, value - price.units * shares)
  any tier in rules.tiers.rows {
    is_highest_reached(tier, rules.tiers.rows, value, shares)
      and distance * 100 * 10_000 <= value * tier.percent.units
  }
}

spec fn is_highest_reached(tier: Tier, tiers: [Tier], value: Int, shares: Int) -> Bool {
  tier.from.units * shares <= value
    and every other in tiers { other.from <= tier.from or value < other.from.units * shares }
}

proof fn band_has_the_near_ticks(
  rules: Rules,
  close: Price,
  actions: [Action],
  band: Band,
  price: Price,
) {
  require rules.band(close, actions) returns same and same == band

  claim if band.lower <= price <= band.upper { is_near(rules, close, actions, price) }
  claim if rules.ticks.is_tick(price.units) and is_near(rules, close, actions, price) {
    band.lower <= price <= band.upper
  }

  value = (close.units - references.total_dividends(actions)) * references.shares_before(actions)
  shares = references.shares_after(actions)
  tiers = rules.tiers.rows

  // The first tier starts at 0, so some tier is reached.
  at = tiers.find_last_where(tier => tier.from.units * shares <= value) else return

  // That's the tier that `is_near` asks for, and the band has its percentage.
  prove is_highest_reached(tiers[at], tiers, value, shares)
  prove band.percent == tiers[at].percent
}
