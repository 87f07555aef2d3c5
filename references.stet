// Adjusts a close for corporate actions, with no rounding.

import u128 { U128 }
import ./prices { Price, Shares }
import ./refusals { Refusal }

// Holders get `new_shares` in place of every `old_shares`. A 5% stock dividend is 21 for 20.
pub data Split { new_shares: Shares, old_shares: Shares }

// A dividend is cash for each share that's held just before its ex-date. So it's per old share of a
// split on that date, and per new share of an earlier one. An undated day has only one ex-date.
pub type Action = split(Split) | dividend(Price)

// An exact price of `numerator / denominator` units.
pub data Reference { numerator: U128, denominator: Shares }

// Takes all the dividends off the close, and then applies all the splits. Applying each action in
// turn would make the answer depend on how the feed happens to be sorted.
pub fn adjust(close: Price, actions: [Action]) -> Reference fails Refusal {
  spec value = close.units - total_dividends(actions)
  spec old_shares = shares_before(actions)
  spec new_shares = shares_after(actions)

  claim if value <= 0 {
    fails :no_value_left
  } else if max(old_shares, new_shares) > Int.max_value() {
    fails :too_large
  } else {
    succeeds and result.numerator.value() == value * old_shares and result.denominator == new_shares
  }

  left = less_dividends(close, actions) else fail :no_value_left
  before = multiply(actions.map(action => action.ratio().old_shares)) else fail :too_large
  after = multiply(actions.map(action => action.ratio().new_shares)) else fail :too_large
  Reference { numerator: u128.mul_wide(u64(left.units), u64(before)), denominator: after }
}

// Applies the actions one at a time, as they're listed, so a dividend after a split is per new
// share. The caller has to put them in an order that doesn't depend on the feed's.
pub fn adjust_in_turn(close: Price, actions: [Action]) -> Reference fails Refusal {
  claim succeeds == every count in 0..=actions.size { is_sound(close, actions[..count]) }
  claim if succeeds {
    result.numerator.value() == value_in_turn(close, actions)
      and result.denominator == shares_after(actions)
  }

  // The first action that goes wrong decides the refusal.
  claim if fails refusal {
    any count in 0..=actions.size { stops_at(close, actions, count, refusal) }
  }

  prove if close == 0 { stops_at(close, actions, 0, :no_value_left) }
  if close == 0 { fail :no_value_left }
  var value = U128 { low: u64(close.units) }, before: Shares = 1, after: Shares = 1
  for at, action in actions {
    invariant value.value() == value_in_turn(close, actions[..at])
    invariant before == shares_before(actions[..at]) and after == shares_after(actions[..at])
    invariant every count in 0..=at { is_sound(close, actions[..count]) }
    invariant value.value() <= close.units * before

    spec done = actions[..at + 1]
    prove done[..at] == actions[..at]
    prove shares_before(done) == before * old_side(action)
    prove shares_after(done) == after * new_side(action)
    prove if not is_sound(close, done) {
      if value_in_turn(close, done) <= 0 {
        stops_at(close, actions, at + 1, :no_value_left)
      } else {
        stops_at(close, actions, at + 1, :too_large)
      }
    }

    match action {
      :dividend(amount) => {
        paid = u128.mul_wide(u64(amount.units), u64(after))
        value = value.checked_sub(paid) else fail :no_value_left
        if value == u128.zero { fail :no_value_left }
      }
      :split(split) => {
        before = before.checked_mul(split.old_shares) else fail :too_large
        after = after.checked_mul(split.new_shares) else fail :too_large
        value = value.checked_mul(U128 { low: u64(split.old_shares) })
          else panic("it's at most the close times the old shares, and each fits in an Int")
      }
    }
  }

  Reference { numerator: value, denominator: after }
}

// Returns none if the dividends leave nothing.
fn less_dividends(close: Price, actions: [Action]) -> Price? {
  claim (result is none) == (total_dividends(actions) >= close.units)
  claim if result is some(left) { left.units == close.units - total_dividends(actions) }

  var left = close
  for action in actions {
    if action.cash() >= left { return none }
    left -= action.cash()
  }

  if left == 0 { none } else { left }
}

// Returns none if the product doesn't fit.
fn multiply(factors: [Shares]) -> Shares? {
  claim (result is none) == (product(factors) > Int.max_value())
  claim if result is some(total) { total == product(factors) }

  var total: Shares = 1
  for factor in factors { total = try total.checked_mul(factor) }
  total
}

table Action.cash(self) -> Price {
  :dividend(amount) => amount
  :split(_)         => 0
}

table Action.ratio(self) -> Split {
  :dividend(_)  => Split { new_shares: 1, old_shares: 1 }
  :split(split) => split
}

// The claims are written in terms of these definitions, which don't share the code's helpers.

pub spec fn total_dividends(actions: [Action]) -> Int {
  actions.sum(action => if action is :dividend(amount) { amount.units } else { 0 })
}

pub spec fn shares_before(actions: [Action]) -> Int { product(actions.map(old_side)) }

pub spec fn shares_after(actions: [Action]) -> Int { product(actions.map(new_side)) }

// After each action in turn, a share is worth this many units, over `shares_after(actions)`.
pub spec fn value_in_turn(close: Price, actions: [Action]) -> Int {
  last = actions.last() else return close.units
  earlier = actions[..actions.size - 1]
  match last {
    :dividend(amount) => value_in_turn(close, earlier) - amount.units * shares_after(earlier)
    :split(split) => value_in_turn(close, earlier) * split.old_shares
  }
}

// Whether these actions leave some value, and the shares that they multiply to fit.
pub spec fn is_sound(close: Price, actions: [Action]) -> Bool {
  value_in_turn(close, actions) > 0
    and max(shares_before(actions), shares_after(actions)) <= Int.max_value()
}

// All is well until `count` actions have been applied, and then `refusal` says what's wrong.
pub spec fn stops_at(close: Price, actions: [Action], count: Int, refusal: Refusal) -> Bool {
  0 <= count <= actions.size
    and (every fewer in 0..count { is_sound(close, actions[..fewer]) })
    and not is_sound(close, actions[..count])
    and if value_in_turn(close, actions[..count]) <= 0 {
      refusal is :no_value_left
    } else {
      refusal is :too_large
    }
}

spec fn old_side(action: Action) -> Int {
  if action is :split(split) { split.old_shares } else { 1 }
}

spec fn new_side(action: Action) -> Int {
  if action is :split(split) { split.new_shares } else { 1 }
}

spec fn product(factors: [Int]) -> Int {
  claim if every factor in factors { factor >= 1 } { result >= 1 }

  last = factors.last() else return 1
  product(factors[..factors.size - 1]) * last
}

// A day's actions come to the same totals in any order.
pub proof fn totals_ignore_order(a: [Action], b: [Action]) {
  require is_permutation(a, b)

  claim total_dividends(a) == total_dividends(b)
  claim shares_before(a) == shares_before(b) and shares_after(a) == shares_after(b)

  product_ignores_order(a.map(old_side), b.map(old_side))
  product_ignores_order(a.map(new_side), b.map(new_side))
}

// By induction: take the last factor off `a`, and the same factor out of `b`.
proof fn product_ignores_order(a: [Int], b: [Int]) {
  require is_permutation(a, b)

  claim product(a) == product(b)

  last = a.last() else return
  at = b.find(last) else return
  factor_out(b, at)
  product_ignores_order(a[..a.size - 1], b.without(at))
}

proof fn factor_out(factors: [Int], at: Int) {
  require 0 <= at < factors.size

  claim product(factors) == product(factors.without(at)) * factors[at]

  if at < factors.size - 1 { factor_out(factors[..factors.size - 1], at) }
}
