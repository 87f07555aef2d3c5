// Sets a band around an adjusted reference, and rounds its edges inward onto the tick grid.

import u128 { U128 }
import ./prices { Percent, Price }
import ./references { Action, Reference }
import ./refusals { Refusal }
import ./ticks { TickGrid }
import ./tiers { Tiers }

// 100%, in a Percent's units.
const whole = 1_000_000

claim Percent.units(whole) == 100

pub data Rules { ticks: TickGrid, tiers: Tiers }

// `reference` is rounded down to a Price for display. The edges come from its exact value.
pub type Band {
  pub readonly reference: Price,
  pub readonly percent: Percent,
  pub readonly lower: Price,
  pub readonly upper: Price,
}
  claim 0 < @lower <= @upper

// Whether an order at `price` can go ahead without review. Both edges are inside the band.
pub fn Band.contains(self, price: Price) -> Bool {
  claim result == (@lower.units <= price.units <= @upper.units)

  @lower <= price <= @upper
}

// Returns the band for an instrument that closed at `close` and has `actions` today.
pub fn Rules.band(self, close: Price, actions: [Action]) -> Band fails Refusal {
  spec left = close.units - references.total_dividends(actions)
  spec old_shares = references.shares_before(actions)
  spec new_shares = references.shares_after(actions)
  spec value = left * old_shares

  claim if succeeds { @is_band(result, value, new_shares) }

  // It's only refused for a true reason.
  claim succeeds or fails :no_value_left or fails :no_tick_in_band or fails :too_large
  claim (fails :no_value_left) == (left <= 0)
  claim if fails :no_tick_in_band { @has_no_tick(value, new_shares) }
  claim if fails :too_large {
    max(old_shares, new_shares) > Int.max_value() or @is_too_large(value, new_shares)
  }

  @band_around(references.adjust(close, actions))
}

// Like `band`, but applies the actions one at a time, as they're listed, and returns the exact
// reference too.
internal fn Rules.band_in_turn(self, close: Price, actions: [Action]) -> (Band, Reference)
    fails Refusal {
  spec value = references.value_in_turn(close, actions)
  spec shares = references.shares_after(actions)
  spec is_adjustable = every count in 0..=actions.size {
    references.is_sound(close, actions[..count])
  }

  claim if succeeds { is_adjustable and @is_band(result.0, value, shares) }
  claim if succeeds {
    result.1.numerator.value() == value and result.1.denominator == shares
  }

  // It's only refused for a true reason.
  claim succeeds or fails :no_value_left or fails :no_tick_in_band or fails :too_large
  claim if fails refusal {
    if is_adjustable {
      (refusal is :no_tick_in_band and @has_no_tick(value, shares))
        or (refusal is :too_large and @is_too_large(value, shares))
    } else {
      any count in 0..=actions.size { references.stops_at(close, actions, count, refusal) }
    }
  }

  exact = references.adjust_in_turn(close, actions)
  (@band_around(exact), exact)
}

internal fn Rules.band_around(self, exact: Reference) -> Band fails Refusal {
  spec value = exact.numerator.value()
  spec shares = exact.denominator

  claim if succeeds { @is_band(result, value, shares) }
  claim succeeds or fails :no_tick_in_band or fails :too_large
  claim if fails :no_tick_in_band { @has_no_tick(value, shares) }
  claim if fails :too_large { @is_too_large(value, shares) }

  // A threshold is a whole number of units, so rounding down can't take the reference below one.
  reference = scale(exact, whole, :down) else fail :too_large
  round_inward(@ticks, exact, reference, @tiers.percent_at(reference))
}

// Returns the band of `percent` around `exact`, whatever its tier. `reference` is only for display.
internal fn round_inward(
  ticks: TickGrid,
  exact: Reference,
  reference: Price,
  percent: Percent,
) -> Band fails Refusal {
  spec value = exact.numerator.value()
  spec shares = exact.denominator

  claim if succeeds {
    result.reference == reference
      and result.percent == percent
      and has_outermost_ticks(result, ticks, value, shares)
  }

  // It's only refused for a true reason.
  claim succeeds or fails :no_tick_in_band or fails :too_large
  claim if fails :no_tick_in_band { has_no_tick_at(percent, ticks, value, shares) }
  claim if fails :too_large { is_too_large_at(percent, value, shares) }

  // Ticks are whole units too, so rounding inward to a unit first doesn't skip any.
  highest = scale(exact, u64(whole) + u64(percent.units), :down) else fail :too_large

  // From 100% on, the band takes in every price below the reference.
  lowest = scale(exact, u64(max(whole - percent.units, 0)), :up) else fail :too_large

  upper = ticks.round_down(highest) else fail :no_tick_in_band
  if upper < lowest { fail :no_tick_in_band }
  lower = ticks.round_up(lowest) else panic("the upper edge is a tick at or above it")
  Band { reference, percent, lower, upper }
}

type Direction = down | up

// Returns `exact * factor / whole`, rounded to a unit, or none if that's too large.
fn scale(exact: Reference, factor: u64, direction: Direction) -> Price? {
  spec top = exact.numerator.value() * factor
  spec bottom = exact.denominator * whole

  claim if result is some(price) {
    match direction {
      :down => price.units * bottom <= top < (price.units + 1) * bottom
      :up => (price.units - 1) * bottom < top <= price.units * bottom
    }
  }

  claim if result is none { top >= 1 << 128 or top > Int.max_value() * bottom }

  product = try exact.numerator.checked_mul(U128 { low: factor })
  divisor = u128.mul_wide(u64(exact.denominator), whole)
  (quotient, remainder) = product.divmod(divisor) else panic("a denominator is at least 1")
  if quotient.high != 0 { return none }
  carry = if direction == :up and remainder != u128.zero { 1 } else { 0 }
  Price.units(try Int.of(i128(quotient.low) + carry))
}

// The claims are written in terms of these definitions. In each, the exact reference is
// `value / shares` units, and fractions are compared by multiplying out.

spec fn is_in_unrounded_band(price: Int, value: Int, shares: Int, percent: Percent) -> Bool {
  value * (whole - percent.units) <= price * shares * whole <= value * (whole + percent.units)
}

spec fn Rules.is_tier(self, at: Int, value: Int, shares: Int) -> Bool {
  rows = @tiers.rows
  rows[at].from.units * shares <= value
    and (at == rows.size - 1 or value < rows[at + 1].from.units * shares)
}

// The band has its tier's percentage, and its edges are the outermost ticks in the unrounded band.
internal spec fn Rules.is_band(self, band: Band, value: Int, shares: Int) -> Bool {
  band.reference.units * shares <= value < (band.reference.units + 1) * shares
    and (every at, tier in @tiers.rows {
      if @is_tier(at, value, shares) { band.percent == tier.percent }
    })
    and has_outermost_ticks(band, @ticks, value, shares)
}

internal spec fn has_outermost_ticks(band: Band, ticks: TickGrid, value: Int, shares: Int) -> Bool {
  ticks.is_tick(band.lower.units)
    and ticks.is_tick(band.upper.units)
    and is_in_unrounded_band(band.lower.units, value, shares, band.percent)
    and is_in_unrounded_band(band.upper.units, value, shares, band.percent)
    and every price: Int {
      if ticks.is_tick(price) and is_in_unrounded_band(price, value, shares, band.percent) {
        band.lower.units <= price <= band.upper.units
      }
    }
}

spec fn Rules.has_no_tick(self, value: Int, shares: Int) -> Bool {
  every at, tier in @tiers.rows {
    if @is_tier(at, value, shares) { has_no_tick_at(tier.percent, @ticks, value, shares) }
  }
}

internal spec fn has_no_tick_at(
  percent: Percent,
  ticks: TickGrid,
  value: Int,
  shares: Int,
) -> Bool {
  every price: Int {
    not (ticks.is_tick(price) and is_in_unrounded_band(price, value, shares, percent))
  }
}

spec fn Rules.is_too_large(self, value: Int, shares: Int) -> Bool {
  every at, tier in @tiers.rows {
    if @is_tier(at, value, shares) { is_too_large_at(tier.percent, value, shares) }
  }
}

// The unrounded upper edge is above the largest Price, or its numerator doesn't fit in 128 bits.
internal spec fn is_too_large_at(percent: Percent, value: Int, shares: Int) -> Bool {
  top = value * (whole + percent.units)
  top > Int.max_value() * shares * whole or top >= 1 << 128
}
