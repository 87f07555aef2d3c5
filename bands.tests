import ./samples { rules_of, sample_rules, split }

fn Band.edges(self) -> (Price, Price) { (@lower, @upper) }

test "edges are rounded inward" {
  // 37.233 to 45.507
  band = sample_rules().band(41.37, [])
  expect band.edges() == (37.24, 45.50) and band.reference == 41.37 and band.percent == 10
}

test "a band contains its edges, and nothing beyond them" {
  band = sample_rules().band(50, [])
  expect band.contains(each(45, 50, 55))
  expect not band.contains(each(44.99999999, 55.00000001))
}

test "a band contains a price between its edges, even one that's off the grid" {
  expect sample_rules().band(50, []).contains(each(45.00000001, 50.005, 54.99999999))
}

test "each edge uses the grid at its own price, and not the reference's" {
  expect sample_rules().band(99.13, []).edges() == (89.22, 109.00)  // 89.217 to 109.043
  expect sample_rules().band(1.111, []).edges() == (0.8888, 1.33)   // 0.8888 to 1.3332
}

test "the adjusted reference chooses the tier" {
  expect sample_rules().band(600, []).percent == 5
  expect sample_rules().band(600, [split(2, 1)]).percent == 10
  expect sample_rules().band(9, [split(3, 1)]).percent == 10
  expect sample_rules().band(8.99999999, [split(3, 1)]).percent == 20
}

test "edges come from the exact reference, and not a rounded one" {
  // 20% above 2.50 / 3 is exactly 1, which 0.83333333 would fall short of.
  band = sample_rules().band(2.5, [split(3, 1)])
  expect band.reference == 0.83333333 and band.edges() == (0.6667, 1)
}

test "a band with no tick in it is refused, and one with a single tick isn't" {
  rules = rules_of([(0, 1)], [(0, 1)])
  expect rules.band(each(0.5, 10.5), []) fails :no_tick_in_band
  expect rules.band(10.1, []).edges() == (10, 10)
}

test "a band of 100% or more starts at the first tick" {
  expect rules_of([(0, 0.01)], [(0, 100)]).band(2, []).edges() == (0.01, 4)
  expect rules_of([(0, 0.01)], [(0, 150)]).band(2, []).edges() == (0.01, 5)
}

test "products beyond 64 bits are exact" {
  band = sample_rules().band(60_000_000_000, [split(3_000_000_000_000, 1_000_000_000_000)])
  expect band.edges() == (19_000_000_000, 21_000_000_000)
}

test "a band that reaches past the largest price is refused" {
  expect sample_rules().band(90_000_000_000, []) fails :too_large
  expect sample_rules().band(1_000_000, [split(1, each(1 << 20, 1 << 62))]) fails :too_large
}

test "a band may end at the largest price, and not a unit past it" {
  rules = rules_of([(0, 0.00000001)], [(0, 100)])
  half = Int.max_value() / 2
  expect rules.band(Price.units(Int.max_value()), [split(2, 1)]).upper.units == Int.max_value()
  expect rules.band(Price.units(half + 1), []) fails :too_large
}

test "a fraction is only too large once it needs more than 128 bits" {
  // The limit is on the close in units, times the old shares, times 110% in millionths.
  unreduced = [split(1 << 62, 1 << 62)]
  rules = rules_of([(0, 0.01)], [(0, 10)])
  expect rules.band(670_790.69358943, unreduced).edges() == (603_711.63, 737_869.76)
  expect rules.band(670_790.69358944, unreduced) fails :too_large
}

test "a band can be set at a percentage that no tier has" {
  ticks = sample_rules().ticks
  exact = references.adjust(2.5, [split(3, 1)])
  band = round_inward(ticks, exact, 0.83333333, 50)
  expect band.edges() == (0.4167, 1.25) and band.percent == 50
  expect round_inward(ticks, exact, 0.83333333, 0) fails :no_tick_in_band
  expect round_inward(ticks, exact, 0.83333333, Percent.units(Int.max_value())) fails :too_large
}

// The model counts in cents, and finds the edges by trying every price.
type Cents = Int where 1 <= it <= 300
type Small = Int where 1 <= it <= 7
type WholePercent = Int where 0 <= it <= 120

fn cents(count: Int) -> Price { Price.units(count * 1_000_000) }

test "a band runs from the first to the last tick in the unrounded band" (
  close: Cents,
  dividend: Small,
  new_shares: Small,
  old_shares: Small,
  fine_tick: Small,
  coarse_tick: Small,
  ticks_to_threshold: Small,
  low_percent: WholePercent,
  high_percent: WholePercent,
) {
  threshold = coarse_tick * ticks_to_threshold * 5
  rules = rules_of(
    [(0, cents(fine_tick)), (cents(threshold), cents(coarse_tick))],
    [(0, Percent(low_percent)), (1, Percent(high_percent))],
  )

  actions = [split(new_shares, old_shares), Action.dividend(cents(dividend))]
  value = (close - dividend) * old_shares
  percent = if value >= 100 * new_shares { high_percent } else { low_percent }
  var inside = List<Int>()
  for price in 1..5000 {
    tick = if price < threshold { fine_tick } else { coarse_tick }
    if price % tick == 0 and (price * new_shares - value).abs() * 100 <= value * percent {
      inside.push(price)
    }
  }

  if value <= 0 {
    expect rules.band(cents(close), actions) fails :no_value_left
  } else if inside.is_empty() {
    expect rules.band(cents(close), actions) fails :no_tick_in_band
  } else {
    expect rules.band(cents(close), actions).edges()
      == (cents(inside[0]), cents(inside[inside.size - 1]))
  }
}
