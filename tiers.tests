fn tier(from: Price, percent: Percent) -> Tier { Tier { from, percent } }

test "a reference at a threshold is in the tier that starts there" {
  tiers = Tiers.new([tier(0, 20), tier(3, 10), tier(50, 5)])
  expect tiers.percent_at(each(0, 2.99999999)) == 20
  expect tiers.percent_at(each(3, 49.99999999)) == 10
  expect tiers.percent_at(each(50, 1_000_000)) == 5
}

test "a table that doesn't give every reference one tier is refused" {
  expect Tiers.new([]) fails :not_from_zero
  expect Tiers.new([tier(1, 10)]) fails :not_from_zero
  expect Tiers.new([tier(0, 20), tier(3, 10), tier(each(2, 3), 5)]) fails :out_of_order(2)
}
