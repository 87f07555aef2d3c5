import ./samples { split }

// Whether the reference is exactly `price / divisor`.
fn Reference.equals(self, price: Price, divisor: u64 = 1) -> Bool {
  @numerator.checked_mul(U128 { low: divisor })
    == u128.mul_wide(u64(price.units), u64(@denominator))
}

test "a close with no actions is its own reference" { expect adjust(41.37, []).equals(41.37) }

test "a split divides the close, and a reverse split multiplies it" {
  expect adjust(100, [split(2, 1)]).equals(50)
  expect adjust(0.42, [split(1, 10)]).equals(4.2)
}

test "a split that doesn't come out evenly isn't rounded" {
  expect adjust(100, [split(3, 1)]).equals(100, 3)
  expect adjust(100, [split(3, 1), split(1, 3)]).equals(100)
}

test "dividends come off before the split, wherever they're listed" {
  expect adjust(100, [split(2, 1), :dividend(3), :dividend(1)]).equals(48)
  expect adjust(100, [:dividend(3), split(2, 1), :dividend(1)]).equals(48)
  expect adjust(100, [:dividend(1), :dividend(3), split(2, 1)]).equals(48)
}

test "the largest close and ratio are held exactly" {
  largest = Price.units(Int.max_value())
  expect adjust(largest, [split(Int.max_value(), Int.max_value())]).equals(largest)
}

test "a close with nothing left of it is refused" {
  expect adjust(0, []) fails :no_value_left
  expect adjust(5, [:dividend(2), :dividend(each(3, 4))]) fails :no_value_left
  expect adjust(5, [:dividend(4.99999999)]).equals(0.00000001)
}

test "splits whose combined ratio doesn't fit are refused" {
  expect adjust(5, [split(1 << 32, 1), split(1 << 31, 1)]) fails :too_large
  expect adjust(5, [split(1, 1 << 32), split(1, 1 << 31)]) fails :too_large
}
