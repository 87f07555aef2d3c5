import ./samples { split }

// Whether the reference is exactly `price / divisor`.
fn Reference.equals(self, price: Price, divisor: u64 = 1) -> Bool {
  @numerator.checked_mul(U128 { low: divisor })
    == u128.mul_wide(u64(price.units), u64(@denominator))
}

test "a close with no actions is its own reference" { expect adjust(41.37, []).equals(41.37) }

test "a split divides the close, and a reverse split multiplies it" {
  expect adjust(100, [split(2, 1)]).equals(50)
  expect adjust(0.42, [split(1, 10)]).equals(4.2)
}

test "a split that doesn't come out evenly isn't rounded" {
  expect adjust(100, [split(3, 1)]).equals(100, 3)
  expect adjust(100, [split(3, 1), split(1, 3)]).equals(100)
}

test "dividends come off before the split, wherever they're listed" {
  expect adjust(100, [split(2, 1), :dividend(3), :dividend(1)]).equals(48)
  expect adjust(100, [:dividend(3), split(2, 1), :dividend(1)]).equals(48)
  expect adjust(100, [:dividend(1), :dividend(3), split(2, 1)]).equals(48)
}

test "the largest close and ratio are held exactly" {
  largest = Price.units(Int.max_value())
  expect adjust(largest, [split(Int.max_value(), Int.max_value())]).equals(largest)
}

test "a close with nothing left of it is refused" {
  expect adjust(0, []) fails :no_value_left
  expect adjust(5, [:dividend(2), :dividend(each(3, 4))]) fails :no_value_left
  expect adjust(5, [:dividend(4.99999999)]).equals(0.00000001)
}

test "splits whose combined ratio doesn't fit are refused" {
  expect adjust(5, [split(1 << 32, 1), split(1 << 31, 1)]) fails :too_large
  expect adjust(5, [split(1, 1 << 32), split(1, 1 << 31)]) fails :too_large
}

test "in turn, a dividend is per new share after a split, and per old share before it" {
  expect adjust_in_turn(100, []).equals(100)
  expect adjust_in_turn(100, [split(2, 1), :dividend(4)]).equals(46)
  expect adjust_in_turn(100, [:dividend(4), split(2, 1)]).equals(48)
}

test "nothing is rounded between one action and the next" {
  expect adjust_in_turn(10, [split(3, 1), :dividend(1)]).equals(7, 3)
  expect adjust_in_turn(10, [split(3, 1), :dividend(1), split(1, 3)]).equals(7)
}

test "on the way, a share may be worth more than the largest price" {
  largest = Price.units(Int.max_value())
  most = Int.max_value()
  expect adjust_in_turn(largest, [split(1, most), split(most, 1)]).equals(largest)
}

test "in turn, a close with nothing left of it is refused" {
  expect adjust_in_turn(0, []) fails :no_value_left
  expect adjust_in_turn(10, [split(2, 1), :dividend(each(5, 6))]) fails :no_value_left
  expect adjust_in_turn(10, [split(2, 1), :dividend(4.99999999)]).equals(0.00000001)
}

test "the first action that goes wrong decides the refusal" {
  (first, second) =
    each((split(1 << 32, 1), split(1 << 31, 1)), (split(1, 1 << 32), split(1, 1 << 31)))

  expect adjust_in_turn(5, [first, second, :dividend(5)]) fails :too_large
  expect adjust_in_turn(5, [:dividend(5), first, second]) fails :no_value_left
}

fn answer_of(adjusted: fn() -> Reference fails Refusal) -> (Reference?, Refusal?) {
  (adjusted() catch refusal { return (none, refusal) }, none)
}

test "with the dividends first, going in turn is the same as one day's adjustment" (
  close: Price,
  actions: List<Action>,
) {
  dividends_first = actions.sorted_by(action => action is :split(_))
  expect answer_of(() => adjust_in_turn(close, dividends_first))
    == answer_of(() => adjust(close, actions))
}
