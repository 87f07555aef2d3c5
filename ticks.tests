fn step(from: Price, tick: Price) -> TickStep { TickStep { from, tick } }

fn sample_grid() -> TickGrid {
  TickGrid.new([step(0, 0.0001), step(1, 0.01), step(100, 0.05)])
}

test "a price is rounded by the tick that applies at that price" {
  grid = sample_grid()
  expect grid.round_down(0.98765) == 0.9876 and grid.round_up(0.98765) == 0.9877
  expect grid.round_down(1.0001) == 1 and grid.round_up(1.0001) == 1.01
  expect grid.round_down(100.04) == 100 and grid.round_up(100.04) == 100.05
  expect grid.has(99.99) and not grid.has(100.01)
}

test "a tick stays where it is" {
  grid = sample_grid()
  price: Price = each(0.0001, 0.9999, 1, 99.99, 100, 100.05)
  expect grid.has(price) and grid.round_down(price) == price and grid.round_up(price) == price
}

test "rounding up stops at a threshold that the tick below would jump over" {
  grid = TickGrid.new([step(0, 0.03), step(1, 0.05)])
  expect grid.round_up(0.995) == 1
  expect not grid.has(1.02)
}

test "0 isn't a tick" {
  grid = sample_grid()
  expect not grid.has(0)
  expect grid.round_down(0.00009) is none
  expect grid.round_up(0) == 0.0001
}

test "there's no tick above the largest price" {
  expect sample_grid().round_up(Price.units(Int.max_value())) is none
}

test "a table that doesn't give every price one grid is refused" {
  expect TickGrid.new([]) fails :not_from_zero
  expect TickGrid.new([step(1, 0.01)]) fails :not_from_zero
  expect TickGrid.new([step(0, 0.01), step(5, 0.05), step(each(2, 5), 0.1)]) fails :out_of_order(2)
  expect TickGrid.new([step(0, 0.01), step(5, 0)]) fails :zero_tick(1)
  expect TickGrid.new([step(0, 0.01), step(5.01, 0.05)]) fails :starts_off_tick(1)
}
