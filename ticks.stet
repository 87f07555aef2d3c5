// The tick grid, whose tick size changes at price thresholds, and rounding onto it.

import ./prices { Price }

// Prices move by `tick` from `from`, inclusive, up to where the next step starts.
pub data TickStep { from: Price, tick: Price }

// Each case with a number holds the index of the first step that's wrong.
pub type GridError = not_from_zero | out_of_order(Int) | zero_tick(Int) | starts_off_tick(Int)

GridError is Shown {
  fn text(self) -> Text {
    match self {
      :not_from_zero => "the first tick step has to start at 0"
      :out_of_order(i) => "the tick step at index {i} doesn't start above the one before it"
      :zero_tick(i) => "the tick step at index {i} has a tick of 0"
      :starts_off_tick(i) => "the tick step at index {i} doesn't start at a multiple of its tick"
    }
  }
}

// The prices that an instrument can trade at. 0 isn't one of them.
pub type TickGrid { pub readonly steps: List<TickStep> }
  claim are_valid(@steps)

pub fn TickGrid.new(steps: [TickStep]) -> TickGrid fails GridError {
  claim succeeds == are_valid(steps)
  claim if succeeds { result.steps == steps }

  // A refusal points at the first step that's wrong, and says something true of it.
  claim if fails error {
    match error {
      :not_from_zero => steps.size == 0 or steps[0].from != 0
      :out_of_order(i) => is_reached(steps, i) and i > 0 and steps[i].from <= steps[i - 1].from
      :zero_tick(i) => is_reached(steps, i) and steps[i].tick == 0
      :starts_off_tick(i) => is_reached(steps, i)
        and steps[i].tick > 0
        and steps[i].from.units % steps[i].tick.units != 0
    }
  }

  if steps.is_empty() or steps[0].from != 0 { fail :not_from_zero }
  for i, step in steps {
    if i > 0 and step.from <= steps[i - 1].from { fail :out_of_order(i) }
    if step.tick == 0 { fail :zero_tick(i) }

    // Otherwise there would be two possible grids, one counted from 0 and one from the threshold.
    if step.from.units % step.tick.units != 0 { fail :starts_off_tick(i) }
  }

  TickGrid { steps }
}

// Whether `price` is on the grid that applies at that price.
pub fn TickGrid.has(self, price: Price) -> Bool {
  claim result == @is_tick(price.units)

  price > 0 and price.units % @steps[@step_at(price)].tick.units == 0
}

// Returns the highest tick at or below `price`, or none if `price` is below the first tick.
pub fn TickGrid.round_down(self, price: Price) -> Price? {
  claim if result is some(tick) { @is_tick(tick.units) and tick <= price }
  claim every other in 0..=price.units {
    if @is_tick(other) { result is some(tick) and other <= tick.units }
  }

  // A step starts on its own grid, so this never leaves the step.
  size = @steps[@step_at(price)].tick.units
  units = price.units / size * size
  if units == 0 { none } else { Price.units(units) }
}

// Returns the lowest tick at or above `price`, or none if that's too large for a Price.
pub fn TickGrid.round_up(self, price: Price) -> Price? {
  claim if result is some(tick) { @is_tick(tick.units) and tick >= price }
  claim every other in price.units..=Int.max_value() {
    if @is_tick(other) { result is some(tick) and tick.units <= other }
  }

  at = @step_at(price)
  size = @steps[at].tick.units
  units = i128(max(price.units.ceil_div(size), 1)) * size

  // This step's ticks stop at the next threshold, which is itself a tick.
  if @steps.get(at + 1) is some(next) and units >= next.from.units { return next.from }
  Price.units(try Int.of(units))
}

fn TickGrid.step_at(self, price: Price) -> Int {
  claim 0 <= result < @steps.size and @applies(result, price.units)

  @steps.find_last_where(step => step.from <= price) else panic("the first step starts at 0")
}

// The claims are written in terms of these definitions, which count prices in units.

spec fn are_valid(steps: [TickStep]) -> Bool {
  steps.size > 0
    and steps[0].from == 0
    and (every i, step in steps {
      every j in 0..i { steps[j].from < step.from }
    })
    and every step in steps { step.tick > 0 and step.from.units % step.tick.units == 0 }
}

// There's a step at `at`, and nothing is wrong with those before it.
spec fn is_reached(steps: [TickStep], at: Int) -> Bool {
  0 <= at < steps.size and (at == 0 or are_valid(steps[..at]))
}

spec fn TickGrid.applies(self, at: Int, price: Int) -> Bool {
  @steps[at].from.units <= price and (at == @steps.size - 1 or price < @steps[at + 1].from.units)
}

pub spec fn TickGrid.is_tick(self, price: Int) -> Bool {
  price > 0 and any at, step in @steps { @applies(at, price) and price % step.tick.units == 0 }
}
