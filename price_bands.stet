// Derives static price bands from a reference price that's adjusted for splits and dividends.

pub module

must not panic

import ./prices
import ./ticks

pub type Price = prices.Price

pub type TickStep = ticks.TickStep
pub type TickGrid = ticks.TickGrid
pub type GridError = ticks.GridError
