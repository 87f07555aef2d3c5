// Derives static price bands from a reference price that's adjusted for splits and dividends.

pub module

must not panic

import ./bands
import ./days
import ./prices
import ./references
import ./refusals
import ./ticks
import ./tiers

pub type Price = prices.Price
pub type Percent = prices.Percent
pub type Shares = prices.Shares

pub type TickStep = ticks.TickStep
pub type TickGrid = ticks.TickGrid
pub type GridError = ticks.GridError

pub type Tier = tiers.Tier
pub type Tiers = tiers.Tiers
pub type TierError = tiers.TierError

pub type Action = references.Action
pub type Split = references.Split
pub type Refusal = refusals.Refusal

pub type Rules = bands.Rules
pub type Band = bands.Band

pub type Close = days.Close
pub type CorporateAction = days.CorporateAction
pub type Outcome = days.Outcome
pub type Day = days.Day
