// Derives static price bands from a reference price that's adjusted for splits and dividends.
//
// This file lists the package's types and ports. The rest of what it offers is in its two parts:
// loading.stet has `load` and `load_dated`, and csv_folder.stet has the provider `CsvFolder`.

pub module

part loading, csv_folder

// The CSV library's decoder is recursive, which rules out `must not panic` here. days.stet has it.
must only panic explicitly

import ./bands
import ./dated_days
import ./days
import ./due_actions
import ./last_closes
import ./prices
import ./references
import ./refusals
import ./ticks
import ./tiers
import ./dated_outcomes
import ./windows

pub type Price = prices.Price
pub type Percent = prices.Percent
pub type Shares = prices.Shares

pub type TickStep = ticks.TickStep
pub type TickGrid = ticks.TickGrid
pub type GridError = ticks.GridError

pub type Tier = tiers.Tier
pub type Tiers = tiers.Tiers
pub type TierError = tiers.TierError

pub type Action = references.Action
pub type Split = references.Split
pub type Refusal = refusals.Refusal

pub type Rules = bands.Rules
pub type Band = bands.Band

pub type Close = days.Close
pub type CorporateAction = days.CorporateAction
pub type Outcome = days.Outcome
pub type Day = days.Day

pub type Window = windows.Window
pub type WindowError = windows.WindowError
pub type DatedClose = last_closes.DatedClose
pub type LastClose = last_closes.LastClose
pub type DatedAction = due_actions.DatedAction
pub type AppliedAction = due_actions.AppliedAction
pub type Origin = dated_outcomes.Origin
pub type DatedDay = dated_days.DatedDay

// Why a source couldn't be read in full. `invalid` holds a line number, and what's wrong there.
pub type ReadProblem = missing | unreadable(Text) | invalid(Int, Text) | timed_out | canceled

pub data LoadError { path: Text, problem: ReadProblem }

LoadError is Shown {
  fn text(self) -> Text {
    match @problem {
      :missing => "{@path} is missing"
      :unreadable(reason) => "{@path} can't be read: {reason}"
      :invalid(line, reason) => "{@path}, line {line}: {reason}"
      :timed_out => "reading {@path} timed out"
      :canceled => "reading {@path} was canceled"
    }
  }
}

// The two sources. A provider returns all of the rows at `path`, or else fails. The paths are text,
// and the operations don't say `reads path`, since only a fully trusted package may call one that
// does. The provider decides what a path can reach.
pub port ActionFeed {
  read_actions(path: Str) readonly within forever -> ok(List<CorporateAction>) | failed(ReadProblem)
}

pub port PriceFile {
  read_closes(path: Str) readonly within forever -> ok(List<Close>) | failed(ReadProblem)
}

// The two sources of a dated day. They're ports of their own, so that a provider of undated rows
// needn't have dates. A provider returns all of its rows, and the day leaves out what it doesn't
// need.
pub port DatedActionFeed {
  read_dated_actions(path: Str) readonly within forever
    -> ok(List<DatedAction>) | failed(ReadProblem)
}

pub port DatedPriceFile {
  read_dated_closes(path: Str) readonly within forever -> ok(List<DatedClose>) | failed(ReadProblem)
}
