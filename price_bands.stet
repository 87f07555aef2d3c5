// Derives static price bands from a reference price that's adjusted for splits and dividends.

pub module

// The CSV library's decoder is recursive, which rules out `must not panic` here. days.stet has it.
must only panic explicitly

import grants
import ./bands
import ./csv_formats
import ./dated_days
import ./days
import ./due_actions
import ./last_closes
import ./prices
import ./references
import ./refusals
import ./tallies { are_same_rows }
import ./ticks
import ./tiers
import ./verdicts
import ./windows

pub type Price = prices.Price
pub type Percent = prices.Percent
pub type Shares = prices.Shares

pub type TickStep = ticks.TickStep
pub type TickGrid = ticks.TickGrid
pub type GridError = ticks.GridError

pub type Tier = tiers.Tier
pub type Tiers = tiers.Tiers
pub type TierError = tiers.TierError

pub type Action = references.Action
pub type Split = references.Split
pub type Refusal = refusals.Refusal

pub type Rules = bands.Rules
pub type Band = bands.Band

pub type Close = days.Close
pub type CorporateAction = days.CorporateAction
pub type Outcome = days.Outcome
pub type Day = days.Day

pub type Window = windows.Window
pub type WindowError = windows.WindowError
pub type DatedClose = last_closes.DatedClose
pub type LastClose = last_closes.LastClose
pub type DatedAction = due_actions.DatedAction
pub type AppliedAction = due_actions.AppliedAction
pub type Origin = verdicts.Origin
pub type DatedDay = dated_days.DatedDay

// Why a source couldn't be read in full. `invalid` holds a line number, and what's wrong there.
pub type ReadProblem = missing | unreadable(Text) | invalid(Int, Text) | timed_out | canceled

pub data LoadError { path: Text, problem: ReadProblem }

LoadError is Shown {
  fn text(self) -> Text {
    match @problem {
      :missing => "{@path} is missing"
      :unreadable(reason) => "{@path} can't be read: {reason}"
      :invalid(line, reason) => "{@path}, line {line}: {reason}"
      :timed_out => "reading {@path} timed out"
      :canceled => "reading {@path} was canceled"
    }
  }
}

// The two sources. A provider returns all of the rows at `path`, or else fails. The paths are text,
// and the operations don't say `reads path`, since only a fully trusted package may call one that
// does. The provider decides what a path can reach.
pub port ActionFeed {
  read_actions(path: Str) readonly within forever -> ok(List<CorporateAction>) | failed(ReadProblem)
}

pub port PriceFile {
  read_closes(path: Str) readonly within forever -> ok(List<Close>) | failed(ReadProblem)
}

// Reads the last closes and the day's corporate actions, and sets each instrument's band.
pub fn load(rules: Rules, closes_path: Str, actions_path: Str) -> Day fails LoadError
    uses ActionFeed, PriceFile {
  // Without the feed, a close that needs adjusting would look like one that doesn't.
  claim if succeeds {
    any PriceFile.read_closes(first_path) returned :ok(close_rows) {
      any ActionFeed.read_actions(second_path) returned :ok(action_rows) {
        first_path == closes_path
          and second_path == actions_path
          and identical(result, Day.new(rules, close_rows, action_rows))
      }
    }
  }

  // The feed gave those rows both before the closes were read and after, so they're of one version.
  claim before PriceFile.read_closes(_) { ActionFeed.read_actions(actions_path) called }
  claim if succeeds {
    after PriceFile.read_closes(_) returned _ {
      ActionFeed.read_actions(actions_path) returned :ok(_)
    }
  }

  claim if succeeds {
    every ActionFeed.read_actions returned answer {
      every ActionFeed.read_actions returned other {
        answer is :ok(a) and other is :ok(b) and is_permutation(a, b)
      }
    }
  }

  // It only fails if a source gave no rows, or the feed's changed, and then it names that source.
  claim if fails error {
    (error.path == closes_path and gave_no_closes(closes_path))
      or (error.path == actions_path and gave_no_actions(actions_path))
      or (error.path == actions_path and error.problem is :unreadable(_) and gave_other_actions())
  }

  (closes, actions) =
    load_together(() => load_closes(closes_path), () => load_actions(actions_path), actions_path)

  Day.new(rules, closes, actions)
}

spec fn gave_no_closes(path: Str) -> Bool {
  PriceFile.read_closes(path) called and not PriceFile.read_closes returned :ok(_)
}

spec fn gave_no_actions(path: Str) -> Bool {
  any ActionFeed.read_actions(asked) returned answer { asked == path and answer is not :ok(_) }
}

spec fn gave_other_actions() -> Bool {
  any ActionFeed.read_actions returned :ok(a) {
    any ActionFeed.read_actions returned :ok(b) { not is_permutation(a, b) }
  }
}

fn load_closes(path: Str) -> List<Close> {
  problem: ReadProblem = match PriceFile.read_closes(path) {
    :ok(closes) => return closes
    :failed(reason) => reason
    :timed_out => :timed_out
    :canceled => :canceled
    :malformed => :unreadable("the call to its provider broke")
  }

  fail LoadError { path, problem }
}

fn load_actions(path: Str) -> List<CorporateAction> {
  problem: ReadProblem = match ActionFeed.read_actions(path) {
    :ok(actions) => return actions
    :failed(reason) => reason
    :timed_out => :timed_out
    :canceled => :canceled
    :malformed => :unreadable("the call to its provider broke")
  }

  fail LoadError { path, problem }
}

// The two sources of a dated day. They're ports of their own, so that a provider of undated rows
// needn't have dates. A provider returns all of its rows, and the day leaves out what it doesn't
// need.
pub port DatedActionFeed {
  read_dated_actions(path: Str) readonly within forever
    -> ok(List<DatedAction>) | failed(ReadProblem)
}

pub port DatedPriceFile {
  read_dated_closes(path: Str) readonly within forever -> ok(List<DatedClose>) | failed(ReadProblem)
}

// Reads closes and actions of many dates, and sets each instrument's band for the trading date.
pub fn load_dated(rules: Rules, window: Window, closes_path: Str, actions_path: Str) -> DatedDay
    fails LoadError uses DatedActionFeed, DatedPriceFile {
  claim if succeeds {
    any DatedPriceFile.read_dated_closes(first_path) returned :ok(close_rows) {
      any DatedActionFeed.read_dated_actions(second_path) returned :ok(action_rows) {
        first_path == closes_path
          and second_path == actions_path
          and identical(result, DatedDay.new(rules, window, close_rows, action_rows))
      }
    }
  }

  // The feed gave those rows both before the closes were read and after, so they're of one version.
  claim before DatedPriceFile.read_dated_closes(_) {
    DatedActionFeed.read_dated_actions(actions_path) called
  }

  claim if succeeds {
    after DatedPriceFile.read_dated_closes(_) returned _ {
      DatedActionFeed.read_dated_actions(actions_path) returned :ok(_)
    }
  }

  claim if succeeds {
    every DatedActionFeed.read_dated_actions returned answer {
      every DatedActionFeed.read_dated_actions returned other {
        answer is :ok(a) and other is :ok(b) and is_permutation(a, b)
      }
    }
  }

  // It only fails if a source gave no rows, or the feed's changed, and then it names that source.
  claim if fails error {
    (error.path == closes_path and gave_no_dated_closes(closes_path))
      or (error.path == actions_path and gave_no_dated_actions(actions_path))
      or (error.path == actions_path
        and error.problem is :unreadable(_)
        and gave_other_dated_actions())
  }

  (closes, actions) = load_together(
    () => load_dated_closes(closes_path),
    () => load_dated_actions(actions_path),
    actions_path,
  )

  DatedDay.new(rules, window, closes, actions)
}

spec fn gave_no_dated_closes(path: Str) -> Bool {
  DatedPriceFile.read_dated_closes(path) called
    and not DatedPriceFile.read_dated_closes returned :ok(_)
}

spec fn gave_no_dated_actions(path: Str) -> Bool {
  any DatedActionFeed.read_dated_actions(asked) returned answer {
    asked == path and answer is not :ok(_)
  }
}

spec fn gave_other_dated_actions() -> Bool {
  any DatedActionFeed.read_dated_actions returned :ok(a) {
    any DatedActionFeed.read_dated_actions returned :ok(b) { not is_permutation(a, b) }
  }
}

fn load_dated_closes(path: Str) -> List<DatedClose> {
  problem: ReadProblem = match DatedPriceFile.read_dated_closes(path) {
    :ok(closes) => return closes
    :failed(reason) => reason
    :timed_out => :timed_out
    :canceled => :canceled
    :malformed => :unreadable("the call to its provider broke")
  }

  fail LoadError { path, problem }
}

fn load_dated_actions(path: Str) -> List<DatedAction> {
  problem: ReadProblem = match DatedActionFeed.read_dated_actions(path) {
    :ok(actions) => return actions
    :failed(reason) => reason
    :timed_out => :timed_out
    :canceled => :canceled
    :malformed => :unreadable("the call to its provider broke")
  }

  fail LoadError { path, problem }
}

// Reads the feed before the closes and again after them. If it's the same, then it goes with those
// closes, whichever version they're of. Reading the closes twice would usually cost far more.
fn load_together<CloseRow: Owned, ActionRow: Key + Copy + Owned>(
  read_closes: fn() -> List<CloseRow> fails LoadError,
  read_actions: fn() -> List<ActionRow> fails LoadError,
  actions_path: Str,
) -> (List<CloseRow>, List<ActionRow>) fails LoadError {
  actions = read_actions() catch feed_error {
    // If both sources fail, the price file is named, unless the feed had used up the time.
    _ = read_closes() catch error {
      if error.problem is not :canceled or feed_error.problem is :canceled { fail error }
    }

    fail feed_error
  }

  closes = read_closes()
  if not are_same_rows(actions, read_actions()) {
    fail LoadError { path: actions_path, problem: :unreadable("the files changed during the load") }
  }

  (closes, actions)
}

// Provides the sources from CSV files. Paths are relative to `folder`, and can't leave it.
pub data CsvFolder { folder: grants.Readable }

pub CsvFolder is PriceFile {
  fn read_closes(self, path: Str) -> PriceFile.read_closes uses files.read {
    // Rows only come from the whole text of the file that was named.
    claim if result is :ok(rows) {
      any grants.Readable.read(_, name, _) returned whole {
        name == path
          and whole.utf8() is some(contents)
          and csv_formats.parse_closes(contents) returns parsed
          and parsed == rows
      }
    }

    // It only fails if the read does, or the file isn't text, or the text is refused.
    claim grants.Readable.read(name: path) called
    claim every grants.Readable.read returned whole {
      if whole.utf8() is some(contents) {
        result is :ok(_) or csv_formats.parse_closes(contents) fails _
      }
    }

    text = @read_text(path) catch problem { return :failed(problem) }
    :ok(csv_formats.parse_closes(text) catch e { return :failed(:invalid(e.line, e.reason)) })
  }
}

pub CsvFolder is ActionFeed {
  fn read_actions(self, path: Str) -> ActionFeed.read_actions uses files.read {
    // A read that fails in any way is never taken for a day without actions.
    claim if result is :ok(rows) {
      any grants.Readable.read(_, name, _) returned whole {
        name == path
          and whole.utf8() is some(contents)
          and csv_formats.parse_actions(contents) returns parsed
          and parsed == rows
      }
    }

    // It only fails if the read does, or the file isn't text, or the text is refused.
    claim grants.Readable.read(name: path) called
    claim every grants.Readable.read returned whole {
      if whole.utf8() is some(contents) {
        result is :ok(_) or csv_formats.parse_actions(contents) fails _
      }
    }

    text = @read_text(path) catch problem { return :failed(problem) }
    :ok(csv_formats.parse_actions(text) catch e { return :failed(:invalid(e.line, e.reason)) })
  }
}

pub CsvFolder is DatedPriceFile {
  fn read_dated_closes(self, path: Str) -> DatedPriceFile.read_dated_closes uses files.read {
    // Rows only come from the whole text of the file that was named.
    claim if result is :ok(rows) {
      any grants.Readable.read(_, name, _) returned whole {
        name == path
          and whole.utf8() is some(contents)
          and csv_formats.parse_dated_closes(contents) returns parsed
          and parsed == rows
      }
    }

    // It only fails if the read does, or the file isn't text, or the text is refused.
    claim grants.Readable.read(name: path) called
    claim every grants.Readable.read returned whole {
      if whole.utf8() is some(contents) {
        result is :ok(_) or csv_formats.parse_dated_closes(contents) fails _
      }
    }

    text = @read_text(path) catch problem { return :failed(problem) }
    :ok(csv_formats.parse_dated_closes(text) catch e { return :failed(:invalid(e.line, e.reason)) })
  }
}

pub CsvFolder is DatedActionFeed {
  fn read_dated_actions(self, path: Str) -> DatedActionFeed.read_dated_actions uses files.read {
    // A read that fails in any way is never taken for a feed without actions.
    claim if result is :ok(rows) {
      any grants.Readable.read(_, name, _) returned whole {
        name == path
          and whole.utf8() is some(contents)
          and csv_formats.parse_dated_actions(contents) returns parsed
          and parsed == rows
      }
    }

    // It only fails if the read does, or the file isn't text, or the text is refused.
    claim grants.Readable.read(name: path) called
    claim every grants.Readable.read returned whole {
      if whole.utf8() is some(contents) {
        result is :ok(_) or csv_formats.parse_dated_actions(contents) fails _
      }
    }

    text = @read_text(path) catch problem { return :failed(problem) }
    :ok(csv_formats.parse_dated_actions(text) catch e {
      return :failed(:invalid(e.line, e.reason))
    })
  }
}

fn CsvFolder.read_text(self, path: Str) -> Text fails ReadProblem {
  bytes = @folder.read(path) catch e {
    match e.reason {
      :missing => fail :missing
      :canceled => fail :canceled
      else => fail :unreadable("{e.reason}")
    }
  }

  if bytes.utf8() is some(text) { return text }

  // A file that was cut off inside a character isn't UTF-8 either, but it's the cut that matters.
  start = bytes.trim_partial_char().utf8() else fail :unreadable("it isn't UTF-8 text")
  cut = csv_formats.cut_off(start)
  fail :invalid(cut.line, cut.reason)
}
