// Loading both kinds of day through the ports, as a user's tests would.

import price_bands {
  ActionFeed, DatedActionFeed, DatedPriceFile, LoadError, Price, PriceFile, ReadProblem,
}
import sim
import tasks
import ../samples { date, january }
import ./helpers { DayKind, describe, failure_message, files_changed, load, load_dated }

with price_bands

test "a day is loaded from the two paths that were named" {
  PriceFile.set_close("ACME", 100)
  ActionFeed.add_split("ACME", new_shares: 2, old_shares: 1)
  ActionFeed.add_dividend("ACME", 4)
  band = load().band("ACME")
  expect band.lower == 43.2 and band.upper == 52.8
  expect PriceFile.read_closes.calls[0].args.path == "closes.csv"
  expect ActionFeed.read_actions.calls[0].args.path == "actions.csv"
}

test "a dated day is loaded from the two paths that were named" {
  expect load_dated().day.outcomes.is_empty()
  expect DatedPriceFile.read_dated_closes.calls[0].args.path == "closes.csv"
  expect DatedActionFeed.read_dated_actions.calls[0].args.path == "actions.csv"
}

test "an instrument that last traded before its ex-dates is adjusted, from the fakes" {
  (split_day, dividend_day, lower, upper): (Int, Int, Price, Price) =
    each((5, 7, 41.40, 50.60), (7, 5, 43.20, 52.80), (5, 5, 43.20, 52.80))

  DatedPriceFile.set_close("THIN", january(4), 100)
  DatedPriceFile.set_close("THIN", january(5), none)
  DatedPriceFile.set_close("THIN", january(6), none)
  DatedActionFeed.add_split("THIN", january(split_day), new_shares: 2, old_shares: 1)
  DatedActionFeed.add_dividend("THIN", january(dividend_day), 4)
  band = load_dated().band("THIN")
  expect band.lower == lower and band.upper == upper
}

test "an action under another spelling is noticed, whatever the source" {
  PriceFile.set_close("RDS A", 60)
  ActionFeed.add_dividend("rds/a", 2)
  expect load().band("RDS A") fails :unmatched_action
}

test "there are no bands without the action feed" {
  PriceFile.set_close("ACME", 100)
  ActionFeed.read_actions.answer_next(each(:failed(:missing), :timed_out, :canceled, :malformed))
  expect load() fails LoadError { path: "actions.csv", .. }
}

test "there are no bands without the price file" {
  PriceFile.read_closes.answer_next(each(:failed(:missing), :timed_out, :canceled, :malformed))
  expect load() fails LoadError { path: "closes.csv", .. }
}

test "a read that was cut off says so" {
  PriceFile.read_closes.answer_next(:timed_out)
  expect load() fails LoadError { path: "closes.csv", problem: :timed_out }
  ActionFeed.read_actions.answer_next(:canceled)
  expect load() fails LoadError { path: "actions.csv", problem: :canceled }
}

test "a feed that changes fails the load at once, even for a row that would be left out" {
  DatedPriceFile.set_close("A", january(6), 100)
  DatedActionFeed.add_dividend("A", date("2027-03-01"), 4)
  DatedActionFeed.read_dated_actions.answer_next(:ok([]))
  expect load_dated() fails LoadError { path: "actions.csv", problem: :unreadable(files_changed) }
  expect DatedActionFeed.read_dated_actions.calls.size == 2
  expect DatedPriceFile.read_dated_closes.calls.size == 1
  expect describe(load_dated().day) == ["A: 90 to 110"]
}

data SlowFeed {}

SlowFeed is ActionFeed {
  fn read_actions(self, _path: Str) -> ActionFeed.read_actions {
    Sim.delay(5_000)
    :ok([])
  }
}

test "the price file isn't blamed when the feed uses up the time" {
  with ActionFeed = SlowFeed {} {
    expect tasks.limit_waits(1s, () => load()) fails LoadError {
      path: "actions.csv",
      problem: :timed_out,
    }
  }
}

// Each way that a read can fail, and what a person is told of the file `@`.
table Fault | case_name: Str | problem: ReadProblem? | message: Str {
  missing   | "failed"       | :missing              | "@ is missing"
  invalid   | "failed"       | :invalid(7, "bad")    | "@, line 7: bad"
  timed_out | "timed_out"    | none                  | "reading @ timed out"
  canceled  | "canceled"     | none                  | "reading @ was canceled"
  malformed | "malformed"    | none                  | "@ can't be read: the call to its provider broke"
}

// What a case of an answer can hold.
trait Held builds { for_fault(fault: Fault) -> Self? }

ReadProblem is Held {
  fn for_fault(fault: Fault) -> ReadProblem? { fault.problem }
}

List<Row> is Held {
  fn for_fault(_fault: Fault) -> List<Row>? { none }
}

// Each port's answer is a type of its own, so this finds the fault's case by its name.
fn answer_for<Answer: variant of Held>(fault: Fault) -> Answer {
  for case in Answer {
    if case.name == fault.case_name {
      return case {
        for _<Part> => Part.for_fault(fault) else panic("only `failed` holds anything")
      }
    }
  }

  panic("every port has these cases")
}

test "there are no bands without the price file, and its reason is passed on" {
  (kind, fault) = (each(DayKind.all), each(Fault.all))
  match kind {
    :undated => PriceFile.read_closes.answer_next(answer_for(fault))
    :dated => DatedPriceFile.read_dated_closes.answer_next(answer_for(fault))
  }

  expect failure_message(() => kind.load()) == fault.message.replace("@", "closes.csv")
}

test "there are no bands without the feed, and its reason is passed on" {
  (kind, fault) = (each(DayKind.all), each(Fault.all))
  match kind {
    :undated => ActionFeed.read_actions.answer_next(answer_for(fault))
    :dated => DatedActionFeed.read_dated_actions.answer_next(answer_for(fault))
  }

  expect failure_message(() => kind.load()) == fault.message.replace("@", "actions.csv")
}
