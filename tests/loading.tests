// These see only what a user's tests would.

import price_bands { ActionFeed, LoadError, PriceFile }
import sim
import tasks
import ./helpers { failure_message, load }

with price_bands

test "a day is loaded from the two paths that were named" {
  PriceFile.set_close("ACME", 100)
  ActionFeed.add_split("ACME", new_shares: 2, old_shares: 1)
  ActionFeed.add_dividend("ACME", 4)
  band = load().band("ACME")
  expect band.lower == 43.2 and band.upper == 52.8
  expect PriceFile.read_closes.calls[0].args.path == "closes.csv"
  expect ActionFeed.read_actions.calls[0].args.path == "actions.csv"
}

test "the fake price file keeps a symbol's latest close" {
  PriceFile.set_close("ACME", 100)
  PriceFile.set_close("ACME", 80)
  expect load().band("ACME").reference == 80
}

test "an action under another spelling is noticed, whatever the source" {
  PriceFile.set_close("RDS A", 60)
  ActionFeed.add_dividend("rds/a", 2)
  expect load().band("RDS A") fails :unmatched_action
}

test "there are no bands without the action feed" {
  PriceFile.set_close("ACME", 100)
  ActionFeed.read_actions.answer_next(each(:failed(:missing), :timed_out, :canceled, :malformed))
  expect load() fails LoadError { path: "actions.csv", .. }
}

test "there are no bands without the price file" {
  PriceFile.read_closes.answer_next(each(:failed(:missing), :timed_out, :canceled, :malformed))
  expect load() fails LoadError { path: "closes.csv", .. }
}

test "a read that was cut off says so" {
  PriceFile.read_closes.answer_next(:timed_out)
  expect load() fails LoadError { path: "closes.csv", problem: :timed_out }
  ActionFeed.read_actions.answer_next(:canceled)
  expect load() fails LoadError { path: "actions.csv", problem: :canceled }
}

data SlowFeed {}

SlowFeed is ActionFeed {
  fn read_actions(self, _path: Str) -> ActionFeed.read_actions {
    Sim.delay(5_000)
    :ok([])
  }
}

test "the price file isn't blamed when the feed uses up the time" {
  with ActionFeed = SlowFeed {} {
    expect tasks.limit_waits(1s, () => load()) fails LoadError {
      path: "actions.csv",
      problem: :timed_out,
    }
  }
}

test "the price file's failure is passed on, with its reason" {
  (answer, message): (PriceFile.read_closes, Text) = each(
    (:failed(:missing), "closes.csv is missing"),
    (:failed(:invalid(7, "bad")), "closes.csv, line 7: bad"),
    (:timed_out, "reading closes.csv timed out"),
    (:canceled, "reading closes.csv was canceled"),
    (:malformed, "closes.csv can't be read: the call to its provider broke"),
  )

  PriceFile.read_closes.answer_next(answer)
  expect failure_message(() => load()) == message
}

test "the action feed's failure is passed on, with its reason" {
  (answer, message): (ActionFeed.read_actions, Text) = each(
    (:failed(:missing), "actions.csv is missing"),
    (:failed(:invalid(7, "bad")), "actions.csv, line 7: bad"),
    (:timed_out, "reading actions.csv timed out"),
    (:canceled, "reading actions.csv was canceled"),
    (:malformed, "actions.csv can't be read: the call to its provider broke"),
  )

  ActionFeed.read_actions.answer_next(answer)
  expect failure_message(() => load()) == message
}
