// Loads a day from the sources' ports.

part of price_bands

import ./same_rows { are_same_rows }

// Reads the feed before the closes and again after them. If it's the same, then it goes with those
// closes, whichever version they're of. Reading the closes twice would usually cost far more.
fn load_together<CloseRow: Owned, ActionRow: Key + Copy + Owned>(
  closes_path: Str,
  actions_path: Str,
  read_closes: fn(Str) -> List<CloseRow> fails ReadProblem,
  read_actions: fn(Str) -> List<ActionRow> fails ReadProblem,
) -> (List<CloseRow>, List<ActionRow>) fails LoadError {
  actions = rows_at(actions_path, read_actions) catch feed_error {
    // If both sources fail, the price file is named, unless the feed had used up the time.
    _ = rows_at(closes_path, read_closes) catch error {
      if error.problem is not :canceled or feed_error.problem is :canceled { fail error }
    }

    fail feed_error
  }

  closes = rows_at(closes_path, read_closes)
  if not are_same_rows(actions, rows_at(actions_path, read_actions)) {
    fail LoadError { path: actions_path, problem: :unreadable("the files changed during the load") }
  }

  (closes, actions)
}

fn rows_at<Row: Owned>(path: Str, read_source: fn(Str) -> List<Row> fails ReadProblem) -> List<Row>
    fails LoadError {
  read_source(path) catch problem { fail LoadError { path, problem } }
}

// Besides its provider's answers, a call can end as `timed_out`, `canceled` or `malformed`. Each
// port has a type of its own for those, so only the case's name can be shared.
table why_unanswered(case_name: Str) -> ReadProblem {
  "timed_out" => :timed_out
  "canceled"  => :canceled
  else        => :unreadable("the call to its provider broke")
}

// Reads the last closes and the day's corporate actions, and sets each instrument's band.
pub fn load(rules: Rules, closes_path: Str, actions_path: Str) -> Day fails LoadError
    uses ActionFeed, PriceFile {
  // Without the feed, a close that needs adjusting would look like one that doesn't.
  claim if succeeds {
    any PriceFile.read_closes(first_path) returned :ok(close_rows) {
      any ActionFeed.read_actions(second_path) returned :ok(action_rows) {
        first_path == closes_path
          and second_path == actions_path
          and identical(result, Day.new(rules, close_rows, action_rows))
      }
    }
  }

  // The feed gave those rows both before the closes were read and after, so they're of one version.
  claim before PriceFile.read_closes(_) { ActionFeed.read_actions(actions_path) called }
  claim if succeeds {
    after PriceFile.read_closes(_) returned _ {
      ActionFeed.read_actions(actions_path) returned :ok(_)
    }
  }

  claim if succeeds {
    every ActionFeed.read_actions returned answer {
      every ActionFeed.read_actions returned other {
        answer is :ok(a) and other is :ok(b) and is_permutation(a, b)
      }
    }
  }

  // It only fails if a source gave no rows, or the feed's changed, and then it names that source.
  claim if fails error {
    (error.path == closes_path and gave_no_closes(closes_path))
      or (error.path == actions_path and gave_no_actions(actions_path))
      or (error.path == actions_path and error.problem is :unreadable(_) and gave_other_actions())
  }

  (closes, actions) = load_together(
    closes_path,
    actions_path,
    path => match PriceFile.read_closes(path) {
      :ok(rows) => rows
      :failed(problem) => fail problem
      other => fail why_unanswered(other.name)
    },
    path => match ActionFeed.read_actions(path) {
      :ok(rows) => rows
      :failed(problem) => fail problem
      other => fail why_unanswered(other.name)
    },
  )

  Day.new(rules, closes, actions)
}

// Reads closes and actions of many dates, and sets each instrument's band for the trading date.
pub fn load_dated(rules: Rules, window: Window, closes_path: Str, actions_path: Str) -> DatedDay
    fails LoadError uses DatedActionFeed, DatedPriceFile {
  claim if succeeds {
    any DatedPriceFile.read_dated_closes(first_path) returned :ok(close_rows) {
      any DatedActionFeed.read_dated_actions(second_path) returned :ok(action_rows) {
        first_path == closes_path
          and second_path == actions_path
          and identical(result, DatedDay.new(rules, window, close_rows, action_rows))
      }
    }
  }

  // The feed gave those rows both before the closes were read and after, so they're of one version.
  claim before DatedPriceFile.read_dated_closes(_) {
    DatedActionFeed.read_dated_actions(actions_path) called
  }

  claim if succeeds {
    after DatedPriceFile.read_dated_closes(_) returned _ {
      DatedActionFeed.read_dated_actions(actions_path) returned :ok(_)
    }
  }

  claim if succeeds {
    every DatedActionFeed.read_dated_actions returned answer {
      every DatedActionFeed.read_dated_actions returned other {
        answer is :ok(a) and other is :ok(b) and is_permutation(a, b)
      }
    }
  }

  // It only fails if a source gave no rows, or the feed's changed, and then it names that source.
  claim if fails error {
    (error.path == closes_path and gave_no_dated_closes(closes_path))
      or (error.path == actions_path and gave_no_dated_actions(actions_path))
      or (error.path == actions_path
        and error.problem is :unreadable(_)
        and gave_other_dated_actions())
  }

  (closes, actions) = load_together(
    closes_path,
    actions_path,
    path => match DatedPriceFile.read_dated_closes(path) {
      :ok(rows) => rows
      :failed(problem) => fail problem
      other => fail why_unanswered(other.name)
    },
    path => match DatedActionFeed.read_dated_actions(path) {
      :ok(rows) => rows
      :failed(problem) => fail problem
      other => fail why_unanswered(other.name)
    },
  )

  DatedDay.new(rules, window, closes, actions)
}

// The claims are written in terms of these definitions.

spec fn gave_no_closes(path: Str) -> Bool {
  PriceFile.read_closes(path) called and not PriceFile.read_closes returned :ok(_)
}

spec fn gave_no_actions(path: Str) -> Bool {
  any ActionFeed.read_actions(asked) returned answer { asked == path and answer is not :ok(_) }
}

spec fn gave_other_actions() -> Bool {
  any ActionFeed.read_actions returned :ok(a) {
    any ActionFeed.read_actions returned :ok(b) { not is_permutation(a, b) }
  }
}

spec fn gave_no_dated_closes(path: Str) -> Bool {
  DatedPriceFile.read_dated_closes(path) called
    and not DatedPriceFile.read_dated_closes returned :ok(_)
}

spec fn gave_no_dated_actions(path: Str) -> Bool {
  any DatedActionFeed.read_dated_actions(asked) returned answer {
    asked == path and answer is not :ok(_)
  }
}

spec fn gave_other_dated_actions() -> Bool {
  any DatedActionFeed.read_dated_actions returned :ok(a) {
    any DatedActionFeed.read_dated_actions returned :ok(b) { not is_permutation(a, b) }
  }
}
