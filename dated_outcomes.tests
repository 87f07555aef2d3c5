import ./prices { Price }
import ./references { Action }
import ./samples { january, sample_rules, split }

// Takes each row with its day in January. The earliest date is the 3rd.
fn outcome_of(
  closes: [(Int, Price?)],
  rows: [(Int, Action?)],
  stray_day: Int? = none,
) -> DatedOutcome {
  dated_outcome(
    sample_rules(),
    january(3),
    closes.map(((day, price)) => DatedClose { symbol: "ACME", date: january(day), price }),
    rows.map(((day, action)) => DatedAction { symbol: "ACME", ex_date: january(day), action }),
    stray_day.map(january),
  )
}

test "a band says which close and which actions it came from" {
  rows: List<(Int, Action?)> = [(7, :dividend(4)), (4, :dividend(9)), (5, split(2, 1))]
  :banded(band, _, origin) = outcome_of([(3, 80), (4, 100)], rows) else panic("it has a band")
  expect band.lower == 41.40 and band.upper == 50.60
  expect origin.close == LastClose { date: january(4), price: 100 }
  expect origin.actions == [
    AppliedAction { ex_date: january(5), action: split(2, 1) },
    AppliedAction { ex_date: january(7), action: :dividend(4) },
  ]
}

test "the final reference picks the tier" {
  :banded(band, _, _) =
    outcome_of([(4, 600)], [(5, split(300, 1)), (6, split(1, 2))]) else panic("it has a band")

  expect band.reference == 4 and band.percent == 10
}

test "a stray action only counts if it would be due" {
  expect outcome_of([(5, 10)], [], stray_day: each(4, 5)) is :banded(_, _, _)
  expect outcome_of([(5, 10)], [], stray_day: 6) == :refused(:unmatched_action)
}

test "each refusal ranks ahead of the next" {
  rows: List<(Int, Action?)> = [(5, :dividend(10)), (6, split(2, 1)), (6, split(2, 1)), (7, none)]
  expect outcome_of([(2, none)], rows, 7) == :refused(:no_close)
  expect outcome_of([(2, none), (2, 10)], rows, 7) == :refused(:conflicting_closes)
  expect outcome_of([(2, 10)], rows, 7) == :refused(:stale_close)
  expect outcome_of([(3, 10)], rows, 7) == :refused(:unmatched_action)
  expect outcome_of([(3, 10)], rows) == :refused(:unknown_action)
  expect outcome_of([(3, 10)], rows[..3]) == :refused(:repeated_action)
  expect outcome_of([(3, 10)], rows[..2]) == :refused(:no_value_left)
}

test "the first ex-date that goes wrong decides, and leaving no value wins a tie" {
  splits: List<(Int, Action?)> = [(5, split(1, 1 << 32)), (6, split(1, 1 << 31))]
  all_of_it = Action.dividend(Price(10 << 32))
  expect outcome_of([(4, 10)], splits + [(6, all_of_it)]) == :refused(:no_value_left)
  expect outcome_of([(4, 10)], splits + [(7, all_of_it)]) == :refused(:too_large)
}

test "the shares have to fit as they're written, even if later splits undo them" {
  rows: List<(Int, Action?)> = [(5, split(1 << 32, 1)), (6, split(1, 1 << 32))]
  expect outcome_of([(4, 10)], rows) is :banded(_, _, _)
  expect outcome_of([(4, 10)], rows + [(7, split(1 << 31, 1 << 30))]) == :refused(:too_large)
}
