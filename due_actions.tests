import ./samples { january, split }

// Takes each row as its day in January and its action. The close is from the 4th.
fn due(rows: [(Int, Action?)]) -> List<(Int, Action)> {
  feed = rows.map(((day, action)) => DatedAction { symbol: "ACME", ex_date: january(day), action })
  due_after(feed, january(4)).map(applied => (applied.ex_date.day, applied.action))
}

test "an action is only due after the close's date" {
  expect due([(3, split(3, 1)), (4, split(4, 1)), (5, split(5, 1))]) == [(5, split(5, 1))]
}

test "actions come oldest first, with an ex-date's dividends first, however they're listed" {
  in_turn: List<(Int, Action)> = [
    (5, split(9, 1)),
    (6, :dividend(7)),
    (6, :dividend(8)),
    (6, split(2, 1)),
    (6, split(2, 3)),
    (6, split(3, 1)),
    (7, :dividend(1)),
  ]

  var listed = in_turn.map(((day, action)) => (day, some(action)))
  listed.swap(each(0..7), each(0..7))
  expect due(listed) == in_turn
}

test "a repeat is the same due action twice on one ex-date" {
  (first, again) = each((split(2, 1), split(4, 2)), (Action.dividend(1), Action.dividend(1)))
  expect due([(5, first), (5, split(3, 1)), (6, first), (5, again)]) fails :repeated_action
  expect due([(5, first), (6, again)]) == [(5, first), (6, again)]
  expect due([(4, first), (4, again)]) == []
}

test "an unknown kind is refused if it's due, ahead of a repeat" {
  expect due([(4, none)]) == []
  expect due([(5, split(2, 1)), (5, split(2, 1)), (6, none)]) fails :unknown_action
}
