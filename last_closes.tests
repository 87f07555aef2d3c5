import ./samples { january }

// Takes each row as its day in January and its price. The earliest date is the 3rd.
fn last_of(rows: [(Int, Price?)]) -> (Int, Price) {
  closes = rows.map(((day, price)) => DatedClose { symbol: "ACME", date: january(day), price })
  close = last_close(closes, january(3))
  (close.date.day, close.price)
}

test "the close is from the latest date with a price, wherever it's listed" {
  var rows: List<(Int, Price?)> = [(3, 30), (4, 10), (6, none)]
  rows.insert(each(0..=3), (5, 20))
  expect last_of(rows) == (5, 20)
}

test "a close of 0 is a price" { expect last_of([(4, 10), (5, 0)]) == (5, 0) }

test "with no price at all, there's no close" {
  expect last_of([]) fails :no_close
  expect last_of([(1, none), (5, none)]) fails :no_close
}

test "only rows of the close's own date can conflict" {
  expect last_of([(4, 10), (4, 11), (4, none), (5, 12), (5, 12)]) == (5, 12)
  expect last_of([(4, 9), (5, 10), (5, 11), (6, none)]) fails :conflicting_closes
  expect last_of([(4, 9), (5, none), (5, 10)]) fails :conflicting_closes
}

test "a close from before the earliest date is stale, unless it conflicts" {
  expect last_of([(3, 10)]) == (3, 10)
  expect last_of([(2, 10), (5, none)]) fails :stale_close
  expect last_of([(2, 10), (2, 11)]) fails :conflicting_closes
}
