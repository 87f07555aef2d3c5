import ./samples { january }

test "the earliest date has to come first" {
  expect Window.new(january(7), january(6)).earliest_date == january(6)
  expect Window.new(january(7), january(each(7, 8))) fails WindowError { .. }
}

test "the error gives both dates" {
  error = WindowError { trading_date: january(7), earliest_date: january(8) }
  expect "{error}" == "the earliest date, 2027-01-08, isn't before the trading date, 2027-01-07"
}
