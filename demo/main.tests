// How a trading system tests its order check with the shipped fakes.

test "an order at the old close is held after a split" with price_bands {
  PriceFile.set_close("ACME", 100)
  expect not is_held(load_day(), "ACME", 100)

  ActionFeed.add_split("ACME", new_shares: 2, old_shares: 1)
  expect is_held(load_day(), "ACME", 100)
  expect not is_held(load_day(), "ACME", 50)
}

test "an order for an unknown instrument is held" with price_bands {
  expect is_held(load_day(), "ACME", 100)
}
