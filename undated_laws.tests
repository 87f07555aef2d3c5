import ./samples { sample_rules, split }

test "an order is checked against the adjusted close" {
  closes = [Close { symbol: "ACME", price: 100 }]
  feed = [CorporateAction { symbol: "ACME", action: split(2, 1) }]
  expect goes_ahead(sample_rules(), closes, feed, "ACME", each(45, 50, 55)) == true
  expect goes_ahead(sample_rules(), closes, feed, "ACME", each(0, 44.99, 55.01, 100)) == false
  expect goes_ahead(sample_rules(), closes, feed, "BOLT", 50) is none
}
