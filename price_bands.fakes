// Fakes of the two sources, for the tests of programs that use this package. A test that says
// `with price_bands` gets an empty one of each.
//
// Both give the same rows for any path. To see which path was read, look at
// `PriceFile.read_closes.calls`. To make a read fail, write
// `ActionFeed.read_actions.answer_next(:failed(:missing))`.

with ActionFeed = FakeActionFeed {}, PriceFile = FakePriceFile {}

pub shared data FakeActionFeed { rows: List<CorporateAction> = [] }

// Holders get `new_shares` in place of every `old_shares`.
pub fn FakeActionFeed.add_split(edit self, symbol: Str, new_shares: Shares, old_shares: Shares) {
  @rows.push(CorporateAction { symbol, action: :split(Split { new_shares, old_shares }) })
}

pub fn FakeActionFeed.add_dividend(edit self, symbol: Str, amount: Price) {
  @rows.push(CorporateAction { symbol, action: :dividend(amount) })
}

pub FakeActionFeed is ActionFeed {
  fn read_actions(self, _path: Str) -> ActionFeed.read_actions { :ok(@rows) }
}

pub shared data FakePriceFile { rows: List<Close> = [] }

// Replaces any close that the symbol already has.
pub fn FakePriceFile.set_close(edit self, symbol: Str, price: Price) {
  @rows.retain(row => row.symbol != symbol)
  @rows.push(Close { symbol, price })
}

pub FakePriceFile is PriceFile {
  fn read_closes(self, _path: Str) -> PriceFile.read_closes { :ok(@rows) }
}
