// Fakes of the sources, for the tests of programs that use this package. A test that says
// `with price_bands` gets an empty one of each.
//
// Each gives the same rows for any path. To see which path was read, look at
// `PriceFile.read_closes.calls`. To make a read fail, write
// `ActionFeed.read_actions.answer_next(:failed(:missing))`.

import time { Date }

with ActionFeed = FakeActionFeed {}, PriceFile = FakePriceFile {}
with DatedActionFeed = FakeDatedActionFeed {}, DatedPriceFile = FakeDatedPriceFile {}

pub shared data FakeActionFeed { rows: List<CorporateAction> = [] }

// Holders get `new_shares` in place of every `old_shares`.
pub fn FakeActionFeed.add_split(edit self, symbol: Str, new_shares: Shares, old_shares: Shares) {
  @rows.push(CorporateAction { symbol, action: :split(Split { new_shares, old_shares }) })
}

pub fn FakeActionFeed.add_dividend(edit self, symbol: Str, amount: Price) {
  @rows.push(CorporateAction { symbol, action: :dividend(amount) })
}

pub FakeActionFeed is ActionFeed {
  fn read_actions(self, _path: Str) -> ActionFeed.read_actions { :ok(@rows) }
}

pub shared data FakePriceFile { rows: List<Close> = [] }

// Replaces any close that the symbol already has.
pub fn FakePriceFile.set_close(edit self, symbol: Str, price: Price) {
  @rows.retain(row => row.symbol != symbol)
  @rows.push(Close { symbol, price })
}

pub FakePriceFile is PriceFile {
  fn read_closes(self, _path: Str) -> PriceFile.read_closes { :ok(@rows) }
}

pub shared data FakeDatedActionFeed { rows: List<DatedAction> = [] }

pub fn FakeDatedActionFeed.add_split(
  edit self,
  symbol: Str,
  ex_date: Date,
  new_shares: Shares,
  old_shares: Shares,
) {
  @rows.push(DatedAction { symbol, ex_date, action: :split(Split { new_shares, old_shares }) })
}

pub fn FakeDatedActionFeed.add_dividend(edit self, symbol: Str, ex_date: Date, amount: Price) {
  @rows.push(DatedAction { symbol, ex_date, action: :dividend(amount) })
}

// Adds an action of a kind that can't be adjusted for, such as a spinoff.
pub fn FakeDatedActionFeed.add_unknown(edit self, symbol: Str, ex_date: Date) {
  @rows.push(DatedAction { symbol, ex_date, action: none })
}

pub FakeDatedActionFeed is DatedActionFeed {
  fn read_dated_actions(self, _path: Str) -> DatedActionFeed.read_dated_actions { :ok(@rows) }
}

pub shared data FakeDatedPriceFile { rows: List<DatedClose> = [] }

// Replaces any close that the symbol already has on that date. A `price` of none is a blank.
pub fn FakeDatedPriceFile.set_close(edit self, symbol: Str, date: Date, price: Price?) {
  @rows.retain(row => row.symbol != symbol or row.date != date)
  @rows.push(DatedClose { symbol, date, price })
}

pub FakeDatedPriceFile is DatedPriceFile {
  fn read_dated_closes(self, _path: Str) -> DatedPriceFile.read_dated_closes { :ok(@rows) }
}
