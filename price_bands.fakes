// Fakes of the sources, for the tests of programs that use this package. A test that says
// `with price_bands` gets an empty one of each.
//
// Each gives the same rows for any path. To see which path was read, look at
// `PriceFile.read_closes.calls`. To make a read fail, write
// `ActionFeed.read_actions.answer_next(:failed(:missing))`.

import time { Date }

with ActionFeed = FakeActionFeed {}, PriceFile = FakePriceFile {}
with DatedActionFeed = FakeDatedActionFeed {}, DatedPriceFile = FakeDatedPriceFile {}

pub shared data FakeActionFeed { rows: List<CorporateAction> = [] }

// Holders get `new_shares` in place of every `old_shares`.
pub fn FakeActionFeed.add_split(edit self, symbol: Str, new_shares: Shares, old_shares: Shares) {
  @rows.push(CorporateAction { symbol, action: :split(Split { new_shares, old_shares }) })
}

pub fn FakeActionFeed.add_dividend(edit self, symbol: Str, amount: Price) {
  @rows.push(CorporateAction { symbol, action: :dividend(amount) })
}

pub FakeActionFeed is ActionFeed {
  fn read_actions(self, _path: Str) -> ActionFeed.read_actions { :ok(@rows) }
}

pub shared data FakePriceFile { rows: List<Close> = [], index: CloseIndex = CloseIndex {} }

// Replaces any close that the symbol already has.
pub fn FakePriceFile.set_close(edit self, symbol: Str, price: Price) {
  close = Close { symbol, price }
  if @index.try_set(edit @rows, close, row => (row.symbol, none)) { return }
  @rows.retain(row => row.symbol != symbol)
  @rows.push(close)
}

pub FakePriceFile is PriceFile {
  fn read_closes(self, _path: Str) -> PriceFile.read_closes { :ok(@rows) }
}

pub shared data FakeDatedActionFeed { rows: List<DatedAction> = [] }

pub fn FakeDatedActionFeed.add_split(
  edit self,
  symbol: Str,
  ex_date: Date,
  new_shares: Shares,
  old_shares: Shares,
) {
  @rows.push(DatedAction { symbol, ex_date, action: :split(Split { new_shares, old_shares }) })
}

pub fn FakeDatedActionFeed.add_dividend(edit self, symbol: Str, ex_date: Date, amount: Price) {
  @rows.push(DatedAction { symbol, ex_date, action: :dividend(amount) })
}

// Adds an action of a kind that can't be adjusted for, such as a spinoff.
pub fn FakeDatedActionFeed.add_unknown(edit self, symbol: Str, ex_date: Date) {
  @rows.push(DatedAction { symbol, ex_date, action: none })
}

pub FakeDatedActionFeed is DatedActionFeed {
  fn read_dated_actions(self, _path: Str) -> DatedActionFeed.read_dated_actions { :ok(@rows) }
}

pub shared data FakeDatedPriceFile {
  rows: List<DatedClose> = [],
  index: CloseIndex = CloseIndex {},
}

// Replaces any close that the symbol already has on that date. A `price` of none is a blank.
pub fn FakeDatedPriceFile.set_close(edit self, symbol: Str, date: Date, price: Price?) {
  close = DatedClose { symbol, date, price }
  if @index.try_set(edit @rows, close, row => (row.symbol, row.date)) { return }
  @rows.retain(row => row.symbol != symbol or row.date != date)
  @rows.push(close)
}

pub FakeDatedPriceFile is DatedPriceFile {
  fn read_dated_closes(self, _path: Str) -> DatedPriceFile.read_dated_closes { :ok(@rows) }
}

// A close's symbol, and its date if it has one.
type CloseKey = (Text, Date?)

// Up to this many rows are searched on each call, so a test may have edited them in any way.
const few_rows = 1_000

// Finds a close among the first `size` rows of a long list. A key that's on several rows has a
// place of none. A test can edit the rows itself, and `last` is kept to notice that.
data CloseIndex { places: Map<CloseKey, Size?> = Map(), size: Size = 0, last: CloseKey? = none }

// Puts `close` in `rows`, in place of the one that has its key, if any. Returns false, and leaves
// the rows as they were, if they have to be searched.
fn CloseIndex.try_set<Row: Copy + Owned>(
  edit self,
  edit rows: List<Row>,
  close: Row,
  key_of: fn(Row) -> CloseKey,
) -> Bool {
  if rows.size > few_rows {
    @catch_up(rows, key_of)
    key = key_of(close)
    place = @places.get(key) else {
      rows.push(close)
      @catch_up(rows, key_of)
      return true
    }

    if place is some(at) and key_of(rows[at]) == key {
      rows[at] = close
      return true
    }
  }

  self = CloseIndex {}
  false
}

// Takes in the rows that were added, or starts again if the last one has moved.
fn CloseIndex.catch_up<Row: Copy + Owned>(edit self, rows: [Row], key_of: fn(Row) -> CloseKey) {
  if rows.get(@size - 1).map(row => key_of(row)) != @last { self = CloseIndex {} }
  for at in @size..rows.size {
    key = key_of(rows[at])
    @places[key] = if @places.has(key) { none } else { at }
    @last = key
  }

  @size = rows.size
}
