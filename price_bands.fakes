// Fakes of the sources, for the tests of programs that use this package. A test that says
// `with price_bands` gets an empty one of each.
//
// Each gives the same rows for any path. To see which path was read, look at
// `PriceFile.read_closes.calls`. To make a read fail, write
// `ActionFeed.read_actions.answer_next(:failed(:missing))`.

import time { Date }

with ActionFeed = FakeActionFeed {}, PriceFile = FakePriceFile {}
with DatedActionFeed = FakeDatedActionFeed {}, DatedPriceFile = FakeDatedPriceFile {}

pub shared data FakeActionFeed { rows: List<CorporateAction> = [] }

// Holders get `new_shares` in place of every `old_shares`.
pub fn FakeActionFeed.add_split(edit self, symbol: Str, new_shares: Shares, old_shares: Shares) {
  @rows.push(CorporateAction { symbol, action: :split(Split { new_shares, old_shares }) })
}

pub fn FakeActionFeed.add_dividend(edit self, symbol: Str, amount: Price) {
  @rows.push(CorporateAction { symbol, action: :dividend(amount) })
}

pub FakeActionFeed is ActionFeed {
  fn read_actions(self, _path: Str) -> ActionFeed.read_actions { :ok(@rows) }
}

pub shared data FakePriceFile { rows: List<Close> = [], index: CloseIndex = CloseIndex {} }

// Replaces any close that the symbol already has. With over 1,000 rows, it can miss one whose
// symbol a test has edited in `rows` itself. README.md says when.
pub fn FakePriceFile.set_close(edit self, symbol: Str, price: Price) {
  @index.set(edit @rows, Close { symbol, price })
}

pub FakePriceFile is PriceFile {
  fn read_closes(self, _path: Str) -> PriceFile.read_closes { :ok(@rows) }
}

pub shared data FakeDatedActionFeed { rows: List<DatedAction> = [] }

pub fn FakeDatedActionFeed.add_split(
  edit self,
  symbol: Str,
  ex_date: Date,
  new_shares: Shares,
  old_shares: Shares,
) {
  @rows.push(DatedAction { symbol, ex_date, action: :split(Split { new_shares, old_shares }) })
}

pub fn FakeDatedActionFeed.add_dividend(edit self, symbol: Str, ex_date: Date, amount: Price) {
  @rows.push(DatedAction { symbol, ex_date, action: :dividend(amount) })
}

// Adds an action of a kind that can't be adjusted for, such as a spinoff.
pub fn FakeDatedActionFeed.add_unknown(edit self, symbol: Str, ex_date: Date) {
  @rows.push(DatedAction { symbol, ex_date, action: none })
}

pub FakeDatedActionFeed is DatedActionFeed {
  fn read_dated_actions(self, _path: Str) -> DatedActionFeed.read_dated_actions { :ok(@rows) }
}

pub shared data FakeDatedPriceFile {
  rows: List<DatedClose> = [],
  index: CloseIndex = CloseIndex {},
}

// Replaces any close that the symbol already has on that date. A `price` of none is a blank. With
// over 1,000 rows, it can miss one whose symbol or date a test has edited in `rows` itself.
// README.md says when.
pub fn FakeDatedPriceFile.set_close(edit self, symbol: Str, date: Date, price: Price?) {
  @index.set(edit @rows, DatedClose { symbol, date, price })
}

pub FakeDatedPriceFile is DatedPriceFile {
  fn read_dated_closes(self, _path: Str) -> DatedPriceFile.read_dated_closes { :ok(@rows) }
}

// A close's symbol, and its date if it has one.
type CloseKey = (Text, Date?)

// A search asks `has_key_of` of every row, since `key` would copy each symbol. It's inlined, or
// else a search takes about a third longer in a test.
trait Keyed: Copy + Owned {
  key(self) -> CloseKey
  has_key_of(self, other: Self) -> Bool
}

days.Close is Keyed {
  fn key(self) -> CloseKey { (@symbol, none) }
  inline fn has_key_of(self, other: Close) -> Bool { @symbol == other.symbol }
}

last_closes.DatedClose is Keyed {
  fn key(self) -> CloseKey { (@symbol, @date) }
  inline fn has_key_of(self, other: DatedClose) -> Bool {
    @symbol == other.symbol and @date == other.date
  }
}

// Up to this many rows are searched on each call, so a test may have edited them in any way.
const few_rows = 1_000

// Where a key is among the rows. It's `unknown` if only a search can tell, as when it's on several.
type Place = nowhere | only_at(Size) | unknown

// Has the place of each key that's on the first `size` rows of a long list. A test can edit the
// rows itself, and `last` is kept to notice that.
data CloseIndex { places: Map<CloseKey, Place> = Map(), size: Size = 0, last: CloseKey? = none }

// Puts `close` in `rows`, in place of any that have its key.
fn CloseIndex.set<Row: Keyed>(edit self, edit rows: List<Row>, take close: Row) {
  match @find(rows, close) {
    :nowhere => {
      rows.push(close)
      @catch_up(rows)
    }
    :only_at(at) => rows[at] = close
    :unknown => {
      rows.retain(row => not row.has_key_of(close))
      rows.push(close)

      // Rows may have moved up, so the index starts again.
      self = CloseIndex {}
    }
  }
}

// Brings the index up to date and looks `close` up, unless the list is short enough to search.
fn CloseIndex.find<Row: Keyed>(edit self, rows: [Row], close: Row) -> Place {
  if rows.size <= few_rows { return :unknown }
  @catch_up(rows)
  place = @places.get(close.key()) else :nowhere

  // A test may have put another row there.
  if place is :only_at(at) and not rows[at].has_key_of(close) { :unknown } else { place }
}

// Takes in the rows that were added, or starts again if the last one has moved.
fn CloseIndex.catch_up<Row: Keyed>(edit self, rows: [Row]) {
  if rows.get(@size - 1).map(row => row.key()) != @last { self = CloseIndex {} }
  for at in @size..rows.size {
    key = rows[at].key()
    @places[key] = if @places.has(key) { :unknown } else { :only_at(at) }
    @last = key
  }

  @size = rows.size
}
