// Loads during which both files go from one version to another.

import price_bands {
  ActionFeed, Close, CorporateAction, DatedAction, DatedActionFeed, DatedClose, DatedPriceFile, Day,
  LoadError, PriceFile,
}
import system { FakeDisk }
import ../samples { january, readme_rules, split }
import ./helpers { DayKind, data_folder, files_changed }

// In both folders, A has 45 to 55. The files have dates, which an undated load ignores.
fn disk_with_versions() -> FakeDisk {
  feed_header = "{DayKind.dated.feed_header}\n"
  var disk = FakeDisk.new()
  disk.write_file("data/old/closes.csv", "symbol,date,close\nA,2027-01-06,100\n")
  disk.write_file("data/old/actions.csv", "{feed_header}A,2027-01-07,split,2,1,\n")
  disk.write_file("data/new/closes.csv", "symbol,date,close\nA,2027-01-06,50\n")
  disk.write_file("data/new/actions.csv", feed_header)
  disk
}

with Fs, Disk, FileInfo, FileControl = disk_with_versions()

// Leads to the folder `from` for the first read, and to the folder `to` after that.
shared data Turns { from: Text, to: Text }

port Link {
  follow(path: Str) -> Text
}

Turns is Link {
  fn follow(edit self, path: Str) -> Text { "{replace(edit @from, copy @to)}/{path}" }
}

data Linked {}

Linked is PriceFile {
  fn read_closes(self, path: Str) -> PriceFile.read_closes {
    PriceFile.read_closes(Link.follow(path))
  }
}

Linked is ActionFeed {
  fn read_actions(self, path: Str) -> ActionFeed.read_actions {
    ActionFeed.read_actions(Link.follow(path))
  }
}

Linked is DatedPriceFile {
  fn read_dated_closes(self, path: Str) -> DatedPriceFile.read_dated_closes {
    DatedPriceFile.read_dated_closes(Link.follow(path))
  }
}

Linked is DatedActionFeed {
  fn read_dated_actions(self, path: Str) -> DatedActionFeed.read_dated_actions {
    DatedActionFeed.read_dated_actions(Link.follow(path))
  }
}

fn load_linked(kind: DayKind, from: Str, to: Str) -> Day {
  with PriceFile, ActionFeed, DatedPriceFile, DatedActionFeed = data_folder() {
    with Link = Turns { from, to } {
      with PriceFile, ActionFeed, DatedPriceFile, DatedActionFeed = Linked {} { kind.load() }
    }
  }
}

test "a switch between the reads of the two files doesn't mix their versions" {
  (from, to) = each(("old", "new"), ("new", "old"))
  expect load_linked(each(DayKind.all), from, to) fails LoadError {
    path: "actions.csv",
    problem: :unreadable(files_changed),
  }
}

test "with no switch, each version gives its band" {
  folder = each("old", "new")
  band = load_linked(each(DayKind.all), folder, folder).band("A")
  expect band.lower == 45 and band.upper == 55
}

// With so few values, two versions often have the same rows, or differ in just one.
type Symbol = a | b
type Move = halve | pay
data Version { is_high: [Bool; 2], moves: List<(Symbol, Move)> }

fn Version.closes(self) -> List<Close> {
  Symbol.all.map(symbol => Close {
    symbol: symbol.name,
    price: if @is_high[Int(symbol)] { 100 } else { 50 },
  })
}

fn Version.actions(self) -> List<CorporateAction> {
  @moves.map(((symbol, move)) => CorporateAction {
    symbol: symbol.name,
    action: if move is :halve { split(2, 1) } else { :dividend(4) },
  })
}

fn Version.day(self) -> Day { Day.new(readme_rules(), @closes(), @actions()) }

// Provides `first` for `switch_at` reads, and then `second`. Like a database that isn't asked to
// sort, it may list the same rows in another order each time.
shared data Versions { first: Version, second: Version, switch_at: Int, reads: Int = 0 }

fn Versions.next(edit self) -> Version {
  @reads += 1
  edit version = if @reads <= @switch_at { @first } else { @second }
  if version.moves.pop() is some(last) { version.moves.insert(0, last) }
  version
}

Versions is PriceFile {
  fn read_closes(edit self, _path: Str) -> PriceFile.read_closes { :ok(@next().closes()) }
}

Versions is ActionFeed {
  fn read_actions(edit self, _path: Str) -> ActionFeed.read_actions { :ok(@next().actions()) }
}

Versions is DatedPriceFile {
  fn read_dated_closes(edit self, _path: Str) -> DatedPriceFile.read_dated_closes {
    :ok(@next()
      .closes()
      .map(row => DatedClose { symbol: row.symbol, date: january(6), price: row.price }))
  }
}

Versions is DatedActionFeed {
  fn read_dated_actions(edit self, _path: Str) -> DatedActionFeed.read_dated_actions {
    :ok(@next()
      .actions()
      .map(row => DatedAction { symbol: row.symbol, ex_date: january(7), action: row.action }))
  }
}

test "whenever the files are replaced, a load gives one version's day, or says that they changed" (
  first: Version,
  second: Version,
) {
  for kind in DayKind.all {
    for switch_at in 0..5 {
      with PriceFile, ActionFeed, DatedPriceFile, DatedActionFeed = Versions {
        first,
        second,
        switch_at,
      } {
        day = kind.load() catch LoadError(e) {
          expect e.problem == :unreadable(files_changed) and 0 < switch_at < PriceFile.reads
          continue
        }

        expect day == first.day() or day == second.day()
      }
    }
  }
}

test "sources that keep their rows give their day, in whatever order they list them" (
  only: Version,
  kind: DayKind,
) {
  var versions = Versions { first: only, second: only, switch_at: 0 }
  with PriceFile, ActionFeed, DatedPriceFile, DatedActionFeed = edit versions {
    expect kind.load() == only.day()
  }
}
