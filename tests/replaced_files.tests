// Loads during which both files go from one version to another.

import grants
import price_bands {
  ActionFeed, CsvFolder, DatedActionFeed, DatedPriceFile, Day, LoadError, PriceFile, Window,
}
import system { FakeDisk }
import ../samples { date, january, sample_rules }

const changed = "the files changed during the load"

// In both folders, A has 45 to 55. The files have dates, which an undated load ignores.
fn disk_with_versions() -> FakeDisk {
  feed_header = "symbol,ex_date,action,new_shares,old_shares,amount\n"
  var disk = FakeDisk.new()
  disk.write_file("data/old/closes.csv", "symbol,date,close\nA,2027-01-06,100\n")
  disk.write_file("data/old/actions.csv", "{feed_header}A,2027-01-07,split,2,1,\n")
  disk.write_file("data/new/closes.csv", "symbol,date,close\nA,2027-01-06,50\n")
  disk.write_file("data/new/actions.csv", feed_header)
  disk
}

with Fs, Disk, FileInfo, FileControl = disk_with_versions()

// Passes each read on to the folder `from`, and after `reads_left` of them, to the folder `to`.
shared data Turns { from: Text, to: Text, reads_left: Int }

port Link {
  follow(path: Str) -> Text
}

Turns is Link {
  fn follow(edit self, path: Str) -> Text {
    @reads_left -= 1
    "{if @reads_left >= 0 { @from } else { @to }}/{path}"
  }
}

data Linked {}

Linked is PriceFile {
  fn read_closes(self, path: Str) -> PriceFile.read_closes {
    PriceFile.read_closes(Link.follow(path))
  }
}

Linked is ActionFeed {
  fn read_actions(self, path: Str) -> ActionFeed.read_actions {
    ActionFeed.read_actions(Link.follow(path))
  }
}

Linked is DatedPriceFile {
  fn read_dated_closes(self, path: Str) -> DatedPriceFile.read_dated_closes {
    DatedPriceFile.read_dated_closes(Link.follow(path))
  }
}

Linked is DatedActionFeed {
  fn read_dated_actions(self, path: Str) -> DatedActionFeed.read_dated_actions {
    DatedActionFeed.read_dated_actions(Link.follow(path))
  }
}

fn load(is_dated: Bool, from: Str, to: Str, reads_left: Int) -> Day {
  window = Window.new(trading_date: january(7), earliest_date: date("2026-12-29"))
  folder = CsvFolder { folder: grants.readable("data") }
  with PriceFile, ActionFeed, DatedPriceFile, DatedActionFeed = folder {
    with Link = Turns { from, to, reads_left } {
      with PriceFile, ActionFeed, DatedPriceFile, DatedActionFeed = Linked {} {
        if is_dated {
          price_bands.load_dated(sample_rules(), window, "closes.csv", "actions.csv").day
        } else {
          price_bands.load(sample_rules(), "closes.csv", "actions.csv")
        }
      }
    }
  }
}

test "a switch between the reads of the two files doesn't mix their versions" {
  (from, to) = each(("old", "new"), ("new", "old"))
  expect load(is_dated: each(false, true), from, to, reads_left: 1) fails LoadError {
    path: "actions.csv",
    problem: :unreadable(changed),
  }
}

test "with no switch, each version gives its band" {
  folder = each("old", "new")
  band = load(is_dated: each(false, true), folder, folder, reads_left: 1).band("A")
  expect band.lower == 45 and band.upper == 55
}
