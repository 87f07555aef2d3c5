// What the tests in this folder share. Like them, it sees only what a user would.

import grants
import price_bands {
  ActionFeed, CsvFolder, DatedActionFeed, DatedDay, DatedPriceFile, Day, Price, PriceFile, Window,
}
import system { FakeDisk }
import ../samples { readme_rules, readme_window }

// This only gives the disk's type. The helpers write to the disk of the test that calls them.
with Fs, Disk, FileInfo, FileControl = FakeDisk.new()

pub const files_changed = "the files changed during the load"

// These two load under README.md's rules, from whichever providers the test has.
pub fn load(closes_path: Str = "closes.csv", actions_path: Str = "actions.csv") -> Day {
  price_bands.load(readme_rules(), closes_path, actions_path)
}

pub fn load_dated(window: Window = readme_window()) -> DatedDay {
  price_bands.load_dated(readme_rules(), window, "closes.csv", "actions.csv")
}

pub fn data_folder() -> CsvFolder { CsvFolder { folder: grants.readable("data") } }

pub table DayKind | closes_header: Str  | feed_header: Str {
  undated         | "symbol,close"      | "symbol,action,new_shares,old_shares,amount"
  dated           | "symbol,date,close" | "symbol,ex_date,action,new_shares,old_shares,amount"
}

pub fn DayKind.load(self) -> Day {
  match self {
    :undated => load()
    :dated => load_dated().day
  }
}

pub fn DayKind.write_files(self, closes: [Str], actions: [Str]) {
  Fs.write_file("data/closes.csv", "{@closes_header}\n{closes.join("\n")}\n")
  Fs.write_file("data/actions.csv", "{@feed_header}\n{actions.join("\n")}\n")
}

// Loads files with these rows, and describes the day.
pub fn DayKind.outcomes_of(self, closes: [Str], actions: [Str]) -> List<Text> {
  @write_files(closes, actions)
  describe(@load())
}

// Gives each symbol's band or refusal.
pub fn describe(day: Day) -> List<Text> {
  day.outcomes.map((symbol, outcome) => match outcome {
    :banded(band) => "{symbol}: {short(band.lower)} to {short(band.upper)}"
    :refused(refusal) => "{symbol}: {refusal.name}"
  })
}

fn short(price: Price) -> Text { price.text().without_trailing_zeros() }

pub fn failure_message<E: Shown>(load_day: fn() -> Day fails E) -> Text {
  _ = load_day() catch e { return "{e}" }
  "loaded"
}
