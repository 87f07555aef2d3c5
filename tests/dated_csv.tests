// Dated days from CSV files, under README.md's rules.

import price_bands {
  ActionFeed, AppliedAction, DatedActionFeed, DatedDay, DatedPriceFile, LastClose, LoadError,
  PriceFile, ReadProblem, Window, WindowError,
}
import sim
import system { FakeDisk }
import ../samples { january, readme_window, split }
import ./helpers { DayKind, data_folder, describe, load, load_dated }

with Fs, Disk, FileInfo, FileControl = FakeDisk.new()
with DatedPriceFile, DatedActionFeed = data_folder()

const dated = DayKind.dated

fn load_for(trading_day: Int) -> DatedDay {
  load_dated(Window.new(january(trading_day), readme_window().earliest_date))
}

test "the same files give each trading date its own band, and say what it came from" {
  dated.write_files(
    ["ACME,2027-01-05,140", "ACME,2027-01-06,148.30", "ACME,2027-01-07,99"],
    [
      "ACME,2027-01-06,dividend,,,5",
      "ACME,2027-01-07,split,3,2,",
      "ACME,2027-01-07,dividend,,,0.85",
      "ACME,2027-03-01,split,2,1,",
    ],
  )

  expect describe(load_dated().day) == ["ACME: 88.47 to 108.1"]
  origin = load_dated().origins["ACME"]
  expect origin.close == LastClose { date: january(6), price: 148.30 }
  expect origin.actions == [
    AppliedAction { ex_date: january(7), action: :dividend(0.85) },
    AppliedAction { ex_date: january(7), action: split(3, 2) },
  ]

  expect describe(load_for(6).day) == ["ACME: 121.5 to 148.5"]
  expect describe(load_for(8).day) == ["ACME: 89.1 to 108.9"]
  expect load_for(8).origins["ACME"].actions == []
}

test "an instrument that last traded before its ex-dates is adjusted for each in turn" {
  (split_day, dividend_day, outcome) = each(
    ("05", "07", "THIN: 41.4 to 50.6"),
    ("07", "05", "THIN: 43.2 to 52.8"),
    ("05", "05", "THIN: 43.2 to 52.8"),
  )

  closes = ["THIN,2027-01-04,100", "THIN,2027-01-05,", "THIN,2027-01-06,"]
  actions = ["THIN,2027-01-{split_day},split,2,1,", "THIN,2027-01-{dividend_day},dividend,,,4"]
  expect dated.outcomes_of(closes, actions) == [outcome]
}

test "a date with no trade needs a blank or no row, since a repeated close is taken for a trade" {
  (close, actions) = ("A,2027-01-04,100", ["A,2027-01-05,split,2,1,"])
  expect dated.outcomes_of([close], actions) == ["A: 45 to 55"]
  expect dated.outcomes_of([close, "A,2027-01-06,"], actions) == ["A: 45 to 55"]
  expect dated.outcomes_of([close, "A,2027-01-06,100"], actions) == ["A: 90 to 110"]
}

test "nothing is rounded between ex-dates" {
  closes = ["TRI,2027-01-04,10"]
  (first, last) = ("TRI,2027-01-05,split,3,1,", "TRI,2027-01-07,split,1,3,")
  expect dated.outcomes_of(closes, [first, "TRI,2027-01-06,dividend,,,1", last])
    == ["TRI: 6.3 to 7.7"]
  expect load_dated().band("TRI").reference == 7
  expect dated.outcomes_of(closes, [first, "TRI,2027-01-06,dividend,,,4", last])
    == ["TRI: no_value_left"]
}

test "ratios are multiplied as they're written" {
  (ratio, outcome) = each(("101,100", "A: 86.49 to 105.7"), ("1010000,1000000", "A: too_large"))
  splits = [4, 5, 6, 7].map(day => "A,{january(day)},split,{ratio},")
  expect dated.outcomes_of(["A,2026-12-29,100"], splits) == [outcome]
  if ratio == "101,100" { expect load_dated().band("A").reference == 96.09803444 }
}

test "two equal dividends are only a repeat if they're due on one ex-date" {
  (first, second, outcome) = each(
    ("05", "06", "REP: 43.2 to 52.8"),
    ("06", "06", "REP: repeated_action"),
    ("04", "04", "REP: 45 to 55"),
  )

  actions = ["REP,2027-01-{first},dividend,,,1", "REP,2027-01-{second},dividend,,,1"]
  expect dated.outcomes_of(["REP,2027-01-04,50"], actions) == [outcome]
}

test "the close is the latest price from the earliest date up to the day before trading" {
  closes = [
    "OLD,2026-12-28,10",
    "EDGE,2026-12-29,10",
    "FIX,2027-01-05,10",
    "FIX,2027-01-05,11",
    "FIX,2027-01-06,12",
    "DUP,2027-01-05,9",
    "DUP,2027-01-06,10",
    "DUP,2027-01-06,",
    "NEW,2027-01-07,10",
  ]

  expect dated.outcomes_of(closes, [])
    == ["OLD: stale_close", "EDGE: 9 to 11", "FIX: 10.8 to 13.2", "DUP: conflicting_closes"]
  expect load_dated().band("NEW") fails :no_close
}

test "a stray action only refuses an instrument that it would be due for" {
  closes = ["BRK.B,2027-01-06,100"]
  expect dated.outcomes_of(closes, ["BRK-B,2027-01-07,split,2,1,"])
    == ["BRK.B: unmatched_action", "BRK-B: no_close"]
  expect dated.outcomes_of(closes, ["BRK-B,2027-01-06,split,2,1,"])
    == ["BRK.B: 90 to 110", "BRK-B: no_close"]
  expect dated.outcomes_of(closes, ["BRK-B,{each("2027-01-08", "2026-12-29")},split,2,1,"])
    == ["BRK.B: 90 to 110"]
}

test "a spelling that changed recently is two instruments, and only one gets the split" {
  closes = ["BRK-B,2027-01-04,100", "BRK.B,2027-01-06,100"]
  expect dated.outcomes_of(closes, ["BRK-B,2027-01-07,split,2,1,"])
    == ["BRK-B: 45 to 55", "BRK.B: 90 to 110"]
}

test "a kind that can't be adjusted for only refuses its own instrument, and only if it's due" {
  closes = ["PAR,2027-01-06,100", "OTH,2027-01-06,100"]
  expect dated.outcomes_of(closes, ["PAR,2027-01-07,spinoff,,,n/a"])
    == ["PAR: unknown_action", "OTH: 90 to 110"]
  expect dated.outcomes_of(closes, ["par,2027-01-07,spinoff,,,n/a"])
    == ["PAR: unmatched_action", "OTH: 90 to 110", "par: no_close"]
  expect dated.outcomes_of(closes, ["PAR,{each("2027-01-06", "2027-03-01")},spinoff,,,n/a"])
    == ["PAR: 90 to 110", "OTH: 90 to 110"]
}

test "an undated load still fails for a kind that can't be adjusted for" {
  dated.write_files(["PAR,2027-01-06,100", "OTH,2027-01-06,100"], ["PAR,2027-01-07,spinoff,,,n/a"])
  with PriceFile, ActionFeed = data_folder() {
    expect load() fails LoadError { path: "actions.csv", problem: :invalid(2, _) }
  }
}

test "an unfinished announcement only refuses its own instrument, and only if it's due" {
  closes = ["A,2027-01-06,100", "B,2027-01-06,100"]
  (ex_date, outcome) = each(
    ("2027-03-01", "B: 90 to 110"),
    ("2027-01-06", "B: 90 to 110"),
    ("2027-01-07", "B: unknown_action"),
  )

  expect dated.outcomes_of(closes, ["B,{ex_date},{each("dividend", "split")},,,"])
    == ["A: 90 to 110", outcome]
}

test "a finished announcement has to replace its unfinished row" {
  (closes, finished) = (["B,2027-01-06,100"], "B,2027-01-07,dividend,,,4")
  expect dated.outcomes_of(closes, [finished]) == ["B: 86.4 to 105.6"]
  expect dated.outcomes_of(closes, [finished, "B,2027-01-07,dividend,,,"]) == ["B: unknown_action"]
}

test "an unfinished announcement can be stray" {
  expect dated.outcomes_of(["BRK.B,2027-01-06,100"], ["BRK-B,2027-01-07,dividend,,,"])
    == ["BRK.B: unmatched_action", "BRK-B: no_close"]
}

test "an announcement that's filled in partly or wrongly still fails the load" {
  dated.write_files(["B,2027-01-06,100"], ["B,2027-03-01,{each("split,2,,", "dividend,,,TBA")}"])
  expect load_dated() fails LoadError { path: "actions.csv", problem: :invalid(2, _) }
}

type Symbol = a | b
type Announcement = split | dividend | unfinished_split | unfinished_dividend
type DayOfJanuary = Int where 3 <= it <= 9

table cells(announcement: Announcement) -> Str {
  :split               => "split,2,1,"
  :dividend            => "dividend,,,1"
  :unfinished_split    => "split,,,"
  :unfinished_dividend => "dividend,,,"
}

test "any feed with unfinished announcements loads, and has no band for one that's due" (
  feed: List<(Symbol, DayOfJanuary, Announcement)>,
) {
  dated.write_files(
    ["a,2027-01-04,100", "b,2027-01-06,100"],
    feed
      .map(((symbol, day, announcement)) => "{symbol.name},{january(day)},{cells(announcement)}")
      .map(line => line[..]),
  )

  outcomes = load_dated().day.outcomes
  for (own, close_day) in [(Symbol.a, 4), (Symbol.b, 6)] {
    is_waiting = feed.any(
      ((symbol, day, announcement)) => symbol == own
        and close_day < day <= 7
        and announcement is :unfinished_split | :unfinished_dividend
    )
    expect (outcomes[own.name] is :refused(:unknown_action)) == is_waiting
  }
}

test "a bad date or a missing column fails the load, with its file and line" {
  ex_date = each("2027-02-30", "07/01/2027", "2027-1-7", "")
  dated.write_files(["ACME,2027-01-06,100"], ["ACME,{ex_date},split,2,1,"])
  expect load_dated() fails LoadError { path: "actions.csv", problem: :invalid(2, _) }

  Fs.write_file("data/closes.csv", "symbol,close\nACME,100\n")
  expect load_dated() fails LoadError { path: "closes.csv", problem: :invalid(1, _) }
}

test "if both dated files are missing, the price file is named" {
  Fs.write_file("data/other.csv", "")
  expect load_dated() fails LoadError { path: "closes.csv", problem: :missing }
}

test "there are no bands unless the earliest date comes first" {
  expect Window.new(january(7), january(7)) fails WindowError { .. }
}

test "a row that would be left out still has to be well formed" {
  dated.write_files(["ACME,2027-01-06,100"], ["ACME,2027-03-01,split,2,,"])
  expect load_dated() fails LoadError { path: "actions.csv", problem: :invalid(2, _) }
  dated.write_files(["ACME,2027-01-06,100", "ACME,2027-01-07,n/a"], [])
  expect load_dated() fails LoadError { path: "closes.csv", problem: :invalid(3, _) }
}

test "two stray quotes in cells that aren't read don't swallow a split" {
  dated.write_files(
    ["B,2027-01-06,100"],
    [`A,2026-10-07,spinoff,,,"x`, "B,2027-01-07,split,2,1,", `C,2027-03-07,spinoff,,,z"`],
  )

  expect load_dated() fails LoadError { path: "actions.csv", problem: :invalid(2, _) }
}

test "two stray quotes don't swallow the latest close" {
  dated.write_files([], [])
  rows = "B,2027-01-06,7,\nA,2027-01-05,80,\"\nA,2027-01-06,100,\"\n"
  Fs.write_file("data/closes.csv", "symbol,date,close,note\n{rows}")
  expect load_dated() fails LoadError { path: "closes.csv", problem: :invalid(3, _) }
}

test "wherever a dated file is cut, unless it's just after a line break, there are no bands" {
  dated.write_files(["ÅF,2027-01-06,148.30"], ["ÅF,2027-01-07,dividend,,,0.85"])
  path = each("closes.csv", "actions.csv")
  whole = Fs.files["data/{path}"]
  for size in 0..whole.size {
    if whole[..size].ends_with("\n") { continue }
    Fs.write_file("data/{path}", whole[..size])
    expect load_dated() fails LoadError { path, problem: :invalid(_, _) }
  }
}

test "whatever the disk does, a dated band that's given was adjusted" {
  dated.write_files(["ACME,2027-01-04,100"], ["ACME,2027-01-05,split,2,1,"])
  simulate(() => {
    loaded = load_dated() catch LoadError(_) { return }
    expect loaded.band("ACME").reference == 50
  })
}

test "a dated file that wasn't read is never taken for an empty one" {
  dated.write_files(["ACME,2027-01-06,100"], [])
  reads = ["actions.csv", "closes.csv", "actions.csv"]
  spoiled = each(0..reads.size)
  path = reads[spoiled]
  for earlier in reads[..spoiled] { Fs.read.answer_next(:ok(Fs.files["data/{earlier}"])) }
  (answer, problem): (Fs.read, ReadProblem) =
    each((:canceled, :canceled), (:failed(:missing), :missing))

  Fs.read.answer_next(answer)
  expect load_dated() fails LoadError { path, problem }
}
