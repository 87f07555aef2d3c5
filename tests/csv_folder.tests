// Undated days from CSV files, under README.md's rules.

import price_bands { ActionFeed, LoadError, PriceFile, ReadProblem }
import sim
import system { FakeDisk }
import tasks
import ./helpers { DayKind, data_folder, describe, failure_message, load }

const undated = DayKind.undated
const feed_header = undated.feed_header
const cut_off = "there's no line break at the end, so the file may have been cut off"
const broken_cell = "a quoted cell holds a line break, or has a stray quote"

fn disk_with_files() -> FakeDisk {
  var disk = FakeDisk.new()
  disk.write_file("data/closes.csv", "symbol,close\nACME,100\n")
  disk.write_file(
    "data/actions.csv",
    "symbol,action,new_shares,old_shares,amount\nACME,split,2,1,\n",
  )
  disk
}

with Fs, Disk, FileInfo, FileControl = disk_with_files()
with PriceFile, ActionFeed = data_folder()

fn message(actions_path: Str) -> Text { failure_message(() => load(actions_path: actions_path)) }

test "a day is loaded from a folder" {
  band = load().band("ACME")
  expect band.lower == 45 and band.upper == 55
}

test "an undated load ignores dates and currencies" {
  Fs.write_file("data/closes.csv", "symbol,date,close\nA,2026-01-05,100\n")
  Fs.write_file(
    "data/actions.csv",
    "{feed_header},ex_date,currency\nA,dividend,,,5,2027-03-01,GBp\n",
  )
  expect describe(load()) == ["A: 85.5 to 104.5"]
}

test "a feed with only its header is a day without actions, and an empty one isn't" {
  Fs.write_file("data/quiet.csv", "symbol,action,new_shares,old_shares,amount\n")
  Fs.write_file("data/empty.csv", "")
  Fs.write_file("data/blank.csv", "\n")
  expect load(actions_path: "quiet.csv").band("ACME").reference == 100
  expect message("empty.csv") == "empty.csv, line 1: {cut_off}"
  expect message("blank.csv") == "blank.csv, line 1: there's no column called symbol"
}

test "a failure says which file, and what's wrong with it" {
  Fs.write_file("data/bad.csv", "symbol,action,new_shares,old_shares,amount\nACME,split,0,1,\n")
  Fs.write_file("data/binary.csv", [0xff])
  expect message("absent.csv") == "absent.csv is missing"
  expect message("closes.csv") == "closes.csv, line 1: there's no column called action"
  expect message("bad.csv") == "bad.csv, line 2: new_shares: must be at least 1"
  expect message("binary.csv") == "binary.csv can't be read: it isn't UTF-8 text"
}

test "an unfinished announcement fails an undated load" {
  Fs.write_file("data/actions.csv", "{feed_header}\nB,{each("dividend", "split")},,,\n")
  expect load() fails LoadError { path: "actions.csv", problem: :invalid(2, _) }
}

test "a split isn't lost to a character in its symbol that can't be seen" {
  symbol = each("ACME\u{a0}", "\u{feff}ACME", "AC\u{200b}ME", "\"ACME\n\"")
  Fs.write_file(
    "data/actions.csv",
    "symbol,action,new_shares,old_shares,amount\n{symbol},split,2,1,\n",
  )
  expect message("actions.csv")
    == "actions.csv, line 2: symbol: has a hidden or unprintable character"
}

test "a close that was cut off gives no band" {
  Fs.write_file("data/closes.csv", "symbol,close\nACME,14")
  Fs.write_file("data/actions.csv", "{feed_header}\n")
  expect load() fails LoadError { path: "closes.csv", problem: :invalid(2, cut_off) }

  end = each("\n", "\r\n")
  Fs.write_file("data/closes.csv", "symbol,close{end}ACME,148.30{end}")
  Fs.write_file("data/actions.csv", "{feed_header}{end}")
  band = load().band("ACME")
  expect band.lower == 133.50 and band.upper == 163.10
}

test "a dividend that was cut off gives no band" {
  start = "{feed_header}\nACME,split,3,2,\nACME,dividend,,,0.8"
  Fs.write_file("data/closes.csv", "symbol,close\nACME,148.30\n")
  Fs.write_file("data/actions.csv", start)
  expect message("actions.csv") == "actions.csv, line 3: {cut_off}"

  Fs.write_file("data/actions.csv", "{start}5\n")
  band = load().band("ACME")
  expect band.lower == 88.47 and band.upper == 108.10
}

test "a feed that was cut off at the end of its header isn't a day without actions" {
  Fs.write_file("data/actions.csv", feed_header)
  expect message("actions.csv") == "actions.csv, line 1: {cut_off}"

  Fs.write_file("data/actions.csv", "{feed_header}\n")
  band = load().band("ACME")
  expect band.lower == 90 and band.upper == 110
}

// Good files, with every kind of cell that a cut could land in.
const whole_closes = "\u{feff}note,symbol,close\n\"a,b\",ACME,148.30\n\n€𝄞,ÅF,\n,\"BRK B\", 12 \n"
const whole_feed = "{feed_header}\nACME,split,21,20,\n\n\"ÅF\",dividend,,,0.85\n"

test "wherever a file is cut, unless it's just after a line break, the load says so" {
  (path, text) = each(("closes.csv", whole_closes), ("actions.csv", whole_feed))
  whole = text.replace("\n", each("\n", "\r\n"))
  Fs.write_file("data/{path}", whole)
  expect message("actions.csv") == "loaded"

  var line = 1
  for size in 0..whole.size {
    if size > 0 and whole[size - 1] == '\n' {
      line += 1
    } else {
      Fs.write_file("data/{path}", whole.bytes[..size])
      expect message("actions.csv") == "{path}, line {line}: {cut_off}"
    }
  }
}

test "a cut just after a line break is seen if that's inside a quoted cell" {
  Fs.write_file("data/closes.csv", "symbol,close,note\nACME,1,\"a\n")
  expect load() fails LoadError { path: "closes.csv", problem: :invalid(2, _) }
}

test "two stray quotes don't swallow the splits between them" {
  Fs.write_file("data/closes.csv", "symbol,close\nA,100\nB,100\nC,100\n")
  rows = "A,split,2,1,,\"x\nB,split,2,1,,y\nC,split,2,1,,z\"\n"
  Fs.write_file("data/actions.csv", "{feed_header},note\n{rows}")
  expect message("actions.csv") == "actions.csv, line 2: {broken_cell}"
}

test "a stray quote in the header doesn't swallow the first row" {
  Fs.write_file("data/actions.csv", "{feed_header},\"note\nA,split,2,1,,x\"\n")
  expect message("actions.csv") == "actions.csv, line 1: {broken_cell}"
}

test "a misplaced quote or CR is reported for what it does to its row" {
  (text, reason) = each(
    ("symbol,close\nA,\"100\n\"\n", "close: must be a number with at most 8 decimal places"),
    ("symbol,close\nA,100\rB,100\n", "a CR isn't followed by an LF"),
    ("symbol,name,close\nA,12\" Vinyl,100\n", "an unquoted cell contains a quote"),
  )

  Fs.write_file("data/closes.csv", text)
  expect load() fails LoadError { path: "closes.csv", problem: :invalid(2, reason) }
}

test "a quoted cell can hold commas and quotes" {
  end = each("\n", "\r\n")
  row = `"A",split,2,1,,"two, for ""one"""`
  Fs.write_file("data/closes.csv", "symbol,close{end}A,100{end}")
  Fs.write_file("data/actions.csv", "{feed_header},note{end}{row}{end}")
  band = load().band("A")
  expect band.lower == 45 and band.upper == 55
}

test "a split under another spelling doesn't leave its instrument with the old band" {
  expect undated.outcomes_of(["BRK.B,100", "BRK.A,200"], ["BRK-B,split,2,1,"])
    == ["BRK.B: unmatched_action", "BRK.A: 180 to 220", "BRK-B: no_close"]
}

test "symbols that look alike are separate instruments, and a stray action refuses them all" {
  expect undated.outcomes_of(["ACME,100", "acme,100"], ["acme,split,2,1,"])
    == ["ACME: 90 to 110", "acme: 45 to 55"]
  expect undated.outcomes_of(["ACME,100", "acme,100"], ["acme,split,2,1,", "Acme,dividend,,,1"])
    == ["ACME: unmatched_action", "acme: unmatched_action", "Acme: no_close"]
}

test "an action for a blank close, or with some other misspelling, refuses nothing else" {
  expect undated.outcomes_of(["ACME,100", "acme,"], ["acme,split,2,1,", "ACMF,split,2,1,"])
    == ["ACME: 90 to 110", "acme: no_close", "ACMF: no_close"]
}

test "a stray action ranks after a problem with the close, and before a repeated action" {
  expect undated.outcomes_of(
    ["AA,10", "AA,11", "BB,", "CC,10"],
    ["aa,dividend,,,1", "bb,dividend,,,1", "c c,dividend,,,1", "CC,split,2,1,", "CC,split,2,1,"],
  )
    == [
      "AA: conflicting_closes",
      "BB: no_close",
      "CC: unmatched_action",
      "aa: no_close",
      "bb: no_close",
      "c c: no_close",
    ]
}

test "a price file that's missing or wrong fails the load too" {
  expect load(closes_path: "absent.csv") fails LoadError { path: "absent.csv", problem: :missing }
  expect load(closes_path: "actions.csv") fails LoadError { problem: :invalid(1, _), .. }
}

test "if both files are missing, the price file is named" {
  expect load("absent.csv", "no_feed.csv") fails LoadError { path: "absent.csv", problem: :missing }
}

// Makes the disk's next read go wrong, in each way in turn, and returns what `load` should report.
fn spoil_next_read() -> ReadProblem {
  (answer, problem): (Fs.read, ReadProblem) = each(
    (:canceled, :canceled),
    (:timed_out, :unreadable("it's busy")),
    (:malformed, :unreadable("it's busy")),
    (:failed(:missing), :missing),
    (:failed(:denied), :unreadable("access is denied")),
    (:failed(:changed), :unreadable("it has changed since it was read")),
    (:failed(:other), :unreadable("the system reported an error")),
  )

  Fs.read.answer_next(answer)
  problem
}

// Lets the disk's next reads succeed. A load reads the feed, the closes, and then the feed again.
fn allow_reads(count: Int) {
  for name in ["actions", "closes"][..count] {
    Fs.read.answer_next(:ok(Fs.files["data/{name}.csv"]))
  }
}

test "a feed that wasn't read is never taken for a day without actions" {
  allow_reads(each(0, 2))
  expected = spoil_next_read()
  expect load() fails LoadError { path: "actions.csv", problem: expected }
}

test "a price file that wasn't read is never taken for an empty one" {
  allow_reads(1)
  expected = spoil_next_read()
  expect load() fails LoadError { path: "closes.csv", problem: expected }
}

test "a load that's out of time gives no bands" {
  expect tasks.limit_waits(0ms, () => load()) fails LoadError {
    path: "closes.csv",
    problem: :canceled,
  }
}

test "a path can't leave the folder" {
  Fs.write_file("outside.csv", "symbol,action,new_shares,old_shares,amount\n")
  expect load(actions_path: "../outside.csv") fails LoadError { problem: :unreadable(_), .. }
}

test "whatever the disk does, a band that's given was adjusted" {
  simulate(() => {
    day = load() catch LoadError(_) { return }
    expect day.band("ACME").reference == 50
  })
}
