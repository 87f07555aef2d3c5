# price_bands

This is a Stet package for exchange operators and broker risk teams. It sets a static price band
around each instrument's last close, so that an order that's far from it can be held for review.
After a split or a dividend, the old close is in the wrong place, so the package first adjusts it
exactly. It then applies the percentage for that reference's price tier, and rounds each edge inward
onto the tick grid that applies at that edge:

    reference = (close - dividends) × old shares / new shares
    lower     = the first tick at or above reference × (100% - percent)
    upper     = the last tick at or below reference × (100% + percent)

The calculation is [proved](#whats-proved) for every input, while the reading of CSV text is mostly
[only tested](#whats-only-tested). Before you trade on the bands, read
[how one can be wrong with no refusal](#bands-that-are-wrong-with-no-refusal).

## A first day
In the folder that holds this one, which is called `price_bands` here, make a program, add the
package to it, and write a day's two files. The first has the last closes, and the second has the
actions that take effect today.

```sh
stet new orders tool empty
cd orders
stet add ../price_bands market/price_bands
mkdir data

cat > data/closes.csv <<END
symbol,close
ACME,148.30
FERN,
END

cat > data/actions.csv <<END
symbol,action,new_shares,old_shares,amount
ACME,split,3,2,
ACME,dividend,,,0.85
END
```

Put this in src/main.stet:

```stet
import grants
import market/price_bands { ActionFeed, CsvFolder, Day, PriceFile, Rules, TickGrid, TickStep, Tier, Tiers }

fn load_day() -> Day {
  // Each step and each tier applies from its own price up to the next one's.
  rules = Rules {
    ticks: TickGrid.new([TickStep { from: 0, tick: 0.01 }, TickStep { from: 100, tick: 0.05 }]),
    tiers: Tiers.new([Tier { from: 0, percent: 20 }, Tier { from: 3, percent: 10 }]),
  }

  price_bands.load(rules, "closes.csv", "actions.csv")
}

fn main() {
  day = with PriceFile, ActionFeed = CsvFolder { folder: grants.readable("data") } { load_day() }
  for symbol, outcome in day.outcomes {
    match outcome {
      :banded(band) => Console.print("{symbol}: {band.lower} to {band.upper}")
      :refused(refusal) => Console.print("{symbol}: no band, because {refusal}")
    }
  }

  band = day.band("ACME")  // This fails with a Refusal if ACME has no band.
  if not band.contains(148.30) { Console.print("An order for ACME at 148.30 is held for review.") }
}
```

Then let the package read files and the program read `data`, both in package.stet, and run it:

```sh
echo '  may use files.read' >> package.stet
stet needs --fix
stet run
```

It prints:

```text
ACME: 88.47000000 to 108.10000000
FERN: no band, because there's no closing price
An order for ACME at 148.30 is held for review.
```

For a longer example, with an order check, run `stet run demo/main.stet` in this folder.

## Bands that are wrong with no refusal
The package can only go by its two files. In each of these cases, an instrument gets a band that's
in the wrong place, and isn't refused.

**The feed is missing an action.**
- A file that's cut exactly between two rows looks whole, since the files have no end mark. Finish
  writing the files before you [switch to them](#replacing-the-files).
- In a dated day, nothing can show that the feed reaches back to the earliest date. If it starts
  later, an instrument that last traded before a missing action isn't adjusted for it.
- Nothing can show that a provider of your own returned every row, or that a file is today's.

**A row doesn't mean what it's taken to mean.**
- A dividend has to be in its close's unit, since a currency column is ignored. A dividend of 5
  pence takes 5 off a close of 100 pounds.
- A dividend on the day of a split has to be per old share. Convert a feed that quotes it per new
  share.
- A correction that's listed beside its original is applied too, so have it replace that row.
- `load` ignores any column of dates, so it applies other days' actions, and accepts a close of any
  age. Leave those rows out, or use [a dated day](#a-dated-day).
- In a dated day, a date with no trade needs a blank or no row. A close that's repeated for such a
  date looks like a real trade, and hides the actions up to that date. Say that A closed at 100 on
  2027-01-04, split 2 for 1 the next day, and hasn't traded since. If the file repeats 100 for
  2027-01-06, A gets 90 to 110 and not 45 to 55.

**The two files spell a symbol differently.**
- A misspelling that doesn't look like its symbol shows only as a `no_close`. If the feed says
  `ACMF` and the price file says `ACME`, then `ACME` gets an unadjusted band, and `ACMF` gets
  `no_close`. So have someone look at each `no_close` in `day.outcomes` before trading starts.
- A blank close, or in a dated day an old one, keeps a spelling listed. If `BRK-B` has only such
  closes and `BRK.B` has yesterday's, a split for `BRK-B` isn't stray. `BRK.B` gets an unadjusted
  band, and `BRK-B` gets `no_close` or `stale_close`. So look at each `stale_close` too. If `BRK-B`
  has a close from the earliest date or later, both get bands, and no refusal warns you.

**The files are replaced in a way that a load can't see.** It can then give a band that neither
version has.
- A load that comes between two separate renames reads a pair that really is mixed.
- A switch that's undone within one load goes unnoticed, and so does any second switch that brings
  the same feed back.
- A file that's overwritten in place may be read while it's cut between two rows, or before the
  other file is written.

## The files and the refusals
Every row is applied, and other columns are ignored. A dividend is per share before the day's
splits. A 5% stock dividend is a split of 21 for 20. Prices have up to 8 decimal places and go up to
about 92 billion, and percentages have up to 4 places.

Each file has to end with a line break (LF or CRLF), even if it has only its header. One that doesn't
may have been cut off, so it fails the load as a bad row does, with the number of its last line.

A row is one line. A quoted cell can hold commas and quotes, but one that holds an LF or a CR fails
the load, with the number of the line where it begins. That goes for the header and for columns that
are ignored too, since two stray quotes would otherwise swallow the rows between them.

If either file can't be read in full, `load` fails with a `LoadError` that names it. Otherwise
`day.outcomes` has each symbol's band, or else its `Refusal`:

| Refusal | When |
|-|-|
| `no_close` | The symbol has no close, or only blank ones. |
| `conflicting_closes` | It's listed with different closes, or with a close and a blank. |
| `unmatched_action` | A stray action's symbol looks like its own, as below. |
| `repeated_action` | The same action is listed twice for it. A split of 4 for 2 is the same as 2 for 1. |
| `no_value_left` | Its close, less its dividends, isn't above 0. |
| `no_tick_in_band` | No tick is inside the unrounded band. |
| `too_large` | The upper edge is past the largest price, or the exact fraction doesn't fit. |

If one of the first five applies, the symbol gets the first that does.

An action is *stray* if its exact symbol is on no row of the closes, not even a blank one. It's never
applied, its own symbol gets `no_close`, and the day goes on. Two symbols *look alike* if they're
equal once A to Z are taken as a to z, and every plain space, dot, hyphen, slash and underscore is
dropped. So a stray split for `BRK-B` gets `BRK.B` refused. Symbols that look alike and are each in
the closes are separate instruments, each with its own actions.

For another source, provide the ports `PriceFile` and `ActionFeed` yourself. If you already have the
data, call `Day.new(rules, closes, actions)`, or `rules.band(close, actions)` for one instrument.
`rules.ticks` has `has`, `round_up` and `round_down` for your own prices. None of those needs a
grant.

## Replacing the files
Write both new files in a new folder, and then switch a link to it in one step. Here the program
reads the link `data`:

    ln -s 2027-01-07 data.next && mv -T data.next data    # On macOS, it's mv -h.

A load that's under way then gives the day of one version, or fails as `unreadable`, with the feed's
path and the reason "the files changed during the load". If it does, load again. Other ways of
replacing them [can go unnoticed](#bands-that-are-wrong-with-no-refusal).

To tell, `load` and `load_dated` read the feed, then the closes, and then the feed again, which has
to give the same rows, in any order. So a provider of your own is asked for the actions twice, and
should answer afresh each time. The second read only adds much time if the feed is nearly as long
as the closes.

## A dated day
If your files have many dates, give the trading date, and the earliest date from which you accept a
close. `Window.new` fails unless the earliest date comes first. There's no calendar of holidays.

```stet
import grants
import market/price_bands { CsvFolder, DatedActionFeed, DatedPriceFile, Rules, Window }
import time { Date }

fn show_acme(rules: Rules) {
  window = Window.new(
    trading_date: Date { year: 2027, month: 1, day: 7 },
    earliest_date: Date { year: 2026, month: 12, day: 29 },
  )

  dated = with DatedPriceFile, DatedActionFeed = CsvFolder { folder: grants.readable("data") } {
    price_bands.load_dated(rules, window, "closes.csv", "actions.csv")
  }

  band = dated.band("ACME")
  Console.print("{band.lower} to {band.upper}")  // 88.47000000 to 108.10000000

  origin = dated.origins["ACME"]  // Each symbol that has a band has one.
  Console.print("{origin.close.price} on {origin.close.date}")  // 148.30000000 on 2027-01-06
  for applied in origin.actions { Console.print("{applied.ex_date}: {applied.action}") }
}
```

`dated.day` is a plain `Day`, so it has the `outcomes`, and you can pass it to the order check that
you already have. The files need a `date` and an `ex_date` column, with real dates in just this
form:

    symbol,date,close
    ACME,2027-01-05,140
    ACME,2027-01-06,148.30
    ACME,2027-01-07,99

    symbol,ex_date,action,new_shares,old_shares,amount
    ACME,2027-01-06,dividend,,,5
    ACME,2027-01-07,split,3,2,
    ACME,2027-01-07,dividend,,,0.85
    ACME,2027-03-01,split,2,1,

The other rules for files still apply, except that an action can be of any kind that isn't blank. If
it isn't `split` or `dividend`, its shares and amount aren't read. A split or a dividend whose
shares and amount are all blank is an *unfinished announcement*, and counts in every way as such a
kind. One that's filled in partly or wrongly still fails the load. Then:

1. Some rows are *left out*, as if they weren't there: closes dated on or after the trading date,
   and actions with an ex-date after the trading date, or on or before the earliest date.
2. An instrument's close is from the latest date on which it has a price. A blank on a later date
   only means that it didn't trade.
3. An action is *due* if its ex-date is after that close's date. The due actions are applied one
   ex-date at a time, oldest first, with no rounding. Within an ex-date, dividends come off before
   splits, so a dividend after an earlier split is per new share. The final reference picks the
   tier.

An instrument gets the first of these refusals that applies:

| Refusal | When |
|-|-|
| `no_close` | It has no price on any date. |
| `conflicting_closes` | On its close's date, it also has another price, or a blank. |
| `stale_close` | Its close is from before the earliest date. |
| `unmatched_action` | A stray action's symbol looks like its own, and that action would be due for it. |
| `unknown_action` | It has a due action of another kind, such as `spinoff`, or an unfinished announcement that's due. |
| `repeated_action` | It has the same due action twice on one ex-date. |
| `no_value_left`, `too_large` | An ex-date leaves no value, or the old or the new shares multiplied so far reach 2^63. The first such ex-date decides, and if it does both, it's `no_value_left`. |
| `no_value_left`, `no_tick_in_band`, `too_large` | As in an undated day, for the final reference. |

A long dated history needs about 10 to 13 times its file's size in memory, since every row is read,
however few of its dates are in the window.

For another source, provide the ports `DatedPriceFile` and `DatedActionFeed`. If you already have
the data, call `DatedDay.new(rules, window, closes, actions)`. In a `DatedAction`, an `action` of
none stands for a kind that can't be adjusted for, or an unfinished announcement.

## Changing one instrument's percentage
`set_percent` gives one instrument a band of another percentage, in place of its tier's, around the
same exact reference. It can be any percentage that a tier can have, and no file is read.

```stet
import market/price_bands { Day }

fn widen_acme(edit day: Day) {
  day.set_percent("ACME", 20)  // This fails with a Refusal, and changes nothing, if it can't.
  band = day.band("ACME")
  Console.print("{band.lower} to {band.upper}")  // 78.64000000 to 117.95000000
  Console.print("{band.percent}% around {band.reference}")  // 20.0000% around 98.30000000
}
```

Keep the day in a `var`, and call that as `widen_acme(edit day)`. In a dated day, call
`dated.set_percent` in the same way. `dated.day` then has the new band, and `dated.origins` stays as
it was.

- If the instrument has no band, the change fails with its refusal, or with `no_close` if it isn't
  among the outcomes. So it can't give a band to one that had `no_tick_in_band` at its tier.
- If the new band would have no tick, or be too large, it fails with `no_tick_in_band` or
  `too_large`, and the instrument keeps the band that it had.
- Only its last successful change counts, and a day that's made afresh starts from the tiers again.
- Only the day that you call it on changes. A copy of the day or of a band from before the change
  keeps the old edges, so give your order check the changed day.

A `Day` keeps private fields for this. `==` ignores them, but a pattern has to be written as
`Day { outcomes, .. }`.

## Testing your order checks
A test in a .tests file that says `with price_bands` gets a fake price file and a fake action feed,
both empty at first.

```stet
test "an order at the old close is held after a split" with price_bands {
  PriceFile.set_close("ACME", 100)
  ActionFeed.add_split("ACME", new_shares: 2, old_shares: 1)
  ActionFeed.add_dividend("ACME", 4)
  band = load_day().band("ACME")
  expect band.contains(48) and not band.contains(100)
}

test "there are no bands while the feed is missing" with price_bands {
  ActionFeed.read_actions.answer_next(:failed(:missing))
  expect load_day() fails price_bands.LoadError { problem: :missing, .. }
}
```

A load asks for the actions twice, so to give it rows with `answer_next`, call that twice.

It also gets fakes for `load_dated`, which have their own rows. They have
`DatedPriceFile.set_close(symbol, date, price)`, where a price of none is a blank, and
`DatedActionFeed.add_split`, `add_dividend` and `add_unknown`, which take the ex-date after the
symbol.

In both price files, `set_close` replaces any close that the symbol has, or has on that date, and
it's quick enough to set a whole market's history. A test can also edit a fake's `rows` itself. But
with over 1,000 of them, `set_close` can miss an edit to an earlier row's symbol or date, if the row
that was last at the previous call is still in its place. Rows that are just pushed are found.

## What's proved
These hold for every tick grid, table of tiers, close and list of actions, unless memory runs out.

**A band**
- Both edges are on the tick grid that applies at their own prices.
- Both edges are inside the unrounded band, which comes from the exact adjusted reference and its
  tier's percentage, and no tick in the unrounded band is left out.
- The lower edge is above 0, and never exceeds the upper edge.
- `rules.band` gives a band unless `no_value_left`, `no_tick_in_band` or `too_large` really applies.
  The exact fraction "doesn't fit" if the splits' old or new shares, as they're written, multiply to
  2^63 or more. Nor does it if the upper edge's numerator needs over 128 bits, which at 10% takes a
  close times old shares of about 3 × 10^24.
- A table of ticks or tiers is accepted just when it's valid, and a refusal names its first bad row.

**An undated day**
- Every symbol in the closes or the actions has an outcome, which comes from all of its own rows,
  and from whether a stray action's symbol looks like its own. No other row affects it.
- An instrument never gets a band while a stray action's symbol looks like its own, and never gets
  `unmatched_action` otherwise.
- Each refusal from `no_close` down to `repeated_action` in its table is given just when it's the
  first that applies. Any other symbol gets what `rules.band` gives for its close and all of its
  actions.
- Reordering the closes or the actions changes no band and no refusal.
- The calculation, from building the tables to checking an order, can't overflow or panic.

**A dated day**
- A `Window` is made just when its earliest date comes first.
- Every symbol on a row that isn't left out has an outcome, and no other does.
- A band's close is its symbol's latest price from before the trading date. It's from the earliest
  date or later, and no row of its date disagrees.
- A band takes in each of its instrument's actions from after its close up to the trading date,
  exactly once, and no other. Its origin lists just those, oldest first, with each ex-date's
  dividends before its splits.
- What "A band" says of the edges holds for the exact reference that those actions give.
- An instrument never gets a band while a stray action that looks like it would be due.
- Each refusal from `no_close` down to `repeated_action` in its table is given just when it's the
  first that applies. Any other instrument gets a band unless `no_value_left`, `no_tick_in_band` or
  `too_large` really applies. If several of its actions go wrong, the first gives the refusal.
- Once the files are read, rows that are left out change nothing. A bad row still fails the load
  whatever its date.
- Reordering the closes or the actions changes no band, no origin and no refusal.
- The calculation can't overflow or panic.

**An order check**
- `day.band` gives that symbol's own band or refusal, and `no_close` for one that wasn't listed. So
  does `dated.band`.
- `band.contains` is true just from the lower edge to the upper one, inclusive.
- So until its symbol's percentage is changed, a price that passes is within its tier's percentage
  of the adjusted close, and if the symbol has a band, every tick that's within that passes.

**A change of percentage,** in a dated or an undated day, after any earlier changes
- The band shows the new percentage and the same reference, and both edges are on the grid. A price
  that passes is within that percentage of the exact adjusted close, and every tick that's within it
  passes.
- For an instrument with no band, it fails with its refusal, or `no_close` if it isn't listed.
  Otherwise it succeeds unless `no_tick_in_band` or `too_large` really applies to the new band.
- Every other instrument stays as it was. So do the order of the outcomes, and all the origins.
- A change that fails changes nothing.
- An instrument is as it would be if only its own last successful change had been made.
- It can't overflow or panic.

**Loading**
- `load` and `load_dated` only give a day if the feed gave the same rows, in any order, before the
  closes were read and after. The day is made from those closes and those rows.
- They only fail if a source didn't answer with rows, and then they name its path, or if the feed
  gave different rows, and then they name the feed as `unreadable`.
- `CsvFolder` gives rows just when the file that you named was read and its text was accepted. So a
  read that failed or was canceled is never taken for a day without actions.
- It never gives rows from a file that doesn't end with a line break.
- It gives as many rows as the file has CSV rows below its header, and never gives any from a file
  in which a cell holds an LF or a CR, even in the header.

The proofs believe the sources, so they don't rule out
[the wrong bands above](#bands-that-are-wrong-with-no-refusal). They also assume the claims of
Stet's own libraries, including those for CSV and `u128`.

The program checks at run time, wherever you make one, that a `Price` or a `Percent` isn't negative,
and that `Shares` is at least 1.

## What's only tested
- Tests check which CSV texts are accepted, how their cells become symbols, dates, numbers and
  actions, and the line number of a bad row or a cut. The proofs count CSV rows and not lines, so
  it's also only tested that each line that isn't blank becomes one.
- They check that an unfinished announcement is read as a kind that can't be adjusted for.
- They check that a load gives one version's day or none, if both files are replaced together once.
- They check the rest of the `problem` that a `LoadError` gives, and that a path can't leave the
  folder.
- They check the order of `day.outcomes` in a new day, which days are `==`, the messages and the
  fakes.

## Working on the package
In this folder, `stet prove --thorough` proves the claims, and `stet test --thorough --scripts` runs
the tests. NOTES.md has the rules that must always hold, and the finer ones that this page leaves
out.

price_bands.stet lists what the package offers. days.stet and dated_days.stet build the two kinds of
day, and proved.stet imports the laws that span several calls. A module's tests are beside it, those
in tests/ see only what a user would, and the scripts in test/ load markets of up to a million rows.
