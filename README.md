# price_bands

A Stet package that sets static price bands, so that orders far from yesterday's close can be held
for review. It adjusts each close exactly for the day's splits and dividends, applies the percentage
for its price tier, and rounds each edge inward onto the tick grid that applies at that edge.

    reference = (close - dividends) × old shares / new shares
    lower     = the first tick at or above reference × (100% - percent)
    upper     = the last tick at or below reference × (100% + percent)

## Using it
Add this folder to your program with `stet add DIR market/price_bands`. To let it read the CSV files
in a folder that you hand it, put `may use files.read` below its entry in package.stet, and
`may read data` in your program's limits.

```stet
import grants
import market/price_bands { ActionFeed, CsvFolder, Day, PriceFile, Rules, TickGrid, TickStep, Tier, Tiers }

fn load_day() -> Day {
  // Each step and each tier applies from its own price up to the next one's.
  rules = Rules {
    ticks: TickGrid.new([TickStep { from: 0, tick: 0.01 }, TickStep { from: 100, tick: 0.05 }]),
    tiers: Tiers.new([Tier { from: 0, percent: 20 }, Tier { from: 3, percent: 10 }]),
  }

  price_bands.load(rules, "closes.csv", "actions.csv")
}

fn main() {
  day = with PriceFile, ActionFeed = CsvFolder { folder: grants.readable("data") } { load_day() }
  band = day.band("ACME")  // This fails with a Refusal if ACME has no band.
  Console.print("{band.lower} to {band.upper}")  // 88.47000000 to 108.10000000
  if not band.contains(148.30) { Console.print("held for review") }
}
```

data/closes.csv has the last closes, and data/actions.csv the actions that take effect today:

    symbol,close
    ACME,148.30

    symbol,action,new_shares,old_shares,amount
    ACME,split,3,2,
    ACME,dividend,,,0.85

Every row is applied, and other columns are ignored, so leave out other days' actions. A correction
that's listed beside its original is applied too, so have it replace that row. A dividend is per
share before the day's splits. A 5% stock dividend is a split of 21 for 20. Prices have up to 8
decimal places and go up to about 92 billion, and percentages have up to 4 places.

Each file has to end with a line break (LF or CRLF), even if it has only its header. One that doesn't
may have been cut off, so it fails the load as a bad row does, with the number of its last line.

If either file can't be read in full, `load` fails with a `LoadError` that names it. Otherwise
`day.outcomes` has each symbol's band, or else its `Refusal`:

| Refusal | When |
|-|-|
| `no_close` | The symbol has no close, or only blank ones. |
| `conflicting_closes` | It's listed with different closes, or with a close and a blank. |
| `unmatched_action` | A stray action's symbol looks like its own, as below. |
| `repeated_action` | The same action is listed twice for it. A split of 4 for 2 is the same as 2 for 1. |
| `no_value_left` | Its close, less its dividends, isn't above 0. |
| `no_tick_in_band` | No tick is inside the unrounded band. |
| `too_large` | The upper edge is past the largest price, or the exact fraction doesn't fit. |

If one of the first five applies, the symbol gets the first that does.

An action is *stray* if its exact symbol is on no row of the closes, not even a blank one. It's never
applied, its own symbol gets `no_close`, and the day goes on. Two symbols *look alike* if they're
equal once A to Z are taken as a to z, and every plain space, dot, hyphen, slash and underscore is
dropped. So a stray split for `BRK-B` gets `BRK.B` refused. Symbols that look alike and are each in
the closes are separate instruments, each with its own actions.

For another source, provide the ports `PriceFile` and `ActionFeed` yourself. If you already have the
data, call `Day.new(rules, closes, actions)`, or `rules.band(close, actions)` for one instrument.
`rules.ticks` has `has`, `round_up` and `round_down` for your own prices. None of those needs a
grant. demo/main.stet is a longer example, with an order check.

## Testing your order checks
A test in a .tests file that says `with price_bands` gets a fake price file and a fake action feed,
both empty at first.

```stet
test "an order at the old close is held after a split" with price_bands {
  PriceFile.set_close("ACME", 100)
  ActionFeed.add_split("ACME", new_shares: 2, old_shares: 1)
  ActionFeed.add_dividend("ACME", 4)
  band = load_day().band("ACME")
  expect band.contains(48) and not band.contains(100)
}

test "there are no bands while the feed is missing" with price_bands {
  ActionFeed.read_actions.answer_next(:failed(:missing))
  expect load_day() fails price_bands.LoadError { problem: :missing, .. }
}
```

## What's proved
These hold for every tick grid, table of tiers, close and list of actions, unless memory runs out.

**A band**
- Both edges are on the tick grid that applies at their own prices.
- Both edges are inside the unrounded band, which comes from the exact adjusted reference and its
  tier's percentage, and no tick in the unrounded band is left out.
- The lower edge is above 0, and never exceeds the upper edge.
- `rules.band` gives a band unless one of the table's last three refusals really applies. A fraction
  "doesn't fit" if the splits' old or new shares multiply to 2^63 or more, or if the upper edge's
  numerator needs over 128 bits. At 10%, that takes a close times old shares of about 3 × 10^24.
- A table of ticks or tiers is accepted just when it's valid, and a refusal names its first bad row.

**A day**
- Every symbol in the closes or the actions has an outcome, which comes from all of its own rows,
  and from whether a stray action's symbol looks like its own. No other row affects it.
- An instrument never gets a band while a stray action's symbol looks like its own, and never gets
  `unmatched_action` otherwise.
- Each of the table's first four refusals is given just when it's the first that applies. Any other
  symbol gets what `rules.band` gives for its close and all of its actions.
- Reordering the closes or the actions changes no band and no refusal.
- The calculation, from building the tables to checking an order, can't overflow or panic.

**An order check**
- `day.band` gives that symbol's own band or refusal, and `no_close` for one that wasn't listed.
- `band.contains` is true just from the lower edge to the upper one, inclusive.
- So a price that passes is within its tier's percentage of the adjusted close, and if the symbol
  has a band, every tick that's within that percentage passes.

**Loading**
- `load` gives a day just when both sources answer with rows, and the day is made from those rows.
  Otherwise it names the path of a source that didn't.
- `CsvFolder` gives rows just when the file that you named was read and its text was accepted. So a
  read that failed or was canceled is never taken for a day without actions.
- It never gives rows from a file that doesn't end with a line break.
- It gives as many rows as the file has below its header.

## Where the proofs stop
- **The sources are believed.** Nothing can show that a provider of your own returned every row, or
  that a file is today's.
- **A cut exactly between two rows can't be seen,** since the files have no end mark. A feed that's
  cut there loses its later actions. So write each file under another name, and then rename it.
- **A misspelling that doesn't look like its symbol shows only as a `no_close`.** If the feed says
  `ACMF` and the price file says `ACME`, then `ACME` gets an unadjusted band, and `ACMF` gets
  `no_close`. So have someone look at each `no_close` in `day.outcomes` before trading starts.
- **The claims of Stet's own libraries are assumed,** including those for CSV and `u128`.

Only tested:
- Which CSV texts are accepted, how their cells become symbols, numbers and actions, and the line
  number of a bad row or a cut.
- The `problem` that a `LoadError` gives, and that a path can't leave the folder.
- The order of `day.outcomes`.
- The messages and the fakes.

Checked at run time, where you make one: a `Price` or a `Percent` isn't negative, and `Shares` is at
least 1.
