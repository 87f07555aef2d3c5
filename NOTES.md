# Notes

## Rules that must always hold
They hold for dated and undated days alike, unless they name one. README.md defines the terms.

1. Every band edge is a price that I can trade at: it's on the tick grid that applies at that price.
   The lower edge never exceeds the upper edge.
2. A band is never wider than I asked for, nor narrower than it has to be. Both edges are inside the
   unrounded band, and every price on the grid that's inside the unrounded band is between them.
3. The order of the rows, in the closes or the actions, changes no band and no refusal.
4. I never get a band from a close that should have been adjusted and wasn't, because no row is ever
   lost. If a file can't be read in full, or is cut anywhere but just after a line break, there are
   no bands. In a file that loads, each line below the header that isn't blank is a row of its own.
   That's as far as the input allows, and README.md lists what can't be seen.
5. If both files are replaced together once during a load, I get one version's day, or none.
6. An instrument gets its band unless one of the refusals really applies to it, and then it says
   which.
7. An instrument never gets a band while a stray action's symbol looks like its own, and never gets
   `unmatched_action` otherwise. In a dated day, only a stray that would be due for it counts.
8. A dated band takes in each of its instrument's actions from after its close up to the trading
   date, exactly once, and no other action. So an instrument never gets a band while an unfinished
   announcement of its own is due, though such a row never fails a dated load.
9. Adding well-formed rows that a dated day leaves out changes nothing, so I can rerun a past day
   from today's files.
10. A change of percentage touches only its own instrument, and nothing at all if it fails. Only the
    instrument's last successful change counts, and its unrounded band is then that percentage
    around the same exact reference.

## Other rules
### Bands
- Tick steps and tiers have to start at 0 and rise, and a step has to start at a multiple of its own
  tick. A table that doesn't is refused when it's built.
- A price or a reference that's exactly at a threshold belongs to the step or tier that starts
  there.
- 0 isn't a tick, so a band of 100% or more starts at the first tick above it.
- `Band.contains` doesn't ask whether a price is on a tick.
- `Band.reference` is rounded down to 8 places for display. The edges never use that rounding.
- A change gives just the band, or the refusal, that a tier of that percentage would have given.

### Days
- Several splits on one day multiply, and several dividends add up. Two equal dividends have to be
  listed as their sum, or they count as a repeat.
- `rules.band` applies every action that it's given. Only a day refuses a repeated one.
- A close that's listed twice with the same price counts once.
- A close of 0 is a price, so a dated day gives `no_value_left` for it, and doesn't look further
  back.
- A finished announcement has to replace its unfinished row. If both are listed and due, the
  instrument gets `unknown_action`.
- Within an ex-date, an origin lists the dividends smallest first, and then the splits by their new
  and then their old shares.
- A refusal's number, `Int(refusal)`, never changes, so it doesn't give the refusal's rank.
- Two days are `==` if their outcomes are, and for dated days their origins too. Their tick grids
  and exact references don't count, so the same change can give two equal days different edges.

### Files
- Each CSV file needs its whole header, even on a day with no actions, so an empty file fails.
- The spaces and tabs around a cell are dropped. Symbols and kinds are then matched exactly, so in a
  dated day `Split` is a kind that we can't adjust for.
- A symbol can only have plain spaces and characters that can be seen. A row with any other, such as
  a no-break space, a line break or a byte-order mark, fails the load.
- A row that can't be understood fails the whole load, with its line number. That includes a price
  that would need rounding, a date with a time, a row that has both a ratio and an amount, and, in
  an undated day, an unknown or unfinished action.
- A file with no line break at its end is reported as cut off, and not for any bad row that it has.
  That includes an empty file, and one that stops inside a character. A lone CR isn't a line break.
- Otherwise the first bad row is reported, and a cell that can't be read is named ahead of a line
  break in its row. But in an undated feed, shares or an amount that don't suit the row's kind are
  only reported if the file has no other sort of fault.

### Loading
- A file that the disk is too slow to read is reported as `unreadable`, since the system only says
  that it's busy. A read that's canceled, or starts after its task's time is up, is `canceled`.
- If neither file can be read, the failure names the price file, unless the feed used up the time.
- A load whose feed changes fails at once, and doesn't try again. In a dated day, that goes even for
  a change to rows that would be left out.
- A close that a fake's `set_close` replaces goes to the end of its rows, or with over 1,000 rows
  usually keeps its place. That only shows in the order of the rows and of `day.outcomes`.
