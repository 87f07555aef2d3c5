# Notes

## Open questions
- Is the edit to a pattern acceptable for the two fake price files too? They need an index to be
  fast, so a test that takes one apart as `FakeDatedPriceFile { rows }` now has to add `, ..`.
  Making one and using its `rows` need no edit.

## Rules that must always hold
1. Every band edge is a price that I can trade at: it's on the tick grid that applies at that price.
2. A band is never wider than I asked for: the lower edge is never below the unrounded band, and the
   upper edge never above it.
3. The lower edge never exceeds the upper edge.
4. A band is never narrower than it has to be: every price on the grid that's inside the unrounded
   band is inside the rounded one.
5. The order of the rows, in the closes or the actions, changes no band and no refusal.
6. I never get a band from a close that should have been adjusted and wasn't. If the feed can't be
   read in full there are no bands, and an instrument that can't have a band says why. That's as far
   as the input allows: a cut exactly between two rows can't be seen, nor can a misspelling that
   doesn't look like its symbol, nor a feed that doesn't reach back to the earliest date, nor files
   that are replaced one at a time, or twice within a load, nor a close that's repeated for a date
   with no trade.
7. An instrument gets its band unless one of the refusals really applies to it.
8. Wherever a good file is cut, unless it's just after a line break, I get no bands.
9. An instrument never gets a band while a stray action's symbol looks like its own, and never gets
   `unmatched_action` otherwise. In a dated day, only a stray that would be due for the instrument
   counts. README.md defines the terms.
10. A dated band takes in each of its instrument's actions from after its close up to the trading
    date, exactly once, and no other action.
11. Adding well-formed rows that a dated day leaves out changes nothing, so I can rerun a past day
    from today's files.
12. A change to one instrument's percentage leaves every other instrument as it was.
13. A change that fails changes nothing.
14. Only an instrument's last successful change counts. Earlier ones leave no trace.
15. In a file that loads, each line below the header that isn't blank is a row of its own.
16. If both files are replaced together once during a load, I get one version's day, or none.
17. An unfinished announcement in a dated feed never fails the load, and an instrument never gets a
    band while one of its own is due.

Rules 10, 11 and 17 are for dated days, and the rest hold for dated and undated days alike. After a
change, the unrounded band is the new percentage around the same exact reference.

## Other rules
- A dividend on the day of a split is per old share, so it comes off the close first, and the split
  applies to what's left. A feed that quotes it per new share has to be converted.
- An instrument with no tick inside its unrounded band is refused. A band is never widened to reach
  a tick.
- The adjusted reference picks the tier, and not the old close.
- An instrument with an action that's listed twice is refused, since the feed can't say whether it
  was sent again. List two equal dividends as their sum. In a dated day, the two have to be due, and
  on one ex-date.
- A price or a reference that's exactly at a threshold belongs to the step or tier that starts there.
- Tick steps and tiers have to start at 0 and rise, and a step has to start at a multiple of its own
  tick. A table that doesn't is refused when it's built.
- 0 isn't a tick, so a band of 100% or more starts at the first tick above it.
- A price on either edge is inside the band. `Band.contains` doesn't ask whether it's on a tick.
- `Band.reference` is rounded down to 8 places for display. The edges never use that rounding.
- Several splits on one day multiply, and several dividends add up. Ratios are multiplied as they're
  written, so the product of a day's old shares, and of its new shares, each has to fit in an Int.
  In a dated day, those products run over all of the due actions.
- `rules.band` applies every action that it's given. Only a day refuses a repeated one.
- A close that's listed twice with the same price counts once.
- An action is matched to a close by its exact symbol, after the spaces and tabs around a CSV cell
  are dropped.
- Symbols that have nothing but spaces, dots, hyphens, slashes and underscores all look alike.
- A symbol in a CSV file can only have plain spaces and characters that can be seen. A row with any
  other, such as a no-break space, a line break or a byte-order mark, fails the load.
- Each CSV file needs its whole header, even on a day with no actions, so an empty file fails.
- A file with no line break at its end is reported as cut off, and not for any bad row that it has.
  That includes an empty file, and one that stops inside a character. A lone CR isn't a line break.
- A row that can't be understood fails the whole load, with its line number. That includes a price
  that would need rounding, a row that has both a ratio and an amount, and, in an undated day, an
  unknown or unfinished action. A row that a dated day would leave out still has to be understood.
- A finished announcement has to replace its unfinished row. If both are listed and due, the
  instrument gets `unknown_action`.
- A date's cell holds nothing but the date. One with a time, even midnight, fails the load.
- A kind is matched exactly, so in a dated day `Split` is a kind that we can't adjust for.
- A close of 0 is a price, so a dated day gives `no_value_left` for it, and doesn't look further
  back.
- In a dated day, a stale or blank close still keeps its symbol's actions from being stray. A close
  that's left out doesn't.
- Within an ex-date, a band's actions are listed with the dividends first, smallest first, and then
  the splits, by their new and then their old shares.
- A new refusal goes at the end of `Refusal`, whatever its rank, so `Int(refusal)` stays the same
  for the others.
- A change gives just the band, or the refusal, that a tier of that percentage would have given. So
  the limit on the exact fraction is the same, with the ratios as they're written.
- A change can't give a band to an instrument that has none, even one that was refused with
  `no_tick_in_band` or `too_large` and would have a band at the new percentage.
- Two days are `==` if their outcomes are, and for dated days their origins too. Their tick grids
  and exact references don't count, so the same change can give two equal days different edges.
- A file that the disk is too slow to read is reported as `unreadable`, since the system only says
  that it's busy. A read that's canceled, or starts after its task's time is up, is `canceled`.
- If neither file can be read, the failure names the price file, unless the feed used up the time.
- A load whose feed changes fails at once, and doesn't try again. In a dated day, that goes even for
  a change to rows that would be left out.
- A close that a fake's `set_close` replaces goes to the end of its rows, or with over 1,000 rows
  usually keeps its place. That only shows in the order of the rows and of `day.outcomes`.
