# Notes

## Open questions
SPEC.md leaves these open. Each says what the package does for now.

- **Should an action whose symbol has no close stop the whole day?** It doesn't, since a feed may
  cover instruments that the price file doesn't. That symbol just gets `no_close`. But if it's a
  misspelling, such as `acme` or `BRK-B` for `BRK.B`, the real instrument gets an unadjusted band,
  which is also the harm in rule 6. For now the caller has to look for `no_close` in the outcomes.

## Rules that must always hold
1. Every band edge is a price that I can trade at: it's on the tick grid that applies at that price.
2. A band is never wider than I asked for: the lower edge is never below the unrounded band, and the
   upper edge never above it.
3. The lower edge never exceeds the upper edge.
4. A band is never narrower than it has to be: every price on the grid that's inside the unrounded
   band is inside the rounded one.
5. The order in which a day's splits and dividends are listed makes no difference.
6. I never get a band from a close that should have been adjusted and wasn't. If the feed can't be
   read in full there are no bands, and an instrument that can't have a band says why. The open
   question is about a fault in a source that this can't see yet.
7. An instrument gets its band unless one of the refusals really applies to it.
8. Wherever a good file is cut, unless it's just after a line break, I get no bands.

## Other rules
- A dividend on the day of a split is per old share, so it comes off the close first, and the split
  applies to what's left. A feed that quotes it per new share has to be converted.
- An instrument with no tick inside its unrounded band is refused. A band is never widened to reach
  a tick.
- The adjusted reference picks the tier, and not the old close.
- An instrument with an action that's listed twice is refused, since the feed can't say whether it
  was sent again. List two equal dividends as their sum.
- A price or a reference that's exactly at a threshold belongs to the step or tier that starts there.
- Tick steps and tiers have to start at 0 and rise, and a step has to start at a multiple of its own
  tick. A table that doesn't is refused when it's built.
- 0 isn't a tick, so a band of 100% or more starts at the first tick above it.
- A price on either edge is inside the band. `Band.contains` doesn't ask whether it's on a tick.
- `Band.reference` is rounded down to 8 places for display. The edges never use that rounding.
- Several splits on one day multiply, and several dividends add up. Ratios are multiplied as they're
  written, so the product of a day's old shares, and of its new shares, each has to fit in an Int.
- `rules.band` applies every action that it's given. Only a `Day` refuses a repeated one.
- A close that's listed twice with the same price counts once.
- Symbols are compared exactly, including case, after the spaces and tabs around a CSV cell are
  dropped. An action whose symbol matches no close shows up in the outcomes as `no_close`.
- A symbol in a CSV file can only have plain spaces and characters that can be seen. A row with any
  other, such as a no-break space, a line break or a byte-order mark, fails the load.
- Each CSV file needs its whole header, even on a day with no actions, so an empty file fails.
- A file with no line break at its end is reported as cut off, and not for any bad row that it has.
  That includes an empty file, and one that stops inside a character. A lone CR isn't a line break.
- A row that can't be understood fails the whole load, with its line number. That includes an unknown
  action, a price that would need rounding, and a row that has both a ratio and an amount.
- A file that the disk is too slow to read is reported as `unreadable`, since the system only says
  that it's busy. A read that's canceled, or starts after its task's time is up, is `canceled`.
