# Notes

## Open questions
SPEC.md leaves these open. Each says what the package does for now.

- **Is a dividend on the day of a split paid on the old shares or the new ones?** On the old ones,
  which are the shares that the close is a price for. So the dividend comes off first, and the split
  applies to what's left. A feed that quotes it per new share has to be converted.
- **What if no tick lies inside the unrounded band?** Then no edges can keep rules 1 to 3, so the
  instrument gets a refusal and no band. The band is never widened to reach a tick.
- **Does the old close or the adjusted reference choose the tier?** The adjusted reference, since
  that's where the instrument will trade.
- **Is an action that's listed twice two actions, or one that was sent again?** The feed can't say,
  and a wrong guess moves the band, so the instrument is refused. List two equal dividends as their
  sum.

## Rules that must always hold
1. Every band edge is a price that I can trade at: it's on the tick grid that applies at that price.
2. A band is never wider than I asked for: the lower edge is never below the unrounded band, and the
   upper edge never above it.
3. The lower edge never exceeds the upper edge.
4. A band is never narrower than it has to be: every price on the grid that's inside the unrounded
   band is inside the rounded one.
5. The order in which a day's splits and dividends are listed makes no difference.
6. I never get a band from a close that should have been adjusted and wasn't. If the feed can't be
   read in full there are no bands, and an instrument that can't have a band says why.
