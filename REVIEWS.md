# Reviews

## 2027-01-07, at e117f85
I found no wrong band, wrong refusal or panic. There's one minor bug, which only affects users'
tests.

### What I tried
All of it went through a program that added the package, as a user would.
- 20,000 random days from CSV files, half of them dated, each with up to 20 changes of percentage,
  against a model in exact fractions. They had uneven grids, prices on thresholds, percentages from
  0 to the largest, and numbers near both limits of `too_large`. Every band, refusal, origin and
  order agreed, and a copy from before the changes kept its bands.
- About 130 odd cells and files: other spellings of numbers, kinds and dates, other encodings and
  line breaks, repeated columns, and files that were cut, doubled or swapped. Also links, a folder,
  a pipe, and paths that leave the folder.
- A million rows in eight shapes, including ties and look-alike symbols, five million dated closes,
  100,000 columns, 2,000 tick steps, and 200,000 changes. Each took under 2 s.
- README.md's examples, and a dozen uses of `Day` before and after the last ticket.

### Bug
1. **Filling the fake price file with a market's history takes minutes.**
   - Input: in a test with the shipped fakes, call `DatedPriceFile.set_close("S{n}", date, 50)` for
     5,000 symbols on each of the 60 days before 2027-01-07, and then call `load_dated`.
   - Right answer: a day with 5,000 outcomes, in a few seconds at most. The fakes are one of the ways
     to make a dated day, and the same 300,000 rows take 0.5 s if they're pushed onto
     `DatedPriceFile.rows`.
   - What it did: `stet test` gave up at its limit of steps. With `set_time_limit(500s)`, the test
     passed after 155 s. Setting 25,000 closes takes 1 s, and 100,000 take 16 s.

### For the owner to decide
These follow the rules as they're written, but could hurt a user. Each was seen under README.md's
rules, and dated ones with its two dates.

A wrong band, with no refusal anywhere in the day:
- **A spelling that changed recently.** `BRK-B` closed at 100 on 2027-01-04, `BRK.B` closed at 100
  on 2027-01-06, and `BRK-B` splits 2 for 1 on 2027-01-07. `BRK.B` gets 90 to 110, and `BRK-B` gets
  45 to 55. You kept README.md's warning as the limit, but its advice to look at each `stale_close`
  only helps once the old spelling's last close is from before the earliest date.
- **A correction beside its original.** With a close of 100 on 2027-01-05, a split of 2 for 1 that's
  listed for 2027-01-06 and again for 2027-01-07 gives 22.50 to 27.50. A dividend of 1 that's
  corrected to 1.10 takes off 2.10.
- **A dated feed that's given to `load`.** Its `ex_date` column is ignored, so a split on 2027-03-01
  halves today's band.
- **A feed that's cut between two rows, or starts after the earliest date.** A close of 100 whose
  split is missing gets 90 to 110.
- **Two stray quotes in a column that's ignored.** With a last column `note`, the lines
  `B,split,2,1,,"` and `A,split,2,1,,"` are one valid CSV row, so A's split is lost.

A wrong band, with only a `no_close` for the other spelling:
- **Spellings that don't count as alike,** such as `700` for `0700`, an en dash in `BRK–B`, or `Å`
  as two characters. The instrument's split isn't applied.

No band, or no build:
- **One unfinished announcement stops the whole day.** `B,2027-03-01,dividend,,,` has no amount yet.
  It would be left out, but the load fails, so no instrument gets a band.
- **Ratios that aren't in lowest terms.** Four due splits of 1,010,000 for 1,000,000 on a close of
  100 give `too_large`.
- **A change can't help an instrument with no band.** A close of 0.005 keeps `no_tick_in_band` at
  150%, though 0.01 is within that. The ticket asks for this.
- **The pattern `Day { outcomes }` no longer compiles,** though the ticket says that old programs
  need no edits. That's the open question in NOTES.md. I found no other use that broke.
