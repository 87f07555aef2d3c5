# Reviews

## 2027-01-07, at e117f85
I found no wrong band, wrong refusal or panic. There's one minor bug, which only affects users'
tests.

### What I tried
All of it went through a program that added the package, as a user would.
- 20,000 random days from CSV files, half of them dated, each with up to 20 changes of percentage,
  against a model in exact fractions. They had uneven grids, prices on thresholds, percentages from
  0 to the largest, and numbers near both limits of `too_large`. Every band, refusal, origin and
  order agreed, and a copy from before the changes kept its bands.
- About 130 odd cells and files: other spellings of numbers, kinds and dates, other encodings and
  line breaks, repeated columns, and files that were cut, doubled or swapped. Also links, a folder,
  a pipe, and paths that leave the folder.
- A million rows in eight shapes, including ties and look-alike symbols, five million dated closes,
  100,000 columns, 2,000 tick steps, and 200,000 changes. Each took under 2 s.
- README.md's examples, and a dozen uses of `Day` before and after the last ticket.

### Bug
1. **Filling the fake price file with a market's history takes minutes.**
   - Input: in a test with the shipped fakes, call `DatedPriceFile.set_close("S{n}", date, 50)` for
     5,000 symbols on each of the 60 days before 2027-01-07, and then call `load_dated`.
   - Right answer: a day with 5,000 outcomes, in a few seconds at most. The fakes are one of the ways
     to make a dated day, and the same 300,000 rows take 0.5 s if they're pushed onto
     `DatedPriceFile.rows`.
   - What it did: `stet test` gave up at its limit of steps. With `set_time_limit(500s)`, the test
     passed after 155 s. Setting 25,000 closes takes 1 s, and 100,000 take 16 s.

### For the owner to decide
These follow the rules as they're written, but could hurt a user. Each was seen under README.md's
rules, and dated ones with its two dates.

A wrong band, with no refusal anywhere in the day:
- **A spelling that changed recently.** `BRK-B` closed at 100 on 2027-01-04, `BRK.B` closed at 100
  on 2027-01-06, and `BRK-B` splits 2 for 1 on 2027-01-07. `BRK.B` gets 90 to 110, and `BRK-B` gets
  45 to 55. You kept README.md's warning as the limit, but its advice to look at each `stale_close`
  only helps once the old spelling's last close is from before the earliest date.
- **A correction beside its original.** With a close of 100 on 2027-01-05, a split of 2 for 1 that's
  listed for 2027-01-06 and again for 2027-01-07 gives 22.50 to 27.50. A dividend of 1 that's
  corrected to 1.10 takes off 2.10.
- **A dated feed that's given to `load`.** Its `ex_date` column is ignored, so a split on 2027-03-01
  halves today's band.
- **A feed that's cut between two rows, or starts after the earliest date.** A close of 100 whose
  split is missing gets 90 to 110.
- **Two stray quotes in a column that's ignored.** With a last column `note`, the lines
  `B,split,2,1,,"` and `A,split,2,1,,"` are one valid CSV row, so A's split is lost.

A wrong band, with only a `no_close` for the other spelling:
- **Spellings that don't count as alike,** such as `700` for `0700`, an en dash in `BRK–B`, or `Å`
  as two characters. The instrument's split isn't applied.

No band, or no build:
- **One unfinished announcement stops the whole day.** `B,2027-03-01,dividend,,,` has no amount yet.
  It would be left out, but the load fails, so no instrument gets a band.
- **Ratios that aren't in lowest terms.** Four due splits of 1,010,000 for 1,000,000 on a close of
  100 give `too_large`.
- **A change can't help an instrument with no band.** A close of 0.005 keeps `no_tick_in_band` at
  150%, though 0.01 is within that. The ticket asks for this.
- **The pattern `Day { outcomes }` no longer compiles,** though the ticket says that old programs
  need no edits. That's the open question in NOTES.md. I found no other use that broke.

## 2027-01-07, a second look, at 874b06c
I found one bug, which needs the files to be replaced during a load. Files that stayed as they were
gave no wrong band, wrong refusal or panic. The bug and the cases above are still open.

### What I tried
It was what the first review left out, again through a program that added the package.
- Files that were renamed, overwritten in place or swapped by a link during a load, and a
  `CsvFolder` that was kept while its folder was replaced. It read the new folder.
- 16 loads at once, deadlines from 0 to 5 s, and tasks that each changed their own copy of a day.
- 100,000 pairs of files with a few bytes or lines changed, half of them dated, against a separate
  CSV reader and model. They agreed on which loads fail and on every outcome, except that shares
  written as `2.` are refused, which is fair. Also about 70 odd headers and cells by hand.
- A 4.4 GB file and 25 million dated closes, which took 8 s each. Cells of 100 MB, long symbols, 500
  columns, and a million actions on one symbol each took under 2 s.
- `stet release` of the package and of its user, `stet prove deps`, and the undated fakes with
  50,000 symbols and with each kind of failed read.
- A million closes before and after the last ticket: 0.34 s and 0.43 s, or 0.52 s and 0.57 s if
  they're dated.

### Bug
1. **A load while the files are being replaced can give a band that neither version has.**
   - Input: README.md's rules, and two folders. `old` has the close `A,100` and the action
     `A,split,2,1,`. `new` has the close `A,50` and no actions. Both have a million other closes.
     `data` is a link to `old`. Call `load` with a `CsvFolder` of `data`, and 50 ms later rename a
     link to `new` over `data`, which replaces both files at one instant.
   - Right answer: A has 45 to 55, which each folder gives, or else the load fails. Rule 6 in
     NOTES.md rules out a band from a close that should have been adjusted and wasn't, and none of
     its exceptions applies: the files were whole, and agreed with each other, at every moment.
   - What it did: A got 90 to 110, with no error or refusal. So an order at 100 goes ahead, and one
     at 50 is held. It did the same when each file was written under another name and renamed, as
     README.md advises. A swap from `new` to `old` gave 22.50 to 27.50.
   - It's rare in a small market. With 5,000 closes and a swap every 50 ms, 21 of 1,000 loads were
     wrong.

### For the owner to decide
Each was seen under README.md's rules, and dated ones with its two dates.

A wrong band, with no refusal anywhere in the day:
- **A close that's carried forward.** A closed at 100 on 2027-01-04, splits 2 for 1 on 2027-01-05,
  and hasn't traded since. If the price file repeats 100 for 2027-01-06, where it could have had a
  blank, A gets 90 to 110 and not 45 to 55. README.md doesn't warn against such a file.
- **Dated closes that are given to `load`.** The `date` column is ignored, so `A,2026-01-05,100`
  gets 90 to 110 a year later.
- **A dividend in another unit.** A `currency` column is ignored, so a dividend of 5 pence takes 5
  off a close of 100 pounds, for 85.50 to 104.50.

A wrong band, with only a `no_close` for the other spelling:
- **A blank row keeps a spelling listed.** With the closes `BRK.B,100` and `BRK-B,`, a split for
  `BRK-B` leaves `BRK.B` at 90 to 110. In a dated day, a blank from a year ago does the same. Without
  that row, `BRK.B` would be refused.

No band for any instrument:
- **A column that's "ignored" can fail the load.** That happens if two have the same name, as in
  `symbol,name,close,name`, or if one has `12" Vinyl` without quotes, or `Nestlé` in Latin-1.
- **A number with over 8 places fails the load, even on a row that's left out.** One close of
  148.3000030517578 in 2020 is enough, and so is another instrument's dividend of 0.123456789.
- **A long history takes about 13 times its size in memory.** 2,520 dates of 10,000 symbols are a
  file of 526 MB, and the load peaked at about 7 GB, though the window had only 9 of those dates. It
  finished here, but wouldn't on a small machine.
