# Notes

## Open questions
- Should a true note of several lines be refused in the first column? Its last line, such as
  `the census",40+,60,40`, begins inside a quoted cell and looks like a row, so it is. Ditto marks
  on two neighboring rows make just the same shape, and letting it through would lose the first row.
- Should the line on which a quote opens be judged too? `"approx,40+,60,40` looks like a row, but if
  the next line is `or so, I think",40+,70,50`, the two are one row with a note, and 60 and 40
  aren't read. Rule 14 could forbid that, but the ticket only refuses lines that begin inside a
  quoted cell, and says that other notes are still accepted. So it's accepted.

## Rules that must always hold
1. Every period adds up: its start, plus births, minus deaths, plus net migration, is its end,
   within the tolerance that I gave.
2. Survivors move up exactly one band, babies fill the youngest, and the oldest keeps its own.
3. No group is ever below zero. If one would be, the run stops and tells me the group and the period.
4. Nothing is projected from tables whose bands overlap, leave a gap, or disagree with each other or
   with the step.
5. Good tables aren't refused, and a run isn't stopped for a group that wouldn't be negative.
6. Nothing is projected from a birth rate above one baby per woman per year, as written or as scaled.
   A scaled rate above 1 is refused, and is never capped.
7. A table gives the same answer in whichever of the three encodings I saved it.
8. Each period is projected from just the figures that my tables give for its first year: the latest
   set at or before it, or with `--interpolate` the straight line from that set to the next. Each
   birth rate is then multiplied by `--fertility-scale`, and rounded once, to 12 places, with ties
   going to the even digit. Those are the figures that `--csv assumptions` shows.
9. An interpolated figure is never outside the two that it came from. Scaling comes after that.
10. Nothing is projected unless every set is a whole, good table, even one that no period uses, and
    each table has a set by the start year. No change falls inside a step, unless I interpolate.
11. All of these rules hold in every period, however the figures change.
12. The factor scales nothing but the birth rates, and doesn't compound. At 0 nobody is born, and at
    1 every answer and message is the same as without it. No factor makes a bad table good.
13. A table gives the same answer, or is refused on the same line, whichever line ends it has.
14. No table that I name, and no line that looks like one of its rows, is left out without a word.

## Other rules
- Rows and columns may come in any order. Other columns, blank rows, spaces around a cell and the
  case of a heading are ignored. An empty cell is refused, and isn't taken as 0. A heading may only
  be repeated if its columns aren't read.
- A heading that's nearly `from_year` is refused even if another column has the right one.
- Every set lists every band, fertility too, since a lost row would look like a rate of 0.
- A `from_year` is read as a number, so 02025 and 2025 are one set. It has the range of
  `--start-year`, about nine quintillion either way, and one beyond that is a bad cell.
- Without `--interpolate`, every year has to fit the steps, even one before the start year, after
  the last period or in a table's only set. With it, none has to, even in a table's only set.
- A bad cell, which includes a figure that's out of range, is named by its line and not by its set.
  A set's second newborn row is named by both. Of several sets with the same fault, the earliest is
  reported.
- A table with a `from_year` heading and no rows is refused for having no bands.
- A file is damaged if it's marked as UTF-16 and has an odd number of bytes or half of a surrogate
  pair, or if it's read as Windows-1252 and has a byte that stands for no character: 0x81, 0x8D,
  0x8F, 0x90 or 0x9D.
- A file that isn't all valid UTF-8 is read as Windows-1252 even if it starts with UTF-8's
  byte-order mark, which then becomes part of its first heading. So that heading is refused if it's
  `from_year`, except in the population table.
- No character is dropped from inside an age or a figure, so one with a no-break space is refused.
- CR CR LF is two line ends, with a blank row between them. A quoted cell keeps the line ends that
  it was written with, and a message shows those.
- A quote inside a cell is ordinary text, but one that opens a cell has to be closed. A row with
  only a note in it isn't blank, so it's refused.
- A quote that's never closed, or text after the quote that closes a cell of several lines, is
  reported before a swallowed line, wherever it is in the file.
- The piece under `age` in a swallowed line may have spaces around it, and `newborn` counts in any
  case and in all four tables.
- A number may have an exponent, but no thousands separator or percent sign. Counts are rounded to 6
  decimal places as they're read, and rates and fractions to 12, before their range is checked. The
  tolerance is rounded down to 6.
- The population table, the migration table (ignoring signs), a period's births and a period's end
  may each come to a trillion people at most, which is what the exact arithmetic has room for.
- A step's own babies aren't counted as mothers in it. So 1,000 women aged 0 to 19 at 0.01 a year
  have 100 babies in a 20-year step, not 200.
- A group is negative if its count at 6 decimal places is, even by a millionth that comes from
  rounding. It may fall to exactly 0. If several would go below it in one period, the youngest
  female one is named, or else the youngest male one.
- A factor is refused for a rate above 1 only when the run reaches a period that would use that
  rate, once it's rounded, in any band, even one with no women. So a set that no period uses doesn't
  count, and a negative group or too many people in an earlier period is reported instead. The
  message names the first such period, its youngest such band and the scaled rate.
- The ranges of `--girl-share` and `--fertility-scale` are checked before they're rounded to 12
  places, so a factor of 10.0000000000001 is refused.
- Too many births are reported before a negative group in the same period, and too large an end
  after it.
- The tolerance is a number of people, and applies to the totals as they're printed.
- Balances are checked once all periods are projected, so a negative group or a scaled rate above 1
  is reported first.
- Each printed figure is rounded by itself, with ties going to the even digit. So the figures by age
  may not add up to a total in the last place, and the tolerance doesn't cover them.
- The share of girls is an option, and doesn't come from a table.
- `--periods` has no upper limit, and every period is held in memory until the last is checked. With
  101 bands, 1,000 periods take about 30 MB, and 10,000 about 300 MB, or 500 MB with
  `--csv assumptions`.
- A `--split-at` age has to be the first age of a band.
- Without `--start-year`, years count from 0.
