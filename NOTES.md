# Notes

## Rules that must always hold
1. Every period adds up: its start, plus births, minus deaths, plus net migration, is its end,
   within the tolerance that I gave.
2. Survivors move up exactly one band, babies fill the youngest, and the oldest keeps its own.
3. No group is ever below zero. If one would be, the run stops and tells me the group and the
   period. A run isn't stopped for a group that wouldn't be negative.
4. Good tables aren't refused, and nothing is projected unless every set is a whole, good table,
   even one that no period uses. Its bands can't overlap, leave a gap, or disagree with another
   table's or with the step. Each table has a set by the start year, and no change falls inside a
   step unless I interpolate.
5. Each period is projected from just the figures that my tables give for its first year: the latest
   set at or before it, or with `--interpolate` the straight line from that set to the next, which
   is never outside the two. Those figures, once scaled, are what `--csv assumptions` shows.
6. `--fertility-scale` multiplies each birth rate, after any interpolation, and nothing else. The
   product is rounded once, to 12 places, with ties going to the even digit, and doesn't compound.
   At 0 nobody is born, and at 1 every answer and message is the same as without it. No factor makes
   a bad table good.
7. Nothing is projected from a birth rate above one baby per woman per year, as written or as
   scaled. Such a rate is refused, and is never capped.
8. A table gives the same answer, or is refused on the same line, whichever of the three encodings
   and whichever line ends I saved it with.
9. No table that I name is left out without a word. Nor is a line that begins inside a quoted cell
   and looks like one of its rows.

## Other rules

### Files and cells
- A file is damaged if it's marked as UTF-16 and has an odd number of bytes or half of a surrogate
  pair, or if it's read as Windows-1252 and has a byte that stands for no character: 0x81, 0x8D,
  0x8F, 0x90 or 0x9D.
- A file that isn't all valid UTF-8 is read as Windows-1252 even if it starts with UTF-8's
  byte-order mark, which then becomes part of its first heading.
- CR CR LF is two line ends, with a blank row between them. A quoted cell keeps the line ends that
  it was written with, and a message shows those.
- Blank rows, spaces around a cell and the case of a heading or of `newborn` are ignored. A row with
  only a note in it isn't blank, so it's refused. An empty cell is refused, and isn't taken as 0.
- A quote inside a cell is ordinary text, but one that opens a cell has to be closed.
- The piece under `age` in a swallowed line may have spaces around it, and `newborn` counts there in
  all four tables.
- A heading may only be repeated if its columns aren't read. One that's nearly `from_year` is
  refused even if another column has the right one.
- A `from_year` is read as a number, so 02025 and 2025 are one set. It has the range of
  `--start-year`, about nine quintillion either way, and one beyond that is a bad cell.
- Without `--interpolate`, even a year before the start year, after the last period or in a table's
  only set has to fit the steps.

### Numbers
- A number may have an exponent, but no thousands separator or percent sign. No character is dropped
  from inside an age or a figure, so one with a no-break space is refused.
- Counts are rounded to 6 decimal places as they're read, and rates and fractions to 12, before
  their range is checked. The ranges of `--girl-share` and `--fertility-scale` are checked before
  they're rounded to 12, so a factor of 10.0000000000001 is refused. The tolerance is rounded down
  to 6.
- A printed figure's tie goes to the even digit.
- A group is negative if its count at 6 decimal places is, even by a millionth that comes from
  rounding. It may fall to exactly 0.
- A scaled rate is compared with 1 once it's rounded, and in every band, even one with no women.

### Which fault is reported
- A bad cell, which includes a figure that's out of range, is named by its line and not by its set.
  A set's second newborn row is named by both. Of several sets with the same fault, the earliest is
  reported. A table with no rows is refused for having no bands, even with a `from_year` heading.
- A quote that's never closed, or text after the quote that closes a cell of several lines, is
  reported before a swallowed line, wherever it is in the file.
- A fault in any table's bands is reported before a negative population, a bad birth rate or a bad
  survival fraction.
- The earliest period with a fault is the one that's named. Within it, a scaled rate above 1 comes
  first, then too many births, then a negative group, and then too large an end. Balances are only
  checked once all periods are projected.
- Of several scaled rates above 1, the youngest band's is named, with the rate. Of several negative
  groups, the youngest female one is named, or else the youngest male one.
