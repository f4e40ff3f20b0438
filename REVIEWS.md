# Reviews

## 2027-01-07, at 42740ad
One small bug, in a message. No wrong figure, panic or slow run was found.

### What was tried
- 20,000 generated runs against a separate model in exact fractions, which agreed on every figure,
  stop and exit code. They mixed dated sets, interpolation, scaling, ties, splits, tolerances, all
  four outputs, the encodings and line ends, and years near their limits.
- Odd numbers, bands, quotes and options, a table given twice or in another's place, files cut short
  or reached by a link or a pipe, the program's own output as input, and a full or closed output.
- A trillion people, 20,000 bands, 50,000 sets and a million periods, each in under 2 s. 5,000 sets
  of 101 bands, interpolated and scaled, took 2.4 s. Memory and the README's examples are as stated.

### Bug: in a file with CR line ends, a note of two lines makes a later error name the wrong line
Input: the first command in README.md, with `--population p.csv`, after

    printf 'age,female,male,note\r0-4,100,100,"a\rb"\r5+,x,80,\r' > p.csv

The right answer is `line 4: female is "x"`. NOTES.md says that a line may end in CR, and that a bad
cell is named by its line. The same file with LF or CR LF throughout does say line 4.

The program says `line 3`, which is the second half of the note. "A quote isn't closed" is off in
the same way. The table is rightly refused, so only the message is wrong.

### For the owner to decide
Each of these was seen, and may be what you want. The first four give a projection with no warning.
1. **Two ditto marks can hide a whole set.** With a `note` column, end the last row of the 2025 set
   and the last row of the 2045 set with `,"`. All that's between the two marks is read as one note,
   as CSV allows, so 2045 is projected from 2025's rates. In a small table, that gave 78 births in
   place of 16. Should a note be refused if it holds lines that look like the table's rows?
2. **A file that's cut off between two sets is accepted,** and the last set that's left holds from
   then on. README.md only warns of a cut inside the last number, which was seen too: `40` is read
   as `4`. Should it warn of both? `--csv assumptions` does show what was used.
3. **A `from_year` heading that's nearly right is ignored.** A table whose only set is for 2045 is
   rightly refused in a run from 2025. But it's used from 2025 if the heading is `from year`, ends
   in a no-break space, or comes first in a file with UTF-8's byte-order mark and a Windows-1252
   accent. NOTES.md covers each of these. Should such a heading be refused?
4. **A rate per 1,000 that's at most 1 is taken as per woman,** as README.md says. It only gets
   through if no band's rate is above 1.
5. **Mixed line ends work in one order only.** A header that ends in CR may have rows that end in
   LF. But a header that ends in LF, put on top of rows that end in CR, is refused with "a row has a
   different number of cells than the header". Does "LF, CR LF or CR" allow a mix?
6. **A scaled rate above 1 is refused,** as with a factor of 3 and a rate of 0.4. That's the open
   question in NOTES.md, and the program does as it says there.

Two gaps that you've already ruled on are as NOTES.md says: a step's own babies aren't mothers in
it, and a group that's short by a millionth from rounding stops the run.

## 2027-01-07, second review, at 2261b62
One very small bug, in an exit code. No wrong figure, panic or slow run was found. The code is the
same as in the review above, so its bug and its six cases are still open.

### What was tried
- 30,000 generated fertility tables with two sets and up to three note columns, whose cells and
  headings held quotes, commas, line breaks and text like a row. In each encoding and line end, all
  gave the plain table's answer.
- Cells of 2 million quotes, spaces or digits, 200,000 columns, a million blank or repeated rows,
  and 100,000 sets whose years differ only in their high bits, each in under 2 s.
- A table that's replaced or rewritten during 1,000 runs. Each run gave the old answer or the new,
  or refused a file that was empty at that moment.
- Input pipes that stall for up to 130 s, a slow or non-blocking reader of the output, a limit on
  its size, a full or closed standard error, and odd file names.
- Carrying on from each year of the program's own `--csv ages --tolerance 0`, with dated survival
  and a factor. Each gave just the rest of the unbroken run.
- Odd spellings of the options. A number with more than about 16 digits loses the rest, so a factor
  of 10.0000000000000001 is taken as 10. That isn't counted as a bug, as no planner would write it.

### Bug: `--help` exits with 101 when its output can't be written
Input: `tmp/main --help > /dev/full`

The right exit code is 3, which README.md gives for "The output couldn't be written", and which a
projection does give there. The program says that it couldn't write, but exits with 101, which
README.md doesn't list.

### For the owner to decide
Each of these was seen, and gives a projection with no warning. The first three change the first
command in README.md.
1. **A second `--migration` table replaces the first.** A planner may have one for moves within the
   country and one for moves from abroad. Add one with 100 arrivals in every group, and 2055 has
   110,036 people, where the two tables added up give 114,097. NOTES.md says that the last value is
   used, but README.md and `--help` don't. Should a table's option be refused if it's repeated?
2. **A population that's dated another year is taken as today's.** With a `from_year` of 2010 in
   every row, the output is the same, and labels those people 2025. README.md says that this table
   ignores the column. Should a year other than `--start-year` be refused?
3. **A thousands separator isn't always noticed,** though NOTES.md allows none. `85+,1.290,730` is
   1.29 women, not 1,290. And under `age,female,male,note`, if the other rows end in an empty note,
   `85+,1,290,730` is 1 woman, 290 men and the note `730`. Both are good CSV, so the program can't
   be sure. Should README.md warn of them?
4. **The printed ages can miss the period's total by far more than the tolerance.** Take 101
   single-year bands of 10 women and 10 men, survival of 0.98, and no births or migration. With
   `--tolerance 2`, the first period ends at 1,980, but that year's `total` column adds up to 2,019.
   An invented village of 1,700 with uneven bands was out by up to 8. Each figure is rightly
   rounded, and `--split-at` or `--decimals` narrows the gap. NOTES.md says that the tolerance
   doesn't cover the ages, but only speaks of "the last place". Should README.md say how far out
   they can be, or should the ages get more decimal places?
