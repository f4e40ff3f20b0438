# cohort

Projects a population by age and sex from fertility, survival and migration figures, and checks
that every period's totals balance.

## Running it
Build it with `stet build`, which writes tmp/main. This counts the children and retirees of the
invented county in example/ over thirty years:

    tmp/main --population example/population.csv --fertility example/fertility.csv \
      --survival example/survival.csv --migration example/migration.csv \
      --girl-share 0.488 --step 5 --periods 6 --tolerance 2 \
      --start-year 2025 --split-at 15 --split-at 65

It prints the population by age and sex at the start and after each period, and then the totals:

    year       age  female    male   total
    …
    2055   0 to 14   6,957   7,296  14,253
    2055  15 to 64  28,455  29,028  57,483
    2055       65+  12,501  10,180  22,682

    period  from    to    start  births  deaths  migration      end  imbalance
         1  2025  2030   99,920   5,077   5,370        805  100,431         -1
    …
         6  2050  2055   96,505   4,397   7,289        805   94,418          0

The last line of options isn't required. Without `--split-at`, every band is shown. `--csv ages` or
`--csv totals` prints one of the two tables as CSV, `--csv assumptions` prints the figures that each
period used, and `--help` lists all the options.

Only `--split-at` and `--interpolate` may be repeated. Any other option that takes a value is
refused if it's given twice, even with the same value. So if you have two migration tables, add them
up into one.

| Exit code | Meaning |
|-|-|
| 0 | The projection was printed. |
| 1 | The run stopped: a group would go negative, a period is out of balance, or the population would pass a trillion. The message names the period, and no table is printed. |
| 2 | An option or a table was rejected, and no table is printed. That includes a `--fertility-scale` that takes a period's birth rate above 1. |
| 3 | The output couldn't be written. |
| 141 | The program that was reading the output, such as `head`, stopped early. |

## The tables
Each is a CSV file with a header, and a row for each age band. It may be saved as UTF-8, UTF-16 or
Windows-1252, which is Excel's plain CSV. A file is read as UTF-16 if it starts with that encoding's
byte-order mark, in either order, or else as UTF-8 if it's valid, or else as Windows-1252. One that
can't be read that way is refused as damaged.

Each of LF, CR LF and CR ends one line, in any mix. A message's line number counts them all, even
inside a quoted cell.

| Table | Columns | What the figures are |
|-|-|-|
| population | `age,female,male` | People today. |
| fertility | `age,annual_rate` | Births **per woman per year**, from 0 to 1, so 96 per 1,000 is 0.096. Write 0 for ages with no births. |
| survival | `age,female,male` | The fraction, from 0 to 1, of those who start a step in the band who are alive at its end. One more row, with the age `newborn`, has the fraction of a step's babies who are alive at its end. |
| migration | `age,female,male` | Arrivals minus departures **over a whole step**, by age at the end of the step. |

A band is written `5-9`, `5 to 9` (which a spreadsheet won't turn into a date), `7` or `85+`, and
includes both ends. All four tables must have the same bands. These start at 0, have no gaps or
overlaps, and are each `--step` years wide, except for the oldest, which is open-ended.

A birth rate above 1 is refused in any band, since it's likely to be per 1,000 women. The limit is
on a year, not a step, and the units aren't guessed. A wrong rate within the limit can't be noticed:
0.2 per 1,000, written as 0.2, is projected as 200 per 1,000.

The last line of a file needn't have a line end. So a file that's cut off inside its last number
can't be told from a good one, and is accepted with the digits that are left.

### Notes of several lines
Other columns are ignored, and a quoted cell in one may run over several lines. But two stray
quotes, such as ditto marks, would make one note of all the rows between them. So in all four
tables, **a line that begins inside a quoted cell is refused if it looks like a row.** It looks like
one if, cut at every comma, it has as many pieces as the header has cells, and the piece under `age`
reads as a band or `newborn`. The message names the file and the first such line.

This rule only goes by how a line looks, so it can be wrong either way:
- A swallowed row isn't noticed if it has a cell too few, a comma too many or a mistyped age. If all
  of a set's rows are like that, the set is lost without a word. The line on which a quote opens
  isn't judged, though the quote takes the rest of it.
- A true note is refused if one of its lines looks like a row. That includes its last line, with the
  cells that follow it, so a note of several lines in the first column usually is. Put such notes
  in the last column.

## Figures that change over the years
The fertility, survival and migration tables may each have a `from_year` column, on the calendar of
`--start-year`. Its cells are digits, with an optional minus sign. A table without it applies
throughout, and the population table ignores it.

A heading that's nearly `from_year` is refused in those three tables. That's any other heading that
spells `fromyear`, in any case, once all but the letters a to z and the digits are left out, such as
`From Year`, or `from_year` with a no-break space after it. **Other headings, such as `year`, are
ignored,** so a set under one of those applies throughout. The population table ignores them all.

- Rows with the same year are a set. They may come in any order, and each table has its own years.
- Each set has to be a whole, good table, with its own `newborn` row for survival, even if no period
  uses it.
- A period uses the latest set whose year is at or before the period's first year. So a table's
  earliest year has to be the start year or before it.
- A change can't fall inside a step, so each year has to be a whole number of steps from the start
  year, unless the table is interpolated.

A table that breaks these rules is refused, with its file and the set's year, or a bad cell's line.

In example/survival_improving.csv, the risk of dying falls by 1% a year. Give it to `--survival` in
the command above, and the county has 25,512 people aged 65+ in 2055, not 22,682.

### Gradual change
If you only have figures for a few years, add `--interpolate fertility`, `--interpolate survival` or
`--interpolate migration`, or several of them. That table's years needn't fit the steps. For a
period that starts in year Y, between neighboring sets of years A and B with figures a and b, each
figure is a + (b − a) × (Y − A) / (B − A), and that includes newborns' survival.

a and b are rounded as they're read, to 6 decimal places for migration and 12 for the rest. The
exact result is then cut toward zero, once, to the same places. From the last set's year on, that
set holds, so the option changes no figure of a table with one set or no years.

### Showing what was assumed
`--csv assumptions` prints only the figures that each period used:

    period,from,to,age,annual_rate,female_survival,male_survival,female_migration,male_migration
    1,2025,2030,newborn,,0.9946,0.9935,,
    1,2025,2030,0 to 4,0,0.9988,0.9985,40,45
    …

Each period has its newborn row and then every band, youngest first, whatever `--split-at` says.
Figures are written in full, whatever `--decimals` says. A run that's refused or stopped fails in
the same way with this option, and prints no table.

## Low and high fertility variants
`--fertility-scale FACTOR` multiplies every birth rate by a number from 0 to 10, which is read to 12
decimal places. It's 1 by default, and at 0 nobody is born. Add `--fertility-scale 0.8` or `1.2` to
the first command above, and the county has 11,171 or 17,506 children in 2055, not 14,253.

From the first period on, a band's rate is the one that the period would otherwise use, after any
interpolation, times the factor. The product is rounded once, to 12 places, with ties going to the
even digit, and is what `--csv assumptions` shows. The factor doesn't compound from one period to
the next. The starting population, survival, migration and the share of girls aren't scaled.

The tables are checked as they're written, so no factor makes a bad one good. **A scaled rate can't
be above 1 either.** If the run reaches a period that would use one, the factor is refused with exit
code 2 and the period, band and rate, and no table is printed.

## What a step assumes
A step uses the figures for its first year, in this order:
1. Each band's survivors move up a band. The oldest band also keeps its own.
2. A band's births are its rate, times the step's years, times the average of its women at the
   start and its women after 1. `--girl-share` of the babies are girls. Those who survive fill the
   youngest band, and the others count as both births and deaths. A step's own babies aren't counted
   as women, so the youngest band's rate applies to only half of those who start in it.
3. **Migrants arrive and leave at the very end of the step.** So those who arrive don't age, die or
   give birth here until the next step, and those who leave are taken from the survivors.

## The tolerance
People are counted to six decimal places, and at that precision every period balances exactly. But
figures that are rounded for printing may not add up, so the check is made on the totals as printed.
`imbalance` is end − (start + births − deaths + migration), and it must be within `--tolerance`
people either way.

The program prints as few decimal places as are sure to meet the tolerance: none for 2 or more, one
for 0.2, and so on, up to six for 0. If you ask for fewer with `--decimals`, a period may miss the
tolerance, which stops the run. Rounding is never carried into the next period.

## What's proved, and what's tested
Proved, for all inputs:
- **Tables.** The four tables are accepted exactly when they follow the rules above: each has its
  columns, full rows and allowed years, and every set has one row for each band (and one for
  newborns' survival), with figures in range. The population, and each set's migration without its
  signs, may come to a trillion at most. Every age belongs to one band. Each figure is taken from
  its own table, year, band and sex, whatever the order of the rows and columns. A table is
  refused for any heading that's found to be nearly `from_year`, unless it's the population's, and
  for any line inside a quote that's found to look like a row. Finding them is only tested.
- **Changing figures.** Each period's figures come from the latest set at or before its first year,
  or, for just the tables that you interpolate, from the formula above. An interpolated figure is
  never outside the two that it came from, and interpolated migration stays within a trillion. The
  rest of this list holds however the figures change.
- **Variants.** Each period is projected from those figures, with just the birth rates multiplied by
  the factor and rounded as above. A factor of 1 changes no rate, one below it raises none, one
  above it lowers none, and at 0 nobody is born. Which tables are accepted doesn't depend on it.
- **Birth rates.** Nothing is projected from a rate above 1, as written or as scaled, and no period
  has more births than one a year for each woman who started it.
- **Periods.** Every band of both sexes, and the births, deaths and migration, are those that "What
  a step assumes" gives, from the population that the period before ended with. Each product is
  rounded to a millionth of a person. Every period balances exactly, and ends with the sum of its
  groups. Deaths are never negative, or more than the people who were there or were born.
- **Stops.** Apart from missing the tolerance, a projection stops for just three reasons: a scaled
  rate would be above 1, a group would be negative, or the births or the people would pass a
  trillion. It stops in the first such period, and finds the right group and number, with people
  counted to millionths. Projecting tables that were accepted never overflows or panics.
- **The tolerance.** The totals that are checked are the period's own, rounded, and they pass
  exactly when they add up within the tolerance. They always pass at the decimal places that the
  program chooses. No table is printed until every period has passed.
- **Groups.** The `--split-at` groups start at birth and at just the ages that were asked for, and
  cover every age once. Each has the people of just the bands within its ages. An age is refused
  only if no band starts at it.
- **Encodings.** A file's encoding is chosen as above, and all of the file becomes text, with no
  character dropped or added. It's refused as damaged only if it isn't valid in that encoding.
- **The command** reads the whole of the file that each table's option names, and projects just
  those tables for the periods that were asked for. It checks every period at your tolerance and
  decimal places. Any table that it lays out is made from that projection's own groups, checked
  totals or assumptions. It fails only for one of the reasons above, or if it can't use an option,
  read a file or write its output.

These are only tested:
- Reading the options, refusing one that's repeated, and passing them on to the code that loads the
  tables.
- Splitting a file into rows and cells, and reading a cell as a band, a number, a year or the word
  `newborn`. The proofs take those answers as given. Generated tables are written in the allowed
  ways and read back, and damaged ones are tried too. Generated text has to give the same rows, or
  the same fault on the same line, with any mix of line ends.
- Which headings spell `fromyear`, which lines begin inside a quote, and which of those look like a
  row. Headings are generated with stray characters, and tables with ditto marks on any rows.
- Which sign or letter each of Windows-1252's bytes from 0x80 to 0x9F stands for. Every byte is
  tried, and generated tables have to give the same output or message in each encoding.
- Printing: that the tables you asked for are printed, and in full, with the right labels, years,
  digits, columns and sum of the two sexes. The whole output is compared with a plain model on
  generated counties, with steady, changing and scaled figures.
- Each failure's message and exit code, including the line, period or group that it names.
- That reading, grouping, checking the tolerance and printing don't panic. Their sums and indexes
  are checked at run time, and are tested on the largest totals.

The formulas in the claims could be wrong in the same way as the code, so a step is also compared
with one that was worked by hand, and with a separate model. Memory isn't limited: it grows with the
output.
