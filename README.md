# cohort

This program helps a planner to answer questions such as how many children and retirees a county
will have in thirty years. You give it four CSV tables: today's population by age and sex, birth
rates, survival and migration. It moves the population forward one period at a time, and prints the
people, births, deaths and migration of each. It checks that every period's totals add up, and if a
table or a period is wrong, it says why and prints no figures.

## Running it
Run these two commands in the project's folder. The first builds the program as tmp/main. The second
counts the children and retirees of the invented county in example/, over six periods of five years.

    stet build
    tmp/main --population example/population.csv --fertility example/fertility.csv \
      --survival example/survival.csv --migration example/migration.csv \
      --girl-share 0.488 --step 5 --periods 6 --tolerance 2 \
      --start-year 2025 --split-at 15 --split-at 65

It prints the population by age and sex at the start and after each period, and then the totals.
Some rows are left out here:

    year       age  female    male   total
    …
    2055   0 to 14   6,957   7,296  14,253
    2055  15 to 64  28,455  29,028  57,483
    2055       65+  12,501  10,180  22,682

    period  from    to    start  births  deaths  migration      end  imbalance
         1  2025  2030   99,920   5,077   5,370        805  100,431         -1
    …
         6  2050  2055   96,505   4,397   7,289        805   94,418          0

So in 2055 the county has 14,253 children and 22,682 retirees. The first period is out by one person
because its figures are rounded for printing, which `--tolerance 2` allows.

The last line of options isn't required. Without `--start-year`, years count from 0. Without
`--split-at`, every age band is shown, and an age that you give it has to be the first of a band.
`--csv ages` or `--csv totals` prints one of the two tables as CSV, `--csv assumptions` prints the
figures that each period used, and `--help` lists all the options.

Only `--split-at` and `--interpolate` may be repeated. Any other option that takes a value is
refused if it's given twice, even with the same value. So if you have two migration tables, add them
up into one.

| Exit code | Meaning |
|-|-|
| 0 | The projection was printed. |
| 1 | The run stopped: a group would go negative, a period is out of balance, or the population would pass a trillion. The message names the period, and no table is printed. |
| 2 | An option or a table was rejected, and no table is printed. That includes a `--fertility-scale` that takes a period's birth rate above 1. |
| 3 | The output couldn't be written. |
| 141 | The program that was reading the output, such as `head`, stopped early. |

## The tables
Each table is a CSV file with a header, and a row for each age band. Its rows and columns may come
in any order.

| Table | Columns | What the figures are |
|-|-|-|
| population | `age,female,male` | People today. |
| fertility | `age,annual_rate` | Births **per woman per year**, from 0 to 1, so 96 per 1,000 is 0.096. Write 0 for ages with no births. |
| survival | `age,female,male` | The fraction, from 0 to 1, of those who start a step in the band who are alive at its end. One more row, with the age `newborn`, has the fraction of a step's babies who are alive at its end. |
| migration | `age,female,male` | Arrivals minus departures **over a whole step**, by age at the end of the step. |

A band is written `5-9`, `5 to 9` (which a spreadsheet won't turn into a date), `7` or `85+`, and
includes both ends. All four tables must have the same bands. These start at 0, have no gaps or
overlaps, and are each `--step` years wide, except for the oldest, which is open-ended.

A birth rate above 1 is refused in any band, since it's likely to be per 1,000 women. That applies
to a year's rate, however long the step is.

A file may be saved as UTF-8, UTF-16 or Windows-1252, which is Excel's plain CSV. It's read as
UTF-16 if it starts with that encoding's byte-order mark, in either order, or else as UTF-8 if it's
valid, or else as Windows-1252. One that can't be read that way is refused as damaged.

Each of LF, CR LF and CR ends one line, in any mix, and the last line needn't have a line end. A
message's line number counts them all, even inside a quoted cell.

### Notes of several lines
Other columns are ignored, and a quoted cell in one may run over several lines. But two stray
quotes, such as ditto marks, would make one note of all the rows between them. So in all four
tables, **a line that begins inside a quoted cell is refused if it looks like a row.** It looks like
one if, cut at every comma, it has as many pieces as the header has cells, and the piece under `age`
reads as a band or `newborn`. The message names the file and the first such line.

## Figures that change over the years
The fertility, survival and migration tables may each have a `from_year` column, on the calendar of
`--start-year`. Its cells are digits, with an optional minus sign. A table without it applies
throughout, and the population table ignores it.

A heading that's nearly `from_year` is refused in those three tables. That's any other heading that
spells `fromyear`, in any case, once all but the letters a to z and the digits are left out, such as
`From Year`, or `from_year` with a no-break space after it.

- Rows with the same year are a set. They may come in any order, and each table has its own years.
- Each set has to be a whole, good table, with its own `newborn` row for survival, even if no period
  uses it.
- A period uses the latest set whose year is at or before the period's first year. So a table's
  earliest year has to be the start year or before it.
- A change can't fall inside a step, so each year has to be a whole number of steps from the start
  year, unless the table is interpolated.

A table that breaks these rules is refused, with its file and the set's year, or a bad cell's line.

In example/survival_improving.csv, the risk of dying falls by 1% a year. Give it to `--survival` in
the command above, and the county has 25,512 people aged 65+ in 2055, not 22,682.

### Gradual change
If you only have figures for a few years, add `--interpolate fertility`, `--interpolate survival` or
`--interpolate migration`, or several of them. That table's years needn't fit the steps. For a
period that starts in year Y, between neighboring sets of years A and B with figures a and b, each
figure is a + (b − a) × (Y − A) / (B − A), and that includes newborns' survival.

a and b are rounded as they're read, to 6 decimal places for migration and 12 for the rest. The
exact result is then cut toward zero, once, to the same places. From the last set's year on, that
set holds, so the option changes no figure of a table with one set or no years.

### Showing what was assumed
`--csv assumptions` prints only the figures that each period used:

    period,from,to,age,annual_rate,female_survival,male_survival,female_migration,male_migration
    1,2025,2030,newborn,,0.9946,0.9935,,
    1,2025,2030,0 to 4,0,0.9988,0.9985,40,45
    …

Each period has its newborn row and then every band, youngest first, whatever `--split-at` says.
Figures are written in full, whatever `--decimals` says. A run that's refused or stopped fails in
the same way with this option, and prints no table.

## Low and high fertility variants
`--fertility-scale FACTOR` multiplies every birth rate by a number from 0 to 10, which is read to 12
decimal places. It's 1 by default, and at 0 nobody is born. Add `--fertility-scale 0.8` or `1.2` to
the first command above, and the county has 11,171 or 17,506 children in 2055, not 14,253.

From the first period on, a band's rate is the one that the period would otherwise use, after any
interpolation, times the factor. The product is rounded once, to 12 places, with ties going to the
even digit, and is what `--csv assumptions` shows. The factor doesn't compound from one period to
the next. The starting population, survival, migration and the share of girls aren't scaled.

The tables are checked as they're written, so no factor makes a bad one good. **A scaled rate can't
be above 1 either.** If the run reaches a period that would use one, the factor is refused with exit
code 2 and the period, band and rate, and no table is printed.

## What a step assumes
A step uses the figures for its first year, in this order:
1. Each band's survivors move up a band. The oldest band also keeps its own.
2. A band's births are its rate, times the step's years, times the average of its women at the
   start and its women after 1. `--girl-share` of the babies are girls. Those who survive fill the
   youngest band, and the others count as both births and deaths. A step's own babies aren't counted
   as women, so the youngest band's rate applies to only half of those who start in it.
3. **Migrants arrive and leave at the very end of the step.** So those who arrive don't age, die or
   give birth here until the next step, and those who leave are taken from the survivors.

## The tolerance
People are counted to six decimal places, and at that precision every period balances exactly. But
figures that are rounded for printing may not add up, so the check is made on the totals as printed.
`imbalance` is end − (start + births − deaths + migration), and it must be within `--tolerance`
people either way.

The program prints as few decimal places as are sure to meet the tolerance: none for 2 or more, one
for 0.2, and so on, up to six for 0. If you ask for fewer with `--decimals`, a period may miss the
tolerance, which stops the run. Rounding is never carried into the next period.

## Limits
**Some mistakes in a table aren't noticed.**
- The units of a birth rate aren't guessed. A rate of 0.2 per 1,000, written as 0.2, is projected as
  200 per 1,000.
- A thousands separator can get through. `1.290` is read as 1.29, and `1,290` can spill into an
  empty note column, so that `85+,1,290,730` is 1 woman, 290 men and the note `730`.
- A file that's cut off inside its last number is accepted with the digits that are left. One that's
  cut off between two sets is accepted too, and its last set then holds. `--csv assumptions` shows
  what was used.
- The population is taken as that of `--start-year`, whatever year a column gives.
- In the other tables, a heading such as `year`, which isn't nearly `from_year`, is ignored. A set
  under it applies throughout.

**The rule about quotes only goes by how a line looks,** so it can be wrong either way.
- A swallowed row isn't noticed if it has a cell too few, a comma too many or a mistyped age. If all
  of a set's rows are like that, the set is lost without a word. The line on which a quote opens
  isn't judged, though the quote takes the rest of it.
- A true note is refused if one of its lines looks like a row. That includes its last line, with the
  cells that follow it, so a note of several lines in the first column usually is. Put such notes
  in the last column.

**The output and the size of a run have limits too.**
- Each figure is rounded by itself, so the printed ages can miss a period's total by far more than
  the tolerance. With 101 bands, they have added up to 2,019 against a total of 1,980. More
  `--decimals` narrows that.
- The population table, each set of migration without its signs, a period's births and a period's
  end may each come to a trillion people at most.
- `--periods` has no upper limit, but every period is held in memory until the last is checked. With
  101 bands, 1,000 periods take about 30 MB, and 10,000 about 300 MB, or 500 MB with
  `--csv assumptions`.
- `--help` exits with 101, and not 3, if its output can't be written.

## What's proved, and what's only tested
When something is proved, the compiler has checked that it holds for every possible input. When it's
only tested, it has been tried on examples, many of them made up at random. `stet prove` checks the
proofs, and `stet test --scripts` runs the tests.

### What's proved
- **Good tables are accepted, and bad ones are refused,** by the rules above for columns, bands,
  years and the range of each figure. Every age belongs to one band, and each figure is taken from
  its own table, year, band and sex. Reading the text of a cell is only tested.
- **No character of a file is dropped or added** when it's decoded, and it's only called damaged if
  it isn't valid in its encoding.
- **Each period uses the right figures.** They come from the latest set, or from the straight line
  between two sets if you interpolate that table. An interpolated figure is never outside those two.
- **A variant changes just the birth rates,** by your factor. A factor of 1 changes no rate, a lower
  one raises none, a higher one lowers none, and at 0 nobody is born. No factor makes a bad table
  good.
- **Nothing is projected from a birth rate above 1,** as written or as scaled. No period has more
  births than one a year for each woman who started it.
- **Each period follows from the one before,** just as "What a step assumes" says, to a millionth of
  a person. No group is negative, and deaths are never below zero or above the people who were there
  or were born.
- **Every period adds up.** It does so exactly before rounding. No table is printed unless every
  period's rounded totals are within your tolerance, and they always are unless you ask for fewer
  decimal places.
- **A projection only stops for a true reason.** Apart from the tolerance, those are a scaled rate
  above 1, a negative group, and more than a trillion births or people. It stops in the first such
  period, and finds the right group and number. Projecting accepted tables never crashes.
- **The `--split-at` groups count everyone once.** They start at birth and at just the ages that you
  asked for, and each has the people of its own bands.
- **The command puts these parts together rightly.** It reads the whole of each file that you name,
  projects those tables for the periods that you asked for, and makes its output from that
  projection. It only refuses a run for a reason above, or if it can't use an option, read a file or
  write its output.

### What's only tested
- The tests check how the options are read, and that a repeated one is refused.
- They check how a file is cut into rows and cells, and how a cell is read as a band, a number, a
  year or the word `newborn`. The proofs take those answers as given.
- A table is proved to be refused once a swallowed row, or a heading that's nearly `from_year`, is
  found in it. Finding them is only tested.
- The tests try each of Windows-1252's special characters, and check that a table gives the same
  answer in each encoding and with any line ends.
- They compare the whole of what's printed, with its labels, years, digits and columns, with what a
  separate, simple model prints.
- They check each message and exit code, and which of several faults is reported.
- They check that reading, grouping, checking the tolerance and printing don't crash, on damaged
  tables and on the largest totals.

A proof could have the same mistake in a formula as the code does. So the tests also compare a step
with one that was worked by hand, and with a separate model.
