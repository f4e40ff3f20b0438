# Notes

## Open questions
- **What is the tolerance measured on?** The spec doesn't say. It's a number of people, and it's
  applied to the totals as they're printed, since those are what a reader can add up.
- **May the fertility table leave out the ages at which nobody gives birth?** It may not. A row that
  was lost would look the same as a rate of 0, so every table lists every band.
- **Does the share of girls have to come from a file?** It's a single number, so it's an option.

## Rules that must always hold
1. Every period adds up: its start, plus births, minus deaths, plus net migration, is its end,
   within the tolerance that I gave.
2. Survivors move up exactly one band, babies fill the youngest, and the oldest keeps its own.
3. No group is ever below zero. If one would be, the run stops and tells me the group and the period.
4. Nothing is projected from tables whose bands overlap, leave a gap, or disagree with each other or
   with the step.
5. Good tables aren't refused, and a run isn't stopped for a group that wouldn't be negative.
