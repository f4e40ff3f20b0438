// Figures that change over the years, and which of them apply in a given year.
import ./bands { Years }

pub data Calendar { start_year: Int, step: Years }

// The year in which a period ends. Period 0 stands for the start.
pub fn Calendar.year(self, period: Int) -> i128 { i128(@start_year) + i128(@step) * i128(period) }

// One table's sets of figures, earliest first, and the year from which each applies.
pub data Timeline<T> { years: List<Int>, sets: List<T> }
  where years.size == sets.size,
    years.size > 0,
    every at in 1..years.size { years[at - 1] < years[at] }

// Of all the years at or before `year`, the one at `at` is the latest.
pub spec fn is_latest(years: [Int], at: Int, year: Int) -> Bool {
  0 <= at < years.size
    and years[at] <= year
    and every other in years { other <= years[at] or other > year }
}

// Which of the sets applies in `year`.
pub fn Timeline.latest(self, year: i128) -> Size {
  require @years[0] <= year
  claim is_latest(@years, result, year)

  @years.partition_point(from => from <= year) - 1
}
