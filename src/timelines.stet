// Figures that change over the years, and which of them apply in a given year.
import ./bands { Years }
import ./numbers { Fraction, People }

pub data Calendar { start_year: Int, step: Years }

// The year in which a period ends. Period 0 stands for the start.
pub fn Calendar.year(self, period: Int) -> i128 { i128(@start_year) + i128(@step) * i128(period) }

// One table's sets of figures, earliest first, and the year from which each applies.
pub data Timeline<T> { years: List<Int>, sets: List<T>, is_interpolated: Bool = false }
  where years.size == sets.size,
    years.size > 0,
    every at in 1..years.size { years[at - 1] < years[at] }

// Makes something else of each set, earliest first, and keeps its year.
pub inline fn Timeline.map<T, U, E>(self, convert: fn(T) -> U fails E) -> Timeline<U> {
  Timeline { years: @years, sets: @sets.map(convert), is_interpolated: @is_interpolated }
}

// Of all the years at or before `year`, the one at `at` is the latest.
pub spec fn is_latest(years: [Int], at: Int, year: Int) -> Bool {
  0 <= at < years.size
    and years[at] <= year
    and every other in years { other <= years[at] or other > year }
}

// Which of the sets applies in `year`.
pub fn Timeline.latest(self, year: i128) -> Size {
  require @years[0] <= year
  claim is_latest(@years, result, year)

  @years.partition_point(from => from <= year) - 1
}

// a + (b - a) * elapsed / span, which is cut toward zero just once.
pub spec fn on_line(a: Int, b: Int, elapsed: Int, span: Int) -> Int {
  opaque
  if span > 0 { (a * span + (b - a) * elapsed) / span } else { a }
}

// Leaving signs aside, a figure is at most the weighted average of the two that it came from.
pub proof fn cutting_adds_nothing(a: Int, b: Int, elapsed: Int, span: Int) {
  require 0 <= elapsed < span
  claim on_line(a, b, elapsed, span).abs() * span <= a.abs() * (span - elapsed) + b.abs() * elapsed
}

// A year's figures are `elapsed / span` of the way from the set at `earlier` to the one at `later`.
pub data Blend { earlier: Size, later: Size, elapsed: u64, span: u64 } where elapsed < span

// The latest set holds, unless the table is interpolated and another set comes after it.
pub spec fn is_blend_for(blend: Blend, years: [Int], is_interpolated: Bool, year: Int) -> Bool {
  at = blend.earlier
  is_latest(years, at, year)
    and if is_interpolated and at + 1 < years.size {
      blend.later == at + 1
        and blend.elapsed == year - years[at]
        and blend.span == years[at + 1] - years[at]
    } else {
      blend.later == at and blend.elapsed == 0
    }
}

pub fn Timeline.blend(self, year: i128) -> Blend {
  require @years[0] <= year
  claim is_blend_for(result, @years, @is_interpolated, year)
  claim result.earlier < @sets.size and result.later < @sets.size

  earlier = @latest(year)
  later = earlier + 1
  if not @is_interpolated or later == @years.size {
    return Blend { earlier, later: earlier, elapsed: 0, span: 1 }
  }

  from = i128(@years[earlier])
  Blend { earlier, later, elapsed: u64(year - from), span: u64(@years[later] - from) }
}

// The figures are counted in their last decimal place.
fn Blend.units(self, a: Int, b: Int) -> Int {
  claim never panics
  claim result == on_line(a, b, @elapsed, @span)

  // A figure is never outside the two that it came from, and a set's own year has that set's.
  claim min(a, b) <= result <= max(a, b)
  claim if @elapsed == 0 { result == a }

  if @elapsed == 0 { return a }
  remaining = @span - @elapsed
  from_a = i128(a) * i128(remaining)
  from_b = i128(b) * i128(@elapsed)

  // The two weights add up to the span, so the sum fits however far apart the years are.
  prove Int.min_value() * remaining <= from_a <= Int.max_value() * remaining
  prove Int.min_value() * @elapsed <= from_b <= Int.max_value() * @elapsed  // Likewise for b.
  Int((from_a + from_b) / i128(@span))
}

pub fn Blend.fraction(self, a: Fraction, b: Fraction) -> Fraction {
  Fraction.units(@units(a.units, b.units))
}

pub fn Blend.people(self, a: People, b: People) -> People { People.units(@units(a.units, b.units)) }
