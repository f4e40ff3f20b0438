// A generated county whose figures change, and a plain model of which figures each period uses.
import random
import ./cohorts { Schedule }
import ./county { County }
import ./inputs { Sources }
import ./numbers { Fraction, People, Rate }
import ./outlooks { Assumptions }

pub type Offset = Int where -12 <= it <= 12
pub type Lead = Int where 0 <= it <= 3
pub type Offsets = List<Offset> where it.size <= 4
pub type Hundredths = Int where 0 <= it <= 1000

// When a table's sets apply. They're counted from the start, in years if the table is interpolated
// and otherwise in steps. One of them is `lead` before the start.
pub data Dates { lead: Lead, others: Offsets, is_interpolated: Bool }

// A set's figures are in thousandths, with a list for each row.
data Figures { year: Int, rows: List<List<Int>> }
data Series { dates: Dates?, sets: List<Figures> }

pub type Future { place: County, fertility: Series, survival: Series, migration: Series }

pub const start_year = 2030

fn series(dates: Dates?, step: Int, row_count: Size, draw_row: fn() -> List<Int>) -> Series {
  var years: List<Int> = [start_year]
  if dates is some(given) {
    unit = if given.is_interpolated { 1 } else { step }
    years = [start_year - given.lead * unit]
    for offset in given.others { years.push_unique(start_year + offset * unit) }
  }

  Series {
    dates,
    sets: years.map(year => Figures { year, rows: List.filled_by(row_count, _ => draw_row()) }),
  }
}

// Keeps the county's people, and draws new figures for each set of the other three tables.
pub fn Future.new(place: County, dates: [Dates?; 3], seed: u64) -> Future {
  var rng = random.new(seed)
  (step, band_count) = (place.step, place.ages.size)
  Future {
    place,
    fertility: series(dates[0], step, band_count, () => [rng.below(1001)]),
    survival: series(dates[1], step, band_count + 1, () => [rng.below(1001), rng.below(1001)]),
    migration: series(
      dates[2],
      step,
      band_count,
      () => List.filled_by(2, _ => rng.below(20_000) - 1000),
    ),
  }
}

// The last row of a survival set is the newborns'.
fn Future.age(self, row: Int) -> Text {
  if row == @place.ages.size { "newborn" } else { @place.label(row, row + 1) }
}

fn Future.written(self, given: Series, headings: Str, seed: u64) -> Text {
  var lines = List<Text>()
  for set in given.sets {
    for at, row in set.rows {
      lines.push("{@age(at)},{set.year},{row.map(figure => "{figure}e-3").join(",")}\n")
    }
  }

  var rng = random.new(seed)
  rng.shuffle(edit lines)
  "age,{if given.dates is none { "note" } else { "from_year" }},{headings}\n" + lines.join("")
}

pub fn Future.sources(self, seed: u64) -> Sources {
  Sources {
    population: @place.sources(seed).population,
    fertility: @written(@fertility, "annual_rate", seed),
    survival: @written(@survival, "female,male", seed),
    migration: @written(@migration, "female,male", seed),
  }
}

fn Series.is_interpolated(self) -> Bool { @dates?.is_interpolated else false }

fn Series.option(self, name: Str) -> Text {
  if @is_interpolated() { " --interpolate {name}" } else { "" }
}

pub fn Future.options(self) -> Text {
  "--start-year {start_year} --step {@place.step} --girl-share {@place.girls}e-3"
    + @fertility.option("fertility")
    + @survival.option("survival")
    + @migration.option("migration")
}

// One figure for `year`, in units of which there are `scale` to a thousandth.
fn Series.figure(self, year: Int, row: Int, column: Int, scale: Int) -> Int {
  earlier = @sets.filter(set => set.year <= year)
  later = @sets.filter(set => set.year > year)
  from = earlier.max_by(set => set.year) else panic("a set applies from the start")
  a = from.rows[row][column] * scale
  to = later.min_by(set => set.year) else return a
  if not @is_interpolated() { return a }
  b = to.rows[row][column] * scale
  span = to.year - from.year
  exact = a * span + (b - a) * (year - from.year)
  exact.sign() * (exact.abs() / span)
}

// The birth rates for `year`, in units of the 12th decimal place. They may be above 1.
pub fn Future.scaled_rates(self, year: Int, factor: Hundredths) -> List<Int> {
  List.filled_by(@place.ages.size, band => {
    exact = @fertility.figure(year, band, 0, 1_000_000_000) * factor
    (below, over) = (exact / 100, exact % 100)
    if over > 50 or (over == 50 and below % 2 == 1) { below + 1 } else { below }
  })
}

pub fn Future.assumptions(self, year: Int, factor: Hundredths) -> Assumptions {
  band_count = @place.ages.size
  schedules = [0, 1].map(sex => Schedule {
    newborn_survival: Fraction.units(@survival.figure(year, band_count, sex, 1_000_000_000)),
    survival: List.filled_by(
      band_count,
      band => Fraction.units(@survival.figure(year, band, sex, 1_000_000_000)),
    ),
    migration: List.filled_by(
      band_count,
      band => People.units(@migration.figure(year, band, sex, 1000)),
    ),
  })

  Assumptions {
    ..@place.assumptions(),
    birth_rates: @scaled_rates(year, factor).map(units => Rate.units(units)),
    female: schedules[0],
    male: schedules[1],
  }
}
