// The second pass over a table, which turns each set's cells into figures and checks their range.
import ./bands { Band }
import ./cohorts
import ./numbers { Fraction, Headcount, People, Rate, max_people }
import ./outlooks { Migration, Survival }
import ./projection { Population }
import ./shapes { Shaped, banded, is_number, is_shaped, size_of }
import ./sheets { row_for }
import ./tables { Kind, Row, is_newborn, people_in, ratio_in }

spec fn is_headcount(row: Row, column: Int) -> Bool { people_in(row, column) is some(n) and n >= 0 }

spec fn is_from_0_to_1(row: Row, column: Int) -> Bool {
  ratio_in(row, column) is some(n) and 0 <= n <= 1
}

spec fn is_in_range(kind: Kind, row: Row) -> Bool {
  match kind {
    :population => is_headcount(row, 0) and is_headcount(row, 1)
    :fertility => is_from_0_to_1(row, 0)
    :survival => is_from_0_to_1(row, 0) and is_from_0_to_1(row, 1)
    :migration => is_number(row, 0) and is_number(row, 1)
  }
}

pub spec fn are_in_range(kind: Kind, rows: [Row]) -> Bool {
  opaque
  every row in rows { is_in_range(kind, row) }
}

// Each figure is the one that's written in `rows`, for its own band and sex.
pub spec fn is_population_in(start: Population, rows: [Row], layout: [Band]) -> Bool {
  start.female.size == layout.size and every at, band in layout {
    people_in(row_for(rows, band), 0) == start.female[at]
      and people_in(row_for(rows, band), 1) == start.male[at]
  }
}

pub spec fn is_fertility_in(rates: [Rate], rows: [Row], layout: [Band]) -> Bool {
  rates.size == layout.size
    and every at, band in layout { ratio_in(row_for(rows, band), 0) == rates[at] }
}

pub spec fn is_survival_in(survival: Survival, rows: [Row], layout: [Band]) -> Bool {
  opaque
  ratio_in(rows.first_where(row => is_newborn(row)), 0) == survival.newborn_female
    and ratio_in(rows.first_where(row => is_newborn(row)), 1) == survival.newborn_male
    and survival.female.size == layout.size
    and every at, band in layout {
      ratio_in(row_for(banded(rows), band), 0) == survival.female[at]
        and ratio_in(row_for(banded(rows), band), 1) == survival.male[at]
    }
}

pub spec fn is_migration_in(migration: Migration, rows: [Row], layout: [Band]) -> Bool {
  opaque
  migration.female.size == layout.size and every at, band in layout {
    people_in(row_for(rows, band), 0) == migration.female[at]
      and people_in(row_for(rows, band), 1) == migration.male[at]
  }
}

proof fn population_fits(rows: [Row], female: [Headcount], male: [Headcount]) {
  require female.size == rows.size, male.size == rows.size
  require every at, row in rows {
    people_in(row, 0) == female[at] and people_in(row, 1) == male[at]
  }

  claim female.sum().units + male.sum().units == rows.sum(row => size_of(row))

  if rows.size > 0 {
    population_fits(rows[..rows.size - 1], female[..rows.size - 1], male[..rows.size - 1])
  }
}

proof fn migration_fits(rows: [Row], female: [People], male: [People]) {
  require female.size == rows.size, male.size == rows.size
  require every at, row in rows {
    people_in(row, 0) == female[at] and people_in(row, 1) == male[at]
  }

  claim cohorts.movers(female) + cohorts.movers(male) == rows.sum(row => size_of(row))

  if rows.size > 0 {
    migration_fits(rows[..rows.size - 1], female[..rows.size - 1], male[..rows.size - 1])
  }
}

pub fn population(set: Shaped) -> Population {
  proved require is_shaped(:population, set)
  claim succeeds == are_in_range(:population, set.written)
  claim if succeeds { is_population_in(result, set.written, set.sheet.bands) }
  claim if succeeds {
    result.female.sum().units + result.male.sum().units <= max_people.units
  }

  female = set.sheet.rows.map(row => row.figures[0].headcount())
  male = set.sheet.rows.map(row => row.figures[1].headcount())
  proof population_fits(set.sheet.rows, female, male)
  Population { female, male }
}

pub fn fertility(set: Shaped) -> List<Rate> {
  proved require is_shaped(:fertility, set)
  claim succeeds == are_in_range(:fertility, set.written)
  claim if succeeds { is_fertility_in(result, set.written, set.sheet.bands) }

  set.sheet.rows.map(row => row.figures[0].rate())
}

fn fraction(row: Row, column: Size) -> Fraction {
  claim succeeds == is_from_0_to_1(row, column)
  claim if succeeds { ratio_in(row, column) == result }

  row.figures[column].fraction()
}

pub fn survival(set: Shaped) -> Survival {
  proved require is_shaped(:survival, set), set.newborn is not none
  claim succeeds == are_in_range(:survival, set.written)
  claim if succeeds { is_survival_in(result, set.written, set.sheet.bands) }

  newborn = set.newborn else panic("every caller is proved to pass a newborn row")
  Survival {
    newborn_female: fraction(newborn, 0),
    female: set.sheet.rows.map(row => fraction(row, 0)),
    newborn_male: fraction(newborn, 1),
    male: set.sheet.rows.map(row => fraction(row, 1)),
  }
}

// Any number will do, and the first pass has added them all up, so none is refused here.
pub fn migration(set: Shaped) -> Migration {
  proved require is_shaped(:migration, set)
  claim succeeds and are_in_range(:migration, set.written)
  claim if succeeds { is_migration_in(result, set.written, set.sheet.bands) }
  claim if succeeds { outlooks.are_movers_bounded(result.female, result.male) }

  female = set.sheet.rows.map(row => row.figures[0].people())
  male = set.sheet.rows.map(row => row.figures[1].people())
  proof migration_fits(set.sheet.rows, female, male)
  Migration { female, male }
}
