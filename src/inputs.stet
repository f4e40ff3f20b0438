// Checks the four tables against each other, and gathers them into what a projection needs.
import ./bands { Band, Years }
import ./cohorts
import ./numbers { Fraction, Headcount, People, Rate, max_people }
import ./outlooks { Migration, Outlook, Survival }
import ./projection { Population }
import ./tables { Kind, Row, Table, TableError, has_bands, people_in, ratio_in, row_for }
import ./timelines { Calendar, Timeline }

// The text of each table.
pub data Sources { population: Text, fertility: Text, survival: Text, migration: Text }

pub data Inputs { bands: List<Band>, start: Population, outlook: Outlook }
  where start.female.size == bands.size, outlook.band_count == bands.size

const sexes: [Str] = ["female", "male"]

// The claims below find a sex's figure by its place in this list.
claim sexes.size == 2 and sexes[0] == "female" and sexes[1] == "male"

fn arrange_to_match(kind: Kind, rows: [Row], population: [Band], step: Years) -> Table {
  require population.size > 0
  proved require bands.is_laid_out(population, step)
  claim succeeds == has_bands(rows, population)
  claim if succeeds {
    result.bands == population and is_permutation(result.rows, rows)
  }

  claim if succeeds {
    every at, band in population { row_for(rows, band) == result.rows[at] }
  }

  sheet = tables.arrange(kind, rows, step)
  if sheet.bands != population {
    // Both tables fit the step, so they can only differ in where they end.
    own = sheet.bands[sheet.bands.size - 1].label()
    wanted = population[population.size - 1].label()
    fail TableError {
      kind,
      message: "its bands end at {own}, but the population's end at {wanted}",
    }
  }

  sheet
}

fn is_newborn(row: Row) -> Bool { row.age.text.lower_ascii() == "newborn" }

fn newborn_row(survival: [Row]) -> Row {
  claim succeeds == (survival.count(row => is_newborn(row)) == 1)
  claim if succeeds { survival.first_where(row => is_newborn(row)) == result }
  claim if succeeds {
    every row in survival {
      if is_newborn(row) { row == result }
    }
  }

  found = survival.filter(row => is_newborn(row))
  if found.get(1) is some(second) {
    fail TableError { kind: :survival, line: second.age.line, message: "a second newborn row" }
  }

  found.first() else fail TableError { kind: :survival, message: "no row has the age newborn" }
}

spec fn is_number(row: Row, column: Int) -> Bool { people_in(row, column) is not none }
spec fn is_headcount(row: Row, column: Int) -> Bool { people_in(row, column) is some(n) and n >= 0 }
spec fn is_rate(row: Row, column: Int) -> Bool { ratio_in(row, column) is some(n) and 0 <= n <= 1 }

spec fn is_fraction(row: Row, column: Int) -> Bool {
  ratio_in(row, column) is some(n) and 0 <= n <= 1
}

// A row's two figures added up without their signs, in millionths of a person.
spec fn size_of(row: Row) -> Int {
  claim result >= 0

  (people_in(row, 0) else 0).units.abs() + (people_in(row, 1) else 0).units.abs()
}

spec fn is_countable(rows: [Row]) -> Bool {
  every row in rows { is_number(row, 0) and is_number(row, 1) }
    and rows.sum(row => size_of(row)) <= max_people.units
}

proof fn population_fits(rows: [Row], female: [Headcount], male: [Headcount]) {
  require female.size == rows.size, male.size == rows.size
  require every at, row in rows {
    people_in(row, 0) == female[at] and people_in(row, 1) == male[at]
  }

  claim female.sum().units + male.sum().units == rows.sum(row => size_of(row))

  if rows.size > 0 {
    population_fits(rows[..rows.size - 1], female[..rows.size - 1], male[..rows.size - 1])
  }
}

proof fn migration_fits(rows: [Row], female: [People], male: [People]) {
  require female.size == rows.size, male.size == rows.size
  require every at, row in rows {
    people_in(row, 0) == female[at] and people_in(row, 1) == male[at]
  }

  claim cohorts.movers(female) + cohorts.movers(male) == rows.sum(row => size_of(row))

  if rows.size > 0 {
    migration_fits(rows[..rows.size - 1], female[..rows.size - 1], male[..rows.size - 1])
  }
}

// Departures count as much as arrivals, so that no sum of a table's figures can overflow.
fn check_size(kind: Kind, sheet: Table) {
  proved require every row in sheet.rows { row.figures.size == 2 }
  claim succeeds == is_countable(sheet.rows)

  var room = max_people
  for done, row in sheet.rows {
    invariant room >= 0
      and room.units == max_people.units - sheet.rows[..done].sum(each => size_of(each))
    invariant every at in 0..done {
      is_number(sheet.rows[at], 0) and is_number(sheet.rows[at], 1)
    }

    room = room_after(kind, row.figures[0].people(), room)
    room = room_after(kind, row.figures[1].people(), room)
  }
}

fn room_after(kind: Kind, people: People, room: People) -> People {
  if people > room or people < -room {
    fail TableError { kind, message: "its figures come to more than a trillion people" }
  }

  room - people.abs()
}

fn fractions(newborn: Row, survival: Table) -> Survival {
  claim succeeds
    == (is_fraction(newborn, 0)
      and is_fraction(newborn, 1)
      and every row in survival.rows { is_fraction(row, 0) and is_fraction(row, 1) })
  claim if succeeds {
    ratio_in(newborn, 0) == result.newborn_female
      and ratio_in(newborn, 1) == result.newborn_male
      and result.female.size == survival.rows.size
      and every at, row in survival.rows {
        ratio_in(row, 0) == result.female[at] and ratio_in(row, 1) == result.male[at]
      }
  }

  Survival {
    newborn_female: newborn.figures[0].fraction(),
    female: survival.rows.map(row => row.figures[0].fraction()),
    newborn_male: newborn.figures[1].fraction(),
    male: survival.rows.map(row => row.figures[1].fraction()),
  }
}

fn migrants(column: Size, migration: Table) -> List<People> {
  claim succeeds == every row in migration.rows { is_number(row, column) }
  claim if succeeds {
    result.size == migration.rows.size
      and every at, row in migration.rows { people_in(row, column) == result[at] }
  }

  migration.rows.map(row => row.figures[column].people())
}

fn headcounts(column: Size, population: Table) -> List<Headcount> {
  claim succeeds == every row in population.rows { is_headcount(row, column) }
  claim if succeeds {
    result.size == population.rows.size
      and every at, row in population.rows { people_in(row, column) == result[at] }
  }

  population.rows.map(row => row.figures[column].headcount())
}

fn rates(fertility: Table) -> List<Rate> {
  claim succeeds == every row in fertility.rows { is_rate(row, 0) }
  claim if succeeds {
    result.size == fertility.rows.size
      and every at, row in fertility.rows { ratio_in(row, 0) == result[at] }
  }

  fertility.rows.map(row => row.figures[0].rate())
}

spec fn banded(survival: [Row]) -> [Row] { survival.filter(row => not is_newborn(row)) }

// All four tables can be read, have just the bands of `layout`, and have their figures in range.
spec fn are_good(sources: Sources, layout: [Band]) -> Bool {
  tables.read_rows(:population, sources.population, sexes) returns population
    and has_bands(population, layout)
    and is_countable(population)
    and every row in population { is_headcount(row, 0) and is_headcount(row, 1) }
    and tables.read_rows(:fertility, sources.fertility, ["annual_rate"]) returns fertility
    and has_bands(fertility, layout)
    and every row in fertility { is_rate(row, 0) }
    and tables.read_rows(:survival, sources.survival, sexes) returns survival
    and has_bands(banded(survival), layout)
    and survival.count(row => is_newborn(row)) == 1
    and every row in survival { is_fraction(row, 0) and is_fraction(row, 1) }
    and tables.read_rows(:migration, sources.migration, sexes) returns migration
    and has_bands(migration, layout)
    and is_countable(migration)
}

pub fn load(sources: Sources, calendar: Calendar, girl_share: Fraction) -> Inputs {
  claim if succeeds {
    bands.is_laid_out(result.bands, calendar.step) and bands.covers_each_age_once(result.bands)
  }

  claim if succeeds {
    result.outlook.calendar == calendar and result.outlook.girl_share == girl_share
  }

  // Only good tables are accepted, and good tables always are.
  claim if succeeds { are_good(sources, result.bands) }
  claim every layout: List<Band> {
    if bands.is_laid_out(layout, calendar.step) and are_good(sources, layout) { succeeds }
  }

  claim if succeeds { projection.is_countable(result.start, result.outlook) }

  // Each figure is the one that's written in its own table, for its own band and sex.
  claim if succeeds {
    tables.read_rows(:population, sources.population, sexes) returns rows
      and every at, band in result.bands {
        people_in(row_for(rows, band), 0) == result.start.female[at]
          and people_in(row_for(rows, band), 1) == result.start.male[at]
      }
  }

  claim if succeeds {
    tables.read_rows(:fertility, sources.fertility, ["annual_rate"]) returns rows
      and every at, band in result.bands {
        ratio_in(row_for(rows, band), 0) == result.outlook.fertility.sets[0][at]
      }
  }

  claim if succeeds {
    tables.read_rows(:survival, sources.survival, sexes) returns rows
      and ratio_in(rows.first_where(row => is_newborn(row)), 0)
        == result.outlook.survival.sets[0].newborn_female
      and ratio_in(rows.first_where(row => is_newborn(row)), 1)
        == result.outlook.survival.sets[0].newborn_male
      and every at, band in result.bands {
        ratio_in(row_for(banded(rows), band), 0) == result.outlook.survival.sets[0].female[at]
          and ratio_in(row_for(banded(rows), band), 1) == result.outlook.survival.sets[0].male[at]
      }
  }

  claim if succeeds {
    tables.read_rows(:migration, sources.migration, sexes) returns rows
      and every at, band in result.bands {
        people_in(row_for(rows, band), 0) == result.outlook.migration.sets[0].female[at]
          and people_in(row_for(rows, band), 1) == result.outlook.migration.sets[0].male[at]
      }
  }

  step = calendar.step
  population_rows = tables.read_rows(:population, sources.population, sexes)
  population = tables.arrange(:population, population_rows, step)
  check_size(:population, population)

  fertility_rows = tables.read_rows(:fertility, sources.fertility, ["annual_rate"])
  fertility = arrange_to_match(:fertility, fertility_rows, population.bands, step)

  survival_rows = tables.read_rows(:survival, sources.survival, sexes)
  banded_rows = survival_rows.filter(row => not is_newborn(row))
  survival = arrange_to_match(:survival, banded_rows, population.bands, step)
  newborn = newborn_row(survival_rows)

  // The survival table's rows are the newborn row and the banded ones.
  prove every column in 0..2 {
    (every row in survival_rows { is_fraction(row, column) })
      == (is_fraction(newborn, column) and every row in survival.rows { is_fraction(row, column) })
  }

  migration_rows = tables.read_rows(:migration, sources.migration, sexes)
  migration = arrange_to_match(:migration, migration_rows, population.bands, step)
  check_size(:migration, migration)

  start = Population { female: headcounts(0, population), male: headcounts(1, population) }
  moves = Migration { female: migrants(0, migration), male: migrants(1, migration) }
  years: List<Int> = [calendar.start_year]
  outlook = Outlook {
    calendar,
    band_count: population.bands.size,
    girl_share,
    fertility: Timeline { years, sets: [rates(fertility)] },
    survival: Timeline { years, sets: [fractions(newborn, survival)] },
    migration: Timeline { years, sets: [moves] },
  }

  prove is_countable(population_rows)
  prove is_countable(migration_rows)
  prove every row in population_rows { is_headcount(row, 0) and is_headcount(row, 1) }
  prove every row in fertility_rows { is_rate(row, 0) }
  proof population_fits(population.rows, start.female, start.male)
  proof migration_fits(
    migration.rows,
    outlook.migration.sets[0].female,
    outlook.migration.sets[0].male,
  )
  Inputs { bands: population.bands, start, outlook }
}
