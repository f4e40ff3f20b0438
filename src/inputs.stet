// Checks the four tables against each other, and gathers them into what a projection needs.
import ./bands { Band, Years }
import ./cohorts { Schedule }
import ./numbers { Fraction, People, max_people }
import ./projection { Assumptions, Population }
import ./tables { Kind, Row, Table, TableError }

// The text of each table.
pub data Sources { population: Text, fertility: Text, survival: Text, migration: Text }

pub data Inputs { bands: List<Band>, start: Population, assumptions: Assumptions }
  where start.female.size == bands.size, assumptions.birth_rates.size == bands.size

const sexes: [Str] = ["female", "male"]

fn arrange_to_match(kind: Kind, rows: [Row], population: [Band], step: Years) -> Table {
  require population.size > 0
  claim if succeeds { result.bands == population }

  sheet = tables.arrange(kind, rows, step)
  if sheet.bands != population {
    // Both tables fit the step, so they can only differ in where they end.
    own = sheet.bands[sheet.bands.size - 1].label()
    wanted = population[population.size - 1].label()
    fail TableError {
      kind,
      message: "its bands end at {own}, but the population's end at {wanted}",
    }
  }

  sheet
}

fn is_newborn(row: Row) -> Bool { row.age.text.lower_ascii() == "newborn" }

fn newborn_row(survival: [Row]) -> Row {
  found = survival.filter(row => is_newborn(row))
  if found.get(1) is some(second) {
    fail TableError { kind: :survival, line: second.age.line, message: "a second newborn row" }
  }

  found.first() else fail TableError { kind: :survival, message: "no row has the age newborn" }
}

// Departures count as much as arrivals, so that no sum of a table's figures can overflow.
fn check_size(kind: Kind, sheet: Table) {
  var room = max_people
  for row in sheet.rows {
    for cell in row.figures {
      people = cell.people()
      if people > room or people < -room {
        fail TableError { kind, message: "its figures come to more than a trillion people" }
      }

      room -= people.abs()
    }
  }
}

fn schedule(column: Size, newborn: Row, survival: Table, migration: Table) -> Schedule {
  Schedule {
    newborn_survival: newborn.figures[column].fraction(),
    survival: survival.rows.map(row => row.figures[column].fraction()),
    migration: migration.rows.map(row => row.figures[column].people()),
  }
}

pub fn load(sources: Sources, step: Years, girl_share: Fraction) -> Inputs {
  claim if succeeds {
    bands.is_laid_out(result.bands, step) and bands.covers_each_age_once(result.bands)
  }

  population_rows = tables.read_rows(:population, sources.population, sexes)
  population = tables.arrange(:population, population_rows, step)
  check_size(:population, population)

  fertility_rows = tables.read_rows(:fertility, sources.fertility, ["annual_rate"])
  fertility = arrange_to_match(:fertility, fertility_rows, population.bands, step)

  survival_rows = tables.read_rows(:survival, sources.survival, sexes)
  banded_rows = survival_rows.filter(row => not is_newborn(row))
  survival = arrange_to_match(:survival, banded_rows, population.bands, step)
  newborn = newborn_row(survival_rows)

  migration_rows = tables.read_rows(:migration, sources.migration, sexes)
  migration = arrange_to_match(:migration, migration_rows, population.bands, step)
  check_size(:migration, migration)

  start = Population {
    female: population.rows.map(row => row.figures[0].headcount()),
    male: population.rows.map(row => row.figures[1].headcount()),
  }

  assumptions = Assumptions {
    step,
    birth_rates: fertility.rows.map(row => row.figures[0].rate()),
    girl_share,
    female: schedule(0, newborn, survival, migration),
    male: schedule(1, newborn, survival, migration),
  }

  Inputs { bands: population.bands, start, assumptions }
}
