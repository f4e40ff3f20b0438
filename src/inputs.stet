// Checks the four tables against each other, and gathers them into what a projection needs.
import ./bands { Band, Years }
import ./cohorts
import ./numbers { Factor, Fraction, Headcount, People, Rate, max_people }
import ./outlooks { Migration, Outlook, Survival }
import ./projection { Population }
import ./rows { read_rows }
import ./sheets { RowSet, Table, arrange, are_in_order, has_bands, read_sets, row_for }
import ./tables { Kind, Row, TableError, is_newborn, people_in, ratio_in }
import ./timelines { Calendar, Timeline }

// The text of each table.
pub data Sources { population: Text, fertility: Text, survival: Text, migration: Text }

// The tables whose figures can change over the years.
pub type Varying = fertility | survival | migration

pub data Inputs { bands: List<Band>, start: Population, outlook: Outlook }
  where start.female.size == bands.size, outlook.band_count == bands.size

const sexes: [Str] = ["female", "male"]

// The claims below find a sex's figure by its place in this list.
claim sexes.size == 2 and sexes[0] == "female" and sexes[1] == "male"

// `sheet` has just these rows, in the order of their bands in `layout`.
spec fn is_arranged(sheet: Table, rows: [Row], layout: [Band]) -> Bool {
  has_bands(rows, layout)
    and sheet.bands == layout
    and is_permutation(sheet.rows, rows)
    and every at, band in layout { row_for(rows, band) == sheet.rows[at] }
}

fn arrange_to_match(kind: Kind, year: Int?, rows: [Row], population: [Band], step: Years) -> Table {
  require population.size > 0
  proved require bands.is_laid_out(population, step)
  claim succeeds == has_bands(rows, population)
  claim if succeeds { is_arranged(result, rows, population) }

  sheet = arrange(kind, rows, step, year)
  if sheet.bands != population {
    // Both tables fit the step, so they can only differ in where they end.
    own = sheet.bands[sheet.bands.size - 1].label()
    wanted = population[population.size - 1].label()
    fail TableError {
      kind,
      year,
      message: "its bands end at {own}, but the population's end at {wanted}",
    }
  }

  sheet
}

fn newborn_row(year: Int?, survival: [Row]) -> Row {
  claim succeeds == (survival.count(row => is_newborn(row)) == 1)
  claim if succeeds { survival.first_where(row => is_newborn(row)) == result }
  claim if succeeds {
    every row in survival {
      if is_newborn(row) { row == result }
    }
  }

  found = survival.filter(row => is_newborn(row))
  if found.get(1) is some(second) {
    fail TableError {
      kind: :survival,
      year,
      line: second.age.line,
      message: "a second newborn row",
    }
  }

  found.first()
    else fail TableError { kind: :survival, year, message: "no row has the age newborn" }
}

spec fn is_number(row: Row, column: Int) -> Bool { people_in(row, column) is not none }
spec fn is_headcount(row: Row, column: Int) -> Bool { people_in(row, column) is some(n) and n >= 0 }
spec fn is_rate(row: Row, column: Int) -> Bool { ratio_in(row, column) is some(n) and 0 <= n <= 1 }

spec fn is_fraction(row: Row, column: Int) -> Bool {
  ratio_in(row, column) is some(n) and 0 <= n <= 1
}

// A row's two figures added up without their signs, in millionths of a person.
spec fn size_of(row: Row) -> Int {
  claim result >= 0

  (people_in(row, 0) else 0).units.abs() + (people_in(row, 1) else 0).units.abs()
}

spec fn has_bounded_total(rows: [Row]) -> Bool {
  every row in rows { is_number(row, 0) and is_number(row, 1) }
    and rows.sum(row => size_of(row)) <= max_people.units
}

proof fn population_fits(rows: [Row], female: [Headcount], male: [Headcount]) {
  require female.size == rows.size, male.size == rows.size
  require every at, row in rows {
    people_in(row, 0) == female[at] and people_in(row, 1) == male[at]
  }

  claim female.sum().units + male.sum().units == rows.sum(row => size_of(row))

  if rows.size > 0 {
    population_fits(rows[..rows.size - 1], female[..rows.size - 1], male[..rows.size - 1])
  }
}

proof fn migration_fits(rows: [Row], female: [People], male: [People]) {
  require female.size == rows.size, male.size == rows.size
  require every at, row in rows {
    people_in(row, 0) == female[at] and people_in(row, 1) == male[at]
  }

  claim cohorts.movers(female) + cohorts.movers(male) == rows.sum(row => size_of(row))

  if rows.size > 0 {
    migration_fits(rows[..rows.size - 1], female[..rows.size - 1], male[..rows.size - 1])
  }
}

// Departures count as much as arrivals, so that no sum of a table's figures can overflow.
fn check_size(kind: Kind, year: Int?, sheet: Table) {
  proved require every row in sheet.rows { row.figures.size == 2 }
  claim succeeds == has_bounded_total(sheet.rows)

  var room = max_people
  for done, row in sheet.rows {
    invariant room >= 0
      and room.units == max_people.units - sheet.rows[..done].sum(each => size_of(each))
    invariant every at in 0..done {
      is_number(sheet.rows[at], 0) and is_number(sheet.rows[at], 1)
    }

    room = room_after(kind, year, row.figures[0].people(), room)
    room = room_after(kind, year, row.figures[1].people(), room)
  }
}

fn room_after(kind: Kind, year: Int?, people: People, room: People) -> People {
  if people > room or people < -room {
    fail TableError { kind, year, message: "its figures come to more than a trillion people" }
  }

  room - people.abs()
}

fn migrants(column: Size, migration: Table) -> List<People> {
  claim succeeds == every row in migration.rows { is_number(row, column) }
  claim if succeeds {
    result.size == migration.rows.size
      and every at, row in migration.rows { people_in(row, column) == result[at] }
  }

  migration.rows.map(row => row.figures[column].people())
}

fn headcounts(column: Size, population: Table) -> List<Headcount> {
  claim succeeds == every row in population.rows { is_headcount(row, column) }
  claim if succeeds {
    result.size == population.rows.size
      and every at, row in population.rows { people_in(row, column) == result[at] }
  }

  population.rows.map(row => row.figures[column].headcount())
}

spec fn banded(survival: [Row]) -> [Row] { survival.filter(row => not is_newborn(row)) }

// A good set has just the bands of `layout`, and its figures are in range.
spec fn is_good_population(rows: [Row], layout: [Band]) -> Bool {
  has_bands(rows, layout)
    and has_bounded_total(rows)
    and every row in rows { is_headcount(row, 0) and is_headcount(row, 1) }
}

spec fn is_good_fertility(rows: [Row], layout: [Band]) -> Bool {
  opaque
  has_bands(rows, layout) and every row in rows { is_rate(row, 0) }
}

spec fn is_good_survival(rows: [Row], layout: [Band]) -> Bool {
  opaque
  has_bands(banded(rows), layout)
    and rows.count(row => is_newborn(row)) == 1
    and every row in rows { is_fraction(row, 0) and is_fraction(row, 1) }
}

spec fn is_good_migration(rows: [Row], layout: [Band]) -> Bool {
  opaque
  has_bands(rows, layout) and has_bounded_total(rows)
}

// Each figure is the one that's written in `rows`, for its own band and sex.
spec fn is_population_in(start: Population, rows: [Row], layout: [Band]) -> Bool {
  start.female.size == layout.size and every at, band in layout {
    people_in(row_for(rows, band), 0) == start.female[at]
      and people_in(row_for(rows, band), 1) == start.male[at]
  }
}

spec fn is_fertility_in(rates: [Rate], rows: [Row], layout: [Band]) -> Bool {
  rates.size == layout.size
    and every at, band in layout { ratio_in(row_for(rows, band), 0) == rates[at] }
}

spec fn is_survival_in(survival: Survival, rows: [Row], layout: [Band]) -> Bool {
  opaque
  ratio_in(rows.first_where(row => is_newborn(row)), 0) == survival.newborn_female
    and ratio_in(rows.first_where(row => is_newborn(row)), 1) == survival.newborn_male
    and survival.female.size == layout.size
    and every at, band in layout {
      ratio_in(row_for(banded(rows), band), 0) == survival.female[at]
        and ratio_in(row_for(banded(rows), band), 1) == survival.male[at]
    }
}

spec fn is_migration_in(migration: Migration, rows: [Row], layout: [Band]) -> Bool {
  opaque
  migration.female.size == layout.size and every at, band in layout {
    people_in(row_for(rows, band), 0) == migration.female[at]
      and people_in(row_for(rows, band), 1) == migration.male[at]
  }
}

spec fn has_rates(sheet: Table) -> Bool {
  opaque
  every row in sheet.rows { is_rate(row, 0) }
}

spec fn are_rates_in(birth_rates: [Rate], sheet: Table) -> Bool {
  birth_rates.size == sheet.rows.size
    and every at, row in sheet.rows { ratio_in(row, 0) == birth_rates[at] }
}

fn arrange_fertility(set: RowSet, layout: [Band], step: Years) -> Table {
  require layout.size > 0
  proved require bands.is_laid_out(layout, step)
  claim succeeds == has_bands(set.rows, layout)
  claim if succeeds { is_arranged(result, set.rows, layout) }
  claim if succeeds { is_good_fertility(set.rows, layout) == has_rates(result) }

  arrange_to_match(:fertility, set.year, set.rows, layout, step)
}

fn rates(fertility: Table) -> List<Rate> {
  claim succeeds == has_rates(fertility)
  claim if succeeds { are_rates_in(result, fertility) }

  fertility.rows.map(row => row.figures[0].rate())
}

data SurvivalSheet { newborn: Row, banded: Table }

spec fn is_arranged_survival(sheet: SurvivalSheet, rows: [Row], layout: [Band]) -> Bool {
  opaque
  is_arranged(sheet.banded, banded(rows), layout)
    and rows.count(row => is_newborn(row)) == 1
    and rows.first_where(row => is_newborn(row)) == sheet.newborn
}

spec fn has_fractions(sheet: SurvivalSheet) -> Bool {
  opaque
  is_fraction(sheet.newborn, 0)
    and is_fraction(sheet.newborn, 1)
    and every row in sheet.banded.rows { is_fraction(row, 0) and is_fraction(row, 1) }
}

spec fn are_fractions_in(survival: Survival, sheet: SurvivalSheet) -> Bool {
  opaque
  ratio_in(sheet.newborn, 0) == survival.newborn_female
    and ratio_in(sheet.newborn, 1) == survival.newborn_male
    and survival.female.size == sheet.banded.rows.size
    and every at, row in sheet.banded.rows {
      ratio_in(row, 0) == survival.female[at] and ratio_in(row, 1) == survival.male[at]
    }
}

proof fn survival_keeps_its_rows(
  survival: Survival,
  sheet: SurvivalSheet,
  rows: [Row],
  layout: [Band],
) {
  about are_fractions_in(survival, sheet), is_arranged_survival(sheet, rows, layout)
  claim if are_fractions_in(survival, sheet) and is_arranged_survival(sheet, rows, layout) {
    is_survival_in(survival, rows, layout)
  }
}

fn arrange_survival(set: RowSet, layout: [Band], step: Years) -> SurvivalSheet {
  require layout.size > 0
  proved require bands.is_laid_out(layout, step)
  claim succeeds
    == (has_bands(banded(set.rows), layout) and set.rows.count(row => is_newborn(row)) == 1)
  claim if succeeds { is_arranged_survival(result, set.rows, layout) }
  claim if succeeds { is_good_survival(set.rows, layout) == has_fractions(result) }

  banded_rows = set.rows.filter(row => not is_newborn(row))
  sheet = arrange_to_match(:survival, set.year, banded_rows, layout, step)
  newborn = newborn_row(set.year, set.rows)

  // The set's rows are the newborn row and the banded ones.
  prove every column in 0..2 {
    (every row in set.rows { is_fraction(row, column) })
      == (is_fraction(newborn, column) and every row in sheet.rows { is_fraction(row, column) })
  }

  SurvivalSheet { newborn, banded: sheet }
}

fn fractions(sheet: SurvivalSheet) -> Survival {
  claim succeeds == has_fractions(sheet)
  claim if succeeds { are_fractions_in(result, sheet) }

  Survival {
    newborn_female: sheet.newborn.figures[0].fraction(),
    female: sheet.banded.rows.map(row => row.figures[0].fraction()),
    newborn_male: sheet.newborn.figures[1].fraction(),
    male: sheet.banded.rows.map(row => row.figures[1].fraction()),
  }
}

fn migration_of(set: RowSet, layout: [Band], step: Years) -> Migration {
  require layout.size > 0
  proved require bands.is_laid_out(layout, step), every row in set.rows { row.figures.size == 2 }
  claim succeeds == is_good_migration(set.rows, layout)
  claim if succeeds { is_migration_in(result, set.rows, layout) }
  claim if succeeds { outlooks.are_movers_bounded(result.female, result.male) }

  sheet = arrange_to_match(:migration, set.year, set.rows, layout, step)
  check_size(:migration, set.year, sheet)
  migration = Migration { female: migrants(0, sheet), male: migrants(1, sheet) }
  proof migration_fits(sheet.rows, migration.female, migration.male)
  migration
}

// Some set applies from the start, and no change falls inside a step unless it's interpolated.
spec fn are_well_timed(sets: [RowSet], calendar: Calendar, is_interpolated: Bool) -> Bool {
  opaque
  start = calendar.start_year
  any set in sets { (set.year else start) <= start } and every set in sets {
    is_interpolated or ((set.year else start) - start) % calendar.step == 0
  }
}

// Each set has its own year, and a table with no years applies from the start.
spec fn are_years_of(years: [Int], sets: [RowSet], calendar: Calendar) -> Bool {
  opaque
  years.size == sets.size
    and every at, set in sets { years[at] == (set.year else calendar.start_year) }
}

fn check_years(kind: Kind, sets: [RowSet], calendar: Calendar, is_interpolated: Bool) -> List<Int> {
  proved require are_in_order(sets)
  claim succeeds == are_well_timed(sets, calendar, is_interpolated)
  claim if succeeds { are_years_of(result, sets, calendar) }

  start = calendar.start_year
  years = sets.map(set => set.year else start)
  if years[0] > start {
    message = "the earliest year has to be the start year, {start}, or before it"
    fail TableError { kind, year: years[0], message }
  }

  if is_interpolated { return years }
  if years.first_where(year => (i128(year) - start) % calendar.step != 0) is some(year) {
    message =
      "that isn't a whole number of {calendar.step}-year steps from the start year, {start}, "
        + "so it needs --interpolate {kind.name}"
    fail TableError { kind, year, message }
  }

  years
}

// A good table can be read, and each of its sets is good, whether or not a period uses it.
spec fn is_fertility_table(
  text: Str,
  layout: [Band],
  calendar: Calendar,
  is_interpolated: Bool,
) -> Bool {
  opaque
  read_sets(:fertility, text, ["annual_rate"]) returns sets
    and every set in sets { is_good_fertility(set.rows, layout) }
    and are_well_timed(sets, calendar, is_interpolated)
}

spec fn is_survival_table(
  text: Str,
  layout: [Band],
  calendar: Calendar,
  is_interpolated: Bool,
) -> Bool {
  opaque
  read_sets(:survival, text, sexes) returns sets
    and every set in sets { is_good_survival(set.rows, layout) }
    and are_well_timed(sets, calendar, is_interpolated)
}

spec fn is_migration_table(
  text: Str,
  layout: [Band],
  calendar: Calendar,
  is_interpolated: Bool,
) -> Bool {
  opaque
  read_sets(:migration, text, sexes) returns sets
    and every set in sets { is_good_migration(set.rows, layout) }
    and are_well_timed(sets, calendar, is_interpolated)
}

fn read_fertility(
  text: Str,
  layout: [Band],
  calendar: Calendar,
  is_interpolated: Bool,
) -> Timeline<Table> {
  require layout.size > 0
  proved require bands.is_laid_out(layout, calendar.step)
  claim if is_fertility_table(text, layout, calendar, is_interpolated) { succeeds }
  claim if succeeds {
    is_fertility_table(text, layout, calendar, is_interpolated)
      == every sheet in result.sets { has_rates(sheet) }
  }

  claim if succeeds {
    read_sets(:fertility, text, ["annual_rate"]) returns given
      and are_years_of(result.years, given, calendar)
      and result.sets.size == given.size
      and result.is_interpolated == is_interpolated
      and every at, set in given { is_arranged(result.sets[at], set.rows, layout) }
  }

  written = read_sets(:fertility, text, ["annual_rate"])

  // A good table gets past both of the checks below.
  prove if is_fertility_table(text, layout, calendar, is_interpolated) {
    are_well_timed(written, calendar, is_interpolated)
      and every set in written { has_bands(set.rows, layout) }
  }

  sets = written.map(set => arrange_fertility(set, layout, calendar.step))
  Timeline {
    years: check_years(:fertility, written, calendar, is_interpolated),
    sets,
    is_interpolated,
  }
}

fn all_rates(sheets: Timeline<Table>) -> Timeline<List<Rate>> {
  claim succeeds == every sheet in sheets.sets { has_rates(sheet) }
  claim if succeeds {
    result.years == sheets.years
      and result.is_interpolated == sheets.is_interpolated
      and every at, sheet in sheets.sets { are_rates_in(result.sets[at], sheet) }
  }

  sets = sheets.sets.map(sheet => rates(sheet))
  Timeline { years: sheets.years, sets, is_interpolated: sheets.is_interpolated }
}

fn read_survival(
  text: Str,
  layout: [Band],
  calendar: Calendar,
  is_interpolated: Bool,
) -> Timeline<SurvivalSheet> {
  require layout.size > 0
  proved require bands.is_laid_out(layout, calendar.step)
  claim if is_survival_table(text, layout, calendar, is_interpolated) { succeeds }
  claim if succeeds {
    is_survival_table(text, layout, calendar, is_interpolated)
      == every sheet in result.sets { has_fractions(sheet) }
  }

  claim if succeeds {
    read_sets(:survival, text, sexes) returns given
      and are_years_of(result.years, given, calendar)
      and result.sets.size == given.size
      and result.is_interpolated == is_interpolated
      and every at, set in given { is_arranged_survival(result.sets[at], set.rows, layout) }
  }

  written = read_sets(:survival, text, sexes)

  // A good table gets past both of the checks below.
  prove if is_survival_table(text, layout, calendar, is_interpolated) {
    are_well_timed(written, calendar, is_interpolated) and every set in written {
      has_bands(banded(set.rows), layout) and set.rows.count(row => is_newborn(row)) == 1
    }
  }

  sets = written.map(set => arrange_survival(set, layout, calendar.step))
  Timeline {
    years: check_years(:survival, written, calendar, is_interpolated),
    sets,
    is_interpolated,
  }
}

fn all_fractions(sheets: Timeline<SurvivalSheet>) -> Timeline<Survival> {
  claim succeeds == every sheet in sheets.sets { has_fractions(sheet) }
  claim if succeeds {
    result.years == sheets.years
      and result.is_interpolated == sheets.is_interpolated
      and every at, sheet in sheets.sets { are_fractions_in(result.sets[at], sheet) }
  }

  sets = sheets.sets.map(sheet => fractions(sheet))
  Timeline { years: sheets.years, sets, is_interpolated: sheets.is_interpolated }
}

fn read_migration(
  text: Str,
  layout: [Band],
  calendar: Calendar,
  is_interpolated: Bool,
) -> Timeline<Migration> {
  require layout.size > 0
  proved require bands.is_laid_out(layout, calendar.step)
  claim succeeds == is_migration_table(text, layout, calendar, is_interpolated)
  claim if succeeds {
    every set in result.sets { outlooks.are_movers_bounded(set.female, set.male) }
  }

  claim if succeeds {
    read_sets(:migration, text, sexes) returns given
      and are_years_of(result.years, given, calendar)
      and result.sets.size == given.size
      and result.is_interpolated == is_interpolated
      and every at, set in given { is_migration_in(result.sets[at], set.rows, layout) }
  }

  written = read_sets(:migration, text, sexes)
  sets = written.map(set => migration_of(set, layout, calendar.step))
  Timeline {
    years: check_years(:migration, written, calendar, is_interpolated),
    sets,
    is_interpolated,
  }
}

spec fn are_good(
  sources: Sources,
  layout: [Band],
  calendar: Calendar,
  interpolated: [Varying],
) -> Bool {
  read_rows(:population, sources.population, sexes) returns population
    and is_good_population(population, layout)
    and is_fertility_table(sources.fertility, layout, calendar, interpolated.has(:fertility))
    and is_survival_table(sources.survival, layout, calendar, interpolated.has(:survival))
    and is_migration_table(sources.migration, layout, calendar, interpolated.has(:migration))
}

pub fn load(
  sources: Sources,
  calendar: Calendar,
  girl_share: Fraction,
  interpolated: [Varying] = [],
  fertility_scale: Factor = 1,
) -> Inputs {
  claim if succeeds {
    bands.is_laid_out(result.bands, calendar.step) and bands.covers_each_age_once(result.bands)
  }

  claim if succeeds {
    result.outlook.calendar == calendar
      and result.outlook.girl_share == girl_share
      and result.outlook.fertility_scale == fertility_scale
  }

  // Only good tables are accepted, and good tables always are.
  claim if succeeds { are_good(sources, result.bands, calendar, interpolated) }
  claim every layout: List<Band> {
    if bands.is_laid_out(layout, calendar.step)
        and are_good(sources, layout, calendar, interpolated) {
      succeeds
    }
  }

  claim if succeeds { projection.cannot_overflow(result.start, result.outlook) }

  // Each figure is the one that's written in its own table, for its own year, band and sex.
  claim if succeeds {
    read_rows(:population, sources.population, sexes) returns rows
      and is_population_in(result.start, rows, result.bands)
  }

  claim if succeeds {
    read_sets(:fertility, sources.fertility, ["annual_rate"]) returns sets
      and are_years_of(result.outlook.fertility.years, sets, calendar)
      and result.outlook.fertility.is_interpolated == interpolated.has(:fertility)
      and every at, set in sets {
        is_fertility_in(result.outlook.fertility.sets[at], set.rows, result.bands)
      }
  }

  claim if succeeds {
    read_sets(:survival, sources.survival, sexes) returns sets
      and are_years_of(result.outlook.survival.years, sets, calendar)
      and result.outlook.survival.is_interpolated == interpolated.has(:survival)
      and every at, set in sets {
        is_survival_in(result.outlook.survival.sets[at], set.rows, result.bands)
      }
  }

  claim if succeeds {
    read_sets(:migration, sources.migration, sexes) returns sets
      and are_years_of(result.outlook.migration.years, sets, calendar)
      and result.outlook.migration.is_interpolated == interpolated.has(:migration)
      and every at, set in sets {
        is_migration_in(result.outlook.migration.sets[at], set.rows, result.bands)
      }
  }

  step = calendar.step
  population_rows = read_rows(:population, sources.population, sexes)
  population = arrange(:population, population_rows, step)
  check_size(:population, none, population)
  ages = population.bands

  // Tables can only be good with the population's own bands.
  prove every layout: List<Band> {
    if bands.is_laid_out(layout, step) and are_good(sources, layout, calendar, interpolated) {
      layout == ages and are_good(sources, ages, calendar, interpolated)
    }
  }

  fertility = read_fertility(sources.fertility, ages, calendar, interpolated.has(:fertility))
  survival = read_survival(sources.survival, ages, calendar, interpolated.has(:survival))
  migration = read_migration(sources.migration, ages, calendar, interpolated.has(:migration))

  // A fault in any table's bands is reported before a figure that's out of range.
  start = Population { female: headcounts(0, population), male: headcounts(1, population) }
  outlook = Outlook {
    calendar,
    band_count: ages.size,
    girl_share,
    fertility: all_rates(fertility),
    fertility_scale,
    survival: all_fractions(survival),
    migration,
  }

  prove has_bounded_total(population_rows)
  proof population_fits(population.rows, start.female, start.male)
  Inputs { bands: ages, start, outlook }
}
