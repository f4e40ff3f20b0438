// The first pass over a table, which checks its shape: its columns, its years, each set's bands and
// newborn row, and the total of a table of people. It leaves each figure as the text of its cell.
import ./bands { Band, Years }
import ./numbers { People, max_people }
import ./rows { read_rows }
import ./sheets { RowSet, Sheet, are_in_order, arrange, has_bands, read_sets, row_for }
import ./tables { Kind, Row, TableError, figure_columns, is_newborn, people_in }
import ./timelines { Calendar, Timeline }

// A set that has been through this pass. Only survival has a row for newborns. `written` has all of
// the set's rows as they came, so that claims can trace each figure back to them.
pub data Shaped { sheet: Sheet, newborn: Row?, written: ProofOnly<List<Row>> }

// `sheet` has just these rows, in the order of their bands in `layout`.
spec fn is_in_band_order(sheet: Sheet, rows: [Row], layout: [Band]) -> Bool {
  has_bands(rows, layout)
    and sheet.bands == layout
    and is_permutation(sheet.rows, rows)
    and every at, band in layout { row_for(rows, band) == sheet.rows[at] }
}

fn arrange_to_match(kind: Kind, year: Int?, rows: [Row], population: [Band], step: Years) -> Sheet {
  require population.size > 0
  proved require bands.is_laid_out(population, step)
  claim succeeds == has_bands(rows, population)
  claim if succeeds { is_in_band_order(result, rows, population) }

  sheet = arrange(kind, rows, step, year)
  if sheet.bands != population {
    // Both tables fit the step, so they can only differ in where they end.
    own = sheet.bands[sheet.bands.size - 1].label()
    wanted = population[population.size - 1].label()
    fail TableError {
      kind,
      year,
      message: "its bands end at {own}, but the population's end at {wanted}",
    }
  }

  sheet
}

fn newborn_row(year: Int?, survival: [Row]) -> Row {
  claim succeeds == (survival.count(row => is_newborn(row)) == 1)
  claim if succeeds { survival.first_where(row => is_newborn(row)) == result }
  claim if succeeds {
    every row in survival {
      if is_newborn(row) { row == result }
    }
  }

  found = survival.filter(row => is_newborn(row))
  if found.get(1) is some(second) {
    fail TableError {
      kind: :survival,
      year,
      line: second.age.line,
      message: "a second newborn row",
    }
  }

  found.first()
    else fail TableError { kind: :survival, year, message: "no row has the age newborn" }
}

pub spec fn is_number(row: Row, column: Int) -> Bool { people_in(row, column) is not none }

// A row's two figures added up without their signs, in millionths of a person.
pub spec fn size_of(row: Row) -> Int {
  claim result >= 0

  (people_in(row, 0) else 0).units.abs() + (people_in(row, 1) else 0).units.abs()
}

pub spec fn has_bounded_total(rows: [Row]) -> Bool {
  every row in rows { is_number(row, 0) and is_number(row, 1) }
    and rows.sum(row => size_of(row)) <= max_people.units
}

// Departures count as much as arrivals, so that no sum of a table's figures can overflow.
fn check_size(kind: Kind, year: Int?, sheet: Sheet) {
  proved require every row in sheet.rows { row.figures.size == 2 }
  claim succeeds == has_bounded_total(sheet.rows)

  var room = max_people
  for done, row in sheet.rows {
    invariant room >= 0
      and room.units == max_people.units - sheet.rows[..done].sum(each => size_of(each))
    invariant every at in 0..done {
      is_number(sheet.rows[at], 0) and is_number(sheet.rows[at], 1)
    }

    room = room_after(kind, year, row.figures[0].people(), room)
    room = room_after(kind, year, row.figures[1].people(), room)
  }
}

fn room_after(kind: Kind, year: Int?, people: People, room: People) -> People {
  if people > room or people < -room {
    fail TableError { kind, year, message: "its figures come to more than a trillion people" }
  }

  room - people.abs()
}

pub spec fn banded(survival: [Row]) -> [Row] { survival.filter(row => not is_newborn(row)) }

pub spec fn is_well_shaped_set(kind: Kind, rows: [Row], layout: [Band]) -> Bool {
  opaque
  match kind {
    :fertility => has_bands(rows, layout)
    :survival => has_bands(banded(rows), layout) and rows.count(row => is_newborn(row)) == 1
    :population | :migration => has_bands(rows, layout) and has_bounded_total(rows)
  }
}

// The rows that were written have the right shape, and each of them is in its place in `set`.
pub spec fn is_shaped(kind: Kind, set: Shaped) -> Bool {
  opaque
  (sheet, rows) = (set.sheet, set.written)
  is_well_shaped_set(kind, rows, sheet.bands) and match kind {
    :fertility => is_in_band_order(sheet, rows, sheet.bands)
    :survival => is_in_band_order(sheet, banded(rows), sheet.bands)
      and set.newborn is some(newborn)
      and rows.first_where(row => is_newborn(row)) == newborn
      and every row in rows {
        if is_newborn(row) { row == newborn }
      }
    :population | :migration =>
      is_in_band_order(sheet, rows, sheet.bands) and has_bounded_total(sheet.rows)
  }
}

fn check_set(kind: Kind, set: RowSet, layout: [Band], step: Years) -> Shaped {
  require layout.size > 0
  proved require bands.is_laid_out(layout, step)
  proved require every row in set.rows { row.figures.size == figure_columns(kind).size }
  claim succeeds == is_well_shaped_set(kind, set.rows, layout)
  claim if succeeds {
    is_shaped(kind, result) and result.written == set.rows and result.sheet.bands == layout
  }

  if kind is :survival {
    banded_rows = set.rows.filter(row => not is_newborn(row))
    sheet = arrange_to_match(kind, set.year, banded_rows, layout, step)
    return Shaped { sheet, newborn: newborn_row(set.year, set.rows), written: proof_only(set.rows) }
  }

  sheet = arrange_to_match(kind, set.year, set.rows, layout, step)
  if kind is :population | :migration { check_size(kind, set.year, sheet) }
  Shaped { sheet, newborn: none, written: proof_only(set.rows) }
}

// Some set applies from the start, and no change falls inside a step unless it's interpolated.
spec fn are_well_timed(sets: [RowSet], calendar: Calendar, is_interpolated: Bool) -> Bool {
  opaque
  start = calendar.start_year
  any set in sets { (set.year else start) <= start } and every set in sets {
    is_interpolated or ((set.year else start) - start) % calendar.step == 0
  }
}

// Each set has its own year, and a table with no years applies from the start.
pub spec fn are_years_of(years: [Int], sets: [RowSet], calendar: Calendar) -> Bool {
  opaque
  years.size == sets.size
    and every at, set in sets { years[at] == (set.year else calendar.start_year) }
}

fn check_years(kind: Kind, sets: [RowSet], calendar: Calendar, is_interpolated: Bool) -> List<Int> {
  proved require are_in_order(sets)
  claim succeeds == are_well_timed(sets, calendar, is_interpolated)
  claim if succeeds { are_years_of(result, sets, calendar) }

  start = calendar.start_year
  years = sets.map(set => set.year else start)
  if years[0] > start {
    message = "the earliest year has to be the start year, {start}, or before it"
    fail TableError { kind, year: years[0], message }
  }

  if is_interpolated { return years }
  if years.first_where(year => (i128(year) - start) % calendar.step != 0) is some(year) {
    message =
      "that isn't a whole number of {calendar.step}-year steps from the start year, {start}, "
        + "so it needs --interpolate {kind.name}"
    fail TableError { kind, year, message }
  }

  years
}

// The table can be read, and each of its sets has the right shape, even if no period uses it.
pub spec fn is_well_shaped(
  kind: Kind,
  text: Str,
  layout: [Band],
  calendar: Calendar,
  is_interpolated: Bool,
) -> Bool {
  opaque
  read_sets(kind, text, figure_columns(kind)) returns sets
    and every set in sets { is_well_shaped_set(kind, set.rows, layout) }
    and are_well_timed(sets, calendar, is_interpolated)
}

// Checks a table whose figures can change over the years, against the population's bands.
pub fn check_varying(
  kind: Kind,
  text: Str,
  layout: [Band],
  calendar: Calendar,
  is_interpolated: Bool,
) -> Timeline<Shaped> {
  require layout.size > 0
  proved require bands.is_laid_out(layout, calendar.step)
  claim succeeds == is_well_shaped(kind, text, layout, calendar, is_interpolated)
  claim if succeeds {
    every set in result.sets { is_shaped(kind, set) and set.sheet.bands == layout }
  }

  claim if succeeds {
    read_sets(kind, text, figure_columns(kind)) returns given
      and are_years_of(result.years, given, calendar)
      and result.sets.size == given.size
      and result.is_interpolated == is_interpolated
      and every at, set in given { result.sets[at].written == set.rows }
  }

  written = read_sets(kind, text, figure_columns(kind))
  sets = written.map(set => check_set(kind, set, layout, calendar.step))
  Timeline { years: check_years(kind, written, calendar, is_interpolated), sets, is_interpolated }
}

// Checks the population table, whose bands the other three have to share.
pub fn check_population(text: Str, step: Years) -> Shaped {
  claim if succeeds { is_shaped(:population, result) }
  claim if succeeds {
    bands.is_laid_out(result.sheet.bands, step) and bands.covers_each_age_once(result.sheet.bands)
  }

  claim if succeeds {
    read_rows(:population, text, figure_columns(:population)) returns rows
      and result.written == rows
  }

  claim every layout: List<Band> {
    if bands.is_laid_out(layout, step)
        and read_rows(:population, text, figure_columns(:population)) returns rows
        and is_well_shaped_set(:population, rows, layout) {
      succeeds and result.sheet.bands == layout
    }
  }

  written = read_rows(:population, text, figure_columns(:population))
  sheet = arrange(:population, written, step)
  check_size(:population, none, sheet)
  Shaped { sheet, newborn: none, written: proof_only(written) }
}
