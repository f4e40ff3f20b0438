// Arranges a table's rows: into a set for each year, and within a set in the order of their bands.
import ./bands { Band, Years }
import ./rows { read_rows }
import ./tables { Kind, Row, TableError }

// The rows that have one year. A table with no years is a single set.
pub data RowSet { year: Int?, rows: List<Row> }

// There's a row for each band, youngest first.
pub data Sheet { bands: List<Band>, rows: List<Row> } where bands.size == rows.size

pub spec fn are_in_order(sets: [RowSet]) -> Bool {
  sets.size > 0 and every at in 1..sets.size {
    sets[at - 1].year is some(earlier) and sets[at].year is some(later) and earlier < later
  }
}

// Each row is in the set for its year, and in no other. No set is made up.
spec fn are_sets_of(sets: [RowSet], rows: [Row]) -> Bool {
  every set in sets { set.rows == rows.filter(row => row.year == set.year) }
    and every row in rows {
      any set in sets { set.year == row.year }
    }
    and every set in sets { set.rows.size > 0 or rows.size == 0 }
}

fn split_sets(take rows: List<Row>) -> List<RowSet> {
  proved require every row in rows { row.year is none }
    or every row in rows { row.year is not none }
  claim are_in_order(result) and are_sets_of(result, old rows)

  if rows.all(row => row.year is none) { return [RowSet { year: none, rows }] }

  var by_year = rows.group_by(row => row.year else panic("every row has a year if one does"))
  spec grouped = by_year
  years = by_year.keys().sorted()
  var sets = List<RowSet>()
  for done, year in years {
    invariant sets.size == done
    invariant every at, set in sets { set.year == years[at] and set.rows == grouped[years[at]] }
    invariant every at in done..years.size { by_year.get(years[at]) == grouped[years[at]] }

    // This moves the rows, where a plain lookup would copy them.
    sets.push(RowSet { year, rows: by_year[year].take() })
  }

  sets
}

// Returns the table's sets, earliest first.
pub fn read_sets(kind: Kind, text: Str, columns: [Str]) -> List<RowSet> {
  claim if read_rows(kind, text, columns) returns rows {
    succeeds and are_in_order(result) and are_sets_of(result, rows)
  } else {
    fails
  }

  claim if succeeds {
    every set in result {
      every row in set.rows { row.figures.size == columns.size }
    }
  }

  split_sets(read_rows(kind, text, columns))
}

spec fn is_for(row: Row, band: Band) -> Bool { bands.parse(row.age.text) == band }

spec fn band_of(row: Row) -> Band { bands.parse(row.age.text) else Band { first: 0, last: none } }

// There's one row for each of these bands, in any order, and no other row.
pub spec fn has_bands(rows: [Row], layout: [Band]) -> Bool {
  opaque
  every row in rows { bands.parse(row.age.text) is not none }
    and is_permutation(rows.map(row => band_of(row)), layout)
}

// The row that has this band in its age column.
pub spec fn row_for(rows: [Row], band: Band) -> Row? {
  opaque
  rows.first_where(row => is_for(row, band))
}

// Puts the rows of the set for `year` in order of age, and checks their bands.
pub fn arrange(kind: Kind, rows: [Row], step: Years, year: Int? = none) -> Sheet {
  claim if succeeds {
    bands.is_laid_out(result.bands, step) and bands.covers_each_age_once(result.bands)
  }

  // No row is lost or repeated, and each stays with its own band.
  claim if succeeds {
    has_bands(rows, result.bands) and is_permutation(result.rows, rows)
  }

  claim if succeeds {
    every at, band in result.bands { row_for(rows, band) == result.rows[at] }
  }

  // The right bands are accepted in any order.
  claim every wanted: List<Band> {
    if bands.is_laid_out(wanted, step) and has_bands(rows, wanted) {
      succeeds and result.bands == wanted
    }
  }

  var labeled = rows.map(row => (row.age.band(), row))
  spec unsorted = labeled
  prove unsorted.map(((band, _)) => band) == rows.map(row => band_of(row))
  prove unsorted.map(((_, row)) => row) == rows
  labeled.sort_by(((band, _)) => band.first)
  prove every pair in labeled { is_for(pair.1, pair.0) }
  layout = labeled.map(((band, _)) => band)
  prove every wanted: List<Band> {
    if bands.is_laid_out(wanted, step) and has_bands(rows, wanted) { layout == wanted }
  } by {
    bands.has_one_order(layout, wanted, step)
  }

  bands.check_layout(layout, step) catch e { fail TableError { kind, year, message: e.message() } }
  proof bands.are_in_order(layout)
  proof permutation_has_same_items(labeled, unsorted)
  prove every at, band in layout {
    every row in rows {
      if is_for(row, band) { row == labeled[at].1 }
    }
  }

  // The rows are moved out, since a `map` would copy every cell again.
  spec in_order = labeled.map(((_, row)) => row)
  var sorted = List<Row>()
  sorted.reserve_exact(labeled.size)
  for done, (_, row) in take labeled {
    invariant sorted == in_order[..done]

    sorted.push(row)
  }

  Sheet { bands: layout, rows: sorted }
}
