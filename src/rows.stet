// Makes a Row of each record under a table's header, and makes sure that no quote has hidden one.
import ./bands
import ./columns { has_good_year_heading, has_one_column, is_dated, is_headed }
import ./records { Record }
import ./tables { Cell, Kind, Row, TableError, parse_year, says_newborn }

// The header has each of the columns once, and each row has a cell for each heading.
spec fn has_columns(written: [Record], wanted: [Str]) -> Bool {
  written.size > 0
    and has_one_column(written[0], "age")
    and every column in wanted { has_one_column(written[0], column) }
    and every at in 1..written.size { written[at].cells.size == written[0].cells.size }
}

spec fn has_year(header: Record, record: Record) -> Bool {
  every at, text in record.cells {
    if is_headed(header, at, "from_year") { parse_year(text) is not none }
  }
}

// If the table has a column of years, each row has a year in it.
spec fn has_good_years(kind: Kind, written: [Record]) -> Bool {
  if written.size > 0 and is_dated(kind, written[0]) {
    every at in 1..written.size { has_year(written[0], written[at]) }
  } else {
    true
  }
}

// `year` is what this record has under from_year, or none if the table has no years.
spec fn is_year_of(year: Int?, kind: Kind, header: Record, record: Record) -> Bool {
  if not is_dated(kind, header) { return year is none }
  year is not none and every at, text in record.cells {
    if is_headed(header, at, "from_year") { parse_year(text) == year }
  }
}

// `cell` is what this record has under the heading `column`, wherever that is in the header.
spec fn is_under(cell: Cell, column: Str, header: Record, record: Record) -> Bool {
  cell.line == record.first_line and cell.column == column and every at, text in record.cells {
    if is_headed(header, at, column) { cell.text == text }
  }
}

spec fn is_read_from(row: Row, wanted: [Str], header: Record, record: Record) -> Bool {
  is_under(row.age, "age", header, record)
    and row.figures.size == wanted.size
    and every at, column in wanted { is_under(row.figures[at], column, header, record) }
}

// Whether a line that's cut at every comma has `width` pieces, with an age as the one at `age_at`.
fn looks_like_row(line: Str, width: Int, age_at: Int) -> Bool {
  require 0 <= age_at < width

  pieces = line.split(',').list()
  if pieces.size != width { return false }
  age = pieces[age_at].trim()
  bands.parse(age) is not none or says_newborn(age)
}

spec fn swallows_no_row(written: [Record], width: Int, age_at: Int) -> Bool {
  0 <= age_at < width and every record in written {
    every line in record.quoted_lines { not looks_like_row(line, width, age_at) }
  }
}

// Two stray quotes are good CSV, but make one cell of all the rows between them.
fn check_quotes(kind: Kind, written: [Record], width: Int, age_at: Int) {
  require 0 <= age_at < width
  claim succeeds == swallows_no_row(written, width, age_at)

  for record in written {
    if record.quoted_lines.find_where(line => looks_like_row(line, width, age_at)) is some(at) {
      message = "this line looks like a row, but a quote has swallowed it"
      fail TableError { kind, line: record.first_line + 1 + at, message }
    }
  }
}

// Returns each row's year, its age and its cells in `wanted`. Other columns are ignored.
pub fn read_rows(kind: Kind, text: Str, wanted: [Str]) -> List<Row> {
  claim if records.split(kind, text) returns given {
    succeeds
      == (has_columns(given, wanted)
        and has_good_year_heading(kind, given[0])
        and has_good_years(kind, given)
        and every at in 0..given[0].cells.size {
          if is_headed(given[0], at, "age") { swallows_no_row(given, given[0].cells.size, at) }
        })
  } else {
    fails
  }

  // No row is lost or repeated, and each figure comes from its own row and column.
  claim if succeeds {
    records.split(kind, text) returns given
      and result.size == given.size - 1
      and every at, row in result { is_read_from(row, wanted, given[0], given[at + 1]) }
      and every at, row in result { is_year_of(row.year, kind, given[0], given[at + 1]) }
  }

  written = records.split(kind, text)
  header = written.first()
    else fail TableError { kind, message: "the header has no column called age" }
  age_at = columns.find(kind, header, "age")

  // Quotes are checked as soon as the age column is known. A stray one in the header swallows the
  // headings after it too, and to report those as missing would hide the cause.
  check_quotes(kind, written, header.cells.size, age_at)

  places = wanted.map(column => columns.find(kind, header, column))
  year_at = columns.find_years(kind, header)

  var rows = List<Row>()
  for done, record in written[1..] {
    invariant rows.size == done
    invariant every at, row in rows { is_read_from(row, wanted, header, written[at + 1]) }
    invariant every at in 1..=done { written[at].cells.size == header.cells.size }
    invariant every at, row in rows { is_year_of(row.year, kind, header, written[at + 1]) }
    invariant if year_at is not none {
      every at in 1..=done { has_year(header, written[at]) }
    }

    if record.cells.size != header.cells.size {
      message = "a row has a different number of cells than the header"
      fail TableError { kind, line: record.first_line, message }
    }

    year: Int? = if year_at is some(at) {
      Cell { kind, line: record.first_line, column: "from_year", text: record.cells[at] }.year()
    } else {
      none
    }

    age = Cell { kind, line: record.first_line, column: "age", text: record.cells[age_at] }
    figures = List.filled_by(wanted.size, at => Cell {
      kind,
      line: record.first_line,
      column: wanted[at],
      text: record.cells[places[at]],
    })

    rows.push(Row { year, age, figures })
  }

  rows
}
