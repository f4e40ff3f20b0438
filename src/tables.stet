// Reads one of the planner's CSV tables: a header, and then a row for each age band in any order.
// A table with a from_year column has a set of those rows for each of its years.
import ./bands { Band }
import ./columns { has_good_year_heading, has_one_column, is_dated, is_headed }
import ./numbers { Fraction, Headcount, People, Rate, Ratio }
import ./records { Record }

pub type Kind = population | fertility | survival | migration

// `year` names the set that's at fault. A bad cell only has its line.
pub data TableError { kind: Kind, year: Int? = none, line: Int? = none, message: Text }

pub data Cell { kind: Kind, line: Int, column: Text, text: Text }

// The figures are in the order that their columns were asked for.
pub data Row { year: Int?, age: Cell, figures: List<Cell> }

fn Cell.is_not(self, wanted: Str) -> TableError {
  TableError { kind: @kind, line: @line, message: "{@column} is \"{@text}\", which isn't {wanted}" }
}

// What's written in one of a row's figures, as a number of people or as a ratio.
pub spec fn people_in(row: Row?, column: Int) -> People? {
  numbers.parse<People>((try (try row).figures.get(column)).text)
}

pub spec fn ratio_in(row: Row?, column: Int) -> Ratio? {
  numbers.parse<Ratio>((try (try row).figures.get(column)).text)
}

pub fn Cell.people(self) -> People {
  claim if numbers.parse<People>(@text) is some(written) {
    succeeds and result == written
  } else {
    fails
  }

  numbers.parse<People>(@text) else fail @is_not("a number of people, such as 1200 or 35.5")
}

pub fn Cell.headcount(self) -> Headcount {
  claim if numbers.parse<People>(@text) is some(written) and written >= 0 {
    succeeds and result == written
  } else {
    fails
  }

  Headcount.of(@people()) else fail @is_not("0 or more")
}

fn Cell.ratio(self) -> Ratio {
  numbers.parse<Ratio>(@text) else fail @is_not("a decimal number, such as 0.95")
}

pub fn Cell.rate(self) -> Rate {
  claim if numbers.parse<Ratio>(@text) is some(written) and 0 <= written <= 1 {
    succeeds and result == written
  } else {
    fails
  }

  if numbers.is_too_large<Ratio>(@text) or @ratio() > 1 {
    fail @is_not("from 0 to 1: rates are births per woman per year, not per 1,000")
  }

  Rate.of(@ratio()) else fail @is_not("0 or more")
}

pub fn Cell.fraction(self) -> Fraction {
  claim if numbers.parse<Ratio>(@text) is some(written) and 0 <= written <= 1 {
    succeeds and result == written
  } else {
    fails
  }

  Fraction.of(@ratio()) else fail @is_not("from 0 to 1")
}

pub fn Cell.band(self) -> Band {
  bands.parse(@text) else fail @is_not("an age band, such as 5-9, 5 to 9, 7 or 85+")
}

pub fn says_newborn(age: Str) -> Bool { age.lower_ascii() == "newborn" }

fn parse_year(text: Str) -> Int? {
  if text.starts_with("+") { none } else { text.to_int() }
}

fn Cell.year(self) -> Int {
  parse_year(@text) else fail @is_not("a year, such as 2025 or -10")
}

// The header has each of the columns once, and each row has a cell for each heading.
spec fn has_columns(written: [Record], wanted: [Str]) -> Bool {
  written.size > 0
    and has_one_column(written[0], "age")
    and every column in wanted { has_one_column(written[0], column) }
    and every at in 1..written.size { written[at].cells.size == written[0].cells.size }
}

spec fn has_year(header: Record, record: Record) -> Bool {
  every at, text in record.cells {
    if is_headed(header, at, "from_year") { parse_year(text) is not none }
  }
}

// If the table has a column of years, each row has a year in it.
spec fn has_good_years(kind: Kind, written: [Record]) -> Bool {
  if written.size > 0 and is_dated(kind, written[0]) {
    every at in 1..written.size { has_year(written[0], written[at]) }
  } else {
    true
  }
}

// `year` is what this record has under from_year, or none if the table has no years.
spec fn is_year_of(year: Int?, kind: Kind, header: Record, record: Record) -> Bool {
  if not is_dated(kind, header) { return year is none }
  year is not none and every at, text in record.cells {
    if is_headed(header, at, "from_year") { parse_year(text) == year }
  }
}

// `cell` is what this record has under the heading `column`, wherever that is in the header.
spec fn is_under(cell: Cell, column: Str, header: Record, record: Record) -> Bool {
  cell.line == record.first_line and cell.column == column and every at, text in record.cells {
    if is_headed(header, at, column) { cell.text == text }
  }
}

spec fn is_read_from(row: Row, wanted: [Str], header: Record, record: Record) -> Bool {
  is_under(row.age, "age", header, record)
    and row.figures.size == wanted.size
    and every at, column in wanted { is_under(row.figures[at], column, header, record) }
}

// Whether a line that's cut at every comma has a piece for each heading, and an age under "age".
fn looks_like_row(text: Str, header: Record) -> Bool {
  pieces = text.split(',').list()
  if pieces.size != header.cells.size { return false }
  age_at = header.cells.find_where(heading => heading.lower_ascii() == "age") else return false
  age = pieces[age_at].trim()
  bands.parse(age) is not none or says_newborn(age)
}

spec fn swallows_no_row(written: [Record]) -> Bool {
  every record in written {
    every text in record.quoted_lines { not looks_like_row(text, written[0]) }
  }
}

// Two stray quotes are good CSV, but make one cell of all the rows between them.
fn check_quotes(kind: Kind, written: [Record]) {
  claim succeeds == swallows_no_row(written)

  for record in written {
    if record.quoted_lines.find_where(text => looks_like_row(text, written[0])) is some(at) {
      message = "this line looks like a row, but a quote has swallowed it"
      fail TableError { kind, line: record.first_line + 1 + at, message }
    }
  }
}

// Returns each row's year, its age and its cells in `wanted`. Other columns are ignored.
pub fn read_rows(kind: Kind, text: Str, wanted: [Str]) -> List<Row> {
  claim if records.split(kind, text) returns given {
    succeeds
      == (has_columns(given, wanted)
        and swallows_no_row(given)
        and has_good_year_heading(kind, given[0])
        and has_good_years(kind, given))
  } else {
    fails
  }

  // No row is lost or repeated, and each figure comes from its own row and column.
  claim if succeeds {
    records.split(kind, text) returns given
      and result.size == given.size - 1
      and every at, row in result { is_read_from(row, wanted, given[0], given[at + 1]) }
      and every at, row in result { is_year_of(row.year, kind, given[0], given[at + 1]) }
  }

  written = records.split(kind, text)
  header = written.first()
    else fail TableError { kind, message: "the header has no column called age" }
  age_at = columns.find(kind, header, "age")
  check_quotes(kind, written)
  places = wanted.map(column => columns.find(kind, header, column))
  year_at = columns.find_years(kind, header)

  var rows = List<Row>()
  for done, record in written[1..] {
    invariant rows.size == done
    invariant every at, row in rows { is_read_from(row, wanted, header, written[at + 1]) }
    invariant every at in 1..=done { written[at].cells.size == header.cells.size }
    invariant every at, row in rows { is_year_of(row.year, kind, header, written[at + 1]) }
    invariant if year_at is not none {
      every at in 1..=done { has_year(header, written[at]) }
    }

    if record.cells.size != header.cells.size {
      message = "a row has a different number of cells than the header"
      fail TableError { kind, line: record.first_line, message }
    }

    year: Int? = if year_at is some(at) {
      Cell { kind, line: record.first_line, column: "from_year", text: record.cells[at] }.year()
    } else {
      none
    }

    age = Cell { kind, line: record.first_line, column: "age", text: record.cells[age_at] }
    figures = List.filled_by(wanted.size, at => Cell {
      kind,
      line: record.first_line,
      column: wanted[at],
      text: record.cells[places[at]],
    })

    rows.push(Row { year, age, figures })
  }

  rows
}
