// Finds a table's columns by their headings, which may be in any case and any order.
import ./records { Record }
import ./tables { Kind, TableError }

pub spec fn is_headed(header: Record, at: Int, column: Str) -> Bool {
  0 <= at < header.cells.size and header.cells[at].lower_ascii() == column
}

pub spec fn has_one_column(header: Record, column: Str) -> Bool {
  any at in 0..header.cells.size { is_only_column(header, at, column) }
}

pub spec fn is_only_column(header: Record, at: Int, column: Str) -> Bool {
  is_headed(header, at, column)
    and every other in 0..header.cells.size { other == at or not is_headed(header, other, column) }
}

pub fn find(kind: Kind, header: Record, column: Str) -> Size {
  claim succeeds == has_one_column(header, column)
  claim if succeeds { is_only_column(header, result, column) }

  headings = header.cells.map(cell => cell.lower_ascii())
  at = headings.find_where(heading => heading == column)
    else fail TableError { kind, message: "the header has no column called {column}" }

  if headings[at + 1..].any(heading => heading == column) {
    fail TableError { kind, line: header.first_line, message: "two columns are called {column}" }
  }

  at
}

// The rest of this file has the rules for from_year's heading, which the population table ignores.

pub spec fn is_dated(kind: Kind, header: Record) -> Bool {
  kind is not :population and any at in 0..header.cells.size { is_headed(header, at, "from_year") }
}

// Whether a heading spells "fromyear", in any case, once all but a to z and the digits is left out.
fn spells_from_year(heading: Str) -> Bool {
  heading.lower_ascii().bytes.filter(byte => byte is 'a'..='z' | '0'..='9') == "fromyear".bytes
}

// There's one column of years at most, and no column that's meant to hold them is ignored.
pub spec fn has_good_year_heading(kind: Kind, header: Record) -> Bool {
  if kind is :population { return true }
  (not is_dated(kind, header) or has_one_column(header, "from_year"))
    and every at, heading in header.cells {
      if spells_from_year(heading) { is_headed(header, at, "from_year") }
    }
}

// Returns none if the table has no years.
pub fn find_years(kind: Kind, header: Record) -> Size? {
  claim succeeds == has_good_year_heading(kind, header)
  claim if succeeds { (result is not none) == is_dated(kind, header) }
  claim if succeeds and result is some(at) { is_only_column(header, at, "from_year") }

  if kind is :population { return none }
  has_years = header.cells.any(heading => heading.lower_ascii() == "from_year")
  year_at: Size? = if has_years { find(kind, header, "from_year") } else { none }
  for heading in header.cells {
    if spells_from_year(heading) and heading.lower_ascii() != "from_year" {
      message = "the heading \"{heading}\" should be from_year, with nothing else in it"
      fail TableError { kind, line: header.first_line, message }
    }
  }

  year_at
}
