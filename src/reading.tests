// Helpers for the tests that read one table.
import ./numbers { Headcount }
import ./rows { read_rows }
import ./sheets { arrange, read_sets }
import ./tables { Kind }

// The women of a population table with five-year bands, youngest first.
pub fn counts(text: Str) -> List<Headcount> {
  sheet = arrange(:population, read_rows(:population, text, ["female"]), 5)
  sheet.rows.map(row => row.figures[0].headcount())
}

// The line and message of that table's fault.
pub fn problem(text: Str) -> Text {
  _ = counts(text) catch e { return "{e.line else 0}: {e.message}" }
  "none"
}

// Each set's year, and the lines of its rows.
pub fn sets_in(kind: Kind, text: Str) -> List<(Int?, List<Int>)> {
  read_sets(kind, text, []).map(set => (set.year, set.rows.map(row => row.age.line)))
}

pub table LineEnd | text: Str {
  lf              | "\n"
  cr_lf           | "\r\n"
  cr              | "\r"
}
