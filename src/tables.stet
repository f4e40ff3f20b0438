// What the planner's CSV tables are made of, and what a cell of each kind may hold. A table has a
// header, and then a row for each age band, or a set of such rows for each of its years.
import ./bands { Band }
import ./numbers { Fraction, Headcount, People, Rate, Ratio }

pub type Kind = population | fertility | survival | migration

const sexes: [Str] = ["female", "male"]
const rate_column: [Str] = ["annual_rate"]

pub fn figure_columns(kind: Kind) -> [Str] {
  // Other claims find a figure by its place in this list.
  claim if kind is :fertility {
    result.size == 1 and result[0] == "annual_rate"
  } else {
    result.size == 2 and result[0] == "female" and result[1] == "male"
  }

  if kind is :fertility { rate_column } else { sexes }
}

// `year` names the set that's at fault. A bad cell only has its line.
pub data TableError { kind: Kind, year: Int? = none, line: Int? = none, message: Text }

pub data Cell { kind: Kind, line: Int, column: Text, text: Text }

// The figures are in the order that their columns were asked for.
pub data Row { year: Int?, age: Cell, figures: List<Cell> }

fn Cell.is_not(self, wanted: Str) -> TableError {
  TableError { kind: @kind, line: @line, message: "{@column} is \"{@text}\", which isn't {wanted}" }
}

// What's written in one of a row's figures, as a number of people or as a ratio.
pub spec fn people_in(row: Row?, column: Int) -> People? {
  numbers.parse<People>((try (try row).figures.get(column)).text)
}

pub spec fn ratio_in(row: Row?, column: Int) -> Ratio? {
  numbers.parse<Ratio>((try (try row).figures.get(column)).text)
}

pub fn Cell.people(self) -> People {
  claim if numbers.parse<People>(@text) is some(written) {
    succeeds and result == written
  } else {
    fails
  }

  numbers.parse<People>(@text) else fail @is_not("a number of people, such as 1200 or 35.5")
}

pub fn Cell.headcount(self) -> Headcount {
  claim if numbers.parse<People>(@text) is some(written) and written >= 0 {
    succeeds and result == written
  } else {
    fails
  }

  Headcount.of(@people()) else fail @is_not("0 or more")
}

fn Cell.ratio(self) -> Ratio {
  numbers.parse<Ratio>(@text) else fail @is_not("a decimal number, such as 0.95")
}

pub fn Cell.rate(self) -> Rate {
  claim if numbers.parse<Ratio>(@text) is some(written) and 0 <= written <= 1 {
    succeeds and result == written
  } else {
    fails
  }

  if numbers.is_too_large<Ratio>(@text) or @ratio() > 1 {
    fail @is_not("from 0 to 1: rates are births per woman per year, not per 1,000")
  }

  Rate.of(@ratio()) else fail @is_not("0 or more")
}

pub fn Cell.fraction(self) -> Fraction {
  claim if numbers.parse<Ratio>(@text) is some(written) and 0 <= written <= 1 {
    succeeds and result == written
  } else {
    fails
  }

  Fraction.of(@ratio()) else fail @is_not("from 0 to 1")
}

pub fn Cell.band(self) -> Band {
  bands.parse(@text) else fail @is_not("an age band, such as 5-9, 5 to 9, 7 or 85+")
}

pub fn says_newborn(age: Str) -> Bool { age.lower_ascii() == "newborn" }

pub fn is_newborn(row: Row) -> Bool { says_newborn(row.age.text) }

pub fn parse_year(text: Str) -> Int? {
  if text.starts_with("+") { none } else { text.to_int() }
}

pub fn Cell.year(self) -> Int {
  parse_year(@text) else fail @is_not("a year, such as 2025 or -10")
}
