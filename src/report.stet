// Lays out a projection's results.
import csv
import unicode
import ./balance { Balanced, Decimals }
import ./bands { Band }
import ./numbers { People }
import ./outlooks { Assumptions }
import ./projection { Population }
import ./timelines { Calendar }

pub data Style { decimals: Decimals, is_csv: Bool = false }

pub fn Style.number(self, people: People) -> Text {
  all_places = balance.rounded(people, @decimals).text()
  unwanted = if @decimals == 0 { People.places + 1 } else { People.places - @decimals }
  digits = all_places.first_bytes(all_places.size - unwanted)
  if @is_csv { digits } else { digits.with_commas() }
}

// Every digit of a number, with no exponent or trailing zeros.
pub fn plain<D: Decimal>(number: D) -> Text { number.text().without_trailing_zeros() }

fn Style.render(self, rows: [List<Text>]) -> Text {
  if @is_csv { return as_csv(rows) }
  unicode.format_table(rows, List.filled(rows[0].size, unicode.Align.right))
}

fn as_csv(rows: [List<Text>]) -> Text {
  var writer = csv.Writer.for_programs(',', line_ending: :lf)
  for row in rows { writer.write_row(row) }
  writer.take_text()
}

pub fn totals_table(periods: [Balanced], calendar: Calendar, style: Style) -> Text {
  var rows: List<List<Text>> = [
    ["period", "from", "to", "start", "births", "deaths", "migration", "end", "imbalance"],
  ]

  for done, period in periods {
    totals = period.totals
    rows.push([
      "{done + 1}",
      "{calendar.year(done)}",
      "{calendar.year(done + 1)}",
      style.number(totals.start),
      style.number(totals.births),
      style.number(totals.deaths),
      style.number(totals.migration),
      style.number(totals.end),
      style.number(period.imbalance),
    ])
  }

  style.render(rows)
}

// `populations` has the starting population, and then the one at the end of each period.
pub fn ages_table(
  populations: [Population],
  layout: [Band],
  calendar: Calendar,
  style: Style,
) -> Text {
  var rows: List<List<Text>> = [["year", "age", "female", "male", "total"]]
  for period, population in populations {
    if period > 0 and not style.is_csv { rows.push([]) }
    for at, band in layout {
      female = population.female[at]
      male = population.male[at]
      rows.push([
        "{calendar.year(period)}",
        band.label(),
        style.number(female),
        style.number(male),
        style.number(female + male),
      ])
    }
  }

  style.render(rows)
}

// `used` has each period's figures, which are always written in full, as CSV.
pub fn assumptions_table(used: [Assumptions], layout: [Band], calendar: Calendar) -> Text {
  var rows: List<List<Text>> = [
    [
      "period", "from", "to", "age", "annual_rate", "female_survival", "male_survival",
      "female_migration", "male_migration",
    ],
  ]

  for done, figures in used {
    (period, from, to) = ("{done + 1}", "{calendar.year(done)}", "{calendar.year(done + 1)}")
    girls = plain(figures.female.newborn_survival)
    boys = plain(figures.male.newborn_survival)
    rows.push([period, from, to, "newborn", "", girls, boys, "", ""])
    for at, band in layout {
      rows.push([
        period,
        from,
        to,
        band.label(),
        plain(figures.birth_rates[at]),
        plain(figures.female.survival[at]),
        plain(figures.male.survival[at]),
        plain(figures.female.migration[at]),
        plain(figures.male.migration[at]),
      ])
    }
  }

  as_csv(rows)
}
