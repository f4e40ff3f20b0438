// Lays out a projection's results.
import csv
import unicode
import ./balance { Balanced, Decimals }
import ./bands { Band }
import ./numbers { People }
import ./projection { Population }
import ./timelines { Calendar }

pub data Style { decimals: Decimals, is_csv: Bool = false }

pub fn Style.number(self, people: People) -> Text {
  all_places = balance.rounded(people, @decimals).text()
  unwanted = if @decimals == 0 { People.places + 1 } else { People.places - @decimals }
  digits = all_places.first_bytes(all_places.size - unwanted)
  if @is_csv { digits } else { digits.with_commas() }
}

fn Style.render(self, rows: [List<Text>]) -> Text {
  if not @is_csv {
    return unicode.format_table(rows, List.filled(rows[0].size, unicode.Align.right))
  }

  var writer = csv.Writer.for_programs(',', line_ending: :lf)
  for row in rows { writer.write_row(row) }
  writer.take_text()
}

pub fn totals_table(periods: [Balanced], calendar: Calendar, style: Style) -> Text {
  var rows: List<List<Text>> = [
    ["period", "from", "to", "start", "births", "deaths", "migration", "end", "imbalance"],
  ]

  for done, period in periods {
    totals = period.totals
    rows.push([
      "{done + 1}",
      "{calendar.year(done)}",
      "{calendar.year(done + 1)}",
      style.number(totals.start),
      style.number(totals.births),
      style.number(totals.deaths),
      style.number(totals.migration),
      style.number(totals.end),
      style.number(period.imbalance),
    ])
  }

  style.render(rows)
}

// `populations` has the starting population, and then the one at the end of each period.
pub fn ages_table(
  populations: [Population],
  layout: [Band],
  calendar: Calendar,
  style: Style,
) -> Text {
  var rows: List<List<Text>> = [["year", "age", "female", "male", "total"]]
  for period, population in populations {
    if period > 0 and not style.is_csv { rows.push([]) }
    for at, band in layout {
      female = population.female[at]
      male = population.male[at]
      rows.push([
        "{calendar.year(period)}",
        band.label(),
        style.number(female),
        style.number(male),
        style.number(female + male),
      ])
    }
  }

  style.render(rows)
}
