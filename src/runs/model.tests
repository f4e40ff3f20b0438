// Compares whole runs on generated counties with a plain model of the printing. Its figures come
// from `project`, which is proved, and from the model of changing figures in changes.tests.
import decimal
import server/scenarios { CommandResult }
import ./command { cohort, failure, scaled_too_high, with_tables }
import ../balance { Decimals }
import ../changes { Dates, Future, Hundredths, start_year }
import ../county { County }
import ../numbers { People }
import ../outlooks { Assumptions }
import ../projection { Period, Population, Stopped }
import ../steady

fn in_places(people: People, places: Decimals) -> Int {
  people.units.mul_div(1, 10.pow(6 - places), :half_even) else panic("it only gets smaller")
}

fn in_full(units: Int, places: Int) -> Text {
  var text = decimal.text(units, places)
  while text.ends_with("0") { _ = text.pop() }
  text.trim_suffix(".")
}

fn model_row(labels: Str, figures: [Int], places: Decimals) -> Text {
  "{labels},{figures.map(figure => decimal.text(figure, places)).join(",")}\n"
}

// `edges` has the first band of each group, and then the number of bands.
fn model_ages(place: County, periods: [Period], edges: [Int], places: Decimals) -> Text {
  var text = "year,age,female,male,total\n"
  populations: List<Population> = [place.start()] + periods.map(period => period.population)
  for done, population in populations {
    for group in 1..edges.size {
      (from, to) = (edges[group - 1], edges[group])
      (female, male) = (population.female[from..to].sum(), population.male[from..to].sum())
      figures = [female, male, female + male].map(people => in_places(people, places))
      text.add(
        model_row("{start_year + done * place.step},{place.label(from, to)}", figures, places)
      )
    }
  }

  text
}

fn model_totals(periods: [Period], step: Int, places: Decimals) -> Text {
  var text = "period,from,to,start,births,deaths,migration,end,imbalance\n"
  for done, period in periods {
    totals = period.totals
    exact = [totals.start, totals.births, totals.deaths, totals.migration, totals.end]
    shown = exact.map(people => in_places(people, places))
    imbalance = shown[4] - (shown[0] + shown[1] - shown[2] + shown[3])
    year = start_year + done * step
    text.add(model_row("{done + 1},{year},{year + step}", shown + [imbalance], places))
  }

  text
}

fn model_assumptions(place: County, done: Int, used: Assumptions) -> Text {
  year = start_year + done * place.step
  labels = "{done + 1},{year},{year + place.step}"
  sexes = [used.female, used.male]
  newborn = sexes.map(sex => in_full(sex.newborn_survival.units, 12))
  var text = "{labels},newborn,,{newborn.join(",")},,\n"
  for band, rate in used.birth_rates {
    figures = [in_full(rate.units, 12)]
      + sexes.map(sex => in_full(sex.survival[band].units, 12))
      + sexes.map(sex => in_full(sex.migration[band].units, 6))
    text.add("{labels},{place.label(band, band + 1)},{figures.join(",")}\n")
  }

  text
}

fn model_stop(place: County, stopped: Stopped) -> Text {
  :negative(sex, shortfall) = stopped.reason else panic("these figures are small")
  year = start_year + stopped.period * place.step
  who = if sex is :female { "females" } else { "males" }
  "stopped in period {stopped.period} (years {year - place.step} to {year}): "
    + "{who} aged {place.label(shortfall.band, shortfall.band + 1)} "
    + "would number {shortfall.would_be.text().without_trailing_zeros()}, "
    + "as more leave than are there"
}

test "prints what a plain model does" (place: County, seed: u64, splits: u16, places: Decimals)
    with scenarios {
  band_count = place.ages.size
  all_bands = List.filled_by(band_count, band => band)
  asked = all_bands.filter(band => ((splits >> band) & 1) == 1)
  edges = all_bands.filter(band => asked.is_empty() or band == 0 or asked.has(band)) + [band_count]
  options = "--start-year {start_year} --step {place.step} --girl-share {place.girls}e-3"
    + " --periods 3 --tolerance 2e-{places}"
    + asked.map(band => " --split-at {band * place.step}").join("")

  with_tables(place.sources(seed), () => {
    periods = projection.project(
      place.start(),
      steady.outlook(place.assumptions()),
      3,
    ).periods catch Stopped(stopped) {
      expect cohort(options) == failure(1, model_stop(place, stopped))
      return
    }

    ages = model_ages(place, periods, edges, places)
    totals = model_totals(periods, place.step, places)
    expect cohort("{options} --csv ages") == CommandResult { stdout: ages }
    expect cohort("{options} --csv totals") == CommandResult { stdout: totals }

    // The text has the same words as the CSV, but for the commas in its numbers.
    expect cohort(options).stdout.replace(",", "").words().list()
      == (ages + totals).replace(",", " ").words().list()
  })
}

// The model does what a planner had to do by hand: a run of one step for each period's figures.
fn check_against_model(place: County, dates: [Dates?; 3], seed: u64, asked: Hundredths?) {
  future = Future.new(place, dates, seed)
  options = "{future.options()} --periods 4 --tolerance 0"
    + if asked is some(hundredths) { " --fertility-scale {hundredths}e-2" } else { "" }
  factor = asked else 100
  with_tables(future.sources(seed), () => {
    var periods = List<Period>(), assumed = ""
    for done in 0..4 {
      year = start_year + done * place.step
      rates = future.scaled_rates(year, factor)
      if rates.find_where(units => units > 10.pow(12)) is some(band) {
        period = "{done + 1} (years {year} to {year + place.step})"
        expect cohort(options)
          == scaled_too_high(period, place.label(band, band + 1), in_full(rates[band], 12))
        return
      }

      used = future.assumptions(year, factor)
      start = periods.last()?.population else place.start()
      next = projection.project(start, steady.outlook(used), 1).periods catch Stopped(stopped) {
        expect cohort("{options} --csv assumptions")
          == failure(1, model_stop(place, Stopped { ..stopped, period: done + 1 }))
        return
      }

      periods.append(next)
      assumed.add(model_assumptions(place, done, used))
    }

    edges = List.filled_by(place.ages.size + 1, band => band)
    expect cohort("{options} --csv assumptions").stdout.cut('\n').1 == assumed
    expect cohort("{options} --csv ages").stdout == model_ages(place, periods, edges, 6)
    expect cohort("{options} --csv totals").stdout == model_totals(periods, place.step, 6)
  })
}

test "changing figures give what a run for each period does" (
  place: County,
  dates: [Dates?; 3],
  seed: u64,
) with scenarios {
  check_against_model(place, dates, seed, none)
}

// The rates go up to 1, so most large factors are refused. An eighth of one mostly isn't.
test "a variant gives what rates that were scaled by hand do" (
  place: County,
  dates: [Dates?; 3],
  seed: u64,
  factor: Hundredths,
) with scenarios {
  check_against_model(place, dates, seed, each(factor, factor / 8))
}
