// The command: reads the options and tables, and prints the projection or why there isn't one.
import cli
import io
import system
import ./balance { Balanced, Decimals, Tolerance }
import ./bands { Age, Band, Years }
import ./encodings
import ./groups { Grouping }
import ./inputs { Inputs, Sources, Varying }
import ./numbers { Fraction, People, Ratio }
import ./projection { FactorRefused, Period, Population, Projection, Stopped }
import ./report { Style, plain }
import ./timelines { Calendar }

type Section = ages | totals | assumptions
type PeriodCount = Int where it >= 1
type ShareOption = F64 where 0.0 <= it <= 1.0, "has to be from 0 to 1"
type FactorOption = F64 where 0.0 <= it <= 10.0, "has to be from 0 to 10"
type ToleranceOption = F64 where 0.0 <= it <= 1e12, "has to be from 0 to a trillion"

// Projects a population by age and sex. Migrants arrive and leave at the end of each step.
//
// The fertility, survival and migration tables may each have a from_year column. Rows with the same
// year are a set, which has to be a whole table. A period uses the latest set at or before its
// first year, so a table's earliest year has to be --start-year or before it. Each year has to be a
// whole number of steps from --start-year, unless its table is interpolated.
//
// With --interpolate, a period's figures lie on the straight line between the sets on either side
// of its first year, cut toward zero to 6 places for migration and 12 for the rest. From the last
// set's year on, that set holds.
//
// --fertility-scale gives a low or high variant, such as 0.8 or 1.2. Each period's birth rates are
// multiplied by it, after any interpolation, and rounded to 12 places. It doesn't compound. It's
// refused if a period would then use a rate above 1.
//
// --csv assumptions prints the figures that each period used, in full and for every band.
data Options {
  population: cli.File,  // CSV of age,female,male: today's population
  fertility: cli.File,  // CSV of age,annual_rate: births per woman per year, from 0 to 1
  survival: cli.File,  // CSV of age,female,male: who survives a step, with a newborn row
  migration: cli.File,  // CSV of age,female,male: arrivals minus departures in a step
  girl_share: ShareOption,  // the share of babies who are girls, such as 0.488
  step: Years,  // the length of a period, and the width of a band
  periods: PeriodCount,  // how many steps to take
  tolerance: ToleranceOption,  // how far a period's printed totals may be from adding up
  decimals: Decimals?,  // decimal places to print, if not the fewest that suit the tolerance
  start_year: Int = 0,  // the year of today's population
  interpolate: List<Varying>,  // change this table in a straight line between its years
  fertility_scale: FactorOption = 1.0,  // multiply every birth rate by this, from 0 to 10
  split_at: List<Age>,  // show wider age groups, with one starting at each AGE
  csv: Section?,  // print just this table, as CSV
}

Options is cli.Cli {
  girl_share as "--girl-share FRACTION",
  step as "--step YEARS",
  tolerance as "--tolerance PEOPLE",
  start_year as "--start-year YEAR",
  interpolate as "--interpolate TABLE",
  fertility_scale as "--fertility-scale FACTOR",
  split_at as "--split-at AGE",
  csv as "--csv"
}

// Each holds the message for the user.
type Failure = run_stopped(Text) | bad_input(Text) | write_failed(Text)

fn read_table(path: Path) -> Text {
  // It returns the text of the whole file, and fails only if that can't be read or is damaged.
  claim before io.read(file, max_bytes) { file == path and max_bytes == system.no_limit }
  claim if succeeds {
    any io.read(_, _) returned bytes { encodings.is_text_of(bytes, result) }
  }

  claim if fails {
    io.read failed _ or any io.read(_, _) returned bytes { encodings.is_damaged(bytes) }
  }

  contents = io.read(path) catch e { fail Failure.bad_input("{e}") }
  encodings.decode(contents) catch damage {
    fail Failure.bad_input("\"{path.display()}\" is damaged: {damage.message}")
  }
}

spec fn was_read(file: cli.File, text: Str) -> Bool {
  any read_table(path) returned contents { path == file.path() and contents == text }
}

fn load(options: Options) -> Inputs {
  // Each table comes from the file that its own option names.
  claim before inputs.load(sources, calendar, girl_share, interpolated, fertility_scale) {
    was_read(options.population, sources.population)
      and was_read(options.fertility, sources.fertility)
      and was_read(options.survival, sources.survival)
      and was_read(options.migration, sources.migration)
      and calendar.start_year == options.start_year
      and calendar.step == options.step
      and Ratio.from_float(options.girl_share, :half_even) == girl_share
      and interpolated == options.interpolate
      and Ratio.from_float(options.fertility_scale, :half_even) == fertility_scale
  }

  sources = Sources {
    population: read_table(options.population.path()),
    fertility: read_table(options.fertility.path()),
    survival: read_table(options.survival.path()),
    migration: read_table(options.migration.path()),
  }

  girl_share = Ratio.from_float(options.girl_share, :half_even) else panic("it's from 0 to 1")
  scale = Ratio.from_float(options.fertility_scale, :half_even) else panic("it's from 0 to 10")
  calendar = Calendar { start_year: options.start_year, step: options.step }
  inputs.load(sources, calendar, girl_share, options.interpolate, scale) catch e {
    file = match e.kind {
      :population => options.population.text()
      :fertility => options.fertility.text()
      :survival => options.survival.text()
      :migration => options.migration.text()
    }

    var place = "{file}"
    if e.year is some(year) { place.add(", from_year {year}") }
    if e.line is some(line) { place.add(", line {line}") }
    fail Failure.bad_input("{e.kind.name} table {place}: {e.message}")
  }
}

fn choose_groups(options: Options, given: Inputs) -> Grouping {
  proved require bands.covers_each_age_once(given.bands)

  Grouping.new(given.bands, options.split_at) catch e {
    fail Failure.bad_input("--split-at {e.age}: no band starts at that age")
  }
}

fn period_label(period: Int, calendar: Calendar) -> Text {
  "period {period} (years {calendar.year(period - 1)} to {calendar.year(period)})"
}

fn stopped_in(period: Int, calendar: Calendar, why: Str) -> Failure {
  :run_stopped("stopped in {period_label(period, calendar)}: {why}")
}

fn explain_stop(stopped: Stopped, layout: [Band], calendar: Calendar) -> Failure {
  match stopped.reason {
    :negative(sex, shortfall) => {
      group = "{sex.name}s aged {layout[shortfall.band].label()}"
      why = "{group} would number {plain(shortfall.would_be)}, as more leave than are there"
      stopped_in(stopped.period, calendar, why)
    }
    :too_large => {
      why = "there would be more than a trillion people, which is too many to count"
      stopped_in(stopped.period, calendar, why)
    }
  }
}

fn explain_refusal(refused: FactorRefused, layout: [Band], calendar: Calendar) -> Failure {
  :bad_input(
    "--fertility-scale: in {period_label(refused.period, calendar)}, "
      + "women aged {layout[refused.high.band].label()} would have a birth rate of "
      + "{plain(refused.high.would_be)}, which is above 1 per woman per year"
  )
}

fn project(options: Options, given: Inputs) -> Projection {
  proved require projection.cannot_overflow(given.start, given.outlook)

  keeps_figures = options.csv == :assumptions
  projection.project(given.start, given.outlook, options.periods, keeps_figures) catch e {
    fail match e {
      Stopped(stopped) => explain_stop(stopped, given.bands, given.outlook.calendar)
      FactorRefused(refused) => explain_refusal(refused, given.bands, given.outlook.calendar)
    }
  }
}

// `shown` has each period's own totals, rounded, and they add up within the tolerance.
spec fn are_checked(
  shown: [Balanced],
  periods: [Period],
  decimals: Decimals,
  tolerance: Tolerance,
) -> Bool {
  shown.size == periods.size and every at, period in periods {
    balance.is_rounded_from(shown[at].totals, period.totals, decimals)
      and -tolerance <= shown[at].imbalance <= tolerance
  }
}

fn check_balances(
  periods: [Period],
  decimals: Decimals,
  tolerance: Tolerance,
  calendar: Calendar,
) -> List<Balanced> {
  claim succeeds == every period in periods {
    balance.printed_error(period.totals, decimals) <= tolerance.units
  }

  claim if succeeds { are_checked(result, periods, decimals, tolerance) }

  // At the decimal places that the program chooses, no period can miss the tolerance.
  claim if decimals == balance.decimals_for(tolerance)
      and every period in periods { projection.balances_exactly(period.totals) } {
    succeeds
  }

  var checked = List<Balanced>()
  for done, period in periods {
    checked.push(balance.check(period.totals, decimals, tolerance) catch e {
      why = "with --decimals {decimals} its totals are out of balance by {plain(e.by)}, "
        + "which is more than the tolerance of {plain(tolerance)}"
      fail stopped_in(done + 1, calendar, why)
    })
  }

  checked
}

// The start comes first, and then the end of each period.
fn group_each(start: Population, periods: [Period], grouping: Grouping) -> List<Population> {
  proved require start.female.size == grouping.layout.size
  proved require every period in periods { period.population.female.size == grouping.layout.size }
  claim result.size == periods.size + 1 and every done, population in result {
    groups.is_grouped(population, projection.after(start, periods, done), grouping)
  }

  [grouping.apply(start)] + periods.map(period => grouping.apply(period.population))
}

// Lays out the one table that's asked for as CSV, or else the ages and the totals as text.
fn lay_out(
  csv: Section?,
  decimals: Decimals,
  given: Inputs,
  grouping: Grouping,
  projected: Projection,
  totals: [Balanced],
) -> Text {
  proved require given.bands == grouping.layout
  proved require every period in projected.periods {
    period.population.female.size == given.bands.size
  }

  calendar = given.outlook.calendar
  style = Style { decimals, is_csv: csv is not none }
  shown: List<Section> = if csv is some(only) { [only] } else { [:ages, :totals] }
  sections = shown.map(section => match section {
    :ages => {
      populations = group_each(given.start, projected.periods, grouping)
      report.ages_table(populations, grouping.ages, calendar, style)
    }
    :totals => report.totals_table(totals, calendar, style)
    :assumptions => report.assumptions_table(projected.used, given.bands, calendar)
  })

  sections.join("\n")
}

fn print(text: Str) {
  io.with_stdout(add => add(text)) catch e {
    fail Failure.write_failed("the output is incomplete: {e}")
  }
}

fn run(options: Options) {
  // Nothing is projected but the tables that were accepted.
  claim before projection.project(start, outlook, count) {
    count == options.periods and any inputs.load(_, _, _) returned given {
      start == given.start and outlook == given.outlook
    }
  }

  // Whichever table is printed, all the periods are checked, at the user's tolerance and places.
  claim before check_balances(checked, decimals, tolerance, _) {
    People.from_float(options.tolerance, :floor) == tolerance
      and decimals == (options.decimals else balance.decimals_for(tolerance))
      and any projection.project(_, _, _) returned projected { checked == projected.periods }
  }

  // The totals that are laid out are the projection's, and are within the user's tolerance.
  claim before report.totals_table(shown, _, style) {
    People.from_float(options.tolerance, :floor) is some(tolerance)
      and tolerance >= 0
      and any projection.project(_, _, _) returned projected {
        are_checked(shown, projected.periods, style.decimals, tolerance)
      }
  }

  // The groups that are laid out are those that were asked for, with the projection's own people.
  claim before Grouping.new(layout, splits) {
    splits == options.split_at and any inputs.load(_, _, _) returned given { layout == given.bands }
  }

  claim before report.ages_table(shown, ages, _, _) {
    any Grouping.new(_, _) returned grouping {
      ages == grouping.ages and any projection.project(start, _, _) returned projected {
        shown.size == projected.periods.size + 1 and every done, population in shown {
          groups.is_grouped(population, projection.after(start, projected.periods, done), grouping)
        }
      }
    }
  }

  // The figures that are laid out are the ones that each period was projected from, for every band.
  claim before report.assumptions_table(shown, layout, years) {
    any inputs.load(_, _, _) returned given {
      layout == given.bands and years == given.outlook.calendar and every done, figures in shown {
        given.outlook.assumptions(done) returns assumed and figures == assumed
      }
    }
      and any projection.project(start, _, _) returned projected {
        shown.size == projected.periods.size and every done, period in projected.periods {
          projection.follows(projection.after(start, projected.periods, done), shown[done], period)
        }
      }
  }

  // Nothing is printed, even as CSV of the ages alone, until every period has passed its check.
  claim before io.with_stdout(_) { check_balances returned _ }
  claim never uses Stdout except [io.with_stdout]

  // A run ends by printing, unless one of these parts has a reason to refuse or stop it.
  claim if succeeds { io.with_stdout returned _ }
  claim if fails {
    read_table failed _
      or inputs.load failed _
      or Grouping.new failed _
      or projection.project failed _
      or check_balances failed _
      or io.with_stdout failed _
  }

  claim if options.decimals is none { check_balances never failed }

  given = load(options)
  grouping = choose_groups(options, given)
  projected = project(options, given)
  tolerance = People.from_float(options.tolerance, :floor) else panic("it's at most a trillion")
  decimals = options.decimals else balance.decimals_for(tolerance)
  totals = check_balances(projected.periods, decimals, tolerance, given.outlook.calendar)
  print(lay_out(options.csv, decimals, given, grouping, projected, totals))
}

fn report_error(exit_code: u8, message: Str) -> u8 {
  io.report(exit_code, "cohort: {system.unquoted_line(message)}")
}

fn main() -> u8 {
  options = cli.read<Options>("cohort", reject_repeats: true) catch e { return cli.report(e) }
  run(options) catch failure {
    return match failure {
      :run_stopped(message) => report_error(1, message)
      :bad_input(message) => report_error(2, message)
      :write_failed(message) => report_error(3, message)
    }
  }

  0
}
