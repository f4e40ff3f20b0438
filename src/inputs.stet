// Checks the four tables against each other, and gathers them into what a projection needs.
//
// Each table is read in two passes: shapes.stet checks its rows, bands and years, and figures.stet
// then reads its figures. All four take the first pass before any takes the second, so that a fault
// in any table's bands is reported before a figure that's out of range.
import ./bands { Band }
import ./figures {
  are_in_range, is_fertility_in, is_migration_in, is_population_in, is_survival_in,
}
import ./numbers { Factor, Fraction, Rate }
import ./outlooks { Migration, Outlook, Survival }
import ./projection { Population }
import ./rows { read_rows }
import ./shapes {
  Shaped, are_years_of, check_population, check_varying, is_shaped, is_well_shaped,
  is_well_shaped_set,
}
import ./sheets { read_sets }
import ./tables { Kind, figure_columns }
import ./timelines { Calendar, Timeline }

// The text of each table.
pub data Sources { population: Text, fertility: Text, survival: Text, migration: Text }

// The tables whose figures can change over the years.
pub type Varying = fertility | survival | migration

pub data Inputs { bands: List<Band>, start: Population, outlook: Outlook }
  where start.female.size == bands.size, outlook.band_count == bands.size

// A good table would get through both passes, with every set, whether or not a period uses it.
spec fn is_good_table(
  kind: Kind,
  text: Str,
  layout: [Band],
  calendar: Calendar,
  is_interpolated: Bool,
) -> Bool {
  opaque
  is_well_shaped(kind, text, layout, calendar, is_interpolated)
    and read_sets(kind, text, figure_columns(kind)) returns sets
    and every set in sets { are_in_range(kind, set.rows) }
}

spec fn are_good(
  sources: Sources,
  layout: [Band],
  calendar: Calendar,
  interpolated: [Varying],
) -> Bool {
  read_rows(:population, sources.population, figure_columns(:population)) returns population
    and is_well_shaped_set(:population, population, layout)
    and are_in_range(:population, population)
    and is_good_table(:fertility, sources.fertility, layout, calendar, interpolated.has(:fertility))
    and is_good_table(:survival, sources.survival, layout, calendar, interpolated.has(:survival))
    and is_good_table(:migration, sources.migration, layout, calendar, interpolated.has(:migration))
}

// The second pass over the three tables whose figures can change.
fn read_figures(
  fertility: Timeline<Shaped>,
  survival: Timeline<Shaped>,
  migration: Timeline<Shaped>,
) -> (Timeline<List<Rate>>, Timeline<Survival>, Timeline<Migration>) {
  proved require every set in fertility.sets { is_shaped(:fertility, set) },
    every set in survival.sets { is_shaped(:survival, set) },
    every set in migration.sets { is_shaped(:migration, set) }
  claim succeeds
    == (every set in fertility.sets { are_in_range(:fertility, set.written) }
      and every set in survival.sets { are_in_range(:survival, set.written) }
      and every set in migration.sets { are_in_range(:migration, set.written) })
  claim if succeeds {
    every set in result.2.sets { outlooks.are_movers_bounded(set.female, set.male) }
  }

  (
    fertility.map(set => figures.fertility(set)),
    survival.map(set => figures.survival(set)),
    migration.map(set => figures.migration(set)),
  )
}

pub fn load(
  sources: Sources,
  calendar: Calendar,
  girl_share: Fraction,
  interpolated: [Varying] = [],
  fertility_scale: Factor = 1,
) -> Inputs {
  claim if succeeds {
    bands.is_laid_out(result.bands, calendar.step) and bands.covers_each_age_once(result.bands)
  }

  claim if succeeds {
    result.outlook.calendar == calendar
      and result.outlook.girl_share == girl_share
      and result.outlook.fertility_scale == fertility_scale
  }

  // Only good tables are accepted, and good tables always are.
  claim if succeeds { are_good(sources, result.bands, calendar, interpolated) }
  claim every layout: List<Band> {
    if bands.is_laid_out(layout, calendar.step)
        and are_good(sources, layout, calendar, interpolated) {
      succeeds
    }
  }

  claim if succeeds { projection.cannot_overflow(result.start, result.outlook) }

  // Each figure is the one that's written in its own table, for its own year, band and sex.
  claim if succeeds {
    read_rows(:population, sources.population, figure_columns(:population)) returns rows
      and is_population_in(result.start, rows, result.bands)
  }

  claim if succeeds {
    read_sets(:fertility, sources.fertility, figure_columns(:fertility)) returns sets
      and are_years_of(result.outlook.fertility.years, sets, calendar)
      and result.outlook.fertility.is_interpolated == interpolated.has(:fertility)
      and every at, set in sets {
        is_fertility_in(result.outlook.fertility.sets[at], set.rows, result.bands)
      }
  }

  claim if succeeds {
    read_sets(:survival, sources.survival, figure_columns(:survival)) returns sets
      and are_years_of(result.outlook.survival.years, sets, calendar)
      and result.outlook.survival.is_interpolated == interpolated.has(:survival)
      and every at, set in sets {
        is_survival_in(result.outlook.survival.sets[at], set.rows, result.bands)
      }
  }

  claim if succeeds {
    read_sets(:migration, sources.migration, figure_columns(:migration)) returns sets
      and are_years_of(result.outlook.migration.years, sets, calendar)
      and result.outlook.migration.is_interpolated == interpolated.has(:migration)
      and every at, set in sets {
        is_migration_in(result.outlook.migration.sets[at], set.rows, result.bands)
      }
  }

  population = check_population(sources.population, calendar.step)
  ages = population.sheet.bands

  // Tables can only be good with the population's own bands.
  prove every layout: List<Band> {
    if bands.is_laid_out(layout, calendar.step)
        and are_good(sources, layout, calendar, interpolated) {
      layout == ages and are_good(sources, ages, calendar, interpolated)
    }
  }

  fertility =
    check_varying(:fertility, sources.fertility, ages, calendar, interpolated.has(:fertility))
  survival = check_varying(:survival, sources.survival, ages, calendar, interpolated.has(:survival))
  migration =
    check_varying(:migration, sources.migration, ages, calendar, interpolated.has(:migration))

  // Only the range of each figure is left to check.
  prove is_good_table(:fertility, sources.fertility, ages, calendar, interpolated.has(:fertility))
    == every set in fertility.sets { are_in_range(:fertility, set.written) }

  // Likewise for survival.
  prove is_good_table(:survival, sources.survival, ages, calendar, interpolated.has(:survival))
    == every set in survival.sets { are_in_range(:survival, set.written) }

  // Migration has no range to check, so it's already known to be good.
  prove is_good_table(:migration, sources.migration, ages, calendar, interpolated.has(:migration))
    == every set in migration.sets { are_in_range(:migration, set.written) }

  start = figures.population(population)
  (rates, survivors, migrants) = read_figures(fertility, survival, migration)
  outlook = Outlook {
    calendar,
    band_count: ages.size,
    girl_share,
    fertility: rates,
    fertility_scale,
    survival: survivors,
    migration: migrants,
  }

  Inputs { bands: ages, start, outlook }
}
