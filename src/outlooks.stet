// All that a planner assumes over the years, and the figures that it gives for each period.
import ./bands { Years }
import ./cohorts { Schedule }
import ./numbers { Factor, Fraction, People, Rate, Ratio, max_people, nearest, units_in_one }
import ./timelines { Blend, Calendar, Timeline, is_blend_for, on_line }

// One period's figures. Each list in this module has an item for each band, youngest first.
pub data Assumptions {
  step: Years,
  birth_rates: List<Rate>,
  girl_share: Fraction,
  female: Schedule,
  male: Schedule,
} where birth_rates.size == female.survival.size, birth_rates.size == male.survival.size

pub data Survival {
  newborn_female: Fraction,
  female: List<Fraction>,
  newborn_male: Fraction,
  male: List<Fraction>,
} where female.size == male.size

pub data Migration { female: List<People>, male: List<People> } where female.size == male.size

pub data Outlook {
  calendar: Calendar,
  band_count: Size,
  girl_share: Fraction,
  fertility: Timeline<List<Rate>>,
  fertility_scale: Factor = 1,
  survival: Timeline<Survival>,
  migration: Timeline<Migration>,
}
  where band_count > 0,
    fertility.years[0] <= calendar.start_year,
    survival.years[0] <= calendar.start_year,
    migration.years[0] <= calendar.start_year,
    every set in fertility.sets { set.size == band_count },
    every set in survival.sets { set.female.size == band_count },
    every set in migration.sets { set.female.size == band_count }

// A band whose birth rate would be above 1 once it's scaled.
pub data HighRate { band: Size, would_be: Ratio }

// The migrants, whichever way they go, are few enough that no sum of them overflows.
pub spec fn are_movers_bounded(female: [People], male: [People]) -> Bool {
  cohorts.movers(female) + cohorts.movers(male) <= max_people.units
}

pub spec fn has_bounded_migration(outlook: Outlook) -> Bool {
  every set in outlook.migration.sets { are_movers_bounded(set.female, set.male) }
}

spec fn is_blended(figure: Fraction, a: Fraction, b: Fraction, blend: Blend) -> Bool {
  figure.units == on_line(a.units, b.units, blend.elapsed, blend.span)
    and min(a, b) <= figure <= max(a, b)
}

spec fn are_fractions_blended(
  figures: [Fraction],
  a: [Fraction],
  b: [Fraction],
  blend: Blend,
) -> Bool {
  figures.size == a.size
    and figures.size == b.size
    and every band, figure in figures { is_blended(figure, a[band], b[band], blend) }
}

spec fn are_people_blended(figures: [People], a: [People], b: [People], blend: Blend) -> Bool {
  figures.size == a.size and figures.size == b.size and every band, figure in figures {
    figure.units == on_line(a[band].units, b[band].units, blend.elapsed, blend.span)
      and min(a[band], b[band]) <= figure <= max(a[band], b[band])
  }
}

fn blend_fractions(blend: Blend, a: [Fraction], b: [Fraction]) -> List<Fraction> {
  require a.size == b.size
  claim are_fractions_blended(result, a, b, blend)

  List.filled_by(a.size, band => blend.fraction(a[band], b[band]))
}

fn blend_people(blend: Blend, a: [People], b: [People]) -> List<People> {
  require a.size == b.size
  claim are_people_blended(result, a, b, blend)

  List.filled_by(a.size, band => blend.people(a[band], b[band]))
}

// Each figure comes from those for its own band and sex, in the sets that apply in `year`.
spec fn is_fertility_for(rates: [Rate], given: Timeline<List<Rate>>, year: Int) -> Bool {
  any blend: Blend {
    is_blend_for(blend, given.years, given.is_interpolated, year)
      and are_fractions_blended(rates, given.sets[blend.earlier], given.sets[blend.later], blend)
  }
}

// A rate times the factor, rounded once. It's counted in its last decimal place.
spec fn scaled_units(rate: Rate, factor: Factor) -> Int {
  opaque
  nearest(rate.units * factor.units, units_in_one)
}

spec fn are_scaled(scaled: [Rate], rates: [Rate], factor: Factor) -> Bool {
  scaled.size == rates.size
    and every band, rate in rates { scaled[band].units == scaled_units(rate, factor) }
}

// `high` has the youngest band whose scaled rate is above 1, and that rate.
spec fn is_first_high(high: HighRate, rates: [Rate], factor: Factor) -> Bool {
  high.band < rates.size
    and high.would_be.units == scaled_units(rates[high.band], factor)
    and high.would_be > 1
    and every younger in 0..high.band { scaled_units(rates[younger], factor) <= units_in_one }
}

spec fn is_survival_for(
  female: Schedule,
  male: Schedule,
  given: Timeline<Survival>,
  year: Int,
) -> Bool {
  any blend: Blend {
    is_blend_for(blend, given.years, given.is_interpolated, year) and {
      (a, b) = (given.sets[blend.earlier], given.sets[blend.later])
      is_blended(female.newborn_survival, a.newborn_female, b.newborn_female, blend)
        and is_blended(male.newborn_survival, a.newborn_male, b.newborn_male, blend)
        and are_fractions_blended(female.survival, a.female, b.female, blend)
        and are_fractions_blended(male.survival, a.male, b.male, blend)
    }
  }
}

spec fn is_migration_for(
  female: [People],
  male: [People],
  given: Timeline<Migration>,
  year: Int,
) -> Bool {
  any blend: Blend {
    is_blend_for(blend, given.years, given.is_interpolated, year) and {
      (a, b) = (given.sets[blend.earlier], given.sets[blend.later])
      are_people_blended(female, a.female, b.female, blend)
        and are_people_blended(male, a.male, b.male, blend)
    }
  }
}

fn fertility_in(given: Timeline<List<Rate>>, year: i128) -> List<Rate> {
  proved require every set in given.sets { set.size == given.sets[0].size }

  blend = given.blend(year)
  a = given.sets[blend.earlier]
  b = given.sets[blend.later]

  // `blend_fractions` can't take these. A list of Rates has a type of its own, which keeps birth
  // rates and survival from being passed for each other, and converting it would copy both sets.
  List.filled_by(a.size, band => Rate(blend.fraction(a[band], b[band])))
}

fn scale_rate(rate: Rate, factor: Factor) -> Ratio {
  claim never panics
  claim result.units == scaled_units(rate, factor)

  // A low variant never raises a rate, and a high one never lowers it.
  claim if factor <= 1 { 0 <= result <= rate }
  claim if factor >= 1 { result >= rate }
  claim if factor == 0 or rate == 0 { result == 0 }

  Ratio(rate).mul(factor, :half_even) else panic("it's at most 10")
}

fn scale_rates(rates: [Rate], factor: Factor) -> List<Rate> {
  claim never panics
  claim if succeeds { are_scaled(result, rates, factor) }
  claim if fails high { factor > 1 and is_first_high(high, rates, factor) }
  claim if factor == 1 { succeeds and result == rates }
  claim if factor == 0 {
    succeeds and every rate in result { rate == 0 }
  }

  var scaled = List<Rate>()
  for band, rate in rates {
    would_be = scale_rate(rate, factor)
    scaled.push(Rate.of(would_be) else fail HighRate { band, would_be })
  }

  scaled
}

fn survival_in(given: Timeline<Survival>, year: i128) -> Survival {
  blend = given.blend(year)
  a = given.sets[blend.earlier]
  b = given.sets[blend.later]
  Survival {
    newborn_female: blend.fraction(a.newborn_female, b.newborn_female),
    female: blend_fractions(blend, a.female, b.female),
    newborn_male: blend.fraction(a.newborn_male, b.newborn_male),
    male: blend_fractions(blend, a.male, b.male),
  }
}

// Cutting toward zero never adds a migrant, so a blend has at most the weighted average of them.
proof fn blend_adds_no_movers(figures: [People], a: [People], b: [People], blend: Blend) {
  require are_people_blended(figures, a, b, blend)
  claim cohorts.movers(figures) * blend.span
    <= cohorts.movers(a) * (blend.span - blend.elapsed) + cohorts.movers(b) * blend.elapsed

  if figures.size > 0 {
    last = figures.size - 1
    blend_adds_no_movers(figures[..last], a[..last], b[..last], blend)
    timelines.cutting_adds_nothing(a[last].units, b[last].units, blend.elapsed, blend.span)
    prove cohorts.movers(figures) == cohorts.movers(figures[..last]) + figures[last].units.abs()
    prove cohorts.movers(a) == cohorts.movers(a[..last]) + a[last].units.abs()
    prove cohorts.movers(b) == cohorts.movers(b[..last]) + b[last].units.abs()
  }
}

proof fn average_is_within(total: Int, a: Int, b: Int, blend: Blend) {
  require total * blend.span <= a * (blend.span - blend.elapsed) + b * blend.elapsed
  claim total <= max(a, b)
}

proof fn blend_keeps_movers_bounded(blended: Migration, a: Migration, b: Migration, blend: Blend) {
  require are_people_blended(blended.female, a.female, b.female, blend)
  require are_people_blended(blended.male, a.male, b.male, blend)
  claim if are_movers_bounded(a.female, a.male) and are_movers_bounded(b.female, b.male) {
    are_movers_bounded(blended.female, blended.male)
  }

  // Each sex is within its own weighted average, so the two together are within theirs.
  blend_adds_no_movers(blended.female, a.female, b.female, blend)
  blend_adds_no_movers(blended.male, a.male, b.male, blend)
  average_is_within(
    cohorts.movers(blended.female) + cohorts.movers(blended.male),
    cohorts.movers(a.female) + cohorts.movers(a.male),
    cohorts.movers(b.female) + cohorts.movers(b.male),
    blend,
  )
}

fn migration_in(given: Timeline<Migration>, year: i128) -> Migration {
  claim if every set in given.sets { are_movers_bounded(set.female, set.male) } {
    are_movers_bounded(result.female, result.male)
  }

  blend = given.blend(year)
  a = given.sets[blend.earlier]
  b = given.sets[blend.later]
  blended = Migration {
    female: blend_people(blend, a.female, b.female),
    male: blend_people(blend, a.male, b.male),
  }

  proof blend_keeps_movers_bounded(blended, a, b, blend)
  blended
}

// The figures for the period that starts once `done` periods have passed. Fails with the youngest
// band whose scaled birth rate is above 1.
pub fn Outlook.assumptions(self, done: Int) -> Assumptions {
  require done >= 0
  claim never panics
  claim terminates
  claim if succeeds {
    result.step == @calendar.step and result.girl_share == @girl_share
  }

  claim if succeeds { result.birth_rates.size == @band_count }
  claim if succeeds and has_bounded_migration(self) {
    are_movers_bounded(result.female.migration, result.male.migration)
  }

  // They're the ones that the tables give for the period's first year, with the birth rates scaled.
  spec first_year = @calendar.start_year + done * @calendar.step
  claim if succeeds {
    any rates: List<Rate> {
      is_fertility_for(rates, @fertility, first_year)
        and are_scaled(result.birth_rates, rates, @fertility_scale)
    }
  }

  claim if succeeds {
    is_survival_for(result.female, result.male, @survival, first_year)
  }

  claim if succeeds {
    is_migration_for(result.female.migration, result.male.migration, @migration, first_year)
  }

  // It fails only for a rate that this period would use, and never in a low variant.
  claim if fails high {
    @fertility_scale > 1 and any rates: List<Rate> {
      is_fertility_for(rates, @fertility, first_year)
        and is_first_high(high, rates, @fertility_scale)
    }
  }

  claim if @fertility_scale == 1 {
    succeeds and is_fertility_for(result.birth_rates, @fertility, first_year)
  }

  claim if @fertility_scale == 0 {
    succeeds and every rate in result.birth_rates { rate == 0 }
  }

  year = @calendar.year(done)
  survival = survival_in(@survival, year)
  migration = migration_in(@migration, year)
  Assumptions {
    step: @calendar.step,
    birth_rates: scale_rates(fertility_in(@fertility, year), @fertility_scale),
    girl_share: @girl_share,
    female: Schedule {
      newborn_survival: survival.newborn_female,
      survival: survival.female,
      migration: migration.female,
    },
    male: Schedule {
      newborn_survival: survival.newborn_male,
      survival: survival.male,
      migration: migration.male,
    },
  }
}
