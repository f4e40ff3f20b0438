// The cohort-component method: births, and the steps of a whole run.
import ./cohorts { Shortfall }
import ./numbers { Fraction, Headcount, People, Rate, max_people, nearest, share_of, times }
import ./outlooks { Assumptions, HighRate, Outlook }

pub type Sex = female | male

// Each list has an item for each band, youngest first.
pub data Population { female: List<Headcount>, male: List<Headcount> }
  where female.size == male.size

pub fn Population.total(self) -> People { @female.sum() + @male.sum() }

pub data Totals { start: People, births: People, deaths: People, migration: People, end: People }

pub spec fn balances_exactly(totals: Totals) -> Bool {
  totals.start + totals.births - totals.deaths + totals.migration == totals.end
}

pub data Period { totals: Totals, population: Population }

// `used` has the figures that each period was projected from, or is empty if they weren't kept.
pub data Projection { periods: List<Period>, used: List<Assumptions> }

pub type StepError = negative(Sex, Shortfall) | too_large

// A period whose step couldn't be taken. Periods count from 1.
pub data Stopped { period: Int, reason: StepError }

// A period that has no figures to take a step with, since the factor takes a birth rate above 1.
pub data FactorRefused { period: Int, high: HighRate }

// A band's rate applies to the average of its women at the start and at the end of the step. Those
// at the end don't include the step's own babies or migrants. Spec functions count in millionths.
spec fn twice_yearly_in(women: [Headcount], assumptions: Assumptions, band: Int) -> Int {
  opaque

  claim result >= 0

  if not (0 <= band < min(women.size, assumptions.birth_rates.size)) { return 0 }
  at_end = cohorts.aged_into(women, assumptions.female.survival, band)
  times(women[band].units + at_end, assumptions.birth_rates[band])
}

spec fn twice_yearly_below(women: [Headcount], assumptions: Assumptions, bands: Int) -> Int {
  range_list(0, bands).sum(band => twice_yearly_in(women, assumptions, band))
}

pub spec fn births_due(women: [Headcount], assumptions: Assumptions) -> Int {
  nearest(twice_yearly_below(women, assumptions, women.size) * assumptions.step, 2)
}

spec fn is_childless(assumptions: Assumptions) -> Bool {
  every rate in assumptions.birth_rates { rate == 0 }
}

fn count_births(women: [Headcount], assumptions: Assumptions) -> Headcount {
  require women.size == assumptions.birth_rates.size
  proved require women.sum() <= max_people
  claim never panics
  claim succeeds == (births_due(women, assumptions) <= max_people.units)
  claim if succeeds { result.units == births_due(women, assumptions) } else { fails :too_large }
  claim if succeeds { result.units <= women.sum().units * assumptions.step }
  claim if is_childless(assumptions) { succeeds and result == 0 }

  later = cohorts.age(cohorts.survivors_of(women, assumptions.female.survival))

  // These are the women at the end of the step, as the spec functions count them.
  prove every band in 0..women.size {
    later[band].units == cohorts.aged_into(women, assumptions.female.survival, band)
  }

  var twice_yearly: Headcount = 0
  for band, rate in assumptions.birth_rates {
    invariant twice_yearly.units == twice_yearly_below(women, assumptions, band)
    invariant twice_yearly <= women[..band].sum() + later[..band].sum()
    invariant if is_childless(assumptions) { twice_yearly == 0 }

    // A band is part of its total, so adding up its mothers can't overflow.
    prove women[band] <= women.sum() and later[band] <= later.sum()
    mothers: Headcount = women[band] + later[band]
    in_band = share_of(mothers, rate)
    prove in_band.units == twice_yearly_in(women, assumptions, band)
    prove women[..band + 1].sum() <= women.sum()
    prove later[..band + 1].sum() <= later.sum()
    twice_yearly += in_band
  }

  births = twice_yearly.mul_div(assumptions.step, 2, :half_even) else fail StepError.too_large
  if births > max_people { fail StepError.too_large }
  births
}

// Where one sex's band ends up after a step. The babies who aren't girls are boys.
pub spec fn group_due(start: Population, assumptions: Assumptions, sex: Sex, band: Int) -> Int {
  births = births_due(start.female, assumptions)
  girls = times(births, assumptions.girl_share)
  match sex {
    :female => cohorts.due(start.female, girls, assumptions.female, band)
    :male => cohorts.due(start.male, births - girls, assumptions.male, band)
  }
}

spec fn deaths_due(start: Population, assumptions: Assumptions) -> Int {
  births = births_due(start.female, assumptions)
  girls = times(births, assumptions.girl_share)
  cohorts.deaths_due(start.female, girls, assumptions.female)
    + cohorts.deaths_due(start.male, births - girls, assumptions.male)
}

spec fn headcount(population: Population) -> Int {
  population.female.sum().units + population.male.sum().units
}

spec fn net_migration(assumptions: Assumptions) -> Int {
  assumptions.female.migration.sum().units + assumptions.male.migration.sum().units
}

// Every figure of `period` is the one that the tables give for a step from `start`.
pub spec fn follows(start: Population, assumptions: Assumptions, period: Period) -> Bool {
  opaque
  end = period.population
  end.female.size == start.female.size
    and every band in 0..end.female.size {
      end.female[band].units == group_due(start, assumptions, :female, band)
        and end.male[band].units == group_due(start, assumptions, :male, band)
    }
    and period.totals.start.units == headcount(start)
    and period.totals.births.units == births_due(start.female, assumptions)
    and period.totals.deaths.units == deaths_due(start, assumptions)
    and period.totals.migration.units == net_migration(assumptions)
    and period.totals.end.units == headcount(end)
    and period.totals.births <= max_people
    and period.totals.end <= max_people
}

// None of this sex's bands that are younger than `limit` would go below zero.
spec fn is_enough(start: Population, assumptions: Assumptions, sex: Sex, limit: Int) -> Bool {
  every band in 0..limit { group_due(start, assumptions, sex, band) >= 0 }
}

// `reason` is true of a step from `start`. A group that's named is the youngest female one that
// would be negative, or else the youngest male one.
pub spec fn is_true_reason(start: Population, assumptions: Assumptions, reason: StepError) -> Bool {
  opaque
  bands = start.female.size
  births = births_due(start.female, assumptions)
  match reason {
    :negative(sex, shortfall) => shortfall.band < bands
      and shortfall.would_be.units == group_due(start, assumptions, sex, shortfall.band)
      and shortfall.would_be < 0
      and is_enough(start, assumptions, sex, shortfall.band)
      and (sex is :female or is_enough(start, assumptions, :female, bands))
    :too_large => {
      end = headcount(start) + births - deaths_due(start, assumptions) + net_migration(assumptions)
      none_negative = every sex: Sex { is_enough(start, assumptions, sex, bands) }
      births > max_people.units or (none_negative and end > max_people.units)
    }
  }
}

// The people, and the migrants whichever way they go, are each few enough that no sum overflows.
pub spec fn cannot_overflow(start: Population, outlook: Outlook) -> Bool {
  headcount(start) <= max_people.units and outlooks.has_bounded_migration(outlook)
}

// Only departures can make a group negative, and it's never short by more than those who leave.
spec fn is_from_departures(assumptions: Assumptions, sex: Sex, shortfall: Shortfall) -> Bool {
  migration = if sex is :female { assumptions.female.migration } else { assumptions.male.migration }
  shortfall.band < migration.size and migration[shortfall.band] <= shortfall.would_be < 0
}

fn advance(start: Population, assumptions: Assumptions) -> Period {
  require start.female.size == assumptions.birth_rates.size
  proved require headcount(start) <= max_people.units,
    outlooks.are_movers_bounded(assumptions.female.migration, assumptions.male.migration)
  claim never panics
  claim if succeeds { follows(start, assumptions, result) }
  claim if succeeds {
    result.totals.births.units <= start.female.sum().units * assumptions.step
  }

  claim if succeeds and is_childless(assumptions) { result.totals.births == 0 }
  claim if fails reason { is_true_reason(start, assumptions, reason) }
  claim if fails :negative(sex, shortfall) { is_from_departures(assumptions, sex, shortfall) }
  claim if succeeds {
    balances_exactly(result.totals)
      and result.totals.start == start.total()
      and result.totals.end == result.population.total()
      and result.population.female.size == start.female.size
  }

  proof cohorts.movers_bound_each_sum(assumptions.female.migration)
  proof cohorts.movers_bound_each_sum(assumptions.male.migration)
  births = count_births(start.female, assumptions)
  girls = share_of(births, assumptions.girl_share)
  female = cohorts.advance(start.female, girls, assumptions.female) catch shortfall {
    fail StepError.negative(:female, shortfall)
  }

  male = cohorts.advance(start.male, births - girls, assumptions.male) catch shortfall {
    fail StepError.negative(:male, shortfall)
  }

  population = Population { female: female.end, male: male.end }
  totals = Totals {
    start: start.total(),
    births,
    deaths: female.deaths + male.deaths,
    migration: assumptions.female.migration.sum() + assumptions.male.migration.sum(),
    end: population.total(),
  }

  if totals.end > max_people { fail StepError.too_large }
  Period { totals, population }
}

// The population once `done` of these periods have passed.
pub spec fn after(start: Population, periods: [Period], done: Int) -> Population {
  if 0 < done <= periods.size { periods[done - 1].population } else { start }
}

// Each period follows from the one before it, and the first from `start`, by its own figures.
pub spec fn is_projection(start: Population, outlook: Outlook, periods: [Period]) -> Bool {
  every done, period in periods {
    outlook.assumptions(done) returns assumptions
      and follows(after(start, periods, done), assumptions, period)
  }
}

// All the periods before the one that's named can be projected, and the reason is true of that one.
pub spec fn is_true_stop(start: Population, outlook: Outlook, stopped: Stopped) -> Bool {
  stopped.period >= 1 and any earlier: List<Period> {
    earlier.size == stopped.period - 1
      and is_projection(start, outlook, earlier)
      and outlook.assumptions(stopped.period - 1) returns assumptions
      and is_true_reason(after(start, earlier, earlier.size), assumptions, stopped.reason)
  }
}

// All the periods before the one that's named can be projected, and that one would use this rate.
pub spec fn is_true_refusal(start: Population, outlook: Outlook, refused: FactorRefused) -> Bool {
  refused.period >= 1 and any earlier: List<Period> {
    earlier.size == refused.period - 1
      and is_projection(start, outlook, earlier)
      and outlook.assumptions(refused.period - 1) fails high
      and high == refused.high
  }
}

// These are the outlook's figures for the first period, the second, and so on.
pub spec fn are_used(outlook: Outlook, used: [Assumptions]) -> Bool {
  every done, figures in used {
    outlook.assumptions(done) returns assumed and figures == assumed
  }
}

// A period's figures take more memory than its people do, so they're only kept on request.
pub fn project(
  start: Population,
  outlook: Outlook,
  count: Int,
  keeps_figures: Bool = false,
) -> Projection {
  require start.female.size == outlook.band_count, count >= 0
  proved require cannot_overflow(start, outlook)
  claim never panics
  claim if succeeds {
    result.periods.size == count and is_projection(start, outlook, result.periods)
  }

  claim if succeeds {
    result.used.size == (if keeps_figures { count } else { 0 }) and are_used(outlook, result.used)
  }

  claim if fails Stopped(stopped) {
    1 <= stopped.period <= count and is_true_stop(start, outlook, stopped)
  }

  claim if fails FactorRefused(refused) {
    1 <= refused.period <= count and is_true_refusal(start, outlook, refused)
  }

  claim if succeeds {
    every period in result.periods {
      balances_exactly(period.totals)
        and period.totals.end == period.population.total()
        and period.population.female.size == start.female.size
    }
  }

  claim if fails Stopped { period, reason: :negative(sex, shortfall) } {
    period >= 1
      and outlook.assumptions(period - 1) returns assumptions
      and is_from_departures(assumptions, sex, shortfall)
  }

  // Nobody comes back to life, and no more people die than were there or were born.
  claim if succeeds {
    every period in result.periods {
      0 <= period.totals.deaths <= period.totals.start + period.totals.births
    }
  }

  // A period never has more babies than one a year for each woman who started it.
  claim if succeeds {
    every done, period in result.periods {
      period.totals.births.units
        <= after(start, result.periods, done).female.sum().units * outlook.calendar.step
    }
  }

  // Nobody is born at a factor of 0.
  claim if succeeds and outlook.fertility_scale == 0 {
    every period in result.periods { period.totals.births == 0 }
  }

  // Nobody appears or vanishes between two periods.
  claim if succeeds {
    every at in 0..count {
      result.periods[at].totals.start
        == if at == 0 { start.total() } else { result.periods[at - 1].totals.end }
    }
  }

  var periods = List<Period>(), used = List<Assumptions>()
  for done in 0..count {
    invariant headcount(after(start, periods, done)) <= max_people.units
    invariant periods.size == done and is_projection(start, outlook, periods)
    invariant used.size == (if keeps_figures { done } else { 0 }) and are_used(outlook, used)

    current = if done == 0 { start } else { periods[done - 1].population }
    assumptions = outlook.assumptions(done) catch high {
      fail FactorRefused { period: done + 1, high }
    }

    next = advance(current, assumptions) catch reason { fail Stopped { period: done + 1, reason } }
    periods.push(next)
    if keeps_figures { used.push(assumptions) }
  }

  Projection { periods, used }
}
