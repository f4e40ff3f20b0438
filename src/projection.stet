// The cohort-component method: births, and the steps of a whole run.
import ./bands { Years }
import ./cohorts { Schedule, Shortfall }
import ./numbers { Fraction, Headcount, People, Rate, max_people, share_of }

pub type Sex = female | male

// Each list has an item for each band, youngest first.
pub data Population { female: List<Headcount>, male: List<Headcount> }
  where female.size == male.size

pub fn Population.total(self) -> People { @female.sum() + @male.sum() }

pub data Assumptions {
  step: Years,
  birth_rates: List<Rate>,  // per woman per year
  girl_share: Fraction,
  female: Schedule,
  male: Schedule,
} where birth_rates.size == female.survival.size, birth_rates.size == male.survival.size

pub data Totals { start: People, births: People, deaths: People, migration: People, end: People }

pub spec fn balances_exactly(totals: Totals) -> Bool {
  totals.start + totals.births - totals.deaths + totals.migration == totals.end
}

pub data Period { totals: Totals, population: Population }

pub type StepError = negative(Sex, Shortfall) | too_large

// Periods count from 1.
pub data Stopped { period: Int, reason: StepError }

// A band's rate applies to the average of its women at the start and at the end of the step. Those
// at the end don't include the step's own babies or migrants.
fn count_births(women: [Headcount], assumptions: Assumptions) -> Headcount {
  require women.size == assumptions.birth_rates.size

  later = cohorts.age(cohorts.survivors_of(women, assumptions.female.survival))

  var twice_yearly: Headcount = 0
  for band, rate in assumptions.birth_rates {
    mothers: People = women[band] + later[band]
    in_band = mothers.mul(rate, :half_even) else fail StepError.too_large
    twice_yearly = twice_yearly.checked_add(in_band) else fail StepError.too_large
  }

  births = twice_yearly.mul_div(assumptions.step, 2, :half_even) else fail StepError.too_large
  if births > max_people { fail StepError.too_large }
  births
}

fn advance(start: Population, assumptions: Assumptions) -> Period {
  require start.female.size == assumptions.birth_rates.size
  claim if succeeds {
    balances_exactly(result.totals)
      and result.totals.start == start.total()
      and result.totals.end == result.population.total()
      and result.population.female.size == start.female.size
  }

  births = count_births(start.female, assumptions)
  girls = share_of(births, assumptions.girl_share)
  female = cohorts.advance(start.female, girls, assumptions.female) catch shortfall {
    fail StepError.negative(:female, shortfall)
  }

  male = cohorts.advance(start.male, births - girls, assumptions.male) catch shortfall {
    fail StepError.negative(:male, shortfall)
  }

  population = Population { female: female.end, male: male.end }
  totals = Totals {
    start: start.total(),
    births,
    deaths: female.deaths + male.deaths,
    migration: assumptions.female.migration.sum() + assumptions.male.migration.sum(),
    end: population.total(),
  }

  if totals.end > max_people { fail StepError.too_large }
  Period { totals, population }
}

// The start's total, and the sizes of all the migration figures added up, must each be within
// `max_people`, so that no sum overflows.
pub fn project(start: Population, assumptions: Assumptions, count: Int) -> List<Period> {
  require start.female.size == assumptions.birth_rates.size, count >= 0
  claim if succeeds { result.size == count }
  claim if succeeds {
    every period in result {
      balances_exactly(period.totals) and period.totals.end == period.population.total()
    }
  }

  // Nobody appears or vanishes between two periods.
  claim if succeeds {
    every at in 0..count {
      result[at].totals.start == if at == 0 { start.total() } else { result[at - 1].totals.end }
    }
  }

  var periods = List<Period>()
  for done in 0..count {
    current = if done == 0 { start } else { periods[done - 1].population }
    next = advance(current, assumptions) catch reason { fail Stopped { period: done + 1, reason } }
    periods.push(next)
  }

  periods
}
