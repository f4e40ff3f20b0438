// All that a planner assumes over the years, and the figures that it gives for each period.
import ./bands { Years }
import ./cohorts { Schedule }
import ./numbers { Fraction, People, Rate, max_people }
import ./timelines { Calendar, Timeline }

// One period's figures. Each list in this module has an item for each band, youngest first.
pub data Assumptions {
  step: Years,
  birth_rates: List<Rate>,
  girl_share: Fraction,
  female: Schedule,
  male: Schedule,
} where birth_rates.size == female.survival.size, birth_rates.size == male.survival.size

pub data Survival {
  newborn_female: Fraction,
  female: List<Fraction>,
  newborn_male: Fraction,
  male: List<Fraction>,
} where female.size == male.size

pub data Migration { female: List<People>, male: List<People> } where female.size == male.size

pub data Outlook {
  calendar: Calendar,
  band_count: Size,
  girl_share: Fraction,
  fertility: Timeline<List<Rate>>,
  survival: Timeline<Survival>,
  migration: Timeline<Migration>,
}
  where band_count > 0,
    fertility.years[0] <= calendar.start_year,
    survival.years[0] <= calendar.start_year,
    migration.years[0] <= calendar.start_year,
    every set in fertility.sets { set.size == band_count },
    every set in survival.sets { set.female.size == band_count },
    every set in migration.sets { set.female.size == band_count }

// The migrants, whichever way they go, are few enough that no sum of them overflows.
pub spec fn are_countable(female: [People], male: [People]) -> Bool {
  cohorts.movers(female) + cohorts.movers(male) <= max_people.units
}

pub spec fn is_countable(outlook: Outlook) -> Bool {
  every set in outlook.migration.sets { are_countable(set.female, set.male) }
}

// The figures for the period that starts once `done` periods have passed.
pub fn Outlook.assumptions(self, done: Int) -> Assumptions {
  require done >= 0
  claim never panics
  claim terminates
  claim result.step == @calendar.step and result.girl_share == @girl_share
  claim result.birth_rates.size == @band_count
  claim if is_countable(self) {
    are_countable(result.female.migration, result.male.migration)
  }

  year = @calendar.year(done)
  survival = @survival.sets[@survival.latest(year)]
  migration = @migration.sets[@migration.latest(year)]
  Assumptions {
    step: @calendar.step,
    birth_rates: @fertility.sets[@fertility.latest(year)],
    girl_share: @girl_share,
    female: Schedule {
      newborn_survival: survival.newborn_female,
      survival: survival.female,
      migration: migration.female,
    },
    male: Schedule {
      newborn_survival: survival.newborn_male,
      survival: survival.male,
      migration: migration.male,
    },
  }
}
