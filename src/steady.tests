// An outlook in which nothing changes, as tables with no years give.
import ./outlooks { Assumptions, Migration, Outlook, Survival }
import ./timelines { Calendar, Timeline }

pub fn outlook(given: Assumptions) -> Outlook {
  survival = Survival {
    newborn_female: given.female.newborn_survival,
    female: given.female.survival,
    newborn_male: given.male.newborn_survival,
    male: given.male.survival,
  }

  migration = Migration { female: given.female.migration, male: given.male.migration }
  Outlook {
    calendar: Calendar { start_year: 0, step: given.step },
    band_count: given.birth_rates.size,
    girl_share: given.girl_share,
    fertility: Timeline { years: [0], sets: [given.birth_rates] },
    survival: Timeline { years: [0], sets: [survival] },
    migration: Timeline { years: [0], sets: [migration] },
  }
}
