// What one step does to the people of one sex. Each list has an item for each band, youngest first.
import ./numbers { Fraction, Headcount, People, max_people, share_of, times }

pub data Schedule { newborn_survival: Fraction, survival: List<Fraction>, migration: List<People> }
  where survival.size == migration.size, survival.size > 0

pub data Outcome { end: List<Headcount>, deaths: People }

pub data Shortfall { band: Size, would_be: People }

// The spec functions say what a step should do, in millionths of a person, and call none of the
// code.

// Those who start the step in this band, and live through it.
pub spec fn living(start: [Headcount], survival: [Fraction], band: Int) -> Int {
  if 0 <= band < min(start.size, survival.size) {
    times(start[band].units, survival[band])
  } else {
    0
  }
}

// The survivors who are in this band when the step ends.
pub spec fn aged_into(start: [Headcount], survival: [Fraction], band: Int) -> Int {
  staying = if band == start.size - 1 { living(start, survival, band) } else { 0 }
  living(start, survival, band - 1) + staying
}

// Where a band ends up. Migrants arrive last, so they all count.
pub spec fn due(start: [Headcount], births: Int, schedule: Schedule, band: Int) -> Int {
  babies = if band == 0 { times(births, schedule.newborn_survival) } else { 0 }
  migrants = if 0 <= band < schedule.migration.size { schedule.migration[band].units } else { 0 }
  aged_into(start, schedule.survival, band) + babies + migrants
}

// Everyone who was there or was born, and doesn't live through the step.
pub spec fn deaths_due(start: [Headcount], births: Int, schedule: Schedule) -> Int {
  survivors = range_list(0, start.size).sum(band => living(start, schedule.survival, band))
  (start.sum().units - survivors) + (births - times(births, schedule.newborn_survival))
}

// Arrivals and departures, added up without their signs.
pub spec fn movers(migration: [People]) -> Int {
  claim result >= 0

  migration.sum(net => net.units.abs())
}

// No figure, and no running total of them, is further from zero than that.
pub proof fn movers_bound_each_sum(migration: [People]) {
  claim every net in migration { net.units.abs() <= movers(migration) }
  claim every count in 0..=migration.size {
    migration[..count].sum().units.abs() <= movers(migration)
  }

  claim migration.sum().units.abs() <= movers(migration)

  if migration.size > 0 { movers_bound_each_sum(migration[..migration.size - 1]) }
}

// Returns how many from each band live through the step, by the band that they started in.
pub fn survivors_of(start: [Headcount], survival: [Fraction]) -> List<Headcount> {
  require start.size == survival.size
  claim result.size == start.size
  claim every band in 0..start.size { result[band].units == living(start, survival, band) }
  claim result.sum().units == range_list(0, start.size).sum(band => living(start, survival, band))
  claim 0 <= result.sum() <= start.sum()

  var survivors = List<Headcount>()
  for band, count in start {
    invariant survivors.size == band and 0 <= survivors.sum() <= start[..band].sum()

    survivors.push(share_of(count, survival[band]))
  }

  survivors
}

pub fn age(survivors: [Headcount]) -> List<Headcount> {
  require survivors.size > 0
  claim result.size == survivors.size
  claim every band in 0..result.size {
    from_below = if band > 0 { survivors[band - 1].units } else { 0 }
    staying = if band == survivors.size - 1 { survivors[band].units } else { 0 }
    result[band].units == from_below + staying
  }

  claim result.sum() == survivors.sum()

  oldest = survivors.size - 1
  var aged: List<Headcount> = [0]
  aged.extend(survivors[..oldest])
  aged[oldest] += survivors[oldest]
  aged
}

fn migrate(residents: [Headcount], migration: [People]) -> List<Headcount> {
  require residents.size == migration.size
  proved require residents.sum() <= max_people * 2, movers(migration) <= max_people.units
  claim never panics
  claim succeeds == every band in 0..residents.size { residents[band] + migration[band] >= 0 }
  claim if succeeds {
    result.size == residents.size
      and every band in 0..residents.size { result[band] == residents[band] + migration[band] }
  }

  claim if fails Shortfall { band, would_be } {
    band < residents.size
      and would_be < 0
      and would_be == residents[band] + migration[band]
      and every younger in 0..band { residents[younger] + migration[younger] >= 0 }
  }

  var end = List<Headcount>()
  for band, count in residents {
    invariant end.size == band

    // Each band so far has had just its own migrants.
    invariant every done in 0..band { end[done] == residents[done] + migration[done] }

    would_be = count + migration[band]
    if would_be < 0 { fail Shortfall { band, would_be } }
    end.push(would_be)
  }

  end
}

// Fails with the youngest band that would be left below zero.
pub fn advance(start: [Headcount], births: Headcount, schedule: Schedule) -> Outcome {
  require start.size == schedule.survival.size
  proved require start.sum() <= max_people,
    births <= max_people,
    movers(schedule.migration) <= max_people.units
  claim never panics
  claim succeeds == every band in 0..start.size { due(start, births.units, schedule, band) >= 0 }
  claim if fails Shortfall { band, would_be } {
    band < start.size
      and would_be < 0
      and would_be.units == due(start, births.units, schedule, band)
      and every younger in 0..band { due(start, births.units, schedule, younger) >= 0 }
  }

  claim if succeeds {
    result.end.size == start.size and every band in 0..start.size {
      result.end[band].units == due(start, births.units, schedule, band)
    }
  }

  claim if succeeds {
    start.sum() + births - result.deaths + schedule.migration.sum() == result.end.sum()
  }

  claim if succeeds {
    result.deaths.units == deaths_due(start, births.units, schedule)
  }

  // Nobody comes back to life, and no more people die than were there.
  claim if succeeds { 0 <= result.deaths <= start.sum() + births }

  survivors = survivors_of(start, schedule.survival)
  babies = share_of(births, schedule.newborn_survival)
  deaths = (start.sum() - survivors.sum()) + (births - babies)

  var residents = age(survivors)
  residents[0] += babies

  // Only the migrants are still to come.
  prove every band in 0..start.size {
    residents[band].units + schedule.migration[band].units
      == due(start, births.units, schedule, band)
  }

  Outcome { end: migrate(residents, schedule.migration), deaths }
}
