// What one step does to the people of one sex. Each list has an item for each band, youngest first.
import ./numbers { Fraction, Headcount, People, share_of }

pub data Schedule { newborn_survival: Fraction, survival: List<Fraction>, migration: List<People> }
  where survival.size == migration.size, survival.size > 0

pub data Outcome { end: List<Headcount>, deaths: People }

pub data Shortfall { band: Size, would_be: People }

// The survivors who are in this band when the step ends, in millionths of a person.
pub spec fn aged_into(survivors: [Headcount], band: Int) -> Int {
  from_below = if 0 < band < survivors.size { survivors[band - 1].units } else { 0 }
  staying = if 0 <= band == survivors.size - 1 { survivors[band].units } else { 0 }
  from_below + staying
}

// Returns how many from each band live through the step, by the band that they started in.
pub fn survivors_of(start: [Headcount], survival: [Fraction]) -> List<Headcount> {
  require start.size == survival.size
  claim result.size == start.size
  claim every band in 0..start.size { result[band] == share_of(start[band], survival[band]) }
  claim 0 <= result.sum() <= start.sum()

  var survivors = List<Headcount>()
  for band, count in start {
    invariant survivors.size == band and 0 <= survivors.sum() <= start[..band].sum()

    survivors.push(share_of(count, survival[band]))
  }

  survivors
}

pub fn age(survivors: [Headcount]) -> List<Headcount> {
  require survivors.size > 0
  claim result.size == survivors.size
  claim every band in 0..result.size { result[band].units == aged_into(survivors, band) }
  claim result.sum() == survivors.sum()

  oldest = survivors.size - 1
  var aged: List<Headcount> = [0]
  aged.extend(survivors[..oldest])
  aged[oldest] += survivors[oldest]
  aged
}

fn migrate(residents: [Headcount], migration: [People]) -> List<Headcount> {
  require residents.size == migration.size
  claim succeeds == every band in 0..residents.size { residents[band] + migration[band] >= 0 }

  var end = List<Headcount>()
  for band, count in residents {
    invariant end.size == band
    invariant every done in 0..band { end[done] == residents[done] + migration[done] }
    invariant end.sum() == residents[..band].sum() + migration[..band].sum()

    would_be = count + migration[band]
    if would_be < 0 { fail Shortfall { band, would_be } }
    end.push(would_be)
  }

  end
}

// Where a band ends up, in millionths of a person. Migrants arrive last, so they all count.
pub spec fn due(start: [Headcount], births: Headcount, schedule: Schedule, band: Int) -> Int {
  babies = if band == 0 { share_of(births, schedule.newborn_survival).units } else { 0 }
  aged_into(survivors_of(start, schedule.survival), band) + babies + schedule.migration[band].units
}

// Fails with the youngest band that would be left below zero.
pub fn advance(start: [Headcount], births: Headcount, schedule: Schedule) -> Outcome {
  require start.size == schedule.survival.size
  claim succeeds == every band in 0..start.size { due(start, births, schedule, band) >= 0 }
  claim if fails Shortfall { band, would_be } {
    band < start.size and would_be < 0 and would_be.units == due(start, births, schedule, band)
  }

  claim if succeeds {
    result.end.size == start.size and every band in 0..start.size {
      result.end[band].units == due(start, births, schedule, band)
    }
  }

  claim if succeeds {
    start.sum() + births - result.deaths + schedule.migration.sum() == result.end.sum()
  }

  // Nobody comes back to life, and no more people die than were there.
  claim if succeeds { 0 <= result.deaths <= start.sum() + births }

  survivors = survivors_of(start, schedule.survival)
  babies = share_of(births, schedule.newborn_survival)
  deaths = (start.sum() - survivors.sum()) + (births - babies)

  var residents = age(survivors)
  residents[0] += babies
  Outcome { end: migrate(residents, schedule.migration), deaths }
}
