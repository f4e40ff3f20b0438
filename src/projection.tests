import ./county { Cohort, County }
import ./outlooks { Migration }
import ./steady
import ./timelines { Timeline }
import ./village

// There are 200 mothers at the start and 90 at the end, so 145 * 0.05 * 20 babies: 58 girls and 87
// boys. Of the females 10 + 40 + 150 + 5.8 die, and of the males 22 + 57 + 150 + 17.4.
test "a step that was worked by hand" {
  expect project(village.start(), steady.outlook(village.assumptions()), 1).periods == [
    Period {
      totals: Totals { start: 1150, births: 145, deaths: 452.2, migration: 5, end: 847.8 },
      population: Population { female: [52.2, 100, 310], male: [69.6, 83, 233] },
    },
  ]
}

test "each period is projected from the figures for its first year" {
  unchanged = steady.outlook(village.assumptions())
  childless = Outlook {
    ..unchanged,
    fertility: Timeline { years: [0, 20], sets: [[0, 0.05, 0], [0, 0, 0]] },
  }

  expect project(village.start(), childless, 2).periods.map(period => period.totals.births)
    == [145, 0]

  // No boys were born in the second period, so there are no young men to leave in the third.
  expect project(village.start(), childless, 3) fails Stopped {
    period: 3,
    reason: :negative(:male, _),
  }

  exodus = Migration { female: [0, 0, 0], male: [0, -60, 0] }
  leaving = Outlook {
    ..unchanged,
    migration: Timeline { years: [0, 40], sets: [unchanged.migration.sets[0], exodus] },
  }

  expect project(village.start(), leaving, 5) fails Stopped {
    period: 3,
    reason: :negative(:male, _),
  }
}

test "each period's figures are only kept on request" {
  unchanged = steady.outlook(village.assumptions())
  expect project(village.start(), unchanged, 2).used.is_empty()
  expect project(village.start(), unchanged, 2, keeps_figures: true).used
    == [village.assumptions(), village.assumptions()]
}

test "birth rates are scaled by the same factor in every period, and nothing else is" {
  high = Outlook { ..steady.outlook(village.assumptions()), fertility_scale: 1.2 }
  by_hand = Assumptions { ..village.assumptions(), birth_rates: [0, 0.06, 0] }
  expect high.assumptions(each(0, 1, 50)) == by_hand
  expect project(village.start(), high, 3) == project(village.start(), steady.outlook(by_hand), 3)
}

test "the first period with a scaled rate above 1 isn't projected" {
  booming = Outlook {
    ..steady.outlook(village.assumptions()),
    fertility: Timeline { years: [0, 40], sets: [[0, 0.5, 0], [0, 0.6, 0.7]] },
    fertility_scale: 2,
  }

  expect project(village.start(), booming, 2).periods.size == 2
  expect project(village.start(), booming, each(3, Int.max_value())) fails FactorRefused {
    period: 3,
    high: HighRate { band: 1, would_be: 1.2 },
  }
}

test "a step's own babies aren't mothers in it" {
  var young = village.assumptions()
  young.birth_rates = [0.01, 0, 0]
  start = Population { female: [1000, 0, 0], male: [10, 0, 0] }
  expect project(start, steady.outlook(young), 1).periods[0].totals.births == 100
}

test "a negative group is named, with its period" {
  var leaving = village.assumptions()
  leaving.male.migration[1] = -60
  expect project(village.start(), steady.outlook(leaving), 5) fails Stopped {
    period: 2,
    reason: :negative(:male, Shortfall { band: 1, would_be: -4.32 }),
  }
}

// Each of the two survivors is counted as 0.5, so there's a millionth less than those who leave.
test "a group is negative even if it's only short by rounding" {
  var leaving = village.assumptions()
  leaving.male.survival = [0, 0.5000005, 0.5000005]
  leaving.male.migration = [0, 0, -1.000001]
  expect project(
    Population { female: [0, 0, 0], male: [0, 1, 1] },
    steady.outlook(leaving),
    1,
  ) fails Stopped {
    period: 1,
    reason: :negative(:male, Shortfall { band: 2, would_be: -0.000001 }),
  }
}

test "of several negative groups, the youngest female one is named" {
  var leaving = village.assumptions()
  leaving.male.migration = [-1000, -1000, -1000]
  expect project(village.start(), steady.outlook(leaving), 1) fails Stopped {
    period: 1,
    reason: :negative(:male, Shortfall { band: 0, would_be: -930.4 }),
  }

  leaving.female.migration = [0, -1000, -1000]
  expect project(village.start(), steady.outlook(leaving), 1) fails Stopped {
    period: 1,
    reason: :negative(:female, Shortfall { band: 1, would_be: -910 }),
  }
}

test "growth beyond what can be counted stops the run" {
  var booming = village.assumptions()
  booming.birth_rates = List.filled(3, 1)
  expect project(village.start(), steady.outlook(booming), 100) fails Stopped {
    reason: :too_large,
    ..,
  }
}

// The two bands have 600 and 480 billion babies. None survives, so the end isn't too large.
test "births that only pass a trillion once the bands are added up stop the run" {
  var booming = village.assumptions()
  booming.birth_rates = [0, 1, 1]
  booming.female.newborn_survival = 0
  booming.male.newborn_survival = 0
  start = Population { female: [0, 60_000_000_000, 0], male: [0, 0, 0] }
  expect project(start, steady.outlook(booming), 1) fails Stopped { period: 1, reason: :too_large }
}

test "the largest figures don't overflow" {
  var extreme = village.assumptions()
  extreme.step = each(1, 2, Int.max_value())
  extreme.birth_rates = List.filled(3, each(0, 1))
  extreme.female.survival = [1, 1, 1]
  extreme.female.migration = [0, 0, max_people]
  extreme.male.migration = [0, 0, 0]
  start = Population { female: [0, 0, max_people], male: [0, 0, 0] }
  expect project(start, steady.outlook(extreme), 1) fails Stopped { period: 1, reason: :too_large }
}

// The plain model: each cohort is sent to where it goes, in floats.
fn model_ageing(counts: [F64], groups: [Cohort]) -> List<F64> {
  var next = List.filled(counts.size, 0.0)
  for at, count in counts {
    next[min(at + 1, counts.size - 1)] += count * F64(groups[at].survival) / 1000.0
  }

  next
}

fn is_near(exact: People, model: F64) -> Bool { (F64(exact) - model).abs() < 0.01 }

test "matches a plain model" (place: County) {
  (rows, step, girls, newborn) = (place.ages, place.step, place.girls, place.newborn)
  groups = [rows.map(row => row.female), rows.map(row => row.male)]
  var counts = groups.map(sex => sex.map(group => F64(group.count) / 1000.0))
  for number in 1..=3 {
    var next = [model_ageing(counts[0], groups[0]), model_ageing(counts[1], groups[1])]
    var births = 0.0
    for at, row in rows {
      women = (counts[0][at] + next[0][at]) / 2.0
      births += women * F64(step) * F64(row.births) / 1000.0
    }

    var deaths =
      births * F64(girls * (1000 - newborn[0]) + (1000 - girls) * (1000 - newborn[1])) / 1_000_000.0
    for sex in 0..2 {
      for at, group in groups[sex] {
        deaths += counts[sex][at] * F64(1000 - group.survival) / 1000.0
      }
    }

    next[0][0] += births * F64(girls * newborn[0]) / 1_000_000.0
    next[1][0] += births * F64((1000 - girls) * newborn[1]) / 1_000_000.0
    for sex in 0..2 {
      for at, group in groups[sex] { next[sex][at] += F64(group.migration) / 1000.0 }
    }

    periods = project(
      place.start(),
      steady.outlook(place.assumptions()),
      number,
    ).periods catch Stopped(stopped) {
      :negative(sex, shortfall) = stopped.reason else panic("these figures are small")
      expect stopped.period == number
      expect is_near(shortfall.would_be, next[Int(sex)][shortfall.band])
      return
    }

    last = periods[number - 1]
    expect is_near(last.totals.births, births)
    expect is_near(last.totals.deaths, deaths)
    expect last.totals.migration
      == People.units(1000 * rows.sum(row => row.female.migration + row.male.migration))
    for at in 0..rows.size {
      expect is_near(last.population.female[at], next[0][at])
      expect is_near(last.population.male[at], next[1][at])
    }

    counts = [next[0], next[1]]
  }
}
