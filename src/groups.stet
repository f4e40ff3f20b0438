// Joins bands into the wider groups that a planner asks about, such as children and retirees.
import ./bands { Age, Band, covers_each_age_once, meets }
import ./numbers { Headcount }
import ./projection { Population }

// `starts` says of each band of `layout` whether a group starts with it.
pub type Grouping {
  pub readonly layout: ProofOnly<List<Band>>,
  starts: List<Bool>,
  pub readonly ages: List<Band>,
}
  claim covers_each_age_once(@ages)
  claim @starts.size == @layout.size and @ages.size == groups_in(@starts, @starts.size)
  // No band is cut in two: it lies within its own group's ages, and no other's.
  claim every at, band in @layout {
    every group, ages in @ages {
      is_within(band, ages) == (group == groups_in(@starts, at + 1) - 1)
    }
  }

pub data NotAnEdge { age: Age }

// How many groups start in the first `count` bands.
spec fn groups_in(starts: [Bool], count: Int) -> Int {
  claim 0 <= result

  if 0 < count <= starts.size {
    groups_in(starts, count - 1) + if starts[count - 1] { 1 } else { 0 }
  } else {
    0
  }
}

pub spec fn is_within(band: Band, ages: Band) -> Bool {
  ages.first <= band.first and match ages.last {
    some(oldest) => band.last is some(last) and last <= oldest
    none => true
  }
}

// The people of all the bands that lie within `ages`, in millionths.
pub spec fn people_aged(ages: Band, layout: [Band], counts: [Headcount]) -> Int {
  range_list(0, min(layout.size, counts.size))
    .sum(at => if is_within(layout[at], ages) { counts[at].units } else { 0 })
}

// With no splits, each band is a group of its own.
pub fn Grouping.new(layout: [Band], splits: [Age]) -> Grouping {
  proved require covers_each_age_once(layout)
  claim succeeds == every age in splits {
    any band in layout { band.first == age }
  }

  claim if fails NotAnEdge { age } {
    splits.has(age) and every band in layout { band.first != age }
  }

  claim if succeeds { result.layout == layout }
  claim if succeeds and splits.is_empty() { result.ages == layout }

  // A group starts at each split, and nowhere else but at birth.
  claim if succeeds {
    every age in splits {
      any group in result.ages { group.first == age }
    }
  }

  claim if succeeds and not splits.is_empty() {
    every group in result.ages { group.first == 0 or splits.has(group.first) }
  }

  for age in splits {
    if not layout.any(band => band.first == age) { fail NotAnEdge { age } }
  }

  starts = layout.map(band => splits.is_empty() or band.first == 0 or splits.has(band.first))
  var ages = List<Band>()
  for at, band in layout {
    invariant ages.size == groups_in(starts, at)
    invariant if at > 0 {
      ages.size > 0
        and ages[0].first == 0
        and ages[ages.size - 1].last == layout[at - 1].last
        and ages[ages.size - 1].first <= layout[at - 1].first
    }

    invariant every done in 0..at {
      0 < groups_in(starts, done + 1) <= ages.size and layout[done].first <= layout[at - 1].first
    }

    invariant every done in 0..at {
      is_within(layout[done], ages[groups_in(starts, done + 1) - 1])
    }

    invariant every done in 0..at {
      if starts[done] {
        ages[groups_in(starts, done + 1) - 1].first == layout[done].first
      }
    }

    invariant if splits.is_empty() {
      ages == layout[..at]
    } else {
      every group in ages { group.first == 0 or splits.has(group.first) }
    }

    if starts[at] { ages.push(band) } else { ages[ages.size - 1].last = band.last }
  }

  // The groups don't overlap, so a band that's within one is within no other.
  proof bands.are_in_order(ages)
  proof bands.are_in_order(layout)
  Grouping { layout: proof_only(layout), starts, ages }
}

fn Grouping.add_up(self, counts: [Headcount]) -> List<Headcount> {
  proved require counts.size == @layout.size
  claim result.size == @ages.size
  claim every group, ages in @ages { result[group].units == people_aged(ages, @layout, counts) }

  var sums = List<Headcount>()
  for at, count in counts {
    invariant sums.size == groups_in(@starts, at)
    invariant every group, ages in @ages {
      people_aged(ages, @layout, counts[..at])
        == if group < sums.size { sums[group].units } else { 0 }
    }

    if @starts[at] { sums.push(count) } else { sums[sums.size - 1] += count }
  }

  sums
}

// Each group of `shown` has the people of just the bands that its label names.
pub spec fn is_grouped(shown: Population, by_band: Population, grouping: Grouping) -> Bool {
  shown.female.size == grouping.ages.size and every group, ages in grouping.ages {
    shown.female[group].units == people_aged(ages, grouping.layout, by_band.female)
      and shown.male[group].units == people_aged(ages, grouping.layout, by_band.male)
  }
}

pub fn Grouping.apply(self, population: Population) -> Population {
  proved require population.female.size == @layout.size

  claim is_grouped(result, population, self)
  claim result.female.sum() == population.female.sum()
  claim result.male.sum() == population.male.sum()

  Population { female: @add_up(population.female), male: @add_up(population.male) }
}
