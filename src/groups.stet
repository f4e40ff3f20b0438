// Joins bands into the wider groups that a planner asks about, such as children and retirees.
import ./bands { Age, Band }
import ./numbers { Headcount }
import ./projection { Population }

// `starts` says of each band whether a group starts with it.
pub type Grouping { starts: List<Bool>, pub readonly ages: List<Band> }

pub data NotAnEdge { age: Age }

// With no splits, each band is a group of its own.
pub fn Grouping.new(layout: [Band], splits: [Age]) -> Grouping {
  for age in splits {
    if not layout.any(band => band.first == age) { fail NotAnEdge { age } }
  }

  starts = layout.map(band => splits.is_empty() or band.first == 0 or splits.has(band.first))
  var ages = List<Band>()
  for at, band in layout {
    if starts[at] { ages.push(band) } else { ages[ages.size - 1].last = band.last }
  }

  Grouping { starts, ages }
}

fn Grouping.add_up(self, counts: [Headcount]) -> List<Headcount> {
  var sums = List<Headcount>()
  for at, count in counts {
    if @starts[at] { sums.push(count) } else { sums[sums.size - 1] += count }
  }

  sums
}

pub fn Grouping.apply(self, population: Population) -> Population {
  claim result.female.sum() == population.female.sum()
  claim result.male.sum() == population.male.sum()

  Population { female: @add_up(population.female), male: @add_up(population.male) }
}
