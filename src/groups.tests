import ./numbers { People }

fn grouping(splits: [Age]) -> Grouping {
  layout = "0-4 5-9 10-14 15+".words().map(label => bands.parse(label) else panic("not a band"))
  Grouping.new(layout, splits)
}

fn labels(splits: [Age]) -> Text { grouping(splits).ages.map(band => band.label()).join(", ") }

test "groups start at the splits, in whatever order they're given" {
  expect labels([]) == "0 to 4, 5 to 9, 10 to 14, 15+"
  expect labels([15, 5, 5]) == "0 to 4, 5 to 14, 15+"
  expect labels([10]) == "0 to 9, 10+"
  expect labels([0]) == "0+"
}

test "a group has the people of its bands" {
  population = Population { female: [1, 2, 4, 8], male: [10, 20, 40, 80] }
  expect grouping([5, 15]).apply(population) == Population { female: [1, 6, 8], male: [10, 60, 80] }
  expect grouping([]).apply(population) == population
}

test "a band can't be split" {
  expect grouping([5, 7]) fails NotAnEdge { age: 7 }
  expect grouping([20]) fails NotAnEdge { age: 20 }
}

test "every choice of splits gives each group the bands that its label names" {
  edges: List<Age> = [0, 5, 10, 15]
  splits = edges.filter(_ => each(false, true))
  chosen = grouping(splits)
  counts = chosen.apply(Population { female: [1, 2, 4, 8], male: [0, 0, 0, 0] }).female
  for group, ages in chosen.ages {
    named = [0, 1, 2, 3].filter(band => ages.first <= band * 5 <= (ages.last else 15))
    expect counts[group] == People(named.sum(band => 1 << band))
  }
}
