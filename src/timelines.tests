test "a set applies from its own year until the next set's" {
  timeline = Timeline { years: [-10, 2025, 2045], sets: [0, 0, 0] }
  (year, at) = each((-10, 0), (2024, 0), (2025, 1), (2044, 1), (2045, 2), (Int.max_value(), 2))
  expect timeline.latest(year) == at
}

fn migrants_in(year: i128, years: [Int], sets: [People]) -> People {
  blend = Timeline { years, sets: copy sets, is_interpolated: true }.blend(year)
  blend.people(sets[blend.earlier], sets[blend.later])
}

test "an interpolated figure is on the line between its neighbors, and the last set holds" {
  (year, expected) = each((-10, 100), (-5, 50), (0, 0), (3, -30), (4, -40), (9999, -40))
  expect migrants_in(year, [-10, 0, 4], [100, 0, -40]) == People(expected)
}

test "the result is cut toward zero, and not the change" {
  expect migrants_in(2, [0, 3], [0, 10]) == 6.666666
  expect migrants_in(1, [0, 3], [10, 0]) == 6.666666
  expect migrants_in(1, [0, 3], [-10, 0]) == -6.666666
  expect migrants_in(each(1, 2), [0, 3], [-0.000001, 0.000001]) == 0
}

test "the furthest years and the largest figures don't overflow" {
  years = [Int.min_value(), Int.max_value()]
  sets = [-numbers.max_people, numbers.max_people]
  expect migrants_in(0, years, sets) == 0
  expect migrants_in(Int.max_value() - 1, years, sets) == 999_999_999_999.999999
  expect migrants_in(i128.max_value(), years, sets) == numbers.max_people
}
