test "a set applies from its own year until the next set's" {
  timeline = Timeline { years: [-10, 2025, 2045], sets: [0, 0, 0] }
  (year, at) = each((-10, 0), (2024, 0), (2025, 1), (2044, 1), (2045, 2), (Int.max_value(), 2))
  expect timeline.latest(year) == at
}
