fn schedule(take migration: List<People>) -> Schedule {
  Schedule { newborn_survival: 0.9, survival: [0.9, 0.8, 0.5], migration }
}

test "survivors move up, babies fill the youngest band and the oldest keeps its own" {
  expect advance([100, 200, 300], 50, schedule([0, 0, 0]))
    == Outcome { end: [45, 90, 310], deaths: 205 }
}

test "migrants arrive at the end, so none of them die or move up" {
  expect advance([100, 200, 300], 50, schedule([5, -10, 1000]))
    == Outcome { end: [50, 80, 1310], deaths: 205 }
}

test "a lone band is both the youngest and the oldest" {
  lone = Schedule { newborn_survival: 0.9, survival: [0.5], migration: [1] }
  expect advance([100], 10, lone) == Outcome { end: [60], deaths: 51 }
}

test "a band may be emptied, but not go below zero" {
  expect advance([100, 200, 300], 50, schedule([0, -90, 0])).end[1] == 0
  expect advance([100, 200, 300], 50, schedule([0, -90.000001, -400])) fails Shortfall {
    band: 1,
    would_be: -0.000001,
  }
}
