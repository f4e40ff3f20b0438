import ./reading { sets_in }

test "rows with the same year are a set, in any order and however the year is spelled" {
  text = "age, From_Year\n0,2030\n0,-5\n0, 900\n1+,02030\n0,-0\n1+,-5\n1+,0\n"
  expect sets_in(each(Kind.fertility, :survival, :migration), text)
    == [(-5, [3, 7]), (0, [6, 8]), (900, [4]), (2030, [2, 5])]
}

test "a table with no years is one set" {
  expect sets_in(:survival, "age,year\n0,2025\n1+,2030\n") == [(none, [2, 3])]
  expect sets_in(:survival, "age,from_year\n") == [(none, [])]
}
