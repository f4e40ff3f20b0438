test "numbers are read exactly, in the forms that programs export" {
  expect parse<People>("999999999999.999999") == 999_999_999_999.999999
  expect parse<People>("-12") == -12
  expect parse<People>("1e+05") == 100_000
  expect parse<Ratio>(".5") == 0.5
}

test "extra decimal places are rounded" {
  expect parse<Ratio>("0.66666666666666663") == 0.666666666667
  expect parse<People>("0.0000019", :floor) == 0.000001
}

test "anything else isn't a number" {
  expect parse<People>(each("", "many", "1,200", "5%", "nan", "inf", "1e13", "1e999")) is none
}

test "a share of a group" {
  expect share_of(200, 0.985) == 197
  expect share_of(max_people, 1) == max_people
  expect share_of(0.000003, 0.5) == 0.000002
}
