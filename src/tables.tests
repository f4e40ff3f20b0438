import ./reading { problem, sets_in }

test "a bad cell is named, with its line" {
  expect problem("age,female\n0-4,1\n\n5+,-2\n") == `4: female is "-2", which isn't 0 or more`
  expect problem("age,female\n0+,\n")
    == `2: female is "", which isn't a number of people, such as 1200 or 35.5`
  expect problem("age,female\n9-May,1\n")
    == `2: age is "9-May", which isn't an age band, such as 5-9, 5 to 9, 7 or 85+`
}

fn cell(text: Str) -> Cell { Cell { kind: :survival, line: 2, column: "male", text } }

test "fractions and rates have ranges" {
  expect cell("0").fraction() == 0 and cell("1").fraction() == 1
  expect cell(each("1.000000000001", "-0.1", "95%")).fraction() fails TableError { .. }
  expect cell("0").rate() == 0 and cell("1").rate() == 1
  expect cell(each("1.5", "-0.1")).rate() fails TableError { .. }
}

test "a rate is rounded to 12 places before its range is checked" {
  expect cell(each("1.0000000000004", "1.0000000000005")).rate() == 1
  expect cell("-0.0000000000004").rate() == 0
  expect cell(each("1.00000000000051", "1.000000000001")).rate() fails TableError { .. }
}

test "only a rate that's too high is blamed on its units" {
  (text, wanted) = each(
    ("-0.1", "0 or more"),
    ("-1e30", "a decimal number, such as 0.95"),
    ("9.6%", "a decimal number, such as 0.95"),
    ("1e30", "from 0 to 1: rates are births per woman per year, not per 1,000"),
  )
  expect cell(text).rate() fails TableError { message, .. } and message.ends_with("isn't {wanted}")
}

test "a year is digits with an optional minus sign" {
  year = each(
    "",
    "-",
    "+2025",
    "--5",
    "2025.0",
    "2e3",
    "2_025",
    "20 25",
    "0x10",
    "2025-30",
    "9223372036854775808",
  )
  expect sets_in(:fertility, "age,from_year\n0,2025\n1+,{year}\n") fails TableError {
    line,
    message,
    ..,
  }
    and line == 3
    and message == "from_year is \"{year}\", which isn't a year, such as 2025 or -10"
}

test "any start year can be written as a from_year" (year: Int) {
  expect sets_in(:fertility, "age,from_year\n0+,{year}\n") == [(year, [2])]
}
