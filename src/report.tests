test "numbers are shown to the chosen places" {
  expect Style { decimals: 0 }.number(1234567.6) == "1,234,568"
  expect Style { decimals: 2 }.number(-1234.5) == "-1,234.50"
  expect Style { decimals: 6 }.number(0.123456) == "0.123456"
  expect Style { decimals: 1 }.number(-0.04) == "0.0"
}

test "a printed number is the one whose balance was checked" (units: i32, decimals: Decimals) {
  checked = balance.rounded(People.units(Int(units) * 1001), decimals)
  expect People.read(Style { decimals }.number(checked).replace(",", "")) == checked
}
