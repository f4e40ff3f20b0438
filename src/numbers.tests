test "numbers are read exactly, in the forms that programs export" {
  expect parse<People>("999999999999.999999") == 999_999_999_999.999999
  expect parse<People>("-12") == -12
  expect parse<People>("1e+05") == 100_000
  expect parse<Ratio>(".5") == 0.5
}

test "an exponent may have four digits, as Pascal programs write it" {
  expect parse<People>("2.71000000000000E+0003") == 2710
  expect parse<Ratio>("9.60000000000000E-0002") == 0.096
}

test "extra decimal places are rounded" {
  expect parse<Ratio>("0.66666666666666663") == 0.666666666667
  expect parse<People>("0.0000019") == 0.000002
  expect parse<People>(each("-4e-7", "5e-7", "1e-9999", "0e9999")) == 0
}

test "a number with more digits than a float holds is rounded just once" {
  expect parse<People>("123456789012.1234564") == 123_456_789_012.123456
  expect parse<People>("2.00000050000000000001") == 2.000001
  expect parse<People>(each("9223372036854.7758075", "99999999999999.0000001")) is none
}

test "reading rounds as the arithmetic does" (billionths: Int, is_tie: Bool) {
  exact = if is_tie { billionths / 2000 * 1000 + 500 } else { billionths }
  text = each("{exact}e-9", decimal.text(exact, 9))
  expect parse<People>(text) == People.from_ratio(exact, 1_000_000_000, :half_even)
}

type Zeros = Int where 0 <= it <= 25

test "a number's value doesn't depend on its zeros, or on where its point is" (
  millionths: Int,
  zeros: [Zeros; 3],
  point: u8,
) {
  sign = if millionths < 0 { "-" } else { "" }
  digits = "0".repeat(zeros[0]) + "{millionths}".trim_prefix("-") + "0".repeat(zeros[1])
  at = Int(point) % (digits.size + 1)
  power = digits.size - at - zeros[1] - 6
  exponent = "{if power < 0 { "-" } else { "+" }}{power.abs().zero_pad(zeros[2])}"
  expect parse<People>("{sign}{digits[..at]}.{digits[at..]}E{exponent}") == People.units(millionths)
}

test "anything else isn't a number" {
  expect parse<People>(each("", "many", "1,200", "5%", "nan", "inf", "1e13", "1e999")) is none
}

test "a share of a group" {
  expect share_of(200, 0.985) == 197
  expect share_of(max_people, 1) == max_people
  expect share_of(0.000003, 0.5) == 0.000002
}
