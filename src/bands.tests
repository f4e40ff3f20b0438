fn problem(labels: Str, step: Years) -> Text {
  bands = labels.words().map(label => parse(label) else panic("not a band"))
  check_layout(bands, step) catch e { return e.message() }
  "none"
}

test "each way to write a band" {
  expect parse(each("5-9", "5 - 9", "5 to 9", "05-09")) == Band { first: 5, last: 9 }
  expect parse("7") == Band { first: 7, last: 7 }
  expect parse("85+") == Band { first: 85, last: none }
}

test "what isn't a band" {
  expect parse(each("", "+", "-4", "5-", "9-5", "0-4+", "1-2-3", "2.5", "9-May")) is none
  expect parse("9223372036854775808+") is none
}

test "a band's label reads back" (band: Band) {
  if (band.last else band.first) >= band.first { expect parse(band.label()) == band }
}

test "good layouts" {
  expect problem("0-4 5-9 10+", 5) == "none"
  expect problem("0 1 2+", 1) == "none"
  expect problem("0+", 5) == "none"
}

test "each fault in a layout is named" {
  expect problem("", 5) == "there are no age bands"
  expect problem("0-5 5-10 10+", 5) == "the bands 0 to 5 and 5 to 10 overlap"
  expect problem("0-4 0-4 5+", 5) == "the bands 0 to 4 and 0 to 4 overlap"
  expect problem("0-4 5+ 10+", 5) == "the bands 5+ and 10+ overlap"
  expect problem("5-9 10+", 5) == "there's a gap: no band has ages 0 to 4"
  expect problem("0-4 6+", 5) == "there's a gap: no band has age 5"
  expect problem("0-4 5-9", 5) == "the oldest band, 5 to 9, has to be open-ended, as in 5+"
  expect problem("0 1-4 5+", 5) == "the band 0 isn't as wide as the step of 5 years"
  expect problem("0-4 5+", 1) == "the band 0 to 4 isn't as wide as the step of 1 year"
}

test "the largest age doesn't overflow" {
  expect problem("0-9223372036854775807 5+", 5)
    == "the bands 0 to 9223372036854775807 and 5+ overlap"
}
