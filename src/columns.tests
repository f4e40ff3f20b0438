import ./reading { counts, problem, sets_in }

test "rows and columns may come in any order" {
  expect counts("female,note,age\n3,x,10+\n1,y,0-4\n2,z,5-9\n") == [1, 2, 3]
}

test "only the columns that are read need headings of their own" {
  expect counts("note,age,Note,female,,\na,0+,b,1,,\n") == [1]
  expect problem("age,female,Female\n0+,1,2\n") == "1: two columns are called female"
  expect problem("\nage,female,age\n0+,1,0+\n") == "2: two columns are called age"
}

test "the population table ignores from_year" {
  expect sets_in(:population, "age,from_year,from_year\n0,2025,\n1+,soon,\n") == [(none, [2, 3])]
}

test "a table has one column of years at most" {
  expect sets_in(:migration, "from_year,age,FROM_YEAR\n1,0+,1\n") fails TableError { message, .. }
    and message == "two columns are called from_year"
}

// What might be typed or pasted in a heading, and is neither a letter from a to z nor a digit.
table Stray | text: Str {
  space     | " "
  no_break  | "\u{a0}"
  hyphen    | "-"
  underline | "_"
  quote     | "\""
  mark      | "ï»¿"
  accent    | "É"
}

// Spells "fromyear" with a capital for each bit of `capitals`, and the strays among its letters.
fn typed_heading(capitals: u8, strays: [(u8, Stray)]) -> Text {
  var parts = List<Text>()
  for at, letter in ["f", "r", "o", "m", "y", "e", "a", "r"] {
    parts.push(if ((capitals >> at) & 1) == 1 { letter.upper_ascii() } else { letter })
  }

  for (at, stray) in strays { parts.insert(Int(at) % (parts.size + 1), stray.text) }
  parts.join("")
}

fn headed(heading: Str) -> Text { "age,\"{heading.replace("\"", "\"\"")}\"\n0+,2045\n" }

test "years under a heading that spells fromyear are read or refused, and never ignored" (
  capitals: u8,
  strays: List<(u8, Stray)>,
) {
  kind = each(Kind.fertility, :survival, :migration)
  heading = typed_heading(capitals, each(strays, [(4, :underline)]))
  if heading.trim().lower_ascii() == "from_year" {
    expect sets_in(kind, headed(heading)) == [(2045, [2])]
  } else {
    expect sets_in(kind, headed(heading)) fails TableError { line, message, .. }
      and line == 1
      and message.starts_with("the heading \"{heading.trim()}\" should be from_year")
  }

  expect sets_in(:population, headed(heading)) == [(none, [2])]
}

test "a heading with other letters or a digit is ignored" {
  heading =
    each("year", "from", "from_years", "From Year 2", "0from_year", "year_from", "fröm_year")
  expect sets_in(each(Kind.all), headed(heading)) == [(none, [2])]
}

test "a heading that's nearly from_year is refused even beside the right one" {
  expect sets_in(:survival, "\nage,from_year,FromYear\n0+,2025,2045\n") fails TableError {
    line,
    ..,
  } and line == 2
}
