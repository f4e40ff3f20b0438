import ./reading { LineEnd, counts, problem, sets_in }

table AgeCell | text: Str {
  range       | "5-9"
  spaced      | " 5 to 9 "
  single      | "7"
  open        | "85+"
  newborn     | "Newborn"
}

// A row as it's typed, on one line. Its note is a ditto mark or a word.
data TypedRow { age: AgeCell, is_ditto: Bool, end: LineEnd }

fn with_note(age: Str, figure: Str, note: Str, note_at: Int) -> Text {
  var cells: List<Str> = [figure, age]
  cells.insert(note_at, note)
  cells.join(",")
}

test "every row that's typed is read, or else the line that a quote spoils is named" (
  kind: Kind,
  rows: List<TypedRow>,
) {
  note_at = each(0..3)
  var text = with_note("Age", "female", "note", note_at) + "\n", dittos = List<Int>()
  for at, row in rows {
    note = if row.is_ditto { "\"" } else { "census" }
    text.add(with_note(row.age.text, "{at}", note, note_at) + row.end.text)
    if row.is_ditto { dittos.push(at + 2) }
  }

  found = read_rows(kind, text, ["female"]) catch e {
    last = dittos.last() else panic("a table with no quotes was refused")
    expect "{e.line else 0}: {e.message}"
      == if dittos.size % 2 == 1 {
        "{last}: a quote isn't closed"
      } else {
        "{dittos[0] + 1}: {swallowed}"
      }

    return
  }

  expect found.map(row => row.figures[0].text) == List.filled_by(rows.size, at => "{at}")
}

const swallowed = "this line looks like a row, but a quote has swallowed it"

test "a line inside a quote is only refused with as many pieces as headings, and an age" {
  (inside, expected) = each(
    ("x, 5+ ,", "4: {swallowed}"),
    (",NEWBORN,x", "4: {swallowed}"),
    ("x,5+", "none"),
    ("x,5+,,", "none"),
    ("5+,x,5+", "none"),
    ("x,9-5,", "none"),
    ("x,,", "none"),
  )
  expect problem("female,age,note\n1,0+,\"a\nb\n{inside}\nc\"\n") == expected
}

test "a quote in the header doesn't swallow a row" {
  expect problem("\nage,female,\"note\n0+,1,a\"\n0+,2,b\n") == "3: {swallowed}"
}

test "the line that closes a note can look like a row too" {
  expect problem("note,age,female\n\"Source:\nthe census\",0+,1\n") == "3: {swallowed}"
  expect counts("age,female,note\n0+,1,\"Source:\nthe census\"\n") == [1]
}

test "a bad cell is named, with its line" {
  expect problem("age,female\n0-4,1\n\n5+,-2\n") == `4: female is "-2", which isn't 0 or more`
  expect problem("age,female\n0+,\n")
    == `2: female is "", which isn't a number of people, such as 1200 or 35.5`
  expect problem("age,female\n9-May,1\n")
    == `2: age is "9-May", which isn't an age band, such as 5-9, 5 to 9, 7 or 85+`
}

test "a table of the wrong shape is refused" {
  expect problem("") == "0: the header has no column called age"
  expect problem("age,male\n0+,1\n") == "0: the header has no column called female"
  expect problem("age,female\n") == "0: there are no age bands"
  expect problem("age,female\n0+,1,200\n")
    == "2: a row has a different number of cells than the header"
  expect problem("age,female\n0-4,1\n5+,1\n0-4,1\n") == "0: the bands 0 to 4 and 0 to 4 overlap"
}

fn cell(text: Str) -> Cell { Cell { kind: :survival, line: 2, column: "male", text } }

test "fractions and rates have ranges" {
  expect cell("0").fraction() == 0 and cell("1").fraction() == 1
  expect cell(each("1.000000000001", "-0.1", "95%")).fraction() fails TableError { .. }
  expect cell("0").rate() == 0 and cell("1").rate() == 1
  expect cell(each("1.5", "-0.1")).rate() fails TableError { .. }
}

test "a rate is rounded to 12 places before its range is checked" {
  expect cell(each("1.0000000000004", "1.0000000000005")).rate() == 1
  expect cell("-0.0000000000004").rate() == 0
  expect cell(each("1.00000000000051", "1.000000000001")).rate() fails TableError { .. }
}

test "only a rate that's too high is blamed on its units" {
  (text, wanted) = each(
    ("-0.1", "0 or more"),
    ("-1e30", "a decimal number, such as 0.95"),
    ("9.6%", "a decimal number, such as 0.95"),
    ("1e30", "from 0 to 1: rates are births per woman per year, not per 1,000"),
  )
  expect cell(text).rate() fails TableError { message, .. } and message.ends_with("isn't {wanted}")
}

test "a year is digits with an optional minus sign" {
  year = each(
    "",
    "-",
    "+2025",
    "--5",
    "2025.0",
    "2e3",
    "2_025",
    "20 25",
    "0x10",
    "2025-30",
    "9223372036854775808",
  )
  expect sets_in(:fertility, "age,from_year\n0,2025\n1+,{year}\n") fails TableError {
    line,
    message,
    ..,
  }
    and line == 3
    and message == "from_year is \"{year}\", which isn't a year, such as 2025 or -10"
}

test "any start year can be written as a from_year" (year: Int) {
  expect sets_in(:fertility, "age,from_year\n0+,{year}\n") == [(year, [2])]
}
