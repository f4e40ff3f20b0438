import ./reading { LineEnd, counts, problem }

test "a table of the wrong shape is refused" {
  expect problem("") == "0: the header has no column called age"
  expect problem("age,male\n0+,1\n") == "0: the header has no column called female"
  expect problem("age,female\n") == "0: there are no age bands"
  expect problem("age,female\n0+,1,200\n")
    == "2: a row has a different number of cells than the header"
  expect problem("age,female\n0-4,1\n5+,1\n0-4,1\n") == "0: the bands 0 to 4 and 0 to 4 overlap"
}

const swallowed = "this line looks like a row, but a quote has swallowed it"

test "a line inside a quote is only refused with as many pieces as headings, and an age" {
  (inside, expected) = each(
    ("x, 5+ ,", "4: {swallowed}"),
    (",NEWBORN,x", "4: {swallowed}"),
    ("x,5+", "none"),
    ("x,5+,,", "none"),
    ("5+,x,5+", "none"),
    ("x,9-5,", "none"),
    ("x,,", "none"),
  )
  expect problem("female,age,note\n1,0+,\"a\nb\n{inside}\nc\"\n") == expected
}

test "a quote in the header doesn't swallow a row" {
  expect problem("\nage,female,\"note\n0+,1,a\"\n0+,2,b\n") == "3: {swallowed}"
}

test "the line that closes a note can look like a row too" {
  expect problem("note,age,female\n\"Source:\nthe census\",0+,1\n") == "3: {swallowed}"
  expect counts("age,female,note\n0+,1,\"Source:\nthe census\"\n") == [1]
}

test "a swallowed row is reported before the headings that went with it" {
  expect problem("age,\"note,female\n0+,a\"\n") == "2: {swallowed}"
}

table AgeCell | text: Str {
  range       | "5-9"
  spaced      | " 5 to 9 "
  single      | "7"
  open        | "85+"
  newborn     | "Newborn"
}

// A row as it's typed, on one line. Its note is a ditto mark or a word.
data TypedRow { age: AgeCell, is_ditto: Bool, end: LineEnd }

fn with_note(age: Str, figure: Str, note: Str, note_at: Int) -> Text {
  var cells: List<Str> = [figure, age]
  cells.insert(note_at, note)
  cells.join(",")
}

test "every row that's typed is read, or else the line that a quote spoils is named" (
  kind: Kind,
  rows: List<TypedRow>,
) {
  note_at = each(0..3)
  var text = with_note("Age", "female", "note", note_at) + "\n", dittos = List<Int>()
  for at, row in rows {
    note = if row.is_ditto { "\"" } else { "census" }
    text.add(with_note(row.age.text, "{at}", note, note_at) + row.end.text)
    if row.is_ditto { dittos.push(at + 2) }
  }

  found = read_rows(kind, text, ["female"]) catch e {
    last = dittos.last() else panic("a table with no quotes was refused")
    expect "{e.line else 0}: {e.message}"
      == if dittos.size % 2 == 1 {
        "{last}: a quote isn't closed"
      } else {
        "{dittos[0] + 1}: {swallowed}"
      }

    return
  }

  expect found.map(row => row.figures[0].text) == List.filled_by(rows.size, at => "{at}")
}
