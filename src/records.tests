import ./reading { LineEnd, counts, problem }

test "a spreadsheet's export is read" {
  expect counts("\u{feff}Age, Female\r\n0 to 4, 1.5\r\n\r\n\"5+\",2\r\n,\r\n") == [1.5, 2]
}

test "lines may end in CR, as a Mac's spreadsheet writes them, or in CR CR LF" {
  // CR CR LF is two line ends, with a blank row between them.
  (line_end, bad_line) = each(("\r", 4), ("\r\r\n", 7))
  expect counts("age,female\n0-4,1\n5+,2\n".replace("\n", line_end)) == [1, 2]
  expect problem("age,female\n0-4,1\n\n5+,-2\n".replace("\n", line_end))
    == "{bad_line}: female is \"-2\", which isn't 0 or more"
}

test "a line that ends differently from the rest doesn't lose or join a row" {
  expect counts("age,female,note\n0-4,1,a\r5+,2,b\n") == [1, 2]
  expect problem("age,female\n0+,1\r2\n")
    == "3: a row has a different number of cells than the header"
}

// A row whose note has a line end for each of `breaks`.
data NotedRow { breaks: List<LineEnd>, end: LineEnd }

test "each line end counts as one, and stays in its cell only inside quotes" (
  rows: List<NotedRow>,
) {
  var text = "", expected = List<(Int, List<Text>)>(), number = 1
  for row in rows {
    note = "a" + row.breaks.map(end => "{end.text}b").join("")
    text.add("\"{note}\",{number}{row.end.text}")
    expected.push((number, [note, "{number}"]))
    number += 1 + row.breaks.size
  }

  expect split(:population, text).map(record => (record.first_line, record.cells)) == expected
  expect split(:population, "{text}\"open") fails TableError { line, .. } and line == number
}

// Any of what CSV gives a meaning to, and a digit for all the rest.
table Mark | text: Str {
  comma    | ","
  quote    | "\""
  space    | " "
  digit    | "0"
}

// Each row's line and cells, with LF for any line end in them, or else the fault and its line.
fn rows_or_fault(text: Str) -> Text {
  records = split(:population, text) catch e { return "{e.line else 0}: {e.message}" }
  rows = records.map(record => "{record.first_line}: {record.cells.join("|")};")
  rows.join("").replace("\r\n", "\n").replace("\r", "\n")
}

test "any text has the same rows or fault, whichever line ends it has" (
  lines: List<(List<Mark>, LineEnd)>,
) {
  var plain = "", mixed = ""
  for (marks, end) in lines {
    line = marks.map(mark => mark.text).join("")
    plain.add("{line}\n")
    mixed.add(line)

    // An LF straight after a CR would make one line end of the two.
    mixed.add(if end is :lf and mixed.ends_with("\r") { "\r\n" } else { end.text })
  }

  expect rows_or_fault(mixed) == rows_or_fault(plain)
}

test "a last line with no line end is read, even if it was cut off inside its number" {
  expect counts("age,female\n0-4,2710\n5+,28") == [2710, 28]
}

test "a blank row is ignored, wherever it is and however many cells it has" {
  blank = each("", "  ", "\t", ",", " , ,,")
  expect counts("{blank}\nage,female\n0-4,1\n{blank}\n5+,2\n{blank}") == [1, 2]
}

test "spaces around a quoted cell are ignored" {
  expect counts("\u{feff}\"age\", \"female\", note\n \"0+\" , \"1\" , \"a, b\"\n") == [1]
}

test "a quote in a column that isn't read is ignored" {
  note = each(`the "baby bust" years`, `"est." only`, `5" of rain`)
  expect counts("age,note,female\n0-4,{note},1\n5+,{note},2\n") == [1, 2]
}

test "a stray quote doesn't pass for part of a figure, or hide a row" {
  figure = each(`1"2`, `"1"2`, `12"`)
  expect problem("age,female\n0+,{figure}\n")
    == "2: female is \"{figure}\", which isn't a number of people, such as 1200 or 35.5"
  expect problem("age,female,note\n0+,1,\"a\n0+,2,\"b\n")
    == "3: there's text after a cell's closing quote"
}

test "an open quote doesn't swallow the rows after it" {
  expect problem("age,female,note\n0+,1, \"a\n5+,2,b\n") == "2: a quote isn't closed"
}
