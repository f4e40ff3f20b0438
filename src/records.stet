// Cuts a table's text into records. A line is what a line end finishes, and a record is the cells
// of the header or of one row. A record covers several lines if a quoted cell has line ends in it.
import csv
import ./tables { Kind, TableError }

// The cells don't have the spaces that were around them. `quoted_lines` has the whole of each line
// after the record's first, all of which begin inside a quoted cell.
pub data Record { first_line: Int, cells: List<Text>, quoted_lines: List<Text> }

// Walks through a file's lines, each of which ends in LF, CR LF or CR. `rest` starts at `number`.
data Cursor { rest: Str, number: Int = 1 }

const line_breaks = ascii_set("\r\n")

fn Cursor.line(self) -> Str { @rest[..(@rest.find_in(line_breaks) else @rest.size)] }

// Moves to the next line, and returns the line end that it passed.
fn Cursor.advance(edit self) -> Str {
  at = @line().size
  next = if @rest[at..].starts_with("\r\n") { at + 2 } else { at + 1 }
  end = @rest[at..next]
  @rest = @rest[next..]
  @number += 1
  end
}

// Makes the record that starts on `first_line`, from cells that have LF for each of its line ends.
fn Cursor.record_at(edit self, first_line: Int, parsed: [Text]) -> Record {
  var quoted_lines = List<Text>()
  cells = parsed.map(cell => {
    if not cell.has('\n') { return Text(cell.trim()) }
    while @number < first_line { _ = @advance() }

    // A message shows a cell as it was written, so it gets its own line ends back.
    var written = ""
    for at, part in cell.split('\n') {
      if at > 0 {
        written.add(@advance())
        quoted_lines.push(@line())
      }

      written.add(part)
    }

    Text(written.trim())
  })

  Record { first_line, cells, quoted_lines }
}

// Returns the records that aren't blank, starting with the header.
pub fn split(kind: Kind, text: Str) -> List<Record> {
  // The CSV reader doesn't count every CR as a line end, so it's only given LF.
  with_lf = text.replace("\r\n", "\n").replace("\r", "\n")

  // A stray quote stays in its cell, so it's still refused in an age or a figure.
  leniency = csv.Leniency { quotes: :allow_stray, trim_around_quotes: true }
  strict = csv.repair(with_lf, ',', leniency)
  var reader = csv.reader(strict, ','), cursor = Cursor { rest: text }, records = List<Record>()
  {
    while reader.next() {
      // A spreadsheet exports an empty row as a line of commas.
      if reader.row.all(cell => cell.is_blank()) { continue }
      records.push(cursor.record_at(reader.line, reader.row))
    }
  } catch csv.ParseError(e) {
    fail TableError { kind, line: e.line, message: "{e.kind.message()}" }
  }

  records
}
