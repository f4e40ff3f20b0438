// Files in each encoding, and damaged ones.
import server/scenarios { CommandResult, write_file }
import ./command { cohort, failure, files_of, village_totals, with_village }
import ../county { County }
import ../saving { Format, saved }
import ../tables { Kind }
import ../village

// A character that's typed by mistake, anywhere in one of the four tables.
data Typo { file: u8, at: u16, byte: u8 }

test "the same text gives the same answer or message in any encoding" (
  place: County,
  seed: u64,
  formats: [Format; 4],
  typo: Typo?,
) with scenarios {
  var files = files_of(place.sources(seed))
  for edit file in files { file.1 = file.1.trim_prefix("\u{feff}") }
  if typo is some(slip) {
    edit text = files[slip.file % 4].1
    var chars = text.char_list()
    chars.insert(Int(slip.at) % chars.size, saving.windows_char(slip.byte))
    text = Text.from_chars(chars)
  }

  with_village(() => {
    for (name, text) in files { write_file(name, text) }
    in_utf8 = cohort("--step {place.step}")
    for at, (name, text) in files { write_file(name, saved(text, formats[at])) }
    expect cohort("--step {place.step}") == in_utf8
  })
}

test "an accent in a column that isn't read is ignored, in UTF-8 or Windows-1252" with scenarios {
  county_name: List<u8> = each(copy "Doña Ana".bytes, concat(["Do", [0xf1], "a Ana"]))
  with_village(() => {
    rows = ["0 to 19,100,110,", "20 to 39,200,190,", "40+,300,250,"]
    body = rows.flat_map(row => concat([row, county_name, "\r\n"]))
    write_file("p.csv", concat(["age,female,male,county\r\n", body]))
    expect cohort("--csv totals") == CommandResult { stdout: village_totals }
  })
}

test "no character is dropped from an age or a figure, in any table or encoding" with scenarios {
  kind = each(Kind.all)
  format = each(Format.all)
  (name, text) = files_of(village.sources())[Int(kind)]
  line = if kind is :survival { 5 } else { 4 }
  column = if kind is :fertility { "annual_rate" } else { "female" }
  figure = text.lines()[line - 1].split(',').get(1) else panic("the row has a figure")
  with_village(() => {
    for stray in ["é", "\u{a0}"] {
      for (row, blamed) in [
        ("4{stray}0+,{figure}", "age is \"4{stray}0+\""),
        ("40+,0{stray}{figure}", "{column} is \"0{stray}{figure}\""),
      ] {
        write_file(name, saved(text.replace("40+,{figure}", row), format))
        refused = cohort("")
        expect refused.exit_code == 2 and refused.stdout == ""
        expect refused.stderr.starts_with("cohort: {kind.name} table {name}, line {line}: {blamed}")
      }
    }
  })
}

test "a damaged file is named, whichever table it is" with scenarios {
  (name, text) = files_of(village.sources())[each(0..4)]
  with_village(() => {
    write_file(name, saved(text, :utf16_little) + ['0'])
    expect cohort("")
      == failure(2, "\"{name}\" is damaged: it starts as UTF-16, but isn't valid UTF-16 text")
    write_file(name, saved(text, :windows_1252) + [0x81])
    expect cohort("")
      == failure(2, "\"{name}\" is damaged: it isn't UTF-8, UTF-16 or Windows-1252 text")
  })
}
