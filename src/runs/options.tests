// Options that are out of range or repeated.
import server/scenarios { CommandResult, run_command, write_file }
import ./command { cohort, failure, usual, with_village }

fn given_twice(name: Str) -> CommandResult { failure(2, "{name} was given twice (see --help)") }

test "options are checked" with scenarios {
  (name, value) = each(
    ("--girl-share", "48.8"),
    ("--girl-share", "nan"),
    ("--step", "0"),
    ("--periods", "0"),
    ("--tolerance", "-1"),
    ("--tolerance", "1e13"),
    ("--decimals", "7"),
    ("--interpolate", "population"),
    ("--fertility-scale", "10.5"),
    ("--fertility-scale", "10.0000000000001"),
    ("--fertility-scale", "-0.1"),
    ("--fertility-scale", "nan"),
    ("--fertility-scale", "inf"),
    ("--fertility-scale", "80%"),
  )
  with_village(() => {
    refused = cohort("{name} {value}")
    expect refused.exit_code == 2 and refused.stdout == "" and refused.stderr.contains(name)
  })
}

test "a second table doesn't replace the first" with scenarios {
  with_village(() => {
    write_file("abroad.csv", "age,female,male\n0 to 19,5,5\n20 to 39,20,20\n40+,0,0\n")
    expect cohort("--migration m.csv --migration abroad.csv --csv totals")
      == given_twice("--migration")
  })
}

test "a second factor doesn't replace the first" with scenarios {
  with_village(() => {
    expect cohort("--fertility-scale 3 --fertility-scale 0.8") == given_twice("--fertility-scale")
  })
}

test "an option that takes one value is refused if it's repeated, even with the same value"
    with scenarios {
  every_option = "{usual} --decimals 1 --fertility-scale 0.8 --csv totals"
  words = every_option.words().list()
  at = 2 * each(0..words.size / 2)
  with_village(() => {
    expect run_command(every_option).exit_code == 0
    expect run_command("{every_option} {words[at]}{each(" ", "=")}{words[at + 1]}")
      == given_twice(words[at])
  })
}

test "--split-at and --interpolate may be repeated, even with the same value" with scenarios {
  option = each("--split-at 20", "--interpolate survival")
  with_village(() => {
    expect cohort(option).exit_code == 0 and cohort("{option} {option}") == cohort(option)
  })
}
