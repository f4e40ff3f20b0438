// Figures that change over the years, by from_year and --interpolate.
import server/scenarios { CommandResult, write_file }
import ./command {
  above_one, cohort, failure, fertility_from, improving_survival, totals_header, with_village,
  write_fertility, write_migration,
}

fn misspelled(table: Str, heading: Str) -> CommandResult {
  failure(
    2,
    "{table}, line 1: the heading \"{heading}\" should be from_year, with nothing else in it",
  )
}

test "a period uses each table's latest set" with scenarios {
  with_village(() => {
    write_fertility([(2065, "0.025"), (2005, "0.05"), (1985, "0.1")])
    write_migration([(2025, "10,-10"), (2045, "30,20"), (2065, "0,0"), (2105, "-900,-900")])
    expected = totals_header + """
      1,2025,2045,1150.0,145.0,452.2,0.0,842.8,0.0
      2,2045,2065,842.8,73.5,369.1,50.0,597.2,0.0
      3,2065,2085,597.2,25.2,258.0,0.0,364.4,0.0

      """
    expect cohort("--periods 3 --csv totals") == CommandResult { stdout: expected }
  })
}

test "a change can't fall inside a step, even one that isn't projected" with scenarios {
  year = each(2035, 2015, 3000, Int.min_value(), Int.max_value())
  with_village(() => {
    write_migration([(2025, "10,-10"), (year, "0,0")])
    expect cohort("--periods 3 --csv totals") == failure(
      2,
      "migration table m.csv, from_year {year}: "
        + "that isn't a whole number of 20-year steps from the start year, 2025, "
        + "so it needs --interpolate migration",
    )
  })
}

test "a table has to have figures by the start year" with scenarios {
  with_village(() => {
    write_fertility([(2045, "0.05"), (2065, "0.04")])
    expect cohort("--periods 3 {each("", "--interpolate fertility")}") == failure(
      2,
      "fertility table f.csv, from_year 2045: "
        + "the earliest year has to be the start year, 2025, or before it",
    )
  })
}

test "a from_year heading that's nearly right is refused" with scenarios {
  rows = "0 to 19,0,0,2025\n20 to 39,10,-10,2025\n40+,0,0,2025\n"
  for_2045 = ",age,annual_rate\n" + fertility_from(2045, "0.05")
  with_village(() => {
    write_file("m.csv", "age,female,male,from_year\u{a0}\n{rows}")
    expect cohort("--periods 1 --csv totals")
      == misspelled("migration table m.csv", "from_year\u{a0}")
    write_file("f.csv", "From Year{for_2045}")
    expect cohort("--periods 1 --csv totals") == misspelled("fertility table f.csv", "From Year")

    // The accent isn't UTF-8, so the byte-order mark is read as three letters of Windows-1252.
    noted = "\u{feff}from_year{for_2045}".replace("\n", ",x\n")
    write_file("f.csv", concat([noted.trim_end(), [0xe9]]))
    expect cohort("--periods 1 --csv totals") == misspelled("fertility table f.csv", "ï»¿from_year")
  })
}

test "a set that no period uses has to be whole, and is named by its year" with scenarios {
  (from, to, why) = each(
    ("2125,newborn,1,1\n", "", ": no row has the age newborn"),
    ("2125,40+", "2125,newborn,1,1\n2125,40+", ", line 9: a second newborn row"),
    ("2125,0 to 19,1,1\n", "", ": there's a gap: no band has ages 0 to 19"),
    ("2125,20 to 39", "2125,19 to 39", ": the bands 0 to 19 and 19 to 39 overlap"),
    ("20 to 39,1,0.9\n2125,40+", "20+", ": its bands end at 20+, but the population's end at 40+"),
    ("2125,0 to 19,1,1\n2125,20 to 39,1,0.9\n2125,40+,0.7,0.6", "", ": there are no age bands"),
  )
  with_village(() => {
    write_file("s.csv", improving_survival.replace("2065", "2125").replace(from, to))
    expect cohort("--periods 3 --csv totals")
      == failure(2, "survival table s.csv, from_year 2125{why}")
  })
}

test "a bad cell in any set is named by its line" with scenarios {
  with_village(() => {
    write_fertility([(2025, "0.05"), (2225, "1.5")])
    expect cohort("--periods 2 {each("", "--interpolate fertility")}")
      == failure(2, "fertility table f.csv, line 6: annual_rate is \"1.5\", {above_one}")
    write_file("f.csv", "from_year,age,annual_rate\n2025,0-19,0\n,20-39,0\n2025,40+,0\n")
    expect cohort("--periods 3") == failure(
      2,
      `fertility table f.csv, line 3: from_year is "", which isn't a year, such as 2025 or -10`,
    )
  })
}

test "migration's limit of a trillion is on each set" with scenarios {
  with_village(() => {
    write_migration([(2005, "5e11,-5e11"), (2025, "0,0"), (2125, "-5e11,5e11")])
    expect cohort("--periods 3").exit_code == 0
    write_migration([(2025, "0,0"), (2125, "-5e11,500000000000.000001")])
    expect cohort("--periods 3") == failure(
      2,
      "migration table m.csv, from_year 2125: its figures come to more than a trillion people",
    )
  })
}

test "only the table that's named is interpolated" with scenarios {
  with_village(() => {
    write_fertility([(2025, "0.05"), (2065, "0.1")])
    write_file("s.csv", improving_survival)
    expected = """
      year,age,female,male,total
      2025,0 to 19,100.0,110.0,210.0
      2025,20 to 39,200.0,190.0,390.0
      2025,40+,300.0,250.0,550.0
      2045,0 to 19,54.0,72.0,126.0
      2045,20 to 39,110.0,105.0,215.0
      2045,40+,330.0,277.0,607.0
      2065,0 to 19,31.2,44.3,75.4
      2065,20 to 39,64.0,67.0,131.0
      2065,40+,302.5,241.6,544.1
      2085,0 to 19,38.1,57.1,95.2
      2085,20 to 39,41.2,39.3,80.4
      2085,40+,275.8,205.3,481.0

      """
    expect cohort("--periods 3 --interpolate survival --csv ages")
      == CommandResult { stdout: expected }
  })
}

test "interpolating a table with one set or no years changes no figure" with scenarios {
  with_village(() => {
    all_three = "--interpolate fertility --interpolate survival --interpolate migration"
    unchanged = cohort("--periods 3")
    expect unchanged.exit_code == 0 and cohort("--periods 3 {all_three} {all_three}") == unchanged
    write_fertility([(2005, "0.05")])
    expect cohort("--periods 3") == unchanged and cohort("--periods 3 {all_three}") == unchanged
    write_fertility([(2020, "0.05")])
    expect cohort("--periods 3 {all_three}") == unchanged
    expect cohort("--periods 3 --interpolate survival --interpolate migration").exit_code == 2
  })
}
