// These tests run the real main on a simulated machine.
import decimal
import server/scenarios { CommandResult, run_command, start_command, write_file }
import ./changes { Dates, Future, Hundredths, start_year }
import ./county { County }
import ./outlooks { Assumptions }
import ./projection { Population }
import ./saving { Format, saved }
import ./steady
import ./tables { Kind }
import ./village

// Each table's file name and text, in the order of Kind.
fn files_of(sources: Sources) -> List<(Text, Text)> {
  [
    ("p.csv", sources.population),
    ("f.csv", sources.fertility),
    ("s.csv", sources.survival),
    ("m.csv", sources.migration),
  ]
}

fn with_tables(sources: Sources, scene: fn()) {
  scenarios.run(main, autostart: false, () => {
    for (name, text) in files_of(sources) { write_file(name, text) }
    scene()
  })
}

// A test starts from the village's tables, and overwrites any that it's about.
fn with_village(scene: fn()) { with_tables(village.sources(), scene) }

const usual = "--population p.csv --fertility f.csv --survival s.csv --migration m.csv "
  + "--girl-share 0.4 --step 20 --periods 2 --tolerance 0.5 --start-year 2025"

// Runs the command with `options`, and with each of the usual ones that they don't name.
fn cohort(options: Str) -> CommandResult {
  var command = ""
  for pair in usual.words().list().chunks(2) {
    if not options.words().has(pair[0]) { command.add("{pair[0]} {pair[1]} ") }
  }

  run_command(command + options)
}

fn failure(exit_code: u8, message: Str) -> CommandResult {
  CommandResult { exit_code, stderr: "cohort: {message}\n" }
}

// The second period has (100 + 46.98) / 2 births, which is 73.49.
test "the village's projection" with scenarios {
  expected = """
    year       age  female   male  total
    2025   0 to 19   100.0  110.0  210.0
    2025  20 to 39   200.0  190.0  390.0
    2025       40+   300.0  250.0  550.0

    2045   0 to 19    52.2   69.6  121.8
    2045  20 to 39   100.0   83.0  183.0
    2045       40+   310.0  233.0  543.0

    2065   0 to 19    26.5   35.3   61.7
    2065  20 to 39    57.0   50.7  107.7
    2065       40+   235.0  151.3  386.3

    period  from    to    start  births  deaths  migration    end  imbalance
         1  2025  2045  1,150.0   145.0   452.2        5.0  847.8        0.0
         2  2045  2065    847.8    73.5   370.6        5.0  555.7        0.0

    """
  with_village(() => { expect cohort("") == CommandResult { stdout: expected } })
}

test "bands can be shown in wider groups" with scenarios {
  with_village(() => {
    expect cohort("--split-at 40").stdout
      .contains("2045  0 to 39   152.2  152.6  304.8\n2045      40+   310.0  233.0  543.0\n")
    expect cohort("--split-at 20 --split-at 65")
      == failure(2, "--split-at 65: no band starts at that age")
  })
}

test "either table can be printed as CSV" with scenarios {
  with_village(() => {
    expect cohort("--csv totals").stdout == village_totals
    expect cohort("--csv ages --periods 1 --split-at 20").stdout == """
      year,age,female,male,total
      2025,0 to 19,100.0,110.0,210.0
      2025,20+,500.0,440.0,940.0
      2045,0 to 19,52.2,69.6,121.8
      2045,20+,410.0,316.0,726.0

      """
  })
}

test "a group that would go negative stops the run" with scenarios {
  with_village(() => {
    write_file("m.csv", "age,female,male\n0-19,0,0\n20-39,-60,0\n40+,0,0\n")
    expect cohort("") == failure(
      1,
      "stopped in period 2 (years 2045 to 2065): "
        + "females aged 20 to 39 would number -13.02, as more leave than are there",
    )
    write_file("m.csv", "age,female,male\n0-19,0,0\n20-39,0,0\n40+,0,-234\n")
    expect cohort("") == failure(
      1,
      "stopped in period 1 (years 2025 to 2045): "
        + "males aged 40+ would number -1, as more leave than are there",
    )
  })
}

test "a period that's outside the tolerance stops the run" with scenarios {
  with_village(() => {
    expect cohort("--decimals 0") == failure(
      1,
      "stopped in period 2 (years 2045 to 2065): "
        + "with --decimals 0 its totals are out of balance by 1, "
        + "which is more than the tolerance of 0.5",
    )
    expect cohort("--decimals 0 --tolerance 0.9999999").stderr.ends_with("tolerance of 0.999999\n")
    expect cohort("--decimals 0 --tolerance 1").stdout.ends_with("556          1\n")
    expect cohort("--tolerance {each("0", "1e-9")}").stdout.ends_with(" 0.000000\n")
  })
}

test "runaway growth stops the run" with scenarios {
  with_village(() => {
    write_rates(["0", "1", "0"])
    expect cohort("--periods 100") == failure(
      1,
      "stopped in period 16 (years 2325 to 2345): "
        + "there would be more than a trillion people, which is too many to count",
    )
  })
}

test "the largest totals are checked, grouped and printed" with scenarios {
  with_village(() => {
    write_file("p.csv", "age,female,male\n0-19,0,0\n20-39,1e12,0\n40+,0,0\n")
    write_rates(["0", "0.1", "0"])
    write_file("s.csv", "age,female,male\nnewborn,0,0\n0-19,0,0\n20-39,0,0\n40+,0,0\n")
    write_file("m.csv", "age,female,male\n0-19,5e11,0\n20-39,0,0\n40+,0,5e11\n")
    largest = "--periods 1 --split-at 0 --decimals 0"
    trillion = 1_000_000_000_000
    expect cohort("{largest} --csv ages").stdout.ends_with(
      "2025,0+,{trillion},0,{trillion}\n2045,0+,{trillion / 2},{trillion / 2},{trillion}\n"
    )
    expect cohort("{largest} --csv totals").stdout
      .ends_with("2045,{trillion},{trillion},{2 * trillion},{trillion},{trillion},0\n")
  })
}

test "a bad table is named, and nothing is projected" with scenarios {
  with_village(() => {
    expect cohort("--step 5")
      == failure(2, "population table p.csv: the band 0 to 19 isn't as wide as the step of 5 years")
    expect cohort("--fertility p.csv")
      == failure(2, "fertility table p.csv: the header has no column called annual_rate")
    expect cohort("--migration s.csv") == failure(
      2,
      "migration table s.csv, line 2: "
        + `age is "newborn", which isn't an age band, such as 5-9, 5 to 9, 7 or 85+`,
    )
    expect cohort("--survival m.csv")
      == failure(2, "survival table m.csv: no row has the age newborn")
    expect cohort("--survival x") == failure(2, `"x": no such file or folder`)
  })
}

const above_one = "which isn't from 0 to 1: rates are births per woman per year, not per 1,000"

// Gives the village's three bands these birth rates.
fn write_rates(rates: [Str; 3]) {
  write_file("f.csv", "age,annual_rate\n0-19,{rates[0]}\n20-39,{rates[1]}\n40+,{rates[2]}\n")
}

const totals_header = "period,from,to,start,births,deaths,migration,end,imbalance\n"

// What `--csv totals` prints for the village as it is.
const village_totals = totals_header + """
  1,2025,2045,1150.0,145.0,452.2,5.0,847.8,0.0
  2,2045,2065,847.8,73.5,370.6,5.0,555.7,0.0

  """

test "a birth rate per 1,000 women is refused, and shown as it was written" with scenarios {
  rate = each("96", "0.96e2")
  with_village(() => {
    write_rates(["0", rate, "0"])
    expect cohort("--periods 1 --csv totals")
      == failure(2, "fertility table f.csv, line 3: annual_rate is \"{rate}\", {above_one}")
  })
}

test "a rate above 1 is refused even in a band with no women" with scenarios {
  with_village(() => {
    write_rates(["0", "0.05", "1.000000000001"])
    write_file("p.csv", "age,female,male\n0 to 19,100,100\n20 to 39,0,80\n40+,0,40\n")
    expect cohort("--periods 1 --csv totals")
      == failure(2, "fertility table f.csv, line 4: annual_rate is \"1.000000000001\", {above_one}")
  })
}

test "a rate of 1 a year is projected, however long the step is" with scenarios {
  with_village(() => {
    write_rates(["0", each("1", "1.0000000000004"), "0"])
    expect cohort("--periods 1 --csv totals") == CommandResult {
      stdout: totals_header + "1,2025,2045,1150.0,2900.0,893.0,5.0,3162.0,0.0\n",
    }

    expect cohort("--periods 1 --csv ages").stdout == """
      year,age,female,male,total
      2025,0 to 19,100.0,110.0,210.0
      2025,20 to 39,200.0,190.0,390.0
      2025,40+,300.0,250.0,550.0
      2045,0 to 19,1044.0,1392.0,2436.0
      2045,20 to 39,100.0,83.0,183.0
      2045,40+,310.0,233.0,543.0

      """
  })
}

test "an accent in a column that isn't read is ignored, in UTF-8 or Windows-1252" with scenarios {
  county_name: List<u8> = each(copy "Doña Ana".bytes, concat(["Do", [0xf1], "a Ana"]))
  with_village(() => {
    rows = ["0 to 19,100,110,", "20 to 39,200,190,", "40+,300,250,"]
    body = rows.flat_map(row => concat([row, county_name, "\r\n"]))
    write_file("p.csv", concat(["age,female,male,county\r\n", body]))
    expect cohort("--csv totals") == CommandResult { stdout: village_totals }
  })
}

test "a table may mix its line ends" with scenarios {
  with_village(() => {
    write_file("p.csv", "age,female,male\n0 to 19,100,110\r20 to 39,200,190\r40+,300,250\r")
    write_file(
      "s.csv",
      "age,female,male\r\nnewborn,0.9,0.8\r0 to 19,0.9,0.8\n20 to 39,0.8,0.7\r40+,0.5,0.4\r\n",
    )
    expect cohort("--csv totals") == CommandResult { stdout: village_totals }
  })
}

test "a fault after a note of two lines is named by its own line" with scenarios {
  (row, why) = each(
    ("20 to 39,x,80,", `female is "x", which isn't a number of people, such as 1200 or 35.5`),
    (`20 to 39,80,80,"c`, "a quote isn't closed"),
  )
  lines: List<Str> = ["age,female,male,note", `0 to 19,100,100,"a`, `b"`, row, "40+,60,40,", ""]
  with_village(() => {
    write_file("p.csv", lines.join(each("\n", "\r\n", "\r")))
    expect cohort("--periods 1 --csv totals") == failure(2, "population table p.csv, line 4: {why}")
  })
}

// Rows for the village's three bands in one year, with these figures for the middle band.
fn fertility_from(year: Int, rate: Str) -> Text {
  "{year},0 to 19,0\n{year},20 to 39,{rate}\n{year},40+,0\n"
}

fn migration_from(year: Int, both_sexes: Str) -> Text {
  "{year},0 to 19,0,0\n{year},20 to 39,{both_sexes}\n{year},40+,0,0\n"
}

fn write_fertility(sets: [(Int, Str)]) {
  rows = sets.map(((year, rate)) => fertility_from(year, rate))
  write_file("f.csv", "from_year,age,annual_rate\n" + rows.join(""))
}

fn write_migration(sets: [(Int, Str)]) {
  rows = sets.map(((year, both_sexes)) => migration_from(year, both_sexes))
  write_file("m.csv", "from_year,age,female,male\n" + rows.join(""))
}

const improving_survival = """
  from_year,age,female,male
  2025,newborn,0.9,0.8
  2025,0 to 19,1,1
  2025,20 to 39,0.9,0.8
  2025,40+,0.5,0.5
  2065,newborn,1,1
  2065,0 to 19,1,1
  2065,20 to 39,1,0.9
  2065,40+,0.7,0.6

  """

test "a period uses each table's latest set" with scenarios {
  with_village(() => {
    write_fertility([(2065, "0.025"), (2005, "0.05"), (1985, "0.1")])
    write_migration([(2025, "10,-10"), (2045, "30,20"), (2065, "0,0"), (2105, "-900,-900")])
    expected = totals_header + """
      1,2025,2045,1150.0,145.0,452.2,0.0,842.8,0.0
      2,2045,2065,842.8,73.5,369.1,50.0,597.2,0.0
      3,2065,2085,597.2,25.2,258.0,0.0,364.4,0.0

      """
    expect cohort("--periods 3 --csv totals") == CommandResult { stdout: expected }
  })
}

test "a change can't fall inside a step, even one that isn't projected" with scenarios {
  year = each(2035, 2015, 3000, Int.min_value(), Int.max_value())
  with_village(() => {
    write_migration([(2025, "10,-10"), (year, "0,0")])
    expect cohort("--periods 3 --csv totals") == failure(
      2,
      "migration table m.csv, from_year {year}: "
        + "that isn't a whole number of 20-year steps from the start year, 2025, "
        + "so it needs --interpolate migration",
    )
  })
}

test "a table has to have figures by the start year" with scenarios {
  with_village(() => {
    write_fertility([(2045, "0.05"), (2065, "0.04")])
    expect cohort("--periods 3 {each("", "--interpolate fertility")}") == failure(
      2,
      "fertility table f.csv, from_year 2045: "
        + "the earliest year has to be the start year, 2025, or before it",
    )
  })
}

fn misspelled(table: Str, heading: Str) -> CommandResult {
  failure(
    2,
    "{table}, line 1: the heading \"{heading}\" should be from_year, with nothing else in it",
  )
}

test "a from_year heading that's nearly right is refused" with scenarios {
  rows = "0 to 19,0,0,2025\n20 to 39,10,-10,2025\n40+,0,0,2025\n"
  for_2045 = ",age,annual_rate\n" + fertility_from(2045, "0.05")
  with_village(() => {
    write_file("m.csv", "age,female,male,from_year\u{a0}\n{rows}")
    expect cohort("--periods 1 --csv totals")
      == misspelled("migration table m.csv", "from_year\u{a0}")
    write_file("f.csv", "From Year{for_2045}")
    expect cohort("--periods 1 --csv totals") == misspelled("fertility table f.csv", "From Year")

    // The accent isn't UTF-8, so the byte-order mark is read as three letters of Windows-1252.
    noted = "\u{feff}from_year{for_2045}".replace("\n", ",x\n")
    write_file("f.csv", concat([noted.trim_end(), [0xe9]]))
    expect cohort("--periods 1 --csv totals") == misspelled("fertility table f.csv", "ï»¿from_year")
  })
}

const swallowed = "this line looks like a row, but a quote has swallowed it"

test "two ditto marks don't hide a set" with scenarios {
  with_village(() => {
    write_file(
      "s.csv",
      """
        from_year,note,age,female,male
        2025,,newborn,1,1
        2025,,0 to 19,1,1
        2025,,20 to 39,0.9,0.8
        2025,"approx,40+,0.5,0.5
        2045,,newborn,1,1
        2045,,0 to 19,1,1
        2045,,20 to 39,1,1
        2045,",40+,0.6,0.6

        """,
    )
    expect cohort("--periods 3") == failure(2, "survival table s.csv, line 6: {swallowed}")
    write_file(
      "f.csv",
      """
        from_year,age,annual_rate,note
        2025,0 to 19,0,
        2025,20 to 39,0.05,
        2025,40+,0,"
        2045,0 to 19,0,
        2045,20 to 39,0.01,
        2045,40+,0,"

        """,
    )
    expect cohort("--periods 3") == failure(2, "fertility table f.csv, line 5: {swallowed}")
  })
}

test "other notes of several lines are accepted, and other headings are ignored" with scenarios {
  with_village(() => {
    write_file(
      "p.csv",
      "From Year,age,female,male\n2025,0 to 19,100,110\n2025,20 to 39,200,190\n2025,40+,300,250\n",
    )
    write_file(
      "m.csv",
      "year,age,female,male\n2020,0 to 19,0,0\n2020,20 to 39,10,-5\n2020,40+,0,0\n",
    )
    write_file(
      "f.csv",
      """
        from_year,age,annual_rate,note
        2025,0 to 19,0,"Sources:
        the census, births, deaths, a survey
        for ages,20 to 39"
        2025,20 to 39,0.05,
        2025,40+,0,
        2045,0 to 19,0,
        2045,20 to 39,0.01,
        2045,40+,0,

        """,
    )
    expected =
      "1,2025,2045,1150.0,145.0,452.2,5.0,847.8,0.0\n2,2045,2065,847.8,14.7,361.2,5.0,506.3,0.0\n"
    expect cohort("--csv totals") == CommandResult { stdout: totals_header + expected }
  })
}

test "a set that no period uses has to be whole, and is named by its year" with scenarios {
  (from, to, why) = each(
    ("2125,newborn,1,1\n", "", ": no row has the age newborn"),
    ("2125,40+", "2125,newborn,1,1\n2125,40+", ", line 9: a second newborn row"),
    ("2125,0 to 19,1,1\n", "", ": there's a gap: no band has ages 0 to 19"),
    ("2125,20 to 39", "2125,19 to 39", ": the bands 0 to 19 and 19 to 39 overlap"),
    ("20 to 39,1,0.9\n2125,40+", "20+", ": its bands end at 20+, but the population's end at 40+"),
    ("2125,0 to 19,1,1\n2125,20 to 39,1,0.9\n2125,40+,0.7,0.6", "", ": there are no age bands"),
  )
  with_village(() => {
    write_file("s.csv", improving_survival.replace("2065", "2125").replace(from, to))
    expect cohort("--periods 3 --csv totals")
      == failure(2, "survival table s.csv, from_year 2125{why}")
  })
}

test "a bad cell in any set is named by its line" with scenarios {
  with_village(() => {
    write_fertility([(2025, "0.05"), (2225, "1.5")])
    expect cohort("--periods 2 {each("", "--interpolate fertility")}")
      == failure(2, "fertility table f.csv, line 6: annual_rate is \"1.5\", {above_one}")
    write_file("f.csv", "from_year,age,annual_rate\n2025,0-19,0\n,20-39,0\n2025,40+,0\n")
    expect cohort("--periods 3") == failure(
      2,
      `fertility table f.csv, line 3: from_year is "", which isn't a year, such as 2025 or -10`,
    )
  })
}

test "migration's limit of a trillion is on each set" with scenarios {
  with_village(() => {
    write_migration([(2005, "5e11,-5e11"), (2025, "0,0"), (2125, "-5e11,5e11")])
    expect cohort("--periods 3").exit_code == 0
    write_migration([(2025, "0,0"), (2125, "-5e11,500000000000.000001")])
    expect cohort("--periods 3") == failure(
      2,
      "migration table m.csv, from_year 2125: its figures come to more than a trillion people",
    )
  })
}

test "only the table that's named is interpolated" with scenarios {
  with_village(() => {
    write_fertility([(2025, "0.05"), (2065, "0.1")])
    write_file("s.csv", improving_survival)
    expected = """
      year,age,female,male,total
      2025,0 to 19,100.0,110.0,210.0
      2025,20 to 39,200.0,190.0,390.0
      2025,40+,300.0,250.0,550.0
      2045,0 to 19,54.0,72.0,126.0
      2045,20 to 39,110.0,105.0,215.0
      2045,40+,330.0,277.0,607.0
      2065,0 to 19,31.2,44.3,75.4
      2065,20 to 39,64.0,67.0,131.0
      2065,40+,302.5,241.6,544.1
      2085,0 to 19,38.1,57.1,95.2
      2085,20 to 39,41.2,39.3,80.4
      2085,40+,275.8,205.3,481.0

      """
    expect cohort("--periods 3 --interpolate survival --csv ages")
      == CommandResult { stdout: expected }
  })
}

test "interpolating a table with one set or no years changes no figure" with scenarios {
  with_village(() => {
    all_three = "--interpolate fertility --interpolate survival --interpolate migration"
    unchanged = cohort("--periods 3")
    expect unchanged.exit_code == 0 and cohort("--periods 3 {all_three} {all_three}") == unchanged
    write_fertility([(2005, "0.05")])
    expect cohort("--periods 3") == unchanged and cohort("--periods 3 {all_three}") == unchanged
    write_fertility([(2020, "0.05")])
    expect cohort("--periods 3 {all_three}") == unchanged
    expect cohort("--periods 3 --interpolate survival --interpolate migration").exit_code == 2
  })
}

test "the assumptions are shown in full, for every band" with scenarios {
  with_village(() => {
    write_fertility([(2015, "0.06"), (2075, "0.04")])
    write_file("s.csv", improving_survival)
    write_migration([(2025, "0,0"), (2085, "10,-10")])
    expected = """
      period,from,to,age,annual_rate,female_survival,male_survival,female_migration,male_migration
      1,2025,2045,newborn,,0.9,0.8,,
      1,2025,2045,0 to 19,0,1,1,0,0
      1,2025,2045,20 to 39,0.056666666666,0.9,0.8,0,0
      1,2025,2045,40+,0,0.5,0.5,0,0
      2,2045,2065,newborn,,0.9,0.8,,
      2,2045,2065,0 to 19,0,1,1,0,0
      2,2045,2065,20 to 39,0.05,0.9,0.8,3.333333,-3.333333
      2,2045,2065,40+,0,0.5,0.5,0,0
      3,2065,2085,newborn,,1,1,,
      3,2065,2085,0 to 19,0,1,1,0,0
      3,2065,2085,20 to 39,0.043333333333,1,0.9,6.666666,-6.666666
      3,2065,2085,40+,0,0.7,0.6,0,0
      4,2085,2105,newborn,,1,1,,
      4,2085,2105,0 to 19,0,1,1,0,0
      4,2085,2105,20 to 39,0.04,1,0.9,10,-10
      4,2085,2105,40+,0,0.7,0.6,0,0

      """
    options = "--periods 4 --split-at 40 --interpolate fertility --interpolate migration"
    expect cohort("{options} {each("", "--decimals 3")} --csv assumptions")
      == CommandResult { stdout: expected }
  })
}

test "the smallest and largest assumptions have no exponent, and a zero has no sign"
    with scenarios {
  with_village(() => {
    write_rates(["0", "1e-12", "0"])
    write_migration([(2025, "1e11,-1e-9")])
    expect cohort("--periods 1 --csv assumptions").stdout
      .contains("\n1,2025,2045,20 to 39,0.000000000001,0.8,0.7,100000000000,0\n")
  })
}

test "the assumptions aren't shown if a group would go negative" with scenarios {
  with_village(() => {
    write_migration([(2025, "10,-10"), (2065, "10,-110")])
    expect cohort("--periods 3 --interpolate migration --csv assumptions") == failure(
      1,
      "stopped in period 2 (years 2045 to 2065): "
        + "males aged 20 to 39 would number -4.32, as more leave than are there",
    )
  })
}

test "a run fails in the same way when it's asked for the assumptions" with scenarios {
  options = each("--decimals 0", "--split-at 65", "--step 5", "--periods {Int.max_value()}")
  with_village(() => {
    refused = cohort("{options} --csv assumptions")
    expect refused.exit_code != 0 and refused.stdout == "" and refused == cohort(options)
  })
}

// The birth rates that `--csv assumptions` shows, for each band of each period in turn.
fn rates_shown(factor: Str, options: Str) -> Text {
  shown = cohort("--fertility-scale {factor} {options} --csv assumptions").stdout
  cells = shown.lines().filter_map(line => line.split(',').get(4))
  cells.filter(cell => cell != "" and cell != "annual_rate").join(" ")
}

test "a high variant has more births in every period" with scenarios {
  with_village(() => {
    expected = totals_header + """
      1,2025,2045,1150.0,174.0,456.8,5.0,872.2,0.0
      2,2045,2065,872.2,93.8,377.7,5.0,593.3,0.0

      """
    expect cohort("--fertility-scale 1.2 --csv totals") == CommandResult { stdout: expected }
  })
}

test "the factor scales every set, and no other table" with scenarios {
  with_village(() => {
    write_fertility([(2025, "0.05"), (2045, "0.025")])
    write_file("m.csv", "age,female,male\n0-19,10,0\n20-39,-5,5\n40+,0,0\n")
    expected = """
      year,age,female,male,total
      2025,0 to 19,100.0,110.0,210.0
      2025,20+,500.0,440.0,940.0
      2045,0 to 19,51.8,55.7,107.4
      2045,20+,395.0,326.0,721.0
      2065,0 to 19,19.5,12.6,32.1
      2065,20+,264.6,207.8,472.4

      """
    expect cohort("--fertility-scale 0.8 --split-at 20 --csv ages")
      == CommandResult { stdout: expected }
  })
}

test "nobody is born at a factor of 0" with scenarios {
  with_village(() => {
    write_file("m.csv", "age,female,male\n0-19,10,10\n20-39,0,0\n40+,0,0\n")
    expected = totals_header + """
      1,2025,2045,1150.0,0.0,429.0,20.0,741.0,0.0
      2,2045,2065,741.0,0.0,342.2,20.0,418.8,0.0

      """
    expect cohort("--fertility-scale {each("0", "-0", "1e-300")} --csv totals")
      == CommandResult { stdout: expected }
  })
}

test "a factor of 1 changes no answer or message" with scenarios {
  options = each("", "--csv assumptions", "--decimals 0", "--step 5", "--periods 1000")
  with_village(() => {
    expect cohort("{options} --fertility-scale 1") == cohort(options)
  })
}

test "a rate is scaled after it's interpolated" with scenarios {
  with_village(() => {
    write_fertility([(2025, "0.01"), (2085, "0.02")])
    expect rates_shown("3", "--periods 3 --interpolate fertility")
      == "0 0.03 0 0 0.039999999999 0 0 0.049999999998 0"
  })
}

test "a scaled rate's tie goes to the even digit" with scenarios {
  with_village(() => {
    write_rates(["0.000000000003", "0.050000000001", "0.000000000005"])
    expect rates_shown("0.5", "--periods 1") == "0.000000000002 0.025 0.000000000002"
  })
}

test "the factor is read to 12 places, and may be 10" with scenarios {
  with_village(() => {
    write_rates(["0", "1", "0.5"])
    expect rates_shown("0.0000000000026", "--periods 1") == "0 0.000000000003 0.000000000002"
    expect rates_shown("2.5e-12", "--periods 1") == "0 0.000000000002 0.000000000001"
    write_fertility([(2025, "0.1")])
    expect rates_shown("10", "--periods 1") == "0 1 0"
  })
}

test "a low variant stops if too few are born for those who leave" with scenarios {
  with_village(() => {
    write_file("m.csv", "age,female,male\n0-19,-50,0\n20-39,0,0\n40+,0,0\n")
    expect cohort("--fertility-scale 0.5 --csv totals") == failure(
      1,
      "stopped in period 1 (years 2025 to 2045): "
        + "females aged 0 to 19 would number -23.9, as more leave than are there",
    )
  })
}

test "no factor makes a bad table good" with scenarios {
  with_village(() => {
    write_rates(["0", each("-0.05", "1.5"), "0"])
    refused = cohort("--fertility-scale {each("0", "0.5")} --csv totals")
    expect refused.exit_code == 2 and refused.stderr.contains("f.csv")
    expect refused == cohort("")
  })
}

fn scaled_too_high(period: Str, band: Str, rate: Str) -> CommandResult {
  failure(
    2,
    "--fertility-scale: in period {period}, women aged {band} would have a birth rate of {rate}, "
      + "which is above 1 per woman per year",
  )
}

test "a factor is refused if it takes a rate above 1, even in a band with no women" with scenarios {
  with_village(() => {
    write_rates(["0", "0.05", "0.4"])
    write_file("p.csv", "age,female,male\n0-19,100,100\n20-39,0,80\n40+,0,40\n")
    expect cohort(
      "--fertility-scale 3 {each("", "--csv ages", "--csv totals", "--csv assumptions")}"
    ) == scaled_too_high("1 (years 2025 to 2045)", "40+", "1.2")
  })
}

test "a scaled rate is rounded before it's compared with 1" with scenarios {
  with_village(() => {
    write_rates(["0", "0.5", "0"])
    expect rates_shown("2.000000000001", "--periods 1") == "0 1 0"
    expect cohort("--fertility-scale 2.000000000002")
      == scaled_too_high("1 (years 2025 to 2045)", "20 to 39", "1.000000000001")
  })
}

test "a factor is only refused for a rate that the run would use" with scenarios {
  with_village(() => {
    write_fertility([(2005, "0.9"), (2025, "0.1"), (2065, "0.9")])
    expect rates_shown("2", "") == "0 0.2 0 0 0.2 0"
    expect rates_shown("2", "--interpolate fertility") == "0 0.2 0 0 1 0"
    expect cohort("--fertility-scale 2 --periods 3")
      == scaled_too_high("3 (years 2065 to 2085)", "20 to 39", "1.8")
    write_migration([(2025, "-91,0")])
    expect cohort("--fertility-scale 2 --periods 3") == failure(
      1,
      "stopped in period 1 (years 2025 to 2045): "
        + "females aged 20 to 39 would number -1, as more leave than are there",
    )
  })
}

test "options are checked" with scenarios {
  (name, value) = each(
    ("--girl-share", "48.8"),
    ("--girl-share", "nan"),
    ("--step", "0"),
    ("--periods", "0"),
    ("--tolerance", "-1"),
    ("--tolerance", "1e13"),
    ("--decimals", "7"),
    ("--interpolate", "population"),
    ("--fertility-scale", "10.5"),
    ("--fertility-scale", "10.0000000000001"),
    ("--fertility-scale", "-0.1"),
    ("--fertility-scale", "nan"),
    ("--fertility-scale", "inf"),
    ("--fertility-scale", "80%"),
  )
  with_village(() => {
    refused = cohort("{name} {value}")
    expect refused.exit_code == 2 and refused.stdout == "" and refused.stderr.contains(name)
  })
}

fn given_twice(name: Str) -> CommandResult { failure(2, "{name} was given twice (see --help)") }

test "a second table doesn't replace the first" with scenarios {
  with_village(() => {
    write_file("abroad.csv", "age,female,male\n0 to 19,5,5\n20 to 39,20,20\n40+,0,0\n")
    expect cohort("--migration m.csv --migration abroad.csv --csv totals")
      == given_twice("--migration")
  })
}

test "a second factor doesn't replace the first" with scenarios {
  with_village(() => {
    expect cohort("--fertility-scale 3 --fertility-scale 0.8") == given_twice("--fertility-scale")
  })
}

test "an option that takes one value is refused if it's repeated, even with the same value"
    with scenarios {
  every_option = "{usual} --decimals 1 --fertility-scale 0.8 --csv totals"
  words = every_option.words().list()
  at = 2 * each(0..words.size / 2)
  with_village(() => {
    expect run_command(every_option).exit_code == 0
    expect run_command("{every_option} {words[at]}{each(" ", "=")}{words[at + 1]}")
      == given_twice(words[at])
  })
}

test "--split-at and --interpolate may be repeated, even with the same value" with scenarios {
  option = each("--split-at 20", "--interpolate survival")
  with_village(() => {
    expect cohort(option).exit_code == 0 and cohort("{option} {option}") == cohort(option)
  })
}

test "a reader that goes away ends the tool with 141" with scenarios {
  with_village(() => {
    process = start_command(usual)
    process.close_output()
    expect process.wait_for_exit(1m) == 141
  })
}

// What follows is a plain model of the printing. Its figures come from `project`, which is proved.
fn in_places(people: People, places: Decimals) -> Int {
  people.units.mul_div(1, 10.pow(6 - places), :half_even) else panic("it only gets smaller")
}

fn model_row(labels: Str, figures: [Int], places: Decimals) -> Text {
  "{labels},{figures.map(figure => decimal.text(figure, places)).join(",")}\n"
}

// `edges` has the first band of each group, and then the number of bands.
fn model_ages(place: County, periods: [Period], edges: [Int], places: Decimals) -> Text {
  var text = "year,age,female,male,total\n"
  populations: List<Population> = [place.start()] + periods.map(period => period.population)
  for done, population in populations {
    for group in 1..edges.size {
      (from, to) = (edges[group - 1], edges[group])
      (female, male) = (population.female[from..to].sum(), population.male[from..to].sum())
      figures = [female, male, female + male].map(people => in_places(people, places))
      text.add(
        model_row("{start_year + done * place.step},{place.label(from, to)}", figures, places)
      )
    }
  }

  text
}

fn model_totals(periods: [Period], step: Int, places: Decimals) -> Text {
  var text = "period,from,to,start,births,deaths,migration,end,imbalance\n"
  for done, period in periods {
    totals = period.totals
    exact = [totals.start, totals.births, totals.deaths, totals.migration, totals.end]
    shown = exact.map(people => in_places(people, places))
    imbalance = shown[4] - (shown[0] + shown[1] - shown[2] + shown[3])
    year = start_year + done * step
    text.add(model_row("{done + 1},{year},{year + step}", shown + [imbalance], places))
  }

  text
}

fn model_stop(place: County, stopped: Stopped) -> Text {
  :negative(sex, shortfall) = stopped.reason else panic("these figures are small")
  year = start_year + stopped.period * place.step
  who = if sex is :female { "females" } else { "males" }
  "stopped in period {stopped.period} (years {year - place.step} to {year}): "
    + "{who} aged {place.label(shortfall.band, shortfall.band + 1)} "
    + "would number {shortfall.would_be.text().without_trailing_zeros()}, "
    + "as more leave than are there"
}

test "prints what a plain model does" (place: County, seed: u64, splits: u16, places: Decimals)
    with scenarios {
  band_count = place.ages.size
  all_bands = List.filled_by(band_count, band => band)
  asked = all_bands.filter(band => ((splits >> band) & 1) == 1)
  edges = all_bands.filter(band => asked.is_empty() or band == 0 or asked.has(band)) + [band_count]
  options = "--start-year {start_year} --step {place.step} --girl-share {place.girls}e-3"
    + " --periods 3 --tolerance 2e-{places}"
    + asked.map(band => " --split-at {band * place.step}").join("")

  with_tables(place.sources(seed), () => {
    periods = projection.project(
      place.start(),
      steady.outlook(place.assumptions()),
      3,
    ).periods catch Stopped(stopped) {
      expect cohort(options) == failure(1, model_stop(place, stopped))
      return
    }

    ages = model_ages(place, periods, edges, places)
    totals = model_totals(periods, place.step, places)
    expect cohort("{options} --csv ages") == CommandResult { stdout: ages }
    expect cohort("{options} --csv totals") == CommandResult { stdout: totals }

    // The text has the same words as the CSV, but for the commas in its numbers.
    expect cohort(options).stdout.replace(",", "").words().list()
      == (ages + totals).replace(",", " ").words().list()
  })
}

fn in_full(units: Int, places: Int) -> Text {
  var text = decimal.text(units, places)
  while text.ends_with("0") { _ = text.pop() }
  text.trim_suffix(".")
}

fn model_assumptions(place: County, done: Int, used: Assumptions) -> Text {
  year = start_year + done * place.step
  labels = "{done + 1},{year},{year + place.step}"
  sexes = [used.female, used.male]
  newborn = sexes.map(sex => in_full(sex.newborn_survival.units, 12))
  var text = "{labels},newborn,,{newborn.join(",")},,\n"
  for band, rate in used.birth_rates {
    figures = [in_full(rate.units, 12)]
      + sexes.map(sex => in_full(sex.survival[band].units, 12))
      + sexes.map(sex => in_full(sex.migration[band].units, 6))
    text.add("{labels},{place.label(band, band + 1)},{figures.join(",")}\n")
  }

  text
}

// The model does what a planner had to do by hand: a run of one step for each period's figures.
fn check_against_model(place: County, dates: [Dates?; 3], seed: u64, asked: Hundredths?) {
  future = Future.new(place, dates, seed)
  options = "{future.options()} --periods 4 --tolerance 0"
    + if asked is some(hundredths) { " --fertility-scale {hundredths}e-2" } else { "" }
  factor = asked else 100
  with_tables(future.sources(seed), () => {
    var periods = List<Period>(), assumed = ""
    for done in 0..4 {
      year = start_year + done * place.step
      rates = future.scaled_rates(year, factor)
      if rates.find_where(units => units > 1_000_000_000_000) is some(band) {
        period = "{done + 1} (years {year} to {year + place.step})"
        expect cohort(options)
          == scaled_too_high(period, place.label(band, band + 1), in_full(rates[band], 12))
        return
      }

      used = future.assumptions(year, factor)
      start = periods.last()?.population else place.start()
      next = projection.project(start, steady.outlook(used), 1).periods catch Stopped(stopped) {
        expect cohort("{options} --csv assumptions")
          == failure(1, model_stop(place, Stopped { ..stopped, period: done + 1 }))
        return
      }

      periods.append(next)
      assumed.add(model_assumptions(place, done, used))
    }

    edges = List.filled_by(place.ages.size + 1, band => band)
    expect cohort("{options} --csv assumptions").stdout.cut('\n').1 == assumed
    expect cohort("{options} --csv ages").stdout == model_ages(place, periods, edges, 6)
    expect cohort("{options} --csv totals").stdout == model_totals(periods, place.step, 6)
  })
}

test "changing figures give what a run for each period does" (
  place: County,
  dates: [Dates?; 3],
  seed: u64,
) with scenarios {
  check_against_model(place, dates, seed, none)
}

// The rates go up to 1, so most large factors are refused. An eighth of one mostly isn't.
test "a variant gives what rates that were scaled by hand do" (
  place: County,
  dates: [Dates?; 3],
  seed: u64,
  factor: Hundredths,
) with scenarios {
  check_against_model(place, dates, seed, each(factor, factor / 8))
}

test "the ages alone aren't printed if a period is out of balance" with scenarios {
  with_village(() => {
    expect cohort("--decimals 0 --csv ages") == cohort("--decimals 0")
  })
}

// A character that's typed by mistake, anywhere in one of the four tables.
data Typo { file: u8, at: u16, byte: u8 }

test "the same text gives the same answer or message in any encoding" (
  place: County,
  seed: u64,
  formats: [Format; 4],
  typo: Typo?,
) with scenarios {
  var files = files_of(place.sources(seed))
  for edit file in files { file.1 = file.1.trim_prefix("\u{feff}") }
  if typo is some(slip) {
    edit text = files[slip.file % 4].1
    var chars = text.char_list()
    chars.insert(Int(slip.at) % chars.size, saving.windows_char(slip.byte))
    text = Text.from_chars(chars)
  }

  with_village(() => {
    for (name, text) in files { write_file(name, text) }
    in_utf8 = cohort("--step {place.step}")
    for at, (name, text) in files { write_file(name, saved(text, formats[at])) }
    expect cohort("--step {place.step}") == in_utf8
  })
}

test "no character is dropped from an age or a figure, in any table or encoding" with scenarios {
  kind = each(Kind.all)
  format = each(Format.all)
  (name, text) = files_of(village.sources())[Int(kind)]
  line = if kind is :survival { 5 } else { 4 }
  column = if kind is :fertility { "annual_rate" } else { "female" }
  figure = text.lines()[line - 1].split(',').get(1) else panic("the row has a figure")
  with_village(() => {
    for stray in ["é", "\u{a0}"] {
      for (row, blamed) in [
        ("4{stray}0+,{figure}", "age is \"4{stray}0+\""),
        ("40+,0{stray}{figure}", "{column} is \"0{stray}{figure}\""),
      ] {
        write_file(name, saved(text.replace("40+,{figure}", row), format))
        refused = cohort("")
        expect refused.exit_code == 2 and refused.stdout == ""
        expect refused.stderr.starts_with("cohort: {kind.name} table {name}, line {line}: {blamed}")
      }
    }
  })
}

test "a damaged file is named, whichever table it is" with scenarios {
  (name, text) = files_of(village.sources())[each(0..4)]
  with_village(() => {
    write_file(name, saved(text, :utf16_little) + ['0'])
    expect cohort("")
      == failure(2, "\"{name}\" is damaged: it starts as UTF-16, but isn't valid UTF-16 text")
    write_file(name, saved(text, :windows_1252) + [0x81])
    expect cohort("")
      == failure(2, "\"{name}\" is damaged: it isn't UTF-8, UTF-16 or Windows-1252 text")
  })
}
