// Bad tables, the limit on a birth rate, line ends and notes of several lines.
import server/scenarios { CommandResult, write_file }
import ./command {
  above_one, cohort, failure, totals_header, village_totals, with_village, write_rates,
}

const swallowed = "this line looks like a row, but a quote has swallowed it"

test "a bad table is named, and nothing is projected" with scenarios {
  with_village(() => {
    expect cohort("--step 5")
      == failure(2, "population table p.csv: the band 0 to 19 isn't as wide as the step of 5 years")
    expect cohort("--fertility p.csv")
      == failure(2, "fertility table p.csv: the header has no column called annual_rate")
    expect cohort("--migration s.csv") == failure(
      2,
      "migration table s.csv, line 2: "
        + `age is "newborn", which isn't an age band, such as 5-9, 5 to 9, 7 or 85+`,
    )
    expect cohort("--survival m.csv")
      == failure(2, "survival table m.csv: no row has the age newborn")
    expect cohort("--survival x") == failure(2, `"x": no such file or folder`)
  })
}

test "a birth rate per 1,000 women is refused, and shown as it was written" with scenarios {
  rate = each("96", "0.96e2")
  with_village(() => {
    write_rates(["0", rate, "0"])
    expect cohort("--periods 1 --csv totals")
      == failure(2, "fertility table f.csv, line 3: annual_rate is \"{rate}\", {above_one}")
  })
}

test "a rate above 1 is refused even in a band with no women" with scenarios {
  with_village(() => {
    write_rates(["0", "0.05", "1.000000000001"])
    write_file("p.csv", "age,female,male\n0 to 19,100,100\n20 to 39,0,80\n40+,0,40\n")
    expect cohort("--periods 1 --csv totals")
      == failure(2, "fertility table f.csv, line 4: annual_rate is \"1.000000000001\", {above_one}")
  })
}

test "a rate of 1 a year is projected, however long the step is" with scenarios {
  with_village(() => {
    write_rates(["0", each("1", "1.0000000000004"), "0"])
    expect cohort("--periods 1 --csv totals") == CommandResult {
      stdout: totals_header + "1,2025,2045,1150.0,2900.0,893.0,5.0,3162.0,0.0\n",
    }

    expect cohort("--periods 1 --csv ages").stdout == """
      year,age,female,male,total
      2025,0 to 19,100.0,110.0,210.0
      2025,20 to 39,200.0,190.0,390.0
      2025,40+,300.0,250.0,550.0
      2045,0 to 19,1044.0,1392.0,2436.0
      2045,20 to 39,100.0,83.0,183.0
      2045,40+,310.0,233.0,543.0

      """
  })
}

test "a table may mix its line ends" with scenarios {
  with_village(() => {
    write_file("p.csv", "age,female,male\n0 to 19,100,110\r20 to 39,200,190\r40+,300,250\r")
    write_file(
      "s.csv",
      "age,female,male\r\nnewborn,0.9,0.8\r0 to 19,0.9,0.8\n20 to 39,0.8,0.7\r40+,0.5,0.4\r\n",
    )
    expect cohort("--csv totals") == CommandResult { stdout: village_totals }
  })
}

test "a fault after a note of two lines is named by its own line" with scenarios {
  (row, why) = each(
    ("20 to 39,x,80,", `female is "x", which isn't a number of people, such as 1200 or 35.5`),
    (`20 to 39,80,80,"c`, "a quote isn't closed"),
  )
  lines: List<Str> = ["age,female,male,note", `0 to 19,100,100,"a`, `b"`, row, "40+,60,40,", ""]
  with_village(() => {
    write_file("p.csv", lines.join(each("\n", "\r\n", "\r")))
    expect cohort("--periods 1 --csv totals") == failure(2, "population table p.csv, line 4: {why}")
  })
}

test "two ditto marks don't hide a set" with scenarios {
  with_village(() => {
    write_file(
      "s.csv",
      """
        from_year,note,age,female,male
        2025,,newborn,1,1
        2025,,0 to 19,1,1
        2025,,20 to 39,0.9,0.8
        2025,"approx,40+,0.5,0.5
        2045,,newborn,1,1
        2045,,0 to 19,1,1
        2045,,20 to 39,1,1
        2045,",40+,0.6,0.6

        """,
    )
    expect cohort("--periods 3") == failure(2, "survival table s.csv, line 6: {swallowed}")
    write_file(
      "f.csv",
      """
        from_year,age,annual_rate,note
        2025,0 to 19,0,
        2025,20 to 39,0.05,
        2025,40+,0,"
        2045,0 to 19,0,
        2045,20 to 39,0.01,
        2045,40+,0,"

        """,
    )
    expect cohort("--periods 3") == failure(2, "fertility table f.csv, line 5: {swallowed}")
  })
}

test "other notes of several lines are accepted, and other headings are ignored" with scenarios {
  with_village(() => {
    write_file(
      "p.csv",
      "From Year,age,female,male\n2025,0 to 19,100,110\n2025,20 to 39,200,190\n2025,40+,300,250\n",
    )
    write_file(
      "m.csv",
      "year,age,female,male\n2020,0 to 19,0,0\n2020,20 to 39,10,-5\n2020,40+,0,0\n",
    )
    write_file(
      "f.csv",
      """
        from_year,age,annual_rate,note
        2025,0 to 19,0,"Sources:
        the census, births, deaths, a survey
        for ages,20 to 39"
        2025,20 to 39,0.05,
        2025,40+,0,
        2045,0 to 19,0,
        2045,20 to 39,0.01,
        2045,40+,0,

        """,
    )
    expected =
      "1,2025,2045,1150.0,145.0,452.2,5.0,847.8,0.0\n2,2045,2065,847.8,14.7,361.2,5.0,506.3,0.0\n"
    expect cohort("--csv totals") == CommandResult { stdout: totals_header + expected }
  })
}
