// What a run prints.
import server/scenarios { CommandResult, start_command, write_file }
import ./command {
  cohort, failure, improving_survival, usual, village_totals, with_village, write_fertility,
  write_migration, write_rates,
}

// The second period has (100 + 46.98) / 2 births, which is 73.49.
test "the village's projection" with scenarios {
  expected = """
    year       age  female   male  total
    2025   0 to 19   100.0  110.0  210.0
    2025  20 to 39   200.0  190.0  390.0
    2025       40+   300.0  250.0  550.0

    2045   0 to 19    52.2   69.6  121.8
    2045  20 to 39   100.0   83.0  183.0
    2045       40+   310.0  233.0  543.0

    2065   0 to 19    26.5   35.3   61.7
    2065  20 to 39    57.0   50.7  107.7
    2065       40+   235.0  151.3  386.3

    period  from    to    start  births  deaths  migration    end  imbalance
         1  2025  2045  1,150.0   145.0   452.2        5.0  847.8        0.0
         2  2045  2065    847.8    73.5   370.6        5.0  555.7        0.0

    """
  with_village(() => { expect cohort("") == CommandResult { stdout: expected } })
}

test "bands can be shown in wider groups" with scenarios {
  with_village(() => {
    expect cohort("--split-at 40").stdout
      .contains("2045  0 to 39   152.2  152.6  304.8\n2045      40+   310.0  233.0  543.0\n")
    expect cohort("--split-at 20 --split-at 65")
      == failure(2, "--split-at 65: no band starts at that age")
  })
}

test "either table can be printed as CSV" with scenarios {
  with_village(() => {
    expect cohort("--csv totals").stdout == village_totals
    expect cohort("--csv ages --periods 1 --split-at 20").stdout == """
      year,age,female,male,total
      2025,0 to 19,100.0,110.0,210.0
      2025,20+,500.0,440.0,940.0
      2045,0 to 19,52.2,69.6,121.8
      2045,20+,410.0,316.0,726.0

      """
  })
}

test "the largest totals are checked, grouped and printed" with scenarios {
  with_village(() => {
    write_file("p.csv", "age,female,male\n0-19,0,0\n20-39,1e12,0\n40+,0,0\n")
    write_rates(["0", "0.1", "0"])
    write_file("s.csv", "age,female,male\nnewborn,0,0\n0-19,0,0\n20-39,0,0\n40+,0,0\n")
    write_file("m.csv", "age,female,male\n0-19,5e11,0\n20-39,0,0\n40+,0,5e11\n")
    largest = "--periods 1 --split-at 0 --decimals 0"
    trillion = 1_000_000_000_000
    expect cohort("{largest} --csv ages").stdout.ends_with(
      "2025,0+,{trillion},0,{trillion}\n2045,0+,{trillion / 2},{trillion / 2},{trillion}\n"
    )
    expect cohort("{largest} --csv totals").stdout
      .ends_with("2045,{trillion},{trillion},{2 * trillion},{trillion},{trillion},0\n")
  })
}

test "the assumptions are shown in full, for every band" with scenarios {
  with_village(() => {
    write_fertility([(2015, "0.06"), (2075, "0.04")])
    write_file("s.csv", improving_survival)
    write_migration([(2025, "0,0"), (2085, "10,-10")])
    expected = """
      period,from,to,age,annual_rate,female_survival,male_survival,female_migration,male_migration
      1,2025,2045,newborn,,0.9,0.8,,
      1,2025,2045,0 to 19,0,1,1,0,0
      1,2025,2045,20 to 39,0.056666666666,0.9,0.8,0,0
      1,2025,2045,40+,0,0.5,0.5,0,0
      2,2045,2065,newborn,,0.9,0.8,,
      2,2045,2065,0 to 19,0,1,1,0,0
      2,2045,2065,20 to 39,0.05,0.9,0.8,3.333333,-3.333333
      2,2045,2065,40+,0,0.5,0.5,0,0
      3,2065,2085,newborn,,1,1,,
      3,2065,2085,0 to 19,0,1,1,0,0
      3,2065,2085,20 to 39,0.043333333333,1,0.9,6.666666,-6.666666
      3,2065,2085,40+,0,0.7,0.6,0,0
      4,2085,2105,newborn,,1,1,,
      4,2085,2105,0 to 19,0,1,1,0,0
      4,2085,2105,20 to 39,0.04,1,0.9,10,-10
      4,2085,2105,40+,0,0.7,0.6,0,0

      """
    options = "--periods 4 --split-at 40 --interpolate fertility --interpolate migration"
    expect cohort("{options} {each("", "--decimals 3")} --csv assumptions")
      == CommandResult { stdout: expected }
  })
}

test "the smallest and largest assumptions have no exponent, and a zero has no sign"
    with scenarios {
  with_village(() => {
    write_rates(["0", "1e-12", "0"])
    write_migration([(2025, "1e11,-1e-9")])
    expect cohort("--periods 1 --csv assumptions").stdout
      .contains("\n1,2025,2045,20 to 39,0.000000000001,0.8,0.7,100000000000,0\n")
  })
}

test "a reader that goes away ends the tool with 141" with scenarios {
  with_village(() => {
    process = start_command(usual)
    process.close_output()
    expect process.wait_for_exit(1m) == 141
  })
}
