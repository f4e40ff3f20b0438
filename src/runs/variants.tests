// Low and high variants, by --fertility-scale.
import server/scenarios { CommandResult, write_file }
import ./command {
  cohort, failure, scaled_too_high, totals_header, with_village, write_fertility, write_migration,
  write_rates,
}

// The birth rates that `--csv assumptions` shows, for each band of each period in turn.
fn rates_shown(factor: Str, options: Str) -> Text {
  shown = cohort("--fertility-scale {factor} {options} --csv assumptions").stdout
  cells = shown.lines().filter_map(line => line.split(',').get(4))
  cells.filter(cell => cell != "" and cell != "annual_rate").join(" ")
}

test "a high variant has more births in every period" with scenarios {
  with_village(() => {
    expected = totals_header + """
      1,2025,2045,1150.0,174.0,456.8,5.0,872.2,0.0
      2,2045,2065,872.2,93.8,377.7,5.0,593.3,0.0

      """
    expect cohort("--fertility-scale 1.2 --csv totals") == CommandResult { stdout: expected }
  })
}

test "the factor scales every set, and no other table" with scenarios {
  with_village(() => {
    write_fertility([(2025, "0.05"), (2045, "0.025")])
    write_file("m.csv", "age,female,male\n0-19,10,0\n20-39,-5,5\n40+,0,0\n")
    expected = """
      year,age,female,male,total
      2025,0 to 19,100.0,110.0,210.0
      2025,20+,500.0,440.0,940.0
      2045,0 to 19,51.8,55.7,107.4
      2045,20+,395.0,326.0,721.0
      2065,0 to 19,19.5,12.6,32.1
      2065,20+,264.6,207.8,472.4

      """
    expect cohort("--fertility-scale 0.8 --split-at 20 --csv ages")
      == CommandResult { stdout: expected }
  })
}

test "nobody is born at a factor of 0" with scenarios {
  with_village(() => {
    write_file("m.csv", "age,female,male\n0-19,10,10\n20-39,0,0\n40+,0,0\n")
    expected = totals_header + """
      1,2025,2045,1150.0,0.0,429.0,20.0,741.0,0.0
      2,2045,2065,741.0,0.0,342.2,20.0,418.8,0.0

      """
    expect cohort("--fertility-scale {each("0", "-0", "1e-300")} --csv totals")
      == CommandResult { stdout: expected }
  })
}

test "a factor of 1 changes no answer or message" with scenarios {
  options = each("", "--csv assumptions", "--decimals 0", "--step 5", "--periods 1000")
  with_village(() => {
    expect cohort("{options} --fertility-scale 1") == cohort(options)
  })
}

test "a rate is scaled after it's interpolated" with scenarios {
  with_village(() => {
    write_fertility([(2025, "0.01"), (2085, "0.02")])
    expect rates_shown("3", "--periods 3 --interpolate fertility")
      == "0 0.03 0 0 0.039999999999 0 0 0.049999999998 0"
  })
}

test "a scaled rate's tie goes to the even digit" with scenarios {
  with_village(() => {
    write_rates(["0.000000000003", "0.050000000001", "0.000000000005"])
    expect rates_shown("0.5", "--periods 1") == "0.000000000002 0.025 0.000000000002"
  })
}

test "the factor is read to 12 places, and may be 10" with scenarios {
  with_village(() => {
    write_rates(["0", "1", "0.5"])
    expect rates_shown("0.0000000000026", "--periods 1") == "0 0.000000000003 0.000000000002"
    expect rates_shown("2.5e-12", "--periods 1") == "0 0.000000000002 0.000000000001"
    write_fertility([(2025, "0.1")])
    expect rates_shown("10", "--periods 1") == "0 1 0"
  })
}

test "a low variant stops if too few are born for those who leave" with scenarios {
  with_village(() => {
    write_file("m.csv", "age,female,male\n0-19,-50,0\n20-39,0,0\n40+,0,0\n")
    expect cohort("--fertility-scale 0.5 --csv totals") == failure(
      1,
      "stopped in period 1 (years 2025 to 2045): "
        + "females aged 0 to 19 would number -23.9, as more leave than are there",
    )
  })
}

test "no factor makes a bad table good" with scenarios {
  with_village(() => {
    write_rates(["0", each("-0.05", "1.5"), "0"])
    refused = cohort("--fertility-scale {each("0", "0.5")} --csv totals")
    expect refused.exit_code == 2 and refused.stderr.contains("f.csv")
    expect refused == cohort("")
  })
}

test "a factor is refused if it takes a rate above 1, even in a band with no women" with scenarios {
  with_village(() => {
    write_rates(["0", "0.05", "0.4"])
    write_file("p.csv", "age,female,male\n0-19,100,100\n20-39,0,80\n40+,0,40\n")
    expect cohort(
      "--fertility-scale 3 {each("", "--csv ages", "--csv totals", "--csv assumptions")}"
    ) == scaled_too_high("1 (years 2025 to 2045)", "40+", "1.2")
  })
}

test "a scaled rate is rounded before it's compared with 1" with scenarios {
  with_village(() => {
    write_rates(["0", "0.5", "0"])
    expect rates_shown("2.000000000001", "--periods 1") == "0 1 0"
    expect cohort("--fertility-scale 2.000000000002")
      == scaled_too_high("1 (years 2025 to 2045)", "20 to 39", "1.000000000001")
  })
}

test "a factor is only refused for a rate that the run would use" with scenarios {
  with_village(() => {
    write_fertility([(2005, "0.9"), (2025, "0.1"), (2065, "0.9")])
    expect rates_shown("2", "") == "0 0.2 0 0 0.2 0"
    expect rates_shown("2", "--interpolate fertility") == "0 0.2 0 0 1 0"
    expect cohort("--fertility-scale 2 --periods 3")
      == scaled_too_high("3 (years 2065 to 2085)", "20 to 39", "1.8")
    write_migration([(2025, "-91,0")])
    expect cohort("--fertility-scale 2 --periods 3") == failure(
      1,
      "stopped in period 1 (years 2025 to 2045): "
        + "females aged 20 to 39 would number -1, as more leave than are there",
    )
  })
}
