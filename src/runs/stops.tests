// Runs that are stopped, and print no table.
import server/scenarios { write_file }
import ./command { cohort, failure, with_village, write_migration, write_rates }

test "a group that would go negative stops the run" with scenarios {
  with_village(() => {
    write_file("m.csv", "age,female,male\n0-19,0,0\n20-39,-60,0\n40+,0,0\n")
    expect cohort("") == failure(
      1,
      "stopped in period 2 (years 2045 to 2065): "
        + "females aged 20 to 39 would number -13.02, as more leave than are there",
    )
    write_file("m.csv", "age,female,male\n0-19,0,0\n20-39,0,0\n40+,0,-234\n")
    expect cohort("") == failure(
      1,
      "stopped in period 1 (years 2025 to 2045): "
        + "males aged 40+ would number -1, as more leave than are there",
    )
  })
}

test "runaway growth stops the run" with scenarios {
  with_village(() => {
    write_rates(["0", "1", "0"])
    expect cohort("--periods 100") == failure(
      1,
      "stopped in period 16 (years 2325 to 2345): "
        + "there would be more than a trillion people, which is too many to count",
    )
  })
}

test "a period that's outside the tolerance stops the run" with scenarios {
  with_village(() => {
    expect cohort("--decimals 0") == failure(
      1,
      "stopped in period 2 (years 2045 to 2065): "
        + "with --decimals 0 its totals are out of balance by 1, "
        + "which is more than the tolerance of 0.5",
    )
    expect cohort("--decimals 0 --tolerance 0.9999999").stderr.ends_with("tolerance of 0.999999\n")
    expect cohort("--decimals 0 --tolerance 1").stdout.ends_with("556          1\n")
    expect cohort("--tolerance {each("0", "1e-9")}").stdout.ends_with(" 0.000000\n")
  })
}

test "the ages alone aren't printed if a period is out of balance" with scenarios {
  with_village(() => {
    expect cohort("--decimals 0 --csv ages") == cohort("--decimals 0")
  })
}

test "the assumptions aren't shown if a group would go negative" with scenarios {
  with_village(() => {
    write_migration([(2025, "10,-10"), (2065, "10,-110")])
    expect cohort("--periods 3 --interpolate migration --csv assumptions") == failure(
      1,
      "stopped in period 2 (years 2045 to 2065): "
        + "males aged 20 to 39 would number -4.32, as more leave than are there",
    )
  })
}

test "a run fails in the same way when it's asked for the assumptions" with scenarios {
  options = each("--decimals 0", "--split-at 65", "--step 5", "--periods {Int.max_value()}")
  with_village(() => {
    refused = cohort("{options} --csv assumptions")
    expect refused.exit_code != 0 and refused.stdout == "" and refused == cohort(options)
  })
}
