// Runs whose tables and answers came from the owner, and so weren't worked out by our own models.
import server/scenarios { CommandResult, write_file }
import ./command { cohort, with_tables, write_rates }
import ../inputs { Sources }

test "four bands are shown in three groups" with scenarios {
  sources = Sources {
    population: "age,female,male\n0 to 9,1200,1260\n10 to 19,1150,1190\n20 to 29,1310,1285\n"
      + "30+,4020,3640\n",
    fertility: "age,annual_rate\n0 to 9,0\n10 to 19,0.012\n20 to 29,0.085\n30+,0.004\n",
    survival: "age,female,male\nnewborn,0.995,0.993\n0 to 9,0.998,0.997\n10 to 19,0.996,0.991\n"
      + "20 to 29,0.99,0.98\n30+,0.82,0.78\n",
    migration: "age,female,male\n0 to 9,15,12\n10 to 19,-60,-75\n20 to 29,-25,-10\n30+,30,20\n",
  }

  options = "--girl-share 0.488 --step 10 --periods 2"
    + " --tolerance 0.2 --split-at 10 --split-at 30 --start-year 0"
  expected = """
    year       age   female     male    total
       0    0 to 9  1,200.0  1,260.0  2,460.0
       0  10 to 29  2,460.0  2,475.0  4,935.0
       0       30+  4,020.0  3,640.0  7,660.0

      10    0 to 9    673.7    701.8  1,375.5
      10  10 to 29  2,258.0  2,350.5  4,608.5
      10       30+  4,623.3  4,118.5  8,741.8

      20    0 to 9    625.2    651.0  1,276.2
      20  10 to 29  1,720.4  1,785.2  3,505.7
      20       30+  4,930.3  4,378.3  9,308.6

    period  from  to     start   births   deaths  migration       end  imbalance
         1     0  10  15,055.0  1,356.7  1,592.9      -93.0  14,725.8        0.0
         2    10  20  14,725.8  1,256.8  1,799.1      -93.0  14,090.5        0.0

    """
  with_tables(sources, () => { expect cohort(options) == CommandResult { stdout: expected } })
}

test "tables that are written loosely are projected to six places" with scenarios {
  sources = Sources {
    population: " Male ,AGE,female\n2,2+,3e0\n,,\n\"11\",0,1.05E+01\n6.25, 1 ,7",
    fertility: "age,annual_rate\n0,0\n1,0.333333333333\n2+,0.1\n",
    survival: "age,female,male\nnewborn,0.97,0.96\n0,0.99,0.98\n1,0.987654321,0.97\n2+,0.5,0.4\n",
    migration: "age,female,male\n0,0,0.0000015\n1,0.0000005,0\n2+,-1,0\n",
  }

  options = "--girl-share 0.487 --step 1 --periods 2 --tolerance 0 --start-year -1 --csv ages"
  expected = """
    year,age,female,male,total
    -1,0,10.500000,11.000000,21.500000
    -1,1,7.000000,6.250000,13.250000
    -1,2+,3.000000,2.000000,5.000000
    0,0,1.639121,1.708832,3.347953
    0,1,10.395000,10.780000,21.175000
    0,2+,7.413580,6.862500,14.276080
    1,0,1.451328,1.513051,2.964379
    1,1,1.622730,1.674655,3.297385
    1,2+,12.973457,13.201600,26.175057

    """
  with_tables(sources, () => { expect cohort(options) == CommandResult { stdout: expected } })
}

// The cases below share these tables, and each gives just a part of its message.
fn shared_tables() -> Sources {
  Sources {
    population: "age,female,male\n0 to 19,100,100\n20 to 39,80,80\n40+,60,40\n",
    fertility: "age,annual_rate\n0 to 19,0\n20 to 39,0.05\n40+,0\n",
    survival: "age,female,male\nnewborn,1,1\n0 to 19,1,1\n20 to 39,0.9,0.8\n40+,0.5,0.5\n",
    migration: "age,female,male\n0 to 19,0,0\n20 to 39,10,-10\n40+,0,0\n",
  }
}

fn expect_failure(run: CommandResult, exit_code: u8, message: Str) {
  expect run.exit_code == exit_code and run.stdout == "" and run.stderr.contains(message)
}

test "the second period is out of balance in whole people" with scenarios {
  with_tables(shared_tables(), () => {
    write_rates(["0", "0.047", "0"])
    run = cohort("--girl-share 0.5 --periods 3 --tolerance 0.5 --decimals 0 --csv ages")
    why = "period 2 (years 2045 to 2065): with --decimals 0 its totals are out of balance by 1"
    expect_failure(run, 1, why)
  })
}

test "a gap is reported before the figures that are out of range" with scenarios {
  with_tables(shared_tables(), () => {
    write_file("p.csv", shared_tables().population.replace("80,80", "-80,80"))
    write_rates(["0", "50", "0"])
    write_file("s.csv", shared_tables().survival.replace("0.9", "90"))
    write_file("m.csv", shared_tables().migration.replace("20 to", "21 to"))
    run = cohort("--girl-share 0.5 --tolerance 2")
    expect_failure(run, 2, "m.csv: there's a gap: no band has age 20")
  })
}

test "a factor is refused in the third period" with scenarios {
  with_tables(shared_tables(), () => {
    write_file(
      "f.csv",
      "from_year,age,annual_rate\n2025,0 to 19,0\n2025,20 to 39,0.05\n2025,40+,0\n"
        + "2065,0 to 19,0\n2065,20 to 39,0.6\n2065,40+,0.7\n",
    )
    run = cohort("--girl-share 0.5 --periods 3 --tolerance 2 --fertility-scale 2 --csv assumptions")
    why = "period 3 (years 2065 to 2085), women aged 20 to 39 would have a birth rate of 1.2"
    expect_failure(run, 2, why)
  })
}

test "the population passes a trillion in the thirteenth period" with scenarios {
  with_tables(shared_tables(), () => {
    write_rates(["0", "1", "0"])
    run = cohort("--girl-share 0.5 --periods 100 --tolerance 2")
    expect_failure(run, 1, "period 13 (years 2265 to 2285): there would be more than a trillion")
  })
}

test "the second of two splits is refused" with scenarios {
  with_tables(shared_tables(), () => {
    run = cohort("--girl-share 0.5 --tolerance 2 --split-at 20 --split-at 18")
    expect_failure(run, 2, "--split-at 18")
  })
}

test "a true note in the first column is refused" with scenarios {
  with_tables(shared_tables(), () => {
    rows = ",0 to 19,100,100\n,20 to 39,80,80\n\"Source:\nthe census\",40+,60,40\n"
    write_file("p.csv", "note,age,female,male\n{rows}")
    expect_failure(cohort("--girl-share 0.5 --tolerance 2"), 2, "p.csv, line 5")
  })
}
