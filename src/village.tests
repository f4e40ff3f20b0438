// A village that's small enough to project by hand, in steps of 20 years.
import ./cohorts { Schedule }
import ./inputs { Sources }
import ./outlooks { Assumptions }
import ./projection { Population }

pub fn sources() -> Sources {
  Sources {
    population: "age,female,male\n0-19,100,110\n20-39,200,190\n40+,300,250\n",
    fertility: "age,annual_rate\n0-19,0\n20-39,0.05\n40+,0\n",
    survival: "age,female,male\nnewborn,0.9,0.8\n0-19,0.9,0.8\n20-39,0.8,0.7\n40+,0.5,0.4\n",
    migration: "age,female,male\n0-19,0,0\n20-39,10,-5\n40+,0,0\n",
  }
}

// The same figures, as they should be read from those tables. Two in five babies are girls.
pub fn start() -> Population {
  Population { female: [100, 200, 300], male: [110, 190, 250] }
}

pub fn assumptions() -> Assumptions {
  Assumptions {
    step: 20,
    birth_rates: [0, 0.05, 0],
    girl_share: 0.4,
    female: Schedule { newborn_survival: 0.9, survival: [0.9, 0.8, 0.5], migration: [0, 10, 0] },
    male: Schedule { newborn_survival: 0.8, survival: [0.8, 0.7, 0.4], migration: [0, -5, 0] },
  }
}
