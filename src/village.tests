// The tables of a village that's small enough to project by hand, in steps of 20 years.
import ./inputs { Sources }

pub fn sources() -> Sources {
  Sources {
    population: "age,female,male\n0-19,100,110\n20-39,200,190\n40+,300,250\n",
    fertility: "age,annual_rate\n0-19,0\n20-39,0.05\n40+,0\n",
    survival: "age,female,male\nnewborn,0.9,0.8\n0-19,0.9,0.8\n20-39,0.8,0.7\n40+,0.5,0.4\n",
    migration: "age,female,male\n0-19,0,0\n20-39,10,-5\n40+,0,0\n",
  }
}
