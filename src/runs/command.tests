// What the tests in this folder share. They run the real main on a simulated machine.
import server/scenarios { CommandResult, run_command, write_file }
import ../inputs { Sources }
import ../main
import ../village

// Each table's file name and text, in the order of Kind.
pub fn files_of(sources: Sources) -> List<(Text, Text)> {
  [
    ("p.csv", sources.population),
    ("f.csv", sources.fertility),
    ("s.csv", sources.survival),
    ("m.csv", sources.migration),
  ]
}

pub fn with_tables(sources: Sources, scene: fn()) {
  scenarios.run(main.main, autostart: false, () => {
    for (name, text) in files_of(sources) { write_file(name, text) }
    scene()
  })
}

// A test starts from the village's tables, and overwrites any that it's about.
pub fn with_village(scene: fn()) { with_tables(village.sources(), scene) }

// Gives the village's three bands these birth rates.
pub fn write_rates(rates: [Str; 3]) {
  write_file("f.csv", "age,annual_rate\n0-19,{rates[0]}\n20-39,{rates[1]}\n40+,{rates[2]}\n")
}

// The rows of one set, which has these figures for the middle band and 0 for the others.
pub fn fertility_from(year: Int, rate: Str) -> Text {
  "{year},0 to 19,0\n{year},20 to 39,{rate}\n{year},40+,0\n"
}

fn migration_from(year: Int, both_sexes: Str) -> Text {
  "{year},0 to 19,0,0\n{year},20 to 39,{both_sexes}\n{year},40+,0,0\n"
}

pub fn write_fertility(sets: [(Int, Str)]) {
  rows = sets.map(((year, rate)) => fertility_from(year, rate))
  write_file("f.csv", "from_year,age,annual_rate\n" + rows.join(""))
}

pub fn write_migration(sets: [(Int, Str)]) {
  rows = sets.map(((year, both_sexes)) => migration_from(year, both_sexes))
  write_file("m.csv", "from_year,age,female,male\n" + rows.join(""))
}

pub const improving_survival = """
  from_year,age,female,male
  2025,newborn,0.9,0.8
  2025,0 to 19,1,1
  2025,20 to 39,0.9,0.8
  2025,40+,0.5,0.5
  2065,newborn,1,1
  2065,0 to 19,1,1
  2065,20 to 39,1,0.9
  2065,40+,0.7,0.6

  """

pub const usual = "--population p.csv --fertility f.csv --survival s.csv --migration m.csv "
  + "--girl-share 0.4 --step 20 --periods 2 --tolerance 0.5 --start-year 2025"

// Runs the command with `options`, and with each of the usual ones that they don't name.
pub fn cohort(options: Str) -> CommandResult {
  var command = ""
  for pair in usual.words().list().chunks(2) {
    if not options.words().has(pair[0]) { command.add("{pair[0]} {pair[1]} ") }
  }

  run_command(command + options)
}

pub const totals_header = "period,from,to,start,births,deaths,migration,end,imbalance\n"

// What `--csv totals` prints for the village as it is.
pub const village_totals = totals_header + """
  1,2025,2045,1150.0,145.0,452.2,5.0,847.8,0.0
  2,2045,2065,847.8,73.5,370.6,5.0,555.7,0.0

  """

pub fn failure(exit_code: u8, message: Str) -> CommandResult {
  CommandResult { exit_code, stderr: "cohort: {message}\n" }
}

pub const above_one = "which isn't from 0 to 1: rates are births per woman per year, not per 1,000"

pub fn scaled_too_high(period: Str, band: Str, rate: Str) -> CommandResult {
  failure(
    2,
    "--fertility-scale: in period {period}, women aged {band} would have a birth rate of {rate}, "
      + "which is above 1 per woman per year",
  )
}
