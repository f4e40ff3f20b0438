import ./bands { Years }
import ./county { County }
import ./steady
import ./tables { TableError }
import ./village

fn in_steps_of(step: Years) -> Calendar { Calendar { start_year: 0, step } }

fn edited(take given: Sources, kind: Kind, change: fn(Str) -> Text) -> Sources {
  var sources = given
  match kind {
    :population => sources.population = change(sources.population)
    :fertility => sources.fertility = change(sources.fertility)
    :survival => sources.survival = change(sources.survival)
    :migration => sources.migration = change(sources.migration)
  }

  sources
}

fn problem_in(sources: Sources) -> Text {
  _ = load(sources, in_steps_of(20), 0.4) catch e { return "{e.kind.name}: {e.message}" }
  "none"
}

fn problem(kind: Kind, from: Str, to: Str) -> Text {
  problem_in(edited(village.sources(), kind, text => text.replace(from, to)))
}

test "each figure lands in its place" {
  loaded = load(village.sources(), in_steps_of(20), 0.4)
  expect loaded.bands.map(band => band.label()) == ["0 to 19", "20 to 39", "40+"]
  expect loaded.start == village.start()
  expect loaded.outlook == steady.outlook(village.assumptions())
}

test "good tables are read the same however they're written" (place: County, seed: u64) {
  loaded = load(place.sources(seed), in_steps_of(place.step), place.assumptions().girl_share)
  expect loaded.start == place.start()
  expect loaded.outlook == steady.outlook(place.assumptions())
}

type Power = Int where -12 <= it <= 30

test "a rate is refused just when it's above 1, in any band" (band: u8, digits: u16, power: Power) {
  at = Int(band) % 3
  written = "{digits}e{power}"
  old_row = ["0-19,0", "20-39,0.05", "40+,0"][at]
  is_above_one = if power < 0 {
    digits > 10.pow(-power)
  } else {
    digits > 1 or (digits == 1 and power > 0)
  }

  expected = if is_above_one {
    "fertility: annual_rate is \"{written}\", which isn't from 0 to 1: "
      + "rates are births per woman per year, not per 1,000"
  } else {
    "none"
  }

  expect problem(:fertility, old_row, "{old_row.cut(',').0},{written}") == expected
}

test "every table's bands are checked" {
  kind = each(Kind.all)
  expect problem(kind, "20-39", "19-39") == "{kind.name}: the bands 0 to 19 and 19 to 39 overlap"
  expect problem(kind, "20-39", "21-39") == "{kind.name}: there's a gap: no band has age 20"
  expect problem(kind, "39,", "29,").starts_with("{kind.name}: there's a gap")
}

test "tables that disagree with each other are refused" {
  expect problem(:fertility, "40+,0", "40-59,0\n60+,0")
    == "fertility: its bands end at 60+, but the population's end at 40+"
  expect problem(:survival, "20-39,0.8,0.7\n40+", "20+")
    == "survival: its bands end at 20+, but the population's end at 40+"
  expect problem(:migration, "20-39,10,-5\n40+", "20+")
    == "migration: its bands end at 20+, but the population's end at 40+"
}

test "tables that disagree with the step are refused" {
  expect load(village.sources(), in_steps_of(each(19, 21)), 0.4) fails TableError {
    kind: :population,
    ..,
  }

  expect problem(:migration, "0-19,0,0", "0-9,0,0\n10-19,0,0")
    == "migration: the band 0 to 9 isn't as wide as the step of 20 years"
}

test "survival needs exactly one newborn row" {
  expect problem(:survival, "newborn", "Newborn") == "none"
  expect problem(:survival, "newborn,0.9,0.8\n", "") == "survival: no row has the age newborn"
  expect problem(:survival, "40+", "newborn,1,1\n40+") == "survival: a second newborn row"
}

test "a table may hold a trillion people, and no more" {
  expect problem(:population, "250", "999999999100") == "none"
  expect problem(:population, "250", "999999999100.000001")
    == "population: its figures come to more than a trillion people"
  expect problem(:migration, "10,-5", each("6e11,-6e11", "0,-9223372036854.775808"))
    == "migration: its figures come to more than a trillion people"
}

test "a damaged table is refused or projected, without a panic" (kind: Kind, at: u8, byte: u8?) {
  sources = edited(village.sources(), kind, text => {
    var bytes = copy text.bytes
    index = Int(at) % bytes.size
    if byte is some(new) { bytes[index] = new } else { bytes.truncate(index) }
    bytes.utf8_lossy()
  })

  loaded = load(sources, in_steps_of(20), 0.4) catch _ { return }
  _ = projection.project(loaded.start, loaded.outlook, 3) catch _ { return }
}

test "a fault in any table's bands is reported before a figure that's out of range" {
  var sources = edited(village.sources(), :migration, text => text.replace("20-39", "21-39"))
  sources.fertility = sources.fertility.replace("0.05", "50")
  sources.survival = sources.survival.replace("0.5", "50")
  expect load(sources, in_steps_of(20), 0.4) fails TableError { kind: :migration, .. }
}

// Slips in the village's tables, in the order that they're reported.
table Slip          | kind: Kind  | from: Str      | to: Str {
  population_bands  | :population | "20-39"        | "21-39"
  population_number | :population | "110"          | "many"
  population_size   | :population | "250"          | "2e12"
  fertility_bands   | :fertility  | "20-39"        | "21-39"
  fertility_years   | :fertility  | "year"         | "from_year"
  survival_bands    | :survival   | "20-39"        | "21-39"
  survival_newborn  | :survival   | "40+"          | "newborn,1,1\n20,40+"
  survival_years    | :survival   | "year"         | "from_year"
  migration_bands   | :migration  | "20-39"        | "21-39"
  migration_number  | :migration  | "0-19,0,0"     | "0-19,0,few"
  migration_size    | :migration  | "-5"           | "-2e12"
  migration_years   | :migration  | "year"         | "from_year"
  negative_women    | :population | "300"          | "-300"
  negative_men      | :population | "190"          | "-190"
  rate_number       | :fertility  | "0-19,0"       | "0-19,none"
  rate_range        | :fertility  | "0.05"         | "50"
  newborn_girls     | :survival   | "newborn,0.9"  | "newborn,90"
  women_surviving   | :survival   | "0.5"          | "50"
  newborn_boys      | :survival   | "0.8\n20,0-19" | "80\n20,0-19"
  men_surviving     | :survival   | "0.7"          | "70"
}

// Each table gets a column with the year 20, which is too late but is ignored under this heading.
fn problem_with(slips: [Slip]) -> Text {
  var sources = village.sources()
  for kind in Kind.all {
    sources = edited(sources, kind, text => "year,{text.trim().replace("\n", "\n20,")}\n")
  }

  for slip in reverse slips {
    sources = edited(sources, slip.kind, text => text.replace(slip.from, slip.to))
  }

  problem_in(sources)
}

test "faults are reported in a fixed order" {
  at = each(0..Slip.all.size)
  alone = problem_with([Slip.all[at]])
  expect alone.starts_with("{Slip.all[at].kind.name}: ")
  for later in Slip.all[at + 1..] {
    expect problem_with([later]) != alone and problem_with([Slip.all[at], later]) == alone
  }
}
