// A generated county, and the many ways in which a planner might write its tables.
import random
import ./bands
import ./cohorts { Schedule }
import ./inputs { Sources }
import ./numbers { Fraction, Headcount, People, Rate }
import ./outlooks { Assumptions }
import ./projection { Population }

pub type PerThousand = Int where 0 <= it <= 1000
pub type Thousandths = Int where 0 <= it <= 9_999_999
pub type Flow = Int where -20_000 <= it <= 100_000
pub data Cohort { count: Thousandths, survival: PerThousand, migration: Flow }
pub data Age { female: Cohort, male: Cohort, births: PerThousand }
pub type Ages = List<Age> where 1 <= it.size <= 12
pub type Step = Int where 1 <= it <= 10

// Every figure but the step is in thousandths.
pub data County { ages: Ages, step: Step, girls: PerThousand, newborn: [PerThousand; 2] }

fn fraction(thousandths: PerThousand) -> Fraction { Fraction.units(thousandths * 1_000_000_000) }

fn schedule(cohorts: [Cohort], newborn: PerThousand) -> Schedule {
  Schedule {
    newborn_survival: fraction(newborn),
    survival: cohorts.map(cohort => fraction(cohort.survival)),
    migration: cohorts.map(cohort => People.units(cohort.migration * 1000)),
  }
}

pub fn County.start(self) -> Population {
  Population {
    female: @ages.map(age => Headcount.units(age.female.count * 1000)),
    male: @ages.map(age => Headcount.units(age.male.count * 1000)),
  }
}

pub fn County.assumptions(self) -> Assumptions {
  Assumptions {
    step: @step,
    birth_rates: @ages.map(age => Rate.units(age.births * 1_000_000_000)),
    girl_share: fraction(@girls),
    female: schedule(@ages.map(age => age.female), @newborn[0]),
    male: schedule(@ages.map(age => age.male), @newborn[1]),
  }
}

// The label of the bands `from..to`, taken together.
pub fn County.label(self, from: Int, to: Int) -> Text {
  (first, last) = (from * @step, to * @step - 1)
  if to == @ages.size {
    "{first}+"
  } else if first == last {
    "{first}"
  } else {
    "{first} to {last}"
  }
}

fn pick(edit rng: random.Rng, choices: [Text]) -> Text { choices[rng.below(choices.size)] }

const quoted_words = `"est." only`

// Whatever a planner might type beside a row.
fn note(edit rng: random.Rng) -> Text {
  var text = ""
  for _ in 0..rng.below(5) {
    text.add(pick(edit rng, ["7", "é", " ", "\"", "\\", ",", "\n", "\r", quoted_words]))
  }

  text
}

// A cell needs quotes if it would otherwise look like several, or like a quoted one.
fn spelled(edit rng: random.Rng, cell: Str) -> Text {
  quoted = "\"" + cell.replace("\"", "\"\"") + "\""
  looks_quoted = cell.trim().starts_with("\"") and not cell.trim().starts_with(quoted_words)
  needs_quotes = cell.has(',') or cell.has('\n') or cell.has('\r') or looks_quoted
  text = if needs_quotes { quoted } else { pick(edit rng, [quoted, cell]) }
  pick(edit rng, [text, " {text} "])
}

// A row that runs on to a line that looks like a row would be refused, so it's put on one line.
fn unmistakable(row: Str, width: Int, age_at: Int) -> Text {
  is_refused = row.replace("\r", "\n").lines()[1..].any(line => {
    pieces = line.split(',').map(piece => piece.trim())
    pieces.size == width
      and (pieces[age_at] == "newborn" or bands.parse(pieces[age_at]) is not none)
  })

  if is_refused { row.replace("\r", " ").replace("\n", " ") } else { Text(row) }
}

data Entry { age: Text, figures: List<Int> }

// Shuffles the rows and the columns, and adds all that's meant to be ignored.
fn written(edit rng: random.Rng, headings: [Text], take entries: List<Entry>) -> Text {
  var header: List<Text> = ["note", "note", "age"]
  header.extend(headings)
  var rows = List<List<Text>>()
  rows.push(header.map(heading => pick(edit rng, [heading, heading.upper_ascii()])))
  rng.shuffle(edit entries)
  for entry in entries {
    age = pick(edit rng, [entry.age, entry.age.replace(" to ", "-")])
    var cells: List<Text> = [note(edit rng), note(edit rng), age]
    for figure in entry.figures {
      cells.push(pick(edit rng, ["{figure}e-3", People.units(figure * 1000).text()]))
    }

    rows.push(cells)
  }

  var order = List.filled_by(header.size, at => at)
  rng.shuffle(edit order)
  age_at = order.find(2) else panic("the age is the third of a row's cells")
  all_ends: List<Text> = ["\n", "\r\n", "\r", "\r\r\n"]
  line_ends: List<Text> = if rng.below(2) == 0 { all_ends } else { [pick(edit rng, all_ends)] }
  var text = pick(edit rng, ["", "\u{feff}"])
  for row in rows {
    if rng.below(4) == 0 {
      text.add(pick(edit rng, ["", " ", ",,"]) + pick(edit rng, line_ends))
    }

    cells = order.map(at => spelled(edit rng, row[at]))
    text.add(unmistakable(cells.join(","), order.size, age_at) + pick(edit rng, line_ends))
  }

  text
}

fn County.entries(self, figures: fn(Age) -> List<Int>) -> List<Entry> {
  List.filled_by(@ages.size, at => Entry { age: @label(at, at + 1), figures: figures(@ages[at]) })
}

pub fn County.sources(self, seed: u64) -> Sources {
  var rng = random.new(seed)
  sexes: List<Text> = ["female", "male"]
  var survival = @entries(age => [age.female.survival, age.male.survival])
  survival.push(Entry { age: "newborn", figures: [@newborn[0], @newborn[1]] })
  Sources {
    population: written(edit rng, sexes, @entries(age => [age.female.count, age.male.count])),
    fertility: written(edit rng, ["annual_rate"], @entries(age => [age.births])),
    survival: written(edit rng, sexes, survival),
    migration: written(edit rng, sexes, @entries(age => [
      age.female.migration,
      age.male.migration,
    ])),
  }
}
