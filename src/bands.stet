// Age bands, and the rule for a table's set of them.

pub type Age = Int where it >= 0
pub type Years = Int where it >= 1

// Both ends are included, so 0-4 is five years wide. An open-ended band has no `last`.
pub data Band { first: Age, last: Age? }

// A spreadsheet would turn "5-9" into a date, so a band is written as "5 to 9".
pub fn Band.label(self) -> Text {
  last = @last else return "{@first}+"
  if last == @first { "{last}" } else { "{@first} to {last}" }
}

fn parse_age(text: Str) -> Age? { Age.of(try text.trim().parse_digits(10)) }

// Reads "5-9", "5 to 9", "85+" or a single year of age.
pub fn parse(text: Str) -> Band? {
  if text.strip_suffix("+") is some(from) { return Band { first: try parse_age(from), last: none } }

  (from, to) = if text.has('-') { text.cut('-') } else { text.cut_text(" to ") }
  first = try parse_age(from)
  last = try parse_age(to else from)
  if last < first { return none }
  Band { first, last }
}

pub type LayoutError =
  | empty
  | overlap(Band, Band)
  | gap(from: Age, to: Int)
  | oldest_is_closed(Band)
  | wrong_width(Band, step: Years)

pub fn LayoutError.message(self) -> Text {
  match self {
    :empty => "there are no age bands"
    :overlap(younger, older) => "the bands {younger.label()} and {older.label()} overlap"
    :gap(from, to) if from == to => "there's a gap: no band has age {from}"
    :gap(from, to) => "there's a gap: no band has ages {from} to {to}"
    :oldest_is_closed(band) =>
      "the oldest band, {band.label()}, has to be open-ended, as in {band.first}+"
    :wrong_width(band, step) =>
      "the band {band.label()} isn't as wide as the step of {step.with_noun("year", "years")}"
  }
}

// The only right layout: from birth, one step at a time, with the oldest band left open.
spec fn is_in_place(bands: [Band], at: Int, step: Int) -> Bool {
  0 <= at < bands.size and bands[at].first == at * step and match bands[at].last {
    some(last) => at < bands.size - 1 and last == (at + 1) * step - 1
    none => at == bands.size - 1
  }
}

pub spec fn is_laid_out(bands: [Band], step: Int) -> Bool {
  bands.size > 0 and every at in 0..bands.size { is_in_place(bands, at, step) }
}

// Each age from birth on is in just one of these bands, whatever their widths. They're in order.
pub spec fn covers_each_age_once(bands: [Band]) -> Bool {
  bands.size > 0
    and bands[0].first == 0
    and bands[bands.size - 1].last is none
    and every at in 1..bands.size { meets(bands[at - 1], bands[at]) }
}

pub spec fn meets(younger: Band, older: Band) -> Bool {
  younger.last is some(last) and younger.first <= last and last + 1 == older.first
}

// Checks one table's bands, which are given youngest first.
pub fn check_layout(bands: [Band], step: Years) {
  claim succeeds == is_laid_out(bands, step)
  claim if succeeds { covers_each_age_once(bands) }

  youngest = bands.first() else fail LayoutError.empty
  if youngest.first > 0 { fail LayoutError.gap(0, youngest.first - 1) }

  for at in 0..bands.size - 1 {
    // Each band so far is one step wide and meets the next, so this one starts where it should.
    invariant bands[at].first == at * step

    band = bands[at]
    next = bands[at + 1]
    last = band.last else fail LayoutError.overlap(band, next)
    if next.first <= last { fail LayoutError.overlap(band, next) }
    if next.first - 1 > last { fail LayoutError.gap(last + 1, next.first - 1) }
    if last - band.first != step - 1 { fail LayoutError.wrong_width(band, step) }
  }

  oldest = bands[bands.size - 1]
  if oldest.last is not none { fail LayoutError.oldest_is_closed(oldest) }
}

spec fn holds_age(band: Band, age: Int) -> Bool { band.first <= age <= (band.last else age) }

// With bands that were accepted, nobody is left out or counted twice, whatever their age.
pub proof fn each_age_has_one_band(bands: [Band], step: Years, age: Age) {
  require is_laid_out(bands, step)
  claim every at in 0..bands.size {
    holds_age(bands[at], age) == (at == min(age / step, bands.size - 1))
  }
}

// Any band ends before any later one starts.
pub proof fn are_in_order(bands: [Band]) {
  require covers_each_age_once(bands)
  claim every older in 0..bands.size {
    every younger in 0..older {
      bands[younger].last is some(last) and bands[younger].first <= last < bands[older].first
    }
  }
}

// Sorting a layout's bands by their first ages gives that layout, however they were shuffled.
pub proof fn has_one_order(sorted: [Band], layout: [Band], step: Years) {
  require is_laid_out(layout, step), is_permutation(sorted, layout)
  require every at in 1..sorted.size { sorted[at - 1].first <= sorted[at].first }
  claim sorted == layout

  permutation_sorted(sorted, layout, (a, b) => a.first < b.first)
}
