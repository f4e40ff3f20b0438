// Numbers are exact decimals, so that adding them up never loses anybody.
import decimal

// A projection counts expected people, who needn't be whole.
pub type People = Decimal(6)
pub type Headcount = People where it >= 0
pub type Ratio = Decimal(12)
pub type Rate = Ratio where 0 <= it <= 1  // births per woman per year
pub type Fraction = Ratio where 0 <= it <= 1
pub type Factor = Ratio where 0 <= it <= 10

// A ratio of 1, counted in a Ratio's last decimal place.
pub const units_in_one = Ratio(1).units

// A People holds about nine trillion. Keeping each total to one trillion leaves room to add them.
pub const max_people: People = 1_000_000_000_000

// Spreadsheets export more decimal places than we keep, so those are rounded and not refused. This
// works on the digits, since a float holds fewer of them than a People does.
pub fn parse<D: Decimal>(text: Str) -> D? {
  written = try decimal.split(text)
  (digits, scale) = written.significant()
  kept = digits.size + scale + D.places
  if digits.is_empty() or kept < 0 { return D.units(0) }

  // With nothing to round, it's read from its plainest spelling, since `read` refuses some others.
  sign = if written.is_negative { "-" } else { "" }
  if kept >= digits.size { return D.read("{sign}{digits}e{scale}") }

  units = if kept == 0 { 0 } else { try digits[..kept].to_int() }
  dropped = digits[kept..]
  rounds_up = dropped > "5" or (dropped == "5" and units % 2 == 1)
  size = try units.checked_add(if rounds_up { 1 } else { 0 })
  D.units(if written.is_negative { -size } else { size })
}

// Whether `parse` refuses this only because it's above the most that a D holds.
pub fn is_too_large<D: Decimal>(text: Str) -> Bool {
  decimal.split(text) is some(written) and not written.is_negative and parse<D>(text) is none
}

// `amount / divisor`, to the nearest whole number. A tie goes to the even one.
pub spec fn nearest(amount: Int, divisor: Int) -> Int {
  if divisor <= 0 { return 0 }
  below = amount.floor_div(divisor)
  twice_over = 2 * amount.floor_mod(divisor)
  if twice_over < divisor or (twice_over == divisor and below % 2 == 0) { below } else { below + 1 }
}

// A number of people times a rate or a fraction. Both it and the result are in millionths.
pub spec fn times(people: Int, ratio: Ratio) -> Int {
  opaque

  claim if people >= 0 and ratio >= 0 { result >= 0 }

  nearest(people * ratio.units, units_in_one)
}

pub fn share_of(people: Headcount, fraction: Fraction) -> Headcount {
  claim result.units == times(people.units, fraction)

  // A share is never more than the whole, and is right to half of the last decimal place.
  claim result <= people
  claim (result.units * units_in_one - people.units * fraction.units).abs() <= units_in_one / 2

  people.mul(fraction, :half_even) else panic("a share is no larger than the whole")
}
