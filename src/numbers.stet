// Numbers are exact decimals, so that adding them up never loses anybody.

// A projection counts expected people, who needn't be whole.
pub type People = Decimal(6)
pub type Headcount = People where it >= 0
pub type Ratio = Decimal(12)
pub type Rate = Ratio where it >= 0
pub type Fraction = Ratio where 0 <= it <= 1

// A People holds about nine trillion. Keeping each total to one trillion leaves room to add them.
pub const max_people: People = 1_000_000_000_000

// Spreadsheets export more decimal places than we keep, so those are rounded and not refused.
pub fn parse<D: Decimal>(text: Str, rounding: Round = :half_even) -> D? {
  if D.read(text) is some(exact) { return exact }
  D.from_float(try text.to_float(), rounding)
}

// `amount / divisor`, to the nearest whole number. A tie goes to the even one.
pub spec fn nearest(amount: Int, divisor: Int) -> Int {
  if divisor <= 0 { return 0 }
  below = amount.floor_div(divisor)
  twice_over = 2 * amount.floor_mod(divisor)
  if twice_over < divisor or (twice_over == divisor and below % 2 == 0) { below } else { below + 1 }
}

// A number of people times a rate or a fraction. Both it and the result are in millionths.
pub spec fn times(people: Int, ratio: Ratio) -> Int {
  opaque

  claim if people >= 0 and ratio >= 0 { result >= 0 }

  nearest(people * ratio.units, 1_000_000_000_000)
}

pub fn share_of(people: Headcount, fraction: Fraction) -> Headcount {
  claim result.units == times(people.units, fraction)

  // A share is never more than the whole, and is right to half of the last decimal place.
  claim result <= people
  claim (result.units * 1_000_000_000_000 - people.units * fraction.units).abs() <= 500_000_000_000

  people.mul(fraction, :half_even) else panic("a share is no larger than the whole")
}
