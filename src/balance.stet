// Checks each period's totals as they'll be printed. A projection balances exactly, but five
// figures that are rounded one by one may not.
import ./numbers { Headcount, People, nearest }
import ./projection { Totals, balances_exactly }

pub type Decimals = Int where 0 <= it <= 6
pub type Tolerance = Headcount

// The value of the last decimal place, in millionths of a person.
table last_place(decimals: Decimals) -> Int {
  0    => 1_000_000
  1    => 100_000
  2    => 10_000
  3    => 1_000
  4    => 100
  5    => 10
  else => 1
}

// What `people` is printed as, in millionths of a person.
pub spec fn as_printed(people: People, decimals: Decimals) -> Int {
  claim 2 * (result - people.units).abs() <= last_place(decimals)

  nearest(people.units, last_place(decimals)) * last_place(decimals)
}

claim every decimals: Decimals { last_place(decimals) * 10.power(decimals) == 1_000_000 }

pub fn rounded(people: People, decimals: Decimals) -> People {
  claim result.units == as_printed(people, decimals)
  claim result.units % last_place(decimals) == 0
  claim 2 * (result.units - people.units).abs() <= last_place(decimals)

  people.round(decimals, :half_even) else panic("a total is far from the largest People")
}

// Five errors of up to half a place come to two whole places at most.
fn is_fine_enough(decimals: Decimals, tolerance: Tolerance) -> Bool {
  decimals == 6 or 2 * last_place(decimals) <= tolerance.units
}

// The fewest decimal places at which rounding can't break the tolerance.
pub fn decimals_for(tolerance: Tolerance) -> Decimals {
  claim is_fine_enough(result, tolerance)
  claim every fewer in 0..result { not is_fine_enough(fewer, tolerance) }

  var decimals: Decimals = 0
  while not is_fine_enough(decimals, tolerance) { decimals += 1 }
  decimals
}

// Totals that are ready to print. Only `check` can make them.
pub type Balanced {
  pub readonly totals: Totals,
  pub readonly imbalance: People,
  tolerance: Tolerance,
}
  claim @totals.start + @totals.births - @totals.deaths + @totals.migration + @imbalance
    == @totals.end
  claim -@tolerance <= @imbalance <= @tolerance

pub data Unbalanced { by: People }

// Each of the five figures is the period's own, rounded.
pub spec fn is_rounded_from(shown: Totals, exact: Totals, decimals: Decimals) -> Bool {
  shown.start.units == as_printed(exact.start, decimals)
    and shown.births.units == as_printed(exact.births, decimals)
    and shown.deaths.units == as_printed(exact.deaths, decimals)
    and shown.migration.units == as_printed(exact.migration, decimals)
    and shown.end.units == as_printed(exact.end, decimals)
}

// How far out a reader would find the printed figures, in millionths of a person.
pub spec fn printed_error(exact: Totals, decimals: Decimals) -> Int {
  added_up = as_printed(exact.start, decimals)
    + as_printed(exact.births, decimals)
    - as_printed(exact.deaths, decimals)
    + as_printed(exact.migration, decimals)
  (as_printed(exact.end, decimals) - added_up).abs()
}

pub proof fn rounding_costs_little(exact: Totals, decimals: Decimals) {
  require balances_exactly(exact)
  claim printed_error(exact, decimals) <= 2 * last_place(decimals)
  claim if decimals == 6 { printed_error(exact, decimals) == 0 }

  // The error is a whole number of places, and at most five halves of one.
  place = last_place(decimals)
  places = nearest(exact.end.units, place)
    - nearest(exact.start.units, place)
    - nearest(exact.births.units, place)
    + nearest(exact.deaths.units, place)
    - nearest(exact.migration.units, place)
  prove printed_error(exact, decimals) == (places * place).abs()
  prove 2 * printed_error(exact, decimals) <= 5 * place
  prove -2 <= places <= 2
}

pub fn check(exact: Totals, decimals: Decimals, tolerance: Tolerance) -> Balanced {
  claim if succeeds { result.tolerance == tolerance }
  claim if succeeds { is_rounded_from(result.totals, exact, decimals) }
  claim succeeds == (printed_error(exact, decimals) <= tolerance.units)
  claim if fails Unbalanced { by: missed } { missed.units == printed_error(exact, decimals) }

  // A sound projection is never refused, unless the user asks for too few decimal places.
  claim if balances_exactly(exact) and decimals >= decimals_for(tolerance) { succeeds }

  // Rounding alone can't take a balanced period outside the tolerance.
  proof if balances_exactly(exact) { rounding_costs_little(exact, decimals) }

  totals = Totals {
    start: rounded(exact.start, decimals),
    births: rounded(exact.births, decimals),
    deaths: rounded(exact.deaths, decimals),
    migration: rounded(exact.migration, decimals),
    end: rounded(exact.end, decimals),
  }

  imbalance = totals.end - (totals.start + totals.births - totals.deaths + totals.migration)
  if imbalance.abs() > tolerance { fail Unbalanced { by: imbalance.abs() } }
  Balanced { totals, imbalance, tolerance }
}
