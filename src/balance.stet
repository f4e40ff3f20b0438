// Checks each period's totals as they'll be printed. A projection balances exactly, but five
// figures that are rounded one by one may not.
import ./numbers { Headcount, People }
import ./projection { Totals, balances_exactly }

pub type Decimals = Int where 0 <= it <= 6
pub type Tolerance = Headcount

// The value of the last decimal place, in millionths of a person.
table last_place(decimals: Decimals) -> Int {
  0    => 1_000_000
  1    => 100_000
  2    => 10_000
  3    => 1_000
  4    => 100
  5    => 10
  else => 1
}

pub fn rounded(people: People, decimals: Decimals) -> People {
  claim result.units % last_place(decimals) == 0
  claim 2 * (result.units - people.units).abs() <= last_place(decimals)

  people.round(decimals, :half_even) else panic("a total is far from the largest People")
}

// Five errors of up to half a place come to two whole places at most.
fn is_fine_enough(decimals: Decimals, tolerance: Tolerance) -> Bool {
  decimals == 6 or 2 * last_place(decimals) <= tolerance.units
}

// The fewest decimal places at which rounding can't break the tolerance.
pub fn decimals_for(tolerance: Tolerance) -> Decimals {
  claim is_fine_enough(result, tolerance)

  var decimals: Decimals = 0
  while not is_fine_enough(decimals, tolerance) { decimals += 1 }
  decimals
}

// Totals that are ready to print. Only `check` can make them.
pub type Balanced {
  pub readonly totals: Totals,
  pub readonly imbalance: People,
  tolerance: Tolerance,
}
  claim @totals.start + @totals.births - @totals.deaths + @totals.migration + @imbalance
    == @totals.end
  claim -@tolerance <= @imbalance <= @tolerance

pub data Unbalanced { by: People }

pub fn check(exact: Totals, decimals: Decimals, tolerance: Tolerance) -> Balanced {
  claim if succeeds { result.tolerance == tolerance }

  // A sound projection is never refused, unless the user asks for too few decimal places.
  claim if balances_exactly(exact) and decimals >= decimals_for(tolerance) { succeeds }

  totals = Totals {
    start: rounded(exact.start, decimals),
    births: rounded(exact.births, decimals),
    deaths: rounded(exact.deaths, decimals),
    migration: rounded(exact.migration, decimals),
    end: rounded(exact.end, decimals),
  }

  imbalance = totals.end - (totals.start + totals.births - totals.deaths + totals.migration)
  if imbalance.abs() > tolerance { fail Unbalanced { by: imbalance.abs() } }
  Balanced { totals, imbalance, tolerance }
}
