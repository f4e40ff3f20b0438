// In whole people, this is 10 + 2 - 1 + 0 = 13.
const awkward = Totals { start: 10.4, births: 2.4, deaths: 0.6, migration: 0.4, end: 12.6 }

test "the tolerance decides the decimal places" {
  expect decimals_for(each(2, 1000)) == 0
  expect decimals_for(each(0.2, 1, 1.999999)) == 1
  expect decimals_for(0.01) == 3
  expect decimals_for(each(0, 0.000019)) == 6
}

test "rounding may use up the tolerance, but not exceed it" {
  expect check(awkward, 0, 2).imbalance == 2
  expect check(awkward, 0, 1.999999) fails Unbalanced { by: 2 }
  expect check(awkward, 1, 0).totals == awkward
}

test "totals that don't add up are refused, in either direction" {
  expect check(Totals { ..awkward, end: each(12.5, 12.7) }, 6, 0.05) fails Unbalanced { by: 0.1 }
}

test "a tie is rounded to the even digit, on either side of zero" {
  expect rounded(each(1.5, 2.5), 0) == 2
  expect rounded(each(-1.5, -2.5), 0) == -2
  expect rounded(0.000025, 5) == 0.00002
}
