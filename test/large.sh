#!/bin/sh
# Projects a world of 101 single-year bands for 2,000 years, and adds up what's printed.
set -eu

table() {
  awk -v header="$1" 'BEGIN {
    print header
    for (age = 0; age <= 100; age++) print (age < 100 ? age : "100+") "," ('"$2"')
  }'
}

table age,female,male '"40000000,41000000"' > population.csv
table age,annual_rate 'age >= 20 && age < 40 ? 0.107 : 0' > fertility.csv
table age,female,male '(1 - age * age / 300000) "," (1 - age * age / 250000)' > survival.csv
echo newborn,0.99,0.98 >> survival.csv
table age,female,male 'age < 30 ? "1000.5,-300" : "0,0"' > migration.csv

world() {
  "$PROGRAM" --population population.csv --fertility fertility.csv --survival survival.csv \
    --migration migration.csv --girl-share 0.488 --step 1 --periods 2000 --tolerance 2 "$@"
}

world --csv totals > totals.csv
world --csv ages > ages.csv
test "$(wc -l < totals.csv)" -eq 2001
test "$(wc -l < ages.csv)" -eq $((101 * 2001 + 1))

# Each of a year's 101 bands, and its total, may be rounded by half a person.
awk -F, '
  FNR == 1 { next }
  FILENAME == "ages.csv" { people[$1] += $5; next }
  {
    imbalance = $8 - ($4 + $5 - $6 + $7)
    if (imbalance != $9 || imbalance < -2 || imbalance > 2) { print "unbalanced: " $0; exit 1 }
    if (FNR > 2 && $4 != previous_end) { print "not the last end: " $0; exit 1 }
    if (people[$3] - $8 < -51 || people[$3] - $8 > 51) { print "not its bands: " $0; exit 1 }
    previous_end = $8
  }' ages.csv totals.csv

# A set for every third year, latest first. In year Y, Y women arrive in each band.
awk 'BEGIN {
  print "from_year,age,female,male"
  for (year = 2001; year >= 0; year -= 3)
    for (age = 0; age <= 100; age++) print year "," (age < 100 ? age : "100+") "," year ",0"
}' > migration.csv

world --interpolate migration --csv assumptions > assumptions.csv
test "$(wc -l < assumptions.csv)" -eq $((102 * 2000 + 1))
awk -F, 'NR > 1 && $4 != "newborn" && $8 != $2 { print "off the line: " $0; exit 1 }' assumptions.csv

world --interpolate migration --csv totals > totals.csv
awk -F, 'NR > 1 && $7 != 101 * $2 { print "not as assumed: " $0; exit 1 }' totals.csv

# The same sets with a note of two lines on every row, and all three line ends.
awk 'NR == 1 { print $0 ",note"; next } { printf "%s,\"a\rb\"%s", $0, NR % 2 ? "\r" : "\r\n" }' \
  migration.csv > noted.csv
mv noted.csv migration.csv
world --interpolate migration --csv totals | cmp - totals.csv

# A row that's swallowed at the very end is named, after the header and two lines for each row.
printf '0,0,0,0,"\r0,1,0,0,"\r' >> migration.csv
if world --interpolate migration 2> err; then exit 1; fi
grep -q "line $((1 + 2 * 101 * 668 + 2)): .* swallowed" err
