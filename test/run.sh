#!/bin/sh
# Tests the output and exit codes of the built program, $PROGRAM. It runs in an empty folder.
set -eu

# Runs a command, saves what it prints in the files out and err, and checks its exit code.
expect_exit() {
  expected_code=$1
  shift
  code=0
  "$@" > out 2> err || code=$?
  if [ "$code" != "$expected_code" ]; then
    echo "$*: expected exit code $expected_code, but got $code: $(cat err)"
    exit 1
  fi
}

expect_text() {
  grep -qF -- "$2" "$1" || { echo "expected '$2' in $1, but got: $(cat "$1")"; exit 1; }
}

example=$(dirname "$0")/../example

# Projects the example. A table or a step among the arguments takes the place of the usual one.
county() {
  for table in population fertility survival migration; do
    case " $* " in *" --$table "*) ;; *) set -- "--$table" "$example/$table.csv" "$@" ;; esac
  done
  case " $* " in *" --step "*) ;; *) set -- --step 5 "$@" ;; esac
  "$PROGRAM" --girl-share 0.488 --periods 6 --tolerance 2 --start-year 2025 "$@"
}

expect_exit 0 county
expect_text out '2050  2055'

# Excel's plain CSV is Windows-1252, in which the n with a tilde is the byte 0361.
cp out plain
LC_ALL=C awk '{ printf "%s,%s\r\n", $0, NR == 1 ? "county" : "Do\361a Ana" }' \
  "$example/population.csv" > excel.csv
expect_exit 0 county --population excel.csv
expect_text out '94,418'
cmp out plain

expect_exit 0 county --survival "$example/survival_improving.csv" --split-at 65
expect_text out '25,512'

expect_exit 0 county --fertility-scale 0.8 --split-at 15
expect_text out '11,171'
expect_exit 0 county --fertility-scale 1.2 --split-at 15
expect_text out '17,506'

sed 's/,0.096$/,96/' "$example/fertility.csv" > thousands.csv
expect_exit 2 county --fertility thousands.csv
expect_text err 'fertility table thousands.csv, line 7: annual_rate is "96"'

sed 's/-210/-9000/' "$example/migration.csv" > exodus.csv
expect_exit 1 county --migration exodus.csv
expect_text err 'period 1 (years 2025 to 2030): females aged 20 to 24'

expect_exit 2 county --step 10
expect_text err "isn't as wide as the step"

county_to_full_disk() { county > /dev/full; }
if [ -w /dev/full ]; then
  expect_exit 3 county_to_full_disk
  expect_text err 'the output is incomplete'
fi

expect_exit 0 "$PROGRAM" --help
expect_text out usage
expect_text out from_year
expect_text out '--interpolate TABLE'
expect_text out '--fertility-scale FACTOR'
expect_text out '--csv assumptions'
