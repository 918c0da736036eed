#!/bin/sh
# Tests the output and exit codes of the built program, $PROGRAM. It runs in an empty folder.
set -eu

# Runs a command, saves what it prints in the files out and err, and checks its exit code.
expect_exit() {
  expected_code=$1
  shift
  code=0
  "$@" > out 2> err || code=$?
  if [ "$code" != "$expected_code" ]; then
    echo "$*: expected exit code $expected_code, but got $code: $(cat err)"
    exit 1
  fi
}

expect_text() {
  grep -qF -- "$2" "$1" || { echo "expected '$2' in $1, but got: $(cat "$1")"; exit 1; }
}

echo time,excavator,zone > buckets.csv
echo time,truck,event,zone,tonnes > trucks.csv
expect_exit 0 "$PROGRAM" buckets.csv trucks.csv

# This is the example in README.md.
example=$(dirname "$0")/../example
expect_exit 0 "$PROGRAM" "$example/buckets.csv" "$example/trucks.csv" --breaks "$example/breaks.csv"
sed -n '/^    ROUTE /,/^    Trucks to keep/s/^    //p; /^    SCARCITY /,/^    Overall/s/^    //p' \
  "$example/../README.md" > shown
test "$(wc -l < shown)" = 20
grep -xFf shown out | awk '!seen[$0]++' | diff shown -
expect_text out '57 loads, 1,676.2 t. A typical load is 29.4 t, in 5 buckets.'
expect_text out '07:00:39  2027-01-04 09:00:00  trucks'
expect_text out '09:15:00  2027-01-04 11:08:58  excavator'

# So is this plan.
expect_exit 0 "$PROGRAM" "$example/buckets.csv" "$example/trucks.csv" --breaks "$example/breaks.csv" \
  --fleet "$example/fleet.csv" --distances "$example/distances.csv" --plan "$example/plan.csv" \
  --efficiency 83
sed -n '/^    job,trucks,loads/,/no such route/s/^    //p' "$example/../README.md" | diff - out

expect_exit 1 "$PROGRAM" trucks.csv buckets.csv
expect_text err 'no column named excavator'

expect_exit 2 "$PROGRAM" buckets.csv missing
expect_text err 'no such file or folder'

expect_exit 0 "$PROGRAM" --help
expect_text out usage
