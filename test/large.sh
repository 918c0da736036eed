#!/bin/sh
# Runs the built program on half a year of logs from five excavators and 35 trucks.
set -eu

loads=$(python3 "$(dirname "$0")/make_logs.py" 180 5 10)

"$PROGRAM" buckets.csv trucks.csv --breaks breaks.csv > report
tr -d , < report | grep -qx "Loads tipped  *$loads"
tr -d , < report | grep -qx "Buckets into trucks  *$((loads * 5))"
test "$(grep -c '^ROUTE' report)" = 10

"$PROGRAM" buckets.csv trucks.csv --breaks breaks.csv --loads > loads.csv
test "$(grep -c ,tipped,5, loads.csv)" = "$loads"
