#!/bin/sh
# Runs the built program on half a year of logs from five excavators and 35 trucks.
set -eu

loads=$(python3 "$(dirname "$0")/make_logs.py" 180 5 10)

"$PROGRAM" buckets.csv trucks.csv --breaks breaks.csv > report
tr -d , < report | grep -qx "Loads tipped  *$loads"
tr -d , < report | grep -qx "Buckets into trucks  *$((loads * 5))"
test "$(grep -c '^ROUTE' report)" = 10

"$PROGRAM" buckets.csv trucks.csv --breaks breaks.csv --loads > loads.csv
test "$(grep -c ,tipped,5, loads.csv)" = "$loads"

# Three of the first excavator's seven trucks have a type, and there are 100,000 jobs for them.
printf 'truck,type\nT11,ADT30\nT12,ADT30\nT13,ADT30\n' > fleet.csv
printf 'from,to,km\nCut 1,Embankment,1.4\n' > distances.csv
echo job,from,to,excavator,type,km,m3,density,trucks > plan.csv
seq 100000 | sed 's/.*/Job &,Cut 1,Embankment,EX1,ADT30,&,100000000,1.9,/' >> plan.csv
"$PROGRAM" buckets.csv trucks.csv --breaks breaks.csv --fleet fleet.csv --distances distances.csv \
  --plan plan.csv > prices.csv
test "$(grep -c ,excavator, prices.csv)" = 100000
