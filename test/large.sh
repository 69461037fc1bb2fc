#!/bin/sh
# Runs the example service at size. Cohorts keep up with a load that round robin can't.
set -e

"$PROGRAM" "$(dirname "$0")/../examples/store.service" --rate 300000 --requests 2000000 > out
cat out
cohort=$(awk '$1 == "cohort" { print $3 }' out | tr -d ,)
round_robin=$(awk '$1 == "round" { print $4 }' out | tr -d ,)
[ "$cohort" -gt 297000 ]
[ "$cohort" -lt 303000 ]
[ "$round_robin" -lt 180000 ]

# A thousand cores and three hundred stages, so overloaded that nearly every request waits at once.
python3 "$(dirname "$0")/services.py" wide cores=1000 stages=300 > wide
"$PROGRAM" wide --rate 1e10 --requests 100000 > out
cat out
[ "$(grep -c '10,000,000,000' out)" = 2 ]

# README.md's example of a flood, which shows twice the rate that round robin sustains.
"$PROGRAM" "$(dirname "$0")/../examples/store.service" --rate 160000 --rate 1e9 > out
cat out
[ "$(awk '$1 == "round" { print $4 }' out | paste -s -d ' ' -)" = "155,356 310,710" ]
