#!/bin/sh
# Runs the example service at size. Cohorts keep up with a load that round robin can't.
set -e

"$PROGRAM" "$(dirname "$0")/../examples/store.service" --rate 300000 --requests 2000000 > out
cat out
cohort=$(awk '$1 == "cohort" { print $3 }' out | tr -d ,)
round_robin=$(awk '$1 == "round" { print $4 }' out | tr -d ,)
[ "$cohort" -gt 297000 ]
[ "$cohort" -lt 303000 ]
[ "$round_robin" -lt 180000 ]

# A thousand cores and three hundred stages, so overloaded that nearly every request waits at once.
awk 'BEGIN {
  print "machine cores=1000 cache=64K line=64 miss=15ns"
  print "cohort max=64 wait=300us"
  for (s = 0; s < 300; s++) print "stage s" s, "code=20K work=2us", (s % 50 ? "" : "exclusive")
  for (p = 0; p < 300; p++) print "path p" p, "s" p, "s" (p * 7) % 300, "s" (p * 11 + 1) % 300
}' | "$PROGRAM" - --rate 1e10 --requests 100000 > out
cat out
[ "$(grep -c '10,000,000,000' out)" = 2 ]

# README.md's example of a flood, which shows twice the rate that round robin sustains.
"$PROGRAM" "$(dirname "$0")/../examples/store.service" --rate 160000 --rate 1e9 > out
cat out
[ "$(awk '$1 == "round" { print $4 }' out | paste -s -d ' ' -)" = "155,356 310,710" ]
