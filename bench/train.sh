#!/bin/sh
# Gives the program each kind of work, for the compiler's profile in src/main.counts. After a change
# to the simulation, take that again with `stet build --profile -- bench/train.sh`.
set -e

# Prints a service with this many cores and stages.
wide() {
  awk -v cores="$1" -v n="$2" 'BEGIN {
    print "machine cores=" cores, "cache=64K line=64 miss=15ns"
    print "cohort max=64 wait=300us"
    for (s = 0; s < n; s++) print "stage s" s, "code=20K work=2us", (s % 50 ? "" : "exclusive")
    for (p = 0; p < n; p++) print "path p" p, "s" p, "s" (p * 7) % n, "s" (p * 11 + 1) % n
  }'
}

tmp/main examples/store.service --requests 300000
tmp/main examples/shop.service --requests 300000
tmp/main examples/shop.service --requests 20000 --gather 0ns --gather 5us
wide 100 100 | tmp/main -
wide 300 20 | tmp/main - --requests 50000  # This is beyond the fast simulation.
tmp/main examples/store.service --rate 300000 --trace cohort > /dev/null
