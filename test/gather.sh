#!/bin/sh
# Gathers at size. Each command takes a few seconds, and the time limits leave room for a slow machine.
set -e
shop=$(dirname "$0")/../examples/shop.service

# The shop's table gets fifteen more rows, and its others stay as they are.
"$PROGRAM" "$shop" | tr -s ' ' > usual
timeout 40 "$PROGRAM" "$shop" --gather 0ns --gather 5us --gather 20us > out
cat out
[ "$(grep -c '^gather' out)" = 15 ]
grep -v '^gather' out | tr -s ' ' | diff usual -

# All the requests arrive at once, and each of their tasks at a stage with no code gets a new core.
# So hundreds of thousands of cores are free, and a search of them all for each cohort would take
# many minutes. A request waits for nothing, and loads parse and format on cold cores: 2 * 5us + 1us.
cat > vast <<'END'
machine cores=1073741824 cache=32K line=64 miss=10ns
cohort max=1 wait=300us
stage parse code=6400 work=4us
stage pass code=0 work=1us
stage format code=6400 work=4us
path get parse pass format
END

timeout 40 "$PROGRAM" vast --rate 1e18 --requests 200000 --gather 5us > out
cat out
[ "$(awk '$1 == "gather" { print $5, $8 }' out)" = "11.0us 11.0us" ]
