#!/bin/sh
# Makes the examples' tables with every other stage marked urgent, on both simulations. It keeps to
# one thread, since gather.sh runs beside it against the clock.
set -e

table() {
  STET_CORES=1 "$PROGRAM" "$1" --requests 20000 > out
  tr -s ' ' < out
}

for name in store shop; do
  example=$(dirname "$0")/../examples/$name.service
  awk '$1 == "stage" && count++ % 2 { $2 = $2 " urgent" } 1' "$example" > marked
  table marked > fast
  cat fast

  # The mark changes the cohort rows, and not round robin's.
  table "$example" > unmarked
  [ "$(grep '^cohort' fast)" != "$(grep '^cohort' unmarked)" ]
  [ "$(grep -v '^cohort' fast)" = "$(grep -v '^cohort' unmarked)" ]

  # Stages that no path visits change no figure, but this many are beyond the fast simulation.
  awk 'BEGIN { for (s = 0; s < 255; s++) print "stage unused" s, "code=0 work=1us" }' >> marked
  table marked > plain
  diff plain fast
done
