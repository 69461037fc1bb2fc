#!/bin/sh
# Gives the program each kind of work, for the compiler's profile in src/main.counts. After a change
# to the simulation, take that again with `stet build --profile -- bench/train.sh`.
set -e

wide() { python3 test/services.py wide "$@"; }

tmp/main examples/store.service --requests 300000
tmp/main examples/shop.service --requests 300000
tmp/main examples/shop.service --requests 20000 --gather 0ns --gather 5us
wide cores=100 stages=100 | tmp/main -
wide cores=300 stages=20 | tmp/main - --requests 50000  # This is beyond the fast simulation.
tmp/main examples/store.service --rate 300000 --trace cohort > /dev/null
