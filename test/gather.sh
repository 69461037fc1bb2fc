#!/bin/sh
# Gathers at size. Each command takes a few seconds, and the time limits leave room for a slow machine.
set -e
shop=$(dirname "$0")/../examples/shop.service

# The shop's table gets fifteen more rows, and its others stay as they are.
"$PROGRAM" "$shop" | tr -s ' ' > usual
timeout 40 "$PROGRAM" "$shop" --gather 0ns --gather 5us --gather 20us > out
cat out
[ "$(grep -c '^gather' out)" = 15 ]
grep -v '^gather' out | tr -s ' ' | diff usual -

# All the requests arrive at once, and each of their tasks at a stage with no code gets a new core.
# So hundreds of thousands of cores are free, and a search of them all for each cohort would take
# many minutes. A request waits for nothing, and loads parse and format on cold cores: 2 * 5us + 1us.
cat > vast <<'END'
machine cores=1073741824 cache=32K line=64 miss=10ns
cohort max=1 wait=300us
stage parse code=6400 work=4us
stage pass code=0 work=1us
stage format code=6400 work=4us
path get parse pass format
END

timeout 40 "$PROGRAM" vast --rate 1e18 --requests 200000 --gather 5us > out
cat out
[ "$(awk '$1 == "gather" { print $5, $8 }' out)" = "11.0us 11.0us" ]

# Every cache is large enough to hold all 250 stages.
python3 "$(dirname "$0")/services.py" separate_paths cores=8 stages=250 cache=2M > roomy
"$PROGRAM" roomy --rate 80000 --rate 320000 --requests 2000 \
  --gather 0ns --gather 5us --gather 20us > out
diff - out <<'END'
With no cache misses, the limit would be 400,000 requests a second.

scheduler    offered/s  served/s     mean     p50      p99      max  cohort  overdue  reload   idle
round robin     80,000    82,260   21.9us  20.0us   39.2us   39.2us     1.0     0.0%    2.0%  77.5%
cohort          80,000    82,260   21.9us  20.0us   39.2us   39.2us     1.0     0.0%    2.0%  77.5%
gather 0ns      80,000    82,260   20.9us  20.0us   39.2us   39.2us     1.0     0.0%    0.9%  78.5%
gather 5us      80,000    82,257   23.5us  22.0us   89.2us   90.4us     1.0     0.0%    0.3%  79.2%
gather 20us     80,000    82,240   26.4us  22.0us  239.2us  239.2us     1.0     0.0%    0.2%  79.2%
round robin    320,000   328,230  161.6us  37.9us  478.5us  483.9us     1.0     0.0%    7.9%  10.1%
cohort         320,000   328,230   91.1us  28.6us  520.1us  765.8us     1.2     0.1%    7.9%  10.1%
gather 0ns     320,000   328,230   33.2us  29.0us   85.9us  124.9us     1.0     0.0%    6.6%  11.4%
gather 5us     320,000   328,091   39.9us  35.2us  126.1us  161.1us     1.0     0.0%    1.9%  16.1%
gather 20us    320,000   327,090   68.2us  56.9us  282.2us  431.7us     1.1     0.0%    1.1%  17.1%
END
