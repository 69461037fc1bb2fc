#!/bin/sh
# Runs a capacity study of each example, with a million requests a run, and checks every figure.
# The tables came from the plain simulation.
set -e

check() {
  "$PROGRAM" "$(dirname "$0")/../examples/$1.service" --requests 1000000 > out
  diff - out
}

check store <<'END'
With no cache misses, the limit would be 368,664 requests a second.

scheduler    offered/s  served/s     mean      p50      p99      max  cohort  overdue  reload   idle
round robin     73,733    73,590   34.8us   31.7us   57.4us  120.7us     1.0     0.0%   37.6%  42.4%
cohort          73,733    73,590   34.8us   31.1us   53.6us   99.6us     1.0     0.0%   38.5%  41.6%
round robin    147,465   147,177  143.1us  106.6us  563.2us    1.2ms     1.0     0.0%   57.2%   2.9%
cohort         147,465   147,179   42.3us   40.3us   79.1us  185.7us     1.2     0.0%   51.7%   8.3%
round robin    221,198   162,015     1.6s     1.8s     3.1s     3.1s     1.0   100.0%   55.8%   0.3%
cohort         221,198   220,767   58.5us   54.6us  131.8us  298.9us     1.8     0.0%   39.4%   0.7%
round robin    294,931   168,295     2.5s     2.8s     4.0s     4.1s     1.0   100.0%   53.8%   0.5%
cohort         294,931   294,351  105.1us   95.5us  266.5us  610.1us     3.6     0.0%   20.1%   0.0%
round robin    368,664   173,411     3.0s     3.4s     4.4s     4.5s     1.0   100.0%   52.3%   0.6%
cohort         368,664   360,023   54.5ms   56.0ms  122.9ms  133.2ms    63.2    98.2%    2.3%   0.1%
END

check shop <<'END'
With no cache misses, the limit would be 1,502,738 requests a second.

scheduler    offered/s   served/s     mean      p50      p99      max  cohort  overdue  reload   idle
round robin    300,548    299,960   58.3us   57.7us   78.8us   87.4us     1.0     0.0%   32.2%  47.8%
cohort         300,548    299,960   58.3us   57.7us   78.7us   86.8us     1.0     0.0%   32.2%  47.8%
round robin    601,095    599,905   72.8us   66.9us  162.6us  279.3us     1.0     0.0%   56.3%   3.8%
cohort         601,095    599,909   60.0us   58.2us   93.1us  141.5us     1.0     0.0%   54.3%   5.8%
round robin    901,643    633,552  404.3ms  455.1ms  742.1ms  746.1ms     1.0    99.5%   54.9%   3.0%
cohort         901,643    899,839   83.7us   81.6us  144.0us  306.3us     1.3     0.0%   40.1%   0.0%
round robin  1,202,190    632,436  641.1ms  740.4ms     1.0s     1.0s     1.0    99.7%   52.9%   5.0%
cohort       1,202,190  1,199,668  137.3us  130.1us  288.6us  674.0us     2.6     0.0%   20.2%   0.0%
round robin  1,502,738    633,239  777.6ms  882.0ms     1.1s     1.1s     1.0    99.8%   51.4%   6.4%
cohort       1,502,738  1,430,872   22.8ms   22.8ms   49.0ms   51.2ms    57.2    94.5%    2.2%   2.6%
END

# The widest service that the fast simulation takes. The figures don't depend on the threads.
python3 "$(dirname "$0")/services.py" wide cores=256 stages=254 max_cohort=300 code=mixed > wide

cat > expected <<'END'
With no cache misses, the limit would be 42,333,333 requests a second.

scheduler     offered/s    served/s     mean      p50      p99      max  cohort  overdue  reload   idle
round robin   8,466,667   8,429,521   16.0us   15.8us   24.2us   29.6us     1.0     0.0%   32.6%  47.6%
cohort        8,466,667   8,429,521   16.0us   15.8us   24.2us   30.0us     1.0     0.0%   32.6%  47.6%
round robin  16,933,333  16,116,607  231.1us  242.9us  401.2us  412.2us     1.0     0.0%   62.0%   0.2%
cohort       16,933,333  16,824,293   16.8us   16.6us   27.2us   44.7us     1.0     0.0%   59.9%   0.7%
round robin  25,400,000  16,126,171    1.7ms    2.0ms    2.6ms    2.7ms     1.0    76.9%   62.0%   0.2%
cohort       25,400,000  25,075,880   24.2us   22.5us   57.4us  102.9us     1.4     0.0%   40.6%   0.7%
round robin  33,866,667  16,125,043    2.5ms    3.2ms    3.5ms    3.5ms     1.0    85.1%   62.0%   0.2%
cohort       33,866,667  32,436,160   39.1us   34.0us  112.3us  195.6us     2.5     0.0%   21.0%   3.0%
round robin  42,333,333  16,137,096    3.0ms    3.7ms    4.0ms    4.0ms     1.0    88.1%   62.0%   0.1%
cohort       42,333,333  37,102,516  131.8us  108.4us  427.7us  813.4us     6.7     0.0%    5.7%   7.3%
END

for threads in 1 3 16; do
  STET_CORES=$threads "$PROGRAM" wide > out
  diff expected out
done
