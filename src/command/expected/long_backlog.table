With no cache misses, the limit would be 20,000 requests a second.

scheduler    offered/s  served/s    mean     p50     p99     max  cohort  overdue  reload   idle
round robin     50,000    19,148  17.2ms   2.7ms  64.2ms  65.6ms     1.0    20.6%    3.5%  34.1%
cohort          50,000    17,481  62.7ms  53.9ms  88.3ms  88.8ms     1.0    33.1%    0.1%  42.9%
