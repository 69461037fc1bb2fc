With no cache misses, the limit would be 100,000 requests a second.

scheduler            offered/s  served/s     mean      p50      p99      max  cohort  overdue  reload  idle
round robin  1,000,000,000,000   100,000  325.0us  320.0us  640.0us  640.0us     1.0    90.6%    0.0%  0.0%
cohort       1,000,000,000,000   100,000  325.0us  320.0us  640.0us  640.0us    64.0     0.0%    0.0%  0.0%
