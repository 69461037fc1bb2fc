With no cache misses, the limit would be 1,000,000 requests a second.

scheduler    offered/s  served/s    mean     p50     p99    max  cohort  overdue  reload   idle
round robin    500,000   498,614  11.0us  10.0us  10.0us  3.4ms     1.0     0.0%    0.0%  91.6%
cohort         500,000   498,614  82.5us  10.0us   1.6ms  3.4ms     1.0     6.6%    0.0%  91.6%
