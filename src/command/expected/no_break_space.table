With no cache misses, the limit would be 90,909 requests a second.

scheduler    offered/s  served/s    mean     p50     p99     max  cohort  overdue  reload    idle
round robin      1.000     0.824  11.0us  11.0us  11.0us  11.0us     1.0     0.0%    0.0%  100.0%
cohort           1.000     0.824  11.0us  11.0us  11.0us  11.0us     1.0     0.0%    0.0%  100.0%
