With no cache misses, the limit would be 100,000 requests a second.

scheduler    offered/s  served/s     mean      p50    p99    max  cohort  overdue  reload   idle
round robin  1,000,000    80,907  348.8us  253.1us  2.1ms  2.3ms     1.0    39.7%    0.3%  55.2%
cohort       1,000,000    77,621  488.1us  433.3us  2.2ms  2.4ms     5.3    63.8%    0.3%  57.0%
