With no cache misses, the limit would be 8,205,128 requests a second.

scheduler    offered/s   served/s    mean     p50     p99     max  cohort  overdue  reload   idle
round robin  5,000,000  3,510,188  60.6us  63.6us  82.2us  86.4us     1.0     0.0%   48.3%   9.0%
cohort       5,000,000  4,135,421  21.9us  20.9us  38.9us  43.2us     1.0     0.0%   29.9%  19.8%
gather 0ns   5,000,000  4,510,871  20.1us  19.7us  33.0us  34.8us     1.3     0.0%   31.5%  13.6%
gather 2us   5,000,000  4,838,476  15.8us  11.0us  39.4us  41.5us     1.2     0.0%   11.8%  29.4%
