With no cache misses, the limit would be 1,000,000 requests a second.

scheduler    offered/s  served/s     mean      p50    p99    max  cohort  overdue  reload   idle
round robin  2,000,000   760,615    1.4ms    1.6ms  1.8ms  2.6ms     1.0    71.1%   29.9%  22.9%
cohort       2,000,000   938,766  720.8us  818.5us  1.4ms  1.9ms    13.2    15.2%    1.2%  40.5%
