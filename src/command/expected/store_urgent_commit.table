With no cache misses, the limit would be 368,664 requests a second.

scheduler    offered/s  served/s    mean     p50      p99      max  cohort  overdue  reload   idle
round robin    250,000   164,732   4.3ms   4.9ms    7.3ms    7.5ms     1.0    83.0%   54.6%   0.5%
cohort         250,000   255,163  75.7us  72.2us  143.6us  200.9us     2.4     0.0%   30.2%   0.3%
gather 5us     250,000   255,473  54.1us  51.8us  108.5us  140.1us     2.1     0.0%   19.0%  11.3%
