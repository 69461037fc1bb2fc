With no cache misses, the limit would be 368,664 requests a second.

scheduler    offered/s  served/s    mean     p50      p99      max  cohort  overdue  reload   idle
round robin    100,000   103,505  40.2us  36.5us   82.9us  113.0us     1.0     0.0%   48.2%  23.7%
cohort         100,000   103,520  37.4us  35.8us   62.2us   91.4us     1.0     0.0%   48.4%  23.4%
gather 5us     100,000   103,613  15.1us  12.4us   44.1us   60.2us     1.1     0.0%    1.1%  70.7%
gather 0ns     100,000   103,560  26.7us  26.7us   49.7us   65.2us     1.1     0.0%   30.0%  41.8%
gather 20us    100,000   103,620  15.4us  12.1us   58.6us  131.1us     1.0     0.0%    0.2%  71.6%
round robin    200,000   159,696   4.3ms   4.7ms    8.2ms    8.4ms     1.0    83.4%   56.2%   0.4%
cohort         200,000   206,589  54.3us  51.2us  114.7us  165.0us     1.6     0.0%   42.6%   1.2%
gather 5us     200,000   206,596  37.0us  35.3us   85.4us  106.9us     1.5     0.0%   14.4%  29.3%
gather 0ns     200,000   206,710  41.5us  40.1us   77.7us  107.7us     1.6     0.0%   39.1%   4.7%
gather 20us    200,000   206,991  18.1us  15.3us   67.7us  146.7us     1.1     0.0%    0.1%  43.6%
