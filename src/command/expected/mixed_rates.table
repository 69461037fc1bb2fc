With no cache misses, the limit would be 333,333 requests a second.

scheduler    offered/s  served/s     mean      p50      p99      max  cohort  overdue  reload    idle
round robin    300,000   183,077  104.8us  112.5us  193.5us  193.5us     1.0    51.8%   39.7%    1.7%
cohort         300,000   224,253   58.4us   60.9us  103.2us  103.2us     2.7     2.8%   24.4%    3.8%
gather 20us    300,000   236,254   56.9us   57.8us  103.3us  103.3us     3.0     2.8%   16.8%    7.6%
gather 0ns     300,000   232,634   49.2us   48.7us   86.1us   86.1us     2.8     0.7%   21.8%    3.8%
round robin      0.000     0.000   16.5us   14.6us   23.4us   23.4us     1.0     0.0%    0.0%  100.0%
cohort           0.000     0.000   16.5us   14.6us   23.4us   23.4us     1.0     0.0%    0.0%  100.0%
gather 20us      0.000     0.000    8.0us    5.0us   37.5us   37.5us     1.0     0.0%    0.0%  100.0%
gather 0ns       0.000     0.000    7.7us    5.0us   17.5us   17.5us     1.0     0.0%    0.0%  100.0%
round robin    100,000    92,659   20.5us   21.5us   38.8us   38.8us     1.0     0.0%   32.3%   38.0%
cohort         100,000    92,659   20.7us   19.7us   44.8us   44.8us     1.1     0.0%   32.2%   38.1%
gather 20us    100,000    93,396   18.8us   17.8us   38.7us   38.7us     1.3     0.0%    7.2%   62.9%
gather 0ns     100,000    93,396   15.7us   14.3us   37.5us   37.5us     1.2     0.0%   19.1%   51.1%
