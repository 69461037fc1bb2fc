With no cache misses, the limit would be 368,664 requests a second.

scheduler    offered/s  served/s     mean      p50      p99      max  cohort  overdue  reload   idle
round robin     73,733    78,550   35.1us   32.1us   56.6us   64.6us     1.0     0.0%   40.1%  38.3%
cohort          73,733    78,676   35.0us   31.6us   53.7us   56.2us     1.0     0.0%   40.8%  37.6%
gather 5us      73,733    78,969   17.2us   13.8us   43.1us   56.1us     1.1     0.0%    1.9%  76.4%
round robin    147,465   151,835  124.5us  122.9us  239.2us  262.4us     1.0     0.0%   56.6%   1.6%
cohort         147,465   154,805   44.1us   42.9us   77.0us   89.9us     1.2     0.0%   52.3%   5.2%
gather 5us     147,465   156,327   24.4us   20.2us   56.1us   69.9us     1.2     0.0%    7.4%  49.6%
round robin    221,198   159,623  779.0us  849.7us    1.4ms    1.4ms     1.0     0.9%   54.9%   1.2%
cohort         221,198   227,929   62.7us   59.1us  128.7us  176.5us     2.0     0.0%   35.7%   1.7%
gather 5us     221,198   230,078   43.7us   42.2us   84.8us   90.0us     1.8     0.0%   18.0%  18.8%
round robin    294,931   166,685    1.1ms    1.2ms    1.7ms    1.7ms     1.0    22.8%   53.1%   1.1%
cohort         294,931   290,332  107.9us  100.5us  273.0us  301.4us     3.7     0.0%   18.8%   1.5%
gather 5us     294,931   297,166   82.3us   80.2us  143.3us  177.8us     3.2     0.0%   14.1%   4.3%
round robin    368,664   176,021    1.2ms    1.4ms    1.8ms    1.8ms     1.0    32.8%   50.8%   0.9%
cohort         368,664   323,418  241.6us  242.3us  510.1us  535.1us     7.4     0.2%    9.7%   1.4%
gather 5us     368,664   329,015  165.7us  157.4us  362.6us  402.8us     5.4     0.0%    5.9%   3.7%
