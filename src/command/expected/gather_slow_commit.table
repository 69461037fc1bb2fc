With no cache misses, the limit would be 1,000,000 requests a second.

scheduler    offered/s  served/s    mean     p50      p99      max  cohort  overdue  reload   idle
round robin    800,000   794,785  35.6us  31.1us   77.2us  431.4us     1.0     0.1%   46.1%   4.5%
cohort         800,000   799,383  25.3us  22.3us   91.3us  409.7us     1.0     0.1%   40.7%   9.7%
gather 5us     800,000   804,353  12.9us   9.0us  103.8us  386.5us     1.1     0.0%    0.1%  49.9%
gather 1s      800,000   803,083  79.0us  14.2us  485.1us  652.6us     1.5     0.0%    0.1%  50.0%
