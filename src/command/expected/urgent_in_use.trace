242 arrive request=0 path=put
242 cohort core=0 stage=parse size=1 overdue=0
242 start core=0 stage=parse request=0 misses=2
413 arrive request=1 path=put
413 cohort core=1 stage=parse size=1 overdue=0
413 start core=1 stage=parse request=1 misses=2
652 arrive request=2 path=put
667 arrive request=3 path=put
1070 arrive request=4 path=put
1262 finish core=0 stage=parse request=0
1262 cohort core=0 stage=commit size=1 overdue=0
1262 start core=0 stage=commit request=0 misses=2
1433 finish core=1 stage=parse request=1
1433 cohort core=1 stage=parse size=2 overdue=0
1433 start core=1 stage=parse request=2 misses=0
1610 arrive request=5 path=put
2150 arrive request=6 path=put
2433 finish core=1 stage=parse request=2
2433 start core=1 stage=parse request=3 misses=0
3433 finish core=1 stage=parse request=3
3433 cohort core=1 stage=parse size=2 overdue=0
3433 start core=1 stage=parse request=4 misses=0
4282 finish core=0 stage=commit request=0
4282 cohort core=0 stage=commit size=2 overdue=0
4282 start core=0 stage=commit request=1 misses=0
4433 finish core=1 stage=parse request=4
4433 start core=1 stage=parse request=5 misses=0
5433 finish core=1 stage=parse request=5
5433 cohort core=1 stage=parse size=1 overdue=0
5433 start core=1 stage=parse request=6 misses=0
6433 finish core=1 stage=parse request=6
7282 finish core=0 stage=commit request=1
7282 start core=0 stage=commit request=2 misses=0
10282 finish core=0 stage=commit request=2
10282 cohort core=0 stage=commit size=2 overdue=0
10282 start core=0 stage=commit request=3 misses=0
13282 finish core=0 stage=commit request=3
13282 start core=0 stage=commit request=4 misses=0
16282 finish core=0 stage=commit request=4
16282 cohort core=0 stage=commit size=1 overdue=0
16282 start core=0 stage=commit request=5 misses=0
19282 finish core=0 stage=commit request=5
19282 cohort core=0 stage=commit size=1 overdue=0
19282 start core=0 stage=commit request=6 misses=0
22282 finish core=0 stage=commit request=6
