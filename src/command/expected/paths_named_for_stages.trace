1213 arrive request=0 path=log
1213 cohort core=0 stage=parse size=1 overdue=0
1213 start core=0 stage=parse request=0 misses=2
2067 arrive request=1 path=log
2233 finish core=0 stage=parse request=0
2233 cohort core=0 stage=parse size=1 overdue=0
2233 start core=0 stage=parse request=1 misses=0
3233 finish core=0 stage=parse request=1
3261 arrive request=2 path=lookup
3261 cohort core=0 stage=parse size=1 overdue=0
3261 start core=0 stage=parse request=2 misses=0
3335 arrive request=3 path=log
4261 finish core=0 stage=parse request=2
4261 cohort core=0 stage=parse size=1 overdue=0
4261 start core=0 stage=parse request=3 misses=0
5261 finish core=0 stage=parse request=3
5261 cohort core=0 stage=lookup size=1 overdue=0
5261 start core=0 stage=lookup request=2 misses=2
5354 arrive request=4 path=log
7281 finish core=0 stage=lookup request=2
7281 cohort core=0 stage=parse size=1 overdue=0
7281 start core=0 stage=parse request=4 misses=2
8050 arrive request=5 path=parse
8301 finish core=0 stage=parse request=4
8301 cohort core=0 stage=log size=1 overdue=0
8301 start core=0 stage=log request=5 misses=1
9311 finish core=0 stage=log request=5
9311 cohort core=0 stage=parse size=1 overdue=0
9311 start core=0 stage=parse request=5 misses=1
10321 finish core=0 stage=parse request=5
10750 arrive request=6 path=parse
10750 cohort core=0 stage=log size=1 overdue=0
10750 start core=0 stage=log request=6 misses=1
11760 finish core=0 stage=log request=6
11760 cohort core=0 stage=parse size=1 overdue=0
11760 start core=0 stage=parse request=6 misses=1
12770 finish core=0 stage=parse request=6
