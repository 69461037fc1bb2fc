121 arrive request=0 path=p
121 cohort core=0 stage=parse size=1 overdue=0
121 start core=0 stage=parse request=0 misses=2
206 arrive request=1 path=p
326 arrive request=2 path=p
333 arrive request=3 path=p
1141 finish core=0 stage=parse request=0
1141 cohort core=0 stage=reply size=1 overdue=0
1141 start core=0 stage=reply request=0 misses=2
2161 finish core=0 stage=reply request=0
2161 cohort core=0 stage=parse size=2 overdue=0
2161 start core=0 stage=parse request=1 misses=2
3181 finish core=0 stage=parse request=1
3181 start core=0 stage=parse request=2 misses=0
4181 finish core=0 stage=parse request=2
4181 cohort core=0 stage=reply size=2 overdue=0
4181 start core=0 stage=reply request=1 misses=2
5201 finish core=0 stage=reply request=1
5201 start core=0 stage=reply request=2 misses=0
6201 finish core=0 stage=reply request=2
6201 cohort core=0 stage=log size=2 overdue=0
6201 start core=0 stage=log request=0 misses=2
7221 finish core=0 stage=log request=0
7221 start core=0 stage=log request=1 misses=0
8221 finish core=0 stage=log request=1
8221 cohort core=0 stage=log size=1 overdue=0
8221 start core=0 stage=log request=2 misses=0
9221 finish core=0 stage=log request=2
9221 cohort core=0 stage=parse size=1 overdue=0
9221 start core=0 stage=parse request=3 misses=2
10241 finish core=0 stage=parse request=3
10241 cohort core=0 stage=reply size=1 overdue=0
10241 start core=0 stage=reply request=3 misses=2
11261 finish core=0 stage=reply request=3
11261 cohort core=0 stage=log size=1 overdue=0
11261 start core=0 stage=log request=3 misses=2
12281 finish core=0 stage=log request=3
