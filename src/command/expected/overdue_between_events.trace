0 arrive request=0 path=put
0 arrive request=1 path=put
0 arrive request=2 path=put
0 arrive request=3 path=put
0 arrive request=4 path=put
0 cohort core=0 stage=parse size=1 overdue=0
0 start core=0 stage=parse request=0 misses=384
0 cohort core=1 stage=parse size=1 overdue=0
0 start core=1 stage=parse request=1 misses=384
10000 finish core=0 stage=parse request=0
10000 finish core=1 stage=parse request=1
10000 cohort core=1 stage=parse size=1 overdue=0
10000 start core=1 stage=parse request=2 misses=0
10000 cohort core=0 stage=parse size=1 overdue=0
10000 start core=0 stage=parse request=3 misses=0
20000 finish core=0 stage=parse request=3
20000 finish core=1 stage=parse request=2
20000 cohort core=1 stage=commit size=1 overdue=1
20000 start core=1 stage=commit request=0 misses=192
50001 cohort core=0 stage=parse size=1 overdue=1
50001 start core=0 stage=parse request=4 misses=0
60001 finish core=0 stage=parse request=4
120000 finish core=1 stage=commit request=0
120000 cohort core=1 stage=commit size=1 overdue=1
120000 start core=1 stage=commit request=1 misses=0
220000 finish core=1 stage=commit request=1
220000 cohort core=1 stage=commit size=1 overdue=1
220000 start core=1 stage=commit request=3 misses=0
320000 finish core=1 stage=commit request=3
320000 cohort core=1 stage=commit size=1 overdue=1
320000 start core=1 stage=commit request=2 misses=0
420000 finish core=1 stage=commit request=2
420000 cohort core=1 stage=commit size=1 overdue=1
420000 start core=1 stage=commit request=4 misses=0
520000 finish core=1 stage=commit request=4
