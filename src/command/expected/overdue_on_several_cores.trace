0 arrive request=0 path=put
0 arrive request=1 path=put
0 arrive request=2 path=put
0 arrive request=3 path=put
0 arrive request=4 path=put
0 arrive request=5 path=put
0 arrive request=6 path=put
0 arrive request=7 path=put
0 arrive request=8 path=put
0 cohort core=0 stage=parse size=2 overdue=0
0 start core=0 stage=parse request=0 misses=384
0 cohort core=1 stage=parse size=2 overdue=0
0 start core=1 stage=parse request=2 misses=384
0 cohort core=2 stage=parse size=2 overdue=0
0 start core=2 stage=parse request=4 misses=384
10000 finish core=0 stage=parse request=0
10000 start core=0 stage=parse request=1 misses=0
10000 finish core=1 stage=parse request=2
10000 start core=1 stage=parse request=3 misses=0
10000 finish core=2 stage=parse request=4
10000 start core=2 stage=parse request=5 misses=0
20000 finish core=0 stage=parse request=1
20000 finish core=1 stage=parse request=3
20000 finish core=2 stage=parse request=5
20000 cohort core=2 stage=commit size=2 overdue=2
20000 start core=2 stage=commit request=0 misses=192
50001 cohort core=1 stage=parse size=2 overdue=2
50001 start core=1 stage=parse request=6 misses=0
50001 cohort core=0 stage=parse size=1 overdue=1
50001 start core=0 stage=parse request=8 misses=0
60001 finish core=0 stage=parse request=8
60001 finish core=1 stage=parse request=6
60001 start core=1 stage=parse request=7 misses=0
70001 finish core=1 stage=parse request=7
120000 finish core=2 stage=commit request=0
120000 start core=2 stage=commit request=2 misses=0
220000 finish core=2 stage=commit request=2
220000 cohort core=2 stage=commit size=2 overdue=2
220000 start core=2 stage=commit request=4 misses=0
320000 finish core=2 stage=commit request=4
320000 start core=2 stage=commit request=1 misses=0
420000 finish core=2 stage=commit request=1
420000 cohort core=2 stage=commit size=2 overdue=2
420000 start core=2 stage=commit request=3 misses=0
520000 finish core=2 stage=commit request=3
520000 start core=2 stage=commit request=5 misses=0
620000 finish core=2 stage=commit request=5
620000 cohort core=2 stage=commit size=1 overdue=1
620000 start core=2 stage=commit request=8 misses=0
720000 finish core=2 stage=commit request=8
720000 cohort core=2 stage=commit size=1 overdue=1
720000 start core=2 stage=commit request=6 misses=0
820000 finish core=2 stage=commit request=6
820000 cohort core=2 stage=commit size=1 overdue=1
820000 start core=2 stage=commit request=7 misses=0
920000 finish core=2 stage=commit request=7
