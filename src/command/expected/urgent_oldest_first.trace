121 arrive request=0 path=b
121 cohort core=0 stage=parse size=1 overdue=0
121 start core=0 stage=parse request=0 misses=2
206 arrive request=1 path=b
326 arrive request=2 path=a
333 arrive request=3 path=b
535 arrive request=4 path=b
805 arrive request=5 path=c
1075 arrive request=6 path=c
1141 finish core=0 stage=parse request=0
1141 cohort core=0 stage=reply size=1 overdue=0
1141 start core=0 stage=reply request=2 misses=2
2161 finish core=0 stage=reply request=2
2161 cohort core=0 stage=sign size=1 overdue=0
2161 start core=0 stage=sign request=5 misses=2
3181 finish core=0 stage=sign request=5
3181 cohort core=0 stage=sign size=1 overdue=0
3181 start core=0 stage=sign request=6 misses=0
4181 finish core=0 stage=sign request=6
4181 cohort core=0 stage=reply size=1 overdue=0
4181 start core=0 stage=reply request=5 misses=2
5201 finish core=0 stage=reply request=5
5201 cohort core=0 stage=reply size=1 overdue=0
5201 start core=0 stage=reply request=6 misses=0
6201 finish core=0 stage=reply request=6
6201 cohort core=0 stage=parse size=1 overdue=0
6201 start core=0 stage=parse request=1 misses=2
7221 finish core=0 stage=parse request=1
7221 cohort core=0 stage=parse size=1 overdue=0
7221 start core=0 stage=parse request=3 misses=0
8221 finish core=0 stage=parse request=3
8221 cohort core=0 stage=parse size=1 overdue=0
8221 start core=0 stage=parse request=4 misses=0
9221 finish core=0 stage=parse request=4
