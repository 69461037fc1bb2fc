0 arrive request=0 path=put
0 arrive request=1 path=put
0 arrive request=2 path=put
0 cohort core=0 stage=commit size=1 overdue=0
0 start core=0 stage=commit request=0 misses=192
100000 finish core=0 stage=commit request=0
100000 cohort core=0 stage=commit size=1 overdue=1
100000 start core=0 stage=commit request=1 misses=0
200000 finish core=0 stage=commit request=1
200000 cohort core=0 stage=commit size=1 overdue=1
200000 start core=0 stage=commit request=2 misses=0
200000 cohort core=1 stage=format size=1 overdue=1
200000 start core=1 stage=format request=0 misses=384
210000 finish core=1 stage=format request=0
210000 cohort core=1 stage=format size=1 overdue=0
210000 start core=1 stage=format request=1 misses=0
220000 finish core=1 stage=format request=1
300000 finish core=0 stage=commit request=2
300000 cohort core=0 stage=format size=1 overdue=0
300000 start core=0 stage=format request=2 misses=384
310000 finish core=0 stage=format request=2
