0 arrive request=0 path=parse
0 arrive request=1 path=parse
0 cohort core=0 stage=commit size=2 overdue=0
0 start core=0 stage=commit request=0 misses=1
2010 finish core=0 stage=commit request=0
2010 start core=0 stage=commit request=1 misses=0
4010 finish core=0 stage=commit request=1
4010 cohort core=0 stage=parse size=2 overdue=0
4010 start core=0 stage=parse request=0 misses=2
5030 finish core=0 stage=parse request=0
5030 start core=0 stage=parse request=1 misses=0
6030 finish core=0 stage=parse request=1
