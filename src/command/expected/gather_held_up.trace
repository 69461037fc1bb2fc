0 arrive request=0 path=put
0 arrive request=1 path=put
0 arrive request=2 path=put
0 cohort core=0 stage=parse size=1 overdue=0
0 start core=0 stage=parse request=0 misses=0
0 cohort core=1 stage=parse size=1 overdue=0
0 start core=1 stage=parse request=1 misses=0
10000 finish core=0 stage=parse request=0
10000 finish core=1 stage=parse request=1
10000 cohort core=0 stage=sign size=1 overdue=0
10000 start core=0 stage=sign request=0 misses=1
10000 cohort core=1 stage=sign size=1 overdue=0
10000 start core=1 stage=sign request=1 misses=1
20000 finish core=0 stage=sign request=0
20000 finish core=1 stage=sign request=1
20000 cohort core=0 stage=parse size=1 overdue=1
20000 start core=0 stage=parse request=2 misses=0
20000 cohort core=1 stage=commit size=1 overdue=0
20000 start core=1 stage=commit request=0 misses=1
30000 finish core=0 stage=parse request=2
120000 finish core=1 stage=commit request=0
120000 cohort core=1 stage=commit size=1 overdue=1
120000 start core=1 stage=commit request=1 misses=0
120000 cohort core=0 stage=sign size=1 overdue=1
120000 start core=0 stage=sign request=2 misses=0
130000 finish core=0 stage=sign request=2
220000 finish core=1 stage=commit request=1
220000 cohort core=1 stage=commit size=1 overdue=1
220000 start core=1 stage=commit request=2 misses=0
320000 finish core=1 stage=commit request=2
