0 arrive request=0 path=put
0 arrive request=1 path=put
0 arrive request=2 path=put
0 cohort core=0 stage=parse size=2 overdue=0
0 start core=0 stage=parse request=0 misses=384
10000 finish core=0 stage=parse request=0
10000 start core=0 stage=parse request=1 misses=0
15001 cohort core=1 stage=commit size=1 overdue=1
15001 start core=1 stage=commit request=0 misses=192
20000 finish core=0 stage=parse request=1
20000 cohort core=0 stage=parse size=1 overdue=0
20000 start core=0 stage=parse request=2 misses=0
30000 finish core=0 stage=parse request=2
45001 finish core=1 stage=commit request=0
45001 cohort core=1 stage=commit size=2 overdue=2
45001 start core=1 stage=commit request=1 misses=0
46001 cohort core=2 stage=format size=1 overdue=0
46001 start core=2 stage=format request=0 misses=384
48001 finish core=2 stage=format request=0
75001 finish core=1 stage=commit request=1
75001 start core=1 stage=commit request=2 misses=0
75001 cohort core=2 stage=format size=1 overdue=0
75001 start core=2 stage=format request=1 misses=0
77001 finish core=2 stage=format request=1
105001 finish core=1 stage=commit request=2
105001 cohort core=2 stage=format size=1 overdue=0
105001 start core=2 stage=format request=2 misses=0
107001 finish core=2 stage=format request=2
