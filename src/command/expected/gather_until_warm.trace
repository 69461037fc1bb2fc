12137 arrive request=0 path=get
17137 cohort core=0 stage=parse size=1 overdue=0
17137 start core=0 stage=parse request=0 misses=384
20673 arrive request=1 path=get
23977 finish core=0 stage=parse request=0
23977 cohort core=0 stage=parse size=1 overdue=0
23977 start core=0 stage=parse request=1 misses=0
26977 finish core=0 stage=parse request=1
28977 cohort core=1 stage=format size=2 overdue=0
28977 start core=1 stage=format request=0 misses=384
32619 arrive request=2 path=get
32619 cohort core=0 stage=parse size=1 overdue=0
32619 start core=0 stage=parse request=2 misses=0
33356 arrive request=3 path=get
34817 finish core=1 stage=format request=0
34817 start core=1 stage=format request=1 misses=0
35619 finish core=0 stage=parse request=2
35619 cohort core=0 stage=parse size=1 overdue=0
35619 start core=0 stage=parse request=3 misses=0
36817 finish core=1 stage=format request=1
36817 cohort core=1 stage=format size=1 overdue=0
36817 start core=1 stage=format request=2 misses=0
38619 finish core=0 stage=parse request=3
38817 finish core=1 stage=format request=2
38817 cohort core=1 stage=format size=1 overdue=0
38817 start core=1 stage=format request=3 misses=0
40817 finish core=1 stage=format request=3
