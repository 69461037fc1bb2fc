0 arrive request=0 path=get
0 arrive request=1 path=get
0 arrive request=2 path=get
0 arrive request=3 path=get
0 arrive request=4 path=get
0 cohort core=0 stage=parse size=2 overdue=0
0 start core=0 stage=parse request=0 misses=384
0 cohort core=1 stage=parse size=2 overdue=0
0 start core=1 stage=parse request=2 misses=384
8000 cohort core=2 stage=parse size=1 overdue=0
8000 start core=2 stage=parse request=4 misses=384
13840 finish core=0 stage=parse request=0
13840 start core=0 stage=parse request=1 misses=0
13840 finish core=1 stage=parse request=2
13840 start core=1 stage=parse request=3 misses=0
21840 finish core=2 stage=parse request=4
21840 cohort core=2 stage=format size=2 overdue=0
21840 start core=2 stage=format request=0 misses=384
23840 finish core=0 stage=parse request=1
23840 finish core=1 stage=parse request=3
23840 cohort core=0 stage=format size=2 overdue=0
23840 start core=0 stage=format request=4 misses=384
27680 finish core=2 stage=format request=0
27680 start core=2 stage=format request=2 misses=0
29680 finish core=0 stage=format request=4
29680 start core=0 stage=format request=1 misses=0
29680 finish core=2 stage=format request=2
29680 cohort core=2 stage=format size=1 overdue=0
29680 start core=2 stage=format request=3 misses=0
31680 finish core=0 stage=format request=1
31680 finish core=2 stage=format request=3
