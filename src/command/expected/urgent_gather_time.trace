1213 arrive request=0 path=p
2067 arrive request=1 path=p
2067 cohort core=0 stage=parse size=2 overdue=0
2067 start core=0 stage=parse request=0 misses=2
3087 finish core=0 stage=parse request=0
3087 start core=0 stage=parse request=1 misses=0
3087 cohort core=1 stage=reply size=1 overdue=0
3087 start core=1 stage=reply request=0 misses=2
3261 arrive request=2 path=p
3335 arrive request=3 path=p
4087 finish core=0 stage=parse request=1
4087 cohort core=0 stage=reply size=1 overdue=0
4087 start core=0 stage=reply request=1 misses=2
5107 finish core=1 stage=reply request=0
5107 cohort core=1 stage=parse size=2 overdue=0
5107 start core=1 stage=parse request=2 misses=2
5354 arrive request=4 path=p
6107 finish core=0 stage=reply request=1
6127 finish core=1 stage=parse request=2
6127 start core=1 stage=parse request=3 misses=0
6127 cohort core=0 stage=reply size=1 overdue=0
6127 start core=0 stage=reply request=2 misses=0
7127 finish core=1 stage=parse request=3
7127 cohort core=1 stage=reply size=1 overdue=0
7127 start core=1 stage=reply request=3 misses=2
8127 finish core=0 stage=reply request=2
9147 finish core=1 stage=reply request=3
10354 cohort core=0 stage=parse size=1 overdue=0
10354 start core=0 stage=parse request=4 misses=2
11374 finish core=0 stage=parse request=4
11374 cohort core=1 stage=reply size=1 overdue=0
11374 start core=1 stage=reply request=4 misses=0
13374 finish core=1 stage=reply request=4
