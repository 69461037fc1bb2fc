121 arrive request=0 path=p
121 cohort core=0 stage=parse size=1 overdue=0
121 start core=0 stage=parse request=0 misses=2
206 arrive request=1 path=p
326 arrive request=2 path=p
1141 finish core=0 stage=parse request=0
1141 cohort core=0 stage=parse size=1 overdue=0
1141 start core=0 stage=parse request=1 misses=0
2141 finish core=0 stage=parse request=1
2141 cohort core=0 stage=parse size=1 overdue=0
2141 start core=0 stage=parse request=2 misses=0
3141 finish core=0 stage=parse request=2
3141 cohort core=0 stage=reply size=1 overdue=0
3141 start core=0 stage=reply request=0 misses=2
4161 finish core=0 stage=reply request=0
4161 cohort core=0 stage=reply size=1 overdue=0
4161 start core=0 stage=reply request=1 misses=0
5161 finish core=0 stage=reply request=1
5161 cohort core=0 stage=reply size=1 overdue=0
5161 start core=0 stage=reply request=2 misses=0
6161 finish core=0 stage=reply request=2
6161 cohort core=0 stage=log size=1 overdue=0
6161 start core=0 stage=log request=0 misses=2
7181 finish core=0 stage=log request=0
7181 cohort core=0 stage=log size=1 overdue=0
7181 start core=0 stage=log request=1 misses=0
8181 finish core=0 stage=log request=1
8181 cohort core=0 stage=log size=1 overdue=0
8181 start core=0 stage=log request=2 misses=0
9181 finish core=0 stage=log request=2
