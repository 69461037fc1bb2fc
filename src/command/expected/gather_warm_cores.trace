1213759 arrive request=0 path=get
1218759 cohort core=0 stage=scan size=1 overdue=0
1218759 start core=0 stage=scan request=0 misses=384
1225599 finish core=0 stage=scan request=0
1225599 cohort core=1 stage=pass size=1 overdue=0
1225599 start core=1 stage=pass request=0 misses=0
1226599 finish core=1 stage=pass request=0
1231599 cohort core=2 stage=format size=1 overdue=0
1231599 start core=2 stage=format request=0 misses=128
1234879 finish core=2 stage=format request=0
1234879 cohort core=0 stage=scan size=1 overdue=0
1234879 start core=0 stage=scan request=0 misses=128
1239159 finish core=0 stage=scan request=0
