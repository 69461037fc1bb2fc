1213 arrive request=0 path=b
1213 cohort core=0 stage=voilà size=1 overdue=0
1213 start core=0 stage=voilà request=0 misses=2
2067 arrive request=1 path=b
3233 finish core=0 stage=voilà request=0
3233 cohort core=0 stage=voilà size=1 overdue=0
3233 start core=0 stage=voilà request=1 misses=0
3233 cohort core=1 stage=解析 size=1 overdue=0
3233 start core=1 stage=解析 request=0 misses=2
3261 arrive request=2 path=café
3335 arrive request=3 path=b
4253 finish core=1 stage=解析 request=0
4253 cohort core=1 stage=解析 size=1 overdue=0
4253 start core=1 stage=解析 request=2 misses=0
5233 finish core=0 stage=voilà request=1
5233 cohort core=0 stage=voilà size=1 overdue=0
5233 start core=0 stage=voilà request=3 misses=0
5253 finish core=1 stage=解析 request=2
5253 cohort core=1 stage=解析 size=1 overdue=0
5253 start core=1 stage=解析 request=1 misses=0
6253 finish core=1 stage=解析 request=1
7233 finish core=0 stage=voilà request=3
7233 cohort core=0 stage=voilà size=1 overdue=0
7233 start core=0 stage=voilà request=2 misses=0
7233 cohort core=1 stage=解析 size=1 overdue=0
7233 start core=1 stage=解析 request=3 misses=0
8233 finish core=1 stage=解析 request=3
9233 finish core=0 stage=voilà request=2
