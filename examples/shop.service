# A larger service, with 40 stages on 32 cores. Every path begins with accept and parse, and ends
# with format and log. The first four of the 24 paths take three quarters of the traffic.
machine cores=32 cache=32K line=64 miss=15ns
cohort max=64 wait=500us

stage accept    code=8K  work=2500ns
stage parse     code=24K work=3000ns
stage route     code=6K  work=800ns
stage authorize code=6K  work=3900ns
stage session   code=22K work=2800ns
stage quota     code=20K work=800ns
stage validate  code=4K  work=1800ns
stage decode    code=16K work=1000ns
stage cache     code=6K  work=3100ns
stage index     code=6K  work=2000ns
stage lookup    code=16K work=4000ns
stage scan      code=22K work=800ns
stage filter    code=10K work=1200ns
stage join      code=24K work=4500ns
stage sort      code=4K  work=4200ns
stage rank      code=22K work=4100ns
stage merge     code=4K  work=3000ns
stage price     code=4K  work=1900ns
stage stock     code=8K  work=4000ns
stage cart      code=16K work=2300ns
stage order     code=20K work=1400ns
stage payment   code=22K work=1200ns
stage commit    code=12K work=2000ns exclusive
stage journal   code=20K work=1500ns exclusive
stage notify    code=8K  work=4800ns
stage search    code=22K work=1100ns
stage suggest   code=24K work=4100ns
stage profile   code=14K work=1700ns
stage friends   code=20K work=1100ns
stage feed      code=6K  work=5000ns
stage media     code=4K  work=4100ns
stage resize    code=10K work=4400ns
stage translate code=24K work=3600ns
stage render    code=16K work=3900ns
stage template  code=18K work=2500ns
stage compress  code=18K work=4200ns
stage encrypt   code=12K work=2800ns
stage audit     code=28K work=2000ns
stage format    code=26K work=1600ns
stage log       code=28K work=500ns exclusive

path p1  weight=400 accept parse decode price payment render compress format log
path p2  weight=141 accept parse validate index filter join order friends media template format log
path p3  weight=77  accept parse cache stock friends render format log
path p4  weight=50  accept parse authorize session commit journal notify render audit format log
path p5  weight=36  accept parse validate suggest resize format log
path p6  weight=27  accept parse quota validate sort payment media translate format log
path p7  weight=22  accept parse merge search format log
path p8  weight=18  accept parse route filter notify profile resize format log
path p9  weight=15  accept parse quota lookup rank price order profile feed render format log
path p10 weight=13  accept parse decode filter cart encrypt format log
path p11 weight=11  accept parse lookup scan cart profile friends feed audit format log
path p12 weight=10  accept parse merge notify suggest format log
path p13 weight=9   accept parse route decode scan join merge render format log
path p14 weight=8   accept parse join stock format log
path p15 weight=7   accept parse route scan order friends encrypt format log
path p16 weight=6   accept parse quota lookup commit search profile resize template audit format log
path p17 weight=6   accept parse quota cache profile translate format log
path p18 weight=5   accept parse validate index filter sort rank journal media format log
path p19 weight=5   accept parse route quota cache format log
path p20 weight=4   accept parse authorize validate cache scan search encrypt format log
path p21 weight=4   accept parse rank suggest format log
path p22 weight=4   accept parse scan stock notify search translate format log
path p23 weight=4   accept parse decode cache index scan payment resize translate render format log
path p24 weight=3   accept parse filter stock journal translate format log
