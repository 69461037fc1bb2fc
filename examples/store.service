# A key-value store behind HTTP. Its 116K of code is well over a core's instruction cache.
machine cores=4 cache=32K line=64 miss=15ns
cohort max=64 wait=300us

stage read      code=12K work=1500ns
stage parse     code=24K work=3us
stage authorize code=16K work=1500ns
stage lookup    code=20K work=2500ns
stage commit    code=12K work=4us exclusive wait=150us
stage format    code=24K work=2500ns
stage log       code=8K  work=500ns exclusive

path get     weight=7 read parse lookup format log
path private weight=2 read parse authorize lookup format log
path put     weight=1 read parse authorize lookup commit format log
