#!/usr/bin/env python3
"""Checks that gathering takes about as long with a large cache as with a small one. It compares the
processor times of runs that take turns, so a slow or busy machine makes little difference."""
import os
import random
import resource
import subprocess

GATHER = "--gather 0ns --gather 5us --gather 20us"


def service(cores, cache, stages):
    """Each path has ten stages of its own, and each stage has 8K of code."""
    lines = [f"machine cores={cores} cache={cache} line=64 miss=15ns", "cohort max=64 wait=300us"]
    lines += [f"stage s{stage} code=8K work=2us" for stage in range(stages)]
    for path in range(stages // 10):
        lines.append(f"path p{path} " + " ".join(f"s{10 * path + step}" for step in range(10)))
    return "\n".join(lines) + "\n"


def run(text, options):
    command = [os.environ["PROGRAM"], "-", *options.split()]
    environment = {**os.environ, "STET_CORES": "1"}
    return subprocess.check_output(command, input=text, text=True, env=environment)


def seconds(text, options):
    before = resource.getrusage(resource.RUSAGE_CHILDREN)
    run(text, options)
    after = resource.getrusage(resource.RUSAGE_CHILDREN)
    return after.ru_utime + after.ru_stime - before.ru_utime - before.ru_stime


def check_cost(cores, cache, stages, options):
    small, large = service(cores, "32K", stages), service(cores, cache, stages)
    ratio = sorted(seconds(large, options) / seconds(small, options) for _ in range(3))[1]
    print(f"{cores} cores, {stages} stages, {options}: {cache} takes {ratio:.1f} times as long")
    assert ratio < 2.5


table = run(service(8, "2M", 250), f"--rate 80000 --rate 320000 --requests 2000 {GATHER}")
assert table == """\
With no cache misses, the limit would be 400,000 requests a second.

scheduler    offered/s  served/s     mean     p50      p99      max  cohort  overdue  reload   idle
round robin     80,000    82,260   21.9us  20.0us   39.2us   39.2us     1.0     0.0%    2.0%  77.5%
cohort          80,000    82,260   21.9us  20.0us   39.2us   39.2us     1.0     0.0%    2.0%  77.5%
gather 0ns      80,000    82,260   20.9us  20.0us   39.2us   39.2us     1.0     0.0%    0.9%  78.5%
gather 5us      80,000    82,257   23.5us  22.0us   89.2us   90.4us     1.0     0.0%    0.3%  79.2%
gather 20us     80,000    82,240   26.4us  22.0us  239.2us  239.2us     1.0     0.0%    0.2%  79.2%
round robin    320,000   328,230  161.6us  37.9us  478.5us  483.9us     1.0     0.0%    7.9%  10.1%
cohort         320,000   328,230   91.1us  28.6us  520.1us  765.8us     1.2     0.1%    7.9%  10.1%
gather 0ns     320,000   328,230   33.2us  29.0us   85.9us  124.9us     1.0     0.0%    6.6%  11.4%
gather 5us     320,000   328,091   39.9us  35.2us  126.1us  161.1us     1.0     0.0%    1.9%  16.1%
gather 20us    320,000   327,090   68.2us  56.9us  282.2us  431.7us     1.1     0.0%    1.1%  17.1%
""", table

check_cost(8, "2M", 250, f"--requests 5000 {GATHER}")

# The same goes for other machines and services, with caches that hold half of the stages or all.
# With no gather time, tasks go to cold cores, so the caches soon fill.
draw = random.Random(1)
for cores in (1, 2, 4, 16, 32, 64, 256):
    stages = draw.choice((100, 250, 500))
    check_cost(cores, f"{stages * draw.choice((4, 8))}K", stages, "--requests 5000 --gather 0ns")
