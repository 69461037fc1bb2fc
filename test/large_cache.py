#!/usr/bin/env python3
"""Checks that gathering takes about as long with a large cache as with a small one. It compares the
processor times of runs that take turns, so a slow or busy machine makes little difference."""
import os
import random
import resource
import subprocess

from services import separate_paths


def seconds(text, options):
    command = [os.environ["PROGRAM"], "-", *options.split()]
    environment = {**os.environ, "STET_CORES": "1"}
    before = resource.getrusage(resource.RUSAGE_CHILDREN)
    subprocess.check_output(command, input=text, text=True, env=environment)
    after = resource.getrusage(resource.RUSAGE_CHILDREN)
    return after.ru_utime + after.ru_stime - before.ru_utime - before.ru_stime


def check_cost(cores, cache, stages, options):
    small, large = separate_paths(cores, stages, "32K"), separate_paths(cores, stages, cache)
    ratio = sorted(seconds(large, options) / seconds(small, options) for _ in range(3))[1]
    print(f"{cores} cores, {stages} stages, {options}: {cache} takes {ratio:.1f} times as long")
    assert ratio < 2.5


check_cost(8, "2M", 250, "--requests 5000 --gather 0ns --gather 5us --gather 20us")

# The same goes for other machines and services, with caches that hold half of the stages or all.
# With no gather time, tasks go to cold cores, so the caches soon fill.
draw = random.Random(1)
for cores in (1, 2, 4, 16, 32, 64, 256):
    stages = draw.choice((100, 250, 500))
    check_cost(cores, f"{stages * draw.choice((4, 8))}K", stages, "--requests 5000 --gather 0ns")
