#!/usr/bin/env python3
"""Checks the spec's three rules, and urgent stages' priority, on long traces from the built program,
at light load and overload."""
import collections
import os
import subprocess

REQUESTS = 10_000
LIMITS = {"parse": 60_000, "lookup": 60_000, "commit": 20_000, "log": 40_000}
EXCLUSIVE = {"commit", "log"}
PATHS = {"get": "parse lookup log".split(), "put": "parse lookup commit lookup log".split()}


def service(urgent):
    text = "machine cores=6 cache=32K line=64 miss=15ns\ncohort max=16 wait=1s\n"
    for name, limit in LIMITS.items():
        flags = " exclusive" * (name in EXCLUSIVE) + " urgent" * (name in urgent)
        text += f"stage {name} code=20K work=2us wait={limit}ns{flags}\n"
    for name, route in PATHS.items():
        text += f"path {name} {' '.join(route)}\n"
    return text


def audit(rate, scheduler, urgent):
    """Returns how many cohorts started while an overdue task was left waiting."""
    options = f"- --requests {REQUESTS} --rate {rate} --trace {scheduler}".split()
    command = [os.environ["PROGRAM"], *options]
    trace = subprocess.check_output(command, input=service(urgent), text=True)
    stages_left = {}
    queues = {stage: collections.deque() for stage in LIMITS}  # Each item is (line number, time).
    running = {}
    contested = 0

    for number, line in enumerate(trace.splitlines()):
        time, kind, *words = line.split()
        now, fields = int(time), dict(word.split("=") for word in words)
        stage, request = fields.get("stage"), fields.get("request")

        if kind == "arrive":
            stages_left[request] = list(PATHS[fields["path"]])
        elif kind == "cohort":
            members = [queues[stage].popleft() for _ in range(int(fields["size"]))]
            passed = [q[0] for s, q in queues.items() if q and now - q[0][1] > LIMITS[s]]
            if passed:
                contested += 1
                assert now - members[0][1] > LIMITS[stage] and members[0] < min(passed), line
            if now - members[0][1] <= LIMITS[stage]:
                in_use = EXCLUSIVE & set(running.values())
                for other in urgent - in_use:
                    if queues[other]:
                        assert stage in urgent and members[0] < queues[other][0], line
        elif kind == "start":
            assert stage == stages_left[request][0], line
            assert stage not in EXCLUSIVE or stage not in running.values(), line
            running[fields["core"]] = stage
        else:
            assert running.pop(fields["core"]) == stage == stages_left[request].pop(0), line

        if kind in ("arrive", "finish") and stages_left[request]:
            queues[stages_left[request][0]].append((number, now))

    assert len(stages_left) == REQUESTS and not any(stages_left.values())
    return contested


for scheduler in ["cohort", "gather --gather 5us", "gather --gather 1s"]:
    for urgent in [set(), {"lookup", "commit"}]:
        audit(50_000, scheduler, urgent)
        audit(350_000, scheduler, urgent)
        contested = audit(900_000, scheduler, urgent)
        assert contested > 100, "the overloaded run should put the waiting limit to the test"
