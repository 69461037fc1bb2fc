# cohort

A busy server can lose much of its time reloading code as it switches between parsing, lookup and
formatting. This command shows how much of that time a better scheduler would save. You describe a
service in a short file, and it simulates the same requests under each scheduler and prints a table
of their throughput and delays. It runs none of your service's code.

A request follows a *path* through the service's *stages*, and each visit to a stage is a *task*. An
*exclusive* stage may only run on one core at a time, and an *urgent* one goes ahead of ordinary work.
A task is *overdue* once it has waited longer than its stage's limit. There are three schedulers:
- *Round robin* runs one task at a time on each core, taking the oldest first.
- The *cohort scheduler* takes tasks that are waiting at the same stage and runs them back to back, as
  a *cohort*, so that they share one load of its code.
- *Gathering* also runs cohorts, but lets tasks wait a little for company, or for a core that already
  holds their code.

## Running it
Run these commands from the project's top folder. They build the program, and compare the schedulers
on an example service at two rates of requests.

    stet build -o tmp/cohort
    tmp/cohort examples/store.service --rate 100000 --rate 300000 --gather 5us

```text
With no cache misses, the limit would be 368,664 requests a second.

scheduler    offered/s  served/s     mean      p50      p99      max  cohort  overdue  reload   idle
round robin    100,000    99,723   38.9us   35.7us   82.6us  152.9us     1.0     0.0%   46.9%  26.1%
cohort         100,000    99,724   36.7us   34.8us   60.2us   99.6us     1.0     0.0%   47.3%  25.7%
gather 5us     100,000    99,726   14.6us   12.3us   41.1us   73.5us     1.0     0.0%    0.9%  72.1%
round robin    300,000   168,761  252.4ms  288.9ms  408.4ms  412.1ms     1.0    99.8%   53.7%   0.5%
cohort         300,000   299,102  111.0us  101.0us  279.7us  580.6us     3.8     0.0%   18.9%   0.0%
gather 5us     300,000   299,118   75.3us   69.8us  175.3us  407.1us     2.8     0.0%   15.1%   3.8%
```

At 300,000 requests a second, round robin spends over half of its time reloading code and falls far
behind, while the other two keep up.

The columns from `mean` to `max` are delays, from a request's arrival to the end of its last stage.
`cohort` is the mean size of a cohort, and `overdue` is the share of tasks that passed their waiting
limit. `reload` and `idle` are shares of the cores' time. `served/s` and `overdue` can mislead, as
[Reading the table](#reading-the-table) explains.

## What is proved and what is only tested
The compiler proves these rules for any service and any arrivals, in every run that finishes:
- Every request visits exactly the stages of its path, in order.
- An exclusive stage never runs on two cores at once.
- Except under round robin, no cohort starts ahead of an overdue task unless it holds an older one
  that's overdue too. Urgent tasks that can run go next.
- A core is never idle while these rules would let a task start, unless gathering is holding it back.
- Queueing and scheduling a task never allocate memory.

The rest is only tested. That includes reading the service's file, making up the requests, the cache
model, each task's time, the schedulers' other choices, and working out and printing the table. So
the rules of scheduling are proved, but the figures aren't.
[The proofs and tests in detail](#the-proofs-and-tests-in-detail) has the exact list.

## Options and exit codes
| Option | Meaning |
|-|-|
| `-r`, `--rate N` | Requests a second to offer. It can be repeated. The default is 20%, 40%, 60%, 80% and 100% of the limit on the first line. |
| `-n`, `--requests N` | Requests in each run, 100,000 by default. |
| `--seed N` | Chooses the requests' paths and their random arrival times. |
| `--gather TIME` | Adds a row at each rate for gathering, with a time such as `0ns` or `5us`. It can be repeated. |
| `--trace cohort`, `--trace round-robin`, `--trace gather` | Prints each event of one run at one `--rate`, with its time in nanoseconds. `--trace gather` needs exactly one `--gather`, and the others take none. |

The exit code is 1 for a mistake in the service or a run too long for the clock, 2 for a bad option
or a file that can't be read, and 101 if the output can't be written. A run that's too large for
memory stops with exit code 102.

## Reading the table
`served/s` is the number of requests, divided by the time from 0 until the last one ends. None is
dropped, so that includes draining any backlog. Under overload, it can be far above the rate that a
scheduler sustains. On the store, round robin can't keep up with `--rate 160000`, where it serves
155,356 a second. Yet `--rate 1e9` shows 310,710, since requests that arrive together move through
the stages together, and find their code already loaded.

To find the rate that a scheduler does sustain, raise `--rate` in steps, and take the highest at
which `served/s` stays close to `offered/s` and the delays hardly grow with `--requests`. For round
robin on the store, that's about 150,000. With twice the requests, its mean there only goes from
178.0us to 186.0us, but at 160,000 it goes from 17.7ms to 34.2ms.

A task's wait ends when its cohort starts, so `overdue` leaves out the wait inside a cohort. Say that
64 requests arrive together at one core, with `max=64`, `wait=50us` and one stage that takes 10us.
Round robin and the cohort scheduler give them the same delays, of up to 640us. Yet round robin shows
90.6% overdue and cohort shows 0.0%, since its one cohort starts at once.

## Describing a service
Name a file like this one, or `-` for standard input.

```text
machine cores=4 cache=32K line=64 miss=15ns  # Each core's cache, and the time to load a line.
cohort max=64 wait=300us                     # The largest cohort, and the waiting limit.

stage parse  code=24K work=3us               # Work is the time for a task with a warm cache.
stage commit code=12K work=4us exclusive wait=150us
stage format code=24K work=2500ns

path get weight=9 parse format               # Nine requests in ten take this path.
path put parse commit format
```

`machine` and `cohort` come first, and a stage comes before the paths that use it. A stage's own
`wait`, `gather`, `exclusive` and `urgent` are optional, as is a path's `weight`. `gather=TIME`
replaces the time of `--gather` for that stage, and the other schedulers ignore it. Numbers are whole.
Sizes are in bytes, `K` or `M`, and times in `ns`, `us`, `ms` or `s`. Any of Unicode's white space
separates words, and only a line feed ends a line or a comment. Names may be in any script.

A path's name comes before its stages. If it's the name of a stage above, the path must visit that
stage, as `path commit parse commit` does. So `path parse format`, whose name was forgotten, is a
mistake. But a forgotten name goes unnoticed if the path comes back to its first stage:
`path parse commit parse` is named `parse`, and starts at `commit`. A stage needn't be on any path.

The word `urgent`, once and anywhere after a stage's name, puts that stage ahead of ordinary work
under the cohort and gathering schedulers, however short its queue. It never interrupts a cohort, and
overdue tasks still go first. So it does little under overload, when some task is nearly always
overdue.

## How it schedules
Under the cohort scheduler, a full cohort is one core's share of all the waiting tasks, up to `max`,
so cohorts grow with the load. A free core takes up to that many from the first of these that there
is:
1. the stage of the oldest overdue task. If it's exclusive and in use, the core waits until it's
   released, or until an older task becomes overdue.
2. of the urgent stages, the one with the oldest task.
3. the stage that it ran last, or the file's first stage if it has yet to run any.
4. the next stage with a full cohort, sweeping forward through the stages and then back.
5. the next stage with any task.

Steps 2 to 5 pass over an exclusive stage that's in use. The core's sweep goes on from whichever
stage it takes.

Round robin takes the oldest task that can run, and sends its request to the back of the line after
one stage. It respects exclusive stages, and ignores waiting limits and `urgent`.

Gathering keeps the waiting limits, but may leave cores idle. A core is *warm* for a stage if its
cache holds all of that stage's code, or is full of it, so every core is warm for a stage with no
code. A stage is *ripe* while `max` or more tasks wait there, or its oldest has waited at least its
gather time. An urgent stage is ripe as soon as it has a task. While a core is free, cohorts start one
at a time, at the first of these that there is:
1. the stage of the oldest overdue task. If it's exclusive and in use, all free cores wait.
2. of the urgent stages, the one with the oldest task.
3. of the stages that some free core is warm for, the one with the oldest task.
4. of the ripe stages, the one with the oldest task.

Steps 2 to 4 pass over an exclusive stage that's in use. A cohort takes all of its stage's tasks, up
to `max`, and goes to the free core that holds the most lines of that stage. Ties go to the one that
has been free longest, with never-used cores first, and then to the lowest number.

A task takes its stage's `work`, plus `miss` for each line of its code that isn't in the core's
cache. The code that ran longest ago is evicted first.

## The proofs and tests in detail
There are two simulations, which give the same figures. The *plain* one drives the scheduler's kernel
and prints the traces, and only it gathers. The *fast* one makes most of the table's other rows.

### What is proved
These rules hold for both simulations, so for the table as well as the trace.
- A request only ever runs the next stage of its path. When a run is over, every request that it was
  given has visited all of its stages, each once, and has had one delay counted.
- An exclusive stage never runs on two cores at once.
- A request is queued in the nanosecond when it arrives. The cohort and gathering schedulers count
  a task's wait from then, or from when its request left the stage before.
- Under those two, a cohort only starts ahead of an overdue task if it holds an older overdue one.
- Under those two, a cohort only starts ahead of an urgent task if it holds an overdue task or an
  older urgent one. The exception is an urgent task whose exclusive stage is in use.
- A free core never waits, even for a nanosecond, while the rules on exclusive stages and overdue
  tasks would let a task start. Gathering has one exception: a core may pass up a stage that's
  neither ripe nor overdue, if it isn't warm for it.
- A core is free, and gives up its exclusive stage, as soon as its cohort's last task finishes.
- Under gathering, a stage that's neither ripe nor overdue only starts on a warm core.
- A run is only refused for gathering too long if every core is idle, and no waiting task could
  start before the clock's end.
- A run keeps the scheduler and the service that it was started with.
- The queues are first in, first out.
- Queueing a task, choosing a cohort and taking its tasks out of their queue never allocate memory.
  Nor does shrinking a long backlog, or ranking and choosing the free cores for gathering.

In the plain simulation, it's also proved that the kernel counts each cohort's tasks correctly, and
how many of them were overdue when it started, and that no core runs a task while it's listed as free.

The proofs stop here:
- They don't cover reading the service's file, making up the arrivals, or working out and printing
  the table and the trace. So it's only tested that the paths, limits and marks are the file's.
- Apart from the rule on gathering too long, they say nothing of a run that's refused, panics or
  never ends.
- They say who may start, and not how long a task then takes.
- They judge a core's warmth by what its simulated cache holds. What that should be is only tested.
- The bookkeeping around the scheduler does allocate: the tally of delays, and in the plain
  simulation, the caches, the lists of finish times and of free cores, and room for a core when it's
  added or first loads a stage.
- The fast simulation knows a request by its arrival time and its path. If several share both, its
  claims count how many are at each stage, and don't tell them apart.

### What is only tested
- The fast simulation has the plain one's figures. This is a tested claim on `study.compare`, which
  makes the table, so it also covers how each run is given its requests. The two are compared on the
  examples, on random services of each size and at the edges of what fits. The built program's tables
  are compared with ones that the plain simulation made.
- Each figure in a row is what its trace comes to. This is tried on random services with long
  backlogs, under all three schedulers.
- The figures don't depend on how the runs are shared among threads, or when they pause.
- The trace tells what the plain simulation did, and every run ends. Traces of random services are
  audited against the rules, a nanosecond at a time, by code that doesn't use the kernel. Long ones
  from the built program are audited for the stages' order, exclusive stages, and overdue and urgent
  tasks.
- The audit also checks the sweep's order, which stage gathering takes if steps 3 and 4 allow several,
  how large a cohort should be, that it then runs unbroken, round robin's order, which free core is
  used and the tasks' times. It models each cache line by line.
- All the schedulers get the same requests. The file format, the traffic and the report's numbers have
  tests of their own.
- Gathering takes less than 2.5 times as long with a large cache as with a small one. A script times
  eight services, with 1 to 256 cores.

### What is checked at run time
The kernel checks that its caller doesn't queue a task twice, or at an earlier time than the last,
and doesn't give a cohort to a busy core. The index of free cores checks that it has room for each
core. The fast simulation checks that its queues have room, and that its clock stays within 234 hours.
Only a bug could fail one of these, and it would panic.

## Speed and memory
The fast simulation makes the table's `round robin` and `cohort` rows, on all of the computer's
cores. Set `STET_CORES` to use fewer.

| The default table, with `-n 1000000` | Four cores | One core | Memory |
|-|-|-|-|
| examples/store.service: 4 cores, 7 stages | 0.25 s | 1.0 s | 29 MB |
| examples/shop.service: 32 cores, 40 stages | 0.39 s | 1.5 s | 32 MB |

A task takes about 17 ns to simulate. Memory goes by the requests that are waiting, at 8 to 16 bytes
each, in all the runs that are under way. That's up to ten runs for the default table. A request
whose delay is 1,000 seconds or more also takes at least 8 bytes until its run is over. Choosing a
request's path takes about a nanosecond for each path in the service.

The plain simulation prints `--trace`, makes the `gather` rows, and makes any run that doesn't fit the
fast one. That's one with more than:
- 256 cores, 254 stages, 65,535 lines of cache, or 4,096 for the paths' lengths plus their number.
- 78 simulated hours of arrivals, or of work if each request took the slowest path, uncached.
- 3,840 arrivals in one nanosecond.

It makes one run at a time, in about 60 bytes for each request, and 100 to 300 for each core that
gets a task. The other cores cost nothing. A task takes it about 70 ns with 7 stages, and 1 µs with
300.

Gathering takes about one and a half times as long.

| The default table, with three gather times | 32K cache | 2M, which holds every stage |
|-|-|-|
| examples/shop.service: 32 cores, 40 stages | 3.4 s | 3.2 s |
| 8 cores, 250 stages | 7.4 s | 7.5 s |
| 128 cores, 250 stages | 11 s | 19 s |

A cache's size makes little difference up to 64 cores. On each core beyond those, a cohort takes
longer for every stage in the cache, and each stage that the core has run needs about 150 bytes. The
first 64 need about half a kilobyte for each stage between them, and 16 bytes more for each stage in
each of their caches. As gathering prefers cores that have never been used, each cohort at a stage
with no code takes a new one, while there are any.

## Finding your way in the code
NOTES.md has the rules that a change must keep. `stet prove --thorough` proves the claims, and
`stet test --thorough --scripts` runs all the tests.
- src/main.stet is the command, and src/study.stet lays out the table's rows.
- src/kernel.stet is the scheduler's kernel, and src/simulation.stet is the plain simulation. Its
  free cores are in src/free_cores.stet, and src/core_index.stet finds the best one for gathering.
- src/fast/ is the fast simulation, and src/fast/batch.stet shares its runs among threads.
- The main claims are in kernel.stet, simulation.stet and core_index.stet in src/, and in
  scheduler.stet, machine.stet and run.stet in src/fast/. The files with `terms` in their names define
  the words that those use.
- A module's tests are beside it. The whole command's tests are in src/command/, by subject, with
  their traces and tables in src/command/expected/. The scripts in test/ run the built program.
