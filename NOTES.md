# Notes

## Open questions about the spec
- **May a core work while the oldest overdue task can't start?** That happens when the task waits at
  an exclusive stage that another core is running. The spec allows no new cohort ahead of it, so
  free cores stay idle until that stage is released, even if other work is waiting.
- **Does "on one core" tie an exclusive stage to one core for good?** It's taken to mean one core at
  a time, as the spec's rule says. A core holds the stage for a whole cohort.
- **What makes a task older?** A task is one request's visit to one stage, so its age and its
  waiting limit count from when it joined that stage's queue, and not from when the request
  arrived. Of two that joined in the same nanosecond, the one that was queued first is older.

## Rules that must always hold
1. Every request visits exactly its declared stages, in order. None is lost, and none runs twice.
2. An exclusive stage never runs on two cores at once.
3. Once a task has passed its waiting limit, no new cohort starts ahead of it, except one that holds
   an older overdue task.
4. No core sits idle while there's a task that rules 2 and 3 would let it start.
5. Queueing and scheduling a task never allocates memory.
6. The comparison is fair: both schedulers get the same requests at the same times, on the same
   machine, and the same command always prints the same numbers, on any number of threads.
7. The fast simulation gives exactly the plain one's figures, or else leaves the run to it. So a
   change to how tasks are scheduled has to be made in both.

## Other rules
- A task is overdue once it has waited longer than its limit, and not when it has just reached it.
  Its wait ends when its cohort starts.
- The waiting limit decides who goes next, and isn't a deadline. A cohort is never interrupted, and
  under overload, tasks wait far longer.
- No core is kept idle to let a cohort gather. With cores to spare, cohorts have one task, and the
  two schedulers do about equally well.
- No task joins a cohort that has started. Each moves on to its next stage as soon as it finishes.
- Of several free cores, the one that was freed last is used first, under both schedulers.
- Within one nanosecond, tasks finish, then requests arrive, and then cohorts start.
- Caches start empty. Code is rounded up to whole lines, and stages share none. A stage that's larger
  than the cache loads its excess for every task. Scheduling itself takes no simulated time.
- No request is dropped. `served/s` counts from time 0 until the last request ends, so under
  overload it includes draining the backlog, and the delays grow with `--requests`.
- A percentile is a delay that some request had: the least one that covers that share of them.
- `cores`, `max` and `--requests` go up to 2^30, since tasks and queues are numbered in 32 bits. The
  clock goes up to 2^63 - 1 nanoseconds.
