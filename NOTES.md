# Notes

## Open questions about the spec
1. Should a path be refused if its name is also a stage's? The first word that isn't a setting is
   the name. So `path weight=9 parse format`, whose name was left out, is read as a path named
   `parse` that only visits `format`, and the table looks normal. Refusing it would catch that slip,
   but would also refuse `path commit parse commit`, which works today.
2. Should very low rates be printed with more digits? A rate under 100 gets three decimals, so one
   under 0.0005 a second is printed as `0.000`. The alternative is to keep three significant digits,
   which would change the table's form.

## Rules that must always hold
1. Every request visits exactly its declared stages, in order. None is lost, and none runs twice.
2. An exclusive stage never runs on two cores at once.
3. Once a task has passed its waiting limit, no new cohort starts ahead of it, except one that holds
   an older overdue task.
4. At no nanosecond is a core idle while there's a task that rules 2 and 3 would let it start.
5. Queueing and scheduling a task never allocates memory.
6. The comparison is fair: both schedulers get the same requests at the same times, on the same
   machine, and the same command always prints the same numbers, on any number of threads.
7. The fast simulation gives exactly the plain one's figures, or else leaves the run to it. So a
   change to how tasks are scheduled has to be made in both.
8. Every figure in a row of the table is what that run's trace comes to.

## Other rules
- A task's age and its waiting limit count from when it joined its stage's queue, and not from when
  its request arrived. Of two that joined in the same nanosecond, the one queued first is older.
- A task is overdue from the first nanosecond at which it has waited longer than its limit. Its wait
  ends when its cohort starts.
- Exclusive means one core at a time, and not the same core for good. A core holds the stage for a
  whole cohort.
- While the oldest overdue task's exclusive stage is in use, free cores wait, even if there's other
  work. A task that becomes overdue meanwhile only goes first if it's older.
- A free core starts a cohort in the first nanosecond at which the rules allow one, even if nothing
  finishes or arrives then. If several cores can, they all do.
- A limit so long that it never passes changes nothing, and gets no run refused.
- The waiting limit decides who goes next, and isn't a deadline. A cohort is never interrupted, and
  under overload, tasks wait far longer.
- No core is kept idle to let a cohort gather. With cores to spare, cohorts have one task, and the
  two schedulers do about equally well.
- No task joins a cohort that has started. Each moves on to its next stage as soon as it finishes.
- Of several free cores, the one that was freed last is used first, under both schedulers. Cores
  that have never been used come after those, from the lowest number up.
- Within one nanosecond, tasks finish, then requests arrive, and then cohorts start.
- Caches start empty. Code is rounded up to whole lines, and stages share none. A stage that's larger
  than the cache loads its excess for every task. Scheduling itself takes no simulated time.
- No request is dropped. `served/s` counts from time 0 until the last request ends, so under
  overload it includes draining the backlog, and the delays grow with `--requests`.
- A percentile is a delay that some request had: the least one that covers that share of them.
- `cores`, `max` and `--requests` go up to 2^30, since tasks and queues are numbered in 32 bits. The
  clock goes up to 2^63 - 1 nanoseconds.
