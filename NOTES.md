# Notes

## Open questions about the spec
None.

## Rules that must always hold
1. Every request visits exactly its declared stages, in order. None is lost, and none runs twice.
2. An exclusive stage never runs on two cores at once.
3. Once a task has passed its waiting limit, no new cohort starts ahead of it, except one that holds
   an older overdue task. Only round robin ignores the limits.
4. At no nanosecond is a core idle while there's a task that rules 2 and 3 would let it start. Only
   gathering may idle beyond that, and never while its four steps give a stage.
5. Queueing and scheduling a task never allocates memory.
6. The comparison is fair: all the schedulers get the same requests at the same times, on the same
   machine, and the same command always prints the same numbers, on any number of threads.
7. The fast simulation gives exactly the plain one's figures, or else leaves the run to it. So a
   change to how tasks are scheduled has to be made in both.
8. Every figure in a row of the table is what that run's trace comes to.
9. Under gathering, a stage that's neither ripe nor overdue only starts on a warm core. An urgent
   stage is ripe as soon as it has a task.
10. While no task is overdue, the cohort and gathering schedulers start the oldest task at an urgent
    stage ahead of all others, passing over a stage that's exclusive and in use.
11. A cohort that has started is never interrupted, even for urgent work.
12. A service with no urgent stage is scheduled as if there were no such mark, and just as fast.
13. No path is accepted that's named for a stage above it which it never visits.
14. A path visits every stage written after its name, whatever white space lies between the words.

## Other rules
- A task's age and its waiting limit count from when it joined its stage's queue, and not from when
  its request arrived. Of two that joined in the same nanosecond, the one queued first is older.
- A task is overdue from the first nanosecond at which it has waited longer than its limit. Its wait
  ends when its cohort starts.
- Exclusive means one core at a time, and not the same core for good. A core holds the stage for a
  whole cohort.
- While the oldest overdue task's exclusive stage is in use, free cores wait, even if there's other
  work, urgent or not. A task that becomes overdue meanwhile only goes first if it's older.
- Overdue tasks go oldest first, whether or not their stages are urgent. So an urgent stage that's
  exclusive and in use isn't passed over if it has the oldest overdue task: free cores wait for it.
- A free core starts a cohort in the first nanosecond at which the rules allow one, even if nothing
  finishes or arrives then. If several cores can, they all do.
- A limit so long that it never passes changes nothing, and gets no run refused.
- The waiting limit decides who goes next, and isn't a deadline. Under overload, tasks wait far
  longer.
- The cohort scheduler keeps no core idle to let a cohort gather. With cores to spare, its cohorts
  have one task. Even then its delays can be far worse than round robin's, since every free core
  waits while the oldest overdue task's exclusive stage is in use.
- Gathering leaves cores idle even when no more requests will come, and that time counts as `idle`.
  A gather time isn't a waiting limit: a task that outlasts one is ripe, and not overdue.
- A run that would wait past the clock's end is refused as too long. A gather time that no task
  waits out gets no run refused.
- No task joins a cohort that has started. Each moves on to its next stage as soon as it finishes.
- Under round robin and the cohort scheduler, the free core that was freed last is used first. Cores
  that have never been used come after those, from the lowest number up.
- Cores that never get a task cost no memory. So the simulated machine grows as cores come into use,
  as their caches do. That's apart from queueing and scheduling, which only use the room it has made.
- Within one nanosecond, tasks finish, then requests arrive, and then cohorts start.
- Caches start empty. Code is rounded up to whole lines, and stages share none. A stage that's larger
  than the cache loads its excess for every task. Scheduling itself takes no simulated time.
- The first word on a path's line that isn't a setting is its name. It may be that of a stage below.
- A stage is named in the same way, so `stage urgent urgent` is named `urgent` and also marked.
- A zero-width space isn't white space in Unicode, so it's part of a word. But a line with nothing
  else is blank.
- A rate under 100 is printed with three decimals, so one under 0.0005 a second is `0.000`.
- A percentile is a delay that some request had: the least one that covers that share of them.
- `cores`, `max` and `--requests` go up to 2^30, since tasks and queues are numbered in 32 bits. The
  clock goes up to 2^63 - 1 nanoseconds.
