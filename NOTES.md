# Notes

## Open questions about the spec
None.

## Rules that must always hold
1. Every request visits exactly the stages that are written after its path's name, in order, whatever
   white space lies between the words. None is lost, and none runs twice.
2. No path is accepted that's named for a stage above it which it never visits.
3. An exclusive stage never runs on two cores at once.
4. Overdue tasks go first, and urgent ones next. Only round robin ignores this.
   - Once a task has passed its waiting limit, no new cohort starts ahead of it, except one that
     holds an older overdue task. It makes no difference whether either stage is urgent. So while the
     oldest overdue task's exclusive stage is in use, free cores wait, whatever other work there is.
   - While no task is overdue, the oldest task at an urgent stage starts ahead of all others, passing
     over a stage that's exclusive and in use.
5. At no nanosecond is a core idle while there's a task that rules 3 and 4 would let it start, even
   if nothing finishes or arrives then. Only gathering may idle beyond that, and never while its four
   steps in README.md give a stage.
6. Under gathering, a stage that's neither ripe nor overdue only starts on a warm core. An urgent
   stage is ripe as soon as it has a task.
7. A cohort that has started is never interrupted, even for urgent work, and no task joins it.
8. Queueing and scheduling a task never allocates memory. They only use the room that the simulated
   machine makes as its cores and their caches come into use.
9. The comparison is fair: all the schedulers get the same requests at the same times, on the same
   machine, and the same command always prints the same numbers, on any number of threads.
10. The fast simulation gives exactly the plain one's figures, or else leaves the run to it. So a
    change to how tasks are scheduled has to be made in both.
11. Every figure in a row of the table is what that run's trace comes to.

## Other rules
- A task's age, like its wait, counts from when it joined its stage's queue. Of two that joined in
  the same nanosecond, the one queued first is older.
- A task is overdue from the first nanosecond at which it has waited longer than its limit. The limit
  isn't a deadline, and under overload, tasks wait far longer.
- Exclusive means one core at a time, and not the same core for good. A core holds the stage for a
  whole cohort.
- A task moves on to its next stage as soon as it finishes, without waiting for its cohort.
- The cohort scheduler keeps no core idle to let a cohort gather. With cores to spare, its cohorts
  have one task. Even then its delays can be far worse than round robin's, because of rule 4.
- Gathering leaves cores idle even when no more requests will come, and that time counts as `idle`.
  A gather time isn't a waiting limit: a task that outlasts one is ripe, and not overdue.
- A run that would wait past the clock's end is refused as too long. A waiting limit or a gather time
  that no task waits out gets no run refused, however long it is.
- Under round robin and the cohort scheduler, the free core that was freed last is used first. Cores
  that have never been used come after those, from the lowest number up.
- Within one nanosecond, tasks finish, then requests arrive, and then cohorts start.
- Caches start empty. Code is rounded up to whole lines, and stages share none. A stage that's larger
  than the cache loads its excess for every task. Scheduling itself takes no simulated time.
- A path's or a stage's name is the first word after `path` or `stage` that isn't a setting. So
  `stage urgent urgent` is named `urgent` and also marked. A path may have the name of a stage below.
- A zero-width space isn't white space in Unicode, so it's part of a word. But a line with nothing
  else is blank.
- A rate under 100 is printed with three decimals, so one under 0.0005 a second is `0.000`.
- A percentile is a delay that some request had: the least one that covers that share of them.
- `cores`, `max` and `--requests` go up to 2^30, since tasks and queues are numbered in 32 bits. The
  clock goes up to 2^63 - 1 nanoseconds.
