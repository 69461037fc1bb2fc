// What the cohort scheduler's records say about its queues. None of this is compiled.
part of cohorts

// Whether the parts that never change are right.
spec fn Cohorts.has_tables<n>(self) -> Bool {
  @given_plan.is_valid()
    and @has_sets_from(0)
    and @has_urgent_stages_from(0)
    and 0 <= @shortest_limit
    and every stage in 0..@given_plan.stage_count {
      @shortest_limit <= @given_plan.wait_limit[stage]
    }
}

// Whether the three sets have been made for the stages from this one on, and the rest are empty.
spec fn Cohorts.has_sets_from<n>(self, first: Int) -> Bool {
  every stage in 0..256 {
    every other: Int {
      is_made = first <= stage < @given_plan.stage_count
      @itself[stage].has(other) == (is_made and other == stage)
        and @from_itself[stage].has(other) == (is_made and stage <= other < @given_plan.stage_count)
        and @lock_of[stage].has(other)
          == (is_made and other == stage and @given_plan.is_exclusive[stage])
    }
  }
}

spec fn Cohorts.has_urgent_stages_from<n>(self, first: Int) -> Bool {
  every stage in 0..256 {
    @urgent.has(stage)
      == (first <= stage < @given_plan.stage_count and @given_plan.is_urgent[stage])
  }
}

spec fn Cohorts.knows_lengths<n>(self, queues: Queues) -> Bool {
  queues.usage == usage
    and @backlog == queues.members[..exit].sum(tasks => tasks.size)
    and (every stage in 0..exit { @lengths[stage] == queues.members[stage].size })
    and (every stage: Int {
      @waiting.has(stage) == (0 <= stage < exit and queues.members[stage].size > 0)
    })
    and not @locked.has(exit)
}

// Whether each task is in its own stage's queue, and each queue has its oldest first.
spec fn Cohorts.has_queues_in_order<n>(self, queues: Queues) -> Bool {
  (every stage, tasks in queues.members {
    every task in tasks { @given_plan.stage_for(task.request) == stage }
  })
    and every stage in 0..exit {
      tasks = queues.members[stage]
      (every task in tasks { task.stamp <= @last_tick }) and every j in 0..tasks.size {
        every i in 0..j { tasks[i].stamp < tasks[j].stamp }
      }
    }
}

spec fn is_quiet(plan: Plan, queues: Queues, until: Int) -> Bool {
  every stage in 0..exit {
    every task in queues.members[stage] { not is_overdue(plan, task, until) }
  }
}

// Whether no task that's waiting, or is yet to be queued, is overdue by `quiet_until`.
spec fn Cohorts.knows_quiet_time<n>(self, queues: Queues) -> Bool {
  @quiet_until <= @last_tick + @shortest_limit and is_quiet(@given_plan, queues, @quiet_until)
}

// Whether no task that's older than this one is overdue in any nanosecond before a given time.
spec fn is_oldest_until(plan: Plan, queues: Queues, own: Task, until: Int) -> Bool {
  every stage in 0..exit {
    every task in queues.members[stage] {
      if task.stamp < own.stamp { not is_overdue(plan, task, start_of_nano(until - 1)) }
    }
  }
}

spec fn Cohorts.knows_blocker<n>(self, queues: Queues) -> Bool {
  if @blocker == exit { return @blocked_until == never_due }
  blocker = queues.members[@blocker].first() else return false
  is_overdue(@given_plan, blocker, start_of_nano(@last_tick))
    and is_oldest_until(@given_plan, queues, blocker, @blocked_until)
}

// While the blocker's stage is locked, nothing may start until an older task is overdue.
proof fn blocker_holds_up<n>(scheduler: Cohorts<n>, queues: Queues, now: Int) {
  require scheduler.has_queues_in_order(queues), scheduler.knows_blocker(queues)
  require scheduler.blocker != exit, scheduler.locked.has(scheduler.blocker)
  require is_whole(now), scheduler.last_tick == now + ticks_per_nano - 1
  claim scheduler.is_held_up_from(queues, now)
}
