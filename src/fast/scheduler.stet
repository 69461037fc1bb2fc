// What the fast simulation's machine asks of a scheduler, and the rules that each has to keep.
import ../kernel { Policy }
import ../service { Service }
import ./plan { Plan, Request, Ticks, exit, is_whole, latest_time, start_of_nano, ticks_per_nano }
import ./queues { Queues, Task, Usage }
import ./timeline { never_due }

pub trait Scheduler {
  spec policy(self) -> Policy
  spec plan(self) -> Plan

  // Whether it has given an exclusive stage to a core, and not had it back.
  spec holds(self, stage: Int) -> Bool

  // The last stamp that it was given, or the last tick of the nanosecond when it last chose a
  // cohort.
  spec clock(self) -> Int

  // Whether its own records are true of these queues.
  spec agrees_with(self, queues: Queues) -> Bool

  spec is_new(self) -> Bool

  // Empties the queues, for a new run.
  clear(self, edit queues: Queues)
    proved require @is_new()
    claim @agrees_with(queues) and queues.task_count() == 0
    claim every group in queues.groups { group.size == 0 }

  // Queues a task at a stage, or a request that has ended at the exit.
  enqueue(edit self, edit queues: Queues, stage: u8, task: Task, now: Ticks)
    proved require @agrees_with(queues), stage == @plan().stage_for(task.request)
    // A task's wait counts from now, and it's younger than any that was queued before it.
    proved require start_of_nano(task.stamp) == now, task.stamp > @clock()
    claim @agrees_with(queues)
      and @clock() == task.stamp
      and @retry_time() == (old self).retry_time()
    claim queues.has_gained(old queues, 1, task.request) and queues.groups == old queues.groups
    claim @has_passed_lock(old self, exit, exit)
    claim if @policy() is :cohort {
      queues.members
        == (old queues).members.with_item_at(stage, (old queues).members[stage] + [task])
    }

  // Returns the next task of a core's cohort, or else frees the stage that the core `ran`.
  continue_cohort(edit self, edit queues: Queues, core: u8, ran: u8) -> Request?
    proved require @agrees_with(queues), @may_be_running(ran)
    claim @agrees_with(queues)
      and @clock() == (old self).clock()
      and @retry_time() == (old self).retry_time()
    claim @has_passed_lock(old self, if result is none { ran } else { exit }, exit)
    claim queues.members == old queues.members
    claim if result is some(request) {
      (old queues).groups[core].first()?.request == request
        and queues.groups == (old queues).groups.with_item_at(core, (old queues).groups[core][1..])
        and queues.has_gained(old queues, -1, request)
    } else {
      queues.groups[core].size == 0
        and queues.groups == old queues.groups
        and queues.has_gained(old queues, 0, 0)
    }

  // Gives a free core its next cohort, and returns its first task and its stage.
  start_cohort(edit self, plan: Plan, edit queues: Queues, core: u8, now: Ticks) -> (Request, u8)?
    proved require @agrees_with(queues), plan == @plan(), queues.groups[core].size == 0
    proved require now >= 0, is_whole(now), now + ticks_per_nano > @clock()
    claim @agrees_with(queues) and @clock() == now + ticks_per_nano - 1
    claim @retry_time() == (old self).retry_time()
      or @retry_time() == never_due
      or (@retry_time() > now and is_whole(@retry_time()))
    // The cohort's tasks were all waiting for one stage, which no other core holds.
    claim if result is some((request, stage)) {
      stage < plan.stage_count
        and plan.stage_for(request) == stage
        and (every task in queues.groups[core] { plan.stage_for(task.request) == stage })
        and queues.groups == (old queues).groups.with_item_at(core, queues.groups[core])
        and queues.has_gained(old queues, -1, request)
        and not (old self).holds(stage)
        and @has_passed_lock(old self, exit, stage)
    }
    // If any task is overdue, the cohort starts with one that is, and no overdue task is older.
    claim if @policy() is :cohort and result is some((request, stage)) {
      (old queues).members[stage].first() is some(leader)
        and leader.request == request
        and goes_first(plan, old queues, leader, now)
    }
    // No cohort starts ahead of an urgent task that could run, unless it starts with an overdue
    // task or an urgent one that's no younger.
    claim if @policy() is :cohort and result is some((_, stage)) {
      (old queues).members[stage].first() is some(leader)
        and (old self).respects_urgent_tasks(old queues, leader, now)
    }
    // The cohort comes off the front of its stage's queue, and the tasks that are left keep their
    // ages.
    claim if @policy() is :cohort {
      if result is some((_, stage)) {
        (waiting, size) = ((old queues).members[stage], 1 + queues.groups[core].size)
        size <= waiting.size
          and queues.groups[core] == waiting[1..size]
          and queues.members == (old queues).members.with_item_at(stage, waiting[size..])
      } else {
        queues.members == old queues.members
      }
    }
    // A core is only refused while the rules keep every waiting task from starting.
    claim if result is none {
      @is_held_up_from(queues, now)
        and queues.groups == old queues.groups
        and queues.has_gained(old queues, 0, 0)
        and @has_passed_lock(old self, exit, exit)
    }

  // When to offer work again to a core that was refused, if no task has finished and no request has
  // arrived by then. It's `never_due` if only those could make a difference.
  retry_time(self) -> Ticks

  // A short cut for a light load. It does the work of those three, if they'd only send the core on
  // to its request's `next` stage, and leave nothing for another core. Otherwise it returns false.
  go_straight_on(edit self, plan: Plan, queues: Queues, core: u8, ran: u8, next: u8) -> Bool
    proved require @agrees_with(queues), plan == @plan(), @may_be_running(ran)
    proved require next == exit or next < plan.stage_count
    claim @agrees_with(queues)
      and @clock() == (old self).clock()
      and @retry_time() == (old self).retry_time()
    claim if result {
      next != exit
        and queues.groups[core].size == 0
        and not (old self).holds(next)
        and @has_passed_lock(old self, ran, next)
        and @is_held_up_from(queues, 0)
        // So that no overdue or urgent task is passed.
        and (@policy() is not :cohort or every queue in 0..exit { queues.members[queue].size == 0 })
    } else {
      @has_passed_lock(old self, exit, exit)
    }

  // Removes a request that has ended, if there is one.
  take_ended(self, edit queues: Queues) -> Task?
    proved require @agrees_with(queues)
    claim @agrees_with(queues) and queues.groups == old queues.groups
    claim every queue in 0..exit { queues.members[queue] == (old queues).members[queue] }
    claim if result is some(task) {
      @plan().stage_for(task.request) == exit and queues.has_gained(old queues, -1, task.request)
    } else {
      queues.has_gained(old queues, 0, 0)
    }

  // Called now and then, to shrink a long backlog.
  pack(self, edit queues: Queues, now: Ticks)
    proved require @agrees_with(queues)
    claim @agrees_with(queues) and queues.has_gained(old queues, 0, 0)
    claim queues.members == old queues.members and queues.groups == old queues.groups

  cohorts(self, tasks: Int) -> Int
  overdue_tasks(self) -> Int
}

pub spec fn Scheduler.may_be_running(self, stage: u8) -> Bool {
  stage < @plan().stage_count and (@holds(stage) or not @plan().is_exclusive[stage])
}

// Whether its locks are as they were, but for a stage that a core has left and one that it has
// entered. Either may be the exit, for none.
pub spec fn Scheduler.has_passed_lock(self, before: Self, left: u8, entered: u8) -> Bool {
  @plan() == before.plan() and every stage in 0..exit {
    @holds(stage)
      == ((before.holds(stage) and stage != left)
        or (stage == entered and @plan().is_exclusive[stage]))
  }
}

pub spec fn is_overdue(plan: Plan, task: Task, now: Int) -> Bool {
  now > task.stamp + plan.wait_limit[plan.stage_for(task.request)]
}

// In any nanosecond of a run, that's to have waited for more of them than the service's own limit.
// Neither the ticks that break ties nor the plan's cap on limits makes a difference.
pub proof fn overdue_is_as_declared(plan: Plan, service: Service, task: Task, now: Ticks) {
  spec stage = plan.stage_for(task.request)

  require plan.describes(service), stage < service.stages.size
  require 0 <= task.stamp, 0 <= now <= latest_time, is_whole(now)

  claim is_overdue(plan, task, now)
    == (now / ticks_per_nano - task.stamp / ticks_per_nano > service.stages[stage].wait_limit)
}

// Whether starting this task would pass no overdue task, unless it's overdue too and no younger.
pub spec fn goes_first(plan: Plan, queues: Queues, leader: Task, now: Int) -> Bool {
  every queue in 0..exit {
    every task in queues.members[queue] {
      if is_overdue(plan, task, now) {
        is_overdue(plan, leader, now) and leader.stamp <= task.stamp
      }
    }
  }
}

// Whether this task is overdue, or starting it would pass no urgent task whose stage isn't in use,
// unless it's urgent too and no younger.
pub spec fn Scheduler.respects_urgent_tasks(self, queues: Queues, leader: Task, now: Int) -> Bool {
  plan = @plan()
  is_overdue(plan, leader, now) or every queue in 0..exit {
    every task in queues.members[queue] {
      stage = plan.stage_for(task.request)
      if plan.is_urgent[stage] and not @holds(stage) {
        plan.is_urgent[plan.stage_for(leader.request)] and leader.stamp <= task.stamp
      }
    }
  }
}

// Whether a task's exclusive stage is in use, or it would be starting ahead of an overdue task
// whose stage is.
pub spec fn Scheduler.must_wait(self, queues: Queues, task: Task, now: Int) -> Bool {
  @holds(@plan().stage_for(task.request))
    or (@policy() is :cohort and any queue in 0..exit {
      queues.members[queue].first() is some(blocker)
        and @holds(@plan().stage_for(blocker.request))
        and is_overdue(@plan(), blocker, now)
        and not (is_overdue(@plan(), task, now) and task.stamp < blocker.stamp)
    })
}

// Whether the rules would keep every task that's waiting from starting at this time.
pub spec fn Scheduler.is_held_up(self, queues: Queues, now: Int) -> Bool {
  opaque

  every queue in 0..exit {
    every task in queues.members[queue] { @must_wait(queues, task, now) }
  }
}

// Whether they'd do so in each nanosecond from this one until the time to retry.
pub spec fn Scheduler.is_held_up_from(self, queues: Queues, now: Int) -> Bool {
  every time in now..@retry_time() {
    if is_whole(time) { @is_held_up(queues, time) }
  }
}
