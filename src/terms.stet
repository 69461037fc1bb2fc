// The terms in which the kernel's claims are written. None of this is compiled.
part of kernel

// Whether a task is waiting at a stage, or is in a core's cohort.
pub spec fn Kernel.is_queued(self, task: Int) -> Bool { @queues.queue_of(task) is not none }

// How many are.
pub spec fn Kernel.queued_count(self) -> Int { @queues.tasks_below(@queues.queue_count()) }

// The stages that a request's path declares.
pub spec fn Kernel.route(self, task: Int) -> [StageId] {
  progress = @requests.get(task) else return []
  path = @service.paths.get(progress.path) else return []
  path.route
}

// The stages that a request has finished.
pub spec fn Kernel.visited(self, task: Int) -> [StageId] {
  progress = @requests.get(task) else return []
  @route(task).first_items(progress.step)
}

// The stage that a queue's tasks are waiting at, or that their core is running.
spec fn Kernel.stage_of_queue(self, queue: Int) -> StageId? {
  if 0 <= queue < @service.stages.size { return queue }
  core = try @cores.get(queue - @service.stages.size)
  core.running
}

spec fn Kernel.has_valid_places(self) -> Bool {
  every task, progress in @requests {
    if @queues.queue_of(task) is some(queue) {
      progress.step < @route(task).size and @stage_of_queue(queue) == @route(task)[progress.step]
    }
  }
}

// Whether every other request is as far along its path as it was, none has come or gone, and none
// that's still waiting has lost its age.
spec fn Kernel.keeps_requests_except(self, before: Kernel, changed: TaskId?) -> Bool {
  @service == before.service and @requests.size == before.requests.size and every task: TaskId {
    if task < @requests.size and changed != task {
      @requests[task] == before.requests[task]
        and @is_queued(task) == before.is_queued(task)
        and (@waiting_at(task) is none or @queues.stamp(task) == before.queues.stamp(task))
    }
  }
}

// Whether every other core is as it was.
spec fn Kernel.keeps_cores_except(self, before: Kernel, changed: CoreId?) -> Bool {
  @cores.size == before.cores.size and every id, core in @cores {
    changed == id
      or (core.running == before.cores[id].running and @cohort_of(id) == before.cohort_of(id))
  }
}

// Whether one free core has been given this cohort since `before`, and nothing else has changed.
spec fn Kernel.has_started(self, before: Kernel, core: CoreId, cohort: Cohort) -> Bool {
  core < @cores.size
    and @cores[core].running == cohort.stage
    and 1 <= cohort.size <= @service.max_cohort
    and @keeps_requests_except(before, none)
    and @keeps_cores_except(before, core)
    and @queued_count() == before.queued_count()
}

// The tasks that a core has yet to finish, in the order that it runs them.
spec fn Kernel.cohort_of(self, core: Int) -> [TaskId] {
  @queues.tasks_in(@service.stages.size + core)
}

spec fn Kernel.is_in_cohort(self, task: Int, core: Int) -> Bool {
  @queues.queue_of(task) == @service.stages.size + core
}

// The stage that a task is waiting at, if it isn't in a cohort yet.
spec fn Kernel.waiting_at(self, task: Int) -> StageId? {
  queue = try @queues.queue_of(task)
  if queue < @service.stages.size { queue } else { none }
}

// When a task began to wait, if it's waiting at a stage.
pub spec fn Kernel.waiting_since(self, task: TaskId) -> Int? {
  if @waiting_at(task) is none { none } else { @queues.stamp(task).time }
}

spec fn Kernel.is_overdue(self, task: TaskId, now: Int) -> Bool {
  @waiting_at(task) is some(stage)
    and now > @queues.stamp(task).time + @service.stages[stage].wait_limit
}

// Whether a stage's oldest task is overdue and older than any other that is, or no other is.
spec fn Kernel.may_go_first(self, stage: StageId, now: Int) -> Bool {
  leader = @queues.tasks_in(stage).first() else return false
  every task: TaskId {
    if @is_overdue(task, now) and task != leader {
      @is_overdue(leader, now) and is_older(@queues.stamp(leader), @queues.stamp(task))
    }
  }
}

// Whether a task is waiting at an exclusive stage that some core is running.
spec fn Kernel.is_locked_out(self, task: TaskId) -> Bool {
  @waiting_at(task) is some(stage)
    and @service.stages[stage].is_exclusive
    and any core in @cores { core.running == stage }
}

// Whether a task is waiting at an urgent stage, and isn't locked out of it.
spec fn Kernel.is_urgent_and_ready(self, task: TaskId) -> Bool {
  @waiting_at(task) is some(stage) and @service.stages[stage].is_urgent and not @is_locked_out(task)
}

// Whether a stage's oldest task is overdue, or is urgent and older than any other that's urgent and
// ready, or no other is.
spec fn Kernel.respects_urgent_tasks(self, stage: StageId, now: Int) -> Bool {
  leader = @queues.tasks_in(stage).first() else return false
  @is_overdue(leader, now) or every task: TaskId {
    if @is_urgent_and_ready(task) and task != leader {
      @is_urgent_and_ready(leader) and is_older(@queues.stamp(leader), @queues.stamp(task))
    }
  }
}

// Whether a task is locked out, or would be starting ahead of an overdue task that is.
spec fn Kernel.must_wait(self, task: TaskId, now: Int) -> Bool {
  @is_locked_out(task)
    or (@policy is not :round_robin and any blocker: TaskId {
      @is_overdue(blocker, now)
        and @is_locked_out(blocker)
        and not (@is_overdue(task, now) and is_older(@queues.stamp(task), @queues.stamp(blocker)))
    })
}

// Whether the rules would keep every task that's waiting from starting at this time.
pub spec fn Kernel.is_held_up(self, time: Int) -> Bool {
  every task: TaskId {
    if @waiting_at(task) is not none { @must_wait(task, time) }
  }
}

// Whether they'd do so now, and until just before a later time, or for good if that's none.
pub spec fn Kernel.is_held_up_until(self, now: Nanos, until: Nanos?) -> Bool {
  (until is not some(end) or now < end) and every time: Nanos {
    if now <= time and (until is not some(end) or time < end) { @is_held_up(time) }
  }
}

// Whether the scheduler is gathering, with this time for the stages that have none of their own.
pub spec fn Policy.gathers_for(self, nanos: Int) -> Bool {
  self is :gather(time) and time.nanos == nanos
}

// Whether a stage has a full cohort waiting, or a task that has waited out its gather time. An
// urgent stage only needs a task. Only gathering waits for that.
pub spec fn Kernel.is_ripe(self, stage: StageId, time: Int) -> Bool {
  :gather(usual) = @policy else return true
  gather_time = @service.stages.get(stage)?.gather_time else usual.nanos
  is_urgent = @service.stages.get(stage)?.is_urgent == true
  @queues.tasks_in(stage).size >= @service.max_cohort or any task: TaskId {
    @waiting_at(task) == stage and (is_urgent or time >= @queues.stamp(task).time + gather_time)
  }
}

// Whether a stage is neither ripe nor overdue, and a core isn't warm for it.
pub spec fn Kernel.is_too_soon(self, stage: StageId, caches: Caches, core: Int, time: Int) -> Bool {
  stage < @service.stages.size
    and not @is_ripe(stage, time)
    and not caches.is_warm(core, stage, @service.stages[stage].code_lines)
    and every task: TaskId { not (@waiting_at(task) == stage and @is_overdue(task, time)) }
}

// Whether a stage that was found is ready, and is ripe or else would go to a warm core.
spec fn Kernel.may_gather(
  self,
  found: StageId?,
  index: CoreIndex,
  caches: Caches,
  now: Nanos,
) -> Bool {
  stage = found else return true
  stage < @locks.size
    and @is_ready(stage)
    and (@is_ripe(stage, now)
      or caches.is_warm(index.best_core(stage), stage, @service.stages[stage].code_lines))
}

spec fn Kernel.has_no_warm_core(self, stage: StageId, index: CoreIndex, caches: Caches) -> Bool {
  stage < @locks.size and every core: CoreId {
    not (index.is_on_offer(core) and caches.is_warm(core, stage, @service.stages[stage].code_lines))
  }
}

// Whether no task that's waiting could start on a core. Except under gathering, that's the same as
// being held up.
pub spec fn Kernel.has_nothing_for(self, caches: Caches, core: Int, time: Int) -> Bool {
  every task: TaskId {
    if @waiting_at(task) is some(stage) {
      @must_wait(task, time) or @is_too_soon(stage, caches, core, time)
    }
  }
}

pub spec fn Kernel.has_nothing_until(
  self,
  caches: Caches,
  core: Int,
  now: Nanos,
  until: Nanos?,
) -> Bool {
  (until is not some(end) or now < end) and every time: Nanos {
    if now <= time and (until is not some(end) or time < end) {
      @has_nothing_for(caches, core, time)
    }
  }
}

pub spec fn Kernel.is_busy(self, core: Int) -> Bool {
  0 <= core < @cores.size and @cores[core].running is not none
}

// A spare core is always idle.
pub spec fn Kernel.is_idle(self, core: Int) -> Bool {
  0 <= core < @service.cores and not @is_busy(core)
}

// Whether this is where the oldest overdue task is, of those at the first `count` stages.
spec fn Kernel.is_oldest_overdue(self, found: StageId?, count: Int, now: Nanos) -> Bool {
  (found is not some(stage) or (stage < count and @has_overdue_task(stage, now)))
    and every other in 0..count {
      if @has_overdue_task(other, now) {
        found is some(stage)
          and (stage == other or is_older(@oldest_stamp(stage), @oldest_stamp(other)))
      }
    }
}

// The rules can't hold a task up unless some core is busy, so no task is ever stranded.
pub proof fn idle_kernel_is_empty(kernel: Kernel, now: Nanos) {
  require kernel.is_held_up(now), every core: CoreId { not kernel.is_busy(core) }
  claim every task: TaskId { not kernel.is_queued(task) }
  claim kernel.queued_count() == 0
}

pub proof fn none_is_queued(kernel: Kernel) {
  require kernel.queued_count() == 0
  claim every task: TaskId { not kernel.is_queued(task) }
}
