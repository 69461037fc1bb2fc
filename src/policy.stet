// Which stage a free core runs next, and how many of its tasks it takes.
part of kernel

// A full cohort is one core's share of the backlog. A light load is served a task at a time, and
// under a heavy one, more tasks share the cost of loading a stage.
fn Kernel.full_cohort_size(self) -> Size {
  match @policy {
    :round_robin => 1
    :cohort => min(@backlog.ceil_div(@cores.size), @service.max_cohort)
  }
}

fn Kernel.choose_stage(self, core: CoreId, full_size: Size, now: Nanos) -> StageId? {
  claim if result is some(stage) { stage < @holders.size and @is_ready(stage) }
  claim if @policy is :cohort and result is some(stage) {
    every task: TaskId {
      if @is_overdue(task, now) and task != @queues.front(stage) {
        @is_overdue(@queues.front(stage), now)
          and is_older(@oldest_stamp(stage), @queues.stamp(task))
      }
    }
  }

  claim if result is none {
    every task: TaskId {
      if @waiting_at(task) is not none { @must_wait(task, now) }
    }
  }

  match @policy {
    :round_robin => @oldest_ready_stage()
    :cohort => {
      overdue = @oldest_overdue_stage(now) else return @next_in_sweep(@cores[core].sweep, full_size)

      // Nothing may start ahead of the oldest overdue task, even while its stage is locked.
      if @is_locked(overdue) { none } else { overdue }
    }
  }
}

fn Kernel.is_locked(self, stage: StageId) -> Bool { @holders[stage] is not none }

// Whether a cohort could start at a stage, if no task elsewhere had to go first.
fn Kernel.is_ready(self, stage: StageId) -> Bool {
  @queues.length(stage) > 0 and not @is_locked(stage)
}

fn Kernel.oldest_stamp(self, stage: StageId) -> Stamp { @queues.stamp(@queues.front(stage)) }

// A stage's tasks share one limit, so if any of them has passed it, the one in front has.
fn Kernel.has_overdue_task(self, stage: StageId, now: Nanos) -> Bool {
  @queues.length(stage) > 0 and now - @oldest_stamp(stage).time > @service.stages[stage].wait_limit
}

fn Kernel.oldest_overdue_stage(self, now: Nanos) -> StageId? {
  claim if result is some(stage) { stage < @holders.size and @has_overdue_task(stage, now) }
  claim every other in 0..@holders.size {
    if @has_overdue_task(other, now) {
      result is some(stage)
        and (stage == other or is_older(@oldest_stamp(stage), @oldest_stamp(other)))
    }
  }

  @lowest_stage(stage => if @has_overdue_task(stage, now) {
    @oldest_stamp(stage).ticket
  } else {
    none
  })
}

// Taking the oldest task each time is round robin: a request runs for one stage, and then goes to
// the back of the line.
fn Kernel.oldest_ready_stage(self) -> StageId? {
  @lowest_stage(stage => if @is_ready(stage) { @oldest_stamp(stage).ticket } else { none })
}

// A core stays at its stage while there's work there, since that code is already loaded. Then it
// sweeps on to the first stage with a full cohort, and leaves shorter queues to gather more tasks.
// It only takes a short one in place of sitting idle.
fn Kernel.next_in_sweep(self, sweep: Sweep, full_size: Size) -> StageId? {
  stage_count = @service.stages.size
  @lowest_stage(stage => {
    if not @is_ready(stage) { return none }
    is_worth_running = stage == sweep.stage or @queues.length(stage) >= full_size
    sweep.distance_to(stage, stage_count) + if is_worth_running { 0 } else { stage_count }
  })
}

// Returns the stage with the lowest rank, of those that have one.
inline fn Kernel.lowest_stage(self, rank_of: fn(StageId) -> Int?) -> StageId? {
  var best: StageId? = none, best_rank = 0
  for stage in 0..@service.stages.size {
    invariant if best is some(found) { found < stage and rank_of(found) == best_rank }
    invariant every earlier in 0..stage {
      if rank_of(earlier) is some(rank) { best is not none and best_rank <= rank }
    }

    if rank_of(stage) is some(rank) and (best is none or rank < best_rank) {
      (best, best_rank) = (stage, rank)
    }
  }

  best
}
