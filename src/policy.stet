// Which stage a free core runs next, and how many of its tasks it takes.
part of kernel

// A full cohort is one core's share of the backlog. A light load is served a task at a time, and
// under a heavy one, more tasks share the cost of loading a stage.
fn Kernel.full_cohort_size(self) -> Size {
  match @policy {
    :round_robin => 1
    :cohort => min(@backlog.ceil_div(@service.cores), @service.max_cohort)
    :gather(_) => @service.max_cohort
  }
}

// Chooses for round robin or the cohort scheduler, which are given the core first.
fn Kernel.choose_stage(self, core: CoreId, full_size: Size, now: Nanos) -> StageId {
  proved require @policy is :round_robin | :cohort
  claim if succeeds { result < @locks.size and @is_ready(result) }
  claim if @policy is :cohort and succeeds {
    @may_go_first(result, now) and @respects_urgent_tasks(result, now)
  }

  claim if fails Refusal(refusal) { @is_held_up_until(now, refusal.retry_time) }

  // Taking the oldest task each time is round robin: a request runs for one stage, and then goes to
  // the back of the line.
  if @policy is :round_robin { return @oldest_ready_stage(_ => true) else fail Refusal {} }

  (pressing, _) = @find_pressing_stage(now)
  pressing else @next_in_sweep(@cores[core].sweep, full_size) else fail Refusal {}
}

// The cohort and gathering schedulers both begin with these two steps. Returns the stage of the
// oldest overdue task, or else of the oldest urgent one that can run, and the first time at which
// another stage will have an overdue task. It fails with a Refusal if no stage may start.
inline fn Kernel.find_pressing_stage(self, now: Nanos) -> (StageId?, Nanos?) {
  (oldest, next_overdue_time) = @find_overdue(now)
  overdue = oldest else return (@oldest_urgent_stage(), next_overdue_time)

  // Nothing may start ahead of the oldest overdue task, even urgent work, and even while its stage
  // is locked. But an older task with a longer limit may become overdue, and take its place.
  if @is_locked(overdue) { fail Refusal { retry_time: next_overdue_time } }
  (overdue, next_overdue_time)
}

fn Kernel.is_locked(self, stage: StageId) -> Bool { @locks[stage] is not none }

// Whether a cohort could start at a stage, if no task elsewhere had to go first.
fn Kernel.is_ready(self, stage: StageId) -> Bool {
  @queues.length(stage) > 0 and not @is_locked(stage)
}

fn Kernel.oldest_stamp(self, stage: StageId) -> Stamp { @queues.stamp(@queues.front(stage)) }

// A stage's tasks share one limit, so if any of them has passed it, the one in front has.
fn Kernel.has_overdue_task(self, stage: StageId, now: Nanos) -> Bool {
  @queues.length(stage) > 0 and now - @oldest_stamp(stage).time > @service.stages[stage].wait_limit
}

// Returns the stage of the oldest overdue task, and the first time at which another stage will have
// an overdue task, if the clock goes that far. One pass finds both, as there can be many stages.
fn Kernel.find_overdue(self, now: Nanos) -> (StageId?, Nanos?) {
  claim @is_oldest_overdue(result.0, @locks.size, now)
  claim result.1 is not some(time) or time > now
  claim every stage in 0..@locks.size {
    every later: Nanos {
      if @has_overdue_task(stage, later) and not @has_overdue_task(stage, now) {
        result.1 is some(time) and time <= later
      }
    }
  }

  // `least_left` is the shortest time that any other stage's oldest task may still wait.
  var oldest: StageId? = none, oldest_ticket = 0, least_left = Int.max_value()
  for stage in 0..@service.stages.size {
    invariant @is_oldest_overdue(oldest, stage, now) and least_left >= 0
    invariant if oldest is some(found) { oldest_ticket == @oldest_stamp(found).ticket }
    invariant every prior in 0..stage {
      if @queues.length(prior) > 0 and not @has_overdue_task(prior, now) {
        now + least_left <= @oldest_stamp(prior).time + @service.stages[prior].wait_limit
      }
    }

    if @queues.length(stage) == 0 { continue }
    stamp = @oldest_stamp(stage)
    if not @has_overdue_task(stage, now) {
      least_left = min(least_left, @service.stages[stage].wait_limit - (now - stamp.time))
    } else if oldest is none or stamp.ticket < oldest_ticket {
      (oldest, oldest_ticket) = (stage, stamp.ticket)
    }
  }

  (oldest, Nanos.of(i128(now) + least_left + 1))
}

// Of the stages that are ready and pass a test, returns the one with the oldest task.
inline fn Kernel.oldest_ready_stage(self, passes: fn(StageId) -> Bool) -> StageId? {
  @lowest_stage(stage => if @is_ready(stage) and passes(stage) {
    @oldest_stamp(stage).ticket
  } else {
    none
  })
}

// Of the urgent stages that are ready, returns the one with the oldest task.
inline fn Kernel.oldest_urgent_stage(self) -> StageId? {
  if not @has_urgent_stage { return none }
  @oldest_ready_stage(stage => @service.stages[stage].is_urgent)
}

// A core stays at its stage while there's work there, since that code is already loaded. Then it
// sweeps on to the first stage with a full cohort, and leaves shorter queues to gather more tasks.
// It only takes a short one in place of sitting idle.
fn Kernel.next_in_sweep(self, sweep: Sweep, full_size: Size) -> StageId? {
  stage_count = @service.stages.size
  @lowest_stage(stage => {
    if not @is_ready(stage) { return none }
    is_worth_running = stage == sweep.stage or @queues.length(stage) >= full_size
    sweep.distance_to(stage, stage_count) + if is_worth_running { 0 } else { stage_count }
  })
}

// Returns the stage with the lowest rank, of those that have one.
inline fn Kernel.lowest_stage(self, rank_of: fn(StageId) -> Int?) -> StageId? {
  var best: StageId? = none, best_rank = 0
  for stage in 0..@service.stages.size {
    invariant if best is some(found) { found < stage and rank_of(found) == best_rank }
    invariant every prior in 0..stage {
      if rank_of(prior) is some(rank) { best is not none and best_rank <= rank }
    }

    if rank_of(stage) is some(rank) and (best is none or rank < best_rank) {
      (best, best_rank) = (stage, rank)
    }
  }

  best
}
