// Which stage the gathering scheduler runs next. Unlike the others, it may leave cores idle while
// tasks wait for company or for a warm core.
part of kernel

// These are the four steps in README.md.
fn Kernel.choose_gathered_stage(self, caches: Caches, now: Nanos) -> StageId {
  proved require @policy is :gather(_)
  claim if succeeds {
    result < @holders.size and @is_ready(result) and @may_go_first(result, now)
  }

  claim if succeeds { @respects_urgent_tasks(result, now) }
  claim if succeeds {
    not @is_too_soon(result, caches, caches.best_core(result), now)
  }

  claim if fails Refusal(refusal) {
    every core: CoreId {
      if caches.is_on_offer(core) { @has_nothing_until(caches, core, now, refusal.retry_time) }
    }
  }

  (oldest, next_overdue_time) = @find_overdue(now)
  if oldest is some(overdue) {
    if @is_locked(overdue) { fail Refusal { retry_time: next_overdue_time } }
    return overdue
  }

  @oldest_urgent_stage()
    else @oldest_ready_stage(
      stage => caches.offers_warm_core(stage, @service.stages[stage].code_lines)
    )
    else @oldest_ready_stage(stage => @time_to_ripen(stage, now) <= 0)
    else fail Refusal { retry_time: earlier(next_overdue_time, @next_ripe_time(now)) }
}

// Returns how much longer an ordinary stage's tasks may be left to gather. At 0 or less, it's ripe.
fn Kernel.time_to_ripen(self, stage: StageId, now: Nanos) -> Int {
  :gather(usual) = @policy else panic("only gathering asks what's ripe")
  if @queues.length(stage) >= @service.max_cohort { return 0 }
  (@service.stages[stage].gather_time else usual.nanos) - (now - @oldest_stamp(stage).time)
}

// Returns the first time at which a stage that's ready will be ripe, if the clock goes that far.
fn Kernel.next_ripe_time(self, now: Nanos) -> Nanos? {
  next =
    try @lowest_stage(stage => if @is_ready(stage) { @time_to_ripen(stage, now) } else { none })
  Nanos.of(i128(now) + @time_to_ripen(next, now))
}
