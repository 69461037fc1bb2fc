// Which stage the gathering scheduler runs next. Unlike the others, it may leave cores idle while
// tasks wait for company or for a warm core.
part of kernel

// These are the four steps in README.md.
fn Kernel.choose_gathered_stage(
  self,
  index: CoreIndex,
  caches: Caches,
  gather_time: Nanos,
  now: Nanos,
) -> StageId {
  proved require @policy.gathers_for(gather_time), index.describes(caches)
  claim if succeeds {
    result < @locks.size and @is_ready(result) and @may_go_first(result, now)
  }

  claim if succeeds { @respects_urgent_tasks(result, now) }
  claim if succeeds {
    not @is_too_soon(result, caches, index.best_core(result), now)
  }

  claim if fails Refusal(refusal) {
    every core: CoreId {
      if index.is_on_offer(core) { @has_nothing_until(caches, core, now, refusal.retry_time) }
    }
  }

  (pressing, next_overdue_time) = @find_pressing_stage(now)
  if pressing is some(stage) { return stage }
  (gathered, next_ripe_time) = @find_warm_or_ripe(index, caches, gather_time, now)
  gathered else fail Refusal { retry_time: earlier(next_overdue_time, next_ripe_time) }
}

// Returns the stage that steps 3 and 4 give, or else the first time at which a stage that's ready
// will be ripe, if the clock goes that far. One pass does it all, as there can be many stages.
fn Kernel.find_warm_or_ripe(
  self,
  index: CoreIndex,
  caches: Caches,
  gather_time: Nanos,
  now: Nanos,
) -> (StageId?, Nanos?) {
  proved require @policy.gathers_for(gather_time), index.describes(caches)
  proved require every stage in 0..@locks.size {
    not (@is_ready(stage) and @service.stages[stage].is_urgent)
  }

  claim @may_gather(result.0, index, caches, now)
  claim if result.0 is none {
    (result.1 is not some(time) or time > now) and every stage in 0..@locks.size {
      if @is_ready(stage) {
        @has_no_warm_core(stage, index, caches) and every later: Nanos {
          if @is_ripe(stage, later) { result.1 is some(time) and time <= later }
        }
      }
    }
  }

  // `least_left` is the shortest time until a stage that has no warm core is ripe.
  var warm: StageId? = none, warm_ticket = 0, ripe: StageId? = none, ripe_ticket = 0
  var least_left: Int? = none
  for stage in 0..@service.stages.size {
    invariant least_left is not some(least) or least > 0
    invariant every prior in 0..stage {
      if @is_ready(prior) and warm is none and ripe is none {
        @has_no_warm_core(prior, index, caches)
          and least_left is some(least)
          and every later: Nanos {
            if @is_ripe(prior, later) { now + least <= later }
          }
      }
    }

    if not @is_ready(stage) { continue }
    ticket = @oldest_stamp(stage).ticket
    if warm is not none and ticket > warm_ticket { continue }
    left = @time_to_ripen(stage, gather_time, now)
    if index.offers_warm_core(stage, @service.stages[stage].code_lines, caches) {
      (warm, warm_ticket) = (stage, ticket)
    } else if left > 0 {
      least_left = min(left, least_left else left)
    } else if ripe is none or ticket < ripe_ticket {
      (ripe, ripe_ticket) = (stage, ticket)
    }
  }

  (warm else ripe, if least_left is some(left) { Nanos.of(i128(now) + left) } else { none })
}

// Returns how much longer an ordinary stage's tasks may be left to gather. At 0 or less, it's ripe.
fn Kernel.time_to_ripen(self, stage: StageId, gather_time: Nanos, now: Nanos) -> Int {
  if @queues.length(stage) >= @service.max_cohort { return 0 }
  (@service.stages[stage].gather_time else gather_time) - (now - @oldest_stamp(stage).time)
}
