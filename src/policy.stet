// Which stage a free core runs next.
part of kernel

// Whether a cohort could start at a stage, if no task elsewhere had to go first.
fn Kernel.is_ready(self, stage: StageId) -> Bool {
  @queues.length(stage) > 0 and not @is_locked[stage]
}

fn Kernel.oldest_stamp(self, stage: StageId) -> Stamp { @queues.stamp(@queues.front(stage)) }

// Taking the oldest task each time is round robin: a request runs for one stage, and then goes to
// the back of the line.
fn Kernel.oldest_ready_stage(self) -> StageId? {
  @lowest_stage(stage => if @is_ready(stage) { @oldest_stamp(stage).ticket } else { none })
}

// Returns the stage with the lowest rank, of those that have one.
inline fn Kernel.lowest_stage(self, rank_of: fn(StageId) -> Int?) -> StageId? {
  var best: StageId? = none, best_rank = 0
  for stage in 0..@service.stages.size {
    if rank_of(stage) is some(rank) and (best is none or rank < best_rank) {
      (best, best_rank) = (stage, rank)
    }
  }

  best
}
