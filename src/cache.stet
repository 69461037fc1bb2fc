// One core's instruction cache. It keeps the code of the stages that ran most recently.
import ./service { Lines, Positive, StageId }

pub data Resident { stage: StageId, lines: Positive }

// `residents` begins with the stage that ran longest ago.
pub type Cache {
  pub readonly capacity: Positive,
  free_lines: Lines,
  pub readonly residents: List<Resident>,
}
  claim every j in 0..@residents.size {
    every i in 0..j { @residents[i].stage != @residents[j].stage }
  }

pub fn Cache.new(capacity: Positive) -> Cache {
  Cache { capacity, free_lines: capacity, residents: [] }
}

// Whether it holds all of a stage's code, or is full of it.
pub spec fn Cache.is_warm(self, stage: Int, code_lines: Int) -> Bool {
  code_lines == 0 or any resident in @residents {
    resident.stage == stage and (resident.lines >= code_lines or resident.lines >= @capacity)
  }
}

// How many of a stage's lines it holds.
pub spec fn Cache.lines_of(self, stage: Int) -> Int {
  opaque

  claim result == 0
    or any resident in @residents { resident.stage == stage and resident.lines == result }
  claim every resident in @residents { resident.stage != stage or resident.lines == result }

  @residents.first_where(resident => resident.stage == stage)?.lines else 0
}

// A stage that's larger than the cache fills it, and loads this many more lines on every run.
pub inline fn excess(code_lines: Lines, capacity: Positive) -> Lines {
  code_lines - min(code_lines, capacity)
}

// Runs a stage's code once, and returns how many of its lines had to be loaded.
pub fn Cache.run(edit self, stage: StageId, code_lines: Lines) -> Lines {
  claim @capacity == old @capacity

  // A cache that has as much of the code as it can keep only changes its order.
  claim if code_lines == 0 or (old self).lines_of(stage) == min(code_lines, @capacity) {
    result == excess(code_lines, @capacity)
  }

  claim if result == excess(code_lines, @capacity) {
    every resident: Resident { @residents.has(resident) == (old @residents).has(resident) }
  }

  if code_lines == 0 { return 0 }

  // After a cohort's first task, its stage is already the most recent, and nothing changes.
  if @residents.last() is some(latest) and latest.stage == stage {
    return code_lines - latest.lines
  }

  cached = @remove(stage)
  kept = min(code_lines, @capacity)
  @make_room(kept)
  @free_lines -= kept
  @residents.push(Resident { stage, lines: kept })
  code_lines - cached
}

// Returns how many of the stage's lines were in the cache.
fn Cache.remove(edit self, stage: StageId) -> Lines {
  claim every resident in @residents { resident.stage != stage }

  at = @residents.find_last_where(resident => resident.stage == stage) else return 0
  lines = @residents.remove(at).lines
  @free_lines += lines
  lines
}

// Evicts the oldest code, and no more of it than it has to.
fn Cache.make_room(edit self, lines: Lines) {
  claim every kept in @residents {
    any resident in old @residents { resident.stage == kept.stage }
  }

  while @free_lines < lines {
    evicted = min(lines - @free_lines, @residents[0].lines)
    @free_lines += evicted
    if evicted == @residents[0].lines {
      _ = @residents.remove(0)
    } else {
      @residents[0].lines -= evicted
    }
  }
}
