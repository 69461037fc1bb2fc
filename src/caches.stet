// The instruction cache of each core that the machine has added.
import ./cache { Cache, Resident, excess }
import ./service { CoreId, Lines, Positive, StageId }

pub type Caches { pub readonly capacity: Positive, by_core: List<Cache> = [] }
  claim every cache in @by_core { cache.capacity == @capacity }

// How many lines a task had to load, and whether that changed which code its cache holds.
pub data Load { missed: Lines, changed_cache: Bool }

// Whether a core is warm for a stage. One that has yet to be added has an empty cache.
pub spec fn Caches.is_warm(self, core: Int, stage: Int, code_lines: Int) -> Bool {
  if @by_core.get(core) is some(cache) { cache.is_warm(stage, code_lines) } else { code_lines == 0 }
}

// How many of a stage's lines a core holds.
pub spec fn Caches.lines_of(self, core: Int, stage: Int) -> Int {
  if @by_core.get(core) is some(cache) { cache.lines_of(stage) } else { 0 }
}

pub spec fn Caches.hold_nothing(self) -> Bool {
  every core: CoreId {
    every stage: StageId { @lines_of(core, stage) == 0 }
  }
}

// Whether every other core holds the code that it did before.
pub spec fn Caches.keeps_code_except(self, before: Caches, changed: CoreId?) -> Bool {
  every core: CoreId {
    every stage: StageId {
      changed == core or @lines_of(core, stage) == before.lines_of(core, stage)
    }
  }
}

pub fn Caches.new(capacity: Positive) -> Caches {
  claim result.core_count() == 0

  Caches { capacity }
}

pub fn Caches.core_count(self) -> Size { @by_core.size }

// Its cache is empty.
pub fn Caches.add_core(edit self) {
  claim @core_count() == (old self).core_count() + 1 and @keeps_code_except(old self, none)

  @by_core.push(Cache(@capacity))
}

pub fn Caches.residents(self, core: CoreId) -> [Resident] {
  claim every resident in result { @lines_of(core, resident.stage) == resident.lines }
  claim every stage: StageId {
    @lines_of(core, stage) == 0 or any resident in result { resident.stage == stage }
  }

  @by_core[core].residents
}

// Runs a stage's code once on a core.
pub inline fn Caches.run(edit self, core: CoreId, stage: StageId, code_lines: Lines) -> Load {
  claim @core_count() == (old self).core_count()
  claim @keeps_code_except(old self, if result.changed_cache { core } else { none })

  missed = @by_core[core].run(stage, code_lines)
  Load { missed, changed_cache: missed != excess(code_lines, @capacity) }
}
