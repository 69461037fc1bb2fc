// How the plain simulation keeps its free cores, and gives one of them the next cohort.
import ./caches { Caches }
import ./core_index { CoreIndex, never_used }
import ./kernel { Cohort, Kernel, Policy, Refusal }
import ./service { CoreId, Nanos, StageId }

pub trait FreeCores {
  spec has(self, core: CoreId) -> Bool

  // Whether this is how a scheduler keeps its free cores.
  spec suits(self, policy: Policy) -> Bool

  // Whether all that it knows of these caches is true, apart from any core that's `stale`.
  spec describes(self, caches: Caches, stale: CoreId?) -> Bool

  is_empty(self) -> Bool

  // Adds a core that has never been used.
  add_new(edit self, core: CoreId, caches: Caches)
    proved require @describes(caches, none), not @has(core)
    claim @describes(caches, none)
    claim every other: CoreId { @has(other) == (other == core or (old self).has(other)) }

  // Takes back a core whose cohort has finished.
  release(edit self, core: CoreId, now: Nanos, caches: Caches)
    proved require @describes(caches, none), not @has(core)
    claim @describes(caches, none)
    claim every other: CoreId { @has(other) == (other == core or (old self).has(other)) }

  // Is told that a busy core has loaded a stage into its cache.
  note_load(edit self, core: CoreId, stage: StageId, caches: Caches)
    proved require @describes(caches, core), not @has(core)
    claim @describes(caches, none) and every other: CoreId { @has(other) == (old self).has(other) }

  // Has the kernel start a cohort on one of the cores, which is then no longer free.
  assign_cohort(edit self, edit kernel: Kernel, caches: Caches, now: Nanos) -> (CoreId, Cohort)
    fails Refusal
    proved require @suits(kernel.policy), @describes(caches, none)
}

// Round robin and the cohort scheduler take the core that was freed last, and then choose a stage.
pub type CoreStack { cores: List<CoreId> = [] }
  claim every j in 0..@cores.size {
    every i in 0..j { @cores[i] != @cores[j] }
  }

pub fn CoreStack.new() -> CoreStack { CoreStack {} }

pub CoreStack is FreeCores {
  spec fn has(self, core: CoreId) -> Bool { @cores.has(core) }
  spec fn suits(self, policy: Policy) -> Bool { policy is :round_robin | :cohort }
  spec fn describes(self, _caches: Caches, _stale: CoreId?) -> Bool { true }

  fn is_empty(self) -> Bool { @cores.is_empty() }
  fn add_new(edit self, core: CoreId, _caches: Caches) { @cores.push(core) }
  fn release(edit self, core: CoreId, _now: Nanos, _caches: Caches) { @cores.push(core) }
  fn note_load(edit self, _core: CoreId, _stage: StageId, _caches: Caches) {}

  inline fn assign_cohort(
    edit self,
    edit kernel: Kernel,
    _caches: Caches,
    now: Nanos,
  ) -> (CoreId, Cohort) {
    core = @cores[@cores.size - 1]
    cohort = kernel.start_cohort(core, now)
    _ = @cores.pop()
    (core, cohort)
  }
}

// Gathering chooses a stage first, and then the free core that holds most of its code.
pub type GatheringCores { index: CoreIndex, gather_time: Nanos }

pub fn GatheringCores.new(stage_count: Size, gather_time: Nanos) -> GatheringCores {
  GatheringCores { index: CoreIndex(stage_count), gather_time }
}

pub GatheringCores is FreeCores {
  spec fn has(self, core: CoreId) -> Bool { @index.is_on_offer(core) }
  spec fn suits(self, policy: Policy) -> Bool { policy.gathers_for(@gather_time) }

  spec fn describes(self, caches: Caches, stale: CoreId?) -> Bool {
    @index.describes_except(caches, stale)
  }

  fn is_empty(self) -> Bool { not @index.has_offer() }

  fn add_new(edit self, core: CoreId, caches: Caches) {
    @index.add_core(core)
    @index.offer(core, never_used, caches)
  }

  fn release(edit self, core: CoreId, now: Nanos, caches: Caches) {
    @index.offer(core, now, caches)
  }

  fn note_load(edit self, core: CoreId, stage: StageId, caches: Caches) {
    @index.note_load(core, stage, caches)
  }

  inline fn assign_cohort(
    edit self,
    edit kernel: Kernel,
    caches: Caches,
    now: Nanos,
  ) -> (CoreId, Cohort) {
    (core, cohort) = kernel.start_gathered_cohort(@index, caches, @gather_time, now)
    @index.withdraw(core, caches)
    (core, cohort)
  }
}
