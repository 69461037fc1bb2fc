// Every core's cache, and an index of the cores that are on offer to the gathering scheduler.
//
// A core's cache can't change while it's on offer, so it's listed once under each stage that it
// holds. Choosing a core then takes no search, however many are free.
import sorted { SortedMap }
import ./cache { Cache }
import ./service { CoreId, Lines, Positive, StageId }

// A core that has never been used has been free since before the clock began.
pub const never_used = -1

// The least is the best: the lines are negated, and then come when the core was freed, and its
// number.
type Rank = (Int, Int, CoreId)

type Core { cache: Cache, free_since: Int? = none }

pub type Caches {
  capacity: Positive,
  cores: List<Core> = [],
  holders: List<SortedMap<Rank, ()>>,  // By stage, the cores on offer that hold any of its code.
  on_offer: SortedMap<(Int, CoreId), ()> = SortedMap.new(),
}

pub fn Caches.new(capacity: Positive, stage_count: Size) -> Caches {
  Caches { capacity, holders: List.filled_by(stage_count, _ => SortedMap.new()) }
}

pub fn Caches.core_count(self) -> Size { @cores.size }

// Its cache is empty, and it isn't on offer yet.
pub fn Caches.add_core(edit self) { @cores.push(Core { cache: Cache(@capacity) }) }

pub fn Caches.is_on_offer(self, core: CoreId) -> Bool {
  core < @cores.size and @cores[core].free_since is not none
}

// Runs a stage's code once, and returns how many of its lines had to be loaded.
pub fn Caches.run(edit self, core: CoreId, stage: StageId, code_lines: Lines) -> Lines {
  require not @is_on_offer(core)

  @cores[core].cache.run(stage, code_lines)
}

pub fn Caches.offer(edit self, core: CoreId, free_since: Int) {
  require not @is_on_offer(core)

  @cores[core].free_since = free_since
  _ = @on_offer.put((free_since, core), ())
  for resident in @cores[core].cache.residents {
    _ = @holders[resident.stage].put((-resident.lines, free_since, core), ())
  }
}

pub fn Caches.withdraw(edit self, core: CoreId) {
  free_since = @cores[core].free_since.take() else panic("only a core on offer is withdrawn")
  _ = @on_offer.remove((free_since, core))
  for resident in @cores[core].cache.residents {
    _ = @holders[resident.stage].remove((-resident.lines, free_since, core))
  }
}

pub fn Caches.has_offer(self) -> Bool { not @on_offer.is_empty() }

// Whether a core on offer holds all of a stage's code, or is full of it.
pub fn Caches.offers_warm_core(self, stage: StageId, code_lines: Lines) -> Bool {
  if code_lines == 0 { return @has_offer() }
  @holders[stage].first() is some(best) and best.key.0 <= -min(code_lines, @capacity)
}

// Returns the core on offer that holds the most lines of a stage. Ties go to the one that has been
// free longest, and then to the lowest number.
pub fn Caches.best_core(self, stage: StageId) -> CoreId {
  if @holders[stage].first() is some(best) { return best.key.2 }
  @on_offer.first()?.key.1 else panic("a core is only chosen when one is on offer")
}
