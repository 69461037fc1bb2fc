// Every core's cache, and an index of the cores that are on offer to the gathering scheduler.
//
// A core's cache can't change while it's on offer, so it's listed once under each stage that it
// holds. Choosing a core then takes no search, however many are free.
import sorted { SortedMap }
import ./cache { Cache, Resident }
import ./service { CoreId, Lines, Positive, StageId }

// A core that has never been used has been free since before the clock began.
pub const never_used = -1

// The least is the best: the lines are negated, and then come when the core was freed, and its
// number.
type Rank = (Int, Int, CoreId)

type Core { cache: Cache, free_since: Int? = none }

pub type Caches {
  capacity: Positive,
  cores: List<Core> = [],
  holders: List<SortedMap<Rank, ()>>,  // By stage, the cores on offer that hold any of its code.
  on_offer: SortedMap<(Int, CoreId), ()> = SortedMap.new(),
}
  claim every core in @cores { core.cache.capacity == @capacity }
  // The indexes list just the cores on offer, with what their caches hold now.
  claim @on_offer.is_valid() and every ranks in @holders { ranks.is_valid() }
  claim every id, core in @cores {
    if core.free_since is some(since) {
      @on_offer.has((since, id)) and every resident in core.cache.residents {
        resident.stage < @holders.size
          and @holders[resident.stage].has(rank_of(resident, since, id))
      }
    }
  }
  claim every entry in @on_offer.entries() {
    entry.key.1 < @cores.size and @cores[entry.key.1].free_since == entry.key.0
  }
  claim every stage, ranks in @holders {
    every entry in ranks.entries() { describes(@cores, stage, entry.key) }
  }

fn rank_of(resident: Resident, free_since: Int, core: CoreId) -> Rank {
  (-resident.lines, free_since, core)
}

// Whether a rank is that of a core that's on offer, and holds that many of the stage's lines.
spec fn describes(cores: [Core], stage: Int, rank: Rank) -> Bool {
  rank.2 < cores.size
    and cores[rank.2].free_since == rank.1
    and any resident in cores[rank.2].cache.residents {
      resident.stage == stage and -resident.lines == rank.0
    }
}

// Whether a core is warm for a stage. One that has yet to be added has an empty cache.
pub spec fn Caches.is_warm(self, core: Int, stage: Int, code_lines: Int) -> Bool {
  if @cores.get(core) is some(added) {
    added.cache.is_warm(stage, code_lines)
  } else {
    code_lines == 0
  }
}

// Whether every other core is on offer just if it was.
pub spec fn Caches.keeps_offers_except(self, before: Caches, changed: CoreId?) -> Bool {
  every core: CoreId {
    changed == core or @is_on_offer(core) == before.is_on_offer(core)
  }
}

pub fn Caches.new(capacity: Positive, stage_count: Size) -> Caches {
  claim result.core_count() == 0

  Caches { capacity, holders: List.filled_by(stage_count, _ => SortedMap.new()) }
}

pub fn Caches.core_count(self) -> Size { @cores.size }

// Its cache is empty, and it isn't on offer yet.
pub fn Caches.add_core(edit self) {
  claim @core_count() == (old self).core_count() + 1 and @keeps_offers_except(old self, none)

  @cores.push(Core { cache: Cache(@capacity) })
}

pub fn Caches.is_on_offer(self, core: CoreId) -> Bool {
  core < @cores.size and @cores[core].free_since is not none
}

// Runs a stage's code once, and returns how many of its lines had to be loaded.
pub fn Caches.run(edit self, core: CoreId, stage: StageId, code_lines: Lines) -> Lines {
  require not @is_on_offer(core)
  claim @core_count() == (old self).core_count() and @keeps_offers_except(old self, none)

  @cores[core].cache.run(stage, code_lines)
}

pub fn Caches.offer(edit self, core: CoreId, free_since: Int) {
  require not @is_on_offer(core)
  claim @core_count() == (old self).core_count()
  claim @is_on_offer(core) and @keeps_offers_except(old self, core)

  @cores[core].free_since = free_since
  _ = @on_offer.put((free_since, core), ())
  for at, resident in @cores[core].cache.residents {
    invariant @holders.size == (old @holders).size and every ranks in @holders { ranks.is_valid() }
    invariant every stage, ranks in @holders {
      every entry in ranks.entries() { describes(@cores, stage, entry.key) }
    }

    invariant every stage, ranks in old @holders {
      every rank: Rank {
        if ranks.has(rank) { @holders[stage].has(rank) }
      }
    }

    invariant every listed in @cores[core].cache.residents[..at] {
      listed.stage < @holders.size and @holders[listed.stage].has(rank_of(listed, free_since, core))
    }

    _ = @holders[resident.stage].put(rank_of(resident, free_since, core), ())
  }
}

pub fn Caches.withdraw(edit self, core: CoreId) {
  claim @core_count() == (old self).core_count()
  claim not @is_on_offer(core) and @keeps_offers_except(old self, core)

  free_since = @cores[core].free_since.take() else panic("only a core on offer is withdrawn")
  _ = @on_offer.remove((free_since, core))
  for at, resident in @cores[core].cache.residents {
    invariant @holders.size == (old @holders).size and every ranks in @holders { ranks.is_valid() }
    invariant every stage, ranks in @holders {
      every entry in ranks.entries() { describes(old @cores, stage, entry.key) }
    }

    invariant every stage, ranks in old @holders {
      every rank: Rank {
        if ranks.has(rank) and rank.2 != core { @holders[stage].has(rank) }
      }
    }

    invariant every removed in @cores[core].cache.residents[..at] {
      removed.stage < @holders.size
        and not @holders[removed.stage].has(rank_of(removed, free_since, core))
    }

    _ = @holders[resident.stage].remove(rank_of(resident, free_since, core))
  }
}

pub fn Caches.has_offer(self) -> Bool {
  claim if not result {
    every core: CoreId { not @is_on_offer(core) }
  }

  @on_offer.first() is not none
}

// Whether a core on offer holds all of a stage's code, or is full of it.
pub fn Caches.offers_warm_core(self, stage: StageId, code_lines: Lines) -> Bool {
  claim if not result {
    every core: CoreId {
      not (@is_on_offer(core) and @is_warm(core, stage, code_lines))
    }
  }

  claim if result { @is_warm(@best_core(stage), stage, code_lines) }

  if code_lines == 0 { return @has_offer() }
  @holders[stage].first() is some(best) and best.key.0 <= -min(code_lines, @capacity)
}

// Returns the core on offer that holds the most lines of a stage. Ties go to the one that has been
// free longest, and then to the lowest number.
pub fn Caches.best_core(self, stage: StageId) -> CoreId {
  claim @is_on_offer(result)

  if @holders[stage].first() is some(best) { return best.key.2 }
  @on_offer.first()?.key.1 else panic("a core is only chosen when one is on offer")
}
