// Every core's cache, and an index of the cores that are on offer to the gathering scheduler.
//
// The first cores are few enough to search, so they're in a table that only changes when a cache
// loads code. Each later core is ranked under every stage that it holds, each time that it's
// offered. That costs more, but then they take no search, however many are free.
import ./cache { Cache }
import ./holder_table { HolderTable, TableCore, table_cores }
import ./ranking { Rank, Ranking, better }
import ./service { CoreId, Lines, Positive, StageId }

// A core that has never been used has been free since before the clock began.
pub const never_used = -1

type Core { cache: Cache, is_on_offer: Bool = false }

pub type Caches {
  capacity: Positive,
  is_indexed: Bool,  // If not, no core can be offered, and the index takes no room.
  cores: List<Core> = [],
  table: HolderTable,      // What the first cores hold.
  holders: List<Ranking>,  // By stage, the later cores on offer that hold any of its code.
  on_offer: Ranking,       // All the cores on offer, ranked as if they held nothing.
}
  claim every core in @cores { core.cache.capacity == @capacity }
  claim @table.stage_count() == @holders.size
  claim @is_indexed or every core in @cores { not core.is_on_offer }
  // The table and the rankings know just which cores are on offer, and what their caches hold now.
  claim every core: CoreId { (@on_offer.rank_of(core) is not none) == @is_on_offer(core) }
  claim every core: TableCore { @table.is_on_offer(core) == @is_on_offer(core) }
  claim every core: TableCore {
    if @is_indexed and core < @cores.size {
      @table.matches(core, @cores[core].cache)
    } else {
      every stage: StageId { @table.lines_of(core, stage) == 0 }
    }
  }
  claim every id, core in @cores {
    if id >= table_cores and core.is_on_offer {
      every resident in core.cache.residents { is_ranked(@holders, id, resident) }
    }
  }
  claim has_true_ranks(@holders, @cores)

spec fn is_ranked(holders: [Ranking], core: CoreId, resident: cache.Resident) -> Bool {
  resident.stage < holders.size and holders[resident.stage].rank_of(core)?.lines == resident.lines
}

// Whether each rank is that of a later core on offer, which holds that many of the stage's lines.
spec fn has_true_ranks(holders: [Ranking], cores: [Core]) -> Bool {
  every stage, ranks in holders {
    every core: CoreId {
      if ranks.rank_of(core) is some(rank) {
        table_cores <= core < cores.size
          and cores[core].is_on_offer
          and any resident in cores[core].cache.residents {
            resident.stage == stage and resident.lines == rank.lines
          }
      }
    }
  }
}

// Whether a core is warm for a stage. One that has yet to be added has an empty cache.
pub spec fn Caches.is_warm(self, core: Int, stage: Int, code_lines: Int) -> Bool {
  if @cores.get(core) is some(added) {
    added.cache.is_warm(stage, code_lines)
  } else {
    code_lines == 0
  }
}

// Whether there are as many cores as before, and every other one is on offer just if it was.
pub spec fn Caches.keeps_offers_except(self, before: Caches, changed: CoreId?) -> Bool {
  @cores.size == before.cores.size and every core: CoreId {
    changed == core or @is_on_offer(core) == before.is_on_offer(core)
  }
}

pub fn Caches.new(capacity: Positive, stage_count: Size, is_indexed: Bool) -> Caches {
  claim result.core_count() == 0

  Caches {
    capacity,
    is_indexed,
    table: HolderTable(stage_count),
    holders: List.filled(stage_count, Ranking()),
    on_offer: Ranking(),
  }
}

pub fn Caches.core_count(self) -> Size { @cores.size }

// Its cache is empty, and it isn't on offer yet.
pub fn Caches.add_core(edit self) {
  claim @core_count() == (old self).core_count() + 1
  claim every core: CoreId { @is_on_offer(core) == (old self).is_on_offer(core) }

  if @is_indexed { @on_offer.join(@cores.size) }
  @cores.push(Core { cache: Cache(@capacity) })
}

pub fn Caches.is_on_offer(self, core: CoreId) -> Bool {
  core < @cores.size and @cores[core].is_on_offer
}

// Runs a stage's code once, and returns how many of its lines had to be loaded.
pub fn Caches.run(edit self, core: CoreId, stage: StageId, code_lines: Lines) -> Lines {
  require not @is_on_offer(core)
  claim @keeps_offers_except(old self, none)

  if @is_indexed and core < table_cores {
    return @table.run(core, edit @cores[core].cache, stage, code_lines)
  }

  missed = @cores[core].cache.run(stage, code_lines)

  // The index grows along with the cache, when a core first loads a stage.
  if @is_indexed and missed > 0 { @holders[stage].join(core) }
  missed
}

pub fn Caches.offer(edit self, core: CoreId, free_since: Int) {
  require @is_indexed, not @is_on_offer(core)
  claim never allocates
  claim @is_on_offer(core) and @keeps_offers_except(old self, core)

  @cores[core].is_on_offer = true
  @on_offer.set(core, Rank { lines: 0, free_since, core })
  if core < table_cores {
    @table.offer(core, free_since)
    return
  }

  for at, resident in @cores[core].cache.residents {
    invariant has_true_ranks(@holders, @cores) and keeps_ranks_except(@holders, old @holders, core)
    invariant every done in @cores[core].cache.residents[..at] { is_ranked(@holders, core, done) }

    @holders[resident.stage].set(core, Rank { lines: resident.lines, free_since, core })
  }
}

pub fn Caches.withdraw(edit self, core: CoreId) {
  claim never allocates
  claim not @is_on_offer(core) and @keeps_offers_except(old self, core)

  @on_offer.set(core, none)
  if core < table_cores {
    @table.withdraw(core)
  } else {
    for at, resident in @cores[core].cache.residents {
      invariant has_true_ranks(@holders, @cores)
        and keeps_ranks_except(@holders, old @holders, core)
      invariant every done in @cores[core].cache.residents[..at] {
        done.stage < @holders.size and @holders[done.stage].rank_of(core) is none
      }

      @holders[resident.stage].set(core, none)
    }
  }

  @cores[core].is_on_offer = false
}

spec fn keeps_ranks_except(holders: [Ranking], before: [Ranking], changed: CoreId) -> Bool {
  holders.size == before.size and every stage, ranks in holders {
    every core: CoreId {
      core == changed or ranks.rank_of(core) == before[stage].rank_of(core)
    }
  }
}

pub fn Caches.has_offer(self) -> Bool {
  claim if not result {
    every core: CoreId { not @is_on_offer(core) }
  }

  @on_offer.best() is not none
}

// Whether a core on offer holds all of a stage's code, or is full of it.
pub fn Caches.offers_warm_core(self, stage: StageId, code_lines: Lines) -> Bool {
  claim if not result {
    every core: CoreId {
      not (@is_on_offer(core) and @is_warm(core, stage, code_lines))
    }
  }

  claim if result { @is_warm(@best_core(stage), stage, code_lines) }

  if code_lines == 0 { return @has_offer() }
  enough = min(code_lines, @capacity)
  @table.offers(stage, enough) or (@holders[stage].best() is some(best) and best.lines >= enough)
}

// Returns the core on offer that holds the most lines of a stage. Ties go to the one that has been
// free longest, and then to the lowest number.
pub fn Caches.best_core(self, stage: StageId) -> CoreId {
  claim @is_on_offer(result)

  best = better(@table.best(stage), @holders[stage].best())
    else @on_offer.best()
    else panic("a core is only chosen when one is on offer")
  best.core
}
