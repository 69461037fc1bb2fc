// The cores that are on offer to the gathering scheduler, indexed by the code that they hold.
//
// The first cores are few enough to search, so they're in a table that only changes when a cache
// loads code. Each later core is ranked under every stage that it holds, each time that it's
// offered. That costs more, but then they take no search, however many are free. Each core is in
// just one of the two, and no other module needs to know which.
import ./caches { Caches }
import ./holder_rankings { HolderRankings }
import ./holder_table { HolderTable, table_cores }
import ./ranking { better }
import ./service { CoreId, Lines, StageId }

// A core that has never been used has been free since before the clock began.
pub const never_used = -1

pub type CoreIndex { first: HolderTable, later: HolderRankings }
  claim @first.stage_count() == @later.stage_count()
  claim every core in 0..table_cores { not @later.is_on_offer(core) }

pub spec fn CoreIndex.is_on_offer(self, core: CoreId) -> Bool {
  @first.is_on_offer(core) or @later.is_on_offer(core)
}

// How many of a stage's lines the index has for a core that's on offer.
spec fn CoreIndex.lines_of(self, core: CoreId, stage: StageId) -> Int {
  if core < table_cores { @first.lines_of(core, stage) } else { @later.lines_of(core, stage) }
}

// Whether every other core is on offer just if it was before.
pub spec fn CoreIndex.keeps_offers_except(self, before: CoreIndex, changed: CoreId?) -> Bool {
  every core: CoreId {
    changed == core or @is_on_offer(core) == before.is_on_offer(core)
  }
}

// Whether the index knows just what these caches hold.
pub spec fn CoreIndex.describes(self, caches: Caches) -> Bool { @describes_except(caches, none) }

pub spec fn CoreIndex.describes_except(self, caches: Caches, stale: CoreId?) -> Bool {
  @first.describes(caches, stale) and @later.describes(caches)
}

pub fn CoreIndex.new(stage_count: Size) -> CoreIndex {
  claim every core: CoreId { not result.is_on_offer(core) }

  CoreIndex { first: HolderTable(stage_count), later: HolderRankings(stage_count) }
}

// Makes room for a core. It isn't on offer yet.
pub fn CoreIndex.add_core(edit self, core: CoreId) {
  claim @keeps_offers_except(old self, none)

  if core >= table_cores { @later.add_core(core) }
}

// Catches up with a busy core's cache, which has just loaded a stage.
pub fn CoreIndex.note_load(edit self, core: CoreId, stage: StageId, caches: Caches) {
  proved require @describes_except(caches, core), not @is_on_offer(core)
  claim @describes(caches) and @keeps_offers_except(old self, none)

  if core < table_cores { @first.refresh(core, caches) } else { @later.add_holder(core, stage) }
}

pub fn CoreIndex.offer(edit self, core: CoreId, free_since: Int, caches: Caches) {
  proved require @describes(caches), not @is_on_offer(core)
  claim never allocates
  claim @describes(caches) and @is_on_offer(core) and @keeps_offers_except(old self, core)

  if core < table_cores {
    @first.offer(core, free_since)
  } else {
    @later.offer(core, free_since, caches)
  }
}

pub fn CoreIndex.withdraw(edit self, core: CoreId, caches: Caches) {
  proved require @describes(caches)
  claim never allocates
  claim @describes(caches) and not @is_on_offer(core) and @keeps_offers_except(old self, core)

  if core < table_cores { @first.withdraw(core) } else { @later.withdraw(core, caches) }
}

pub fn CoreIndex.has_offer(self) -> Bool {
  claim if not result {
    every core: CoreId { not @is_on_offer(core) }
  }

  @first.has_offer() or @later.longest_free() is not none
}

// Whether a core on offer holds all of a stage's code, or is full of it.
pub fn CoreIndex.offers_warm_core(self, stage: StageId, code_lines: Lines, caches: Caches) -> Bool {
  proved require @describes(caches)
  claim if not result {
    every core: CoreId {
      not (@is_on_offer(core) and caches.is_warm(core, stage, code_lines))
    }
  }

  claim if result { caches.is_warm(@best_core(stage), stage, code_lines) }

  if code_lines == 0 { return @has_offer() }
  enough = min(code_lines, caches.capacity)
  prove every core: CoreId {
    if @is_on_offer(core) { @lines_of(core, stage) == caches.lines_of(core, stage) }
  }

  @first.offers(stage, enough) or (@later.best(stage) is some(best) and best.lines >= enough)
}

// Returns the core on offer that holds the most lines of a stage. Ties go to the one that has been
// free longest, and then to the lowest number.
pub fn CoreIndex.best_core(self, stage: StageId) -> CoreId {
  claim @is_on_offer(result)
  claim every core: CoreId {
    if @is_on_offer(core) { @lines_of(core, stage) <= @lines_of(result, stage) }
  }

  best = better(@first.best(stage), @later.best(stage))
    else better(@first.longest_free(), @later.longest_free())
    else panic("a core is only chosen when one is on offer")
  best.core
}
