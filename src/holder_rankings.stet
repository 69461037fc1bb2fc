// Cores that are on offer, each ranked under every stage that its cache holds.
import ./caches { Caches }
import ./ranking { Rank, Ranking }
import ./service { CoreId, StageId }

pub type HolderRankings {
  on_offer: Ranking,       // All of them, ranked as if they held nothing.
  holders: List<Ranking>,  // By stage, those that hold any of its code.
}
  claim every ranks in @holders {
    every core: CoreId {
      ranks.rank_of(core) is none or @on_offer.rank_of(core) is not none
    }
  }

pub spec fn HolderRankings.stage_count(self) -> Int { @holders.size }

pub spec fn HolderRankings.is_on_offer(self, core: CoreId) -> Bool {
  @on_offer.rank_of(core) is not none
}

pub spec fn HolderRankings.lines_of(self, core: CoreId, stage: StageId) -> Int {
  @holders.get(stage)?.rank_of(core)?.lines else 0
}

// Whether each core on offer is ranked under just the stages that it holds, by its lines of each.
pub spec fn HolderRankings.describes(self, caches: Caches) -> Bool {
  every core: CoreId {
    if @is_on_offer(core) {
      every stage: StageId {
        is_ranked(@holders, core, stage, caches.lines_of(core, stage))
      }
    }
  }
}

// With 0 lines, it mustn't have a rank.
spec fn is_ranked(holders: [Ranking], core: CoreId, stage: StageId, lines: Int) -> Bool {
  if holders.get(stage) is some(ranks) and ranks.rank_of(core) is some(rank) {
    rank.lines == lines and lines > 0
  } else {
    lines == 0
  }
}

spec fn keeps_ranks_except(holders: [Ranking], before: [Ranking], changed: CoreId) -> Bool {
  holders.size == before.size and every stage, ranks in holders {
    every core: CoreId {
      core == changed or ranks.rank_of(core) == before[stage].rank_of(core)
    }
  }
}

pub fn HolderRankings.new(stage_count: Size) -> HolderRankings {
  claim result.stage_count() == stage_count and every core: CoreId { not result.is_on_offer(core) }

  HolderRankings { on_offer: Ranking(), holders: List.filled(stage_count, Ranking()) }
}

// This and the next make the room that `offer` needs.
pub fn HolderRankings.add_core(edit self, core: CoreId) { @on_offer.join(core) }

pub fn HolderRankings.add_holder(edit self, core: CoreId, stage: StageId) {
  @holders[stage].join(core)
}

pub fn HolderRankings.offer(edit self, core: CoreId, free_since: Int, caches: Caches) {
  proved require @describes(caches), not @is_on_offer(core)
  claim @describes(caches)
  claim every other: CoreId {
    @is_on_offer(other) == (other == core or (old self).is_on_offer(other))
  }

  @on_offer.set(core, Rank { lines: 0, free_since, core })
  residents = caches.residents(core)
  for at, resident in residents {
    invariant keeps_ranks_except(@holders, old @holders, core)
    invariant every done in residents[..at] { is_ranked(@holders, core, done.stage, done.lines) }
    invariant every stage: StageId {
      caches.lines_of(core, stage) > 0 or is_ranked(@holders, core, stage, 0)
    }

    @holders[resident.stage].set(core, Rank { lines: resident.lines, free_since, core })
  }
}

pub fn HolderRankings.withdraw(edit self, core: CoreId, caches: Caches) {
  proved require @describes(caches)
  claim @describes(caches)
  claim every other: CoreId {
    @is_on_offer(other) == (other != core and (old self).is_on_offer(other))
  }

  residents = caches.residents(core)
  for at, resident in residents {
    invariant keeps_ranks_except(@holders, old @holders, core)
    invariant every stage, ranks in @holders {
      ranks.rank_of(core) is none or any left in residents[at..] { left.stage == stage }
    }

    @holders[resident.stage].set(core, none)
  }

  @on_offer.set(core, none)
}

// Returns the best of the cores on offer that hold any of a stage's code.
pub fn HolderRankings.best(self, stage: StageId) -> Rank? { @holders[stage].best() }

// Returns the core on offer that has been free longest, ranked as if it held nothing.
pub fn HolderRankings.longest_free(self) -> Rank? { @on_offer.best() }
