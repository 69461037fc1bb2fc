// What the first cores' caches hold, and which of those cores are on offer.
//
// A set of these cores is one word, with a bit for each. So an `&` finds a stage's holders that are
// on offer, and offering a core takes one step, however many stages its cache holds.
import masks
import ./cache { Cache }
import ./ranking { Rank, better }
import ./service { Lines, Positive, StageId }

pub const table_cores = 64

pub type TableCore = Int where 0 <= it < table_cores

// `lines` is by core, and only goes as far as the last that has held any of the stage.
type Row { holders: u64 = 0, lines: List<Lines> = [] }
  claim every core: TableCore { has(@holders, core) == ((@lines.get(core) else 0) > 0) }

pub type HolderTable {
  rows: List<Row>,  // By stage.
  on_offer: u64 = 0,
  free_since: [Int; table_cores] = [0; table_cores],
}

spec fn has(cores: u64, core: Int) -> Bool { 0 <= core < table_cores and (cores >> core) & 1 == 1 }

inline fn with_core(cores: u64, core: TableCore, is_member: Bool) -> u64 {
  claim every other: TableCore {
    has(result, other) == if other == core { is_member } else { has(cores, other) }
  }

  bit = u64(1) << core
  if is_member { cores | bit } else { cores & ~bit }
}

pub spec fn HolderTable.stage_count(self) -> Int { @rows.size }
pub spec fn HolderTable.is_on_offer(self, core: Int) -> Bool { has(@on_offer, core) }

// Whether the table has just what a core's cache holds.
pub spec fn HolderTable.matches(self, core: TableCore, cache: Cache) -> Bool {
  (every resident in cache.residents { @lines_of(core, resident.stage) == resident.lines })
    and every stage: StageId {
      @lines_of(core, stage) == 0 or any resident in cache.residents { resident.stage == stage }
    }
}

// Whether the same cores are on offer as before, and every other core holds what it did.
pub spec fn HolderTable.differs_only_in(self, before: HolderTable, changed: TableCore?) -> Bool {
  @rows.size == before.rows.size and @on_offer == before.on_offer and every core: TableCore {
    every stage: StageId {
      changed == core or @lines_of(core, stage) == before.lines_of(core, stage)
    }
  }
}

pub fn HolderTable.new(stage_count: Size) -> HolderTable {
  claim result.stage_count() == stage_count
  claim every core: TableCore {
    not result.is_on_offer(core) and every stage: StageId { result.lines_of(core, stage) == 0 }
  }

  HolderTable { rows: List.filled(stage_count, Row {}) }
}

pub fn HolderTable.lines_of(self, core: TableCore, stage: StageId) -> Lines {
  @rows.get(stage)?.lines.get(core) else 0
}

// Runs a stage's code once in a core's cache, and returns how many of its lines had to be loaded.
pub fn HolderTable.run(
  edit self,
  core: TableCore,
  edit cache: Cache,
  stage: StageId,
  code_lines: Lines,
) -> Lines {
  proved require @matches(core, cache)
  claim @matches(core, cache) and @differs_only_in(old self, core)
  claim cache.capacity == old cache.capacity

  // A warm cache loads nothing that it keeps, and evicts nothing.
  if @lines_of(core, stage) == min(code_lines, cache.capacity) {
    return cache.run(stage, code_lines)
  }

  for at, resident in cache.residents {
    invariant @differs_only_in(old self, core)
    invariant every other: StageId {
      @lines_of(core, other) == 0 or any left in cache.residents[at..] { left.stage == other }
    }

    @set_lines(core, resident.stage, 0)
  }

  missed = cache.run(stage, code_lines)
  for at, resident in cache.residents {
    invariant @differs_only_in(old self, core)
    invariant every done in cache.residents[..at] { @lines_of(core, done.stage) == done.lines }
    invariant every other: StageId {
      @lines_of(core, other) == 0 or any held in cache.residents { held.stage == other }
    }

    @set_lines(core, resident.stage, resident.lines)
  }

  missed
}

fn HolderTable.set_lines(edit self, core: TableCore, stage: StageId, lines: Lines) {
  claim @differs_only_in(old self, core)
  claim every other: StageId {
    @lines_of(core, other) == if other == stage { lines } else { (old self).lines_of(core, other) }
  }

  edit row = @rows[stage]
  if core >= row.lines.size { row.lines.grow_to(core + 1, 0) }
  row.lines[core] = lines
  row.holders = with_core(row.holders, core, lines > 0)
}

pub fn HolderTable.offer(edit self, core: TableCore, free_since: Int) {
  @on_offer = with_core(@on_offer, core, true)
  @free_since[core] = free_since
}

pub fn HolderTable.withdraw(edit self, core: TableCore) {
  @on_offer = with_core(@on_offer, core, false)
}

// Whether a core on offer holds at least this many of a stage's lines.
pub fn HolderTable.offers(self, stage: StageId, lines: Positive) -> Bool {
  claim result == any core: TableCore { @is_on_offer(core) and @lines_of(core, stage) >= lines }

  row = @rows[stage]
  var left = row.holders & @on_offer
  while left != 0 {
    invariant every core: TableCore {
      if has(left, core) {
        @is_on_offer(core)
      } else {
        not @is_on_offer(core) or @lines_of(core, stage) < lines
      }
    }

    if row.lines[masks.first_set_bit(left)] >= lines { return true }
    left = masks.clear_first_set_bit(left)
  }

  false
}

// Returns the best of the cores on offer that hold any of a stage's code.
pub fn HolderTable.best(self, stage: StageId) -> Rank? {
  require stage < @rows.size
  claim never panics
  claim @is_true_rank(result, stage)
  claim every core: TableCore {
    if @is_on_offer(core) { @lines_of(core, stage) <= (result?.lines else 0) }
  }

  row = @rows[stage]
  var left = row.holders & @on_offer, best: Rank? = none
  while left != 0 {
    invariant every core: TableCore {
      if has(left, core) {
        @is_on_offer(core)
      } else {
        not @is_on_offer(core) or @lines_of(core, stage) <= (best?.lines else 0)
      }
    }

    core = masks.first_set_bit(left)
    best = better(best, Rank { lines: row.lines[core], free_since: @free_since[core], core })
    left = masks.clear_first_set_bit(left)
  }

  best
}

pub spec fn HolderTable.is_true_rank(self, rank: Rank?, stage: StageId) -> Bool {
  rank is not some(held) or (@is_on_offer(held.core) and @lines_of(held.core, stage) == held.lines)
}
