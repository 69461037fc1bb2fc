// What the first cores' caches hold, and which of those cores are on offer.
//
// A set of these cores is one word, with a bit for each. So an `&` finds a stage's holders that are
// on offer, and offering a core takes one step, however many stages its cache holds.
import masks
import ./cache { Resident }
import ./caches { Caches }
import ./ranking { Rank, better }
import ./service { CoreId, Lines, Positive, StageId }

pub const table_cores = 64

pub type TableCore = Int where 0 <= it < table_cores

// Each byte of a word is a group of cores.
const group_size = 8
const group_count = table_cores / group_size

// `lines` is by core, and only goes as far as the last that has held any of the stage.
type Row { holders: u64 = 0, lines: List<Lines> = [] }
  claim every core: TableCore { has(@holders, core) == ((@lines.get(core) else 0) > 0) }

pub type HolderTable {
  rows: List<Row>,                      // By stage.
  held: [List<Resident>; table_cores],  // By core, what the rows say that it holds.
  on_offer: u64 = 0,
  free_since: [Int; table_cores] = [0; table_cores],

  // By group, the core on offer that has been free longest. That saves searching all the cores.
  oldest: [Rank?; group_count] = [none; group_count],
}
  claim every core: TableCore {
    every stage: StageId {
      lines_in(@rows, core, stage) == 0 or any resident in @held[core] { resident.stage == stage }
    }
  }
  claim every group, oldest in @oldest { is_in_group(oldest, @on_offer, group) }

spec fn has(cores: u64, core: Int) -> Bool { 0 <= core < table_cores and (cores >> core) & 1 == 1 }

inline fn with_core(cores: u64, core: TableCore, is_member: Bool) -> u64 {
  claim every other: TableCore {
    has(result, other) == if other == core { is_member } else { has(cores, other) }
  }

  bit = u64(1) << core
  if is_member { cores | bit } else { cores & ~bit }
}

// Whether it's one of these cores that's in a group, or is none because the group has none of them.
spec fn is_in_group(found: Rank?, cores: u64, group: Int) -> Bool {
  if found is some(rank) {
    has(cores, rank.core) and rank.core / group_size == group
  } else {
    every core: TableCore { not (has(cores, core) and core / group_size == group) }
  }
}

spec fn lines_in(rows: [Row], core: Int, stage: Int) -> Int {
  rows.get(stage)?.lines.get(core) else 0
}

spec fn keeps_lines_except(rows: [Row], before: [Row], changed: TableCore) -> Bool {
  rows.size == before.size and every core: TableCore {
    every stage: StageId {
      core == changed or lines_in(rows, core, stage) == lines_in(before, core, stage)
    }
  }
}

pub spec fn HolderTable.lines_of(self, core: Int, stage: Int) -> Int {
  lines_in(@rows, core, stage)
}

pub spec fn HolderTable.stage_count(self) -> Int { @rows.size }
pub spec fn HolderTable.is_on_offer(self, core: Int) -> Bool { has(@on_offer, core) }

// Whether the table has just what these caches hold, apart from any core that's `stale`.
pub spec fn HolderTable.describes(self, caches: Caches, stale: CoreId?) -> Bool {
  every core: TableCore {
    every stage: StageId {
      stale == core or @lines_of(core, stage) == caches.lines_of(core, stage)
    }
  }
}

pub fn HolderTable.new(stage_count: Size) -> HolderTable {
  claim result.stage_count() == stage_count
  claim every core: TableCore {
    not result.is_on_offer(core) and every stage: StageId { result.lines_of(core, stage) == 0 }
  }

  HolderTable { rows: List.filled(stage_count, Row {}), held: [[]; table_cores] }
}

// Replaces a core's lines with those that its cache holds now.
pub fn HolderTable.refresh(edit self, core: TableCore, caches: Caches) {
  proved require @describes(caches, stale: core)
  claim @describes(caches, stale: none) and @on_offer == old @on_offer

  edit held = @held[core]
  for at, resident in held {
    invariant every stage: StageId {
      lines_in(@rows, core, stage) == 0 or any left in held[at..] { left.stage == stage }
    }

    set_lines(edit @rows, core, resident.stage, 0)
  }

  held.clear()
  held.extend(caches.residents(core))
  for at, resident in held {
    invariant keeps_lines_except(@rows, old @rows, core)
    invariant every done in held[..at] { lines_in(@rows, core, done.stage) == done.lines }
    invariant every stage: StageId {
      lines_in(@rows, core, stage) == 0 or caches.lines_of(core, stage) > 0
    }

    set_lines(edit @rows, core, resident.stage, resident.lines)
  }
}

fn set_lines(edit rows: List<Row>, core: TableCore, stage: StageId, lines: Lines) {
  claim keeps_lines_except(rows, old rows, core)
  claim every other: StageId {
    lines_in(rows, core, other)
      == if other == stage { lines } else { lines_in(old rows, core, other) }
  }

  edit row = rows[stage]
  if core >= row.lines.size { row.lines.grow_to(core + 1, 0) }
  row.lines[core] = lines
  row.holders = with_core(row.holders, core, lines > 0)
}

pub fn HolderTable.offer(edit self, core: TableCore, free_since: Int) {
  @on_offer = with_core(@on_offer, core, true)
  @free_since[core] = free_since
  edit oldest = @oldest[core / group_size]
  oldest = better(oldest, Rank { lines: 0, free_since, core })
}

pub fn HolderTable.withdraw(edit self, core: TableCore) {
  @on_offer = with_core(@on_offer, core, false)
  group = core / group_size
  if @oldest[group]?.core == core { @oldest[group] = oldest_in(@on_offer, group, @free_since) }
}

fn oldest_in(cores: u64, group: Size, free_since: [Int; table_cores]) -> Rank? {
  proved require group < group_count
  claim is_in_group(result, cores, group)

  var oldest: Rank? = none
  for core in group * group_size..(group + 1) * group_size {
    if (cores >> core) & 1 == 1 {
      oldest = better(oldest, Rank { lines: 0, free_since: free_since[core], core })
    }
  }

  oldest
}

pub fn HolderTable.has_offer(self) -> Bool { @on_offer != 0 }

// Returns the core on offer that has been free longest, ranked as if it held nothing.
pub fn HolderTable.longest_free(self) -> Rank? {
  claim never panics
  claim if result is some(rank) {
    @is_on_offer(rank.core)
  } else {
    every core: TableCore { not @is_on_offer(core) }
  }

  var longest: Rank? = none
  for group, oldest in @oldest {
    invariant if longest is some(rank) {
      @is_on_offer(rank.core)
    } else {
      every core: TableCore { core >= group * group_size or not @is_on_offer(core) }
    }

    longest = better(longest, oldest)
  }

  longest
}

// Whether a core on offer holds at least this many of a stage's lines.
pub fn HolderTable.offers(self, stage: StageId, lines: Positive) -> Bool {
  claim result == any core: TableCore { @is_on_offer(core) and @lines_of(core, stage) >= lines }

  row = @rows[stage]
  var left = row.holders & @on_offer
  while left != 0 {
    invariant every core: TableCore {
      if has(left, core) {
        @is_on_offer(core)
      } else {
        not @is_on_offer(core) or @lines_of(core, stage) < lines
      }
    }

    if row.lines[masks.first_set_bit(left)] >= lines { return true }
    left = masks.clear_first_set_bit(left)
  }

  false
}

// Returns the best of the cores on offer that hold any of a stage's code.
pub fn HolderTable.best(self, stage: StageId) -> Rank? {
  require stage < @rows.size
  claim never panics
  claim @is_true_rank(result, stage)
  claim every core: TableCore {
    if @is_on_offer(core) { @lines_of(core, stage) <= (result?.lines else 0) }
  }

  row = @rows[stage]
  var left = row.holders & @on_offer, best: Rank? = none
  while left != 0 {
    invariant every core: TableCore {
      if has(left, core) {
        @is_on_offer(core)
      } else {
        not @is_on_offer(core) or @lines_of(core, stage) <= (best?.lines else 0)
      }
    }

    core = masks.first_set_bit(left)
    best = better(best, Rank { lines: row.lines[core], free_since: @free_since[core], core })
    left = masks.clear_first_set_bit(left)
  }

  best
}

pub spec fn HolderTable.is_true_rank(self, rank: Rank?, stage: StageId) -> Bool {
  rank is not some(held) or (@is_on_offer(held.core) and @lines_of(held.core, stage) == held.lines)
}
