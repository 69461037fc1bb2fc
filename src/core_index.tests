import random

// Some cores' caches, and an index that's told of each change to them.
type Cores { caches: Caches, index: CoreIndex }

fn Cores.new(count: Size, capacity: Int, stage_count: Size) -> Cores {
  var cores = Cores { caches: Caches(capacity), index: CoreIndex(stage_count) }
  for core in 0..count {
    cores.caches.add_core()
    cores.index.add_core(core)
  }

  cores
}

fn Cores.run(edit self, core: CoreId, stage: StageId, code_lines: Lines) {
  if @caches.run(core, stage, code_lines).changed_cache { @index.note_load(core, stage, @caches) }
}

fn Cores.offer(edit self, core: CoreId, free_since: Int) { @index.offer(core, free_since, @caches) }
fn Cores.withdraw(edit self, core: CoreId) { @index.withdraw(core, @caches) }

fn Cores.offers_warm_core(self, stage: StageId, code_lines: Lines) -> Bool {
  @index.offers_warm_core(stage, code_lines, @caches)
}

// Each core has 10 lines of cache, runs its stages, which have 7 lines each, and is then offered.
fn cores_after(runs: [(List<StageId>, Int)]) -> Cores {
  var cores = Cores(runs.size, capacity: 10, stage_count: 3)
  for core, (stages, free_since) in runs {
    for stage in stages { cores.run(core, stage, 7) }
    cores.offer(core, free_since)
  }

  cores
}

test "a core that holds part of a stage isn't warm, but goes before one that holds none" {
  cores = cores_after([([0, 1], 5), ([], never_used)])
  expect [0, 1, 2].map(stage => cores.offers_warm_core(stage, 7)) == [false, true, false]
  expect [0, 1, 2].map(stage => cores.index.best_core(stage)) == [0, 0, 1]
}

test "ties go to the core that has been free longest, and then to the lowest number" {
  var cores = cores_after([([0], 9), ([0], 4), ([0], 4)])
  for core in [1, 2, 0] {
    expect cores.index.best_core(0) == core and cores.index.best_core(1) == core
    cores.withdraw(core)
  }

  expect not cores.index.has_offer() and not cores.offers_warm_core(0, 7)
}

test "cores in the table and beyond it are compared alike" {
  cold = List.filled(table_cores - 2, (List<StageId>(), 0))
  var cores = cores_after(cold + [([0, 1], 1), ([0], 4), ([0], 4), ([0], 3), ([0, 1], 0)])
  for (offset, is_warm) in [(1, true), (-1, true), (0, true), (2, false), (-2, false)] {
    expect cores.index.best_core(0) == table_cores + offset
      and cores.offers_warm_core(0, 7) == is_warm
    cores.withdraw(table_cores + offset)
  }

  expect cores.index.best_core(0) == 0
}

test "the index agrees with a search of single lines, however many cores are on offer" (seed: Int) {
  var rng = random.new(seed)
  (capacity, core_count) = (rng.between(1, 10), 1 << rng.below(9))
  code_lines = List.filled_by(4, _ => rng.below(12))
  var cores = Cores(core_count, capacity, 4), free_since = Map<Int, Int>()
  var line_owners = List.filled(core_count, List<Int>())

  for step in 0..200 {
    (core, stage) = (rng.below(core_count), rng.below(4))
    if free_since.swap_remove(core) is not none { cores.withdraw(core) }
    cores.run(core, stage, code_lines[stage])
    line_owners[core].retain(owner => owner != stage)
    line_owners[core].grow_by(code_lines[stage], stage)
    while line_owners[core].size > capacity { _ = line_owners[core].remove(0) }
    if rng.chance(0.8) {
      cores.offer(core, step / 8)
      free_since[core] = step / 8
    }

    wanted = rng.below(4)
    ranks =
      free_since.map((id, time) => (-line_owners[id].count(owner => owner == wanted), time, id))
    expect cores.index.has_offer() == not ranks.is_empty()
    expect cores.offers_warm_core(wanted, code_lines[wanted])
      == ranks.any(rank => -rank.0 == code_lines[wanted] or -rank.0 == capacity)
    if ranks.min() is some(best) { expect cores.index.best_core(wanted) == best.2 }
  }
}
