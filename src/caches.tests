import random

// Each core has 10 lines of cache, runs its stages, which have 7 lines each, and is then offered.
fn caches_after(runs: [(List<StageId>, Int)]) -> Caches {
  var caches = Caches(10, 3, is_indexed: true)
  for core, (stages, free_since) in runs {
    caches.add_core()
    for stage in stages { _ = caches.run(core, stage, 7) }
    caches.offer(core, free_since)
  }

  caches
}

test "a core that holds part of a stage isn't warm, but goes before one that holds none" {
  caches = caches_after([([0, 1], 5), ([], never_used)])
  expect [0, 1, 2].map(stage => caches.offers_warm_core(stage, 7)) == [false, true, false]
  expect [0, 1, 2].map(stage => caches.best_core(stage)) == [0, 0, 1]
}

test "ties go to the core that has been free longest, and then to the lowest number" {
  var caches = caches_after([([0], 9), ([0], 4), ([0], 4)])
  for core in [1, 2, 0] {
    expect caches.best_core(0) == core and caches.best_core(1) == core
    caches.withdraw(core)
  }

  expect not caches.has_offer() and not caches.offers_warm_core(0, 7)
}

test "cores in the table and beyond it are compared alike" {
  cold = List.filled(table_cores - 2, (List<StageId>(), 0))
  var caches = caches_after(cold + [([0, 1], 1), ([0], 4), ([0], 4), ([0], 3), ([0, 1], 0)])
  for (offset, is_warm) in [(1, true), (-1, true), (0, true), (2, false), (-2, false)] {
    expect caches.best_core(0) == table_cores + offset and caches.offers_warm_core(0, 7) == is_warm
    caches.withdraw(table_cores + offset)
  }

  expect caches.best_core(0) == 0
}

test "the index agrees with a search of single lines, however many cores are on offer" (seed: Int) {
  var rng = random.new(seed)
  (capacity, core_count) = (rng.between(1, 10), 1 << rng.below(9))
  code_lines = List.filled_by(4, _ => rng.below(12))
  var caches = Caches(capacity, 4, is_indexed: true), free_since = Map<Int, Int>()
  var line_owners = List.filled(core_count, List<Int>())
  for _ in 0..core_count { caches.add_core() }

  for step in 0..200 {
    (core, stage) = (rng.below(core_count), rng.below(4))
    if free_since.swap_remove(core) is not none { caches.withdraw(core) }
    _ = caches.run(core, stage, code_lines[stage])
    line_owners[core].retain(owner => owner != stage)
    line_owners[core].grow_by(code_lines[stage], stage)
    while line_owners[core].size > capacity { _ = line_owners[core].remove(0) }
    if rng.chance(0.8) {
      caches.offer(core, step / 8)
      free_since[core] = step / 8
    }

    wanted = rng.below(4)
    ranks =
      free_since.map((id, time) => (-line_owners[id].count(owner => owner == wanted), time, id))
    expect caches.has_offer() == not ranks.is_empty()
    expect caches.offers_warm_core(wanted, code_lines[wanted])
      == ranks.any(rank => -rank.0 == code_lines[wanted] or -rank.0 == capacity)
    if ranks.min() is some(best) { expect caches.best_core(wanted) == best.2 }
  }
}
