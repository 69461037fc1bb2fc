import random
import ../cache { Cache }

test "the caches agree with the plain model" (seed: Int) {
  var rng = random.new(seed)
  capacity = if rng.chance(0.8) { rng.between(1, 40) } else { 65_535 }
  largest = capacity * rng.between(1, 6) / 4
  code_lines = List.filled_by(stage_capacity(2), _ => rng.between(0, largest))
  stages = List.filled_by(rng.between(1, 8), _ => rng.below(code_lines.size))

  var caches = Caches.new<2>(u16(capacity)), model = List.filled(2, Cache(capacity))
  for _ in 0..100 {
    (core, stage) = (rng.below(2), stages[rng.below(stages.size)])
    cached = caches.run(u8(core), u8(stage), u16(min(code_lines[stage], capacity)))
    expect code_lines[stage] - cached == model[core].run(stage, code_lines[stage])
  }
}
