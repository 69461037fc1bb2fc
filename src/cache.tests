test "two stages that don't fit together reload what the other evicted" {
  var cache = Cache(10)
  expect [0, 0, 1, 1, 0, 1].map(stage => cache.run(stage, 7)) == [7, 0, 7, 0, 4, 4]
}

test "stages that fit together are loaded once" {
  var cache = Cache(10)
  expect [0, 1, 0, 1].map(stage => cache.run(stage, 5)) == [5, 5, 0, 0]
}

test "a stage that's larger than the cache loads its excess every time" {
  var cache = Cache(10)
  expect [0, 0, 0].map(stage => cache.run(stage, 13)) == [13, 3, 3]
}

type FewLines = Int where 0 <= it <= 12
type SmallStageId = Int where 0 <= it < 4

test "the cache agrees with a list of single lines" (
  spare_lines: FewLines,
  code_lines: [FewLines; 4],
  runs: List<SmallStageId>,
) {
  capacity = spare_lines + 1
  var cache = Cache(capacity), line_owners = List<Int>()
  for stage in runs {
    expect cache.run(stage, code_lines[stage])
      == code_lines[stage] - line_owners.count(owner => owner == stage)
    line_owners.retain(owner => owner != stage)
    line_owners.grow_by(code_lines[stage], stage)
    while line_owners.size > capacity { _ = line_owners.remove(0) }
  }
}
