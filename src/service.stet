// What's simulated: a service's stages and request paths, and the machine that it runs on.

pub type Nanos = Int where it >= 0
pub type Lines = Int where it >= 0
pub type Positive = Int where it >= 1

// A time of none never comes.
pub fn earlier(a: Nanos?, b: Nanos?) -> Nanos? {
  if (a, b) is (some(x), some(y)) { min(x, y) } else { a else b }
}

// Tasks and queues are numbered in 32 bits, which keeps the queues' links small.
pub type Count = Int where 1 <= it <= 1 << 30

// Stages, paths and cores are known by their positions.
pub type StageId = Size
pub type PathId = Size
pub type CoreId = Size

// Each core has an instruction cache of its own.
pub data CacheModel { lines: Positive, line_bytes: Positive, miss_time: Nanos }

pub data Stage {
  name: Text,
  code_lines: Lines,
  work: Positive,  // The nanoseconds that one task takes if all of the code is in the cache.
  wait_limit: Nanos,
  gather_time: Nanos? = none,  // Under gathering, this replaces the scheduler's own.
  is_exclusive: Bool,
  is_urgent: Bool = false,
}

pub type Route = List<StageId> where it.size > 0

// A kind of request. Its share of the traffic is in proportion to its weight.
pub data RequestPath { name: Text, weight: Positive, route: Route }

pub data Service {
  cores: Count,
  cache: CacheModel,
  max_cohort: Count,
  stages: List<Stage>,
  paths: List<RequestPath>,
}
  where paths.size > 0 and every path in paths {
    every stage in path.route { stage < stages.size }
  }

// Returns the requests a second that could be served if no code ever had to be loaded. That's set
// by the number of cores, or by the busiest exclusive stage.
pub fn Service.ideal_rate(self) -> F64 {
  var total_weight = 0.0, work_by_stage = List.filled(@stages.size, 0.0)
  for path in @paths {
    total_weight += F64(path.weight)
    for stage in path.route {
      work_by_stage[stage] += F64(path.weight) * F64(@stages[stage].work)
    }
  }

  var bottleneck = work_by_stage.sum() / F64(@cores)
  for id, stage in @stages {
    if stage.is_exclusive { bottleneck = max(bottleneck, work_by_stage[id]) }
  }

  1e9 * total_weight / bottleneck
}
