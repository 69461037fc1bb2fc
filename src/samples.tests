// Services for the other modules' tests.
import random
import ./fast/plan { most_cores, most_stages }
import ./gather_time { GatherTime }
import ./kernel { Policy }
import ./service { CacheModel, RequestPath, Service, Stage }
import ./service_file
import ./simulation { Arrival }
import ./traffic { Rate }

// Each of the four stages fills the cache, and takes 10ns to run and 40ns to load. The path with a
// stage's number visits just that stage, and path 4 visits stages 0, 3 and 0.
pub fn four_stages(cores: Int, max_cohort: Int = 8) -> Service {
  service_file.parse("""
    machine cores={cores} cache=4 line=1 miss=10ns
    cohort max={max_cohort} wait=1000ns
    stage plain code=4 work=10ns
    stage impatient code=4 work=10ns wait=100ns
    stage other code=4 work=10ns
    stage exclusive code=4 work=10ns exclusive
    path only_plain plain
    path only_impatient impatient
    path only_other other
    path only_exclusive exclusive
    path there_and_back plain exclusive plain
    """) catch e {
    panic("{e}")
  }
}

pub fn gather_time(nanos: Int) -> GatherTime { GatherTime { nanos, typed: "{nanos}ns" } }

pub fn gather(nanos: Int) -> Policy { :gather(gather_time(nanos)) }

// Its gather time is about as long as a random service's waiting limits.
pub fn each_policy(edit rng: random.Rng) -> List<Policy> {
  [:round_robin, :cohort, gather(0), gather(rng.below(50))]
}

// The numbers are small, so that cores compete for stages and tasks pass their waiting limits.
pub fn random_service(edit rng: random.Rng) -> Service {
  stages = List.filled_by(rng.between(1, 5), id => Stage {
    name: "stage{id}",
    code_lines: rng.below(8),
    work: rng.between(1, 5),
    wait_limit: rng.below(40),
    gather_time: if rng.chance(0.3) { rng.below(50) } else { none },
    is_exclusive: rng.chance(0.4),
  })

  paths = List.filled_by(rng.between(1, 3), id => RequestPath {
    name: "path{id}",
    weight: rng.between(1, 3),
    route: List.filled_by(rng.between(1, 5), _ => rng.below(stages.size)),
  })

  cache = CacheModel { lines: rng.between(1, 10), line_bytes: 64, miss_time: rng.below(3) }
  Service { cores: rng.between(1, 4), cache, max_cohort: rng.between(1, 6), stages, paths }
}

// One stage is a slow exclusive one with a tight limit, so free cores often wait for it while older
// tasks at the other stages have yet to pass theirs.
pub fn service_with_bottleneck(edit rng: random.Rng, longest_wait: Int) -> Service {
  service = random_service(edit rng)
  var stages = service.stages.map(stage => Stage { ..stage, wait_limit: rng.below(longest_wait) })
  var paths = copy service.paths
  for edit path in paths {
    path.route.insert(rng.between(0, path.route.size), stages.size)
  }

  stages.push(Stage {
    name: "bottleneck",
    code_lines: rng.below(8),
    work: rng.between(5, 30),
    wait_limit: rng.below(10),
    is_exclusive: true,
  })

  Service { ..service, cores: rng.between(2, 5), stages, paths }
}

// Marks anything from one of a service's stages to all of them. Half the time, it also lengthens
// the limits, since the mark only counts while no task is overdue.
pub fn with_urgent_marks_and_longer_limits(edit rng: random.Rng, take service: Service) -> Service {
  (share, patience) = (rng.float(), if rng.chance(0.5) { 1 } else { 1 << rng.below(12) })
  var stages = service.stages.map(stage => Stage {
    ..stage,
    wait_limit: stage.wait_limit * patience,
    is_urgent: rng.chance(share),
  })

  stages[rng.below(stages.size)].is_urgent = true
  Service { ..service, stages }
}

// The sizes are those at which one of the fast simulation's machines gives way to the next.
pub fn wide_service(edit rng: random.Rng) -> Service {
  stage_count = rng.choice([2, 32, 33, 64, 65, 129, most_stages]) else panic("there's a choice")
  (longest_work, longest_wait, exclusive_share) =
    (rng.between(1, 300), 1 << rng.below(16), rng.float() / 3.0)
  stages = List.filled_by(stage_count, id => Stage {
    name: "stage{id}",
    code_lines: rng.below(8),
    work: rng.between(1, longest_work),
    wait_limit: rng.below(longest_wait),
    is_exclusive: rng.chance(exclusive_share),
  })

  paths = List.filled_by(rng.between(1, 12), id => RequestPath {
    name: "path{id}",
    weight: 1,
    route: List.filled_by(
      rng.between(1, 4),
      _ => min(rng.below(stage_count * 9 / 8), stage_count - 1),
    ),
  })

  cores = rng.choice([1, 2, 10, 11, 34, 35, most_cores]) else panic("there's a choice")
  max_cohort = rng.choice([1, 3, 64, 255, 256, 1 << 30]) else panic("there's a choice")
  Service { cache: random_service(edit rng).cache, cores, max_cohort, stages, paths }
}

// It has few stages and paths, but any number in it may be vast. Only the tasks' times are held
// back, so that a few requests fit the clock.
pub fn vast_service(edit rng: random.Rng) -> Service {
  small = random_service(edit rng)
  stages = small.stages.map(stage => Stage {
    ..stage,
    code_lines: maybe_vast(edit rng, stage.code_lines, 1 << 32),
    work: maybe_vast(edit rng, stage.work, 1 << 50),
    wait_limit: maybe_vast(edit rng, stage.wait_limit),
  })

  paths = small.paths.map(path => RequestPath { ..path, weight: maybe_vast(edit rng, path.weight) })
  cache = CacheModel {
    lines: maybe_vast(edit rng, small.cache.lines),
    line_bytes: 1,
    miss_time: maybe_vast(edit rng, small.cache.miss_time, 1 << 18),
  }

  cores = maybe_vast(edit rng, small.cores, 1 << 30)
  max_cohort = maybe_vast(edit rng, small.max_cohort, 1 << 30)
  Service { cores, cache, max_cohort, stages, paths }
}

fn maybe_vast(edit rng: random.Rng, usual: Int, largest: Int = Int.max_value()) -> Int {
  if rng.chance(0.3) { largest >> rng.below(4) } else { usual }
}

// Times are a few nanoseconds apart, so that many events coincide.
pub fn random_arrivals(edit rng: random.Rng, service: Service) -> List<Arrival> {
  widest_gap = rng.between(0, 20)
  var time = 0
  List.filled_by(rng.between(1, 60), _ => {
    time += rng.between(0, widest_gap)
    Arrival { time, path: rng.below(service.paths.size) }
  })
}

pub fn random_rates(edit rng: random.Rng, service: Service) -> List<Rate> {
  List.filled_by(rng.between(1, 12), _ => Rate((0.1 + 2.0 * rng.float()) * service.ideal_rate()))
}
