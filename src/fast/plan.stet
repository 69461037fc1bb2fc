// A service, laid out in tables for the fast simulation.
//
// That keeps time in *ticks*, 4,096 to a nanosecond. Events only happen at whole nanoseconds, which
// leaves the low bits of a time free for a small number.
import ../service { Nanos, Service, Stage, StageId }
import ../simulation { Arrival }

pub type Ticks = Int

// When a request arrived, plus the number of the step that it's at.
pub type Request = Int

const tick_bits = 12
pub const ticks_per_nano = 1 << tick_bits

// No request may arrive later than this, and all their tasks together take no longer, so that a run
// ends with room to spare in an Int of ticks. It's about 78 hours.
pub const horizon = 1 << 48

// No run gets further, as its arrivals, its work and its last pause each fit in the horizon.
const longest_run = 3 * horizon
pub const latest_time = longest_run * ticks_per_nano

// Cores and stages are numbered in a byte, and the last two numbers aren't for stages.
pub const most_cores = 256
pub const most_stages = 254

// Where a request goes after the last stage of its path.
pub const exit: u8 = 255

pub data Plan {
  first_steps: List<u16> = [],  // The steps of all the paths are numbered in one run.
  stage_at: [u8; ticks_per_nano] = [exit; ticks_per_nano],

  // These are for each stage.
  stage_count: u8,
  cold_time: [Ticks; 256] = [0; 256],  // What a task takes with none of its code in the cache.
  warm_time: [Ticks; 256] = [0; 256],  // What it takes straight after another at the same stage.
  wait_limit: [Ticks; 256] = [0; 256],
  kept_lines: [u16; 256] = [0; 256],  // As much of its code as fits in the cache.
  is_exclusive: [Bool; 256] = [false; 256],
  is_urgent: [Bool; 256] = [false; 256],

  cache_lines: u16,
  miss_time: Ticks,
  slowest_path: Ticks,  // What it takes with nothing in the cache.
}

// Whether a time is a whole number of nanoseconds.
pub spec fn is_whole(time: Int) -> Bool { time % ticks_per_nano == 0 }

// Whether each step is at a stage or the exit, and each task takes a nanosecond or more.
pub spec fn Plan.is_valid(self) -> Bool {
  @stage_count <= most_stages
    and @miss_time >= 0
    and is_whole(@miss_time)
    and (every stage in @stage_at { stage == exit or stage < @stage_count })
    and (every step in @first_steps { step < ticks_per_nano })
    and every stage in 0..@stage_count { @has_valid_times(stage) }
}

pub spec fn Plan.has_valid_times(self, stage: Int) -> Bool {
  0 <= stage < 256
    and is_whole(@cold_time[stage])
    and is_whole(@warm_time[stage])
    and is_whole(@wait_limit[stage])
    and @wait_limit[stage] >= 0
    and @warm_time[stage] > 0
    and @warm_time[stage] == @cold_time[stage] - @kept_lines[stage] * @miss_time
}

// Whether the tables have the service's exclusive and urgent stages, waiting limits and paths.
pub spec fn Plan.describes(self, service: Service) -> Bool {
  @stage_count == service.stages.size <= most_stages
    and service.cores <= most_cores
    and (every id, stage in service.stages { @has_stage(id, stage) })
    and @first_steps.size == service.paths.size
    and every id, path in service.paths { has_route(@stage_at, @first_steps[id], path.route) }
}

spec fn Plan.has_stage(self, id: Int, stage: Stage) -> Bool {
  0 <= id < 256
    and @is_exclusive[id] == stage.is_exclusive
    and @is_urgent[id] == stage.is_urgent
    and @wait_limit[id] == ticks_per_nano * min(stage.wait_limit, longest_run)
}

// Whether the steps from this one on are at a route's stages, and then at the exit.
spec fn has_route(stage_at: [u8], first_step: Int, route: [StageId]) -> Bool {
  0 <= first_step
    and first_step + route.size < stage_at.size
    and stage_at[first_step + route.size] == exit
    and every at, stage in route { stage_at[first_step + at] == stage }
}

// Returns none if the service doesn't fit the tables, or so many requests might not fit the clock.
pub fn Plan.of(service: Service, request_count: Size) -> Plan? {
  claim if result is some(plan) { plan.is_valid() and plan.describes(service) }

  step_count = service.paths.sum(path => path.route.size + 1)
  if service.cores > most_cores or service.stages.size > most_stages { return none }
  if step_count > ticks_per_nano { return none }

  miss_time = service.cache.miss_time
  cold_times = service.stages.map(stage => i128(stage.code_lines) * miss_time + stage.work)
  if miss_time > horizon or cold_times.any(time => time > horizon) { return none }
  slowest_path = try service.paths.map(path => path.route.sum(stage => cold_times[stage])).max()
  if slowest_path * max(request_count, 1) > horizon { return none }

  var plan = Plan {
    stage_count: u8(service.stages.size),
    cache_lines: try u16.of(service.cache.lines),
    miss_time: to_ticks(miss_time),
    slowest_path: to_ticks(Int(slowest_path)),
  }

  for id, stage in service.stages {
    plan.kept_lines[id] = u16(min(stage.code_lines, plan.cache_lines))
    plan.cold_time[id] = to_ticks(Int(cold_times[id]))
    plan.warm_time[id] = plan.cold_time[id] - plan.kept_lines[id] * plan.miss_time
    plan.wait_limit[id] = to_ticks(min(stage.wait_limit, longest_run))
    plan.is_exclusive[id] = stage.is_exclusive
    plan.is_urgent[id] = stage.is_urgent
  }

  var first_step = 0
  for id, path in service.paths {
    invariant first_step == service.paths[..id].sum(done => done.route.size + 1)
    invariant plan.first_steps.size == id
    invariant every step, stage in plan.stage_at {
      stage == exit or (step < first_step and stage < plan.stage_count)
    }

    invariant every done, step in plan.first_steps {
      step + service.paths[done].route.size < first_step
        and has_route(plan.stage_at, step, service.paths[done].route)
    }

    plan.first_steps.push(u16(first_step))
    for at, stage in path.route { plan.stage_at[first_step + at] = u8(stage) }
    first_step += path.route.size + 1  // One more step is left for the exit.
  }

  plan
}

// The stage that a request is to visit next, or the exit.
pub spec fn Plan.stage_for(self, request: Int) -> u8 {
  opaque

  claim if @is_valid() { result == exit or result < @stage_count }

  @stage_at[request.floor_mod(ticks_per_nano)]
}

// A request that has just arrived.
pub spec fn Plan.new_request(self, arrival: Arrival) -> Int {
  arrival.time * ticks_per_nano + (@first_steps.get(arrival.path) else 0)
}

// Counting up from a new request leads through exactly its path's stages, and then to the exit.
pub proof fn steps_follow_the_path(plan: Plan, service: Service, arrival: Arrival) {
  require plan.describes(service), arrival.path < service.paths.size

  spec (first, route) = (plan.new_request(arrival), service.paths[arrival.path].route)
  claim every at, stage in route { plan.stage_for(first + at) == stage and stage != exit }
  claim plan.stage_for(first + route.size) == exit
}

pub inline fn Plan.stage_of(self, request: Request) -> u8 {
  claim result == @stage_for(request)

  @stage_at[request & (ticks_per_nano - 1)]
}

// What a task takes if this many lines of its code are in the cache.
pub inline fn Plan.task_time(self, stage: u8, cached: u16) -> Ticks {
  proved require @is_valid(), stage < @stage_count, cached <= @kept_lines[stage]
  claim result > 0 and is_whole(result)

  @cold_time[stage] - cached * @miss_time
}

pub inline fn to_ticks(time: Nanos) -> Ticks { time * ticks_per_nano }
pub inline fn to_nanos(time: Ticks) -> Nanos { time >> tick_bits }

// The first and last ticks of the nanosecond that this one is in.
pub inline fn first_tick(time: Ticks) -> Ticks {
  claim result == start_of_nano(time)

  time & ~(ticks_per_nano - 1)
}

pub inline fn last_tick(time: Ticks) -> Ticks {
  claim result == start_of_nano(time) + ticks_per_nano - 1

  time | (ticks_per_nano - 1)
}

pub spec fn start_of_nano(time: Int) -> Int { time - time.floor_mod(ticks_per_nano) }
