// A service, laid out in tables for the fast simulation.
//
// That keeps time in *ticks*, 4,096 to a nanosecond. Events only happen at whole nanoseconds, which
// leaves the low bits of a time free for a small number.
import ../service { Nanos, Service }

pub type Ticks = Int

// When a request arrived, plus the number of the step that it's at.
pub type Request = Int

const tick_bits = 12
pub const ticks_per_nano = 1 << tick_bits

// No request may arrive later than this, and all their tasks together take no longer, so that a run
// ends with room to spare in an Int of ticks. It's about 78 hours.
pub const horizon = 1 << 48

// Cores and stages are numbered in a byte, and the last two numbers aren't for stages.
pub const most_cores = 256
pub const most_stages = 254

// Where a request goes after the last stage of its path.
pub const exit: u8 = 255

pub data Plan {
  first_steps: List<u16> = [],  // The steps of all the paths are numbered in one run.
  stage_at: [u8; ticks_per_nano] = [exit; ticks_per_nano],

  // These are for each stage.
  cold_time: [Ticks; 256] = [0; 256],  // What a task takes with none of its code in the cache.
  warm_time: [Ticks; 256] = [0; 256],  // What it takes straight after another at the same stage.
  wait_limit: [Ticks; 256] = [0; 256],
  kept_lines: [u16; 256] = [0; 256],  // As much of its code as fits in the cache.
  is_exclusive: [Bool; 256] = [false; 256],

  cache_lines: u16,
  miss_time: Ticks,
  slowest_path: Ticks,  // What it takes with nothing in the cache.
}

// Returns none if the service doesn't fit the tables, or so many requests might not fit the clock.
pub fn Plan.of(service: Service, request_count: Size) -> Plan? {
  step_count = service.paths.sum(path => path.route.size + 1)
  if service.cores > most_cores or service.stages.size > most_stages { return none }
  if step_count > ticks_per_nano { return none }

  miss_time = service.cache.miss_time
  cold_times = service.stages.map(stage => i128(stage.code_lines) * miss_time + stage.work)
  if miss_time > horizon or cold_times.any(time => time > horizon) { return none }
  slowest_path = try service.paths.map(path => path.route.sum(stage => cold_times[stage])).max()
  if slowest_path * max(request_count, 1) > horizon { return none }

  var plan = Plan {
    cache_lines: try u16.of(service.cache.lines),
    miss_time: to_ticks(miss_time),
    slowest_path: to_ticks(Int(slowest_path)),
  }

  for id, stage in service.stages {
    plan.kept_lines[id] = u16(min(stage.code_lines, plan.cache_lines))
    plan.cold_time[id] = to_ticks(Int(cold_times[id]))
    plan.warm_time[id] = plan.cold_time[id] - plan.kept_lines[id] * plan.miss_time
    plan.wait_limit[id] = to_ticks(min(stage.wait_limit, 2 * horizon))  // No run lasts longer.
    plan.is_exclusive[id] = stage.is_exclusive
  }

  var first_step = 0
  for path in service.paths {
    plan.first_steps.push(u16(first_step))
    for at, stage in path.route { plan.stage_at[first_step + at] = u8(stage) }
    first_step += path.route.size + 1  // One more step is left for the exit.
  }

  plan
}

pub inline fn Plan.stage_of(self, request: Request) -> u8 {
  @stage_at[request & (ticks_per_nano - 1)]
}

pub inline fn to_ticks(time: Nanos) -> Ticks { time * ticks_per_nano }
pub inline fn to_nanos(time: Ticks) -> Nanos { time >> tick_bits }

// The first and last ticks of the nanosecond that this one is in.
pub inline fn first_tick(time: Ticks) -> Ticks { time & ~(ticks_per_nano - 1) }
pub inline fn last_tick(time: Ticks) -> Ticks { time | (ticks_per_nano - 1) }
