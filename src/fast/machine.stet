// The fast simulation. It has the same outcome as ../simulation.stet, but doesn't tell of events.
//
// A busy core is *due* at the time that its task will finish, plus the core's number in ticks. That
// is also the stamp of the request's next task. Arrivals get the stamps that follow the cores', so
// stamps alone give the order in which tasks were queued, even within a nanosecond.
import ../delays { Delays }
import ../service { Service }
import ../simulation { Arrival, Outcome }
import ./caches { Caches }
import ./plan {
  Plan, Request, Ticks, first_tick, horizon, last_tick, most_cores, to_nanos, to_ticks,
}
import ./queues { Queues, Task }
import ./scheduler { Scheduler }
import ./timeline { Timeline }

// A request came too late for the clock, or too many came in one nanosecond for the stamps.
pub data OutOfRange {}

// Arrivals are served this many at a time.
const batch_size = 256

// The stamp of an arrival that's only a time to stop at. Stopping mustn't change the outcome.
const pause = -1

// `c` and `s` are the numbers of rows in the timeline and in each cache.
pub type Machine<S, c, s> {
  plan: Plan,
  scheduler: S,
  queues: Queues,
  timeline: Timeline<c>,
  caches: Caches<s>,

  // For each busy core, the stage that it's running, and the request and its stage after that.
  stages: [u8; most_cores] = [0; most_cores],
  next_requests: [Request; most_cores] = [0; most_cores],
  next_stages: [u8; most_cores] = [0; most_cores],

  free_cores: [u8; most_cores],  // The last was freed most recently, and is the first to be used.
  free_count: Size,
  now: Ticks = 0,
  last_stamp: Ticks = 0,  // The last arrival's.

  requests_by_path: List<Int>,
  busy_time: Ticks = 0,
  end_time: Ticks = 0,
  delays: Delays,
}

// The queues have room for every request.
pub fn Machine.new<S: Scheduler, c, s>(
  service: Service,
  take plan: Plan,
  take scheduler: S,
  take queues: Queues,
) -> Machine<S, c, s> {
  scheduler.clear(edit queues)
  var free_cores = [u8(0); most_cores]
  for at in 0..service.cores { free_cores[at] = u8(service.cores - 1 - at) }
  Machine {
    scheduler,
    queues,
    timeline: Timeline.new<c>(),
    caches: Caches.new<s>(plan.cache_lines),
    free_cores,
    free_count: service.cores,
    requests_by_path: List.filled(service.paths.size, 0),
    delays: Delays(),
    plan,
  }
}

// Runs until the last of these requests has arrived. They're in order, and follow any earlier ones.
pub fn Machine.admit<S: Scheduler, c, s>(edit self, arrivals: [Arrival]) {
  var tasks = [Task {}; batch_size]
  for batch in arrivals.chunks(batch_size) {
    for at, arrival in batch {
      if arrival.time > horizon { fail OutOfRange {} }
      time = to_ticks(arrival.time)
      @last_stamp = max(@last_stamp + 1, time + most_cores)
      if @last_stamp > last_tick(time) { fail OutOfRange {} }
      @requests_by_path[arrival.path] += 1
      tasks[at] = Task { request: time | @plan.first_steps[arrival.path], stamp: @last_stamp }
    }

    @serve(tasks[..batch.size])
    @tidy()
  }
}

// Runs until every request has ended, and gives back the queues.
pub fn Machine.finish<S: Scheduler, c, s>(take self, service: Service) -> (Outcome, Queues) {
  // It pauses often, so that requests don't pile up at the exit.
  request_count = @requests_by_path.sum()
  between_pauses = min(request_count, batch_size) * @plan.slowest_path
  while @delays.count < request_count {
    @serve([Task { request: @now + between_pauses, stamp: pause }])
    @tidy()
  }

  var tasks = 0, work_time = 0
  for id, path in service.paths {
    tasks += @requests_by_path[id] * path.route.size
    work_time += @requests_by_path[id] * path.route.sum(stage => service.stages[stage].work)
  }

  outcome = Outcome {
    delays: take @delays,
    end_time: to_nanos(@end_time),
    cohorts: @scheduler.cohorts(tasks),
    tasks,
    overdue_tasks: @scheduler.overdue_tasks(),
    work_time,
    reload_time: to_nanos(@busy_time) - work_time,
  }

  (outcome, take @queues)
}

fn Machine.tidy<S: Scheduler, c, s>(edit self) {
  while @scheduler.take_ended(edit @queues) is some(ended) {
    @delays.add(to_nanos(ended.stamp) - to_nanos(ended.request))
    @end_time = ended.stamp
  }

  @scheduler.pack(edit @queues, @now)
}

// Within one nanosecond, tasks finish, then requests arrive, and then cohorts start. So the cohorts
// of the last arrival's nanosecond are left for the next call to start.
simd fn Machine.serve<S: Scheduler, c, s>(edit self, arrivals: [Task]) {
  claim never allocates

  var now = @now
  for arrival in arrivals {
    until = first_tick(arrival.request)

    // Whether nothing else happens in this nanosecond, and a free core might find work.
    var may_start = until > now
    loop {
      while @free_count > 0 and may_start {
        core = @free_cores[@free_count - 1]
        (request, stage) = @scheduler.start_cohort(@plan, edit @queues, core, now) else break
        @free_count -= 1
        @timeline.insert(@start_task(core, request, stage, now))
      }

      due = @timeline.first
      if @scheduler.retry_time() < min(first_tick(due), until) {
        (now, may_start) = (@scheduler.retry_time(), true)
        continue
      }

      if first_tick(due) > until { break }
      now = first_tick(due)
      may_start = @finish_task(due, is_last_event: min(@timeline.second, until) > last_tick(due))
    }

    now = until
    if arrival.stamp != pause {
      @scheduler.enqueue(edit @queues, @plan.stage_of(arrival.request), arrival)
    }
  }

  @now = now
}

// If this is the nanosecond's last event, its core is the first to be offered work, so it needn't
// be freed. Returns whether to offer work to the cores that are free.
inline fn Machine.finish_task<S: Scheduler, c, s>(
  edit self,
  due: Ticks,
  is_last_event: Bool,
) -> Bool {
  (core, now) = (u8(due & (most_cores - 1)), first_tick(due))
  (ran, next) = (@stages[core], @next_stages[core])
  if is_last_event and @scheduler.go_straight_on(@plan, @queues, core, ran, next) {
    @timeline.replace_first(@start_task(core, @next_requests[core], next, now))
    return false
  }

  @scheduler.enqueue(edit @queues, next, Task { request: @next_requests[core], stamp: due })
  if @scheduler.continue_cohort(edit @queues, core, ran) is some(request) {
    @timeline.replace_first(due + @occupy(core, request, @plan.warm_time[ran]))
  } else if is_last_event
      and @scheduler.start_cohort(@plan, edit @queues, core, now) is some((request, stage)) {
    @timeline.replace_first(@start_task(core, request, stage, now))
  } else {
    @timeline.remove_first()
    @free_cores[@free_count] = core
    @free_count += 1
    return false
  }

  is_last_event
}

// Starts a cohort's first task, and returns when its core is due.
inline fn Machine.start_task<S, c, s>(
  edit self,
  core: u8,
  request: Request,
  stage: u8,
  now: Ticks,
) -> Ticks {
  @stages[core] = stage
  cached = @caches.run(core, stage, @plan.kept_lines[stage])
  (now | core) + @occupy(core, request, @plan.cold_time[stage] - cached * @plan.miss_time)
}

inline fn Machine.occupy<S, c, s>(edit self, core: u8, request: Request, time: Ticks) -> Ticks {
  @next_requests[core] = request + 1
  @next_stages[core] = @plan.stage_of(request + 1)
  @busy_time += time
  time
}
