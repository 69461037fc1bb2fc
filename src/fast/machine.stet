// The fast simulation. It has the same outcome as ../simulation.stet, but doesn't tell of events.
//
// The time when a core is due is also the stamp of its request's next task. Arrivals get the stamps
// that follow the cores', so stamps alone give the order in which tasks were queued, even within a
// nanosecond.
import ../delays { Delays }
import ../kernel { Policy }
import ../service { Service }
import ../simulation { Arrival, Outcome }
import ./caches { Caches }
import ./cores { Cores, core_of, free_count_is_right }
import ./plan {
  Plan, Request, Ticks, exit, first_tick, horizon, is_whole, last_tick, latest_time, most_cores,
  start_of_nano, ticks_per_nano, to_nanos, to_ticks,
}
import ./queues { Queues, Task }
import ./scheduler { Scheduler }
import ./timeline { capacity, never_due }

part machine_terms

// A request came too late for the clock, or too many came in one nanosecond for the stamps.
pub data OutOfRange {}

// Arrivals are served this many at a time.
const batch_size = 256

// The stamp of an arrival that's only a time to stop at. Stopping mustn't change the outcome.
const pause = -1

// Each request as it arrived, at each step whose task has finished, and as it ended.
spec data History { arrived: List<Int> = [], finished: List<Int> = [], ended: List<Int> = [] }

// `c` and `s` are the numbers of rows in the timeline and in each cache.
pub type Machine<S, c, s> {
  plan: Plan,
  scheduler: S,
  queues: Queues,
  cores: Cores<c>,
  caches: Caches<s>,

  // For each busy core, the stage that it's running, and the request and its stage after that.
  stages: [u8; most_cores] = [0; most_cores],
  next_requests: [Request; most_cores] = [0; most_cores],
  next_stages: [u8; most_cores] = [0; most_cores],

  now: Ticks = 0,
  last_stamp: Ticks = 0,  // The last arrival's.

  request_count: Size = 0,
  requests_by_path: List<Int>,
  busy_time: Ticks = 0,
  end_time: Ticks = 0,
  delays: Delays,

  history: ProofOnly<History> = proof_only(History {}),
}
  claim every method {
    @plan == old @plan and @cores.running.size == old @cores.running.size
  }

// The queues have room for every request.
pub fn Machine.new<S: Scheduler, c, s>(
  service: Service,
  take plan: Plan,
  take scheduler: S,
  take queues: Queues,
) -> Machine<S, c, s> {
  proved require plan.is_valid(), plan.describes(service), service.cores <= capacity(c)
  proved require scheduler.is_new(), scheduler.plan() == plan
  claim result.is_open() and result.plan == plan and result.cores.running.size == service.cores
  claim result.arrived() == []

  scheduler.clear(edit queues)
  Machine {
    scheduler,
    queues,
    cores: Cores.new<c>(service.cores),
    caches: Caches.new<s>(plan.cache_lines),
    requests_by_path: List.filled(service.paths.size, 0),
    delays: Delays(),
    plan,
  }
}

// Runs until the last of these requests has arrived. They're in order, and follow any earlier ones.
pub fn Machine.admit<S: Scheduler, c, s>(edit self, arrivals: [Arrival]) {
  proved require @is_open()
  claim @is_open()
  claim if succeeds {
    @arrived() == (old self).arrived() + new_requests(@plan, arrivals)
  }

  var tasks = [Task {}; batch_size], start: Size = 0
  while start < arrivals.size {
    invariant @is_open() and start <= arrivals.size
    invariant @history.arrived == old @history.arrived + new_requests(@plan, arrivals[..start])

    batch = arrivals[start..].first_items(batch_size)
    spec after = @last_stamp
    for at, arrival in batch {
      invariant are_stamped(tasks[..at], after) and after <= @last_stamp
      invariant every done in 0..at { tasks[done].request == @plan.new_request(batch[done]) }

      if arrival.time > horizon { fail OutOfRange {} }
      time = to_ticks(arrival.time)
      @last_stamp = max(@last_stamp + 1, time + most_cores)
      if @last_stamp > last_tick(time) { fail OutOfRange {} }
      @requests_by_path[arrival.path] += 1
      tasks[at] = Task { request: time | @plan.first_steps[arrival.path], stamp: @last_stamp }
    }

    @serve(tasks[..batch.size])
    start += batch.size
    @request_count += batch.size
    @tidy()
  }
}

// Runs until every request has ended, and gives back the queues.
pub fn Machine.finish<S: Scheduler, c, s>(take self, service: Service) -> (Outcome, Queues) {
  proved require @is_open()
  claim result.0.delays.count == @arrived().size

  // It pauses often, so that requests don't pile up at the exit.
  between_pauses = min(@request_count, batch_size) * @plan.slowest_path
  while @delays.count < @request_count {
    invariant @is_paused() and @request_count == @history.arrived.size

    @run_until(@now + between_pauses)
  }

  proof free_count_is_right(@cores)
  @into_outcome(service)
}

fn Machine.run_until<S: Scheduler, c, s>(edit self, time: Ticks) {
  require @now <= time <= latest_time
  proved require @is_paused()
  claim @is_paused() and @history.arrived == old @history.arrived

  @serve([Task { request: time, stamp: pause }])
  @tidy()
}

fn Machine.into_outcome<S: Scheduler, c, s>(take self, service: Service) -> (Outcome, Queues) {
  // When a run is over, each request has left every step that it came to, and only once. So it has
  // gone through its path's stages in order, and ended.
  proved require every step: Request { @history.came_to(step) == @history.left(step) }

  var tasks = 0, work_time = 0
  for id, path in service.paths {
    tasks += @requests_by_path[id] * path.route.size
    work_time += @requests_by_path[id] * path.route.sum(stage => service.stages[stage].work)
  }

  outcome = Outcome {
    delays: take @delays,
    end_time: to_nanos(@end_time),
    cohorts: @scheduler.cohorts(tasks),
    tasks,
    overdue_tasks: @scheduler.overdue_tasks(),
    work_time,
    reload_time: to_nanos(@busy_time) - work_time,
  }

  (outcome, take @queues)
}

fn Machine.tidy<S: Scheduler, c, s>(edit self) {
  proved require @is_paused()
  claim @is_paused() and @history.arrived == old @history.arrived

  while @scheduler.take_ended(edit @queues) is some(ended) {
    invariant @is_paused() and @history.arrived == old @history.arrived

    @history = proof_only(History { ..@history, ended: @history.ended + [ended.request] })
    @delays.add(to_nanos(ended.stamp) - to_nanos(ended.request))
    @end_time = ended.stamp
  }

  @scheduler.pack(edit @queues, @now)
}

// Within one nanosecond, tasks finish, then requests arrive, and then cohorts start. So the cohorts
// of the last arrival's nanosecond are left for the next call to start.
simd fn Machine.serve<S: Scheduler, c, s>(edit self, arrivals: [Task]) {
  spec is_pause = arrivals.size == 1 and arrivals[0].stamp == pause
  proved require @is_paused()
  proved require if is_pause {
    @now <= arrivals[0].request <= latest_time
  } else {
    are_stamped(arrivals, max(@now, @scheduler.clock()))
  }

  claim never allocates
  claim @is_paused()
  claim @history.arrived
    == old @history.arrived + if is_pause { [] } else { arrivals.map(task => task.request) }
  claim is_pause
    or max(@now, @scheduler.clock())
      == if arrivals.last() is some(last) { last.stamp } else { old max(@now, @scheduler.clock()) }

  var now = @now
  for at, arrival in arrivals {
    // The rules hold as each request arrives, and no task is left to finish in that nanosecond.
    invariant @is_consistent() and @is_at(now) and @has_finished_tasks(now)
    invariant @history.arrived
      == old @history.arrived + if is_pause { [] } else { arrivals[..at].map(task => task.request) }
    invariant if at == 0 {
      now == old @now and @scheduler.clock() == old @scheduler.clock()
    } else {
      is_pause or now <= @scheduler.clock() == arrivals[at - 1].stamp
    }

    until = first_tick(arrival.request)
    now = @run_cores(now, until)
    if arrival.stamp != pause { @add_request(arrival, now) }
  }

  @now = now
}

// Goes on until the tasks of a later nanosecond have finished, and returns that.
inline fn Machine.run_cores<S: Scheduler, c, s>(edit self, from: Ticks, until: Ticks) -> Ticks {
  proved require @is_consistent(), @is_at(from), @has_finished_tasks(from)
  proved require from <= until <= latest_time, is_whole(until)
  claim result == until and @is_consistent() and @is_at(until) and @has_finished_tasks(until)
  claim @scheduler.clock() == old @scheduler.clock() or @scheduler.clock() < until + most_cores
  claim @history.arrived == old @history.arrived

  // `may_start` is whether nothing else happens in this nanosecond, and a free core might find
  // work.
  var now = from, may_start = until > from
  loop {
    invariant @is_consistent() and @is_at(now) and now <= until
    invariant if now < until and @has_finished_tasks(now) {
      may_start or @has_offered_work(now)
    } else {
      not may_start
    }

    if @cores.free_count > 0 and may_start { @start_cohorts(now) }
    proof free_count_is_right(@cores)
    due = @cores.timeline.first
    if @scheduler.retry_time() < min(first_tick(due), until) {
      (now, may_start) = (@advance(now, @scheduler.retry_time()), true)
      continue
    }

    if first_tick(due) > until { return @advance(now, until) }
    now = @advance(now, first_tick(due))
    may_start =
      @finish_task(due, is_last_event: min(@cores.timeline.second, until) > last_tick(due))
  }
}

// The machine stays as it is through the nanoseconds that the clock passes over.
inline fn Machine.advance<S: Scheduler, c, s>(self, _now: Ticks, time: Ticks) -> Ticks {
  // At no nanosecond is a core left idle while the rules would let a task start.
  proved require _now <= time and every passed in _now..time {
    every core in 0..most_cores {
      if is_whole(passed) and @is_idle(core) { @scheduler.is_held_up(@queues, passed) }
    }
  }

  time
}

inline fn Machine.add_request<S: Scheduler, c, s>(edit self, arrival: Task, now: Ticks) {
  proved require @is_consistent(), @is_at(now), @has_finished_tasks(now)
  proved require @scheduler.clock() < arrival.stamp

  // A request is queued in the nanosecond when it arrives.
  proved require start_of_nano(arrival.request) == now, start_of_nano(arrival.stamp) == now
  claim @is_consistent()
    and @is_at(now)
    and @has_finished_tasks(now)
    and @scheduler.clock() == arrival.stamp
  claim @history.arrived == old @history.arrived + [arrival.request]

  @scheduler.enqueue(edit @queues, @plan.stage_of(arrival.request), arrival, now)
  @history = proof_only(History { ..@history, arrived: @history.arrived + [arrival.request] })
}

inline fn Machine.start_cohorts<S: Scheduler, c, s>(edit self, now: Ticks) {
  proved require @is_consistent(), @is_at(now), @has_finished_tasks(now)
  claim @is_consistent() and @is_at(now) and @has_finished_tasks(now) and @has_offered_work(now)
  claim @history == old @history

  while @cores.free_count > 0 {
    invariant @is_consistent() and @is_at(now) and @has_finished_tasks(now)

    core = @cores.next_free()
    (request, stage) = @scheduler.start_cohort(@plan, edit @queues, core, now) else break
    @cores.start(@start_task(core, request, stage, now), request)
  }
}

// If this is the nanosecond's last event, its core is the first to be offered work, so it needn't
// be freed. Returns whether to offer work to the cores that are free.
inline fn Machine.finish_task<S: Scheduler, c, s>(
  edit self,
  due: Ticks,
  is_last_event: Bool,
) -> Bool {
  spec time = start_of_nano(due)
  proved require @is_consistent(), @is_at(time), due == @cores.timeline.first
  proved require if is_last_event { time + ticks_per_nano <= @cores.timeline.second }
  claim @is_consistent() and @is_at(time) and @history.arrived == old @history.arrived
  claim if is_last_event {
    @has_finished_tasks(time) and (result or @has_offered_work(time))
  } else {
    not result
      and @scheduler.clock() < time + most_cores
      and @cores.timeline.first <= old @cores.timeline.second
  }

  (core, now) = (@cores.first_due(), first_tick(due))
  (ran, next, onward) = (@stages[core], @next_stages[core], @next_requests[core])
  prove due == now + core and @cores.running[core] == onward - 1 and @is_busy(core)
  prove next == @plan.stage_for(onward) and @scheduler.may_be_running(ran)
  @history = proof_only(History { ..@history, finished: @history.finished + [onward - 1] })
  if is_last_event and @scheduler.go_straight_on(@plan, @queues, core, ran, next) {
    @cores.restart_first(@start_task(core, onward, next, now), onward)
    return false
  }

  @scheduler.enqueue(edit @queues, next, Task { request: onward, stamp: due }, now)
  if @scheduler.continue_cohort(edit @queues, core, ran) is some(request) {
    @cores.restart_first(due + @occupy(core, request, @plan.warm_time[ran]), request)
  } else if is_last_event
      and @scheduler.start_cohort(@plan, edit @queues, core, now) is some((request, stage)) {
    @cores.restart_first(@start_task(core, request, stage, now), request)
  } else {
    @cores.free_first(core)
    return false
  }

  is_last_event
}

// Starts a cohort's first task, and returns when its core is due.
inline fn Machine.start_task<S, c, s>(
  edit self,
  core: u8,
  request: Request,
  stage: u8,
  now: Ticks,
) -> Ticks {
  proved require @plan.is_valid(), now >= 0, is_whole(now)
  proved require stage < @plan.stage_count, stage == @plan.stage_for(request)
  claim core_of(result) == core and now + ticks_per_nano <= result < never_due
  claim @stages == (old @stages).with_item_at(core, stage) and @is_occupied(old self, core, request)

  @stages[core] = stage
  cached = @caches.run(core, stage, @plan.kept_lines[stage])
  (now | core) + @occupy(core, request, @plan.task_time(stage, cached))
}

inline fn Machine.occupy<S, c, s>(edit self, core: u8, request: Request, time: Ticks) -> Ticks {
  // A core only ever runs a request's next step, at that step's stage.
  proved require @stages[core] == @plan.stage_for(request)
  claim result == time and @is_occupied(old self, core, request)

  @next_requests[core] = request + 1
  @next_stages[core] = @plan.stage_of(request + 1)
  @busy_time += time
  time
}
