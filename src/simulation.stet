// Runs the kernel on simulated cores, jumping from one event to the next.
import ./caches { Caches, Load }
import ./delays { Delays }
import ./free_cores { CoreStack, FreeCores, GatheringCores }
import ./kernel { Cohort, Finished, Kernel, Policy }
import ./queues { TaskId }
import ./service { CoreId, Lines, Nanos, PathId, Service, StageId, earlier }

part simulation_terms

pub data Arrival { time: Nanos, path: PathId }

// A request's number is its position among the arrivals.
pub type Event =
  | arrived(task: TaskId, path: PathId)
  | cohort_started(core: CoreId, cohort: Cohort)
  | task_started(core: CoreId, stage: StageId, task: TaskId, missed: Lines)
  | task_finished(core: CoreId, stage: StageId, task: TaskId)

pub data Outcome {
  delays: Delays,  // For each request, the time from its arrival to the end of its last stage.
  end_time: Nanos = 0,
  cohorts: Int = 0,
  tasks: Int = 0,
  overdue_tasks: Int = 0,  // Those that passed their waiting limit before their cohort started.
  work_time: i128 = 0,     // This and the next are totals for all the cores.
  reload_time: i128 = 0,
}

// The clock counts nanoseconds in an Int.
pub data TooLong {}

pub TooLong is Shown {
  fn text(self) -> Text { "the run would last more than 292 simulated years" }
}

// When a busy core's current task will finish.
type Finish { time: Nanos, core: CoreId }

fn is_sooner(a: Finish, b: Finish) -> Bool { (a.time, a.core) < (b.time, b.core) }

type Machine<F: FreeCores> {
  service: read Service,
  arrivals: [Arrival],
  kernel: Kernel,
  caches: Caches,
  free_cores: F,
  finishes: Heap<Finish> = Heap(),
  // When to offer work to the free cores again, if nothing happens first.
  retry_time: Nanos? = none,
  admitted: Size = 0,
  now: Nanos = 0,
  outcome: Outcome,
}
  claim every method {
    @kernel.policy == old @kernel.policy and @service == old @service and @arrivals == old @arrivals
  }

// Serves every request, and tells `observe` of each event as it happens. Within one nanosecond,
// tasks finish, then requests arrive, and then cohorts start.
pub fn run(
  service: Service,
  policy: Policy,
  arrivals: [Arrival],
  observe: fn(Nanos, Event),
) -> Outcome {
  require every i in 1..arrivals.size { arrivals[i - 1].time <= arrivals[i].time }
  claim if succeeds { result.delays.count == arrivals.size }

  match policy {
    :round_robin | :cohort => run_with(CoreStack(), service, policy, arrivals, observe)
    :gather(time) =>
      run_with(GatheringCores(service.stages.size, time.nanos), service, policy, arrivals, observe)
  }
}

fn run_with<F: FreeCores>(
  take free_cores: F,
  service: Service,
  policy: Policy,
  arrivals: [Arrival],
  observe: fn(Nanos, Event),
) -> Outcome {
  proved require is_new(free_cores, policy)
  proved require every i in 1..arrivals.size { arrivals[i - 1].time <= arrivals[i].time }
  claim if succeeds { result.delays.count == arrivals.size }

  var machine = Machine.new<F>(free_cores, service, policy, arrivals)
  while machine.next_event_time() is some(time) {
    invariant machine.is_consistent()

    // The rules are kept for the policy, the service and the requests that the caller gave.
    invariant machine.kernel.policy == policy
      and machine.service == service
      and machine.arrivals == arrivals
    invariant machine.has_offered_work()

    machine.advance_to(time)
    machine.finish_tasks(observe)
    machine.admit_requests(observe)
    machine.start_cohorts(observe)
  }

  proof only_gathering_strands_tasks(machine.kernel, machine.caches, machine.now)
  if machine.outcome.delays.count < arrivals.size { fail machine.give_up() }

  // Every request has had its delay counted, so the kernel has none left.
  proof kernel.none_is_queued(machine.kernel)
  machine.into_outcome()
}

// Tasks are still gathering, and would have to wait past the clock's end.
fn Machine.give_up(self) -> TooLong {
  proved require @kernel.policy is :gather(_)
  proved require @kernel.queued_count() > 0 and @admitted == @arrivals.size
  proved require every core in 0..@service.cores {
    @kernel.is_idle(core) and @kernel.has_nothing_until(@caches, core, @now, none)
  }

  TooLong {}
}

fn Machine.into_outcome(take self) -> Outcome {
  // When a run is over, every request has been admitted, and has ended.
  proved require every task in 0..@arrivals.size { @has_ended(task) }

  Outcome { ..take @outcome, end_time: @now }
}

fn Machine.new<F: FreeCores>(
  take free_cores: F,
  service: Service,
  policy: Policy,
  arrivals: [Arrival],
) -> Machine<F> {
  proved require is_new(free_cores, policy)
  claim result.kernel.policy == policy and result.service == service and result.arrivals == arrivals
  claim result.is_consistent() and result.kernel.is_held_up_until(result.now, result.retry_time)

  var caches = Caches(service.cache.lines)
  caches.add_core()
  free_cores.add_new(0, caches)
  Machine {
    service,
    arrivals,
    kernel: Kernel(service, policy, arrivals.size),
    caches,
    free_cores,
    outcome: Outcome { delays: Delays() },
  }
}

fn Machine.next_event_time(self) -> Nanos? {
  arrival_or_finish = earlier(@arrivals.get(@admitted)?.time, @finishes.peek()?.time)
  earlier(arrival_or_finish, @retry_time)
}

// The kernel stays as it is through the nanoseconds that the clock passes over.
fn Machine.advance_to(edit self, time: Nanos) {
  // At no nanosecond is a core left idle while the rules would let a task start.
  proved require every passed in @now..time {
    every core: CoreId {
      if @kernel.is_idle(core) { @kernel.has_nothing_for(@caches, core, passed) }
    }
  }

  // Nor is a request's arrival passed over.
  proved require @arrivals.get(@admitted) is not some(next) or time <= next.time

  @now = time
}

fn Machine.finish_tasks(edit self, observe: fn(Nanos, Event)) {
  proved require @is_consistent()
  claim if succeeds { @is_consistent() }

  while @finishes.peek() is some(finish) and finish.time == @now {
    invariant @is_consistent() and @kernel.policy == old @kernel.policy

    core = finish.core
    stage = @kernel.running(core) else panic("only a busy core has a finish time")
    finished = @finish_task(core)
    observe(@now, :task_finished(core, stage, finished.task))

    if @kernel.running(core) is none {
      @finishes.pop(is_sooner)
      @free_cores.release(core, @now, @caches)
    } else {
      next = @start_task(core, stage, observe)
      @finishes.replace_first(next, is_sooner)
    }
  }
}

inline fn Machine.finish_task(edit self, core: CoreId) -> Finished {
  proved require @accounts_for_requests()
  claim @accounts_for_requests() and @kernel.core_count() == (old @kernel).core_count()
  claim every other: CoreId {
    other == core or @kernel.is_busy(other) == (old @kernel).is_busy(other)
  }

  // The wait for a request's next stage counts from when it finishes this one.
  claim result.ends_request or @kernel.waiting_since(result.task) == @now

  finished = @kernel.finish_task(core, @now)
  if finished.ends_request { @outcome.delays.add(@now - @arrivals[finished.task].time) }
  finished
}

fn Machine.admit_requests(edit self, observe: fn(Nanos, Event)) {
  proved require @is_consistent()
  claim if succeeds { @is_consistent() }

  while @arrivals.get(@admitted) is some(arrival) and arrival.time == @now {
    invariant @is_consistent() and @kernel.policy == old @kernel.policy

    task = TaskId(@admitted)
    @admit(task, arrival)
    observe(@now, :arrived(task, arrival.path))
    @admitted += 1
  }
}

inline fn Machine.admit(edit self, task: TaskId, arrival: Arrival) {
  // A request is queued in the nanosecond when it arrives, and its wait counts from then.
  proved require @arrivals.get(task) == arrival and arrival.time == @now
  claim @kernel.waiting_since(task) == arrival.time

  @kernel.admit(task, arrival.path, @now)
}

fn Machine.start_cohorts(edit self, observe: fn(Nanos, Event)) {
  proved require @is_consistent()
  claim if succeeds { @is_consistent() and @has_offered_work() }

  @retry_time = none
  while not @free_cores.is_empty() {
    invariant @is_consistent() and @kernel.policy == old @kernel.policy

    (core, cohort) = @assign_cohort() catch refusal {
      @retry_time = refusal.retry_time
      return
    }

    observe(@now, :cohort_started(core, cohort))
    @outcome.cohorts += 1
    @outcome.overdue_tasks += cohort.overdue_tasks
    first = @start_task(core, cohort.stage, observe)

    // These steps restore `is_consistent` a part at a time, as the whole is slow to prove.
    prove every other: CoreId {
      if @kernel.is_busy(other) and other != core {
        any finish in @finishes.items() { finish.core == other }
      }
    }

    @finishes.push(first, is_sooner)
    prove @finishes.items().has(first) and first.core == core
    prove @knows_busy_cores()
    prove @accounts_for_requests()
    prove @lists_idle_cores()
    if core + 1 == @kernel.core_count() < @service.cores { @add_core() }
  }
}

// Gives the next cohort to one of the free cores, or fails with a Refusal.
inline fn Machine.assign_cohort(edit self) -> (CoreId, Cohort) {
  proved require @is_consistent()

  // A stage that's neither ripe nor overdue only starts on a warm core.
  claim if succeeds {
    not (old @kernel).is_too_soon(result.1.stage, @caches, result.0, @now)
  }

  @free_cores.assign_cohort(edit @kernel, @caches, @now)
}

// Cores that have never been used are all alike, and are taken from the lowest number up. So the
// machine only keeps the first of them, and adds the next when that one gets a cohort.
fn Machine.add_core(edit self) {
  proved require @lists_idle_cores() and @has_true_free_cores()
  proved require @knows_busy_cores() and @accounts_for_requests()
  claim @is_consistent()

  @caches.add_core()
  @free_cores.add_new(@kernel.add_core(), @caches)
}

fn Machine.start_task(
  edit self,
  core: CoreId,
  stage: StageId,
  observe: fn(Nanos, Event),
) -> Finish {
  // A core never runs a task while it's among the free ones.
  proved require not @free_cores.has(core), @has_true_free_cores()
  claim if succeeds { result.core == core }
  claim @has_true_free_cores() and @caches.core_count() == (old @caches).core_count()
  claim @outcome.delays.count == old @outcome.delays.count
  claim every other: CoreId { @free_cores.has(other) == (old @free_cores).has(other) }

  Load { missed, changed_cache } = @caches.run(core, stage, @service.stages[stage].code_lines)
  if changed_cache { @free_cores.note_load(core, stage, @caches) }
  observe(@now, :task_started(core, stage, @kernel.current_task(core), missed))
  work_time = @service.stages[stage].work
  reload_time = i128(missed) * @service.cache.miss_time
  @outcome.tasks += 1
  @outcome.work_time += work_time
  @outcome.reload_time += reload_time
  Finish { time: Nanos.of(reload_time + work_time + @now) else fail TooLong {}, core }
}
