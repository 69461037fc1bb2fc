// Checks a run's events against the rules in NOTES.md and README.md. It calls none of the kernel's
// code, or the cache's.
import ./kernel { Policy }
import ./service { Service }
import ./simulation { Arrival, Event }

type Waiter { task: Int, stage: Int, since: Int }
type Batch { stage: Int, tasks: List<Int>, finish_time: Int? = none }

// `cache` has the stage of each line, beginning with the one that ran longest ago.
type Core { stage: Int = 0, is_forward: Bool = true, cache: List<Int> = [], freed_at: Int = -1 }

// The parts of a nanosecond, in order.
type Phase = finishing | arriving | starting

type Audit {
  service: Service,
  policy: Policy,
  arrivals: List<Arrival>,
  visited: List<List<Int>>,
  waiters: List<Waiter> = [],        // All the stages share this list, which has the oldest first.
  batches: Map<Int, Batch> = Map(),  // The busy cores.
  cores: List<Core> = [],            // Those that have been used.
  freed: List<Int> = [],
  now: Int = 0,
  phase: Phase = :finishing,
}

pub fn check_rules(service: Service, policy: Policy, arrivals: [Arrival], events: [(Int, Event)]) {
  var audit = Audit { service, policy, arrivals, visited: List.filled(arrivals.size, []) }
  for (time, event) in events {
    expect time >= audit.now

    // Tasks become overdue between events too, so every nanosecond is checked.
    while audit.now < time {
      audit.check_no_core_is_wasted()
      audit.now += 1
      audit.phase = :finishing
    }

    audit.follow(event)
  }

  expect audit.waiters.is_empty() and audit.batches.is_empty()
  for task, arrival in arrivals {
    expect audit.visited[task] == service.paths[arrival.path].route
  }
}

fn Audit.follow(edit self, event: Event) {
  match event {
    :arrived(task, path) => {
      @enter(:arriving)
      expect @arrivals[task] == Arrival { time: @now, path }
      @wait_at_next_stage(task)
    }
    :cohort_started(core, cohort) => {
      @enter(:starting)
      expect core < @service.cores and not @batches.has(core)
      if @policy is :gather(_) {
        expect cohort.stage == @gathered_stage()
        expect core == @take_fullest_core(cohort.stage)
      } else {
        expect core == @take_free_core()
      }

      expect not @is_locked(cohort.stage)
      at_stage = @waiters.filter(waiter => waiter.stage == cohort.stage)
      expect 1 <= cohort.size and cohort.size == min(at_stage.size, @full_size())
      if @policy is :cohort { @follow_sweep(core, cohort.stage) }
      members = at_stage[..cohort.size].map(waiter => waiter.task)
      expect cohort.overdue_tasks == at_stage[..cohort.size].count(waiter => @is_overdue(waiter))
      @check_nobody_is_overtaken(members)
      @waiters.retain(waiter => not members.has(waiter.task))
      @batches[core] = Batch { stage: cohort.stage, tasks: members }
    }
    :task_started(core, stage, task, missed) => {
      expect missed == @load_code(core, stage)
      edit batch = @batches.get(core) else panic("a task started outside a cohort")
      expect batch.finish_time is none and stage == batch.stage and task == batch.tasks[0]
      batch.finish_time = @now + @service.stages[stage].work + missed * @service.cache.miss_time
    }
    :task_finished(core, stage, task) => {
      @enter(:finishing)
      edit batch = @batches.get(core) else panic("a task finished outside a cohort")
      expect batch.finish_time == @now and stage == batch.stage and task == batch.tasks.remove(0)
      batch.finish_time = none
      if batch.tasks.is_empty() {
        _ = @batches.swap_remove(core)
        @freed.push(core)
        @cores[core].freed_at = @now
      }

      @visited[task].push(stage)
      @wait_at_next_stage(task)
    }
  }
}

fn Audit.enter(edit self, phase: Phase) {
  expect Int(@phase) <= Int(phase)
  @phase = phase
}

// Returns the core that was freed last, or else the first that has never been used.
fn Audit.take_free_core(edit self) -> Int {
  if @freed.pop() is some(core) { return core }
  @cores.push(Core {})
  @cores.size - 1
}

// Of the cores that have never been used, it has just the first, as no other could come before it.
fn Audit.free_cores(self) -> List<(Int, Core)> {
  unused: List<(Int, Core)> = if @cores.size < @service.cores {
    [(@cores.size, Core {})]
  } else {
    []
  }

  @freed.map(id => (id, @cores[id])) + unused
}

fn Audit.take_fullest_core(edit self, stage: Int) -> Int {
  ranks = @free_cores().map(((id, core)) => (-core.lines_of(stage), core.freed_at, id))
  (_, _, chosen) = ranks.min() else panic("a cohort started with no core free")
  @freed.retain(id => id != chosen)
  if chosen == @cores.size { @cores.push(Core {}) }
  chosen
}

fn Core.lines_of(self, stage: Int) -> Int { @cache.count(owner => owner == stage) }

// Returns the stage that gathering's four steps give, if there's a free core.
fn Audit.gathered_stage(self) -> Int? {
  if @waiters.first_where(waiter => @is_overdue(waiter)) is some(oldest) {
    return if @is_locked(oldest.stage) { none } else { oldest.stage }
  }

  open = @waiters.map(waiter => waiter.stage).filter(stage => not @is_locked(stage))
  @urgent_stage()
    else open.first_where(stage => @has_warm_core(stage))
    else open.first_where(stage => @is_ripe(stage))
}

fn Audit.has_warm_core(self, stage: Int) -> Bool {
  enough = [@service.stages[stage].code_lines, @service.cache.lines]
  @free_cores().any(((_, core)) => enough.has(core.lines_of(stage)))
}

fn Audit.is_ripe(self, stage: Int) -> Bool {
  :gather(usual) = @policy else return false
  time = @service.stages[stage].gather_time else usual.nanos
  @queue_length(stage) >= @service.max_cohort
    or @waiters.any(waiter => waiter.stage == stage and @now - waiter.since >= time)
}

fn Audit.full_size(self) -> Int {
  if @policy is :round_robin { return 1 }
  if @policy is :gather(_) { return @service.max_cohort }
  min(@waiters.size.ceil_div(@service.cores), @service.max_cohort)
}

// Returns the stage of the oldest urgent task that isn't locked out.
fn Audit.urgent_stage(self) -> Int? {
  @waiters
    .map(waiter => waiter.stage)
    .first_where(stage => @service.stages[stage].is_urgent and not @is_locked(stage))
}

// Unless a task is overdue, the stage has to be an urgent one, or else the one that the core's
// sweep comes to. Whichever it is, the sweep goes on from there.
fn Audit.follow_sweep(edit self, core: Int, stage: Int) {
  own = @cores[core].stage
  if not @waiters.any(waiter => @is_overdue(waiter)) {
    later = List.filled_by(@service.stages.size - own - 1, at => own + 1 + at)
    earlier = List.filled_by(own, at => own - 1 - at)
    way = if @cores[core].is_forward { [own] + later + earlier } else { [own] + earlier + later }
    ready = way.filter(next => @queue_length(next) > 0 and not @is_locked(next))
    worthy = ready.filter(next => next == own or @queue_length(next) >= @full_size())
    expect (@urgent_stage() else (worthy + ready).first()) == stage
  }

  if stage != own { @cores[core].is_forward = stage > own }
  @cores[core].stage = stage
}

fn Audit.queue_length(self, stage: Int) -> Int { @waiters.count(waiter => waiter.stage == stage) }

// Returns how many of the stage's lines weren't in the core's cache.
fn Audit.load_code(edit self, core: Int, stage: Int) -> Int {
  code_lines = @service.stages[stage].code_lines
  edit cache = @cores[core].cache
  missed = code_lines - cache.count(owner => owner == stage)
  cache.retain(owner => owner != stage)
  cache.grow_by(code_lines, stage)
  while cache.size > @service.cache.lines { _ = cache.remove(0) }
  missed
}

fn Audit.wait_at_next_stage(edit self, task: Int) {
  route = @service.paths[@arrivals[task].path].route
  if route.get(@visited[task].size) is some(stage) {
    @waiters.push(Waiter { task, stage, since: @now })
  }
}

fn Audit.is_locked(self, stage: Int) -> Bool {
  @service.stages[stage].is_exclusive and @batches.any((_, batch) => batch.stage == stage)
}

fn Audit.is_overdue(self, waiter: Waiter) -> Bool {
  @now > waiter.since + @service.stages[waiter.stage].wait_limit
}

fn Audit.check_nobody_is_overtaken(self, members: [Int]) {
  match @policy {
    :round_robin =>
      expect members[0] == @waiters.first_where(waiter => not @is_locked(waiter.stage))?.task
    :cohort | :gather(_) => for at, waiter in @waiters {
      if @is_overdue(waiter) and not members.has(waiter.task) {
        expect @waiters[..at].any(older => @is_overdue(older) and members.has(older.task))
      }
    }
  }
}

fn Audit.check_no_core_is_wasted(self) {
  expect @batches.all((_, batch) => batch.finish_time is not none)
  if @batches.size == @service.cores { return }

  if @policy is :gather(_) {
    expect @gathered_stage() is none
  } else if @policy is :cohort
      and @waiters.first_where(waiter => @is_overdue(waiter)) is some(oldest) {
    expect @is_locked(oldest.stage)
  } else {
    expect @waiters.all(waiter => @is_locked(waiter.stage))
  }
}
