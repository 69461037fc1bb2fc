// Checks a run's events against the rules in NOTES.md. It calls none of the kernel's code.
import ./kernel { Policy }
import ./service { Service }
import ./simulation { Arrival, Event }

type Waiter { task: Int, stage: Int, since: Int }
type Batch { stage: Int, tasks: List<Int>, is_running: Bool = false }

type Audit {
  service: Service,
  policy: Policy,
  arrivals: List<Arrival>,
  visited: List<List<Int>>,
  waiters: List<Waiter> = [],        // All the stages share this list, which has the oldest first.
  batches: Map<Int, Batch> = Map(),  // The busy cores.
  now: Int = 0,
}

pub fn check_rules(service: Service, policy: Policy, arrivals: [Arrival], events: [(Int, Event)]) {
  var audit = Audit { service, policy, arrivals, visited: List.filled(arrivals.size, []) }
  for (time, event) in events {
    expect time >= audit.now

    // Tasks become overdue between events too, so every nanosecond is checked.
    while audit.now < time {
      audit.check_no_core_is_wasted()
      audit.now += 1
    }

    audit.follow(event)
  }

  expect audit.waiters.is_empty() and audit.batches.is_empty()
  for task, arrival in arrivals {
    expect audit.visited[task] == service.paths[arrival.path].route
  }
}

fn Audit.follow(edit self, event: Event) {
  match event {
    :arrived(task, path) => {
      expect @arrivals[task] == Arrival { time: @now, path }
      @wait_at_next_stage(task)
    }
    :cohort_started(core, cohort) => {
      expect core < @service.cores and not @batches.has(core)
      expect 1 <= cohort.size <= if @policy is :cohort { @service.max_cohort } else { 1 }
      expect not @is_locked(cohort.stage)
      at_stage = @waiters.filter(waiter => waiter.stage == cohort.stage)
      members = at_stage[..cohort.size].map(waiter => waiter.task)
      expect cohort.overdue_tasks == at_stage[..cohort.size].count(waiter => @is_overdue(waiter))
      @check_nobody_is_overtaken(members)
      @waiters.retain(waiter => not members.has(waiter.task))
      @batches[core] = Batch { stage: cohort.stage, tasks: members }
    }
    :task_started(core, stage, task, _) => {
      edit batch = @batches.get(core) else panic("a task started outside a cohort")
      expect not batch.is_running and stage == batch.stage and task == batch.tasks[0]
      batch.is_running = true
    }
    :task_finished(core, stage, task) => {
      edit batch = @batches.get(core) else panic("a task finished outside a cohort")
      expect batch.is_running and stage == batch.stage and task == batch.tasks.remove(0)
      batch.is_running = false
      if batch.tasks.is_empty() { _ = @batches.swap_remove(core) }
      @visited[task].push(stage)
      @wait_at_next_stage(task)
    }
  }
}

fn Audit.wait_at_next_stage(edit self, task: Int) {
  route = @service.paths[@arrivals[task].path].route
  if route.get(@visited[task].size) is some(stage) {
    @waiters.push(Waiter { task, stage, since: @now })
  }
}

fn Audit.is_locked(self, stage: Int) -> Bool {
  @service.stages[stage].is_exclusive and @batches.any((_, batch) => batch.stage == stage)
}

fn Audit.is_overdue(self, waiter: Waiter) -> Bool {
  @now > waiter.since + @service.stages[waiter.stage].wait_limit
}

fn Audit.check_nobody_is_overtaken(self, members: [Int]) {
  match @policy {
    :round_robin =>
      expect members[0] == @waiters.first_where(waiter => not @is_locked(waiter.stage))?.task
    :cohort => for at, waiter in @waiters {
      if @is_overdue(waiter) and not members.has(waiter.task) {
        expect @waiters[..at].any(older => @is_overdue(older) and members.has(older.task))
      }
    }
  }
}

fn Audit.check_no_core_is_wasted(self) {
  expect @batches.all((_, batch) => batch.is_running)
  if @batches.size == @service.cores { return }

  if @policy is :cohort and @waiters.first_where(waiter => @is_overdue(waiter)) is some(oldest) {
    expect @is_locked(oldest.stage)
  } else {
    expect @waiters.all(waiter => @is_locked(waiter.stage))
  }
}
