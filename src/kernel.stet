// The scheduler's kernel. It moves requests along their paths, and hands tasks to cores in cohorts.
//
// It has no clock and runs no code. Its caller says when a request arrives, when a core is free and
// when a task has finished. A request has one task at a time, and the two share a number.
import ./caches { Caches }
import ./core_index { CoreIndex }
import ./gather_time { GatherTime }
import ./queues { QueueId, Queues, Stamp, TaskId, is_older }
import ./service { CoreId, Nanos, PathId, Service, StageId, earlier }
import ./sweep { Sweep }

part gathering, policy, terms

pub type Policy = round_robin | cohort | gather(GatherTime)

// Tasks that were waiting at one stage, which one core runs back to back.
pub data Cohort { stage: StageId, size: Size, overdue_tasks: Size }

// There's no cohort for any free core. Unless a request arrives or a task finishes first, there
// won't be one before `retry_time`, or ever if that's none.
pub data Refusal { retry_time: Nanos? = none }

pub data Finished { task: TaskId, ends_request: Bool }

// How far along its path a request is.
type Progress { path: PathId = 0, step: Size = 0 }

type Core { running: StageId? = none, sweep: Sweep = Sweep {} }

pub type Kernel {
  pub readonly service: Service,
  pub readonly policy: Policy,
  has_urgent_stage: Bool,  // If not, there's no need to search the stages for urgent work.
  queues: Queues,  // Each stage has the queue with its number, and after those, each core has one.
  requests: List<Progress>,
  cores: List<Core>,     // Those that have been added. The service's others are spare.
  locks: List<CoreId?>,  // For each stage that's exclusive, the core that's running it.
  backlog: Size = 0,     // The tasks in all the stages' queues.
}
  claim @locks.size == @service.stages.size and 1 <= @cores.size <= @service.cores
  claim every id, core in @cores {
    if core.running is some(stage) {
      stage < @locks.size and (not @service.stages[stage].is_exclusive or @locks[stage] == id)
    }
  }
  claim every stage, owner in @locks {
    if owner is some(core) {
      @service.stages[stage].is_exclusive and core < @cores.size and @cores[core].running == stage
    }
  }
  claim @queues.task_count() == @requests.size
    and @queues.queue_count() == @locks.size + @cores.size
  claim @has_urgent_stage == @service.stages.any(stage => stage.is_urgent)
  claim @backlog == @queues.tasks_below(@locks.size)
  // A core is busy, and holds its exclusive stage, for just as long as its cohort has a task.
  claim every id, core in @cores { (core.running is none) == (@cohort_of(id).size == 0) }
  // The waiting limit depends on the policy, so nothing may change that or the service.
  claim every method { @policy == old @policy and @service == old @service }
  // A task only ever waits at, or runs, the next stage of its request's path.
  claim @has_valid_places()
  // An exclusive stage never runs on two cores at once.
  claim every a in 0..@cores.size {
    every b in 0..a {
      if @cores[a].running is some(stage) and @cores[b].running == stage {
        not @service.stages[stage].is_exclusive
      }
    }
  }

// All the memory that tasks will ever use is allocated here. There's one core to begin with.
pub fn Kernel.new(take service: Service, take policy: Policy, request_count: Size) -> Kernel {
  claim result.service == old service and result.policy == old policy
  claim result.core_count() == 1 and result.is_idle(0)
  claim result.queued_count() == 0 and every task: TaskId { not result.is_queued(task) }

  Kernel {
    has_urgent_stage: service.stages.any(stage => stage.is_urgent),
    queues: Queues(request_count, service.stages.size + 1),
    requests: List.filled(request_count, Progress {}),
    cores: [Core {}],
    locks: List.filled(service.stages.size, none),
    service,
    policy,
  }
}

// How many of the service's cores may be offered a cohort. The rest are spare.
pub fn Kernel.core_count(self) -> Size { @cores.size }

// Makes room for one of the spare cores, and returns its number. It's free.
pub fn Kernel.add_core(edit self) -> CoreId {
  require @core_count() < @service.cores
  claim result == (old self).core_count() and @core_count() == result + 1
  claim every core: CoreId { @is_busy(core) == (old self).is_busy(core) }
  claim @keeps_requests_except(old self, none) and @queued_count() == (old self).queued_count()

  @queues.add_queue()
  @cores.push(Core {})
  @cores.size - 1
}

// Queues a new request at the first stage of its path.
pub fn Kernel.admit(edit self, task: TaskId, path: PathId, now: Nanos) {
  claim never allocates
  claim @is_queued(task) and @route(task) == @service.paths[path].route and @visited(task) == []
  claim @queues.stamp(task).time == now and @queued_count() == (old self).queued_count() + 1
  claim @keeps_requests_except(old self, task) and @keeps_cores_except(old self, none)

  @requests[task] = Progress { path }
  @queues.push(@service.paths[path].route[0], task, now)
  @backlog += 1
}

// Gives a free core its next cohort, or fails with a Refusal.
pub fn Kernel.start_cohort(edit self, core: CoreId, now: Nanos) -> Cohort {
  require @running(core) is none
  proved require @policy is :round_robin | :cohort
  claim never allocates
  claim if succeeds { @has_started(old self, core, result) } else { identical(self, old self) }

  // A core is only left idle while the rules keep every waiting task from starting.
  claim if fails Refusal(refusal) { @is_held_up_until(now, refusal.retry_time) }

  if @backlog == 0 { fail Refusal {} }
  full_size = @full_cohort_size()
  @hand_over(@choose_stage(core, full_size, now), core, full_size, now)
}

// Gathering chooses a stage first, and then one of the cores that are on offer. It doesn't withdraw
// that core. If it fails with a Refusal, they all stay idle.
pub fn Kernel.start_gathered_cohort(
  edit self,
  index: CoreIndex,
  caches: Caches,
  gather_time: Nanos,
  now: Nanos,
) -> (CoreId, Cohort) {
  require index.has_offer()
  proved require @policy.gathers_for(gather_time), index.describes(caches)
  claim never allocates
  claim if succeeds {
    @has_started(old self, result.0, result.1)
  } else {
    identical(self, old self)
  }

  // A stage that's neither ripe nor overdue only starts on a warm core.
  claim if succeeds {
    index.is_on_offer(result.0)
      and not (old self).is_too_soon(result.1.stage, caches, result.0, now)
  }

  // No core is left idle while the four steps give a stage.
  claim if fails Refusal(refusal) {
    every core: CoreId {
      if index.is_on_offer(core) { @has_nothing_until(caches, core, now, refusal.retry_time) }
    }
  }

  if @backlog == 0 { fail Refusal {} }
  stage = @choose_gathered_stage(index, caches, gather_time, now)
  core = index.best_core(stage)
  (core, @hand_over(stage, core, @full_cohort_size(), now))
}

// Every cohort starts here, whichever scheduler chose it.
fn Kernel.hand_over(
  edit self,
  stage: StageId,
  core: CoreId,
  full_size: Size,
  now: Nanos,
) -> Cohort {
  require @running(core) is none
  proved require stage < @locks.size and @is_ready(stage) and 1 <= full_size <= @service.max_cohort
  proved require @policy is :round_robin or @may_go_first(stage, now)
  proved require @policy is :round_robin or @respects_urgent_tasks(stage, now)
  claim @has_started(old self, core, result) and result.stage == stage

  // No cohort starts ahead of an overdue task, unless it holds one that's overdue and older.
  claim if @policy is not :round_robin {
    every passed: TaskId {
      if (old self).is_overdue(passed, now) and not @is_in_cohort(passed, core) {
        any member: TaskId {
          @is_in_cohort(member, core)
            and (old self).is_overdue(member, now)
            and is_older(old @queues.stamp(member), old @queues.stamp(passed))
        }
      }
    }
  }

  // No cohort starts ahead of an urgent task that could run, unless it holds an overdue task or an
  // older urgent one.
  claim if @policy is not :round_robin {
    every passed: TaskId {
      if (old self).is_urgent_and_ready(passed) and not @is_in_cohort(passed, core) {
        any member: TaskId {
          @is_in_cohort(member, core)
            and ((old self).is_overdue(member, now)
              or (@service.stages[stage].is_urgent
                and is_older(old @queues.stamp(member), old @queues.stamp(passed))))
        }
      }
    }
  }

  // The cohort's figures are those of the tasks that moved, from the front of their stage's queue.
  claim @cohort_of(core).size == result.size
    and (old @queues).tasks_in(stage) == @cohort_of(core) + @queues.tasks_in(stage)
    and result.overdue_tasks == @cohort_of(core).count(task => (old self).is_overdue(task, now))

  size = min(@queues.length(stage), full_size)
  overdue_time = now - @service.stages[stage].wait_limit

  // This is the member that the claims about overdue and urgent tasks need.
  spec leader = @queues.front(stage)
  overdue_tasks = @queues.move(stage, @cohort_queue(core), size, now, count_before: overdue_time)
  @backlog -= size
  @cores[core].sweep.move_to(stage)
  @cores[core].running = stage
  if @service.stages[stage].is_exclusive { @locks[stage] = core }

  prove @is_in_cohort(leader, core)
  Cohort { stage, size, overdue_tasks }
}

// Returns the stage of a core's cohort, or none if the core is free.
pub fn Kernel.running(self, core: CoreId) -> StageId? { @cores[core].running }

// Returns the task that a busy core is to run now.
pub fn Kernel.current_task(self, core: CoreId) -> TaskId {
  claim @cohort_of(core).first() == result

  @queues.front(@cohort_queue(core))
}

// Sends a core's current task on to its next stage, without waiting for the rest of its cohort.
// The core is free once the cohort's last task has finished.
pub fn Kernel.finish_task(edit self, core: CoreId, now: Nanos) -> Finished {
  claim never allocates

  // The stage that ran is the next on the request's path, and the request leaves the kernel exactly
  // when it has visited them all.
  claim result.task == (old self).current_task(core)
    and @route(result.task) == (old self).route(result.task)
  claim (old self).running(core) is some(ran)
    and @visited(result.task) == (old self).visited(result.task) + [ran]
  claim result.ends_request == (@visited(result.task) == @route(result.task))
  claim (old self).is_queued(result.task) and @is_queued(result.task) == not result.ends_request
  claim @queued_count() == (old self).queued_count() - Int(result.ends_request)
  claim result.ends_request or @queues.stamp(result.task).time == now
  claim (old self).cohort_of(core) == [result.task] + @cohort_of(core)
  claim @running(core) == if @cohort_of(core).size == 0 { none } else { (old self).running(core) }
  claim @keeps_requests_except(old self, result.task) and @keeps_cores_except(old self, core)

  stage = @running(core) else panic("only a busy core finishes a task")
  cohort = @cohort_queue(core)
  task = @queues.pop(cohort)
  if @queues.length(cohort) == 0 {
    @cores[core].running = none
    @locks[stage] = none
  }

  edit progress = @requests[task]
  progress.step += 1
  next_stage = @service.paths[progress.path].route.get(progress.step)
  if next_stage is some(next) {
    @queues.push(next, task, now)
    @backlog += 1
  }

  Finished { task, ends_request: next_stage is none }
}

fn Kernel.cohort_queue(self, core: CoreId) -> QueueId { @service.stages.size + core }
