// Round robin, for the fast simulation.
//
// Every task joins one line, so there's no search for the oldest. One that reaches the front while
// its stage is locked steps aside into that stage's queue, and is older than all that's in the
// line.
import ../kernel { Policy }
import ./plan { Plan, Request, Ticks, exit, ticks_per_nano }
import ./queues { Queues, Task, Usage }
import ./scheduler { Scheduler }
import ./timeline { never_due }

const line = exit - 1
const usage = Usage { packed: line }

pub type RoundRobin {
  longest_limit: Ticks,
  is_locked: [Bool; 256] = [false; 256],

  // The stages that have been unlocked in this nanosecond, and have tasks in their own queues.
  opened: [u8; 256] = [0; 256],
  opened_count: u8 = 0,
  overdue_count: Int = 0,

  given_plan: ProofOnly<Plan>,
  last_tick: ProofOnly<Ticks> = proof_only(0),
}

pub fn RoundRobin.new(plan: Plan) -> RoundRobin {
  proved require plan.is_valid()
  claim result.is_new() and result.plan() == plan

  var scheduler = RoundRobin {
    longest_limit: plan.wait_limit.max() else panic("there's a stage"),
    given_plan: proof_only(plan),
  }

  scheduler.is_locked[exit] = true  // So no core goes straight on to it.
  scheduler
}

// Whether each task is in the line, at the exit if it has ended, or else at its own exclusive
// stage.
spec fn has_valid_places(plan: Plan, queues: Queues) -> Bool {
  queues.usage == usage
    and (every group in queues.groups { group.size == 0 })
    and every queue, tasks in queues.members {
      every task in tasks {
        stage = plan.stage_for(task.request)
        if queue == line {
          stage != exit
        } else {
          stage == queue and (stage == exit or plan.is_exclusive[stage])
        }
      }
    }
}

spec fn RoundRobin.locks_are_exclusive(self, plan: Plan) -> Bool {
  every stage in 0..exit {
    if @is_locked[stage] { plan.is_exclusive[stage] }
  }
}

// Whether the opened stages are just those that have tasks of their own, and aren't locked.
spec fn RoundRobin.knows_opened(self, queues: Queues, except: Int) -> Bool {
  (every at in 0..@opened_count {
    @opened[at] < line
      and @opened[at] != except
      and queues.members[@opened[at]].size > 0
      and not @is_locked[@opened[at]]
  })
    and (every j in 0..@opened_count {
      every i in 0..j { @opened[i] != @opened[j] }
    })
    and every stage in 0..line {
      if stage != except and queues.members[stage].size > 0 and not @is_locked[stage] {
        any at in 0..@opened_count { @opened[at] == stage }
      }
    }
}

pub RoundRobin is Scheduler {
  spec fn policy(self) -> Policy { :round_robin }
  spec fn plan(self) -> Plan { @given_plan }
  spec fn holds(self, stage: Int) -> Bool { 0 <= stage < exit and @is_locked[stage] }
  spec fn clock(self) -> Int { @last_tick }

  spec fn agrees_with(self, queues: Queues) -> Bool {
    opaque

    @given_plan.is_valid()
      and @is_locked[exit]
      and @locks_are_exclusive(@given_plan)
      and has_valid_places(@given_plan, queues)
      and @knows_opened(queues, exit)
  }

  spec fn is_new(self) -> Bool {
    @given_plan.is_valid()
      and @opened_count == 0
      and @last_tick == 0
      and every stage, is_locked in @is_locked { is_locked == (stage == exit) }
  }

  fn clear(self, edit queues: Queues) { queues.clear(usage) }

  inline fn enqueue(edit self, edit queues: Queues, stage: u8, task: Task, _now: Ticks) {
    queues.push(max(stage, line), task)  // That's the line for all but the exit.
    @last_tick = proof_only(task.stamp)
  }

  inline fn continue_cohort(edit self, edit queues: Queues, _core: u8, ran: u8) -> Request? {
    @is_locked[ran] = false
    if not queues.is_empty(ran) {
      @opened[@opened_count] = ran
      @opened_count += 1
    }

    none
  }

  inline fn start_cohort(
    edit self,
    plan: Plan,
    edit queues: Queues,
    _core: u8,
    now: Ticks,
  ) -> (Request, u8)? {
    @last_tick = proof_only(now + ticks_per_nano - 1)
    task = try @take_oldest(plan, edit queues)
    stage = plan.stage_of(task.request)
    @is_locked[stage] = plan.is_exclusive[stage]
    @overdue_count += Int(now - task.stamp > plan.wait_limit[stage])
    (task.request, stage)
  }

  inline fn retry_time(self) -> Ticks { never_due }

  inline fn go_straight_on(
    edit self,
    plan: Plan,
    queues: Queues,
    _core: u8,
    ran: u8,
    next: u8,
  ) -> Bool {
    if not queues.is_empty(line) or @is_locked[next] { return false }
    if not queues.is_empty(ran) or @opened_count > 0 { return false }
    @is_locked[ran] = false
    @is_locked[next] = plan.is_exclusive[next]
    true
  }

  inline fn take_ended(self, edit queues: Queues) -> Task? {
    if queues.is_empty(exit) { none } else { queues.pop(exit) }
  }

  // Once a task has passed every limit, its stamp only has to keep its place in the order.
  fn pack(self, edit queues: Queues, now: Ticks) { queues.pack(line, now - @longest_limit) }

  fn cohorts(self, tasks: Int) -> Int { tasks }
  fn overdue_tasks(self) -> Int { @overdue_count }
}

// Removes the oldest task whose stage isn't locked.
inline fn RoundRobin.take_oldest(edit self, plan: Plan, edit queues: Queues) -> Task? {
  proved require plan.is_valid(),
    @locks_are_exclusive(plan),
    has_valid_places(plan, queues),
    @knows_opened(queues, exit)
  claim has_valid_places(plan, queues) and queues.groups == old queues.groups
  claim if result is some(task) {
    stage = plan.stage_for(task.request)
    stage != exit
      and not @is_locked[stage]
      and @knows_opened(queues, stage)
      and queues.has_gained(old queues, -1, task.request)
  } else {
    @opened_count == 0
      and queues.members[line].size == 0
      and @knows_opened(queues, exit)
      and queues.has_gained(old queues, 0, 0)
  }

  if @opened_count > 0 {
    if @opened_count > 1 { put_oldest_last(edit @opened[..@opened_count], queues) }

    @opened_count -= 1
    return queues.pop(@opened[@opened_count])
  }

  if queues.is_empty(line) { return none }
  var task = queues.pop(line)
  while @is_locked[plan.stage_of(task.request)] {
    queues.push(plan.stage_of(task.request), task)
    if queues.is_empty(line) { return none }
    task = queues.pop(line)
  }

  task
}

fn put_oldest_last(edit stages: [u8], queues: Queues) {
  oldest = stages.find_min_by(stage => queues.front(stage).stamp) else panic("a stage is open")
  stages.swap(oldest, stages.size - 1)
}
