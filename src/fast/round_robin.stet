// Round robin, for the fast simulation.
//
// Every task joins one line, so there's no search for the oldest. One that reaches the front while
// its stage is locked steps aside into that stage's queue, and is older than all that's in the
// line.
import ./machine { Scheduler }
import ./plan { Plan, Request, Ticks, exit }
import ./queues { Queues, Task }
import ./timeline { never_due }

const line = exit - 1

pub type RoundRobin {
  longest_limit: Ticks,
  is_locked: [Bool; 256] = [false; 256],

  // The stages that have been unlocked in this nanosecond, and have tasks in their own queues.
  opened: [u8; 256] = [0; 256],
  opened_count: u8 = 0,
  overdue_count: Int = 0,
}

pub fn RoundRobin.new(plan: Plan) -> RoundRobin {
  var scheduler = RoundRobin { longest_limit: plan.wait_limit.max() else panic("there's a stage") }
  scheduler.is_locked[exit] = true  // So no core goes straight on to it.
  scheduler
}

pub RoundRobin is Scheduler {
  inline fn enqueue(edit self, edit queues: Queues, stage: u8, task: Task) {
    queues.push(max(stage, line), task)  // That's the line for all but the exit.
  }

  inline fn continue_cohort(edit self, edit queues: Queues, _core: u8, ran: u8) -> Request? {
    @is_locked[ran] = false
    if not queues.is_empty(ran) {
      @opened[@opened_count] = ran
      @opened_count += 1
    }

    none
  }

  inline fn start_cohort(
    edit self,
    plan: Plan,
    edit queues: Queues,
    _core: u8,
    now: Ticks,
  ) -> (Request, u8)? {
    task = try @take_oldest(plan, edit queues)
    stage = plan.stage_of(task.request)
    @is_locked[stage] = plan.is_exclusive[stage]
    @overdue_count += Int(now - task.stamp > plan.wait_limit[stage])
    (task.request, stage)
  }

  inline fn retry_time(self) -> Ticks { never_due }

  inline fn go_straight_on(
    edit self,
    plan: Plan,
    queues: Queues,
    _core: u8,
    ran: u8,
    next: u8,
  ) -> Bool {
    if not queues.is_empty(line) or @is_locked[next] { return false }
    if not queues.is_empty(ran) or @opened_count > 0 { return false }
    @is_locked[ran] = false
    @is_locked[next] = plan.is_exclusive[next]
    true
  }

  // Once a task has passed every limit, its stamp only has to keep its place in the order.
  fn pack(self, edit queues: Queues, now: Ticks) { queues.pack(line, now - @longest_limit) }

  fn cohorts(self, tasks: Int) -> Int { tasks }
  fn overdue_tasks(self) -> Int { @overdue_count }
}

// Removes the oldest task whose stage isn't locked.
inline fn RoundRobin.take_oldest(edit self, plan: Plan, edit queues: Queues) -> Task? {
  if @opened_count > 0 {
    if @opened_count > 1 { put_oldest_last(edit @opened[..@opened_count], queues) }

    @opened_count -= 1
    return queues.pop(@opened[@opened_count])
  }

  if queues.is_empty(line) { return none }
  var task = queues.pop(line)
  while @is_locked[plan.stage_of(task.request)] {
    queues.push(plan.stage_of(task.request), task)
    if queues.is_empty(line) { return none }
    task = queues.pop(line)
  }

  task
}

fn put_oldest_last(edit stages: [u8], queues: Queues) {
  oldest = stages.find_min_by(stage => queues.front(stage).stamp) else panic("a stage is open")
  stages.swap(oldest, stages.size - 1)
}
