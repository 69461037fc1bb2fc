// The terms in which the machine's claims are written. None of this is compiled.
part of machine

spec fn Machine.is_busy<S, c, s>(self, core: Int) -> Bool {
  0 <= core < min(@cores.running.size, most_cores) and @cores.running[core] is not none
}

spec fn Machine.is_idle<S, c, s>(self, core: Int) -> Bool {
  0 <= core < @cores.running.size and @cores.running[core] is none
}

// A core's task, and the rest of its cohort, are at the stage that it's running.
spec fn Machine.has_valid_places<S, c, s>(self) -> Bool {
  every core in 0..most_cores {
    if @cores.running.get(core) is some(some(request)) {
      @stages[core] < @plan.stage_count
        and @stages[core] == @plan.stage_for(request)
        and @next_requests[core] == request + 1
        and @next_stages[core] == @plan.stage_for(request + 1)
        and every task in @queues.groups[core] { @plan.stage_for(task.request) == @stages[core] }
    } else {
      @queues.groups[core].size == 0
    }
  }
}

// An exclusive stage never runs on two cores at once, and is only held while it does run.
spec fn Machine.keeps_exclusive_stages<S: Scheduler, c, s>(self) -> Bool {
  (every a in 0..most_cores {
    every b in 0..most_cores {
      if a != b and @is_busy(a) and @is_busy(b) and @stages[a] == @stages[b] {
        not @plan.is_exclusive[@stages[a]]
      }
    }
  })
    and (every core in 0..most_cores {
      if @is_busy(core) { @scheduler.may_be_running(@stages[core]) }
    })
    and every stage in 0..exit {
      if @scheduler.holds(stage) {
        @plan.is_exclusive[stage]
          and any core in 0..most_cores { @is_busy(core) and @stages[core] == stage }
      }
    }
}

// How many times a request has come to this step, by arriving or by finishing the one before.
spec fn History.came_to(self, step: Int) -> Int {
  @arrived.count(request => request == step) + @finished.count(request => request == step - 1)
}

// How many times one has left it, by finishing its task or by ending at the exit.
spec fn History.left(self, step: Int) -> Int {
  @finished.count(request => request == step) + @ended.count(request => request == step)
}

spec fn running_at(running: [Request?], step: Int) -> Int {
  running.count(task => task is some(request) and request == step)
}

// Each request that has come to a step is waiting there, or running there, or has left it once.
spec fn Machine.accounts_for_requests<S, c, s>(self) -> Bool {
  @history.arrived.size
      == @queues.task_count() + (@cores.running.size - @cores.free_count) + @delays.count
    and (every request in @history.finished { @plan.stage_for(request) != exit })
    and (every request in @history.ended { @plan.stage_for(request) == exit })
    and every step: Request {
      @history.came_to(step)
        == @queues.copies(step) + running_at(@cores.running, step) + @history.left(step)
    }
}

// Time only goes forward, and no stamp that's still to come is as low as one that has been given.
spec fn Machine.is_at<S: Scheduler, c, s>(self, now: Int) -> Bool {
  retry_time = @scheduler.retry_time()
  0 <= now <= latest_time
    and is_whole(now)
    and @scheduler.clock() < now + ticks_per_nano
    and @scheduler.clock() < @cores.timeline.first
    and now <= @cores.timeline.first
    and (retry_time == never_due or (now <= retry_time and is_whole(retry_time)))
}

spec fn Machine.is_consistent<S: Scheduler, c, s>(self) -> Bool {
  @plan.is_valid()
    and @scheduler.plan() == @plan
    and @scheduler.agrees_with(@queues)
    and @has_valid_places()
    and @keeps_exclusive_stages()
    and @accounts_for_requests()
}

// Whether every task that finishes in this nanosecond has done so.
spec fn Machine.has_finished_tasks<S, c, s>(self, now: Int) -> Bool {
  now + ticks_per_nano <= @cores.timeline.first
}

// Whether no core will be wasted from now until the next event.
spec fn Machine.has_offered_work<S: Scheduler, c, s>(self, now: Int) -> Bool {
  @cores.free_count == 0 or @scheduler.is_held_up_from(@queues, now)
}

// What's true between any two calls of `serve`.
spec fn Machine.is_paused<S: Scheduler, c, s>(self) -> Bool {
  @is_consistent() and @is_at(@now) and @has_finished_tasks(@now)
}

// Whether it can take more arrivals.
spec fn Machine.is_open<S: Scheduler, c, s>(self) -> Bool {
  @is_paused()
    and @request_count == @history.arrived.size
    and max(@now, @scheduler.clock()) <= @last_stamp
}

// The requests that it has been given, as they arrived.
pub spec fn Machine.arrived<S, c, s>(self) -> [Int] { @history.arrived }

spec fn new_requests(plan: Plan, arrivals: [Arrival]) -> [Int] {
  arrivals.map(arrival => plan.new_request(arrival))
}

// Whether it's keeping the rules for this service and policy, and can take more arrivals.
pub spec fn Machine.simulates<S: Scheduler, c, s>(self, service: Service, policy: Policy) -> Bool {
  @is_open()
    and @plan.describes(service)
    and @cores.running.size == service.cores
    and @scheduler.policy() == policy
}

// Whether these come in order after a stamp, and have the stamps of arrivals in their nanoseconds.
spec fn are_stamped(arrivals: [Task], after: Int) -> Bool {
  (every task in arrivals {
    time = start_of_nano(task.request)
    0 <= time <= latest_time
      and after < task.stamp
      and time + most_cores <= task.stamp < time + ticks_per_nano
  })
    and every j in 0..arrivals.size {
      every i in 0..j { arrivals[i].stamp < arrivals[j].stamp }
    }
}

// Whether a core now knows where this request goes next, and the others are as they were.
spec fn Machine.is_occupied<S, c, s>(
  self,
  before: Machine<S, c, s>,
  core: u8,
  request: Request,
) -> Bool {
  request < Int.max_value()
    and @next_requests == before.next_requests.with_item_at(core, request + 1)
    and @next_stages == before.next_stages.with_item_at(core, @plan.stage_for(request + 1))
}
