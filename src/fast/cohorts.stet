// The cohort scheduler of ../policy.stet, for the fast simulation. It chooses a stage from sets of
// stages, and only looks at their queues when a task might be overdue.
import ../kernel { Policy }
import ../service { Count, Service }
import ./plan {
  Plan, Request, Ticks, exit, first_tick, is_whole, most_cores, start_of_nano, ticks_per_nano,
}
import ./queues { Queues, Task, Usage }
import ./scheduler { Scheduler, goes_first, is_overdue }
import ./stage_set { StageSet }
import ./timeline { never_due }

part cohort_terms

const usage = Usage { detached_below: exit }

// The most that `short_lengths` holds.
pub const long_length = 255

// There's room for `64 * n` stages.
pub type Cohorts<n> {
  per_core: u64,  // See `full_size`.
  max_cohort: Count,
  shortest_limit: Ticks,
  urgent: StageSet<n>,

  // For each stage, three sets that never change. The exit's are empty.
  itself: [StageSet<n>; 256],
  from_itself: [StageSet<n>; 256],  // It and all the later stages.
  lock_of: [StageSet<n>; 256],      // It, if it's exclusive.

  lengths: [Int; 256] = [0; 256],
  short_lengths: [[u8; 64]; n],  // The same in bytes, to be compared all at once.
  backlog: Int = 0,
  waiting: StageSet<n>,  // The stages that have tasks.
  locked: StageSet<n>,

  // Each core's sweep. The tasks of its cohort that are still to start are the group with its
  // number.
  sweep_stages: [u8; most_cores] = [0; most_cores],
  is_forward: [Bool; most_cores] = [true; most_cores],

  quiet_until: Ticks = 0,  // No task can be overdue until after this time.

  // While free cores wait for the oldest overdue task, this is its stage. They wait until that's
  // unlocked, or until an older task becomes overdue, at `blocked_until`.
  blocker: u8 = exit,
  blocked_until: Ticks = never_due,

  cohort_count: Int = 0,
  overdue_count: Int = 0,

  given_plan: ProofOnly<Plan>,
  last_tick: ProofOnly<Ticks> = proof_only(0),
}

pub fn Cohorts.new<n>(service: Service, plan: Plan) -> Cohorts<n> {
  proved require plan.is_valid(), plan.describes(service)
  claim result.is_new() and result.plan() == plan

  no_stages = StageSet.new<n>()
  var scheduler = Cohorts {
    per_core: (u64(1) << 63) / u64(service.cores) + 1,
    max_cohort: service.max_cohort,
    shortest_limit: plan.wait_limit[..service.stages.size].min() else panic("there's a stage"),
    urgent: no_stages,
    itself: [no_stages; 256],
    from_itself: [no_stages; 256],
    lock_of: [no_stages; 256],
    short_lengths: [[0; 64]; n],
    waiting: no_stages,
    locked: no_stages,
    given_plan: proof_only(plan),
  }

  for id, stage in reverse service.stages {
    invariant scheduler.has_sets_from(id) and scheduler.has_urgent_stages_from(id)

    itself = StageSet.of<n>(u8(id))
    scheduler.itself[id] = itself
    scheduler.from_itself[id] = itself.union(scheduler.from_itself[id + 1])
    if stage.is_exclusive { scheduler.lock_of[id] = itself }
    if stage.is_urgent { scheduler.urgent = scheduler.urgent.union(itself) }
  }

  scheduler
}

pub Cohorts<n> is Scheduler {
  spec fn policy(self) -> Policy { :cohort }
  spec fn plan(self) -> Plan { @given_plan }
  spec fn holds(self, stage: Int) -> Bool { @locked.has(stage) }
  spec fn clock(self) -> Int { @last_tick }

  spec fn agrees_with(self, queues: Queues) -> Bool {
    opaque

    @has_tables()
      and @knows_lengths(queues)
      and @has_queues_in_order(queues)
      and @knows_quiet_time(queues)
      and @knows_blocker(queues)
  }

  spec fn is_new(self) -> Bool {
    @has_tables()
      and (@backlog, @quiet_until, @last_tick, @blocker, @blocked_until)
        == (0, 0, 0, exit, never_due)
      and (every length in @lengths { length == 0 })
      and every stage: Int { not @waiting.has(stage) and not @locked.has(stage) }
  }

  fn clear(self, edit queues: Queues) { queues.clear(usage) }

  inline fn enqueue(edit self, edit queues: Queues, stage: u8, task: Task, _now: Ticks) {
    queues.push(stage, task)
    @set_length(stage, @lengths[stage] + 1)
    @waiting = @waiting.union(@itself[stage])
    @backlog += Int(stage != exit)
    @last_tick = proof_only(task.stamp)
  }

  inline fn continue_cohort(edit self, edit queues: Queues, core: u8, ran: u8) -> Request? {
    if queues.has_unread(core) { return queues.read_next(core) }
    @locked = @locked.difference(@itself[ran])
    none
  }

  inline fn start_cohort(
    edit self,
    plan: Plan,
    edit queues: Queues,
    core: u8,
    now: Ticks,
  ) -> (Request, u8)? {
    @last_tick = proof_only(now + ticks_per_nano - 1)
    (stage, size) = try @choose_cohort(plan, queues, core, now)
    (@take_cohort(edit queues, core, stage, size), stage)
  }

  inline fn retry_time(self) -> Ticks { @blocked_until }

  inline fn go_straight_on(
    edit self,
    _plan: Plan,
    queues: Queues,
    core: u8,
    ran: u8,
    next: u8,
  ) -> Bool {
    if @backlog > 0 or @itself[next].difference(@locked).is_empty() or queues.has_unread(core) {
      return false
    }

    @locked = @locked.difference(@itself[ran]).union(@lock_of[next])
    @move_sweep(core, next)
    @cohort_count += 1
    true
  }

  inline fn take_ended(self, edit queues: Queues) -> Task? {
    if queues.is_empty(exit) { none } else { queues.pop(exit) }
  }

  // Its tasks need their stamps, to be compared with those at other stages.
  fn pack(self, edit _queues: Queues, _now: Ticks) {}

  fn cohorts(self, _tasks: Int) -> Int { @cohort_count }
  fn overdue_tasks(self) -> Int { @overdue_count }
}

// Returns the stage and the size of a free core's next cohort, unless it has to wait.
inline fn Cohorts.choose_cohort<n>(
  edit self,
  plan: Plan,
  queues: Queues,
  core: u8,
  now: Ticks,
) -> (u8, Int)? {
  proved require @agrees_with(queues),
    plan == @given_plan,
    is_whole(now),
    @last_tick == now + ticks_per_nano - 1
  claim @agrees_with(queues)
  claim @blocked_until == old @blocked_until
    or @blocked_until == never_due
    or (@blocked_until > now and is_whole(@blocked_until))
  claim if result is some((stage, size)) {
    stage < plan.stage_count
      and 1 <= size <= queues.members[stage].size
      and not @locked.has(stage)
      and @blocker == exit
      and goes_first(plan, queues, queues.members[stage][0], now)
      and @respects_urgent_tasks(queues, queues.members[stage][0], now)
  } else {
    @is_held_up_from(queues, now)
  }

  ready = @waiting.difference(@locked)
  if ready.is_empty() { return none }
  full_size = @full_size()

  var stage = exit
  if now > @quiet_until {
    if now < @blocked_until and @is_locked(@blocker) {
      proof blocker_holds_up(self, queues, now)
      return none
    }

    stage = @oldest_overdue_stage(plan, queues, now)
    if @is_locked(stage) {
      (@blocker, @blocked_until) = (stage, @next_overdue_ahead_of(plan, queues, stage))
      return none
    }

    (@blocker, @blocked_until) = (exit, never_due)
    if stage != exit {
      @move_sweep(core, stage)
      @overdue_count += queues.count_before(
        stage,
        min(@lengths[stage], full_size),
        now - plan.wait_limit[stage],
      )
    }
  }

  if stage == exit {
    urgent = ready.intersection(@urgent)
    if urgent.is_empty() {
      stage = @sweep_on(core, ready, full_size)
    } else {
      // Every task's stamp is before the next nanosecond.
      (stage, _) = urgent.least((exit, now + ticks_per_nano), other => queues.front(other).stamp)
      @move_sweep(core, stage)
    }
  }

  prove @waiting.has(stage) and plan.stage_for(queues.members[stage][0].request) == stage
  (stage, min(@lengths[stage], full_size))
}

// Gives a core the first tasks of a stage's queue, and returns the very first.
inline fn Cohorts.take_cohort<n>(
  edit self,
  edit queues: Queues,
  core: u8,
  stage: u8,
  size: Int,
) -> Request {
  proved require @agrees_with(queues), @blocker == exit, queues.groups[core].size == 0
  proved require stage < @given_plan.stage_count, 1 <= size <= queues.members[stage].size
  claim @agrees_with(queues) and @has_passed_lock(old self, exit, stage)
  claim result == (old queues).members[stage][0].request
    and queues.has_gained(old queues, -1, result)
  claim queues.groups
    == (old queues).groups.with_item_at(core, (old queues).members[stage][1..size])
  claim queues.members
    == (old queues).members.with_item_at(stage, (old queues).members[stage][size..])
  claim every task in queues.groups[core] { @given_plan.stage_for(task.request) == stage }

  length = @lengths[stage]
  @set_length(stage, length - size)
  @waiting = @waiting.difference(@itself[stage].if_else(size == length, StageSet.new<n>()))
  @backlog -= size
  @locked = @locked.union(@lock_of[stage])
  @cohort_count += 1
  queues.detach(stage, size, core)
  queues.read_next(core)
}

// One core's share of the backlog, rounded up, or the largest size. Dividing would take longer than
// multiplying by 2^63 / cores, whose error is far too small to change the answer.
inline fn Cohorts.full_size<n>(self) -> Int {
  claim 1 <= result <= @max_cohort

  min(Int(u64(2 * @backlog - 2).mul_high(@per_core)) + 1, @max_cohort)
}

inline fn Cohorts.is_locked<n>(self, stage: u8) -> Bool {
  not @locked.intersection(@itself[stage]).is_empty()
}

inline fn Cohorts.set_length<n>(edit self, stage: u8, length: Int) {
  claim @lengths == (old @lengths).with_item_at(stage, length)

  @lengths[stage] = length

  // Whole rows are stored, since the processor is slow to load one just after a store to part of
  // it.
  short = u8(min(length, long_length))
  for at in 0..n {
    var row = @short_lengths[at]
    for k in 0..64 {
      row[k] = if u8(64 * at + k) == stage { short } else { row[k] }
    }

    @short_lengths[at] = row
  }
}

// Moves a core's sweep to the first ready stage that's worth running, or else the first of any.
inline fn Cohorts.sweep_on<n>(edit self, core: u8, ready: StageSet<n>, full_size: Int) -> u8 {
  proved require @has_tables(), any stage in 0..64 * n { ready.has(stage) }
  claim ready.has(result)

  own = @sweep_stages[core]
  var choices = ready

  // If one task is a full cohort, every ready stage is worth running.
  if full_size > 1 {
    worthy = ready.intersection(@full_stages(full_size).union(@itself[own]))
    choices = ready.if_else(worthy.is_empty(), worthy)
  }

  ahead = choices.intersection(@from_itself[own])
  behind = choices.difference(@from_itself[Int(own) + 1])
  is_forward = behind.is_empty() | (@is_forward[core] & (not ahead.is_empty()))
  stage = ahead.lowest_or_highest(is_forward, behind)
  @is_forward[core] = is_forward
  @sweep_stages[core] = stage
  stage
}

inline fn Cohorts.move_sweep<n>(edit self, core: u8, stage: u8) {
  own = @sweep_stages[core]
  @is_forward[core] = (stage > own) | (@is_forward[core] & (stage == own))
  @sweep_stages[core] = stage
}

inline fn Cohorts.full_stages<n>(self, full_size: Int) -> StageSet<n> {
  if full_size <= long_length { return StageSet.over(@short_lengths, u8(full_size - 1)) }
  var full = StageSet.new<n>()
  @waiting.each_stage(stage => {
    if @lengths[stage] >= full_size { full = full.union(@itself[stage]) }
  })

  full
}

// Returns the exit if no task is overdue, and then notes how soon one could be.
inline fn Cohorts.oldest_overdue_stage<n>(edit self, plan: Plan, queues: Queues, now: Ticks) -> u8 {
  proved require plan == @given_plan,
    @has_tables(),
    @knows_lengths(queues),
    @has_queues_in_order(queues)
  claim if result == exit {
    now <= @quiet_until <= now + @shortest_limit and is_quiet(plan, queues, @quiet_until)
  } else {
    @quiet_until == old @quiet_until
      and @waiting.has(result)
      and queues.members[result].first() is some(oldest)
      and is_overdue(plan, oldest, now)
      and goes_first(plan, queues, oldest, now)
  }

  // An overdue task's stamp is before now, so it ranks ahead of any other task's deadline.
  (stage, rank) = @waiting.least((exit, now + @shortest_limit), stage => {
    stamp = queues.front(stage).stamp
    deadline = stamp + plan.wait_limit[stage]
    if now > deadline { stamp } else { deadline }
  })

  if rank < now { return stage }
  @quiet_until = rank
  exit
}

// Returns the first time at which a task that's older than all of this stage's is overdue. No task
// that's queued later can change that.
inline fn Cohorts.next_overdue_ahead_of<n>(self, plan: Plan, queues: Queues, stage: u8) -> Ticks {
  proved require plan == @given_plan,
    @has_tables(),
    @knows_lengths(queues),
    @has_queues_in_order(queues)
  proved require stage != exit, queues.members[stage].size > 0
  claim is_oldest_until(plan, queues, queues.members[stage][0], result)
  claim result == never_due
    or (is_whole(result) and any other in 0..exit {
      queues.members[other].first() is some(task)
        and task.stamp < queues.members[stage][0].stamp
        and is_overdue(plan, task, result)
    })

  own_stamp = queues.front(stage).stamp
  (_, soonest) = @waiting.least((exit, never_due), other => {
    stamp = queues.front(other).stamp
    if stamp >= own_stamp { return never_due }
    first_tick(stamp) + plan.wait_limit[other] + ticks_per_nano
  })

  soonest
}
