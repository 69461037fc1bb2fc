// The simulated cores. Each is either free, or is due to finish one task.
//
// A busy core is *due* at the time that its task will finish, plus the core's number in ticks.
import ./plan { Request, Ticks, most_cores, ticks_per_nano }
import ./timeline { Timeline, capacity, is_one_more, never_due }

// `n` is the number of rows in the timeline.
pub type Cores<n> {
  pub readonly timeline: Timeline<n>,
  free: [u8; most_cores],  // The last was freed most recently, and is the first to be used.
  pub readonly free_count: Size,
  // For each core, the request at its task's step.
  pub readonly running: ProofOnly<List<Request?>>,
}
  claim @running.size <= min(most_cores, capacity(n))
  claim @free_count + @timeline.times.size == @running.size
  claim has_busy_cores(@timeline.times, @running)
  claim has_free_cores(@free, @free_count, @running)

// The core that's due at this time.
pub spec fn core_of(due: Int) -> Int {
  claim 0 <= result < ticks_per_nano

  due.floor_mod(ticks_per_nano)
}

// Whether there's one time for each core that has a task, and no other.
spec fn has_busy_cores(times: [Int], running: [Request?]) -> Bool {
  opaque

  (every due in times {
    core_of(due) < running.size and running[core_of(due)] is not none
  })
    and (every a in times {
      every b in times { a == b or core_of(a) != core_of(b) }
    })
    and every core, request in running {
      request is none or any due in times { core_of(due) == core }
    }
}

// Whether each core that has no task is listed once, and no other is.
spec fn has_free_cores(free: [u8], count: Int, running: [Request?]) -> Bool {
  opaque

  0 <= count <= free.size
    and (every at in 0..count { free[at] < running.size and running[free[at]] is none })
    and (every j in 0..count {
      every i in 0..j { free[i] != free[j] }
    })
    and every core, request in running {
      request is not none or any at in 0..count { free[at] == core }
    }
}

pub fn Cores.new<n>(count: Size) -> Cores<n> {
  proved require count <= min(most_cores, capacity(n))
  claim result.free_count == count and result.running.size == count
  claim every request in result.running { request is none }

  var free = [u8(0); most_cores]
  for at in 0..count { free[at] = u8(count - 1 - at) }
  prove every core in 0..count { free[count - 1 - core] == core }

  Cores {
    timeline: Timeline.new<n>(),
    free,
    free_count: count,
    running: proof_only(range_list(0, count).map(_ => no_task())),
  }
}

spec fn no_task() -> Request? { none }

// Returns the free core that's the first to be used.
pub inline fn Cores.next_free<n>(self) -> u8 {
  proved require @free_count > 0
  claim result < @running.size and @running[result] is none

  @free[@free_count - 1]
}

// Gives a task to that core.
pub inline fn Cores.start<n>(edit self, due: Ticks, _request: Request) {
  proved require @free_count > 0, core_of(due) == @next_free(), 0 <= due < never_due
  claim @running == (old @running).with_item_at(core_of(due), _request)
  claim @free_count == old @free_count - 1 and @timeline.first == min(old @timeline.first, due)

  proof core_starts(@timeline.times, @running, due, _request)
  @free_count -= 1
  @timeline.insert(due)
  @running = proof_only(@running.with_item_at(core_of(due), _request))
}

// Gives another task to the core that's due first.
pub inline fn Cores.restart_first<n>(edit self, due: Ticks, _request: Request) {
  proved require @timeline.first != never_due,
    core_of(due) == core_of(@timeline.first),
    0 <= due < never_due
  claim core_of(due) < @running.size
    and @running == (old @running).with_item_at(core_of(due), _request)
  claim @free_count == old @free_count and @timeline.first == min(old @timeline.second, due)

  proof core_starts(@timeline.times[1..], @running.with_item_at(core_of(due), none), due, _request)
  @timeline.replace_first(due)
  @running = proof_only(@running.with_item_at(core_of(due), _request))
}

// Frees the core that's due first.
pub inline fn Cores.free_first<n>(edit self, core: u8) {
  proved require @timeline.first != never_due, core == core_of(@timeline.first)
  claim core < @running.size and @running == (old @running).with_item_at(core, none)
  claim @free_count == old @free_count + 1 and @timeline.first == old @timeline.second

  @timeline.remove_first()
  @free[@free_count] = core
  @free_count += 1
  @running = proof_only(@running.with_item_at(core, none))
}

// Returns the core that's due first.
pub inline fn Cores.first_due<n>(self) -> u8 {
  proved require @timeline.first != never_due
  claim result == core_of(@timeline.first)
    and result < @running.size
    and @running[result] is not none

  u8(@timeline.first & (most_cores - 1))
}

// The count of free cores is right when it says that none is, or that all are.
pub proof fn free_count_is_right<n>(cores: Cores<n>) {
  claim if cores.free_count == 0 {
    every request in cores.running { request is not none }
  }

  claim if cores.free_count == cores.running.size {
    every request in cores.running { request is none }
  }
}

proof fn core_starts(times: [Int], running: [Request?], due: Int, request: Request) {
  require has_busy_cores(times, running), core_of(due) < running.size, running[core_of(due)] is none
  claim not times.has(due)
  claim every after: List<Int> {
    if is_one_more(after, times, due) {
      has_busy_cores(after, running.with_item_at(core_of(due), request))
    }
  }
}
