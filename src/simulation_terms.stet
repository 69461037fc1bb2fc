// The terms in which the plain simulation's claims are written. None of this is compiled.
part of simulation

// While there are spare cores, the last one that was added is idle, and stands for them all.
spec fn Machine.knows_idle_cores(self) -> Bool {
  @lists_idle_cores()
    and (@kernel.core_count() == @service.cores or @kernel.is_idle(@kernel.core_count() - 1))
}

// Whether the free cores are just the idle ones, of those that have been added.
spec fn Machine.lists_idle_cores(self) -> Bool {
  @caches.core_count() == @kernel.core_count()
    and (every core in 0..@kernel.core_count() {
      if @kernel.is_idle(core) { @free_cores.has(core) }
    })
    and every core: CoreId {
      if @free_cores.has(core) { core < @kernel.core_count() and @kernel.is_idle(core) }
    }
}

// Whether the free cores are kept in the scheduler's own way, and agree with the caches.
spec fn Machine.has_true_free_cores(self) -> Bool {
  @free_cores.suits(@kernel.policy) and @free_cores.describes(@caches, none)
}

// Whether it has no core yet, and is ready for a machine whose caches are empty.
spec fn is_new<F: FreeCores>(free_cores: F, policy: Policy) -> Bool {
  free_cores.suits(policy)
    and (every core: CoreId { not free_cores.has(core) })
    and every caches: Caches {
      not caches.hold_nothing() or free_cores.describes(caches, none)
    }
}

// A busy core's task will finish.
spec fn Machine.knows_busy_cores(self) -> Bool {
  every core: CoreId {
    if @kernel.is_busy(core) {
      any finish in @finishes.items() { finish.core == core }
    }
  }
}

// Whether a request has visited exactly the stages that its path declares, in order, and left.
spec fn Machine.has_ended(self, task: Int) -> Bool {
  not @kernel.is_queued(task)
    and @is_on_its_path(task)
    and @kernel.visited(task) == @kernel.route(task)
}

spec fn Machine.is_on_its_path(self, task: Int) -> Bool {
  arrival = @arrivals.get(task) else return false
  path = @service.paths.get(arrival.path) else return false
  @kernel.route(task) == path.route
}

// Each request so far is in the kernel, or else has ended and has had its delay counted.
spec fn Machine.accounts_for_requests(self) -> Bool {
  @kernel.service == @service
    and @admitted <= @arrivals.size
    and @outcome.delays.count + @kernel.queued_count() == @admitted
    and every task in 0..@admitted {
      task <= u32.max_value()
        and @is_on_its_path(task)
        and (@kernel.is_queued(task) or @has_ended(task))
    }
}

spec fn Machine.is_consistent(self) -> Bool {
  @knows_idle_cores()
    and @has_true_free_cores()
    and @knows_busy_cores()
    and @accounts_for_requests()
}

// Whether no core will be wasted from now until the next event, not even a spare one.
spec fn Machine.has_offered_work(self) -> Bool {
  every core: CoreId {
    if @kernel.is_idle(core) { @kernel.has_nothing_until(@caches, core, @now, @retry_time) }
  }
}

// Under the other schedulers, tasks can't be left waiting once every core is idle.
proof fn only_gathering_strands_tasks(idle: Kernel, caches: Caches, now: Nanos) {
  require every core: CoreId { not idle.is_busy(core) }
  require idle.has_nothing_for(caches, 0, now)
  claim idle.policy is :gather(_) or idle.queued_count() == 0

  if idle.policy is not :gather(_) { kernel.idle_kernel_is_empty(idle, now) }
}
