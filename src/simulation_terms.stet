// The terms in which the plain simulation's claims are written. None of this is compiled.
part of simulation

// While there are spare cores, the last one that was added is idle, and stands for them all.
spec fn Machine.knows_idle_cores(self) -> Bool {
  @caches.core_count() == @kernel.core_count()
    and (@kernel.core_count() == @service.cores or @kernel.is_idle(@kernel.core_count() - 1))
    and every core in 0..@kernel.core_count() {
      if @kernel.is_idle(core) { @is_listed_free(core) }
    }
}

spec fn Machine.is_listed_free(self, core: CoreId) -> Bool {
  if @kernel.policy is :gather(_) { @index.is_on_offer(core) } else { @free_cores.has(core) }
}

// A busy core's task will finish.
spec fn Machine.knows_busy_cores(self) -> Bool {
  every core: CoreId {
    if @kernel.is_busy(core) {
      any finish in @finishes.items() { finish.core == core }
    }
  }
}

// Whether a request has visited exactly the stages that its path declares, in order, and left.
spec fn Machine.has_ended(self, task: Int) -> Bool {
  not @kernel.is_queued(task)
    and @is_on_its_path(task)
    and @kernel.visited(task) == @kernel.route(task)
}

spec fn Machine.is_on_its_path(self, task: Int) -> Bool {
  arrival = @arrivals.get(task) else return false
  path = @service.paths.get(arrival.path) else return false
  @kernel.route(task) == path.route
}

// Each request so far is in the kernel, or else has ended and has had its delay counted.
spec fn Machine.accounts_for_requests(self) -> Bool {
  @kernel.service == @service
    and @admitted <= @arrivals.size
    and @outcome.delays.count + @kernel.queued_count() == @admitted
    and every task in 0..@admitted {
      task <= u32.max_value()
        and @is_on_its_path(task)
        and (@kernel.is_queued(task) or @has_ended(task))
    }
}

spec fn Machine.is_consistent(self) -> Bool {
  @knows_idle_cores() and @knows_busy_cores() and @accounts_for_requests()
}

// Whether no core will be wasted from now until the next event, not even a spare one.
spec fn Machine.has_offered_work(self) -> Bool {
  every core: CoreId {
    if @kernel.is_idle(core) { @kernel.has_nothing_until(@caches, core, @now, @retry_time) }
  }
}
