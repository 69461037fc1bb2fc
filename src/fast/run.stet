// One run of the fast simulation, on the smallest machine that the service fits.
import ../kernel { Policy }
import ../service { Service }
import ../simulation { Arrival, Outcome }
import ./caches
import ./cohorts { Cohorts }
import ./machine { Machine }
import ./plan { Plan }
import ./queues { Queues }
import ./round_robin { RoundRobin }
import ./scheduler { Scheduler }
import ./timeline

// The schedulers that the fast simulation has.
pub const fast_policies: [Policy; 2] = [:round_robin, :cohort]

type MachineSize = small | medium | large

// The sizes are part of the types, so that a machine's loops are unrolled and need no guards.
type AnyMachine =
  | small_round_robin(Box<Machine<RoundRobin, 1, 1>>)
  | medium_round_robin(Box<Machine<RoundRobin, 4, 2>>)
  | large_round_robin(Box<Machine<RoundRobin, 32, 8>>)
  | small_cohort(Box<Machine<Cohorts<1>, 1, 1>>)
  | medium_cohort(Box<Machine<Cohorts<1>, 4, 2>>)
  | large_cohort(Box<Machine<Cohorts<4>, 32, 8>>)

// However a run is driven, its machine keeps the rules, for the service and policy it was made for.
pub type Run {
  machine: AnyMachine,
  pub readonly service: ProofOnly<Service>,
  pub readonly policy: ProofOnly<Policy>,
}
  claim match @machine {
    :small_round_robin(machine) => machine.value.simulates(@service, @policy)
    :medium_round_robin(machine) => machine.value.simulates(@service, @policy)
    :large_round_robin(machine) => machine.value.simulates(@service, @policy)
    :small_cohort(machine) => machine.value.simulates(@service, @policy)
    :medium_cohort(machine) => machine.value.simulates(@service, @policy)
    :large_cohort(machine) => machine.value.simulates(@service, @policy)
  }
  claim every method { @service == old @service and @policy == old @policy }

// How many requests it has been given.
pub spec fn Run.request_count(self) -> Int {
  match @machine {
    :small_round_robin(machine) => machine.value.arrived().size
    :medium_round_robin(machine) => machine.value.arrived().size
    :large_round_robin(machine) => machine.value.arrived().size
    :small_cohort(machine) => machine.value.arrived().size
    :medium_cohort(machine) => machine.value.arrived().size
    :large_cohort(machine) => machine.value.arrived().size
  }
}

// Returns none if the run is beyond the fast simulation, as any that gathers is. It can use the
// queues of an earlier run of as many requests.
pub fn Run.of(
  service: Service,
  policy: Policy,
  request_count: Size,
  take spare: Queues? = none,
) -> Run? {
  claim if result is some(run) {
    run.service == service and run.policy == policy and run.request_count() == 0
  }

  plan = try Plan.of(service, request_count)
  queues = take spare else Queues(request_count)
  size = if fits(service, 1, 1) {
    MachineSize.small
  } else if fits(service, 4, 2) {
    :medium
  } else {
    :large
  }

  machine: AnyMachine = match (policy, size) {
    (:round_robin, :small) => :small_round_robin(boxed(service, plan, RoundRobin(plan), queues))
    (:round_robin, :medium) => :medium_round_robin(boxed(service, plan, RoundRobin(plan), queues))
    (:round_robin, :large) => :large_round_robin(boxed(service, plan, RoundRobin(plan), queues))
    (:cohort, :small) => :small_cohort(boxed(service, plan, Cohorts.new<1>(service, plan), queues))
    (:cohort, :medium) =>
      :medium_cohort(boxed(service, plan, Cohorts.new<1>(service, plan), queues))
    (:cohort, :large) => :large_cohort(boxed(service, plan, Cohorts.new<4>(service, plan), queues))
    (:gather(_), _) => return none
  }

  Run { machine, service: proof_only(service), policy: proof_only(policy) }
}

fn fits(service: Service, timeline_rows: Int, cache_rows: Int) -> Bool {
  service.cores <= timeline.capacity(timeline_rows)
    and service.stages.size <= caches.stage_capacity(cache_rows)
}

fn boxed<S: Scheduler, c, s>(
  service: Service,
  take plan: Plan,
  take scheduler: S,
  take queues: Queues,
) -> Box<Machine<S, c, s>> {
  proved require plan.is_valid(), plan.describes(service), service.cores <= timeline.capacity(c)
  proved require scheduler.is_new(), scheduler.plan() == plan
  claim result.value.simulates(service, scheduler.policy()) and result.value.arrived() == []

  Box.of(Machine.new<S, c, s>(service, plan, scheduler, queues))
}

// Takes the run's next requests, in order. If it fails, the run is of no more use.
pub fn Run.admit(edit self, arrivals: [Arrival]) {
  claim if succeeds {
    @request_count() == (old self).request_count() + arrivals.size
  }

  match edit @machine {
    :small_round_robin(machine) => machine.value.admit(arrivals)
    :medium_round_robin(machine) => machine.value.admit(arrivals)
    :large_round_robin(machine) => machine.value.admit(arrivals)
    :small_cohort(machine) => machine.value.admit(arrivals)
    :medium_cohort(machine) => machine.value.admit(arrivals)
    :large_cohort(machine) => machine.value.admit(arrivals)
  }
}

pub fn Run.finish(take self, service: Service) -> (Outcome, Queues) {
  claim result.0.delays.count == @request_count()

  match take @machine {
    :small_round_robin(machine) => (take machine.value).finish(service)
    :medium_round_robin(machine) => (take machine.value).finish(service)
    :large_round_robin(machine) => (take machine.value).finish(service)
    :small_cohort(machine) => (take machine.value).finish(service)
    :medium_cohort(machine) => (take machine.value).finish(service)
    :large_cohort(machine) => (take machine.value).finish(service)
  }
}
