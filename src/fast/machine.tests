import random
import ../samples { random_arrivals, service_with_bottleneck }
import ./cohorts { Cohorts }

// After the last arrival, the machine pauses at each of these times.
fn outcome_with_pauses(service: Service, arrivals: [Arrival], pauses: [Int]) -> Outcome {
  plan = Plan.of(service, arrivals.size) else panic("the service is small")
  scheduler = Cohorts.new<1>(service, plan)
  var machine = Machine.new<Cohorts<1>, 1, 1>(service, plan, scheduler, Queues(arrivals.size))
  machine.admit(arrivals)
  for time in pauses { machine.run_until(to_ticks(time)) }

  machine.finish(service).0
}

test "a run's outcome doesn't depend on when it pauses" (seed: Int) {
  var rng = random.new(seed)
  service = service_with_bottleneck(edit rng, longest_wait: 300)
  arrivals = random_arrivals(edit rng, service)
  (last_arrival, gap) = (arrivals[arrivals.size - 1].time, rng.between(1, 9))
  pauses = List.filled_by(500, at => last_arrival + at * gap)
  expect outcome_with_pauses(service, arrivals, pauses)
    == outcome_with_pauses(service, arrivals, [])
}
