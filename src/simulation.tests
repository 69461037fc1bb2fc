import random
import ./audit { check_rules }
import ./holder_table { table_cores }
import ./samples {
  each_policy, four_stages, gather, random_arrivals, random_service, service_with_bottleneck,
  with_urgent_marks_and_longer_limits,
}
import ./service { RequestPath, Stage }

// Each pair is a request's time and its path.
fn arrivals_from(pairs: [(Nanos, PathId)]) -> List<Arrival> {
  pairs.map(((time, path)) => Arrival { time, path })
}

fn record_run(
  service: Service,
  policy: Policy,
  arrivals: [Arrival],
) -> (Outcome, List<(Int, Event)>) {
  var events = List<(Int, Event)>()
  outcome = run(service, policy, arrivals, (time, event) => events.push((time, event)))
  (outcome, events)
}

// Returns each request's delay, in the order of their arrivals.
fn delays_in(events: [(Int, Event)], arrivals: [Arrival]) -> List<Nanos> {
  var delays = List<Nanos>.filled(arrivals.size, 0)
  for (time, event) in events {
    if event is :task_finished(_, _, task) { delays[task] = time - arrivals[task].time }
  }

  delays
}

fn outcome_of(
  service: Service,
  pairs: [(Nanos, PathId)],
  policy: Policy = :round_robin,
) -> Outcome {
  record_run(service, policy, arrivals_from(pairs)).0
}

fn delays_of(
  service: Service,
  pairs: [(Nanos, PathId)],
  policy: Policy = :round_robin,
) -> List<Nanos> {
  arrivals = arrivals_from(pairs)
  delays_in(record_run(service, policy, arrivals).1, arrivals)
}

test "a task pays for loading its code only when the core ran something else last" {
  arrivals: List<(Nanos, PathId)> = [(0, 0), (0, 0), (5, 2), (500, 2)]
  expect delays_of(four_stages(1), arrivals) == [50, 60, 105, 10]
  expect outcome_of(four_stages(1), arrivals) == Outcome {
    delays: Delays.of([50, 60, 105, 10]),
    end_time: 510,
    cohorts: 4,
    tasks: 4,
    work_time: 40,
    reload_time: 80,
  }
}

test "each core has its own cache, and only one runs an exclusive stage" {
  expect delays_of(four_stages(2), [(0, 0), (0, 0)]) == [50, 50]
  expect delays_of(four_stages(2), [(0, 3), (0, 3)]) == [50, 60]
}

test "cohorts load each stage once, where round robin loads one for every task" {
  arrivals: List<(Nanos, PathId)> = [(0, 0), (0, 2), (0, 0), (0, 2)]
  expect delays_of(four_stages(1), arrivals, :round_robin) == [50, 100, 150, 200]
  expect delays_of(four_stages(1), arrivals, :cohort) == [50, 110, 60, 120]
}

test "a busy stage can't starve another for long after its waiting limit" {
  // Stage 0 is never empty, so only the limit of 100ns gets the core to stage 1.
  var arrivals: List<(Nanos, PathId)> = [(0, 0), (1, 1)]
  for time in 2..2000 by 10 { arrivals.push((time, 0)) }
  outcome = outcome_of(four_stages(1, max_cohort: 2), arrivals, :cohort)
  expect delays_of(four_stages(1, max_cohort: 2), arrivals, :cohort)[1] == 159
  expect outcome.overdue_tasks == 1
}

test "a run with no requests is empty" {
  expect outcome_of(four_stages(2), []) == Outcome { delays: Delays() }
}

test "a run that would overflow the clock is refused" {
  expect outcome_of(four_stages(1), [(Int.max_value() - 50, 0)]).end_time == Int.max_value()
  expect outcome_of(four_stages(1), [(Int.max_value() - 49, 0)]) fails TooLong {}
}

// Each stage takes 10ns on a warm core, and 50ns on a cold one.
test "gathering waits for a warm core, a full cohort, the gather time or the waiting limit" {
  expect delays_of(four_stages(2), [(0, 0), (60, 0)], gather(20)) == [70, 20]
  expect delays_of(four_stages(2, max_cohort: 2), [(0, 0), (5, 0)], gather(20)) == [55, 60]
  expect delays_of(four_stages(2), [(0, 1)], gather(500)) == [151]
}

test "an urgent stage doesn't gather, and goes ahead of one that a core is warm for" {
  var service = four_stages(1)
  service.stages[2].is_urgent = true
  service.stages[2].wait_limit = Int.max_value()
  service.stages[2].gather_time = each(none, Int.max_value())
  expect delays_of(service, [(7, 2)], gather(each(20, Int.max_value()))) == [50]
  expect delays_of(service, [(0, 0), (30, 0), (40, 2)], gather(20)) == [70, 140, 80]
}

test "gathering is refused only if a task would wait or run past the clock's end" {
  last = Int.max_value()
  var service = four_stages(2, max_cohort: 2)
  service.stages[0].wait_limit = last
  expect outcome_of(service, [(0, 0)], gather(last - 50)).end_time == last
  expect outcome_of(service, [(each(0, 1, 50), 0)], gather(each(last - 49, last))) fails TooLong {}

  // The first two fill a cohort, the next finds a warm core, and the last becomes overdue.
  expect delays_of(service, [(7, 0), (7, 0), (900, 0), (900, 1)], gather(last)) == [50, 60, 10, 151]
}

// Starts a burst of requests at an exclusive stage, on a machine with a billion cores.
fn check_one_spare_core<F: FreeCores>(take free_cores: F, policy: Policy) {
  (service, arrivals) = (four_stages(1 << 30), List.filled(100, Arrival { time: 0, path: 3 }))
  var machine = Machine.new<F>(free_cores, service, policy, arrivals)
  machine.admit_requests((_, _) => {})
  machine.start_cohorts((_, _) => {})
  expect machine.kernel.core_count() == 2 and machine.caches.core_count() == 2
}

test "a run keeps only the cores that it has used, and one more" {
  check_one_spare_core(CoreStack(), each(Policy.round_robin, :cohort))
  check_one_spare_core(GatheringCores(stage_count: 4, gather_time: 0), gather(0))
}

fn audit_run(service: Service, policy: Policy, arrivals: [Arrival]) {
  (outcome, events) = record_run(service, policy, arrivals)
  check_rules(service, policy, arrivals, events)
  expect outcome.delays == Delays.of(delays_in(events, arrivals))
}

test "random services keep the rules, from light load to overload" (seed: Int) {
  var rng = random.new(seed)
  service = random_service(edit rng)
  arrivals = random_arrivals(edit rng, service)
  for policy in each_policy(edit rng) { audit_run(service, policy, arrivals) }
}

test "services keep the rules when cores often wait for an exclusive stage" (seed: Int) {
  var rng = random.new(seed)
  service = service_with_bottleneck(edit rng, longest_wait: 100)
  arrivals = random_arrivals(edit rng, service)
  for policy in [:cohort, gather(rng.below(100))] { audit_run(service, policy, arrivals) }
}

test "services with urgent stages keep the rules" (seed: Int) {
  var rng = random.new(seed)
  for unmarked in [random_service(edit rng), service_with_bottleneck(edit rng, longest_wait: 100)] {
    service = with_urgent_marks_and_longer_limits(edit rng, unmarked)
    arrivals = random_arrivals(edit rng, service)
    for policy in each_policy(edit rng) { audit_run(service, policy, arrivals) }
  }
}

test "services with about as many cores as requests keep the rules" (seed: Int) {
  var rng = random.new(seed)
  service = random_service(edit rng)
  arrivals = random_arrivals(edit rng, service)
  cores = rng.between(1, 9)
  few = arrivals.first_items(rng.between(1, 6))
  for policy in each_policy(edit rng) { audit_run(Service { ..service, cores }, policy, few) }
}

test "gathering keeps the rules with more cores than tasks" (seed: Int) {
  var rng = random.new(seed)
  service = Service { ..random_service(edit rng), cores: 1 << 30 }
  audit_run(service, gather(rng.below(50)), random_arrivals(edit rng, service).first_items(20))
}

// A burst at a stage with no code first puts nearly all of the table's cores to use.
test "gathering keeps the rules on cores both in the table and beyond it" (seed: Int) {
  var rng = random.new(seed)
  var service = Service { ..random_service(edit rng), cores: table_cores + 4, max_cohort: 1 }
  later = random_arrivals(edit rng, service).first_items(20)
  burst = List.filled(table_cores - 2, Arrival { time: 0, path: service.paths.size })
  service.stages.push(Stage {
    name: "burst",
    code_lines: 0,
    work: 1,
    wait_limit: 0,
    is_exclusive: false,
  })

  service.paths.push(RequestPath { name: "burst", weight: 1, route: [service.stages.size - 1] })
  audit_run(
    service,
    gather(rng.below(5)),
    burst + later.map(arrival => Arrival { ..arrival, time: arrival.time + 1 }),
  )
}
