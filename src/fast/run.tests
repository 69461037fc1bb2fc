// These compare the fast simulation with the plain one, since no proof says that they agree.
import random
import ../samples {
  four_stages, gather, random_arrivals, random_service, service_with_bottleneck, wide_service,
  with_urgent_marks_and_longer_limits,
}
import ../service { Count }
import ../service_file
import ../simulation { TooLong }
import ../traffic
import ./cohorts { long_length }
import ./machine { OutOfRange }
import ./plan { horizon, ticks_per_nano, most_cores }

const examples = embed "../../examples/"

// Makes a whole run of any arrivals, which a study can't be given. Returns none if the run is
// beyond the fast simulation.
fn fast_outcome(
  service: Service,
  policy: Policy,
  arrivals: [Arrival],
  chunk_size: Count = 1000,
) -> Outcome? {
  require every i in 1..arrivals.size { arrivals[i - 1].time <= arrivals[i].time }
  require every arrival in arrivals { arrival.path < service.paths.size }
  tested claim result is none or result == plain_outcome(service, policy, arrivals)

  var run = try Run.of(service, policy, arrivals.size)
  for chunk in arrivals.chunks(chunk_size) {
    run.admit(chunk) catch OutOfRange {} { return none }
  }

  run.finish(service).0
}

fn plain_outcome(service: Service, policy: Policy, arrivals: [Arrival]) -> Outcome? {
  simulation.run(service, policy, arrivals, (_, _) => {}) catch TooLong {} { none }
}

fn check_same_outcome(service: Service, arrivals: [Arrival]) {
  for policy in fast_policies {
    expect fast_outcome(service, policy, arrivals)
      == simulation.run(service, policy, arrivals, (_, _) => {})
  }
}

fn is_refused(service: Service, arrivals: [Arrival]) -> Bool {
  fast_policies.all(policy => fast_outcome(service, policy, arrivals) is none)
}

test "the examples have the plain outcomes, from light load to overload" {
  for (_, bytes) in examples {
    service = service_file.parse(bytes.utf8_lossy())
    load = each(0.2, 0.6, 3.0)
    check_same_outcome(service, traffic.generate(service, load * service.ideal_rate(), 1500, 1))
  }
}

test "small random services have the plain outcomes" (seed: Int) {
  var rng = random.new(seed)
  for _ in 0..5 {
    service = random_service(edit rng)
    check_same_outcome(service, random_arrivals(edit rng, service))
  }
}

test "services whose cores often wait for an exclusive stage have the plain outcomes" (seed: Int) {
  var rng = random.new(seed)
  service = service_with_bottleneck(edit rng, longest_wait: 100)
  check_same_outcome(service, random_arrivals(edit rng, service))
}

test "wide services with backlogs of several blocks have the plain outcomes" (seed: Int) {
  var rng = random.new(seed)
  service = wide_service(edit rng)
  load = 0.1 * F64(1 << rng.below(10))
  check_same_outcome(
    service,
    traffic.generate(service, load * service.ideal_rate(), rng.between(1, 900), seed),
  )
}

test "small services with urgent stages have the plain outcomes" (seed: Int) {
  var rng = random.new(seed)
  for unmarked in [random_service(edit rng), service_with_bottleneck(edit rng, longest_wait: 100)] {
    service = with_urgent_marks_and_longer_limits(edit rng, unmarked)
    check_same_outcome(service, random_arrivals(edit rng, service))
  }
}

test "wide services with urgent stages have the plain outcomes" (seed: Int) {
  var rng = random.new(seed)
  unmarked = wide_service(edit rng)
  service = with_urgent_marks_and_longer_limits(edit rng, unmarked)
  load = 0.1 * F64(1 << rng.below(8))
  check_same_outcome(
    service,
    traffic.generate(service, load * service.ideal_rate(), rng.between(1, 500), seed),
  )
}

test "a sweep tells a full cohort from one that's a task short, on both sides of a byte's range" {
  full = each(long_length, long_length + 1, long_length + 2)
  paths = List.filled(full - 1, 1) + List.filled(full, 2)
  check_same_outcome(four_stages(1, max_cohort: full), paths.map(path => Arrival { time: 0, path }))
}

// A core is free from 100, but the task that came at 2 is overdue and locked out until 1,000. The
// one that came at 1 is overdue from 202, which may be just when the next request arrives.
test "a core that waits for a locked stage takes an older task that has since become overdue" {
  service = service_file.parse("""
    machine cores=2 cache=1 line=1 miss=0ns
    cohort max=1 wait=200ns
    stage locked code=0 work=1000ns wait=10ns exclusive
    stage open code=0 work=100ns
    path only_locked locked
    path only_open open
    """)

  arrivals = [(0, 0), (0, 1), (1, 1), (2, 0), (each(201, 202, 203, 300), 1)]
  check_same_outcome(service, arrivals.map(((time, path)) => Arrival { time, path }))
}

// With 32 cores and three exclusive stages, tasks that were packed still have to start oldest
// first.
test "a backlog that's long and old enough to be packed has the plain outcome" {
  service = service_file.parse("""
    machine cores=32 cache=1 line=1 miss=0ns
    cohort max=8 wait=40ns
    stage a code=0 work=3ns exclusive
    stage b code=0 work=3ns exclusive wait=900ns
    stage c code=1 work=6ns exclusive
    stage slow code=1 work=90ns
    path p slow a b
    path q b slow c
    path r slow slow a
    """)

  check_same_outcome(service, traffic.generate(service, 4.0 * service.ideal_rate(), 4000, 1))
}

test "a run that gathers is left to the plain simulation" {
  expect fast_outcome(four_stages(2), gather(5), [Arrival { time: 0, path: 0 }]) is none
}

test "a run with no requests is empty" { check_same_outcome(four_stages(2), []) }

test "the fast simulation takes requests up to its horizon, and as many at once as it can stamp" {
  check_same_outcome(four_stages(2), List.filled(3, Arrival { time: horizon, path: 4 }))
  expect is_refused(four_stages(2), [Arrival { time: horizon + 1, path: 4 }])

  burst = List.filled_by(ticks_per_nano - most_cores, i => Arrival { time: 7, path: i % 4 })
  check_same_outcome(four_stages(2), burst)
  expect is_refused(four_stages(2), burst + [Arrival { time: 7, path: 0 }])
}

fn one_stage(machine: Str, stage: Str, steps: Int = 1) -> Service {
  service_file.parse(
    "machine line=1 {machine}\ncohort max=2 wait=9223372036854775807ns\nstage a {stage}\npath p{" a".repeat(steps)}"
  )
}

test "the fast simulation takes a service that just fits its tables, and refuses one that doesn't" {
  arrivals = List.filled(2, Arrival { time: horizon, path: 0 })
  (machine, stage) = ("cores=1 cache=4 miss=1ns", "code=0 work=1ns")
  check_same_outcome(one_stage("cores=1 cache=65535 miss=1ns", "code=70000 work=1ns"), arrivals)
  check_same_outcome(one_stage(machine, "code=0 work={horizon / 2}ns"), arrivals)
  check_same_outcome(one_stage(machine, stage, steps: 4095), arrivals)

  for service in [
    one_stage("cores=257 cache=4 miss=1ns", stage),
    one_stage("cores=1 cache=65536 miss=1ns", stage),
    one_stage("cores=1 cache=4 miss={Int.max_value()}ns", stage),
    one_stage("cores=1 cache=4 miss={Int.max_value()}ns", "code={Int.max_value()} work=1ns"),
    one_stage(machine, "code=0 work={horizon / 2 + 1}ns"),
    one_stage(machine, stage, steps: 4096),
  ] {
    expect is_refused(service, arrivals)
  }
}

// The last request is still running at the first pause, so the second is nearly three horizons in.
test "the longest run's last pause is within the clock" {
  service = one_stage("cores=1 cache=4 miss=1ns", "code=0 work={horizon / 257}ns")
  check_same_outcome(service, List.filled(257, Arrival { time: horizon, path: 0 }))
}

// The wait is hours long, so a simulation that stepped through it would never end.
test "a long wait for a locked stage costs nothing, whatever the limits" {
  service = service_file.parse("""
    machine cores=2 cache=1 line=1 miss=0ns
    cohort max=1 wait={each(horizon / 16, 2 * horizon, Int.max_value())}ns
    stage locked code=0 work={horizon / 8}ns wait=0ns exclusive
    stage open code=0 work=100ns
    path only_locked locked
    path only_open open
    """)

  start = horizon - 2
  arrivals = [(start, 0), (start, 1), (start + 1, 1), (start + 2, 0)]
  check_same_outcome(service, arrivals.map(((time, path)) => Arrival { time, path }))
}
