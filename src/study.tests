import random
import tasks
import ./samples {
  four_stages, gather_time, random_rates, random_service, service_with_bottleneck, vast_service,
  wide_service,
}
import ./simulation { Arrival }

test "a study has the plain simulation's figures, however it's cut into chunks" (seed: Int) {
  var rng = random.new(seed)
  service = random_service(edit rng)
  (rates, requests) = (random_rates(edit rng, service), rng.between(1, 60))
  expect compare(service, rates, requests, seed, chunk_size: rng.between(1, 20))
    == plain_compare(service, rates, requests, seed)
}

// Each run is made in several pieces, and all but the first few reuse an earlier one's queues.
test "a study of a wide service with long backlogs has the plain simulation's figures" (seed: Int) {
  var rng = random.new(seed)
  service = wide_service(edit rng)
  rates = List.filled_by(2, _ => Rate(0.1 * F64(1 << rng.below(10)) * service.ideal_rate()))
  requests = rng.between(1, 900)
  expect compare(service, rates, requests, seed, chunk_size: rng.between(200, 600))
    == plain_compare(service, rates, requests, seed)
}

test "each rate's gather rows follow its other rows, in the order given, and don't change them" {
  (service, times) = (four_stages(each(2, 300)), [30, 0, 30].map(gather_time))
  rates: List<Rate> = [1e7, 4e7]
  by_rate = compare(service, rates, 40, 1, times).chunks(5).map(rows => copy rows)
  expect by_rate.flat_map(rows => copy rows[..2]) == compare(service, rates, 40, 1)
  for at, rows in by_rate {
    expect rows[2..].map(row => (row.policy, row.offered_rate))
      == times.map(time => (Policy.gather(time), F64(rates[at])))
  }
}

// A study that left every run to the plain simulation would have the right figures too.
test "a study makes the runs that fit on the fast simulation" {
  service = four_stages(each(1, 11, 256))
  summaries = batch.summarize(service, lay_out([1e6, 1e9], []), 20, 1, chunk_size: 7)
  expect summaries.size == 4 and summaries.all(summary => summary is not none)
}

// Works out a row from the events that `--trace` prints, and nothing else that the run returns.
fn summary_of_trace(service: Service, policy: Policy, rate: Rate, arrivals: [Arrival]) -> Summary {
  var arrived_at = List<Int>(), delays = List<Int>(), started_at = Map<Int, Int>()
  var end_time = 0, cohorts = 0, tasks = 0, overdue_tasks = 0, busy_time = 0, reload_time = 0
  _ = simulation.run(service, policy, arrivals, (time, event) => match event {
    :arrived(_, _) => {
      arrived_at.push(time)
      delays.push(0)
    }
    :cohort_started(_, cohort) => {
      cohorts += 1
      tasks += cohort.size
      overdue_tasks += cohort.overdue_tasks
    }
    :task_started(core, _, _, missed) => {
      started_at[core] = time
      reload_time += missed * service.cache.miss_time
    }
    :task_finished(core, _, task) => {
      busy_time += time - (started_at.get(core) else panic("the task has started"))
      delays[task] = time - arrived_at[task]
      end_time = time
    }
  })

  delays.sort()
  core_time = i128(end_time) * service.cores
  Summary {
    policy,
    offered_rate: rate,
    served_rate: 1e9 * F64(delays.size) / F64(end_time),
    mean_delay: F64(delays.sum()) / F64(delays.size),
    median_delay: delays[delays.size.ceil_div(2) - 1],
    tail_delay: delays[(99 * delays.size).ceil_div(100) - 1],
    max_delay: delays[delays.size - 1],
    mean_cohort: F64(tasks) / F64(cohorts),
    overdue_share: F64(overdue_tasks) / F64(tasks),
    reload_share: F64(reload_time) / F64(core_time),
    idle_share: F64(core_time - busy_time) / F64(core_time),
  }
}

fn policies_with(time: GatherTime) -> List<Policy> { [:round_robin, :cohort, :gather(time)] }

test "each figure in a row is what its trace comes to, however long the backlog" (seed: Int) {
  var rng = random.new(seed)
  requests = rng.between(1, 2000)
  service = service_with_bottleneck(edit rng, longest_wait: 20 * requests)
  rate = Rate(0.5 * F64(1 << rng.below(6)) * service.ideal_rate())
  arrivals = traffic.generate(service, rate, requests, seed)
  time = gather_time(rng.below(1 << rng.below(12)))
  expect report.format_table(compare(service, [rate], requests, seed, [time]))
    == report.format_table(
      policies_with(time).map(policy => summary_of_trace(service, policy, rate, arrivals))
    )
}

test "a run that's beyond the fast simulation, from the start or partway, still gets its figures" {
  rates: List<Rate> = [1e7, 1e-4, 2e7]
  service = four_stages(each(2, 300))
  expect compare(service, rates, 100, 1, chunk_size: 7) == plain_compare(service, rates, 100, 1)
}

test "one run that's too long for the clock fails the study" {
  expect compare(four_stages(2), [1e7, 1e-20], 10, 1) fails TooLong {}
}

// A study of a few requests needs a few megabytes.
const small_study = tasks.Limits { memory: 32 << 20 }

// The requests all arrive at time 0. Each gets a core of its own, and loads its one stage.
test "the most cores that a service may have can serve a few requests" {
  service = Service { ..four_stages(1 << 30), paths: four_stages(1).paths[..3] }
  rows = tasks.isolated(limits: small_study, () => compare(service, [1e12], 3, 1))
  expect rows.map(row => (row.max_delay, row.served_rate)) == [(50, 6e7), (50, 6e7)]
}

test "a few requests get their table and traces in little memory, whatever a service's numbers" (
  seed: Int,
) {
  var rng = random.new(seed)
  (service, requests) = (vast_service(edit rng), rng.between(1, 8))
  rate = Rate(0.5 * F64(1 << rng.below(6)) * service.ideal_rate())
  arrivals = traffic.generate(service, rate, requests, seed)
  time = gather_time(rng.below(1 << rng.below(50)))
  (rows, traced) = tasks.isolated(
    limits: small_study,
    () => (
      compare(service, [rate], requests, seed, [time]),
      policies_with(time).map(policy => summary_of_trace(service, policy, rate, arrivals)),
    ),
  )

  expect report.format_table(rows) == report.format_table(traced)
}
