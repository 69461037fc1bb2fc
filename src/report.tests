import random
import sorted
import ./delays { Delays }

test "a run is summed up, and printed in columns" {
  outcome = Outcome {
    delays: Delays.of(List.filled_by(200, i => 1000 * (200 - i))),
    end_time: 1_000_000,
    cohorts: 160,
    tasks: 400,
    overdue_tasks: 10,
    work_time: 1_000_000,
    reload_time: 300_000,
  }

  expect format_table([summarize(:cohort, 250_000.0, 2, outcome)]).lines() == [
    "scheduler  offered/s  served/s     mean      p50      p99      max  cohort  overdue  reload   idle",
    "cohort       250,000   200,000  100.5us  100.0us  198.0us  200.0us     2.5     2.5%   15.0%  35.0%",
  ]
}

// Returns the least delay that this percentage of the delays don't exceed. It reorders them.
fn plain_percentile(edit delays: [Nanos], percent: Int) -> Nanos {
  rank = (delays.size * percent).ceil_div(100) - 1
  sorted.select_nth(edit delays, rank, (a, b) => a < b)
  delays[rank]
}

test "a percentile is the least delay that covers its share" (first: Nanos, rest: List<Nanos>) {
  var delays = rest + [first]
  for percent in [50, 99, 100] {
    found = plain_percentile(edit delays, percent)
    expect 100 * delays.count(delay => delay <= found) >= percent * delays.size
    expect 100 * delays.count(delay => delay < found) < percent * delays.size
  }
}

fn check_tally(take delays: List<Nanos>) {
  tally = Delays.of(delays)
  expect tally.total == delays.sum(delay => i128(delay)) and tally.longest == delays.max()
  for percent in [1, 50, 99, 100] {
    expect format_time(F64(tally.percentile(percent)))
      == format_time(F64(plain_percentile(edit delays, percent)))
  }
}

test "a tally's percentiles print as the delays' own do" (first: Nanos, rest: List<Nanos>) {
  check_tally(rest + [first])
}

test "a tally's percentiles print right at and beside a change of digits or unit" (seed: Int) {
  var rng = random.new(seed)
  check_tally(List.filled_by(rng.between(1, 8), _ => {
    half_tenth = 50 * Int(1000).pow(rng.below(4))
    halves = if rng.chance(0.3) { rng.between(19_998, 20_001) } else { rng.between(1, 60) }
    halves * half_tenth + rng.between(-1, 1)
  }))
}

test "times and rates keep their digits at any size" {
  expect [999.0, 999.6, 999_900.0, 999_990.0, 2.5e9].map(format_time)
    == ["999ns", "1.0us", "999.9us", "1.0ms", "2.5s"]
  expect [0.25, 1234567.8].map(format_rate) == ["0.250", "1,234,568"]
}
