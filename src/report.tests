test "a run is summed up, and printed in columns" {
  outcome = Outcome {
    delays: List.filled_by(200, i => 1000 * (200 - i)),
    end_time: 1_000_000,
    cohorts: 160,
    tasks: 400,
    overdue_tasks: 10,
    work_time: 1_000_000,
    reload_time: 300_000,
  }

  expect format_table([summarize(:cohort, 250_000.0, 2, outcome)]).lines() == [
    "scheduler  offered/s  served/s     mean      p50      p99      max  cohort  overdue  reload   idle",
    "cohort       250,000   200,000  100.5us  100.0us  198.0us  200.0us     2.5     2.5%   15.0%  35.0%",
  ]
}

test "a percentile is the least delay that covers its share" (first: Nanos, rest: List<Nanos>) {
  var delays = rest + [first]
  for percent in [50, 99, 100] {
    found = percentile(edit delays, percent)
    expect 100 * delays.count(delay => delay <= found) >= percent * delays.size
    expect 100 * delays.count(delay => delay < found) < percent * delays.size
  }
}

test "times and rates keep their digits at any size" {
  expect [999.0, 999.6, 999_900.0, 999_990.0, 2.5e9].map(format_time)
    == ["999ns", "1.0us", "999.9us", "1.0ms", "2.5s"]
  expect [0.25, 1234567.8].map(format_rate) == ["0.250", "1,234,568"]
}
