import ../samples { four_stages }

type CoreCount = Int where 1 <= it <= most_cores

test "a full cohort is a core's share of any backlog" (cores: CoreCount, backlog: Count) {
  service = four_stages(cores, max_cohort: 1 << 30)
  var scheduler = Cohorts.new<1>(service, Plan.of(service, 1) else panic("the service is small"))
  for size in [backlog, backlog.round_up(cores), backlog.round_up(cores) - cores + 1, 1 << 30] {
    scheduler.backlog = size
    expect scheduler.full_size() == min(size.ceil_div(cores), 1 << 30)
  }
}
