// Overdue tasks go first, and no core idles unless that rule calls for it.
import server/scenarios
import ../main { check_output, slow_commit }

const tight_commit = """
  machine cores=2 cache=32K line=64 miss=0ns
  cohort max=1 wait=50us
  stage parse code=24K work=10us
  stage commit code=12K work=100us exclusive wait=5us
  path put parse commit
  """

// Request 4 waits at parse from time 0, so it's older than the overdue tasks at commit.
test "a free core starts the oldest task in the nanosecond that it becomes overdue" with scenarios {
  check_output(
    tight_commit,
    "--rate 1e12 --requests 5 --trace cohort",
    "overdue_between_events.trace",
  )
}

test "if several free cores can start a cohort when a task becomes overdue, they all do"
    with scenarios {
  service = tight_commit.replace("cores=2", "cores=3").replace("max=1", "max=2")
  check_output(service, "--rate 1e12 --requests 9 --trace cohort", "overdue_on_several_cores.trace")
}

test "a task that becomes overdue still waits behind an older overdue one" with scenarios {
  service = """
    machine cores=2 cache=32K line=64 miss=0ns
    cohort max=1 wait=20us
    stage commit code=12K work=100us exclusive wait=5us
    stage format code=24K work=10us
    path put commit format
    """

  check_output(service, "--rate 1e12 --requests 3 --trace cohort", "overdue_behind_older.trace")
}

test "a limit that never passes changes nothing, and gets no run refused" with scenarios {
  service = tight_commit.replace("wait=50us", "wait={Int.max_value()}ns")
  check_output(service, "--rate 1e12 --requests 5 --trace cohort", "endless_limit.trace")
}

test "a row has no idle time that the rules don't call for, with 16 cores" with scenarios {
  service = """
    machine cores=16 cache=32K line=64 miss=15ns
    cohort max=64 wait=300us
    stage parse code=24K work=3us
    stage lookup code=20K work=3us
    stage commit code=12K work=100us exclusive wait=150us
    stage format code=24K work=3us
    path get weight=99 parse lookup format
    path put weight=1 parse lookup commit format
    """

  check_output(service, "--rate 2000000 --requests 3000", "slow_commit_16_cores.table")
}

test "a row has no needless idle time if some requests pass by the exclusive stage" with scenarios {
  service = """
    machine cores=4 cache=32K line=64 miss=15ns
    cohort max=8 wait=300us
    stage parse code=24K work=10us
    stage commit code=12K work=100us exclusive wait=20us
    path get weight=9 parse
    path put parse commit
    """

  check_output(service, "--rate 1000000 --requests 200", "slow_commit_on_some_paths.table")
}

test "a row has no needless idle time while a long backlog drains" with scenarios {
  check_output(slow_commit, "--rate 50000 --requests 2000", "long_backlog.table")
}

test "with cores to spare, waiting for an overdue task can still give cohort a far worse p99"
    with scenarios {
  service = """
    machine cores=64 cache=32K line=64 miss=0ns
    cohort max=1 wait=300us
    stage read code=0 work=10us
    stage commit code=0 work=1ms exclusive
    path get weight=999 read
    path put commit
    """

  check_output(service, "--rate 500000 --requests 100000", "spare_cores.table")
}

test "the wait inside a cohort doesn't count towards a task's limit" with scenarios {
  service = """
    machine cores=1 cache=32K line=64 miss=0ns
    cohort max=64 wait=50us
    stage only code=0 work=10us
    path get only
    """

  check_output(service, "--rate 1e12 --requests 64", "wait_inside_cohort.table")
}
