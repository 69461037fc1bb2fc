// When gathering starts a cohort, and on which core.
import server/scenarios { run_command }
import ../main { check_output, two_stages, with_tool }

test "a task waits out the gather time, unless a warm core comes free" with scenarios {
  service = """
    machine cores=2 cache=32K line=64 miss=10ns
    cohort max=8 wait=300us
    stage parse code=24K work=3us
    stage format code=24K work=2us
    path get parse format
    """

  check_output(
    service,
    "--rate 100000 --requests 4 --gather 5us --trace gather",
    "gather_until_warm.trace",
  )
}

test "a full cohort is ripe at once, and a stage goes to the core that holds most of it"
    with scenarios {
  service = """
    machine cores=3 cache=32K line=64 miss=10ns
    cohort max=2 wait=300us
    stage parse code=24K work=10us
    stage format code=24K work=2us
    path get parse format
    """

  check_output(
    service,
    "--rate 1e12 --requests 5 --gather 8us --trace gather",
    "gather_full_cohort.trace",
  )
}

test "an overdue task needn't be ripe, and a stage's own gather time replaces the option's"
    with scenarios {
  service = """
    machine cores=3 cache=32K line=64 miss=0ns
    cohort max=2 wait=50us
    stage parse code=24K work=10us
    stage commit code=12K work=30us exclusive wait=5us
    stage format code=24K work=2us gather=1us
    path put parse commit format
    """

  check_output(
    service,
    "--rate 1e12 --requests 3 --gather 1ms --trace gather",
    "gather_overdue.trace",
  )
}

test "a stage's own gather time adds no row, and the other schedulers ignore it" with scenarios {
  with_tool(() => {
    for options in ["-n 50", "-n 50 --rate 300000 --trace cohort"] {
      expect run_command(
        "- {options}",
        input: two_stages.replace("work=1us", "work=1us gather=9us"),
      ) == run_command("service {options}")
    }
  })
}

test "a core that's full of a stage is warm, as any is for a stage with no code" with scenarios {
  service = """
    machine cores=1073741824 cache=16K line=64 miss=10ns
    cohort max=4 wait=300us
    stage scan code=24K work=3us
    stage pass code=0 work=1us
    stage format code=8K work=2us
    path get scan pass format scan
    """

  check_output(
    service,
    "--rate 1000 --requests 1 --gather 5us --trace gather",
    "gather_warm_cores.trace",
  )
}

test "gathering leaves a slow exclusive stage its core, and that time counts as idle"
    with scenarios {
  service = """
    machine cores=16 cache=32K line=64 miss=15ns
    cohort max=64 wait=300us
    stage parse code=24K work=3us
    stage lookup code=20K work=3us
    stage commit code=12K work=100us exclusive wait=150us gather=0ns
    stage format code=24K work=3us
    path get weight=99 parse lookup format
    path put weight=1 parse lookup commit format
    """

  check_output(
    service,
    "--rate 800000 --requests 3000 --gather 5us --gather 1s",
    "gather_slow_commit.table",
  )
}

test "gathering works on more than 64 cores" with scenarios {
  service = """
    machine cores=80 cache=32K line=64 miss=15ns
    cohort max=2 wait=300us
    stage s0 code=24K work=3us
    stage s1 code=12K work=2us
    stage s2 code=20K work=4us
    stage s3 code=8K work=1us
    stage s4 code=40K work=2us
    stage s5 code=16K work=3us
    path a weight=3 s0 s1 s2 s3
    path b s0 s4 s5 s3
    """

  check_output(
    service,
    "--rate 5000000 --requests 600 --gather 0ns --gather 2us",
    "gather_80_cores.table",
  )
}

test "gathering is held up while the oldest overdue task's exclusive stage is in use"
    with scenarios {
  service = """
    machine cores=2 cache=32K line=64 miss=0ns
    cohort max=1 wait=15us
    stage parse code=0 work=10us
    stage sign code=64 work=10us urgent
    stage commit code=64 work=100us exclusive urgent wait=5us
    path put parse sign commit
    """

  check_output(
    service,
    "--rate 1e12 --requests 3 --gather 1ms --trace gather",
    "gather_held_up.trace",
  )
}
