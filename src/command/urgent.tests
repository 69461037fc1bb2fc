// Urgent stages go ahead of ordinary work, but not of overdue tasks.
import server/scenarios { run_command }
import ../main { check_output, refusal, store, with_tool }

const urgent_reply = """
  machine cores=1 cache=128 line=64 miss=10ns
  cohort max=2 wait=1s
  stage parse code=128 work=1us
  stage reply code=128 work=1us urgent
  stage log code=128 work=1us
  path p parse reply log
  """

test "an urgent stage goes next, but waits for the cohort that has started" with scenarios {
  check_output(
    urgent_reply,
    "--rate 10000000 --requests 4 --trace cohort",
    "urgent_after_cohort.trace",
  )
}

test "round robin ignores the urgent mark" with scenarios {
  check_output(
    urgent_reply,
    "--rate 10000000 --requests 3 --trace round-robin",
    "urgent_round_robin.trace",
  )
}

test "a stage that's only named urgent is ordinary" with scenarios {
  service = """
    machine cores=1 cache=128 line=64 miss=10ns
    cohort max=2 wait=1s
    stage parse code=128 work=1us
    stage urgent code=128 work=1us
    stage log code=128 work=1us
    path p parse urgent log
    """

  check_output(service, "--rate 10000000 --requests 3 --trace cohort", "named_urgent.trace")
}

test "of several urgent stages, the one with the oldest task goes first" with scenarios {
  service = """
    machine cores=1 cache=128 line=64 miss=10ns
    cohort max=1 wait=1s
    stage parse code=128 work=1us
    stage sign code=128 work=1us urgent
    stage reply urgent code=128 work=1us
    path a reply
    path b parse
    path c sign reply
    """

  check_output(service, "--rate 10000000 --requests 7 --trace cohort", "urgent_oldest_first.trace")
}

test "an urgent stage that's exclusive and in use is passed over" with scenarios {
  service = """
    machine cores=2 cache=128 line=64 miss=10ns
    cohort max=2 wait=1s
    stage parse code=128 work=1us
    stage commit code=128 work=3us urgent exclusive
    path put parse commit
    """

  check_output(service, "--rate 5000000 --requests 7 --trace cohort", "urgent_in_use.trace")
}

test "an urgent stage's gather time has no effect" with scenarios {
  service = """
    machine cores=2 cache=128 line=64 miss=10ns
    cohort max=2 wait=1s
    stage parse code=128 work=1us
    stage reply code=128 work=2us gather=50us urgent
    path p parse reply
    """

  check_output(
    service,
    "--rate 1000000 --requests 5 --gather 5us --trace gather",
    "urgent_gather_time.trace",
  )
}

test "the store's table with an urgent commit" with scenarios {
  check_output(
    store.replace("wait=150us", "wait=150us urgent"),
    "--rate 250000 --requests 2000 --gather 5us",
    "store_urgent_commit.table",
  )
}

test "overdue tasks go ahead of urgent ones, even if free cores must wait for an exclusive stage"
    with scenarios {
  service = """
    machine cores=2 cache=32K line=64 miss=0ns
    cohort max=1 wait=15us
    stage parse code=0 work=10us
    stage sign code=0 work=10us urgent
    stage commit code=0 work=100us exclusive urgent wait=5us
    stage format code=0 work=10us wait=1s
    path put parse sign commit format
    """

  check_output(service, "--rate 1e12 --requests 3 --trace cohort", "overdue_before_urgent.trace")
}

test "marking a stage urgent twice is a mistake on that line" with scenarios {
  with_tool(() => {
    expect run_command("-", input: urgent_reply.replace("urgent", "urgent urgent"))
      == refusal(1, "line 4: unexpected word urgent")
  })
}
