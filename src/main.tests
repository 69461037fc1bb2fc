// These tests run the real main on a simulated machine.
import server/scenarios { CommandResult, run_command, write_file }

const store: Str = embed "../examples/store.service"

const two_stages = """
  machine cores=1 cache=1K line=64 miss=100ns
  cohort max=4 wait=1ms
  stage parse code=1K work=1us
  stage format code=1K work=1us
  path get parse format
  """

fn with_tool(scene: fn()) {
  scenarios.run(main, autostart: false, files: [("service", two_stages)], scene)
}

fn refusal(exit_code: u8, message: Str) -> CommandResult {
  CommandResult { exit_code, stderr: "cohort: {message}\n" }
}

test "a service is read from a file or from standard input" with scenarios {
  with_tool(() => {
    expect run_command("service -n 20").stdout.contains("would be 500,000 requests a second")
    expect run_command("- -n 20", input: two_stages) == run_command("service -n 20")
  })
}

// All four requests arrive at time 0. A task takes 1us, and loading its stage takes 1.6us. Round
// robin's one line happens to keep a burst together, so here only the cohorts' size differs.
test "a burst's report matches one that's worked out by hand" with scenarios {
  with_tool(() => {
    expect run_command("service -n 4 --rate 1e12").stdout.lines()[2..] == [
      "scheduler            offered/s  served/s   mean    p50     p99     max  cohort  overdue  reload  idle",
      "round robin  1,000,000,000,000   357,143  9.7us  9.2us  11.2us  11.2us     1.0     0.0%   28.6%  0.0%",
      "cohort       1,000,000,000,000   357,143  9.7us  9.2us  11.2us  11.2us     4.0     0.0%   28.6%  0.0%",
    ]
  })
}

test "both schedulers get the same requests, so with cohorts of one at one stage they agree"
    with scenarios {
  with_tool(() => {
    one_stage = two_stages.replace("max=4", "max=1").replace("parse format", "parse")
    output = run_command("- -n 200", input: one_stage).stdout
    rows = output.lines()[3..].map(row => row["round robin".size..])
    expect rows.size == 10 and rows.chunks(2).all(pair => pair[0] == pair[1])
    expect run_command("- -n 200 --seed 2", input: one_stage).stdout != output
  })
}

test "a trace shows each event" with scenarios {
  with_tool(() => {
    expect run_command("service -n 2 --rate 1e12 --trace cohort").stdout.lines() == [
      "0 arrive request=0 path=get",
      "0 arrive request=1 path=get",
      "0 cohort core=0 stage=parse size=2 overdue=0",
      "0 start core=0 stage=parse request=0 misses=16",
      "2600 finish core=0 stage=parse request=0",
      "2600 start core=0 stage=parse request=1 misses=0",
      "3600 finish core=0 stage=parse request=1",
      "3600 cohort core=0 stage=format size=2 overdue=0",
      "3600 start core=0 stage=format request=0 misses=16",
      "6200 finish core=0 stage=format request=0",
      "6200 start core=0 stage=format request=1 misses=0",
      "7200 finish core=0 stage=format request=1",
    ]

    expect run_command("service -n 2 --rate 1e12 --trace round-robin").stdout.count("size=1") == 4
    expect run_command("service --trace cohort")
      == refusal(2, "--trace needs exactly one --rate (see --help)")
  })
}

test "a rate or a count that's out of range is refused" with scenarios {
  with_tool(() => {
    for option in ["-r 0", "-r -1", "-r inf", "-r nan", "-n 0", "-n 9999999999"] {
      expect run_command("service {option}").exit_code == 2
    }

    expect run_command("service -r 1e-20")
      == refusal(1, "the run would last more than 292 simulated years")
  })
}

test "a bad service exits with 1, and a missing file with 2" with scenarios {
  with_tool(() => {
    expect run_command("-", input: "\nmachine cores=0") == refusal(1, "line 2: cores can't be 0")
    write_file("binary", [u8(255)])
    expect run_command("binary") == refusal(1, "the file isn't UTF-8")
    expect run_command("x") == refusal(2, "\"x\": no such file or folder")
  })
}

const expected_files = embed "command/expected/"

// A run that succeeds, and prints just what's in one of the files in command/expected/.
fn success(file_name: Str) -> CommandResult {
  (_, bytes) = expected_files.first_where(((name, _)) => name == file_name)
    else panic("the expected file exists")
  CommandResult { exit_code: 0, stdout: bytes.utf8_lossy() }
}

// The service comes from standard input.
fn check_output(service: Str, options: Str, expected_file: Str) {
  with_tool(() => {
    expect run_command("- {options}", input: service) == success(expected_file)
  })
}

const tight_commit = """
  machine cores=2 cache=32K line=64 miss=0ns
  cohort max=1 wait=50us
  stage parse code=24K work=10us
  stage commit code=12K work=100us exclusive wait=5us
  path put parse commit
  """

// Request 4 waits at parse from time 0, so it's older than the overdue tasks at commit.
test "a free core starts the oldest task in the nanosecond that it becomes overdue" with scenarios {
  check_output(
    tight_commit,
    "--rate 1e12 --requests 5 --trace cohort",
    "overdue_between_events.trace",
  )
}

test "if several free cores can start a cohort then, they all do" with scenarios {
  service = tight_commit.replace("cores=2", "cores=3").replace("max=1", "max=2")
  check_output(service, "--rate 1e12 --requests 9 --trace cohort", "overdue_on_several_cores.trace")
}

test "a task that becomes overdue still waits behind an older overdue one" with scenarios {
  service = """
    machine cores=2 cache=32K line=64 miss=0ns
    cohort max=1 wait=20us
    stage commit code=12K work=100us exclusive wait=5us
    stage format code=24K work=10us
    path put commit format
    """

  check_output(service, "--rate 1e12 --requests 3 --trace cohort", "overdue_behind_older.trace")
}

test "a limit that never passes changes nothing, and gets no run refused" with scenarios {
  service = tight_commit.replace("wait=50us", "wait={Int.max_value()}ns")
  check_output(service, "--rate 1e12 --requests 5 --trace cohort", "endless_limit.trace")
}

test "a row has no idle time that the rules don't call for, with 16 cores" with scenarios {
  service = """
    machine cores=16 cache=32K line=64 miss=15ns
    cohort max=64 wait=300us
    stage parse code=24K work=3us
    stage lookup code=20K work=3us
    stage commit code=12K work=100us exclusive wait=150us
    stage format code=24K work=3us
    path get weight=99 parse lookup format
    path put weight=1 parse lookup commit format
    """

  check_output(service, "--rate 2000000 --requests 3000", "slow_commit_16_cores.table")
}

test "nor has it if some requests pass by the exclusive stage" with scenarios {
  service = """
    machine cores=4 cache=32K line=64 miss=15ns
    cohort max=8 wait=300us
    stage parse code=24K work=10us
    stage commit code=12K work=100us exclusive wait=20us
    path get weight=9 parse
    path put parse commit
    """

  check_output(service, "--rate 1000000 --requests 200", "slow_commit_on_some_paths.table")
}

const slow_commit = """
  machine cores=2 cache=32K line=64 miss=15ns
  cohort max=1 wait=50ms
  stage parse code=24K work=3us
  stage commit code=12K work=100us exclusive wait=150us
  stage format code=24K work=10us
  path get parse format
  path put parse commit format
  """

test "nor has it while a long backlog drains" with scenarios {
  check_output(slow_commit, "--rate 50000 --requests 2000", "long_backlog.table")
}

// Most of this backlog drains after the last request has arrived.
test "a row serves requests at the rate that its trace shows" with scenarios {
  with_tool(() => {
    command = "- --rate 50000 --requests 2000"
    table_text = run_command(command, input: slow_commit).stdout
    trace_text = run_command("{command} --trace cohort", input: slow_commit).stdout
    end_time = trace_text.lines().last()?.words().first()?.to_float() else panic("there's an event")
    expect table_text.lines().last()?.words().get(2) == report.format_rate(2000.0 * 1e9 / end_time)
  })
}

test "--trace gather needs exactly one --gather, and the other traces take none" with scenarios {
  with_tool(() => {
    for times in ["", "--gather 1us --gather 1us"] {
      expect run_command("service --rate 1000 --trace gather {times}")
        == refusal(2, "--trace gather needs exactly one --gather (see --help)")
    }

    for scheduler in ["cohort", "round-robin"] {
      expect run_command("service --rate 1000 --trace {scheduler} --gather 1us")
        == refusal(2, "--gather can only be traced with --trace gather (see --help)")
    }

    expect run_command("service --trace gather --gather 1us")
      == refusal(2, "--trace needs exactly one --rate (see --help)")
  })
}

test "a gather time that's malformed or oversized is a bad option" with scenarios {
  with_tool(() => {
    for time in [
      "", "5", "us", "-5us", "+5us", "1.5us", "5m", "5µs", "9223372036854775808ns", "9223372037s",
    ] {
      expect run_command("service --gather={time}")
        == refusal(2, "--gather must be a time such as 800ns or 3us, within 292 years (see --help)")
    }
  })
}

test "a gather row's title keeps the time's spelling" with scenarios {
  with_tool(() => {
    rows = run_command("service -n 9 --rate 1000 --gather 05000ns --gather 5us").stdout.lines()
    expect rows[5..].map(row => row[..14]) == ["gather 05000ns", "gather 5us    "]
    expect rows[5][14..] == rows[6][14..]
  })
}

test "a stage's own gather time adds no row, and the other schedulers ignore it" with scenarios {
  with_tool(() => {
    for options in ["-n 50", "-n 50 --rate 300000 --trace cohort"] {
      expect run_command(
        "- {options}",
        input: two_stages.replace("work=1us", "work=1us gather=9us"),
      ) == run_command("service {options}")
    }
  })
}

test "a run that would gather past the clock's end is refused" with scenarios {
  service = """
    machine cores=2 cache=32K line=64 miss=10ns
    cohort max=8 wait=9223372036854775807ns
    stage parse code=24K work=3us
    stage format code=24K work=2us
    path get parse format
    """

  with_tool(() => {
    expect run_command("- --rate 1000 --requests 2 --gather 9223372036854775807ns", input: service)
      == refusal(1, "the run would last more than 292 simulated years")
  })
}

test "each gather time adds a row at each rate, titled as it was typed" with scenarios {
  check_output(
    store,
    "--rate 100000 --rate 200000 --requests 3000 --gather 5us --gather 0ns --gather 20us",
    "store_gather_times.table",
  )
}

test "a task waits out the gather time, unless a warm core comes free" with scenarios {
  service = """
    machine cores=2 cache=32K line=64 miss=10ns
    cohort max=8 wait=300us
    stage parse code=24K work=3us
    stage format code=24K work=2us
    path get parse format
    """

  check_output(
    service,
    "--rate 100000 --requests 4 --gather 5us --trace gather",
    "gather_until_warm.trace",
  )
}

test "a full cohort is ripe at once, and a stage goes to the core that holds most of it"
    with scenarios {
  service = """
    machine cores=3 cache=32K line=64 miss=10ns
    cohort max=2 wait=300us
    stage parse code=24K work=10us
    stage format code=24K work=2us
    path get parse format
    """

  check_output(
    service,
    "--rate 1e12 --requests 5 --gather 8us --trace gather",
    "gather_full_cohort.trace",
  )
}

test "an overdue task needn't be ripe, and a stage's own gather time replaces the option's"
    with scenarios {
  service = """
    machine cores=3 cache=32K line=64 miss=0ns
    cohort max=2 wait=50us
    stage parse code=24K work=10us
    stage commit code=12K work=30us exclusive wait=5us
    stage format code=24K work=2us gather=1us
    path put parse commit format
    """

  check_output(
    service,
    "--rate 1e12 --requests 3 --gather 1ms --trace gather",
    "gather_overdue.trace",
  )
}

test "a core that's full of a stage is warm, as any is for a stage with no code" with scenarios {
  service = """
    machine cores=1073741824 cache=16K line=64 miss=10ns
    cohort max=4 wait=300us
    stage scan code=24K work=3us
    stage pass code=0 work=1us
    stage format code=8K work=2us
    path get scan pass format scan
    """

  check_output(
    service,
    "--rate 1000 --requests 1 --gather 5us --trace gather",
    "gather_warm_cores.trace",
  )
}

test "gathering leaves a slow exclusive stage its core, and that time counts as idle"
    with scenarios {
  service = """
    machine cores=16 cache=32K line=64 miss=15ns
    cohort max=64 wait=300us
    stage parse code=24K work=3us
    stage lookup code=20K work=3us
    stage commit code=12K work=100us exclusive wait=150us gather=0ns
    stage format code=24K work=3us
    path get weight=99 parse lookup format
    path put weight=1 parse lookup commit format
    """

  check_output(
    service,
    "--rate 800000 --requests 3000 --gather 5us --gather 1s",
    "gather_slow_commit.table",
  )
}

const urgent_reply = """
  machine cores=1 cache=128 line=64 miss=10ns
  cohort max=2 wait=1s
  stage parse code=128 work=1us
  stage reply code=128 work=1us urgent
  stage log code=128 work=1us
  path p parse reply log
  """

test "an urgent stage goes next, but waits for the cohort that has started" with scenarios {
  check_output(
    urgent_reply,
    "--rate 10000000 --requests 4 --trace cohort",
    "urgent_after_cohort.trace",
  )
}

test "round robin ignores the urgent mark" with scenarios {
  check_output(
    urgent_reply,
    "--rate 10000000 --requests 3 --trace round-robin",
    "urgent_round_robin.trace",
  )
}

test "a stage that's only named urgent is ordinary" with scenarios {
  service = """
    machine cores=1 cache=128 line=64 miss=10ns
    cohort max=2 wait=1s
    stage parse code=128 work=1us
    stage urgent code=128 work=1us
    stage log code=128 work=1us
    path p parse urgent log
    """

  check_output(service, "--rate 10000000 --requests 3 --trace cohort", "named_urgent.trace")
}

test "of several urgent stages, the one with the oldest task goes first" with scenarios {
  service = """
    machine cores=1 cache=128 line=64 miss=10ns
    cohort max=1 wait=1s
    stage parse code=128 work=1us
    stage sign code=128 work=1us urgent
    stage reply urgent code=128 work=1us
    path a reply
    path b parse
    path c sign reply
    """

  check_output(service, "--rate 10000000 --requests 7 --trace cohort", "urgent_oldest_first.trace")
}

test "an urgent stage that's exclusive and in use is passed over" with scenarios {
  service = """
    machine cores=2 cache=128 line=64 miss=10ns
    cohort max=2 wait=1s
    stage parse code=128 work=1us
    stage commit code=128 work=3us urgent exclusive
    path put parse commit
    """

  check_output(service, "--rate 5000000 --requests 7 --trace cohort", "urgent_in_use.trace")
}

test "an urgent stage's gather time has no effect" with scenarios {
  service = """
    machine cores=2 cache=128 line=64 miss=10ns
    cohort max=2 wait=1s
    stage parse code=128 work=1us
    stage reply code=128 work=2us gather=50us urgent
    path p parse reply
    """

  check_output(
    service,
    "--rate 1000000 --requests 5 --gather 5us --trace gather",
    "urgent_gather_time.trace",
  )
}

test "the store's table with an urgent commit" with scenarios {
  check_output(
    store.replace("wait=150us", "wait=150us urgent"),
    "--rate 250000 --requests 2000 --gather 5us",
    "store_urgent_commit.table",
  )
}

test "marking a stage urgent twice is a mistake on that line" with scenarios {
  with_tool(() => {
    expect run_command("-", input: urgent_reply.replace("urgent", "urgent urgent"))
      == refusal(1, "line 4: unexpected word urgent")
  })
}

// A request that visits both stages takes 11us.
const parse_and_reply = """
  machine cores=1 cache=32K line=64 miss=0ns
  cohort max=1 wait=1s
  stage parse code=0 work=10us
  stage reply code=0 work=1us
  path get parse reply
  """

test "a path whose name is forgotten is a mistake on its line" with scenarios {
  with_tool(() => {
    expect run_command("- --rate 1 --requests 1", input: parse_and_reply.replace("get ", ""))
      == refusal(
        1,
        "line 5: the path needs a name of its own, as parse is a stage that it never visits",
      )
    expect run_command("- --rate 150000 --trace cohort", input: store.replace("get ", ""))
      == refusal(
        1,
        "line 13: the path needs a name of its own, as read is a stage that it never visits",
      )
  })
}

test "a path may have the name of a stage that it visits, or of one below it" with scenarios {
  service = """
    machine cores=1 cache=128 line=64 miss=10ns
    cohort max=2 wait=1s
    stage parse code=128 work=1us
    stage lookup code=128 work=2us
    stage spare code=128 work=5us
    path lookup parse lookup
    path log parse
    stage log code=64 work=1us
    path parse log parse
    """

  check_output(
    service,
    "--rate 1000000 --requests 7 --trace cohort",
    "paths_named_for_stages.trace",
  )
}

test "a no-break space after a path's name doesn't hide its first stage" with scenarios {
  service = parse_and_reply.replace("get ", "get\u{a0}")

  check_output(service, "--rate 1 --requests 1", "no_break_space.table")
}

test "other white space may be anywhere, and names may be in any script" with scenarios {
  service = """
    \u{a0}machine\u{2003}cores=2\u{a0}cache=128 line=64 miss=10ns\u{a0}
    cohort\u{202f}max=2 wait=1s
    \u{3000}
    stage 解析\u{3000}code=128 work=1us
    stage voilà\u{a0}exclusive code=128\u{2009}work=2us\u{a0}# Not\u{2028}a line.
    path\u{a0}café\u{2003}解析\u{b}voilà
    path b\u{85}voilà\u{2028}weight=2\u{a0}\u{a0}解析\u{d}

    """

  check_output(service, "--rate 1000000 --requests 4 --trace cohort", "unicode_names.trace")
}

test "with cores to spare, waiting for an overdue task can still give cohort a far worse p99"
    with scenarios {
  service = """
    machine cores=64 cache=32K line=64 miss=0ns
    cohort max=1 wait=300us
    stage read code=0 work=10us
    stage commit code=0 work=1ms exclusive
    path get weight=999 read
    path put commit
    """

  check_output(service, "--rate 500000 --requests 100000", "spare_cores.table")
}

test "overdue tasks go ahead of urgent ones, even if free cores must wait for an exclusive stage"
    with scenarios {
  service = """
    machine cores=2 cache=32K line=64 miss=0ns
    cohort max=1 wait=15us
    stage parse code=0 work=10us
    stage sign code=0 work=10us urgent
    stage commit code=0 work=100us exclusive urgent wait=5us
    stage format code=0 work=10us wait=1s
    path put parse sign commit format
    """

  check_output(service, "--rate 1e12 --requests 3 --trace cohort", "overdue_before_urgent.trace")
}
