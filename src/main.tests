// These tests run the real main on a simulated machine.
import server/scenarios { CommandResult, run_command, write_file }

const two_stages = """
  machine cores=1 cache=1K line=64 miss=100ns
  cohort max=4 wait=1ms
  stage parse code=1K work=1us
  stage format code=1K work=1us
  path get parse format
  """

fn with_tool(scene: fn()) {
  scenarios.run(main, autostart: false, files: [("service", two_stages)], scene)
}

fn refusal(exit_code: u8, message: Str) -> CommandResult {
  CommandResult { exit_code, stderr: "cohort: {message}\n" }
}

test "a service is read from a file or from standard input" with scenarios {
  with_tool(() => {
    expect run_command("service -n 20").stdout.contains("would be 500,000 requests a second")
    expect run_command("- -n 20", input: two_stages) == run_command("service -n 20")
  })
}

// All four requests arrive at time 0. A task takes 1us, and loading its stage takes 1.6us. Round
// robin's one line happens to keep a burst together, so here only the cohorts' size differs.
test "a burst's report matches one that's worked out by hand" with scenarios {
  with_tool(() => {
    expect run_command("service -n 4 --rate 1e12").stdout.lines()[2..] == [
      "scheduler            offered/s  served/s   mean    p50     p99     max  cohort  overdue  reload  idle",
      "round robin  1,000,000,000,000   357,143  9.7us  9.2us  11.2us  11.2us     1.0     0.0%   28.6%  0.0%",
      "cohort       1,000,000,000,000   357,143  9.7us  9.2us  11.2us  11.2us     4.0     0.0%   28.6%  0.0%",
    ]
  })
}

test "both schedulers get the same requests, so with cohorts of one at one stage they agree"
    with scenarios {
  with_tool(() => {
    one_stage = two_stages.replace("max=4", "max=1").replace("parse format", "parse")
    output = run_command("- -n 200", input: one_stage).stdout
    rows = output.lines()[3..].map(row => row["round robin".size..])
    expect rows.size == 10 and rows.chunks(2).all(pair => pair[0] == pair[1])
    expect run_command("- -n 200 --seed 2", input: one_stage).stdout != output
  })
}

test "a trace shows each event" with scenarios {
  with_tool(() => {
    expect run_command("service -n 2 --rate 1e12 --trace cohort").stdout.lines() == [
      "0 arrive request=0 path=get",
      "0 arrive request=1 path=get",
      "0 cohort core=0 stage=parse size=2 overdue=0",
      "0 start core=0 stage=parse request=0 misses=16",
      "2600 finish core=0 stage=parse request=0",
      "2600 start core=0 stage=parse request=1 misses=0",
      "3600 finish core=0 stage=parse request=1",
      "3600 cohort core=0 stage=format size=2 overdue=0",
      "3600 start core=0 stage=format request=0 misses=16",
      "6200 finish core=0 stage=format request=0",
      "6200 start core=0 stage=format request=1 misses=0",
      "7200 finish core=0 stage=format request=1",
    ]

    expect run_command("service -n 2 --rate 1e12 --trace round-robin").stdout.count("size=1") == 4
    expect run_command("service --trace cohort")
      == refusal(2, "--trace needs exactly one --rate (see --help)")
  })
}

test "a rate or a count that's out of range is refused" with scenarios {
  with_tool(() => {
    for option in ["-r 0", "-r -1", "-r inf", "-r nan", "-n 0", "-n 9999999999"] {
      expect run_command("service {option}").exit_code == 2
    }

    expect run_command("service -r 1e-20")
      == refusal(1, "the run would last more than 292 simulated years")
  })
}

test "a bad service exits with 1, and a missing file with 2" with scenarios {
  with_tool(() => {
    expect run_command("-", input: "\nmachine cores=0") == refusal(1, "line 2: cores can't be 0")
    write_file("binary", [u8(255)])
    expect run_command("binary") == refusal(1, "the file isn't UTF-8")
    expect run_command("x") == refusal(2, "\"x\": no such file or folder")
  })
}

// The service comes from standard input.
fn check_output(service: Str, options: Str, expected: Str) {
  with_tool(() => {
    expect run_command("- {options}", input: service)
      == CommandResult { exit_code: 0, stdout: "{expected}\n" }
  })
}

const tight_commit = """
  machine cores=2 cache=32K line=64 miss=0ns
  cohort max=1 wait=50us
  stage parse code=24K work=10us
  stage commit code=12K work=100us exclusive wait=5us
  path put parse commit
  """

// Request 4 waits at parse from time 0, so it's older than the overdue tasks at commit.
test "a free core starts the oldest task in the nanosecond that it becomes overdue" with scenarios {
  check_output(
    tight_commit,
    "--rate 1e12 --requests 5 --trace cohort",
    """
      0 arrive request=0 path=put
      0 arrive request=1 path=put
      0 arrive request=2 path=put
      0 arrive request=3 path=put
      0 arrive request=4 path=put
      0 cohort core=0 stage=parse size=1 overdue=0
      0 start core=0 stage=parse request=0 misses=384
      0 cohort core=1 stage=parse size=1 overdue=0
      0 start core=1 stage=parse request=1 misses=384
      10000 finish core=0 stage=parse request=0
      10000 finish core=1 stage=parse request=1
      10000 cohort core=1 stage=parse size=1 overdue=0
      10000 start core=1 stage=parse request=2 misses=0
      10000 cohort core=0 stage=parse size=1 overdue=0
      10000 start core=0 stage=parse request=3 misses=0
      20000 finish core=0 stage=parse request=3
      20000 finish core=1 stage=parse request=2
      20000 cohort core=1 stage=commit size=1 overdue=1
      20000 start core=1 stage=commit request=0 misses=192
      50001 cohort core=0 stage=parse size=1 overdue=1
      50001 start core=0 stage=parse request=4 misses=0
      60001 finish core=0 stage=parse request=4
      120000 finish core=1 stage=commit request=0
      120000 cohort core=1 stage=commit size=1 overdue=1
      120000 start core=1 stage=commit request=1 misses=0
      220000 finish core=1 stage=commit request=1
      220000 cohort core=1 stage=commit size=1 overdue=1
      220000 start core=1 stage=commit request=3 misses=0
      320000 finish core=1 stage=commit request=3
      320000 cohort core=1 stage=commit size=1 overdue=1
      320000 start core=1 stage=commit request=2 misses=0
      420000 finish core=1 stage=commit request=2
      420000 cohort core=1 stage=commit size=1 overdue=1
      420000 start core=1 stage=commit request=4 misses=0
      520000 finish core=1 stage=commit request=4
      """,
  )
}

test "if several free cores can start a cohort then, they all do" with scenarios {
  service = tight_commit.replace("cores=2", "cores=3").replace("max=1", "max=2")
  check_output(
    service,
    "--rate 1e12 --requests 9 --trace cohort",
    """
      0 arrive request=0 path=put
      0 arrive request=1 path=put
      0 arrive request=2 path=put
      0 arrive request=3 path=put
      0 arrive request=4 path=put
      0 arrive request=5 path=put
      0 arrive request=6 path=put
      0 arrive request=7 path=put
      0 arrive request=8 path=put
      0 cohort core=0 stage=parse size=2 overdue=0
      0 start core=0 stage=parse request=0 misses=384
      0 cohort core=1 stage=parse size=2 overdue=0
      0 start core=1 stage=parse request=2 misses=384
      0 cohort core=2 stage=parse size=2 overdue=0
      0 start core=2 stage=parse request=4 misses=384
      10000 finish core=0 stage=parse request=0
      10000 start core=0 stage=parse request=1 misses=0
      10000 finish core=1 stage=parse request=2
      10000 start core=1 stage=parse request=3 misses=0
      10000 finish core=2 stage=parse request=4
      10000 start core=2 stage=parse request=5 misses=0
      20000 finish core=0 stage=parse request=1
      20000 finish core=1 stage=parse request=3
      20000 finish core=2 stage=parse request=5
      20000 cohort core=2 stage=commit size=2 overdue=2
      20000 start core=2 stage=commit request=0 misses=192
      50001 cohort core=1 stage=parse size=2 overdue=2
      50001 start core=1 stage=parse request=6 misses=0
      50001 cohort core=0 stage=parse size=1 overdue=1
      50001 start core=0 stage=parse request=8 misses=0
      60001 finish core=0 stage=parse request=8
      60001 finish core=1 stage=parse request=6
      60001 start core=1 stage=parse request=7 misses=0
      70001 finish core=1 stage=parse request=7
      120000 finish core=2 stage=commit request=0
      120000 start core=2 stage=commit request=2 misses=0
      220000 finish core=2 stage=commit request=2
      220000 cohort core=2 stage=commit size=2 overdue=2
      220000 start core=2 stage=commit request=4 misses=0
      320000 finish core=2 stage=commit request=4
      320000 start core=2 stage=commit request=1 misses=0
      420000 finish core=2 stage=commit request=1
      420000 cohort core=2 stage=commit size=2 overdue=2
      420000 start core=2 stage=commit request=3 misses=0
      520000 finish core=2 stage=commit request=3
      520000 start core=2 stage=commit request=5 misses=0
      620000 finish core=2 stage=commit request=5
      620000 cohort core=2 stage=commit size=1 overdue=1
      620000 start core=2 stage=commit request=8 misses=0
      720000 finish core=2 stage=commit request=8
      720000 cohort core=2 stage=commit size=1 overdue=1
      720000 start core=2 stage=commit request=6 misses=0
      820000 finish core=2 stage=commit request=6
      820000 cohort core=2 stage=commit size=1 overdue=1
      820000 start core=2 stage=commit request=7 misses=0
      920000 finish core=2 stage=commit request=7
      """,
  )
}

test "a task that becomes overdue still waits behind an older overdue one" with scenarios {
  service = """
    machine cores=2 cache=32K line=64 miss=0ns
    cohort max=1 wait=20us
    stage commit code=12K work=100us exclusive wait=5us
    stage format code=24K work=10us
    path put commit format
    """

  check_output(
    service,
    "--rate 1e12 --requests 3 --trace cohort",
    """
      0 arrive request=0 path=put
      0 arrive request=1 path=put
      0 arrive request=2 path=put
      0 cohort core=0 stage=commit size=1 overdue=0
      0 start core=0 stage=commit request=0 misses=192
      100000 finish core=0 stage=commit request=0
      100000 cohort core=0 stage=commit size=1 overdue=1
      100000 start core=0 stage=commit request=1 misses=0
      200000 finish core=0 stage=commit request=1
      200000 cohort core=0 stage=commit size=1 overdue=1
      200000 start core=0 stage=commit request=2 misses=0
      200000 cohort core=1 stage=format size=1 overdue=1
      200000 start core=1 stage=format request=0 misses=384
      210000 finish core=1 stage=format request=0
      210000 cohort core=1 stage=format size=1 overdue=0
      210000 start core=1 stage=format request=1 misses=0
      220000 finish core=1 stage=format request=1
      300000 finish core=0 stage=commit request=2
      300000 cohort core=0 stage=format size=1 overdue=0
      300000 start core=0 stage=format request=2 misses=384
      310000 finish core=0 stage=format request=2
      """,
  )
}

test "a limit that never passes changes nothing, and gets no run refused" with scenarios {
  service = tight_commit.replace("wait=50us", "wait={Int.max_value()}ns")
  check_output(
    service,
    "--rate 1e12 --requests 5 --trace cohort",
    """
      0 arrive request=0 path=put
      0 arrive request=1 path=put
      0 arrive request=2 path=put
      0 arrive request=3 path=put
      0 arrive request=4 path=put
      0 cohort core=0 stage=parse size=1 overdue=0
      0 start core=0 stage=parse request=0 misses=384
      0 cohort core=1 stage=parse size=1 overdue=0
      0 start core=1 stage=parse request=1 misses=384
      10000 finish core=0 stage=parse request=0
      10000 finish core=1 stage=parse request=1
      10000 cohort core=1 stage=parse size=1 overdue=0
      10000 start core=1 stage=parse request=2 misses=0
      10000 cohort core=0 stage=parse size=1 overdue=0
      10000 start core=0 stage=parse request=3 misses=0
      20000 finish core=0 stage=parse request=3
      20000 finish core=1 stage=parse request=2
      20000 cohort core=1 stage=commit size=1 overdue=1
      20000 start core=1 stage=commit request=0 misses=192
      120000 finish core=1 stage=commit request=0
      120000 cohort core=1 stage=commit size=1 overdue=1
      120000 start core=1 stage=commit request=1 misses=0
      220000 finish core=1 stage=commit request=1
      220000 cohort core=1 stage=commit size=1 overdue=1
      220000 start core=1 stage=commit request=3 misses=0
      320000 finish core=1 stage=commit request=3
      320000 cohort core=1 stage=commit size=1 overdue=1
      320000 start core=1 stage=commit request=2 misses=0
      320000 cohort core=0 stage=parse size=1 overdue=0
      320000 start core=0 stage=parse request=4 misses=0
      330000 finish core=0 stage=parse request=4
      420000 finish core=1 stage=commit request=2
      420000 cohort core=1 stage=commit size=1 overdue=1
      420000 start core=1 stage=commit request=4 misses=0
      520000 finish core=1 stage=commit request=4
      """,
  )
}

test "a row has no idle time that the rules don't call for, with 16 cores" with scenarios {
  service = """
    machine cores=16 cache=32K line=64 miss=15ns
    cohort max=64 wait=300us
    stage parse code=24K work=3us
    stage lookup code=20K work=3us
    stage commit code=12K work=100us exclusive wait=150us
    stage format code=24K work=3us
    path get weight=99 parse lookup format
    path put weight=1 parse lookup commit format
    """

  check_output(
    service,
    "--rate 2000000 --requests 3000",
    """
      With no cache misses, the limit would be 1,000,000 requests a second.

      scheduler    offered/s  served/s     mean      p50    p99    max  cohort  overdue  reload   idle
      round robin  2,000,000   760,615    1.4ms    1.6ms  1.8ms  2.6ms     1.0    71.1%   29.9%  22.9%
      cohort       2,000,000   938,766  720.8us  818.5us  1.4ms  1.9ms    13.2    15.2%    1.2%  40.5%
      """,
  )
}

test "nor has it if some requests pass by the exclusive stage" with scenarios {
  service = """
    machine cores=4 cache=32K line=64 miss=15ns
    cohort max=8 wait=300us
    stage parse code=24K work=10us
    stage commit code=12K work=100us exclusive wait=20us
    path get weight=9 parse
    path put parse commit
    """

  check_output(
    service,
    "--rate 1000000 --requests 200",
    """
      With no cache misses, the limit would be 100,000 requests a second.

      scheduler    offered/s  served/s     mean      p50    p99    max  cohort  overdue  reload   idle
      round robin  1,000,000    80,907  348.8us  253.1us  2.1ms  2.3ms     1.0    39.7%    0.3%  55.2%
      cohort       1,000,000    77,621  488.1us  433.3us  2.2ms  2.4ms     5.3    63.8%    0.3%  57.0%
      """,
  )
}

const slow_commit = """
  machine cores=2 cache=32K line=64 miss=15ns
  cohort max=1 wait=50ms
  stage parse code=24K work=3us
  stage commit code=12K work=100us exclusive wait=150us
  stage format code=24K work=10us
  path get parse format
  path put parse commit format
  """

test "nor has it while a long backlog drains" with scenarios {
  check_output(
    slow_commit,
    "--rate 50000 --requests 2000",
    """
      With no cache misses, the limit would be 20,000 requests a second.

      scheduler    offered/s  served/s    mean     p50     p99     max  cohort  overdue  reload   idle
      round robin     50,000    19,148  17.2ms   2.7ms  64.2ms  65.6ms     1.0    20.6%    3.5%  34.1%
      cohort          50,000    17,481  62.7ms  53.9ms  88.3ms  88.8ms     1.0    33.1%    0.1%  42.9%
      """,
  )
}

// Most of this backlog drains after the last request has arrived.
test "a row serves requests at the rate that its trace shows" with scenarios {
  with_tool(() => {
    command = "- --rate 50000 --requests 2000"
    table_text = run_command(command, input: slow_commit).stdout
    trace_text = run_command("{command} --trace cohort", input: slow_commit).stdout
    end_time = trace_text.lines().last()?.words().first()?.to_float() else panic("there's an event")
    expect table_text.lines().last()?.words().get(2) == report.format_rate(2000.0 * 1e9 / end_time)
  })
}

test "--trace gather needs exactly one --gather, and the other traces take none" with scenarios {
  with_tool(() => {
    for times in ["", "--gather 1us --gather 1us"] {
      expect run_command("service --rate 1000 --trace gather {times}")
        == refusal(2, "--trace gather needs exactly one --gather (see --help)")
    }

    for scheduler in ["cohort", "round-robin"] {
      expect run_command("service --rate 1000 --trace {scheduler} --gather 1us")
        == refusal(2, "--gather can only be traced with --trace gather (see --help)")
    }

    expect run_command("service --trace gather --gather 1us")
      == refusal(2, "--trace needs exactly one --rate (see --help)")
  })
}

test "a gather time that's malformed or oversized is a bad option" with scenarios {
  with_tool(() => {
    for time in [
      "", "5", "us", "-5us", "+5us", "1.5us", "5m", "5µs", "9223372036854775808ns", "9223372037s",
    ] {
      expect run_command("service --gather={time}")
        == refusal(2, "--gather must be a time such as 800ns or 3us, within 292 years (see --help)")
    }
  })
}

test "a gather row's title keeps the time's spelling" with scenarios {
  with_tool(() => {
    rows = run_command("service -n 9 --rate 1000 --gather 05000ns --gather 5us").stdout.lines()
    expect rows[5..].map(row => row[..14]) == ["gather 05000ns", "gather 5us    "]
    expect rows[5][14..] == rows[6][14..]
  })
}

test "a stage's own gather time adds no row, and the other schedulers ignore it" with scenarios {
  with_tool(() => {
    for options in ["-n 50", "-n 50 --rate 300000 --trace cohort"] {
      expect run_command(
        "- {options}",
        input: two_stages.replace("work=1us", "work=1us gather=9us"),
      ) == run_command("service {options}")
    }
  })
}

test "a run that would gather past the clock's end is refused" with scenarios {
  service = """
    machine cores=2 cache=32K line=64 miss=10ns
    cohort max=8 wait=9223372036854775807ns
    stage parse code=24K work=3us
    stage format code=24K work=2us
    path get parse format
    """

  with_tool(() => {
    expect run_command("- --rate 1000 --requests 2 --gather 9223372036854775807ns", input: service)
      == refusal(1, "the run would last more than 292 simulated years")
  })
}

test "each gather time adds a row at each rate, titled as it was typed" with scenarios {
  service = """
    machine cores=4 cache=32K line=64 miss=15ns
    cohort max=64 wait=300us
    stage read      code=12K work=1500ns
    stage parse     code=24K work=3us
    stage authorize code=16K work=1500ns
    stage lookup    code=20K work=2500ns
    stage commit    code=12K work=4us exclusive wait=150us
    stage format    code=24K work=2500ns
    stage log       code=8K  work=500ns exclusive
    path get     weight=7 read parse lookup format log
    path private weight=2 read parse authorize lookup format log
    path put     weight=1 read parse authorize lookup commit format log
    """

  check_output(
    service,
    "--rate 100000 --rate 200000 --requests 3000 --gather 5us --gather 0ns --gather 20us",
    """
      With no cache misses, the limit would be 368,664 requests a second.

      scheduler    offered/s  served/s    mean     p50      p99      max  cohort  overdue  reload   idle
      round robin    100,000   103,505  40.2us  36.5us   82.9us  113.0us     1.0     0.0%   48.2%  23.7%
      cohort         100,000   103,520  37.4us  35.8us   62.2us   91.4us     1.0     0.0%   48.4%  23.4%
      gather 5us     100,000   103,613  15.1us  12.4us   44.1us   60.2us     1.1     0.0%    1.1%  70.7%
      gather 0ns     100,000   103,560  26.7us  26.7us   49.7us   65.2us     1.1     0.0%   30.0%  41.8%
      gather 20us    100,000   103,620  15.4us  12.1us   58.6us  131.1us     1.0     0.0%    0.2%  71.6%
      round robin    200,000   159,696   4.3ms   4.7ms    8.2ms    8.4ms     1.0    83.4%   56.2%   0.4%
      cohort         200,000   206,589  54.3us  51.2us  114.7us  165.0us     1.6     0.0%   42.6%   1.2%
      gather 5us     200,000   206,596  37.0us  35.3us   85.4us  106.9us     1.5     0.0%   14.4%  29.3%
      gather 0ns     200,000   206,710  41.5us  40.1us   77.7us  107.7us     1.6     0.0%   39.1%   4.7%
      gather 20us    200,000   206,991  18.1us  15.3us   67.7us  146.7us     1.1     0.0%    0.1%  43.6%
      """,
  )
}

test "a task waits out the gather time, unless a warm core comes free" with scenarios {
  service = """
    machine cores=2 cache=32K line=64 miss=10ns
    cohort max=8 wait=300us
    stage parse code=24K work=3us
    stage format code=24K work=2us
    path get parse format
    """

  check_output(
    service,
    "--rate 100000 --requests 4 --gather 5us --trace gather",
    """
      12137 arrive request=0 path=get
      17137 cohort core=0 stage=parse size=1 overdue=0
      17137 start core=0 stage=parse request=0 misses=384
      20673 arrive request=1 path=get
      23977 finish core=0 stage=parse request=0
      23977 cohort core=0 stage=parse size=1 overdue=0
      23977 start core=0 stage=parse request=1 misses=0
      26977 finish core=0 stage=parse request=1
      28977 cohort core=1 stage=format size=2 overdue=0
      28977 start core=1 stage=format request=0 misses=384
      32619 arrive request=2 path=get
      32619 cohort core=0 stage=parse size=1 overdue=0
      32619 start core=0 stage=parse request=2 misses=0
      33356 arrive request=3 path=get
      34817 finish core=1 stage=format request=0
      34817 start core=1 stage=format request=1 misses=0
      35619 finish core=0 stage=parse request=2
      35619 cohort core=0 stage=parse size=1 overdue=0
      35619 start core=0 stage=parse request=3 misses=0
      36817 finish core=1 stage=format request=1
      36817 cohort core=1 stage=format size=1 overdue=0
      36817 start core=1 stage=format request=2 misses=0
      38619 finish core=0 stage=parse request=3
      38817 finish core=1 stage=format request=2
      38817 cohort core=1 stage=format size=1 overdue=0
      38817 start core=1 stage=format request=3 misses=0
      40817 finish core=1 stage=format request=3
      """,
  )
}

test "a full cohort is ripe at once, and a stage goes to the core that holds most of it"
    with scenarios {
  service = """
    machine cores=3 cache=32K line=64 miss=10ns
    cohort max=2 wait=300us
    stage parse code=24K work=10us
    stage format code=24K work=2us
    path get parse format
    """

  check_output(
    service,
    "--rate 1e12 --requests 5 --gather 8us --trace gather",
    """
      0 arrive request=0 path=get
      0 arrive request=1 path=get
      0 arrive request=2 path=get
      0 arrive request=3 path=get
      0 arrive request=4 path=get
      0 cohort core=0 stage=parse size=2 overdue=0
      0 start core=0 stage=parse request=0 misses=384
      0 cohort core=1 stage=parse size=2 overdue=0
      0 start core=1 stage=parse request=2 misses=384
      8000 cohort core=2 stage=parse size=1 overdue=0
      8000 start core=2 stage=parse request=4 misses=384
      13840 finish core=0 stage=parse request=0
      13840 start core=0 stage=parse request=1 misses=0
      13840 finish core=1 stage=parse request=2
      13840 start core=1 stage=parse request=3 misses=0
      21840 finish core=2 stage=parse request=4
      21840 cohort core=2 stage=format size=2 overdue=0
      21840 start core=2 stage=format request=0 misses=384
      23840 finish core=0 stage=parse request=1
      23840 finish core=1 stage=parse request=3
      23840 cohort core=0 stage=format size=2 overdue=0
      23840 start core=0 stage=format request=4 misses=384
      27680 finish core=2 stage=format request=0
      27680 start core=2 stage=format request=2 misses=0
      29680 finish core=0 stage=format request=4
      29680 start core=0 stage=format request=1 misses=0
      29680 finish core=2 stage=format request=2
      29680 cohort core=2 stage=format size=1 overdue=0
      29680 start core=2 stage=format request=3 misses=0
      31680 finish core=0 stage=format request=1
      31680 finish core=2 stage=format request=3
      """,
  )
}

test "an overdue task needn't be ripe, and a stage's own gather time replaces the option's"
    with scenarios {
  service = """
    machine cores=3 cache=32K line=64 miss=0ns
    cohort max=2 wait=50us
    stage parse code=24K work=10us
    stage commit code=12K work=30us exclusive wait=5us
    stage format code=24K work=2us gather=1us
    path put parse commit format
    """

  check_output(
    service,
    "--rate 1e12 --requests 3 --gather 1ms --trace gather",
    """
      0 arrive request=0 path=put
      0 arrive request=1 path=put
      0 arrive request=2 path=put
      0 cohort core=0 stage=parse size=2 overdue=0
      0 start core=0 stage=parse request=0 misses=384
      10000 finish core=0 stage=parse request=0
      10000 start core=0 stage=parse request=1 misses=0
      15001 cohort core=1 stage=commit size=1 overdue=1
      15001 start core=1 stage=commit request=0 misses=192
      20000 finish core=0 stage=parse request=1
      20000 cohort core=0 stage=parse size=1 overdue=0
      20000 start core=0 stage=parse request=2 misses=0
      30000 finish core=0 stage=parse request=2
      45001 finish core=1 stage=commit request=0
      45001 cohort core=1 stage=commit size=2 overdue=2
      45001 start core=1 stage=commit request=1 misses=0
      46001 cohort core=2 stage=format size=1 overdue=0
      46001 start core=2 stage=format request=0 misses=384
      48001 finish core=2 stage=format request=0
      75001 finish core=1 stage=commit request=1
      75001 start core=1 stage=commit request=2 misses=0
      75001 cohort core=2 stage=format size=1 overdue=0
      75001 start core=2 stage=format request=1 misses=0
      77001 finish core=2 stage=format request=1
      105001 finish core=1 stage=commit request=2
      105001 cohort core=2 stage=format size=1 overdue=0
      105001 start core=2 stage=format request=2 misses=0
      107001 finish core=2 stage=format request=2
      """,
  )
}

test "a core that's full of a stage is warm, as any is for a stage with no code" with scenarios {
  service = """
    machine cores=1073741824 cache=16K line=64 miss=10ns
    cohort max=4 wait=300us
    stage scan code=24K work=3us
    stage pass code=0 work=1us
    stage format code=8K work=2us
    path get scan pass format scan
    """

  check_output(
    service,
    "--rate 1000 --requests 1 --gather 5us --trace gather",
    """
      1213759 arrive request=0 path=get
      1218759 cohort core=0 stage=scan size=1 overdue=0
      1218759 start core=0 stage=scan request=0 misses=384
      1225599 finish core=0 stage=scan request=0
      1225599 cohort core=1 stage=pass size=1 overdue=0
      1225599 start core=1 stage=pass request=0 misses=0
      1226599 finish core=1 stage=pass request=0
      1231599 cohort core=2 stage=format size=1 overdue=0
      1231599 start core=2 stage=format request=0 misses=128
      1234879 finish core=2 stage=format request=0
      1234879 cohort core=0 stage=scan size=1 overdue=0
      1234879 start core=0 stage=scan request=0 misses=128
      1239159 finish core=0 stage=scan request=0
      """,
  )
}

test "gathering leaves a slow exclusive stage its core, and that time counts as idle"
    with scenarios {
  service = """
    machine cores=16 cache=32K line=64 miss=15ns
    cohort max=64 wait=300us
    stage parse code=24K work=3us
    stage lookup code=20K work=3us
    stage commit code=12K work=100us exclusive wait=150us gather=0ns
    stage format code=24K work=3us
    path get weight=99 parse lookup format
    path put weight=1 parse lookup commit format
    """

  check_output(
    service,
    "--rate 800000 --requests 3000 --gather 5us --gather 1s",
    """
      With no cache misses, the limit would be 1,000,000 requests a second.

      scheduler    offered/s  served/s    mean     p50      p99      max  cohort  overdue  reload   idle
      round robin    800,000   794,785  35.6us  31.1us   77.2us  431.4us     1.0     0.1%   46.1%   4.5%
      cohort         800,000   799,383  25.3us  22.3us   91.3us  409.7us     1.0     0.1%   40.7%   9.7%
      gather 5us     800,000   804,353  12.9us   9.0us  103.8us  386.5us     1.1     0.0%    0.1%  49.9%
      gather 1s      800,000   803,083  79.0us  14.2us  485.1us  652.6us     1.5     0.0%    0.1%  50.0%
      """,
  )
}

const urgent_reply = """
  machine cores=1 cache=128 line=64 miss=10ns
  cohort max=2 wait=1s
  stage parse code=128 work=1us
  stage reply code=128 work=1us urgent
  stage log code=128 work=1us
  path p parse reply log
  """

test "an urgent stage goes next, but waits for the cohort that has started" with scenarios {
  check_output(
    urgent_reply,
    "--rate 10000000 --requests 4 --trace cohort",
    """
      121 arrive request=0 path=p
      121 cohort core=0 stage=parse size=1 overdue=0
      121 start core=0 stage=parse request=0 misses=2
      206 arrive request=1 path=p
      326 arrive request=2 path=p
      333 arrive request=3 path=p
      1141 finish core=0 stage=parse request=0
      1141 cohort core=0 stage=reply size=1 overdue=0
      1141 start core=0 stage=reply request=0 misses=2
      2161 finish core=0 stage=reply request=0
      2161 cohort core=0 stage=parse size=2 overdue=0
      2161 start core=0 stage=parse request=1 misses=2
      3181 finish core=0 stage=parse request=1
      3181 start core=0 stage=parse request=2 misses=0
      4181 finish core=0 stage=parse request=2
      4181 cohort core=0 stage=reply size=2 overdue=0
      4181 start core=0 stage=reply request=1 misses=2
      5201 finish core=0 stage=reply request=1
      5201 start core=0 stage=reply request=2 misses=0
      6201 finish core=0 stage=reply request=2
      6201 cohort core=0 stage=log size=2 overdue=0
      6201 start core=0 stage=log request=0 misses=2
      7221 finish core=0 stage=log request=0
      7221 start core=0 stage=log request=1 misses=0
      8221 finish core=0 stage=log request=1
      8221 cohort core=0 stage=log size=1 overdue=0
      8221 start core=0 stage=log request=2 misses=0
      9221 finish core=0 stage=log request=2
      9221 cohort core=0 stage=parse size=1 overdue=0
      9221 start core=0 stage=parse request=3 misses=2
      10241 finish core=0 stage=parse request=3
      10241 cohort core=0 stage=reply size=1 overdue=0
      10241 start core=0 stage=reply request=3 misses=2
      11261 finish core=0 stage=reply request=3
      11261 cohort core=0 stage=log size=1 overdue=0
      11261 start core=0 stage=log request=3 misses=2
      12281 finish core=0 stage=log request=3
      """,
  )
}

test "round robin ignores the urgent mark" with scenarios {
  check_output(
    urgent_reply,
    "--rate 10000000 --requests 3 --trace round-robin",
    """
      121 arrive request=0 path=p
      121 cohort core=0 stage=parse size=1 overdue=0
      121 start core=0 stage=parse request=0 misses=2
      206 arrive request=1 path=p
      326 arrive request=2 path=p
      1141 finish core=0 stage=parse request=0
      1141 cohort core=0 stage=parse size=1 overdue=0
      1141 start core=0 stage=parse request=1 misses=0
      2141 finish core=0 stage=parse request=1
      2141 cohort core=0 stage=parse size=1 overdue=0
      2141 start core=0 stage=parse request=2 misses=0
      3141 finish core=0 stage=parse request=2
      3141 cohort core=0 stage=reply size=1 overdue=0
      3141 start core=0 stage=reply request=0 misses=2
      4161 finish core=0 stage=reply request=0
      4161 cohort core=0 stage=reply size=1 overdue=0
      4161 start core=0 stage=reply request=1 misses=0
      5161 finish core=0 stage=reply request=1
      5161 cohort core=0 stage=reply size=1 overdue=0
      5161 start core=0 stage=reply request=2 misses=0
      6161 finish core=0 stage=reply request=2
      6161 cohort core=0 stage=log size=1 overdue=0
      6161 start core=0 stage=log request=0 misses=2
      7181 finish core=0 stage=log request=0
      7181 cohort core=0 stage=log size=1 overdue=0
      7181 start core=0 stage=log request=1 misses=0
      8181 finish core=0 stage=log request=1
      8181 cohort core=0 stage=log size=1 overdue=0
      8181 start core=0 stage=log request=2 misses=0
      9181 finish core=0 stage=log request=2
      """,
  )
}

test "a stage that's only named urgent is ordinary" with scenarios {
  service = """
    machine cores=1 cache=128 line=64 miss=10ns
    cohort max=2 wait=1s
    stage parse code=128 work=1us
    stage urgent code=128 work=1us
    stage log code=128 work=1us
    path p parse urgent log
    """

  check_output(
    service,
    "--rate 10000000 --requests 3 --trace cohort",
    """
      121 arrive request=0 path=p
      121 cohort core=0 stage=parse size=1 overdue=0
      121 start core=0 stage=parse request=0 misses=2
      206 arrive request=1 path=p
      326 arrive request=2 path=p
      1141 finish core=0 stage=parse request=0
      1141 cohort core=0 stage=parse size=2 overdue=0
      1141 start core=0 stage=parse request=1 misses=0
      2141 finish core=0 stage=parse request=1
      2141 start core=0 stage=parse request=2 misses=0
      3141 finish core=0 stage=parse request=2
      3141 cohort core=0 stage=urgent size=2 overdue=0
      3141 start core=0 stage=urgent request=0 misses=2
      4161 finish core=0 stage=urgent request=0
      4161 start core=0 stage=urgent request=1 misses=0
      5161 finish core=0 stage=urgent request=1
      5161 cohort core=0 stage=urgent size=1 overdue=0
      5161 start core=0 stage=urgent request=2 misses=0
      6161 finish core=0 stage=urgent request=2
      6161 cohort core=0 stage=log size=2 overdue=0
      6161 start core=0 stage=log request=0 misses=2
      7181 finish core=0 stage=log request=0
      7181 start core=0 stage=log request=1 misses=0
      8181 finish core=0 stage=log request=1
      8181 cohort core=0 stage=log size=1 overdue=0
      8181 start core=0 stage=log request=2 misses=0
      9181 finish core=0 stage=log request=2
      """,
  )
}

test "of several urgent stages, the one with the oldest task goes first" with scenarios {
  service = """
    machine cores=1 cache=128 line=64 miss=10ns
    cohort max=1 wait=1s
    stage parse code=128 work=1us
    stage sign code=128 work=1us urgent
    stage reply urgent code=128 work=1us
    path a reply
    path b parse
    path c sign reply
    """

  check_output(
    service,
    "--rate 10000000 --requests 7 --trace cohort",
    """
      121 arrive request=0 path=b
      121 cohort core=0 stage=parse size=1 overdue=0
      121 start core=0 stage=parse request=0 misses=2
      206 arrive request=1 path=b
      326 arrive request=2 path=a
      333 arrive request=3 path=b
      535 arrive request=4 path=b
      805 arrive request=5 path=c
      1075 arrive request=6 path=c
      1141 finish core=0 stage=parse request=0
      1141 cohort core=0 stage=reply size=1 overdue=0
      1141 start core=0 stage=reply request=2 misses=2
      2161 finish core=0 stage=reply request=2
      2161 cohort core=0 stage=sign size=1 overdue=0
      2161 start core=0 stage=sign request=5 misses=2
      3181 finish core=0 stage=sign request=5
      3181 cohort core=0 stage=sign size=1 overdue=0
      3181 start core=0 stage=sign request=6 misses=0
      4181 finish core=0 stage=sign request=6
      4181 cohort core=0 stage=reply size=1 overdue=0
      4181 start core=0 stage=reply request=5 misses=2
      5201 finish core=0 stage=reply request=5
      5201 cohort core=0 stage=reply size=1 overdue=0
      5201 start core=0 stage=reply request=6 misses=0
      6201 finish core=0 stage=reply request=6
      6201 cohort core=0 stage=parse size=1 overdue=0
      6201 start core=0 stage=parse request=1 misses=2
      7221 finish core=0 stage=parse request=1
      7221 cohort core=0 stage=parse size=1 overdue=0
      7221 start core=0 stage=parse request=3 misses=0
      8221 finish core=0 stage=parse request=3
      8221 cohort core=0 stage=parse size=1 overdue=0
      8221 start core=0 stage=parse request=4 misses=0
      9221 finish core=0 stage=parse request=4
      """,
  )
}

test "an urgent stage that's exclusive and in use is passed over" with scenarios {
  service = """
    machine cores=2 cache=128 line=64 miss=10ns
    cohort max=2 wait=1s
    stage parse code=128 work=1us
    stage commit code=128 work=3us urgent exclusive
    path put parse commit
    """

  check_output(
    service,
    "--rate 5000000 --requests 7 --trace cohort",
    """
      242 arrive request=0 path=put
      242 cohort core=0 stage=parse size=1 overdue=0
      242 start core=0 stage=parse request=0 misses=2
      413 arrive request=1 path=put
      413 cohort core=1 stage=parse size=1 overdue=0
      413 start core=1 stage=parse request=1 misses=2
      652 arrive request=2 path=put
      667 arrive request=3 path=put
      1070 arrive request=4 path=put
      1262 finish core=0 stage=parse request=0
      1262 cohort core=0 stage=commit size=1 overdue=0
      1262 start core=0 stage=commit request=0 misses=2
      1433 finish core=1 stage=parse request=1
      1433 cohort core=1 stage=parse size=2 overdue=0
      1433 start core=1 stage=parse request=2 misses=0
      1610 arrive request=5 path=put
      2150 arrive request=6 path=put
      2433 finish core=1 stage=parse request=2
      2433 start core=1 stage=parse request=3 misses=0
      3433 finish core=1 stage=parse request=3
      3433 cohort core=1 stage=parse size=2 overdue=0
      3433 start core=1 stage=parse request=4 misses=0
      4282 finish core=0 stage=commit request=0
      4282 cohort core=0 stage=commit size=2 overdue=0
      4282 start core=0 stage=commit request=1 misses=0
      4433 finish core=1 stage=parse request=4
      4433 start core=1 stage=parse request=5 misses=0
      5433 finish core=1 stage=parse request=5
      5433 cohort core=1 stage=parse size=1 overdue=0
      5433 start core=1 stage=parse request=6 misses=0
      6433 finish core=1 stage=parse request=6
      7282 finish core=0 stage=commit request=1
      7282 start core=0 stage=commit request=2 misses=0
      10282 finish core=0 stage=commit request=2
      10282 cohort core=0 stage=commit size=2 overdue=0
      10282 start core=0 stage=commit request=3 misses=0
      13282 finish core=0 stage=commit request=3
      13282 start core=0 stage=commit request=4 misses=0
      16282 finish core=0 stage=commit request=4
      16282 cohort core=0 stage=commit size=1 overdue=0
      16282 start core=0 stage=commit request=5 misses=0
      19282 finish core=0 stage=commit request=5
      19282 cohort core=0 stage=commit size=1 overdue=0
      19282 start core=0 stage=commit request=6 misses=0
      22282 finish core=0 stage=commit request=6
      """,
  )
}

test "an urgent stage's gather time has no effect" with scenarios {
  service = """
    machine cores=2 cache=128 line=64 miss=10ns
    cohort max=2 wait=1s
    stage parse code=128 work=1us
    stage reply code=128 work=2us gather=50us urgent
    path p parse reply
    """

  check_output(
    service,
    "--rate 1000000 --requests 5 --gather 5us --trace gather",
    """
      1213 arrive request=0 path=p
      2067 arrive request=1 path=p
      2067 cohort core=0 stage=parse size=2 overdue=0
      2067 start core=0 stage=parse request=0 misses=2
      3087 finish core=0 stage=parse request=0
      3087 start core=0 stage=parse request=1 misses=0
      3087 cohort core=1 stage=reply size=1 overdue=0
      3087 start core=1 stage=reply request=0 misses=2
      3261 arrive request=2 path=p
      3335 arrive request=3 path=p
      4087 finish core=0 stage=parse request=1
      4087 cohort core=0 stage=reply size=1 overdue=0
      4087 start core=0 stage=reply request=1 misses=2
      5107 finish core=1 stage=reply request=0
      5107 cohort core=1 stage=parse size=2 overdue=0
      5107 start core=1 stage=parse request=2 misses=2
      5354 arrive request=4 path=p
      6107 finish core=0 stage=reply request=1
      6127 finish core=1 stage=parse request=2
      6127 start core=1 stage=parse request=3 misses=0
      6127 cohort core=0 stage=reply size=1 overdue=0
      6127 start core=0 stage=reply request=2 misses=0
      7127 finish core=1 stage=parse request=3
      7127 cohort core=1 stage=reply size=1 overdue=0
      7127 start core=1 stage=reply request=3 misses=2
      8127 finish core=0 stage=reply request=2
      9147 finish core=1 stage=reply request=3
      10354 cohort core=0 stage=parse size=1 overdue=0
      10354 start core=0 stage=parse request=4 misses=2
      11374 finish core=0 stage=parse request=4
      11374 cohort core=1 stage=reply size=1 overdue=0
      11374 start core=1 stage=reply request=4 misses=0
      13374 finish core=1 stage=reply request=4
      """,
  )
}

const store = """
  # A key-value store behind HTTP. Its 116K of code is well over a core's instruction cache.
  machine cores=4 cache=32K line=64 miss=15ns
  cohort max=64 wait=300us

  stage read      code=12K work=1500ns
  stage parse     code=24K work=3us
  stage authorize code=16K work=1500ns
  stage lookup    code=20K work=2500ns
  stage commit    code=12K work=4us exclusive wait=150us
  stage format    code=24K work=2500ns
  stage log       code=8K  work=500ns exclusive

  path get     weight=7 read parse lookup format log
  path private weight=2 read parse authorize lookup format log
  path put     weight=1 read parse authorize lookup commit format log
  """

test "the store's table with an urgent commit" with scenarios {
  check_output(
    store.replace("wait=150us", "wait=150us urgent"),
    "--rate 250000 --requests 2000 --gather 5us",
    """
      With no cache misses, the limit would be 368,664 requests a second.

      scheduler    offered/s  served/s    mean     p50      p99      max  cohort  overdue  reload   idle
      round robin    250,000   164,732   4.3ms   4.9ms    7.3ms    7.5ms     1.0    83.0%   54.6%   0.5%
      cohort         250,000   255,163  75.7us  72.2us  143.6us  200.9us     2.4     0.0%   30.2%   0.3%
      gather 5us     250,000   255,473  54.1us  51.8us  108.5us  140.1us     2.1     0.0%   19.0%  11.3%
      """,
  )
}

test "marking a stage urgent twice is a mistake on that line" with scenarios {
  with_tool(() => {
    expect run_command("-", input: urgent_reply.replace("urgent", "urgent urgent"))
      == refusal(1, "line 4: unexpected word urgent")
  })
}

// A request that visits both stages takes 11us.
const parse_and_reply = """
  machine cores=1 cache=32K line=64 miss=0ns
  cohort max=1 wait=1s
  stage parse code=0 work=10us
  stage reply code=0 work=1us
  path get parse reply
  """

test "a path whose name is forgotten is a mistake on its line" with scenarios {
  with_tool(() => {
    expect run_command("- --rate 1 --requests 1", input: parse_and_reply.replace("get ", ""))
      == refusal(
        1,
        "line 5: the path needs a name of its own, as parse is a stage that it never visits",
      )
    expect run_command("- --rate 150000 --trace cohort", input: store.replace("get ", ""))
      == refusal(
        1,
        "line 13: the path needs a name of its own, as read is a stage that it never visits",
      )
  })
}

test "a path may have the name of a stage that it visits, or of one below it" with scenarios {
  service = """
    machine cores=1 cache=128 line=64 miss=10ns
    cohort max=2 wait=1s
    stage parse code=128 work=1us
    stage lookup code=128 work=2us
    stage spare code=128 work=5us
    path lookup parse lookup
    path log parse
    stage log code=64 work=1us
    path parse log parse
    """

  check_output(
    service,
    "--rate 1000000 --requests 7 --trace cohort",
    """
      1213 arrive request=0 path=log
      1213 cohort core=0 stage=parse size=1 overdue=0
      1213 start core=0 stage=parse request=0 misses=2
      2067 arrive request=1 path=log
      2233 finish core=0 stage=parse request=0
      2233 cohort core=0 stage=parse size=1 overdue=0
      2233 start core=0 stage=parse request=1 misses=0
      3233 finish core=0 stage=parse request=1
      3261 arrive request=2 path=lookup
      3261 cohort core=0 stage=parse size=1 overdue=0
      3261 start core=0 stage=parse request=2 misses=0
      3335 arrive request=3 path=log
      4261 finish core=0 stage=parse request=2
      4261 cohort core=0 stage=parse size=1 overdue=0
      4261 start core=0 stage=parse request=3 misses=0
      5261 finish core=0 stage=parse request=3
      5261 cohort core=0 stage=lookup size=1 overdue=0
      5261 start core=0 stage=lookup request=2 misses=2
      5354 arrive request=4 path=log
      7281 finish core=0 stage=lookup request=2
      7281 cohort core=0 stage=parse size=1 overdue=0
      7281 start core=0 stage=parse request=4 misses=2
      8050 arrive request=5 path=parse
      8301 finish core=0 stage=parse request=4
      8301 cohort core=0 stage=log size=1 overdue=0
      8301 start core=0 stage=log request=5 misses=1
      9311 finish core=0 stage=log request=5
      9311 cohort core=0 stage=parse size=1 overdue=0
      9311 start core=0 stage=parse request=5 misses=1
      10321 finish core=0 stage=parse request=5
      10750 arrive request=6 path=parse
      10750 cohort core=0 stage=log size=1 overdue=0
      10750 start core=0 stage=log request=6 misses=1
      11760 finish core=0 stage=log request=6
      11760 cohort core=0 stage=parse size=1 overdue=0
      11760 start core=0 stage=parse request=6 misses=1
      12770 finish core=0 stage=parse request=6
      """,
  )
}

test "a no-break space after a path's name doesn't hide its first stage" with scenarios {
  service = parse_and_reply.replace("get ", "get\u{a0}")

  check_output(
    service,
    "--rate 1 --requests 1",
    """
      With no cache misses, the limit would be 90,909 requests a second.

      scheduler    offered/s  served/s    mean     p50     p99     max  cohort  overdue  reload    idle
      round robin      1.000     0.824  11.0us  11.0us  11.0us  11.0us     1.0     0.0%    0.0%  100.0%
      cohort           1.000     0.824  11.0us  11.0us  11.0us  11.0us     1.0     0.0%    0.0%  100.0%
      """,
  )
}

test "other white space may be anywhere, and names may be in any script" with scenarios {
  service = """
    \u{a0}machine\u{2003}cores=2\u{a0}cache=128 line=64 miss=10ns\u{a0}
    cohort\u{202f}max=2 wait=1s
    \u{3000}
    stage 解析\u{3000}code=128 work=1us
    stage voilà\u{a0}exclusive code=128\u{2009}work=2us\u{a0}# Not\u{2028}a line.
    path\u{a0}café\u{2003}解析\u{b}voilà
    path b\u{85}voilà\u{2028}weight=2\u{a0}\u{a0}解析\u{d}

    """

  check_output(
    service,
    "--rate 1000000 --requests 4 --trace cohort",
    """
      1213 arrive request=0 path=b
      1213 cohort core=0 stage=voilà size=1 overdue=0
      1213 start core=0 stage=voilà request=0 misses=2
      2067 arrive request=1 path=b
      3233 finish core=0 stage=voilà request=0
      3233 cohort core=0 stage=voilà size=1 overdue=0
      3233 start core=0 stage=voilà request=1 misses=0
      3233 cohort core=1 stage=解析 size=1 overdue=0
      3233 start core=1 stage=解析 request=0 misses=2
      3261 arrive request=2 path=café
      3335 arrive request=3 path=b
      4253 finish core=1 stage=解析 request=0
      4253 cohort core=1 stage=解析 size=1 overdue=0
      4253 start core=1 stage=解析 request=2 misses=0
      5233 finish core=0 stage=voilà request=1
      5233 cohort core=0 stage=voilà size=1 overdue=0
      5233 start core=0 stage=voilà request=3 misses=0
      5253 finish core=1 stage=解析 request=2
      5253 cohort core=1 stage=解析 size=1 overdue=0
      5253 start core=1 stage=解析 request=1 misses=0
      6253 finish core=1 stage=解析 request=1
      7233 finish core=0 stage=voilà request=3
      7233 cohort core=0 stage=voilà size=1 overdue=0
      7233 start core=0 stage=voilà request=2 misses=0
      7233 cohort core=1 stage=解析 size=1 overdue=0
      7233 start core=1 stage=解析 request=3 misses=0
      8233 finish core=1 stage=解析 request=3
      9233 finish core=0 stage=voilà request=2
      """,
  )
}

test "with cores to spare, waiting for an overdue task can still give cohort a far worse p99"
    with scenarios {
  service = """
    machine cores=64 cache=32K line=64 miss=0ns
    cohort max=1 wait=300us
    stage read code=0 work=10us
    stage commit code=0 work=1ms exclusive
    path get weight=999 read
    path put commit
    """

  check_output(
    service,
    "--rate 500000 --requests 100000",
    """
      With no cache misses, the limit would be 1,000,000 requests a second.

      scheduler    offered/s  served/s    mean     p50     p99    max  cohort  overdue  reload   idle
      round robin    500,000   498,614  11.0us  10.0us  10.0us  3.4ms     1.0     0.0%    0.0%  91.6%
      cohort         500,000   498,614  82.5us  10.0us   1.6ms  3.4ms     1.0     6.6%    0.0%  91.6%
      """,
  )
}

test "overdue tasks go ahead of urgent ones, even if free cores must wait for an exclusive stage"
    with scenarios {
  service = """
    machine cores=2 cache=32K line=64 miss=0ns
    cohort max=1 wait=15us
    stage parse code=0 work=10us
    stage sign code=0 work=10us urgent
    stage commit code=0 work=100us exclusive urgent wait=5us
    stage format code=0 work=10us wait=1s
    path put parse sign commit format
    """

  check_output(
    service,
    "--rate 1e12 --requests 3 --trace cohort",
    """
      0 arrive request=0 path=put
      0 arrive request=1 path=put
      0 arrive request=2 path=put
      0 cohort core=0 stage=parse size=1 overdue=0
      0 start core=0 stage=parse request=0 misses=0
      0 cohort core=1 stage=parse size=1 overdue=0
      0 start core=1 stage=parse request=1 misses=0
      10000 finish core=0 stage=parse request=0
      10000 finish core=1 stage=parse request=1
      10000 cohort core=1 stage=sign size=1 overdue=0
      10000 start core=1 stage=sign request=0 misses=0
      10000 cohort core=0 stage=sign size=1 overdue=0
      10000 start core=0 stage=sign request=1 misses=0
      20000 finish core=0 stage=sign request=1
      20000 finish core=1 stage=sign request=0
      20000 cohort core=1 stage=parse size=1 overdue=1
      20000 start core=1 stage=parse request=2 misses=0
      20000 cohort core=0 stage=commit size=1 overdue=0
      20000 start core=0 stage=commit request=1 misses=0
      30000 finish core=1 stage=parse request=2
      120000 finish core=0 stage=commit request=1
      120000 cohort core=0 stage=commit size=1 overdue=1
      120000 start core=0 stage=commit request=0 misses=0
      120000 cohort core=1 stage=sign size=1 overdue=1
      120000 start core=1 stage=sign request=2 misses=0
      130000 finish core=1 stage=sign request=2
      130000 cohort core=1 stage=format size=1 overdue=0
      130000 start core=1 stage=format request=1 misses=0
      140000 finish core=1 stage=format request=1
      220000 finish core=0 stage=commit request=0
      220000 cohort core=0 stage=commit size=1 overdue=1
      220000 start core=0 stage=commit request=2 misses=0
      220000 cohort core=1 stage=format size=1 overdue=0
      220000 start core=1 stage=format request=0 misses=0
      230000 finish core=1 stage=format request=0
      320000 finish core=0 stage=commit request=2
      320000 cohort core=0 stage=format size=1 overdue=0
      320000 start core=0 stage=format request=2 misses=0
      330000 finish core=0 stage=format request=2
      """,
  )
}
