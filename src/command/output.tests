// The table's rows and figures, and the trace's lines.
import server/scenarios { run_command }
import ../main { check_output, refusal, slow_commit, store, two_stages, urgent_commit, with_tool }
import ../report

// All four requests arrive at time 0. A task takes 1us, and loading its stage takes 1.6us. Round
// robin's one line happens to keep a burst together, so here only the cohorts' size differs.
test "a burst's report matches one that's worked out by hand" with scenarios {
  with_tool(() => {
    expect run_command("service -n 4 --rate 1e12").stdout.lines()[2..] == [
      "scheduler            offered/s  served/s   mean    p50     p99     max  cohort  overdue  reload  idle",
      "round robin  1,000,000,000,000   357,143  9.7us  9.2us  11.2us  11.2us     1.0     0.0%   28.6%  0.0%",
      "cohort       1,000,000,000,000   357,143  9.7us  9.2us  11.2us  11.2us     4.0     0.0%   28.6%  0.0%",
    ]
  })
}

test "both schedulers get the same requests, so with cohorts of one at one stage they agree"
    with scenarios {
  with_tool(() => {
    one_stage = two_stages.replace("max=4", "max=1").replace("parse format", "parse")
    output = run_command("- -n 200", input: one_stage).stdout
    rows = output.lines()[3..].map(row => row["round robin".size..])
    expect rows.size == 10 and rows.chunks(2).all(pair => pair[0] == pair[1])
    expect run_command("- -n 200 --seed 2", input: one_stage).stdout != output
  })
}

test "each gather time adds a row at each rate, titled as it was typed" with scenarios {
  check_output(
    store,
    "--rate 100000 --rate 200000 --requests 3000 --gather 5us --gather 0ns --gather 20us",
    "store_gather_times.table",
  )
}

test "a gather row's title keeps the time's spelling" with scenarios {
  with_tool(() => {
    rows = run_command("service -n 9 --rate 1000 --gather 05000ns --gather 5us").stdout.lines()
    expect rows[5..].map(row => row[..14]) == ["gather 05000ns", "gather 5us    "]
    expect rows[5][14..] == rows[6][14..]
  })
}

test "a trace shows each event" with scenarios {
  with_tool(() => {
    expect run_command("service -n 2 --rate 1e12 --trace cohort").stdout.lines() == [
      "0 arrive request=0 path=get",
      "0 arrive request=1 path=get",
      "0 cohort core=0 stage=parse size=2 overdue=0",
      "0 start core=0 stage=parse request=0 misses=16",
      "2600 finish core=0 stage=parse request=0",
      "2600 start core=0 stage=parse request=1 misses=0",
      "3600 finish core=0 stage=parse request=1",
      "3600 cohort core=0 stage=format size=2 overdue=0",
      "3600 start core=0 stage=format request=0 misses=16",
      "6200 finish core=0 stage=format request=0",
      "6200 start core=0 stage=format request=1 misses=0",
      "7200 finish core=0 stage=format request=1",
    ]

    expect run_command("service -n 2 --rate 1e12 --trace round-robin").stdout.count("size=1") == 4
    expect run_command("service --trace cohort")
      == refusal(2, "--trace needs exactly one --rate (see --help)")
  })
}

// Most of this backlog drains after the last request has arrived.
test "a row serves requests at the rate that its trace shows" with scenarios {
  with_tool(() => {
    command = "- --rate 50000 --requests 2000"
    table_text = run_command(command, input: slow_commit).stdout
    trace_text = run_command("{command} --trace cohort", input: slow_commit).stdout
    end_time = trace_text.lines().last()?.words().first()?.to_float() else panic("there's an event")
    expect table_text.lines().last()?.words().get(2) == report.format_rate(2000.0 * 1e9 / end_time)
  })
}

test "the rows keep their order when one rate is beyond the fast simulation" with scenarios {
  check_output(
    urgent_commit,
    "--rate 300000 --rate 0.0001 --rate 100000 --requests 60 --gather 20us --gather 0ns",
    "mixed_rates.table",
  )
}
