// These tests run the real main on a simulated machine.
import server/scenarios { CommandResult, run_command, write_file }

const two_stages = """
  machine cores=1 cache=1K line=64 miss=100ns
  cohort max=4 wait=1ms
  stage parse code=1K work=1us
  stage format code=1K work=1us
  path get parse format
  """

fn with_tool(scene: fn()) {
  scenarios.run(main, autostart: false, files: [("service", two_stages)], scene)
}

fn refusal(exit_code: u8, message: Str) -> CommandResult {
  CommandResult { exit_code, stderr: "cohort: {message}\n" }
}

test "a service is read from a file or from standard input" with scenarios {
  with_tool(() => {
    expect run_command("service -n 20").stdout.contains("would be 500,000 requests a second")
    expect run_command("- -n 20", input: two_stages) == run_command("service -n 20")
  })
}

// All four requests arrive at time 0. A task takes 1us, and loading its stage takes 1.6us. Round
// robin's one line happens to keep a burst together, so here only the cohorts' size differs.
test "a burst's report matches one that's worked out by hand" with scenarios {
  with_tool(() => {
    expect run_command("service -n 4 --rate 1e12").stdout.lines()[2..] == [
      "scheduler            offered/s  served/s   mean    p50     p99     max  cohort  overdue  reload  idle",
      "round robin  1,000,000,000,000   357,143  9.7us  9.2us  11.2us  11.2us     1.0     0.0%   28.6%  0.0%",
      "cohort       1,000,000,000,000   357,143  9.7us  9.2us  11.2us  11.2us     4.0     0.0%   28.6%  0.0%",
    ]
  })
}

test "both schedulers get the same requests, so with cohorts of one at one stage they agree"
    with scenarios {
  with_tool(() => {
    one_stage = two_stages.replace("max=4", "max=1").replace("parse format", "parse")
    output = run_command("- -n 200", input: one_stage).stdout
    rows = output.lines()[3..].map(row => row["round robin".size..])
    expect rows.size == 10 and rows.chunks(2).all(pair => pair[0] == pair[1])
    expect run_command("- -n 200 --seed 2", input: one_stage).stdout != output
  })
}

test "a trace shows each event" with scenarios {
  with_tool(() => {
    expect run_command("service -n 2 --rate 1e12 --trace cohort").stdout.lines() == [
      "0 arrive request=0 path=get",
      "0 arrive request=1 path=get",
      "0 cohort core=0 stage=parse size=2 overdue=0",
      "0 start core=0 stage=parse request=0 misses=16",
      "2600 finish core=0 stage=parse request=0",
      "2600 start core=0 stage=parse request=1 misses=0",
      "3600 finish core=0 stage=parse request=1",
      "3600 cohort core=0 stage=format size=2 overdue=0",
      "3600 start core=0 stage=format request=0 misses=16",
      "6200 finish core=0 stage=format request=0",
      "6200 start core=0 stage=format request=1 misses=0",
      "7200 finish core=0 stage=format request=1",
    ]

    expect run_command("service -n 2 --rate 1e12 --trace round-robin").stdout.count("size=1") == 4
    expect run_command("service --trace cohort")
      == refusal(2, "--trace needs exactly one --rate (see --help)")
  })
}

test "a rate or a count that's out of range is refused" with scenarios {
  with_tool(() => {
    for option in ["-r 0", "-r -1", "-r inf", "-r nan", "-n 0", "-n 9999999999"] {
      expect run_command("service {option}").exit_code == 2
    }

    expect run_command("service -r 1e-20")
      == refusal(1, "the run would last more than 292 simulated years")
  })
}

test "a bad service exits with 1, and a missing file with 2" with scenarios {
  with_tool(() => {
    expect run_command("-", input: "\nmachine cores=0") == refusal(1, "line 2: cores can't be 0")
    write_file("binary", [u8(255)])
    expect run_command("binary") == refusal(1, "the file isn't UTF-8")
    expect run_command("x") == refusal(2, "\"x\": no such file or folder")
  })
}
