// These tests run the real main on a simulated machine.
import server/scenarios { CommandResult, run_command, write_file }

const two_stages = """
  machine cores=1 cache=1K line=64 miss=100ns
  cohort max=4 wait=1ms
  stage parse code=1K work=1us
  stage format code=1K work=1us
  path get parse format
  """

fn with_tool(scene: fn()) {
  scenarios.run(main, autostart: false, files: [("service", two_stages)], scene)
}

fn refusal(exit_code: u8, message: Str) -> CommandResult {
  CommandResult { exit_code, stderr: "cohort: {message}\n" }
}

test "a service is read from a file or from standard input" with scenarios {
  with_tool(() => {
    expect run_command("service").stdout.contains("the limit is 500000 requests a second")
    expect run_command("-", input: two_stages) == run_command("service")
  })
}

test "a bad service exits with 1, and a missing file with 2" with scenarios {
  with_tool(() => {
    expect run_command("-", input: "\nmachine cores=0") == refusal(1, "line 2: cores can't be 0")
    write_file("binary", [u8(255)])
    expect run_command("binary") == refusal(1, "the file isn't UTF-8")
    expect run_command("x") == refusal(2, "\"x\": no such file or folder")
  })
}
