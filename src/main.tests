// Helpers that run the real main on a simulated machine. The tests that use them are in command/,
// with a file for each subject.
import server/scenarios { CommandResult, run_command }

pub const store: Str = embed "../examples/store.service"

pub const two_stages = """
  machine cores=1 cache=1K line=64 miss=100ns
  cohort max=4 wait=1ms
  stage parse code=1K work=1us
  stage format code=1K work=1us
  path get parse format
  """

pub const slow_commit = """
  machine cores=2 cache=32K line=64 miss=15ns
  cohort max=1 wait=50ms
  stage parse code=24K work=3us
  stage commit code=12K work=100us exclusive wait=150us
  stage format code=24K work=10us
  path get parse format
  path put parse commit format
  """

pub const urgent_commit = """
  machine cores=2 cache=32K line=64 miss=15ns
  cohort max=4 wait=40us
  stage parse code=24K work=3us
  stage commit code=12K work=4us exclusive urgent
  stage format code=24K work=2us gather=1us
  path get weight=3 parse format
  path put parse commit format
  """

// A request that visits both stages takes 11us.
pub const parse_and_reply = """
  machine cores=1 cache=32K line=64 miss=0ns
  cohort max=1 wait=1s
  stage parse code=0 work=10us
  stage reply code=0 work=1us
  path get parse reply
  """

pub fn with_tool(scene: fn()) {
  scenarios.run(main, autostart: false, files: [("service", two_stages)], scene)
}

pub fn refusal(exit_code: u8, message: Str) -> CommandResult {
  CommandResult { exit_code, stderr: "cohort: {message}\n" }
}

const expected_files = embed "command/expected/"

// A run that succeeds, and prints just what's in one of the files in command/expected/.
pub fn success(file_name: Str) -> CommandResult {
  (_, bytes) = expected_files.first_where(((name, _)) => name == file_name)
    else panic("the expected file exists")
  CommandResult { exit_code: 0, stdout: bytes.utf8_lossy() }
}

// The service comes from standard input.
pub fn check_output(service: Str, options: Str, expected_file: Str) {
  with_tool(() => {
    expect run_command("- {options}", input: service) == success(expected_file)
  })
}
