// Services that can't be read or run, and the message and exit code for each.
import server/scenarios { run_command, write_file }
import ../main { parse_and_reply, refusal, store, with_tool }

test "a bad service exits with 1, and a missing file with 2" with scenarios {
  with_tool(() => {
    expect run_command("-", input: "\nmachine cores=0") == refusal(1, "line 2: cores can't be 0")
    write_file("binary", [u8(255)])
    expect run_command("binary") == refusal(1, "the file isn't UTF-8")
    expect run_command("x") == refusal(2, "\"x\": no such file or folder")
  })
}

test "a run that would gather past the clock's end is refused" with scenarios {
  service = """
    machine cores=2 cache=32K line=64 miss=10ns
    cohort max=8 wait=9223372036854775807ns
    stage parse code=24K work=3us
    stage format code=24K work=2us
    path get parse format
    """

  with_tool(() => {
    expect run_command("- --rate 1000 --requests 2 --gather 9223372036854775807ns", input: service)
      == refusal(1, "the run would last more than 292 simulated years")
  })
}

test "a path whose name is forgotten is a mistake on its line" with scenarios {
  with_tool(() => {
    expect run_command("- --rate 1 --requests 1", input: parse_and_reply.replace("get ", ""))
      == refusal(
        1,
        "line 5: the path needs a name of its own, as parse is a stage that it never visits",
      )
    expect run_command("- --rate 150000 --trace cohort", input: store.replace("get ", ""))
      == refusal(
        1,
        "line 13: the path needs a name of its own, as read is a stage that it never visits",
      )
  })
}

// Line 3 has only a zero-width space, so it's blank.
test "a stage's malformed gather time is a mistake on its line" with scenarios {
  service = """
    machine cores=1 cache=32K line=64 miss=0ns
    cohort max=1 wait=1s
    \u{200b}
    stage parse code=0 work=10us
    stage reply code=0 work=1us gather=1.5us
    path get parse reply
    """

  with_tool(() => {
    expect run_command("-", input: service)
      == refusal(1, "line 5: gather must be a time such as 800ns or 3us")
  })
}
