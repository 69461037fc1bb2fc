// How a service's words are told apart, and the names that its paths and stages may have.
import server/scenarios
import ../main { check_output, parse_and_reply }

test "a path may have the name of a stage that it visits, or of one below it" with scenarios {
  service = """
    machine cores=1 cache=128 line=64 miss=10ns
    cohort max=2 wait=1s
    stage parse code=128 work=1us
    stage lookup code=128 work=2us
    stage spare code=128 work=5us
    path lookup parse lookup
    path log parse
    stage log code=64 work=1us
    path parse log parse
    """

  check_output(
    service,
    "--rate 1000000 --requests 7 --trace cohort",
    "paths_named_for_stages.trace",
  )
}

test "a no-break space after a path's name doesn't hide its first stage" with scenarios {
  service = parse_and_reply.replace("get ", "get\u{a0}")

  check_output(service, "--rate 1 --requests 1", "no_break_space.table")
}

test "other white space may be anywhere, and names may be in any script" with scenarios {
  service = """
    \u{a0}machine\u{2003}cores=2\u{a0}cache=128 line=64 miss=10ns\u{a0}
    cohort\u{202f}max=2 wait=1s
    \u{3000}
    stage 解析\u{3000}code=128 work=1us
    stage voilà\u{a0}exclusive code=128\u{2009}work=2us\u{a0}# Not\u{2028}a line.
    path\u{a0}café\u{2003}解析\u{b}voilà
    path b\u{85}voilà\u{2028}weight=2\u{a0}\u{a0}解析\u{d}

    """

  check_output(service, "--rate 1000000 --requests 4 --trace cohort", "unicode_names.trace")
}

test "a path that comes back to the stage it's named for starts at the next word" with scenarios {
  service = """
    machine cores=1 cache=128 line=64 miss=10ns
    cohort max=2 wait=1s
    stage parse code=128 work=1us
    stage commit code=64 work=2us
    path parse commit parse
    """

  check_output(service, "--rate 1e12 --requests 2 --trace cohort", "path_comes_back.trace")
}
