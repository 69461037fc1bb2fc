// The command line: where the service comes from, and the options that are refused.
import server/scenarios { run_command, write_file }
import ../main { refusal, store, success, two_stages, urgent_commit, with_tool }

test "a service is read from a file or from standard input" with scenarios {
  with_tool(() => {
    expect run_command("service -n 20").stdout.contains("would be 500,000 requests a second")
    expect run_command("- -n 20", input: two_stages) == run_command("service -n 20")
  })
}

test "a rate or a count that's out of range is refused" with scenarios {
  with_tool(() => {
    for option in ["-r 0", "-r -1", "-r inf", "-r nan", "-n 0", "-n 9999999999"] {
      expect run_command("service {option}").exit_code == 2
    }

    expect run_command("service -r 1e-20")
      == refusal(1, "the run would last more than 292 simulated years")
  })
}

test "--trace gather needs exactly one --gather, and the other traces take none" with scenarios {
  with_tool(() => {
    for times in ["", "--gather 1us --gather 1us"] {
      expect run_command("service --rate 1000 --trace gather {times}")
        == refusal(2, "--trace gather needs exactly one --gather (see --help)")
    }

    for scheduler in ["cohort", "round-robin"] {
      expect run_command("service --rate 1000 --trace {scheduler} --gather 1us")
        == refusal(2, "--gather can only be traced with --trace gather (see --help)")
    }

    expect run_command("service --trace gather --gather 1us")
      == refusal(2, "--trace needs exactly one --rate (see --help)")
  })
}

test "a gather time that's malformed or oversized is a bad option" with scenarios {
  refused =
    refusal(2, "--gather must be a time such as 800ns or 3us, within 292 years (see --help)")
  with_tool(() => {
    for time in [
      "", "5", "us", "-5us", "+5us", "1.5us", "5m", "5µs", "9223372036854775808ns", "9223372037s",
    ] {
      expect run_command("service --gather={time}") == refused
    }

    expect run_command("- --gather 1.5us", input: urgent_commit) == refused
  })
}

test "a named file gets the default rates, and the seed that was given" with scenarios {
  with_tool(() => {
    write_file("store.service", store)
    expect run_command("store.service --requests 400 --gather 5us --seed 7")
      == success("store_default_rates.table")
  })
}
