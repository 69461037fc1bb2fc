// The command: reads a service's file, simulates it under each scheduler, and prints the results.
import cli
import io
import system
import ./event_log
import ./gather_time { GatherTime }
import ./kernel { Policy }
import ./report
import ./service { Count, Service }
import ./service_file
import ./simulation
import ./study
import ./traffic { Rate }

// Compares cohort scheduling with round robin, on a simulated service.
data Options {
  service: cli.FileOrDash,  // the file that describes the service, or - for standard input
  // requests a second to offer, in place of a range from light to full load
  rates: List<Rate>,
  requests: Count = 100_000,  // how many requests each run serves
  seed: Int = 1,              // chooses the requests' paths and arrival times
  // also try letting tasks wait this long for company or for a warm core
  gather_times: List<GatherTime>,
  traced: Traced?,  // print one scheduler's every event, in place of the table
}
  where traced is not some(:gather) or gather_times.size == 1,
    "--trace gather needs exactly one --gather",
    traced is none or traced == :gather or gather_times.is_empty(),
    "--gather can only be traced with --trace gather",
    traced is none or rates.size == 1, "--trace needs exactly one --rate"

Options is cli.Cli {
  service as "SERVICE",
  rates as "-r --rate N",
  requests as "-n --requests",
  gather_times as "--gather TIME",
  traced as "--trace"
}

type Traced = round_robin | cohort | gather

// The rates that are tried by default, as shares of the service's ideal rate.
const default_loads = [0.2, 0.4, 0.6, 0.8, 1.0]

fn read_service(path: Path?) -> Service {
  input = io.reader_or_stdin(path).read_all()
  text = input.utf8()
    else fail service_file.Invalid { line_number: none, message: "the file isn't UTF-8" }
  service_file.parse(text)
}

fn compare(service: Service, options: Options) {
  ideal_rate = service.ideal_rate()
  rates = if options.rates.is_empty() {
    default_loads.map(load => Rate(load * ideal_rate))
  } else {
    options.rates
  }

  summaries = study.compare(service, rates, options.requests, options.seed, options.gather_times)
  Console.print(
    "With no cache misses, the limit would be {report.format_rate(ideal_rate)} requests a second.\n"
  )
  Console.print(report.format_table(summaries).trim_end())
}

fn print_trace(service: Service, traced: Traced, options: Options) {
  policy: Policy = match traced {
    :round_robin => :round_robin
    :cohort => :cohort
    :gather => :gather(options.gather_times[0])
  }

  arrivals = traffic.generate(service, options.rates[0], options.requests, options.seed)
  _ = simulation.run(service, policy, arrivals, (time, event) => {
    Console.print(event_log.line(service, time, event))
  })
}

fn run(options: Options) {
  service = read_service(options.service.path())
  if options.traced is some(traced) {
    print_trace(service, traced, options)
  } else {
    compare(service, options)
  }
}

// Prints the message on standard error, with any control characters escaped, and returns the code.
fn report_error(exit_code: u8, message: Str) -> u8 {
  io.report(exit_code, "cohort: {system.unquoted_line(message)}")
}

fn main() -> u8 {
  options = cli.read<Options>("cohort") catch e { return cli.report(e) }
  run(options) catch failure {
    return match failure {
      service_file.Invalid(invalid) => report_error(1, invalid.text())
      simulation.TooLong(too_long) => report_error(1, too_long.text())
      io.Error(error) => report_error(2, "{error}")
    }
  }

  0
}
