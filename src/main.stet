// The command: reads a service's file, and prints what it finds.
import cli
import io
import system
import ./service_file

// Compares cohort scheduling with round robin, on a simulated service.
data Options {
  service: cli.FileOrDash,  // the file that describes the service, or - for standard input
}

Options is cli.Cli { service as "SERVICE" }

fn run(options: Options) {
  input = io.reader_or_stdin(options.service.path()).read_all()
  text = input.utf8()
    else fail service_file.Invalid { line_number: none, message: "the file isn't UTF-8" }
  service = service_file.parse(text)
  Console.print(
    "With no cache misses, the limit is {service.ideal_rate().to_fixed(0)} requests a second."
  )
}

// Prints the message on standard error, with any control characters escaped, and returns the code.
fn report_error(exit_code: u8, message: Str) -> u8 {
  io.report(exit_code, "cohort: {system.unquoted_line(message)}")
}

fn main() -> u8 {
  options = cli.read<Options>("cohort") catch e { return cli.report(e) }
  run(options) catch failure {
    return match failure {
      service_file.Invalid(invalid) => report_error(1, invalid.text())
      io.Error(error) => report_error(2, "{error}")
    }
  }

  0
}
