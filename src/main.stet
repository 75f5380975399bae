// atlas FILE
import cli
import io
import system
import ./network { Network }

// Cuts a map of services and their calls into pages that can be printed.
data Options {
  file: cli.FileOrDash,  // the services and calls, or - for standard input
}

Options is cli.Cli { file as "FILE" }

// The ways that a run can fail. Each one holds the message for the user.
type Failure = bad_network(Text) | read_failed(Text)

fn read_network(file: cli.FileOrDash) -> Network {
  bytes = io.reader_or_stdin(file.path()).read_all() catch e { fail Failure.read_failed("{e}") }
  text = bytes.utf8() else fail Failure.bad_network("the input isn't UTF-8")
  parsed = network.parse(text) catch e {
    fail Failure.bad_network("line {e.number}: {e.problem.message()}")
  }

  if parsed.names.is_empty() { fail Failure.bad_network("there's no `services:` line") }
  parsed
}

fn run(options: Options) {
  services = read_network(options.file)
  Console.print("{services.names.size} services, {services.calls.size} calls")
}

fn report_error(exit_code: u8, message: Str) -> u8 {
  io.report(exit_code, "atlas: {system.unquoted_line(message)}")
}

fn main() -> u8 {
  options = cli.read<Options>("atlas") catch e { return cli.report(e) }
  run(options) catch failure {
    return match failure {
      :bad_network(message) => report_error(1, message)
      :read_failed(message) => report_error(2, message)
    }
  }

  0
}
