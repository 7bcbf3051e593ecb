// The command line and the files. No other module uses a port.
import cli
import io
import system
import ./input
import ./readings

// Pairs a parking lot's entry and exit readings into stays.
data Options {
  readings: cli.File,  // CSV of time, direction, plate, confidence and optionally id
}

Options is cli.Cli { readings as "READINGS" }

// The ways that a run can fail. Each one holds the message for the user.
type Failure = invalid_input(Text) | read_failed(Text)

fn load<T: Owned>(file: cli.File, parse: fn(Str) -> T fails input.Invalid) -> T {
  text = io.read_text(file.path()) catch e { fail Failure.read_failed(e.unquoted()) }
  parse(text) catch e { fail Failure.invalid_input("{file.text()}: {e.message}") }
}

fn run(options: Options) {
  log = load(options.readings, readings.parse)
  Console.print(log.size.with_noun("reading", "readings"))
}

fn report_error(exit_code: u8, message: Str) -> u8 {
  io.report(exit_code, "pair-stays: {system.unquoted_line(message)}")
}

fn main() -> u8 {
  options = cli.read<Options>("pair-stays") catch e { return cli.report(e) }
  run(options) catch failure {
    return match failure {
      :invalid_input(message) => report_error(1, message)
      :read_failed(message) => report_error(2, message)
    }
  }

  0
}
