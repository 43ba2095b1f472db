// The command line. This is the only module that reads files or prints.
import cli
import io
import system
import ./bench
import ./report
import ./simulation

// Simulates syringe pumps that share elastic tubing.
data Options { command: Command }

type Command =
  | run(bench: cli.FileOrDash)  // simulate a bench, and report deliveries and alarms

Options is cli.Cli { command as "COMMAND" }

// Why a command couldn't finish. Each case holds the message for the user.
type Failure = bad_input(Text) | output_lost(Text)

fn read_file(file: cli.FileOrDash) -> List<u8> {
  io.reader_or_stdin(file.path()).read_all() catch e { fail Failure.bad_input("{e}") }
}

fn print(text: Str) {
  io.with_stdout(add => add(text)) catch e {
    fail Failure.output_lost("the output is incomplete: {e}")
  }
}

// Returns whether the bench passed.
fn run(file: cli.FileOrDash) -> Bool {
  outcome = simulation.simulate(bench.read(read_file(file)))
  print(report.text(outcome))
  outcome.verdict() == :passed
}

fn complain(exit_code: u8, message: Str) -> u8 {
  io.report(exit_code, "pumpbench: {system.unquoted_line(message)}")
}

fn main() -> u8 {
  options = cli.read<Options>("pumpbench") catch e { return cli.report(e) }
  has_passed = match options.command {
    :run(file) => run(file)
  } catch e {
    return match e {
      bench.Invalid(invalid) => complain(2, invalid.message)
      Failure(:bad_input(message)) => complain(2, message)
      Failure(:output_lost(message)) => complain(3, message)
    }
  }

  if has_passed { 0 } else { 1 }
}
