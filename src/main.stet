// The command line. This is the only module that reads files or prints.
import cli
import io
import system
import ./bench
import ./history
import ./report
import ./simulation

// Simulates syringe pumps that share elastic tubing.
data Options { command: Command }

type Command =
  | run(bench: cli.FileOrDash)  // simulate a bench, and report deliveries and alarms
  | trace(bench: cli.FileOrDash, TraceOptions)  // print a run's pressures and volumes as CSV

data TraceOptions {
  interval: bench.Period = 10,  // the time between rows
}

Options is cli.Cli { command as "COMMAND" }
TraceOptions is cli.Cli { interval as "--every SECONDS" }

// Why a command couldn't finish. Each case holds the message for the user.
type Failure = bad_input(Text) | output_lost(Text)

fn read_file(file: cli.FileOrDash) -> List<u8> {
  io.reader_or_stdin(file.path()).read_all() catch e { fail Failure.bad_input("{e}") }
}

fn output_lost(error: io.Error) -> Failure { :output_lost("the output is incomplete: {error}") }

fn print(text: Str) {
  io.with_stdout(add => add(text)) catch e { fail output_lost(e) }
}

fn run(file: cli.FileOrDash) -> u8 {
  outcome = simulation.simulate(bench.read(read_file(file)))
  print(report.text(outcome))
  if outcome.verdict() == :passed { 0 } else { 1 }
}

fn trace_run(file: cli.FileOrDash, options: TraceOptions) -> u8 {
  setup = bench.read(read_file(file))
  io.with_stdout(add => history.write(setup, options.interval, text => add(text))) catch e {
    fail output_lost(e)
  }

  0
}

fn complain(exit_code: u8, message: Str) -> u8 {
  io.report(exit_code, "pumpbench: {system.unquoted_line(message)}")
}

fn main() -> u8 {
  options = cli.read<Options>("pumpbench") catch e { return cli.report(e) }
  match options.command {
    :run(file) => run(file)
    :trace(file, more) => trace_run(file, more)
  } catch e {
    match e {
      bench.Invalid(invalid) => complain(2, invalid.message)
      Failure(:bad_input(message)) => complain(2, message)
      Failure(:output_lost(message)) => complain(3, message)
    }
  }
}
