// The command line. This is the only module that reads files or prints.
import cli
import io
import system
import ./bench { Invalid }
import ./history
import ./plan { Plan }
import ./report
import ./simulation

// Simulates syringe pumps that share elastic tubing.
data Options { command: Command }

type Command =
  | run(bench: cli.FileOrDash, RunOptions)  // simulate a bench, and report deliveries and alarms
  | trace(bench: cli.FileOrDash, TraceOptions)  // print a run's pressures and volumes as CSV

data RunOptions {
  combination: Int?,  // which one to run, if the file varies the bench
}

data TraceOptions {
  combination: Int?,            // which one to run, if the file varies the bench
  interval: bench.Period = 10,  // the time between rows
}

Options is cli.Cli { command as "COMMAND" }
RunOptions is cli.Cli { combination as "-c --combination N" }

TraceOptions is cli.Cli {
  combination as "-c --combination N", interval as "--every SECONDS"
}

data OutputLost { cause: io.Error }

fn read_plan(file: cli.FileOrDash) -> Plan {
  source = io.reader_or_stdin(file.path()).read_all() catch e { fail Invalid { message: "{e}" } }
  plan.read(source)
}

// There's no default among several combinations, since its pass could be taken for theirs.
fn chosen_number(combinations: Plan, asked: Int?) -> Int {
  if asked is none and combinations.count == 1 { return 1 }
  if asked is some(number) and 1 <= number <= combinations.count { return number }
  fail Invalid { message: "choose a combination from 1 to {combinations.count} with --combination" }
}

fn print(text: Str) {
  io.with_stdout(add => add(text)) catch e { fail OutputLost { cause: e } }
}

fn run(file: cli.FileOrDash, options: RunOptions) -> u8 {
  combinations = read_plan(file)
  number = chosen_number(combinations, options.combination)
  outcome = simulation.simulate(combinations.bench(number))
  if combinations.is_varied() { print("Results of {combinations.describe(number)}\n\n") }
  print(report.text(outcome))
  if outcome.verdict() == :passed { 0 } else { 1 }
}

fn trace_run(file: cli.FileOrDash, options: TraceOptions) -> u8 {
  combinations = read_plan(file)
  setup = combinations.bench(chosen_number(combinations, options.combination))
  io.with_stdout(add => history.write(setup, options.interval, text => add(text))) catch e {
    fail OutputLost { cause: e }
  }

  0
}

fn complain(exit_code: u8, message: Str) -> u8 {
  io.report(exit_code, "pumpbench: {system.unquoted_line(message)}")
}

fn main() -> u8 {
  options = cli.read<Options>("pumpbench") catch e { return cli.report(e) }
  match options.command {
    :run(file, more) => run(file, more)
    :trace(file, more) => trace_run(file, more)
  } catch e {
    match e {
      Invalid(invalid) => complain(2, invalid.message)
      OutputLost(lost) => complain(3, "the output is incomplete: {lost.cause}")
    }
  }
}
