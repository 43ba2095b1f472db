// The command line. This is the only module that reads files or prints.
import cli
import io
import system
import ./bench { Invalid }
import ./history
import ./plan { Plan }
import ./ranking { Measure }
import ./report
import ./shortlist { Shortlist }
import ./simulation

// Simulates syringe pumps that share elastic tubing.
data Options { command: Command }

type Command =
  | run(bench: cli.FileOrDash, RunOptions)  // simulate a bench, and report deliveries and alarms
  | rank(bench: cli.FileOrDash, RankOptions)  // simulate every combination, and list the worst
  | trace(bench: cli.FileOrDash, TraceOptions)  // print a run's pressures and volumes as CSV

data RunOptions {
  combination: Int?,  // which one to run, if the file varies the bench
  json: Bool,         // print JSON, with exact volumes
}

type Count = Int where 1 <= it <= 1_000_000_000

data RankOptions {
  top: Count = 10,            // how many to list
  measure: Measure = :alarm,  // what orders combinations with the same verdict
  json: Bool,                 // print JSON, with exact volumes
}

data TraceOptions {
  combination: Int?,            // which one to run, if the file varies the bench
  interval: bench.Period = 10,  // the time between rows
}

Options is cli.Cli { command as "COMMAND" }
RunOptions is cli.Cli { combination as "-c --combination N" }

RankOptions is cli.Cli { top as "--top N", measure as "--by" }

TraceOptions is cli.Cli {
  combination as "-c --combination N", interval as "--every SECONDS"
}

data OutputLost { cause: io.Error }

fn read_plan(file: cli.FileOrDash) -> Plan {
  source = io.reader_or_stdin(file.path()).read_all() catch e { fail Invalid { message: "{e}" } }
  plan.read(source)
}

// There's no default among several combinations, since its pass could be taken for theirs.
fn chosen_number(combinations: Plan, asked: Int?) -> Int {
  if asked is none and combinations.count == 1 { return 1 }
  if asked is some(number) and 1 <= number <= combinations.count { return number }
  fail Invalid { message: "choose a combination from 1 to {combinations.count} with --combination" }
}

fn print(text: Str) {
  io.with_stdout(add => add(text)) catch e { fail OutputLost { cause: e } }
}

fn run(file: cli.FileOrDash, options: RunOptions) -> u8 {
  claim before simulation.Run.new(simulated) {
    last Plan.bench returned valid and identical(simulated, valid)
  }

  claim if succeeds {
    last simulation.simulate returned ran and result == if ran.verdict() == :passed { 0 } else { 1 }
  }

  combinations = read_plan(file)
  number = chosen_number(combinations, options.combination)
  outcome = simulation.simulate(combinations.bench(number))
  if options.json {
    print(report.as_json(outcome))
  } else {
    if combinations.is_varied() { print("Results of {combinations.describe(number)}\n\n") }
    print(report.text(outcome))
  }

  if outcome.verdict() == :passed { 0 } else { 1 }
}

fn rank(file: cli.FileOrDash, options: RankOptions) -> u8 {
  claim before Shortlist.of(_, measure, top) { measure == options.measure and top == options.top }
  claim if succeeds {
    last Shortlist.of(combinations, _, _) returned _
      and result
        == if ranking.score_all(combinations).all(score => score.verdict == :passed) {
          0
        } else {
          1
        }
  }

  worst = Shortlist.of(read_plan(file), options.measure, options.top)
  print(if options.json { worst.as_json() } else { worst.text() })
  if worst.passed == worst.combinations { 0 } else { 1 }
}

fn trace_run(file: cli.FileOrDash, options: TraceOptions) -> u8 {
  claim before simulation.Run.new(simulated) {
    last Plan.bench returned valid and identical(simulated, valid)
  }

  combinations = read_plan(file)
  setup = combinations.bench(chosen_number(combinations, options.combination))
  io.with_stdout(add => history.write(setup, options.interval, text => add(text))) catch e {
    fail OutputLost { cause: e }
  }

  0
}

fn complain(exit_code: u8, message: Str) -> u8 {
  io.report(exit_code, "pumpbench: {system.unquoted_line(message)}")
}

fn main() -> u8 {
  options = cli.read<Options>("pumpbench") catch e { return cli.report(e) }
  match options.command {
    :run(file, more) => run(file, more)
    :rank(file, more) => rank(file, more)
    :trace(file, more) => trace_run(file, more)
  } catch e {
    match e {
      Invalid(invalid) => complain(2, invalid.message)
      OutputLost(lost) => complain(3, "the output is incomplete: {lost.cause}")
    }
  }
}
