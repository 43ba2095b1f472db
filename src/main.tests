// These tests run the real main on a simulated machine, and try what each command prints and how it
// exits. Those in end_to_end/ do the same for one subject each.
import json
import server/scenarios { CommandResult, run_command, start_command }
import ./bench { Bench, Blockage }
import ./samples { factor, set_red, with_clamp, with_factors }

pub fn clamped(alarm_within_s: bench.Time) -> Bench {
  clamp = Blockage { line: "shared", at_s: 100, alarm_within_s, clear_after_alarm_s: 5 }
  with_clamp(samples.one_pump(), clamp)
}

// At the low rate, the clamp's alarm would come after the run's end.
fn varied() -> Text {
  rates = factor("rate", [
    ("high", set_red("rate_ml_h", "7.2")),
    ("low", set_red("rate_ml_h", "1.8")),
    ("medium", set_red("rate_ml_h", "3.6")),
  ])
  with_factors(clamped(300), [rates])
}

pub fn with_tool(scene: fn()) {
  files = [
    ("good.json", json.encode(clamped(400))),
    ("late.json", json.encode(clamped(300))),
    ("varied.json", varied()),
  ]
  scenarios.run(main, autostart: false, files: files.map(((name, text)) => (name, text[..])), scene)
}

pub fn expect_report(setup: Bench, exit_code: Int, stdout: Str) {
  with_tool(() => {
    expect run_command("run -", input: json.encode(setup)) == CommandResult { exit_code, stdout }
  })
}

test "run reports deliveries, alarms and each fluid's account" with scenarios {
  expected = """
    First drop at the outlet: 1.7 s

    pump  flow delay s  arrival delay s  backflow uL  foreign uL  peak mmHg
    red            1.7            434.4          0.0         0.0      300.1

    pump  at end  alarm s  steps  set uL  pumped uL  delivered uL  error %
    red   alarm     429.3  42930   600.0      429.3         329.3    -45.1

    blockage  line    alarm    from  at s  alarm delay s  limit s  cleared s
    clamp     shared  on time  red    100          329.3      400      434.3

    Surge after clamp: 330.1 uL (released: red 329.3, priming 0.8).

    fluid    loaded uL  in pumps uL  in shared line uL  delivered uL
    red        50100.0      49670.7              100.0         329.3
    priming      100.0          0.0                0.0         100.0

    pass

    """
  with_tool(() => {
    expect run_command("run good.json") == CommandResult { stdout: expected }
    expect run_command("run -", input: json.encode(clamped(400))).stdout == expected
  })
}

test "trace prints a row at each interval, and one at the end" with scenarios {
  expected = """
    time_s,mmhg_shared,steps_red,force_mmhg_red,mmhg_red,pumped_ul_red,delivered_ul_red,delivered_ul_priming
    0.000,0.000,0,0.000,0.000,0.000000,0.000000,0.000000
    250.000,137.021,25000,137.054,137.054,112.946114,0.000000,99.243999
    500.000,0.000,42930,0.000,0.000,429.299991,329.299990,100.000000
    600.000,0.000,42930,0.000,0.000,429.299991,329.299990,100.000000

    """
  with_tool(() => {
    expect run_command("trace good.json --every 250") == CommandResult { stdout: expected }
    expect run_command("trace good.json --every 0").exit_code == 2
  })
}

test "run and rank give their results as JSON, with exact volumes" with scenarios {
  with_tool(() => {
    ran = run_command("run late.json --json")
    outcome = json.parse(ran.stdout)
    expect ran.exit_code == 1 and outcome.at("verdict").text() == "late_alarm"
    expect outcome.at("blockages").item(0).at("alarm_delay_s").float() == 329.3
    expect outcome.at("fluids").item(0).at("delivered_ul").float() == 329.29999

    worst = json.parse(run_command("rank varied.json --json").stdout)
    first = worst.at("worst").item(0)
    expect worst.at("missed_alarm").int() == 1 and first.at("choices").at("rate").text() == "low"
    expect first.at("score").at("verdict").text() == "missed_alarm"
    expect first.at("score").at("alarm_delay_s").opt_float() is none
  })
}

test "a bench that fails exits with 1" with scenarios {
  with_tool(() => {
    late = run_command("run late.json")
    expect late.exit_code == 1 and late.stdout.ends_with("\nFAIL: late alarm\n")
  })
}

test "run and rank give a bench its worst verdict, and exit with 0 only for a pass" with scenarios {
  (setup, verdict) = match each(0..6) {
    0 => (clamped(400), "passed")
    1 => (samples.with_false_alarm(clamped(400)), "false_alarm")
    2 => (clamped(300), "late_alarm")
    3 => (samples.with_false_alarm(clamped(300)), "late_alarm")
    4 => (Bench { ..clamped(300), duration_s: 200 }, "missed_alarm")
    else => (samples.with_false_alarm(Bench { ..clamped(300), duration_s: 200 }), "missed_alarm")
  }

  exit_code = if verdict == "passed" { 0 } else { 1 }
  input = json.encode(Bench { ..setup, tick_s: 1 })
  with_tool(() => {
    for command in ["run -", "run - --json", "rank -", "rank - --json"] {
      expect run_command(command, input: input).exit_code == exit_code
    }

    expect json.parse(run_command("run - --json", input: input).stdout).at("verdict").text()
      == verdict
    counts = json.parse(run_command("rank - --json", input: input).stdout)
    for name in ["missed_alarm", "late_alarm", "false_alarm", "passed"] {
      expect counts.at(name).int() == if name == verdict { 1 } else { 0 }
    }
  })
}

test "input that can't be used exits with 2" with scenarios {
  with_tool(() => {
    expect run_command("run x")
      == CommandResult { exit_code: 2, stderr: "pumpbench: \"x\": no such file or folder\n" }
    expect run_command("run -", input: "\{}")
      == CommandResult { exit_code: 2, stderr: "pumpbench: duration_s: is needed\n" }
    expect run_command("").exit_code == 2
  })
}

test "a reader that goes away ends the tool with 141" with scenarios {
  with_tool(() => {
    process = start_command("run good.json")
    process.close_output()
    expect process.wait_for_exit(1m) == 141
  })
}
