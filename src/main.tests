// These tests run the real main on a simulated machine, and try what each command prints and how it
// exits. Those in end_to_end/ do the same for one subject each.
import json
import server/scenarios { CommandResult, run_command, start_command }
import ./bench { Bench, Blockage, DoseCheck, Pump }
import ./samples { factor, set_red, with_checks, with_clamp, with_factors }

fn clamped(alarm_within_s: bench.Time) -> Bench {
  clamp = Blockage { line: "shared", at_s: 100, alarm_within_s, clear_after_alarm_s: 5 }
  with_clamp(samples.one_pump(), clamp)
}

// At the low rate, the clamp's alarm would come after the run's end.
fn varied() -> Text {
  rates = factor("rate", [
    ("high", set_red("rate_ml_h", "7.2")),
    ("low", set_red("rate_ml_h", "1.8")),
    ("medium", set_red("rate_ml_h", "3.6")),
  ])
  with_factors(clamped(300), [rates])
}

pub fn with_tool(scene: fn()) {
  files = [
    ("good.json", json.encode(clamped(400))),
    ("late.json", json.encode(clamped(300))),
    ("varied.json", varied()),
  ]
  scenarios.run(main, autostart: false, files: files.map(((name, text)) => (name, text[..])), scene)
}

pub fn expect_report(setup: Bench, exit_code: Int, stdout: Str) {
  with_tool(() => {
    expect run_command("run -", input: json.encode(setup)) == CommandResult { exit_code, stdout }
  })
}

test "run reports deliveries, alarms and each fluid's account" with scenarios {
  expected = """
    First drop at the outlet: 1.7 s

    pump  flow delay s  arrival delay s  backflow uL  foreign uL  peak mmHg
    red            1.7            434.4          0.0         0.0      300.1

    pump  at end  alarm s  steps  set uL  pumped uL  delivered uL  error %
    red   alarm     429.3  42930   600.0      429.3         329.3    -45.1

    blockage  line    alarm    from  at s  alarm delay s  limit s  cleared s
    clamp     shared  on time  red    100          329.3      400      434.3

    Surge after clamp: 330.1 uL (released: red 329.3, priming 0.8).

    fluid    loaded uL  in pumps uL  in shared line uL  delivered uL
    red        50100.0      49670.7              100.0         329.3
    priming      100.0          0.0                0.0         100.0

    pass

    """
  with_tool(() => {
    expect run_command("run good.json") == CommandResult { stdout: expected }
    expect run_command("run -", input: json.encode(clamped(400))).stdout == expected
  })
}

test "trace prints a row at each interval, and one at the end" with scenarios {
  expected = """
    time_s,mmhg_shared,steps_red,force_mmhg_red,mmhg_red,pumped_ul_red,delivered_ul_red,delivered_ul_priming
    0.000,0.000,0,0.000,0.000,0.000000,0.000000,0.000000
    250.000,137.021,25000,137.054,137.054,112.946114,0.000000,99.243999
    500.000,0.000,42930,0.000,0.000,429.299991,329.299990,100.000000
    600.000,0.000,42930,0.000,0.000,429.299991,329.299990,100.000000

    """
  with_tool(() => {
    expect run_command("trace good.json --every 250") == CommandResult { stdout: expected }
    expect run_command("trace good.json --every 0").exit_code == 2
  })
}

test "a file that varies its bench is run one combination at a time" with scenarios {
  with_tool(() => {
    low = run_command("run varied.json -c 2")
    expect low.stdout.starts_with("Results of combination 2 (rate: low)\n\n")
    expect low.exit_code == 1 and low.stdout.ends_with("\nFAIL: missed alarm\n")
    expect run_command("trace varied.json -c 3") == run_command("trace late.json")

    stderr = "pumpbench: choose a combination from 1 to 3 with --combination\n"
    for option in ["", " -c 0", " -c 4"] {
      expect run_command("run varied.json{option}") == CommandResult { exit_code: 2, stderr }
    }
  })
}

test "rank lists a missed alarm, then a late one, then a pass" with scenarios {
  expected = """
    Of 3 combinations, 1 missed an alarm, 1 alarmed late, 0 alarmed falsely and 1 passed.

    number  verdict             rate    alarm delay s  surge uL  error %  arrival delay s
    2       FAIL: missed alarm  low             never         -   -100.0            never
    3       FAIL: late alarm    medium          329.3     330.1    -45.1            434.4
    1       pass                high            164.3     330.1    -64.3             51.3

    """
  with_tool(() => {
    expect run_command("rank varied.json") == CommandResult { exit_code: 1, stdout: expected }
    expect run_command("rank varied.json --by surge --top 1").stdout
        .lines()
        .map(line => line.words().first() else "")
      == ["Of", "", "number", "2"]
    expect run_command("rank good.json").exit_code == 0
    expect run_command("rank varied.json --top 0").exit_code == 2
  })
}

// All four pass, and each is the worst by the measure that it's named after.
const four_ways = factor("worst by", [
  ("startup", set_red("drive", `{"slack_ul": 20}`)),
  ("delivery", `{"duration_s": 900}`),
  ("surge", set_red("alarm_mmhg", "320")),
  ("alarm", `{"blockages": {"clamp": {"alarm_within_s": 340}}}`),
])

test "rank --by selects and orders by that measure" with scenarios {
  (option, expected) = each(
    ("", ["alarm", "surge"]),
    (" --by alarm", ["alarm", "surge"]),
    (" --by surge", ["surge", "alarm"]),
    (" --by delivery", ["delivery", "startup"]),
    (" --by startup", ["startup", "alarm"]),
  )
  var setup = Bench { ..clamped(400), tick_s: 1 }
  setup.blockages["clamp"].at_s = 200
  with_tool(() => {
    ranked = run_command("rank - --json --top 2{option}", input: with_factors(setup, [four_ways]))
    listing = json.parse(ranked.stdout)
    expect ranked.exit_code == 0 and listing.at("passed").int() == 4
    for at, name in expected {
      expect listing.at("worst").item(at).at("choices").at("worst by").text() == name
    }
  })
}

test "rank counts every verdict, and a short list keeps the missed alarms" with scenarios {
  patches = [
    `{"pumps": {"blue": null}}`,
    `{}`,
    `{"blockages": {"clamp": {"alarm_within_s": 1}}}`,
    `{"duration_s": 200}`,
  ]

  // The worse a verdict is, the later it comes and the fewer have it.
  choices = List.filled_by(10, at => ("{at}", copy patches[[0, 0, 0, 0, 1, 1, 1, 2, 2, 3][at]]))
  setup = Bench { ..samples.with_false_alarm(clamped(400)), tick_s: 1 }
  input = with_factors(setup, [factor("case", choices)])
  measure = each(Measure.all)
  with_tool(() => {
    lines = run_command("rank - --top 4 --by {measure.name}", input: input).stdout
      .lines()
      .map(line => copy line)
    expect lines[0]
      == "Of 10 combinations, 1 missed an alarm, 2 alarmed late, 3 alarmed falsely and 4 passed."
    expect lines[3..].map(line => line.cut(' ').0) == ["10", "8", "9", "5"]
  })
}

test "one invalid combination stops rank, and the first is named" with scenarios {
  input = with_factors(clamped(400), [four_ways.replace("320", "-1").replace("340", "-1")])
  stderr = "pumpbench: combination 3 (worst by: surge): pumps.red.alarm_mmhg: must be 0 to 100000\n"
  with_tool(() => {
    expect run_command("rank -", input: input) == CommandResult { exit_code: 2, stderr }
  })
}

test "--json has the same results, with exact volumes" with scenarios {
  with_tool(() => {
    ran = run_command("run late.json --json")
    outcome = json.parse(ran.stdout)
    expect ran.exit_code == 1 and outcome.at("verdict").text() == "late_alarm"
    expect outcome.at("blockages").item(0).at("alarm_delay_s").float() == 329.3
    expect outcome.at("fluids").item(0).at("delivered_ul").float() == 329.29999

    worst = json.parse(run_command("rank varied.json --json").stdout)
    first = worst.at("worst").item(0)
    expect worst.at("missed_alarm").int() == 1 and first.at("choices").at("rate").text() == "low"
    expect first.at("score").at("verdict").text() == "missed_alarm"
    expect first.at("score").at("alarm_delay_s").opt_float() is none
  })
}

test "a bench that fails exits with 1" with scenarios {
  with_tool(() => {
    late = run_command("run late.json")
    expect late.exit_code == 1 and late.stdout.ends_with("\nFAIL: late alarm\n")
  })
}

test "run and rank give a bench its worst verdict, and exit with 0 only for a pass" with scenarios {
  (setup, verdict) = match each(0..6) {
    0 => (clamped(400), "passed")
    1 => (samples.with_false_alarm(clamped(400)), "false_alarm")
    2 => (clamped(300), "late_alarm")
    3 => (samples.with_false_alarm(clamped(300)), "late_alarm")
    4 => (Bench { ..clamped(300), duration_s: 200 }, "missed_alarm")
    else => (samples.with_false_alarm(Bench { ..clamped(300), duration_s: 200 }), "missed_alarm")
  }

  exit_code = if verdict == "passed" { 0 } else { 1 }
  input = json.encode(Bench { ..setup, tick_s: 1 })
  with_tool(() => {
    for command in ["run -", "run - --json", "rank -", "rank - --json"] {
      expect run_command(command, input: input).exit_code == exit_code
    }

    expect json.parse(run_command("run - --json", input: input).stdout).at("verdict").text()
      == verdict
    counts = json.parse(run_command("rank - --json", input: input).stdout)
    for name in ["missed_alarm", "late_alarm", "false_alarm", "passed"] {
      expect counts.at(name).int() == if name == verdict { 1 } else { 0 }
    }
  })
}

test "input that can't be used exits with 2" with scenarios {
  with_tool(() => {
    expect run_command("run x")
      == CommandResult { exit_code: 2, stderr: "pumpbench: \"x\": no such file or folder\n" }
    expect run_command("run -", input: "\{}")
      == CommandResult { exit_code: 2, stderr: "pumpbench: duration_s: is needed\n" }
    expect run_command("").exit_code == 2
  })
}

test "a reader that goes away ends the tool with 141" with scenarios {
  with_tool(() => {
    process = start_command("run good.json")
    process.close_output()
    expect process.wait_for_exit(1m) == 141
  })
}

// Its one choice is a whole copy of the bench's pumps.
fn model_factor(setup: Bench) -> Text {
  pumps = samples.as_tree(setup).get("pumps") else panic("a bench has pumps")
  factor("model", [("A", "\{\"pumps\": {pumps.json()}}")])
}

const rate_factor = factor("rate", [
  ("0.36 mL/h", set_red("rate_ml_h", "0.36")),
  ("7.2 mL/h", set_red("rate_ml_h", "7.2")),
])

test "a rate that a later copy of its pump overrides is refused" with scenarios {
  input =
    with_factors(samples.lightly_clamped(), [rate_factor, model_factor(samples.lightly_clamped())])
  stderr = "pumpbench: combination 1 (rate: 0.36 mL/h, model: A): "
    + "vary.rate.0.36 mL/h: is overridden by later choices\n"
  command = each("rank -", "run - -c 1", "trace - -c 1")
  with_tool(() => {
    expect run_command(command, input: input) == CommandResult { exit_code: 2, stderr }
  })
}

test "so is the removal of a pump that comes back, but the other combination runs" with scenarios {
  var setup = samples.lightly_clamped()
  setup.pumps["blue"] = Pump { ..setup.pumps["red"], alarm_mmhg: 500.0 }
  neighbor = `"neighbor": {"alone": {"pumps": {"blue": null}}, "with blue": {}}`
  input = with_factors(setup, [neighbor, model_factor(setup)])
  stderr = "pumpbench: combination 1 (neighbor: alone, model: A): "
    + "vary.neighbor.alone: is overridden by later choices\n"
  command = each("run", "trace")
  with_tool(() => {
    expect run_command("{command} - --combination 1", input: input)
      == CommandResult { exit_code: 2, stderr }
    expect run_command("{command} - --combination 2", input: input).exit_code == 0
  })
}

test "a later factor may replace part of a choice, or remove all that it set" with scenarios {
  expected = """
    Of 4 combinations, 1 missed an alarm, 0 alarmed late, 0 alarmed falsely, 0 had a dose error and 3 passed.

    number  verdict             model  rate       clamp on  clamped  alarm delay s  surge uL  error %  arrival delay s  dose error %
    1       FAIL: missed alarm  A      0.36 mL/h  red       yes              never         -   -100.0            never        -100.0
    3       pass                A      7.2 mL/h   red       yes                 50     100.0    -63.8                6        -100.0
    2       pass                A      0.36 mL/h  red       no                   -         -    -25.0              120           0.0
    4       pass                A      7.2 mL/h   red       no                   -         -     -1.3                6           0.0

    """
  late = DoseCheck { pump: "red", window_s: 100, from_s: 300, to_s: 400, over_percent: 10 }
  var setup = with_checks(samples.lightly_clamped(), [("late", late)])
  setup.pumps["red"].stop_s = 400
  input = with_factors(setup, [
    model_factor(samples.lightly_clamped()),
    rate_factor,
    `"clamp on": {"red": {"blockages": {"clamp": {"line": "red"}}}}`,
    `"clamped": {"yes": {}, "no": {"blockages": null}}`,
  ])
  with_tool(() => {
    expect run_command("rank -", input: input) == CommandResult { exit_code: 1, stdout: expected }
  })
}
