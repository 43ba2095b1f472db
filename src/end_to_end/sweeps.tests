// Files that vary their bench: which combinations run, and the order in which rank lists them.
import json
import server/scenarios { CommandResult, run_command }
import ../bench { Bench, DoseCheck, Pump }
import ../main { clamped, with_tool }
import ../ranking { Measure }
import ../samples { factor, set_red, with_checks, with_factors }

test "a file that varies its bench is run one combination at a time" with scenarios {
  with_tool(() => {
    low = run_command("run varied.json -c 2")
    expect low.stdout.starts_with("Results of combination 2 (rate: low)\n\n")
    expect low.exit_code == 1 and low.stdout.ends_with("\nFAIL: missed alarm\n")
    expect run_command("trace varied.json -c 3") == run_command("trace late.json")

    stderr = "pumpbench: choose a combination from 1 to 3 with --combination\n"
    for option in ["", " -c 0", " -c 4"] {
      expect run_command("run varied.json{option}") == CommandResult { exit_code: 2, stderr }
    }
  })
}

// Slack and a longer shared line each keep some of red's fluid from the outlet.
fn slack_and_line() -> Text {
  with_factors(samples.free_flowing(210.5, syringe_ml: 2), [
    factor("slack", [("none", `{}`), ("30 uL", set_red("drive", `{"slack_ul": 30}`))]),
    factor("shared line", [("10 uL", `{}`), ("50 uL", `{"shared_line": {"volume_ul": 50}}`)]),
  ])
}

test "trace has to be told which of several combinations to run" with scenarios {
  stderr = "pumpbench: choose a combination from 1 to 4 with --combination\n"
  with_tool(() => {
    expect run_command("trace -", input: slack_and_line()) == CommandResult { exit_code: 2, stderr }
  })
}

test "rank --by delivery lists the largest errors, and counts the combinations it leaves out"
    with scenarios {
  expected = """
    Of 4 combinations, 0 missed an alarm, 0 alarmed late, 0 alarmed falsely and 4 passed.

    number  verdict  slack  shared line  alarm delay s  surge uL  error %  arrival delay s
    4       pass     30 uL  50 uL                    -         -    -38.2               82
    2       pass     none   50 uL                    -         -    -24.0               52
    3       pass     30 uL  10 uL                    -         -    -19.2               42

    """
  with_tool(() => {
    expect run_command("rank - --by delivery --top 3", input: slack_and_line())
      == CommandResult { stdout: expected }
  })
}

test "rank lists a missed alarm, then a late one, then a pass" with scenarios {
  expected = """
    Of 3 combinations, 1 missed an alarm, 1 alarmed late, 0 alarmed falsely and 1 passed.

    number  verdict             rate    alarm delay s  surge uL  error %  arrival delay s
    2       FAIL: missed alarm  low             never         -   -100.0            never
    3       FAIL: late alarm    medium          329.3     330.1    -45.1            434.4
    1       pass                high            164.3     330.1    -64.3             51.3

    """
  with_tool(() => {
    expect run_command("rank varied.json") == CommandResult { exit_code: 1, stdout: expected }
    expect run_command("rank varied.json --by surge --top 1").stdout
        .lines()
        .map(line => line.words().first() else "")
      == ["Of", "", "number", "2"]
    expect run_command("rank good.json").exit_code == 0
    expect run_command("rank varied.json --top 0").exit_code == 2
  })
}

// All four pass, and each is the worst by the measure that it's named after.
const four_ways = factor("worst by", [
  ("startup", set_red("drive", `{"slack_ul": 20}`)),
  ("delivery", `{"duration_s": 900}`),
  ("surge", set_red("alarm_mmhg", "320")),
  ("alarm", `{"blockages": {"clamp": {"alarm_within_s": 340}}}`),
])

test "rank selects and orders by the measure that --by names" with scenarios {
  (option, expected) = each(
    ("", ["alarm", "surge"]),
    (" --by alarm", ["alarm", "surge"]),
    (" --by surge", ["surge", "alarm"]),
    (" --by delivery", ["delivery", "startup"]),
    (" --by startup", ["startup", "alarm"]),
  )
  var setup = Bench { ..clamped(400), tick_s: 1 }
  setup.blockages["clamp"].at_s = 200
  with_tool(() => {
    ranked = run_command("rank - --json --top 2{option}", input: with_factors(setup, [four_ways]))
    listing = json.parse(ranked.stdout)
    expect ranked.exit_code == 0 and listing.at("passed").int() == 4
    for at, name in expected {
      expect listing.at("worst").item(at).at("choices").at("worst by").text() == name
    }
  })
}

test "rank counts every verdict, and a short list keeps the missed alarms" with scenarios {
  patches = [
    `{"pumps": {"blue": null}}`,
    `{}`,
    `{"blockages": {"clamp": {"alarm_within_s": 1}}}`,
    `{"duration_s": 200}`,
  ]

  // The worse a verdict is, the later it comes and the fewer have it.
  choices = List.filled_by(10, at => ("{at}", copy patches[[0, 0, 0, 0, 1, 1, 1, 2, 2, 3][at]]))
  setup = Bench { ..samples.with_false_alarm(clamped(400)), tick_s: 1 }
  input = with_factors(setup, [factor("case", choices)])
  measure = each(Measure.all)
  with_tool(() => {
    lines = run_command("rank - --top 4 --by {measure.name}", input: input).stdout
      .lines()
      .map(line => copy line)
    expect lines[0]
      == "Of 10 combinations, 1 missed an alarm, 2 alarmed late, 3 alarmed falsely and 4 passed."
    expect lines[3..].map(line => line.cut(' ').0) == ["10", "8", "9", "5"]
  })
}

test "one invalid combination stops rank, and the first is named" with scenarios {
  input = with_factors(clamped(400), [four_ways.replace("320", "-1").replace("340", "-1")])
  stderr = "pumpbench: combination 3 (worst by: surge): pumps.red.alarm_mmhg: must be 0 to 100000\n"
  with_tool(() => {
    expect run_command("rank -", input: input) == CommandResult { exit_code: 2, stderr }
  })
}

test "a misspelled null is refused, even if the combination that's asked for doesn't have it"
    with scenarios {
  var setup = samples.free_flowing(100, syringe_ml: 2)
  setup.shared_line.valve_mmhg = 20.0
  valves = factor("valve", [("fitted", `{}`), ("none", `{"shared_line": {"valve_mmgh": null}}`)])
  stderr = "pumpbench: vary.valve.none.shared_line.valve_mmgh: there's no such field to remove\n"
  with_tool(() => {
    expect run_command("run - --combination 1", input: with_factors(setup, [valves]))
      == CommandResult { exit_code: 2, stderr }
  })
}

// Its one choice is a whole copy of the bench's pumps.
fn model_factor(setup: Bench) -> Text {
  pumps = samples.as_tree(setup).get("pumps") else panic("a bench has pumps")
  factor("model", [("A", "\{\"pumps\": {pumps.json()}}")])
}

const rate_factor = factor("rate", [
  ("0.36 mL/h", set_red("rate_ml_h", "0.36")),
  ("7.2 mL/h", set_red("rate_ml_h", "7.2")),
])

test "a rate that a later copy of its pump overrides is refused" with scenarios {
  input =
    with_factors(samples.lightly_clamped(), [rate_factor, model_factor(samples.lightly_clamped())])
  stderr = "pumpbench: combination 1 (rate: 0.36 mL/h, model: A): "
    + "vary.rate.0.36 mL/h: is overridden by later choices\n"
  command = each("rank -", "run - -c 1", "trace - -c 1")
  with_tool(() => {
    expect run_command(command, input: input) == CommandResult { exit_code: 2, stderr }
  })
}

test "removing a pump that comes back is refused, but the other combination runs" with scenarios {
  var setup = samples.lightly_clamped()
  setup.pumps["blue"] = Pump { ..setup.pumps["red"], alarm_mmhg: 500.0 }
  neighbor = `"neighbor": {"alone": {"pumps": {"blue": null}}, "with blue": {}}`
  input = with_factors(setup, [neighbor, model_factor(setup)])
  stderr = "pumpbench: combination 1 (neighbor: alone, model: A): "
    + "vary.neighbor.alone: is overridden by later choices\n"
  command = each("run", "trace")
  with_tool(() => {
    expect run_command("{command} - --combination 1", input: input)
      == CommandResult { exit_code: 2, stderr }
    expect run_command("{command} - --combination 2", input: input).exit_code == 0
  })
}

test "a choice that's overridden in one combination takes effect in another" with scenarios {
  expected = """
    Results of combination 2 (rate: 7.2 mL/h, model: B)

    First drop at the outlet: 29.5 s

    pump  flow delay s  arrival delay s  backflow uL  foreign uL  peak mmHg
    red           18.5             34.5          0.0         0.0       20.2

    pump  at end   alarm s  steps  set uL  pumped uL  delivered uL  error %
    red   running        -    600   600.0      544.6         532.6    -11.2

    fluid    loaded uL  in pumps uL  in shared line uL  delivered uL
    red         2100.0       1555.4               12.0         532.6
    priming       10.0          0.0                0.0          10.0

    pass

    """
  var setup = samples.free_flowing(300, syringe_ml: 2)
  setup.shared_line.valve_mmhg = 20.2
  edit red = setup.pumps["red"]
  red.drive.slack_ul = 5
  red.syringe.static_friction_mmhg = 10.0
  red.syringe.sliding_friction_mmhg = 10.0
  input = with_factors(setup, [
    factor("rate", [("7.2 mL/h", set_red("rate_ml_h", "7.2"))]),
    factor("model", [("A", set_red("rate_ml_h", "3.6")), ("B", `{}`)]),
  ])
  with_tool(() => {
    expect run_command("run - --combination 2", input: input) == CommandResult { stdout: expected }
  })
}

test "a later factor may replace part of a choice, or remove all that it set" with scenarios {
  expected = """
    Of 4 combinations, 1 missed an alarm, 0 alarmed late, 0 alarmed falsely, 0 had a dose error and 3 passed.

    number  verdict             model  rate       clamp on  clamped  alarm delay s  surge uL  error %  arrival delay s  dose error %
    1       FAIL: missed alarm  A      0.36 mL/h  red       yes              never         -   -100.0            never        -100.0
    3       pass                A      7.2 mL/h   red       yes                 50     100.0    -63.8                6        -100.0
    2       pass                A      0.36 mL/h  red       no                   -         -    -25.0              120           0.0
    4       pass                A      7.2 mL/h   red       no                   -         -     -1.3                6           0.0

    """
  late = DoseCheck { pump: "red", window_s: 100, from_s: 300, to_s: 400, over_percent: 10 }
  var setup = with_checks(samples.lightly_clamped(), [("late", late)])
  setup.pumps["red"].stop_s = 400
  input = with_factors(setup, [
    model_factor(samples.lightly_clamped()),
    rate_factor,
    `"clamp on": {"red": {"blockages": {"clamp": {"line": "red"}}}}`,
    `"clamped": {"yes": {}, "no": {"blockages": null}}`,
  ])
  with_tool(() => {
    expect run_command("rank -", input: input) == CommandResult { exit_code: 1, stdout: expected }
  })
}
