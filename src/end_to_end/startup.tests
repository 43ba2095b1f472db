// Startup delays, as the commands report and rank them.
import json
import server/scenarios { CommandResult, run_command }
import ../bench { Bench, Pump }
import ../main { expect_report, with_tool }
import ../samples { factor, with_factors }

// The surge washes some of blue's fluid out before it starts, and it then has much slack to take
// up.
fn washed_out() -> Bench {
  var setup = Bench { ..samples.lightly_clamped(), duration_s: 800 }
  setup.shared_line.resistance_mmhg_per_ml_h = 1.0
  setup.pumps["red"].line.resistance_mmhg_per_ml_h = 1.0
  setup.pumps["red"].alarm_mmhg = 41.0
  var blue = Pump { ..setup.pumps["red"], alarm_mmhg: 500.0, start_s: 400 }
  blue.drive.slack_ul = 200
  blue.line.volume_ul = 5
  setup.pumps["blue"] = blue
  setup
}

test "an arrival delay leaves out fluid that passed before the pump's start" with scenarios {
  expected = """
    First drop at the outlet: 7.5 s

    pump  flow delay s  arrival delay s  backflow uL  foreign uL  peak mmHg
    red            5.5             26.9          7.2         6.7       41.2
    blue         205.5            210.6         77.7        77.7       38.8

    pump  at end   alarm s  steps  set uL  pumped uL  delivered uL  error %
    red   alarm        239    239   800.0      231.8         185.4    -76.8
    blue  running        -    400   400.0      185.1         221.2    -44.7

    blockage  line    alarm    from  at s  alarm delay s  limit s  cleared s
    clamp     shared  on time  red    100            139      150        249

    Surge after clamp: 161.1 uL (released: red 101.5, blue 59.7, priming 0.0).

    fluid    loaded uL  in pumps uL  in shared line uL  delivered uL
    red         1100.0        914.0                0.7         185.4
    blue        1005.0        774.1                9.7         221.2
    priming       10.0          0.0                0.0          10.0

    pass

    """
  expect_report(washed_out(), 0, expected)
}

test "a pump never arrived if all of its fluid passed before its start" with scenarios {
  input = json.encode(Bench { ..washed_out(), duration_s: 600 })
  with_tool(() => {
    blue = json.parse(run_command("run - --json", input: input).stdout).tree().at("pumps").item(1)
    expect blue.at("arrival_delay_s").opt_float() is none and blue.at("delivered_ul").float() > 50.0
    expect run_command("rank - --by startup", input: input).stdout.ends_with(" never\n")
  })
}

test "backflow doesn't hide the slowest startup from rank" with scenarios {
  expected = """
    Of 2 combinations, 0 missed an alarm, 0 alarmed late, 0 alarmed falsely and 2 passed.

    number  verdict  blue                   alarm delay s  surge uL  error %  arrival delay s
    2       pass     200 uL slack                     139     161.1    -76.8            210.6
    1       pass     valve and 50 uL slack             71      86.2    -78.6             76.9

    """
  valve = `{"pumps": {"blue": {"drive": {"slack_ul": 50}, "line": {"valve_mmhg": 0}}}}`
  blues = factor("blue", [("valve and 50 uL slack", valve), ("200 uL slack", `{}`)])
  with_tool(() => {
    expect run_command("rank - --by startup", input: with_factors(washed_out(), [blues]))
      == CommandResult { stdout: expected }
  })
}
