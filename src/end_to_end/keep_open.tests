// Keep-open rates, as the commands report, rank and refuse them.
import json
import server/scenarios { CommandResult, run_command }
import ../bench { Bench, DoseCheck, Line, Pump }
import ../main { expect_report, with_tool }
import ../samples { factor, set_red, with_checks, with_factors }

// Red moves 1 uL a second until its stop, and then a tenth of that, in steps of 2 uL.
fn kept_open(stop_s: bench.Time, duration_s: bench.Period) -> Bench {
  var setup = samples.free_flowing(duration_s)
  edit red = setup.pumps["red"]
  red.drive.step_ul = 2
  red.stop_s = stop_s
  red.keep_open_ml_h = 0.36
  setup
}

test "a pump keeps its line open after its stop, and its set volume has both stretches"
    with scenarios {
  expected = """
    First drop at the outlet: 2 s

    pump  flow delay s  arrival delay s  backflow uL  foreign uL  peak mmHg
    red              2               12          0.0         0.0        0.0

    pump  at end     alarm s  steps  set uL  pumped uL  delivered uL  error %
    red   keep open        -     55   110.5      110.0         100.0     -9.5

    fluid    loaded uL  in pumps uL  in shared line uL  delivered uL
    red         1100.0        990.0               10.0         100.0
    priming       10.0          0.0                0.0          10.0

    pass

    """
  expect_report(kept_open(100, 205), 0, expected)
}

test "trace shows that half a step left at the stop counts toward the next" with scenarios {
  expected = """
    time_s,mmhg_shared,steps_red,force_mmhg_red,mmhg_red,pumped_ul_red,delivered_ul_red,delivered_ul_priming
    0.000,0.000,0,0.000,0.000,0.000000,0.000000,0.000000
    9.000,0.000,2,0.000,0.000,3.999999,0.000000,3.999998
    18.000,0.000,3,0.000,0.000,5.999999,0.000000,5.999998
    27.000,0.000,3,0.000,0.000,5.999999,0.000000,5.999998
    36.000,0.000,4,0.000,0.000,7.999999,0.000000,7.999998
    45.000,0.000,4,0.000,0.000,7.999999,0.000000,7.999998
    54.000,0.000,4,0.000,0.000,7.999999,0.000000,7.999998
    58.000,0.000,5,0.000,0.000,9.999999,0.000000,9.999998

    """
  with_tool(() => {
    expect run_command("trace - --every 9", input: json.encode(kept_open(5, 58)))
      == CommandResult { stdout: expected }
  })
}

test "a keep-open rate never speeds a pump up, or starts one whose rate is zero" with scenarios {
  expected = """
    First drop at the outlet: 20 s

    pump  flow delay s  arrival delay s  backflow uL  foreign uL  peak mmHg
    red             20              120          0.0         0.0        0.0
    blue             -                -          0.0         0.0        0.0

    pump  at end     alarm s  steps  set uL  pumped uL  delivered uL  error %
    red   keep open        -     10    20.5       20.0          10.0    -51.2
    blue  idle             -      0     0.0        0.0           0.0        -

    fluid    loaded uL  in pumps uL  in shared line uL  delivered uL
    red         1100.0       1080.0               10.0          10.0
    blue        1100.0       1100.0                0.0           0.0
    priming       10.0          0.0                0.0          10.0

    pass

    """
  var setup = kept_open(100, 205)
  red = Pump { ..setup.pumps["red"], rate_ml_h: 0.36, keep_open_ml_h: 3.6 }
  blue = Pump { ..red, rate_ml_h: 0, line: Line { ..red.line, valve_mmhg: 10.0 } }
  setup.pumps = Map.of_pairs([("red", red), ("blue", blue)])
  expect_report(setup, 0, expected)
}

test "a syringe can run out while its pump keeps the line open" with scenarios {
  expected = """
    First drop at the outlet: 2 s

    pump  flow delay s  arrival delay s  backflow uL  foreign uL  peak mmHg
    red              2               12          0.0         0.0        0.0

    pump  at end  alarm s  steps  set uL  pumped uL  delivered uL  error %
    red   empty         -     25    57.0       50.0          40.0    -29.8

    fluid    loaded uL  in pumps uL  in shared line uL  delivered uL
    red          150.0        100.0               10.0          40.0
    priming       10.0          0.0                0.0          10.0

    pass

    """
  var setup = kept_open(41, 201)
  setup.pumps["red"].syringe.volume_ml = 0.05
  expect_report(setup, 0, expected)
}

test "--json has the keep_open ending, and the exact set volume" with scenarios {
  expected = """
    \{
      "verdict": "passed",
      "first_drop_s": 12.000,
      "pumps": [
        \{
          "name": "red",
          "ending": "keep_open",
          "steps": 19,
          "set_ul": 38.194444,
          "pumped_ul": 37.999999,
          "delivered_ul": 27.999998,
          "error_percent": -26.691,
          "flow_delay_s": 2.000,
          "arrival_delay_s": 12.000,
          "backflow_ul": 0.000000,
          "foreign_ul": 0.000000,
          "peak_mmhg": 0.014193
        }
      ],
      "blockages": [],
      "fluids": [
        \{
          "name": "red",
          "loaded_ul": 1100.000000,
          "in_pumps_ul": 1062.000001,
          "in_shared_line_ul": 10.000001,
          "delivered_ul": 27.999998
        },
        \{
          "name": "priming",
          "loaded_ul": 10.000000,
          "in_pumps_ul": 0.000000,
          "in_shared_line_ul": 0.000000,
          "delivered_ul": 10.000000
        }
      ]
    }

    """
  var setup = kept_open(35, 130)
  setup.pumps["red"].start_s = 10
  setup.pumps["red"].keep_open_ml_h = 0.5
  with_tool(() => {
    expect run_command("run - --json", input: json.encode(setup))
      == CommandResult { stdout: expected }
  })
}

test "a dose check counts no window that ends after the stop" with scenarios {
  expected = """
    First drop at the outlet: 2 s

    pump  flow delay s  arrival delay s  backflow uL  foreign uL  peak mmHg
    red              2               12          0.0         0.0        0.0

    pump  at end     alarm s  steps  set uL  pumped uL  delivered uL  error %
    red   keep open        -     55   110.5      110.0         100.0     -9.5

    check   pump  dose    window s  lowest %  at s  highest %  at s  under limit %  over limit %  settled s
    steady  red   within        20       0.0    40        0.0    40              5             5         40

    fluid    loaded uL  in pumps uL  in shared line uL  delivered uL
    red         1100.0        990.0               10.0         100.0
    priming       10.0          0.0                0.0          10.0

    pass

    """
  steady = DoseCheck { pump: "red", window_s: 20, from_s: 40, under_percent: 5, over_percent: 5 }
  expect_report(with_checks(kept_open(100, 205), [("steady", steady)]), 0, expected)
}

test "vary sets and removes a keep-open rate" with scenarios {
  expected = """
    Of 4 combinations, 0 missed an alarm, 0 alarmed late, 0 alarmed falsely and 4 passed.

    number  verdict  keep open  alarm delay s  surge uL  error %  arrival delay s
    3       pass     zero                   -         -   -100.0            never
    4       pass     none                   -         -   -100.0            never
    1       pass     0.36 mL/h              -         -    -64.3               57
    2       pass     1.2 mL/h               -         -    -29.4               22

    """
  rates = factor("keep open", [
    ("0.36 mL/h", `{}`),
    ("1.2 mL/h", set_red("keep_open_ml_h", "1.2")),
    ("zero", set_red("keep_open_ml_h", "0")),
    ("none", set_red("keep_open_ml_h", "null")),
  ])
  input = with_factors(kept_open(7, 105), [rates])
  with_tool(() => {
    expect run_command("rank - --by startup", input: input) == CommandResult { stdout: expected }
  })
}

test "a keep-open rate with no stop is refused, by its pump's name" with scenarios {
  var setup = samples.free_flowing(205)
  setup.pumps["saline"] = Pump { ..setup.pumps["red"], stop_s: 7, keep_open_ml_h: 0.36 }
  setup.pumps["red"].stop_s = 100

  // No Pump can be built that way, so saline's stop is cut from the text.
  input = json.encode(setup).replace(`"stop_s":7.000,`, "")
  stderr = "pumpbench: pumps.saline: keep_open_ml_h needs a stop_s\n"
  command = each("run -", "rank -", "trace -")
  with_tool(() => {
    expect run_command(command, input: input) == CommandResult { exit_code: 2, stderr }
  })
}
