// Dose checks, as the commands report, rank and refuse them.
import json
import server/scenarios { CommandResult, run_command }
import ../bench { Bench, Blockage, DoseCheck, Drive, Line, Pump, Syringe }
import ../main { expect_report, with_tool }
import ../samples { factor, set_red, with_checks, with_factors }

const two_pumps: [u8] = embed "../../examples/two-pumps.json"

test "dose checks show what the two-pump example's one error hides" with scenarios {
  set_time_limit(120s)
  expected = """
    First drop at the outlet: 250.5 s

    pump  flow delay s  arrival delay s  backflow uL  foreign uL  peak mmHg
    red          246.7           1316.2          1.5         1.8      332.1
    blue        1238.7           2138.5        304.1       303.1      333.1

    pump  at end   alarm s  steps  set uL  pumped uL  delivered uL  error %
    red   alarm    10011.6   5562  4000.0     2715.0        2684.9    -32.9
    blue  running        -   1600   800.0      733.7         463.7    -42.0

    blockage  line    alarm    from  at s  alarm delay s  limit s  cleared s
    clamp     shared  on time  red   7200         2811.6     3600    10071.6

    Surge after clamp: 947.2 uL (released: red 888.7, blue 68.5, priming 0.0).

    check        pump  dose    window s  lowest %     at s  highest %     at s  under limit %  over limit %  settled s
    red 2 min    red   within       120      -4.3   5135.9        4.0   6415.3              8             8       3600
    red 31 min   red   within      1860      -0.2   5136.5        0.3   4674.5           2.25          2.25       3600
    blue start   blue  UNDER        660    -100.0        0        2.4   2244.3             10            10     2078.3
    red release  red   OVER         120    -100.0     7200     2559.9  10071.6              -           100    10111.1
    blue after   blue  UNDER       1860     -51.5  11090.9      -48.3  10817.9             25             -      never

    fluid    loaded uL  in pumps uL  in shared line uL  delivered uL
    red        50900.0      48184.0               31.0        2684.9
    blue       50900.0      50167.3              269.0         463.7
    priming      300.0          0.0                0.0         300.0

    FAIL: dose error

    """
  red = DoseCheck {
    pump: "red",
    window_s: 120,
    from_s: 3600,
    to_s: 7200,
    under_percent: 8,
    over_percent: 8,
  }

  setup = with_checks(json.decode<Bench>(two_pumps), [
    ("red 2 min", red),
    ("red 31 min", DoseCheck { ..red, window_s: 1860, under_percent: 2.25, over_percent: 2.25 }),
    (
      "blue start",
      DoseCheck { pump: "blue", window_s: 660, to_s: 7200, under_percent: 10, over_percent: 10 },
    ),
    ("red release", DoseCheck { pump: "red", window_s: 120, from_s: 7200, over_percent: 100 }),
    ("blue after", DoseCheck { pump: "blue", window_s: 1860, from_s: 10_800, under_percent: 25 }),
  ])
  expect_report(setup, 1, expected)
}

// Nothing stretches, so 3 uL pass the outlet every third second.
fn rigid(checks: [(Str, DoseCheck)]) -> Bench {
  line = Line { ..samples.line(), compliance_ul_per_mmhg: 0.0001, resistance_mmhg_per_ml_h: 0.0001 }
  var red = Pump { ..samples.pump(3.6), alarm_mmhg: 100_000.0, line }
  red.drive = Drive { step_ul: 3, compliance_ul_per_mmhg: 0.0001 }
  red.syringe = Syringe { ..red.syringe, volume_ml: 10, compliance_ul_per_mmhg: 0.0001 }
  pumps: Map<Text, Pump> = Map.of_pairs([("red", red)])
  with_checks(
    Bench { duration_s: 100, tick_s: 1, pumps, shared_line: Line { ..line, volume_ul: 6 } },
    checks,
  )
}

const edge = DoseCheck {
  pump: "red",
  window_s: 10,
  from_s: 30,
  under_percent: 10,
  over_percent: 20,
}

test "a dose that's exactly at its limits passes, and --json has its check" with scenarios {
  expected = """
    \{
      "verdict": "passed",
      "first_drop_s": 3.000,
      "pumps": [
        \{
          "name": "red",
          "ending": "running",
          "steps": 33,
          "set_ul": 100.000000,
          "pumped_ul": 98.999999,
          "delivered_ul": 92.999998,
          "error_percent": -7.000,
          "flow_delay_s": 3.000,
          "arrival_delay_s": 9.000,
          "backflow_ul": 0.000000,
          "foreign_ul": 0.000000,
          "peak_mmhg": 0
        }
      ],
      "blockages": [],
      "dose_checks": [
        \{
          "name": "edge",
          "pump": "red",
          "window_s": 10.000,
          "under_percent": 10.000,
          "over_percent": 20.000,
          "dose": "within",
          "lowest_percent": -10.000,
          "lowest_at_s": 30.000,
          "highest_percent": 20.000,
          "highest_at_s": 32.000,
          "settled_s": 30.000
        }
      ],
      "fluids": [
        \{
          "name": "red",
          "loaded_ul": 10100.000000,
          "in_pumps_ul": 10001.000001,
          "in_shared_line_ul": 6.000001,
          "delivered_ul": 92.999998
        },
        \{
          "name": "priming",
          "loaded_ul": 6.000000,
          "in_pumps_ul": 0.000000,
          "in_shared_line_ul": 0.000000,
          "delivered_ul": 6.000000
        }
      ]
    }

    """
  with_tool(() => {
    expect run_command("run - --json", input: json.encode(rigid([("edge", edge)])))
      == CommandResult { stdout: expected }

    unchecked = run_command("run - --json", input: json.encode(rigid([]))).stdout
    expect unchecked.contains("\n  \"blockages\": [],\n  \"fluids\": [\n")
  })
}

test "a dose is judged before it's rounded" with scenarios {
  expected = """
    First drop at the outlet: 3 s

    pump  flow delay s  arrival delay s  backflow uL  foreign uL  peak mmHg
    red              3                9          0.0         0.0        0.0

    pump  at end   alarm s  steps  set uL  pumped uL  delivered uL  error %
    red   running        -     33   100.0       99.0          93.0     -7.0

    check        pump  dose    window s  lowest %  at s  highest %  at s  under limit %  over limit %  settled s
    unrounded    red   OVER           7     -14.3    30       28.6    32              -        28.571         93
    just enough  red   within         7     -14.3    30       28.6    32         14.286        28.572         30
    both         red   BOTH          10     -10.0    30       20.0    32          9.999        19.999      never
    one window   red   within        30       0.0    70        0.0    70              0             0         70

    fluid    loaded uL  in pumps uL  in shared line uL  delivered uL
    red        10100.0      10001.0                6.0          93.0
    priming        6.0          0.0                0.0           6.0

    FAIL: dose error

    """
  setup = rigid([
    ("unrounded", DoseCheck { ..edge, window_s: 7, under_percent: none, over_percent: 28.571 }),
    ("just enough", DoseCheck { ..edge, window_s: 7, under_percent: 14.286, over_percent: 28.572 }),
    ("both", DoseCheck { ..edge, under_percent: 9.999, over_percent: 19.999 }),
    (
      "one window",
      DoseCheck { ..edge, window_s: 30, from_s: 69.5, under_percent: 0, over_percent: 0 },
    ),
  ])
  expect_report(setup, 1, expected)
}

test "windows count after an alarm or an empty syringe, but only while a pump is set"
    with scenarios {
  expected = """
    First drop at the outlet: 5 s

    pump   flow delay s  arrival delay s  backflow uL  foreign uL  peak mmHg
    red               4               46          0.1         0.1      100.1
    blue           19.5             39.5         46.8        46.8       32.6
    green             4               46         46.4        46.4       32.6

    pump   at end  alarm s  steps  set uL  pumped uL  delivered uL  error %
    red    alarm       328    328   900.0      328.0         320.9    -64.4
    blue   idle          -    460   460.0      460.0         452.9     -1.6
    green  empty         -    700   900.0      700.0         664.3    -26.2

    blockage  line  alarm  from  at s  alarm delay s  limit s  cleared s
    clamp     red   LATE   red    150            178      100      348.5

    Surge after clamp: 208.8 uL (released: red 192.9, blue 185.5, green 282.3, priming 0.0).

    check      pump   dose   window s  lowest %  at s  highest %  at s  under limit %  over limit %  settled s
    alarmed    red    OVER         30    -100.0   171      445.3   354            100            50        376
    while set  blue   UNDER        60     -64.0    41       33.1   294             20             -        363
    emptied    green  UNDER        60     -99.9   840       -0.4   638             20             -      never

    fluid    loaded uL  in pumps uL  in shared line uL  delivered uL
    red        10100.0       9772.0                7.1         320.9
    blue       10100.0       9640.0                7.1         452.9
    green        800.0        100.0               35.7         664.3
    priming       50.0          0.0                0.0          50.0

    FAIL: late alarm

    """
  var setup = Bench { ..samples.springy(1.0), duration_s: 900, tick_s: 1 }
  setup.pumps["blue"] = Pump { ..setup.pumps["red"], start_s: 40.5, stop_s: 500.5 }
  setup.pumps["green"] = setup.pumps["red"]
  setup.pumps["green"].syringe.volume_ml = 0.7
  setup.blockages["clamp"] = Blockage {
    line: "red",
    at_s: 150,
    alarm_within_s: 100,
    clear_after_alarm_s: 20.5,
  }

  checked = with_checks(setup, [
    (
      "alarmed",
      DoseCheck { pump: "red", window_s: 30, from_s: 100, under_percent: 100, over_percent: 50 },
    ),
    ("while set", DoseCheck { pump: "blue", window_s: 60, under_percent: 20 }),
    ("emptied", DoseCheck { pump: "green", window_s: 60, from_s: 600, under_percent: 20 }),
  ])
  expect_report(checked, 1, expected)
}

test "trace prints the same with a dose check as without, even if the dose is out" with scenarios {
  checked = rigid([("tight", DoseCheck { ..edge, over_percent: 0 })])
  with_tool(() => {
    expect run_command("trace -", input: json.encode(checked))
      == run_command("trace -", input: json.encode(rigid([])))
  })
}

test "a check with no window that counts is refused, by its name" with scenarios {
  check = DoseCheck { pump: "red", window_s: 30, from_s: 69.5, to_s: 99.5, under_percent: 5 }
  stderr =
    "pumpbench: dose_checks.lastcall: no window fits within both its own times and its pump's\n"
  command = each("run -", "rank -", "trace -")
  with_tool(() => {
    expect run_command(command, input: json.encode(rigid([("lastcall", check)])))
      == CommandResult { exit_code: 2, stderr }
  })
}

test "a check that goes on past its pump's stop is refused, by its name" with scenarios {
  // At 270 s, 105 uL would burst out unseen.
  burst = DoseCheck { pump: "red", window_s: 20, from_s: 20, to_s: 400, over_percent: 10 }
  var setup = with_checks(samples.lightly_clamped(), [("burst", burst)])
  setup.blockages["clamp"].alarm_within_s = 200
  setup.pumps["red"].stop_s = 150
  setup.pumps["red"].keep_open_ml_h = each(1.8, 0)
  stderr = "pumpbench: dose_checks.burst.to_s: must not be after its pump's stop_s\n"
  command = each("run -", "rank -", "trace -")
  with_tool(() => {
    expect run_command(command, input: json.encode(setup)) == CommandResult { exit_code: 2, stderr }
  })
}

// Red has a check on its steady dose, and each factor is given as JSON.
fn steady_varied(factors: [Text]) -> Text {
  steady = DoseCheck {
    pump: "red",
    window_s: 20,
    from_s: 120,
    to_s: 300,
    under_percent: 10,
    over_percent: 30,
  }

  setup = Bench { ..samples.springy(1.0), duration_s: 600, tick_s: 1 }
  with_factors(with_checks(setup, [("steady", steady)]), factors)
}

fn step_factor(sizes_ul: [Int]) -> Text {
  factor("step", sizes_ul.map(size => ("{size} uL", set_red("drive", "\{\"step_ul\": {size}}"))))
}

test "rank --by dose orders each verdict by excess, with the unchecked last" with scenarios {
  expected = """
    Of 9 combinations, 0 missed an alarm, 2 alarmed late, 0 alarmed falsely, 2 had a dose error and 5 passed.

    number  verdict           step   test       alarm delay s        surge uL  error %  arrival delay s  dose error %
    6       FAIL: late alarm  9 uL   release              195  at least 206.5    -25.8               64         243.9
    3       FAIL: late alarm  1 uL   release              192  at least 199.9    -26.3               60         232.9
    9       FAIL: dose error  30 uL  release              180           207.0    -28.3               70         -56.4
    7       FAIL: dose error  30 uL  steady                 -               -    -12.9               70         -56.4
    4       pass              9 uL   steady                 -               -    -10.4               64          -3.6
    1       pass              1 uL   steady                 -               -     -9.7               60           0.0
    8       pass              30 uL  unchecked              -               -    -12.9               70             -
    5       pass              9 uL   unchecked              -               -    -10.4               64             -
    2       pass              1 uL   unchecked              -               -     -9.7               60             -

    """
  tests = """
    "test": \{
      "steady": \{},
      "unchecked": \{"dose_checks": \{"steady": null}},
      "release": \{
        "blockages": \{
          "clamp": \{"line": "red", "at_s": 300, "alarm_within_s": 190, "clear_after_alarm_s": 0}
        },
        "dose_checks": \{
          "release": \{"pump": "red", "window_s": 60, "from_s": 300, "over_percent": 220}
        }
      }
    }
    """
  with_tool(() => {
    expect run_command("rank - --by dose", input: steady_varied([step_factor([1, 9, 30]), tests]))
      == CommandResult { exit_code: 1, stdout: expected }
  })
}

test "rank --json counts dose errors, and has each checked row's error and excess" with scenarios {
  expected = """
    \{
      "combinations": 4,
      "missed_alarm": 0,
      "late_alarm": 0,
      "false_alarm": 0,
      "dose_error": 1,
      "passed": 3,
      "worst": [
        \{
          "choices": \{
            "step": "30 uL",
            "test": "steady"
          },
          "score": \{
            "combination": 3,
            "verdict": "dose_error",
            "missed": 0,
            "is_surge_cut_short": false,
            "error_percent": -12.931,
            "arrival_delay_s": 70.000,
            "never_arrived": 0,
            "dose_error_percent": -56.405,
            "dose_excess_percent": 46.405
          }
        },
        \{
          "choices": \{
            "step": "30 uL",
            "test": "unchecked"
          },
          "score": \{
            "combination": 4,
            "verdict": "passed",
            "missed": 0,
            "is_surge_cut_short": false,
            "error_percent": -12.931,
            "arrival_delay_s": 70.000,
            "never_arrived": 0
          }
        },
        \{
          "choices": \{
            "step": "1 uL",
            "test": "steady"
          },
          "score": \{
            "combination": 1,
            "verdict": "passed",
            "missed": 0,
            "is_surge_cut_short": false,
            "error_percent": -9.683,
            "arrival_delay_s": 60.000,
            "never_arrived": 0,
            "dose_error_percent": 0.000,
            "dose_excess_percent": -10.000
          }
        }
      ]
    }

    """
  tests = `"test": {"steady": {}, "unchecked": {"dose_checks": null}}`
  with_tool(() => {
    expect run_command("rank - --top 3 --json", input: steady_varied([step_factor([1, 30]), tests]))
      == CommandResult { exit_code: 1, stdout: expected }
  })
}

test "rank shows doses if any combination has a check, even one that isn't listed" with scenarios {
  with_tool(() => {
    some_checked = steady_varied([`"test": {"unchecked": {"dose_checks": null}, "steady": {}}`])
    listed = run_command("rank - --top 1", input: some_checked)
    lines = listed.stdout.lines()
    expect listed.exit_code == 0 and lines[0].ends_with(", 0 had a dose error and 2 passed.")
    expect lines[2].ends_with("  dose error %") and lines[3].ends_with("  -")

    none_checked = steady_varied([`"test": {"unchecked": {"dose_checks": null}}`])
    for command in ["rank - --by dose", "rank - --by dose --json"] {
      unchecked = run_command(command, input: none_checked)
      expect unchecked.exit_code == 0 and not unchecked.stdout.contains("dose")
    }
  })
}

test "a tick that doesn't fit a check's window stops rank" with scenarios {
  input = steady_varied([`"tick": {"1 s": {}, "3 s": {"tick_s": 3}}`])
  stderr = "pumpbench: combination 2 (tick: 3 s): dose_checks.steady.window_s: must be a multiple of tick_s\n"
  with_tool(() => {
    expect run_command("rank -", input: input) == CommandResult { exit_code: 2, stderr }
  })
}
