// Surges, as the commands report and rank them.
import server/scenarios { CommandResult, run_command }
import ../bench { Bench, Blockage, Pump }
import ../main { expect_report, with_tool }
import ../samples { factor, set_red, with_clamp, with_factors }

test "a slow surge is followed until it's over" with scenarios {
  expected = """
    First drop at the outlet: 200.8 s

    pump  flow delay s  arrival delay s  backflow uL  foreign uL  peak mmHg
    red          200.1            243.7          0.0         0.0      100.0

    pump  at end  alarm s  steps  set uL  pumped uL  delivered uL  error %
    red   alarm       200    200  1200.0      199.8         149.8    -87.5

    blockage  line  alarm    from  at s  alarm delay s  limit s  cleared s
    clamp     red   on time  red      0            200      300        200

    Surge after clamp: 198.4 uL (released: red 148.4, priming 50.0).

    fluid    loaded uL  in pumps uL  in shared line uL  delivered uL
    red        10100.0       9900.2               50.0         149.8
    priming       50.0          0.0                0.0          50.0

    pass

    """
  expect_report(samples.released_at_alarm(20.0), 0, expected)
}

test "a surge that's still growing when the run ends says so" with scenarios {
  expected = """
    First drop at the outlet: 200.8 s

    pump  flow delay s  arrival delay s  backflow uL  foreign uL  peak mmHg
    red          200.1            243.7          0.0         0.0      100.0

    pump  at end  alarm s  steps  set uL  pumped uL  delivered uL  error %
    red   alarm       200    200   500.0      174.2         123.5    -75.3

    blockage  line  alarm    from  at s  alarm delay s  limit s  cleared s
    clamp     red   on time  red      0            200      300        200

    Surge after clamp: 173.5 uL (released: red 123.5, priming 50.0). The run ended while it was being measured.

    fluid    loaded uL  in pumps uL  in shared line uL  delivered uL
    red        10100.0       9925.8               50.6         123.5
    priming       50.0          0.0                0.0          50.0

    pass

    """
  expect_report(Bench { ..samples.released_at_alarm(20.0), duration_s: 500 }, 0, expected)
}

// Blue starts at twice red's rate, just as red's clamp clears.
fn with_late_neighbor(duration_s: bench.Period) -> Bench {
  var setup = Bench { ..samples.released_at_alarm(1.0), duration_s }
  setup.pumps["blue"] = Pump { ..setup.pumps["red"], rate_ml_h: 7.2, start_s: 200 }
  setup
}

test "a neighbor that has only just started doesn't shrink a surge" with scenarios {
  expected = """
    First drop at the outlet: 200.1 s

    pump  flow delay s  arrival delay s  backflow uL  foreign uL  peak mmHg
    red          200.1            202.5          0.0         0.0      100.0
    blue             -                -          0.0         0.0        0.0

    pump  at end   alarm s  steps  set uL  pumped uL  delivered uL  error %
    red   alarm        200    200   340.0      200.0         150.0    -55.9
    blue  running        -    280   280.0        0.0           0.0   -100.0

    blockage  line  alarm    from  at s  alarm delay s  limit s  cleared s
    clamp     red   on time  red      0            200      300        200

    Surge after clamp: 200.0 uL (released: red 150.0, blue 0.0, priming 50.0).

    fluid    loaded uL  in pumps uL  in shared line uL  delivered uL
    red        10100.0       9900.0               50.0         150.0
    blue       10100.0      10100.0                0.0           0.0
    priming       50.0          0.0                0.0          50.0

    pass

    """
  var setup = with_late_neighbor(340)
  edit blue = setup.pumps["blue"]
  blue.alarm_mmhg = 500.0
  blue.syringe.static_friction_mmhg = 300.0
  blue.syringe.sliding_friction_mmhg = 300.0
  blue.line.valve_mmhg = 0.0
  expect_report(setup, 0, expected)
}

test "a neighbor that's blocked itself doesn't shrink a surge" with scenarios {
  expected = """
    First drop at the outlet: 200.1 s

    pump  flow delay s  arrival delay s  backflow uL  foreign uL  peak mmHg
    red          200.1            202.5          0.0         0.0      100.0
    blue             -                -          0.0         0.0      200.0

    pump  at end  alarm s  steps  set uL  pumped uL  delivered uL  error %
    red   alarm       200    200   420.0      200.0         150.0    -64.3
    blue  alarm       400    400   440.0        0.0           0.0   -100.0

    blockage  line  alarm    from  at s  alarm delay s  limit s  cleared s
    clamp     red   on time  red      0            200      300        200
    kink      blue  on time  blue     0            400      500          -

    Surge after clamp: 200.0 uL (released: red 150.0, blue 0.0, priming 50.0).

    fluid    loaded uL  in pumps uL  in shared line uL  delivered uL
    red        10100.0       9900.0               50.0         150.0
    blue       10100.0      10100.0                0.0           0.0
    priming       50.0          0.0                0.0          50.0

    pass

    """
  var setup = with_late_neighbor(420)
  setup.pumps["blue"].alarm_mmhg = 199.7
  setup.blockages["kink"] = Blockage { line: "blue", at_s: 0, alarm_within_s: 500 }
  expect_report(setup, 0, expected)
}

test "rank --by surge puts a large, slow surge ahead of a small, quick one" with scenarios {
  expected = """
    Of 2 combinations, 0 missed an alarm, 0 alarmed late, 0 alarmed falsely and 2 passed.

    number  verdict  bench   alarm delay s  surge uL  error %  arrival delay s
    2       pass     narrow            200     198.4    -87.5            243.7
    1       pass     wide              120     120.0    -94.2            122.5

    """
  wide =
    `{"shared_line": {"resistance_mmhg_per_ml_h": 0.5}, "pumps": {"red": {"alarm_mmhg": 59.9}}}`
  benches = factor("bench", [("wide", wide), ("narrow", `{}`)])
  input = with_factors(samples.released_at_alarm(20.0), [benches])
  with_tool(() => {
    expect run_command("rank - --by surge", input: input) == CommandResult { stdout: expected }
  })
}

test "rank --by surge doesn't pass over a surge that the run's end hid" with scenarios {
  // The higher limit stores 385 uL, against 330. It clears at 395 s, and drains slowly.
  (duration_s, cell) = each((400, "at least 84.5"), (390, "not measured"))
  clamp = Blockage { line: "shared", at_s: 0, alarm_within_s: 400, clear_after_alarm_s: 10 }
  var setup = with_clamp(samples.one_pump(), clamp)
  setup.duration_s = bench.Seconds(duration_s)
  setup.surge_window_s = 40
  setup.shared_line.resistance_mmhg_per_ml_h = 5.0
  setup.drop_ul = 300  // So the lower limit's surge is over in one window.
  limits = factor("limit", [("low", `{}`), ("high", set_red("alarm_mmhg", "350"))])
  with_tool(() => {
    ranked = run_command("rank - --by surge --top 1", input: with_factors(setup, [limits]))
    row = ranked.stdout.lines()[3]
    expect row.starts_with("2 ") and row.contains(cell)
  })
}

test "rank --by surge lists a surge that was cut short, then one never measured, then the rest"
    with scenarios {
  expected = """
    Of 4 combinations, 0 missed an alarm, 0 alarmed late, 0 alarmed falsely and 4 passed.

    number  verdict  limit  alarm delay s        surge uL  error %  arrival delay s
    2       pass     110              220  at least 220.0    -16.0            230.1
    3       pass     122              244    not measured   -100.0            never
    4       pass     55               110           110.0    -60.0            120.1
    1       pass     50               100           100.0    -64.0            110.1

    """
  clamp = Blockage { line: "red", at_s: 0, alarm_within_s: 300, clear_after_alarm_s: 10 }
  var setup = with_clamp(samples.free_flowing(250, syringe_ml: 2), clamp)
  setup.pumps["red"].alarm_mmhg = 49.9
  limits = factor("limit", [
    ("50", `{}`),
    ("110", set_red("alarm_mmhg", "109.9")),
    ("122", set_red("alarm_mmhg", "121.9")),
    ("55", set_red("alarm_mmhg", "54.9")),
  ])
  with_tool(() => {
    expect run_command("rank - --by surge", input: with_factors(setup, [limits]))
      == CommandResult { stdout: expected }
  })
}
