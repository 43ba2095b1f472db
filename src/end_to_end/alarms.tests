// Alarms, as the commands report them.
import server/scenarios
import ../bench { Bench, Blockage }
import ../main { expect_report }
import ../samples { with_clamp }

// Each step adds 50 mmHg to the force, and the plunger slips in the same tick if that's too much.
fn stiff_drive(limit: bench.Pressure, static: bench.Pressure, sliding: bench.Pressure) -> Bench {
  var setup = Bench { ..samples.springy(0.5), duration_s: 120 }
  edit red = setup.pumps["red"]
  red.alarm_mmhg = limit
  red.drive.compliance_ul_per_mmhg = 0.02
  red.syringe.static_friction_mmhg = static
  red.syringe.sliding_friction_mmhg = sliding
  setup
}

const clamp_on_red = Blockage { line: "red", at_s: 0, alarm_within_s: 60 }

test "a plunger that takes more force than the alarm allows raises a false alarm" with scenarios {
  expected = """
    First drop at the outlet: 4.7 s

    pump  flow delay s  arrival delay s  backflow uL  foreign uL  peak mmHg
    red            4.6                -          0.0         0.0        1.7

    pump  at end       alarm s  steps  set uL  pumped uL  delivered uL  error %
    red   false alarm        3      3    60.0        1.9           0.0   -100.0

    fluid    loaded uL  in pumps uL  in shared line uL  delivered uL
    red        10100.0      10098.1                1.9           0.0
    priming       50.0          0.0               48.1           1.9

    FAIL: false alarm

    """
  expect_report(Bench { ..stiff_drive(110.0, 120.0, 55.0), duration_s: 60 }, 1, expected)
}

test "a clamp gets no credit for an alarm that a sticking plunger raised" with scenarios {
  expected = """
    First drop at the outlet: never

    pump  flow delay s  arrival delay s  backflow uL  foreign uL  peak mmHg
    red              -                -          0.0         0.0        1.9

    pump  at end       alarm s  steps  set uL  pumped uL  delivered uL  error %
    red   false alarm        3      3   120.0        0.0           0.0   -100.0

    blockage  line  alarm   from  at s  alarm delay s  limit s  cleared s
    clamp     red   MISSED  -        0              -       60          -

    fluid    loaded uL  in pumps uL  in shared line uL  delivered uL
    red        10100.0      10100.0                0.0           0.0
    priming       50.0          0.0               50.0           0.0

    FAIL: missed alarm

    """
  expect_report(with_clamp(stiff_drive(110.0, 120.0, 55.0), clamp_on_red), 1, expected)
}

test "a clamp's pressure can take the force before a slip to the limit" with scenarios {
  expected = """
    First drop at the outlet: never

    pump  flow delay s  arrival delay s  backflow uL  foreign uL  peak mmHg
    red              -                -          0.0         0.0       10.7

    pump  at end  alarm s  steps  set uL  pumped uL  delivered uL  error %
    red   alarm        11     11   120.0        0.0           0.0   -100.0

    blockage  line  alarm    from  at s  alarm delay s  limit s  cleared s
    clamp     red   on time  red      0             11       60          -

    fluid    loaded uL  in pumps uL  in shared line uL  delivered uL
    red        10100.0      10100.0                0.0           0.0
    priming       50.0          0.0               50.0           0.0

    pass

    """
  expect_report(with_clamp(stiff_drive(112.0, 104.0, 5.0), clamp_on_red), 0, expected)
}
