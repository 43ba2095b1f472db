// Alarms, as the commands report them.
import json
import server/scenarios { CommandResult, run_command }
import ../bench { Bench, Blockage, Pump }
import ../main { expect_report, with_tool }
import ../samples { with_clamp }

// Each step adds 50 mmHg to the force, and the plunger slips in the same tick if that's too much.
fn stiff_drive(limit: bench.Pressure, static: bench.Pressure, sliding: bench.Pressure) -> Bench {
  var setup = Bench { ..samples.springy(0.5), duration_s: 120 }
  edit red = setup.pumps["red"]
  red.alarm_mmhg = limit
  red.drive.compliance_ul_per_mmhg = 0.02
  red.syringe.static_friction_mmhg = static
  red.syringe.sliding_friction_mmhg = sliding
  setup
}

const clamp_on_red = Blockage { line: "red", at_s: 0, alarm_within_s: 60 }

test "a plunger that takes more force than the alarm allows raises a false alarm" with scenarios {
  expected = """
    First drop at the outlet: 4.7 s

    pump  flow delay s  arrival delay s  backflow uL  foreign uL  peak mmHg
    red            4.6                -          0.0         0.0        1.7

    pump  at end       alarm s  steps  set uL  pumped uL  delivered uL  error %
    red   false alarm        3      3    60.0        1.9           0.0   -100.0

    fluid    loaded uL  in pumps uL  in shared line uL  delivered uL
    red        10100.0      10098.1                1.9           0.0
    priming       50.0          0.0               48.1           1.9

    FAIL: false alarm

    """
  expect_report(Bench { ..stiff_drive(110.0, 120.0, 55.0), duration_s: 60 }, 1, expected)
}

test "a clamp gets no credit for an alarm that a sticking plunger raised" with scenarios {
  expected = """
    First drop at the outlet: never

    pump  flow delay s  arrival delay s  backflow uL  foreign uL  peak mmHg
    red              -                -          0.0         0.0        1.9

    pump  at end       alarm s  steps  set uL  pumped uL  delivered uL  error %
    red   false alarm        3      3   120.0        0.0           0.0   -100.0

    blockage  line  alarm   from  at s  alarm delay s  limit s  cleared s
    clamp     red   MISSED  -        0              -       60          -

    fluid    loaded uL  in pumps uL  in shared line uL  delivered uL
    red        10100.0      10100.0                0.0           0.0
    priming       50.0          0.0               50.0           0.0

    FAIL: missed alarm

    """
  expect_report(with_clamp(stiff_drive(110.0, 120.0, 55.0), clamp_on_red), 1, expected)
}

test "a clamp's pressure can take the force before a slip to the limit" with scenarios {
  expected = """
    First drop at the outlet: never

    pump  flow delay s  arrival delay s  backflow uL  foreign uL  peak mmHg
    red              -                -          0.0         0.0       10.7

    pump  at end  alarm s  steps  set uL  pumped uL  delivered uL  error %
    red   alarm        11     11   120.0        0.0           0.0   -100.0

    blockage  line  alarm    from  at s  alarm delay s  limit s  cleared s
    clamp     red   on time  red      0             11       60          -

    fluid    loaded uL  in pumps uL  in shared line uL  delivered uL
    red        10100.0      10100.0                0.0           0.0
    priming       50.0          0.0               50.0           0.0

    pass

    """
  expect_report(with_clamp(stiff_drive(112.0, 104.0, 5.0), clamp_on_red), 0, expected)
}

// Red alarms once it has stored 100 uL.
fn quick_to_alarm(duration_s: bench.Period) -> Bench {
  var setup = samples.free_flowing(duration_s, syringe_ml: 2)
  setup.pumps["red"].alarm_mmhg = 49.9
  setup
}

test "an alarm that's a millisecond over its limit is late" with scenarios {
  expected = """
    First drop at the outlet: 2 s

    pump  flow delay s  arrival delay s  backflow uL  foreign uL  peak mmHg
    red              2               12          0.0         0.0       50.0

    pump  at end  alarm s  steps  set uL  pumped uL  delivered uL  error %
    red   alarm       120    120   200.0       20.0          10.0    -95.0

    blockage  line  alarm  from  at s  alarm delay s  limit s  cleared s
    clamp     red   LATE   red   20.5           99.5   99.499          -

    Surge after clamp: not measured. It was due to clear after the run, at 210 s.

    fluid    loaded uL  in pumps uL  in shared line uL  delivered uL
    red         2100.0       2080.0               10.0          10.0
    priming       10.0          0.0                0.0          10.0

    FAIL: late alarm

    """
  clamp = Blockage { line: "red", at_s: 20.5, alarm_within_s: 99.499, clear_after_alarm_s: 90 }
  expect_report(with_clamp(quick_to_alarm(200), clamp), 1, expected)
}

test "--json has one blockage's alarm and surge, and when a missed one was due to clear"
    with scenarios {
  expected = """
    \{
      "verdict": "missed_alarm",
      "first_drop_s": 2.000,
      "pumps": [
        \{
          "name": "red",
          "ending": "alarm",
          "alarm_s": 120.000,
          "steps": 120,
          "set_ul": 400.000000,
          "pumped_ul": 119.999999,
          "delivered_ul": 119.999999,
          "error_percent": -70.000,
          "flow_delay_s": 2.000,
          "arrival_delay_s": 12.000,
          "backflow_ul": 0.006993,
          "foreign_ul": 0.006993,
          "peak_mmhg": 50
        },
        \{
          "name": "blue",
          "ending": "running",
          "steps": 100,
          "set_ul": 100.000000,
          "pumped_ul": 49.999999,
          "delivered_ul": 39.999998,
          "error_percent": -60.000,
          "flow_delay_s": 2.000,
          "arrival_delay_s": 12.000,
          "backflow_ul": 0.000000,
          "foreign_ul": 0.000000,
          "peak_mmhg": 25
        }
      ],
      "blockages": [
        \{
          "name": "clamp",
          "line": "red",
          "at_s": 20.500,
          "alarm_within_s": 100.000,
          "detection": "on_time",
          "alarm_delay_s": 99.500,
          "alarmed_pump": "red",
          "cleared_s": 130.000,
          "surge": \{
            "volume_ul": 100.000000,
            "released_ul": \{
              "red": 100.000000,
              "blue": 0.000000,
              "priming": 0.000000
            },
            "is_cut_short": false
          }
        },
        \{
          "name": "kink",
          "line": "blue",
          "at_s": 350.500,
          "alarm_within_s": 600.000,
          "detection": "missed",
          "due_to_clear_s": 450.500
        }
      ],
      "fluids": [
        \{
          "name": "red",
          "loaded_ul": 2100.000000,
          "in_pumps_ul": 1980.000001,
          "in_shared_line_ul": 0.000000,
          "delivered_ul": 119.999999
        },
        \{
          "name": "blue",
          "loaded_ul": 2100.000000,
          "in_pumps_ul": 2050.000001,
          "in_shared_line_ul": 10.000001,
          "delivered_ul": 39.999998
        },
        \{
          "name": "priming",
          "loaded_ul": 10.000000,
          "in_pumps_ul": 0.000000,
          "in_shared_line_ul": 0.000000,
          "delivered_ul": 10.000000
        }
      ]
    }

    """
  clamp = Blockage { line: "red", at_s: 20.5, alarm_within_s: 100, clear_after_alarm_s: 10 }
  var setup = with_clamp(quick_to_alarm(400), clamp)
  setup.pumps["blue"] = Pump { ..setup.pumps["red"], alarm_mmhg: 500.0, start_s: 300 }
  setup.pumps["blue"].line.valve_mmhg = 0.0
  setup.blockages["kink"] = Blockage {
    line: "blue",
    at_s: 350.5,
    alarm_within_s: 600,
    clear_after_s: 100,
  }

  with_tool(() => {
    expect run_command("run - --json", input: json.encode(setup))
      == CommandResult { exit_code: 1, stdout: expected }
  })
}

test "trace shows a blockage fill an idle neighbor until the alarm, and then drain" with scenarios {
  expected = """
    time_s,mmhg_shared,steps_red,force_mmhg_red,mmhg_red,pumped_ul_red,steps_blue,force_mmhg_blue,mmhg_blue,pumped_ul_blue,delivered_ul_red,delivered_ul_blue,delivered_ul_priming
    0.000,0.000,0,0.000,0.000,0.000000,0,0.000,0.000,0.000000,0.000000,0.000000,0.000000
    50.500,12.195,50,12.195,12.195,25.609756,0,12.195,12.195,-24.390243,0.000000,0.000000,0.000000
    101.000,24.634,101,24.636,24.636,51.728130,0,24.632,24.632,-49.264720,0.000000,0.000000,0.000000
    151.500,36.829,151,36.829,36.829,77.341463,0,36.829,36.829,-73.658536,0.000000,0.000000,0.000000
    202.000,40.000,164,40.000,40.000,83.999999,0,40.000,40.000,-79.999999,0.000000,0.000000,0.000000
    250.500,0.000,164,0.000,0.000,163.999999,0,0.000,0.000,-0.000001,103.397012,50.602985,10.000000

    """
  clamp = Blockage { line: "shared", at_s: 0, alarm_within_s: 200, clear_after_alarm_s: 60 }
  var setup = with_clamp(samples.free_flowing(250.5, syringe_ml: 2), clamp)
  setup.pumps["red"].alarm_mmhg = 39.9
  setup.pumps["blue"] = Pump { ..setup.pumps["red"], rate_ml_h: 0, alarm_mmhg: 500.0 }
  setup.pumps["blue"].line.volume_ul = 20
  with_tool(() => {
    expect run_command("trace - --every 50.5", input: json.encode(setup))
      == CommandResult { stdout: expected }
  })
}
