import ./bench { Line, Pump }
import ./plan
import ./samples

fn with_blockage(blockage: Blockage) -> Bench {
  Bench { ..samples.one_pump(), blockages: Map.of_pairs([("clamp", blockage)]) }
}

const clamp = Blockage { line: "shared", at_s: 100, alarm_within_s: 400 }

test "delivery falls short by the shared line's volume and the tubing's stretch" {
  outcome = simulate(samples.one_pump())
  red = outcome.pumps[0]
  expect (red.ending, red.steps, red.set_ul) == (:running, 60_000, 600)

  // The pump holds 0.72 uL at 0.72 mmHg, and the shared line another 0.036.
  expect (red.pumped_ul - 599.28).abs() < 0.001 and (red.delivered_ul - 499.244).abs() < 0.001
  expect red.error_percent == -16.793
  expect outcome.fluids.map(fluid => (fluid.name, fluid.loaded_ul))
    == [("red", 50_100), ("priming", 100)]
  expect outcome.fluids[1].delivered_ul == 100 and outcome.verdict() == :passed
}

test "an alarm comes when the flow has filled the compliance" {
  (limit, verdict) = each((330, outcome.Verdict.passed), (329, outcome.Verdict.late_alarm))
  result = simulate(with_blockage(Blockage {
    ..clamp,
    alarm_within_s: Seconds(limit),
    clear_after_alarm_s: 5,
  }))

  // It takes 330 uL to reach 300 mmHg, and the flowing line already held 0.8.
  blockage = result.blockages[0]
  expect (blockage.alarm_delay_s, blockage.cleared_s, blockage.alarmed_pump)
    == (329.3, 434.3, "red")
  expect (result.pumps[0].ending, result.pumps[0].steps) == (:alarm, 42_930)
  expect result.verdict() == verdict
}

test "a blockage is missed, whatever kept the alarm from coming" {
  var setup = with_blockage(clamp)
  edit red = setup.pumps["red"]
  match each(0..5) {
    0 => setup.duration_s = 400
    1 => red.stop_s = 200
    2 => red.syringe.volume_ml = 0.2
    3 => red.rate_ml_h = 0
    else => setup.blockages["clamp"].clear_after_s = 300
  }

  result = simulate(setup)
  expect result.blockages[0].alarm_delay_s is none and result.verdict() == :missed_alarm
}

test "a second blockage is missed if the first one's alarm stopped the pump" {
  var setup = with_blockage(Blockage { ..clamp, clear_after_alarm_s: 0 })
  setup.blockages["kink"] = Blockage { ..clamp, line: "red", at_s: 500 }
  result = simulate(setup)
  expect result.blockages.map(blockage => blockage.detection) == [:on_time, :missed]
  expect result.verdict() == :missed_alarm
}

test "friction above the alarm's limit raises a false alarm" {
  var setup = samples.one_pump()
  setup.pumps["red"].syringe.static_friction_mmhg = 301.0
  result = simulate(setup)
  expect (result.pumps[0].ending, result.pumps[0].alarm_s) == (:false_alarm, 120)
  expect result.verdict() == :false_alarm
}

test "friction above the limit raises a false alarm even if a surge shakes the plunger loose" {
  var setup = Bench { ..samples.released_at_alarm(20.0), duration_s: 210, tick_s: 10 }
  plain = Pump {
    ..setup.pumps["red"],
    line: Line { ..samples.line(), resistance_mmhg_per_ml_h: 0.01 },
  }

  // Blue's one step comes to 50 mmHg. In that tick red's surge breaks it loose, and green soaks the
  // surge up.
  var blue = Pump { ..plain, rate_ml_h: 0.36, start_s: 200, alarm_mmhg: 110.0 }
  blue.drive.compliance_ul_per_mmhg = 0.02
  blue.syringe.static_friction_mmhg = 120.0
  blue.syringe.sliding_friction_mmhg = 5.0
  var green = Pump { ..plain, rate_ml_h: 0 }
  green.drive.compliance_ul_per_mmhg = 100.0
  red = Pump { ..plain, rate_ml_h: 36, alarm_mmhg: 999.0 }
  setup.pumps = Map.of_pairs([("red", red), ("blue", blue), ("green", green)])

  var run = Run.new(setup)
  while not run.is_over() { run.step() }
  expect run.rig.chamber(1).compression < run.rig.travel(1)
  expect run.outcome().pumps[1].alarm_s == 210 and run.outcome().verdict() == :false_alarm
}

test "an alarm that would have sounded anyway doesn't count for a blockage" {
  var setup = with_blockage(Blockage { ..clamp, at_s: each(0, 100.05) })
  edit red = setup.pumps["red"]
  if each(true, false) {
    red.syringe.static_friction_mmhg = 301.0
  } else {
    red.line.valve_mmhg = 301.0
  }

  result = simulate(setup)
  expect result.pumps[0].ending == :false_alarm and result.verdict() == :missed_alarm
}

test "a blockage gets no credit for an alarm that another line's blockage brought forward" {
  // The outlet's valve never opens, so the clamp changes nothing. The kink takes away blue's give.
  var setup = with_blockage(clamp)
  setup.shared_line.valve_mmhg = 400.0
  setup.pumps["blue"] = Pump { ..samples.pump(7.2), alarm_mmhg: 100.0 }
  setup.blockages["kink"] = Blockage { ..clamp, line: "blue", at_s: 0 }
  result = simulate(setup)
  expect result.pumps.map(pump => (pump.ending, pump.alarm_s))
    == [(:false_alarm, 330), (:alarm, 50)]
  expect result.blockages.map(blockage => blockage.detection) == [:missed, :on_time]
}

test "an alarm counts even if a neighbor could have raised one, had it not been blocked" {
  // Blue's flow would take red past its limit, but the kink stops blue before any gets through.
  var setup = Bench {
    ..with_blockage(Blockage { ..clamp, line: "red", at_s: 600 }),
    duration_s: 900,
  }

  setup.shared_line.resistance_mmhg_per_ml_h = 10.0
  setup.pumps["blue"] = Pump { ..samples.pump(36), alarm_mmhg: 900.0 }
  setup.blockages["kink"] = Blockage { ..clamp, line: "blue", at_s: 0 }
  result = simulate(setup)
  expect result.blockages.map(blockage => blockage.alarm_delay_s) == [263.7, 90]
  expect result.verdict() == :passed
}

test "an alarm counts even if the blockage kept a neighbor's surge from raising one" {
  var setup = with_blockage(Blockage { ..clamp, line: "red", at_s: 0 })
  setup.shared_line.resistance_mmhg_per_ml_h = 5.0
  setup.pumps["blue"] = Pump { ..samples.pump(36), alarm_mmhg: 900.0 }
  setup.blockages["kink"] = Blockage { ..clamp, line: "blue", at_s: 0, clear_after_alarm_s: 0 }
  expect simulate(setup).blockages.map(blockage => blockage.alarm_delay_s) == [300, 90]

  _ = setup.blockages.swap_remove("clamp")
  expect simulate(setup).pumps[0].ending == :false_alarm
}

test "a blockage that's shorter than a tick isn't stepped over" {
  var setup = with_blockage(Blockage { ..clamp, at_s: 10, clear_after_s: 340 })
  setup.tick_s = 600
  expect simulate(setup).pumps[0].alarm_s == 350
}

test "a pump that stops partway through a tick can't alarm at the end of it" {
  var setup = Bench { ..with_blockage(Blockage { ..clamp, at_s: 0 }), duration_s: 120 }
  setup.tick_s = each(0.1, 60)

  // Blue stops after a second, and red takes 42 s to push it to its limit.
  var blue = Pump { ..samples.pump(3.6), alarm_mmhg: 20.0 }
  if each(true, false) { blue.stop_s = 1 } else { blue.syringe.volume_ml = 0.001 }
  setup.pumps["blue"] = blue
  result = simulate(setup)
  expect result.pumps[1].alarm_s is none and result.verdict() == :missed_alarm
}

test "a pump keeps its line open only after its stop, and until its syringe is empty" {
  (duration_s, ending): (bench.Period, Ending) =
    each((10, :running), (10.001, :keep_open), (19.999, :keep_open), (20, :empty))
  var red = Pump { ..samples.pump(3.6), stop_s: 10, keep_open_ml_h: 0.36 }
  red.syringe.volume_ml = 0.011
  setup = Bench { ..samples.one_pump(), duration_s, pumps: Map.of_pairs([("red", red)]) }
  expect simulate(setup).pumps[0].ending == ending
}

test "a pump that's keeping its line open alarms as a running one does, and then stands still" {
  var setup = with_blockage(Blockage { ..clamp, line: "red", at_s: 0, alarm_within_s: 500 })
  setup.pumps["red"] = Pump { ..samples.pump(3.6), stop_s: 100, keep_open_ml_h: 1.8 }

  // It takes 300 uL to reach the limit, of which 200 come at half a microliter a second.
  result = simulate(setup)
  red = result.pumps[0]
  expect (red.ending, red.alarm_s, red.steps, red.set_ul) == (:alarm, 500, 30_000, 350)
  expect result.verdict() == :passed
}

test "startup waits for the slack, the friction, the valve and the shared line" {
  var setup = samples.one_pump()
  edit red = setup.pumps["red"]
  red.start_s = 50
  red.drive.slack_ul = 30
  red.syringe.static_friction_mmhg = 50.0
  red.syringe.sliding_friction_mmhg = 50.0
  red.line.valve_mmhg = 40.0
  result = simulate(setup)

  // At 1 uL/s: 30 of slack, 20 against friction, 40 to open the valve, the drop, and 0.7 of
  // stretch.
  expect result.pumps[0].flow_delay_s == 91.7 and result.first_drop_s == 141.7
  expect result.pumps[0].arrival_delay_s == 191.8
}

test "a pump that never gets going has no startup delay to report" {
  var setup = samples.one_pump()
  setup.pumps["red"].drive.slack_ul = 600
  result = simulate(setup)
  expect result.first_drop_s is none
  expect result.pumps[0].flow_delay_s is none and result.pumps[0].arrival_delay_s is none
}

test "a blocked outlet pushes marked fluid into a neighbor, unless that has a valve" {
  has_valve = each(false, true)
  var setup = Bench { ..with_blockage(Blockage { ..clamp, at_s: 0 }), duration_s: 700 }
  setup.pumps["blue"] = samples.pump(0)
  if has_valve { setup.pumps["blue"].line.valve_mmhg = 0.0 }
  result = simulate(setup)

  // The neighbor takes up 1 uL for each of the 300 mmHg, and so nearly doubles the alarm's delay.
  blue = result.pumps[1]
  (backflow, delay) = if has_valve { (0.0, 330.0) } else { (300.0, 630.0) }
  expect (F64(blue.backflow_ul) - backflow).abs() < 0.5 and blue.foreign_ul == blue.backflow_ul
  expect result.blockages[0].alarm_delay_s is some(seconds) and (F64(seconds) - delay).abs() < 0.5
  expect result.fluids[1].in_pumps_ul == result.fluids[1].loaded_ul
}

fn surge_of(setup: Bench) -> Surge {
  simulate(setup).blockages[0].surge else panic("it never cleared")
}

test "the surge is what the blockage stored, with the shared line's fluid first" {
  surge = surge_of(with_blockage(Blockage { ..clamp, at_s: 0, clear_after_alarm_s: 10 }))
  expect (surge.volume_ul - 330).abs() < 0.01 and not surge.is_cut_short
  expect surge.released_ul["priming"] == 100 and (surge.released_ul["red"] - 230).abs() < 0.01
}

test "a surge leaves out the flow of a pump that's still running" {
  // Beyond a blocked pump line, the shared line relaxes, and takes 0.036 uL to stretch again.
  (line, expected) = each(("shared", 80.0), ("red", 79.964))
  surge = surge_of(with_blockage(Blockage { ..clamp, line, clear_after_s: 80 }))
  expect (F64(surge.volume_ul) - expected).abs() < 0.01
}

test "friction holds back part of a surge" {
  var setup = with_blockage(Blockage { ..clamp, at_s: 0, line: "red", clear_after_alarm_s: 0 })
  setup.pumps["red"].syringe.static_friction_mmhg = 50.0
  setup.pumps["red"].syringe.sliding_friction_mmhg = 50.0

  // The chamber gives back 250 mmHg at 0.6 uL each, and the drive falls from 300 to 50 at 0.4.
  expect (surge_of(setup).volume_ul - 250).abs() < 0.01
}

test "a surge is over when a window adds no more than a drop, and says if the run ended first" {
  var setup = with_blockage(Blockage { ..clamp, at_s: 0, clear_after_alarm_s: 0 })
  setup.shared_line.resistance_mmhg_per_ml_h = 25.0
  setup.pumps["red"].line.resistance_mmhg_per_ml_h = 0.0001

  // A window is one time constant, in which 63.2% of what's left of the 330 uL comes out.
  setup.surge_window_s = 99
  setup.drop_ul = 300
  first = surge_of(setup).volume_ul
  expect (first - 208.6).abs() < 0.1
  expect surge_of(Bench { ..setup, duration_s: 400 }).is_cut_short

  // Exactly a drop isn't more than a drop, and a run may end just as the last window closes.
  closes_s = (simulate(setup).blockages[0].cleared_s else 0) + 99
  expect surge_of(Bench { ..setup, drop_ul: first, duration_s: closes_s }) == surge_of(setup)

  setup.drop_ul = first - 0.000001
  expect (surge_of(setup).volume_ul - 285.3).abs() < 0.1 and not surge_of(setup).is_cut_short
  expect surge_of(Bench { ..setup, duration_s: closes_s }).is_cut_short
}

expect simulate(with_blockage(clamp)).blockages[0].surge is none

const example: [u8] = embed "../examples/two-pumps.json"

test "a tenth of the default tick barely changes the example's results" {
  // The tick moves each slip a little. One slip is 4 uL, which is over 1% of the backflow.
  (static_friction, margin) = each((60.0, 0.002), (70.0, 0.02))
  var setup = plan.read(example).bench(1)
  for name in ["red", "blue"] {
    setup.pumps[name].syringe.static_friction_mmhg = static_friction
  }

  results = [simulate(setup), simulate(Bench { ..setup, tick_s: 0.01 })].map(result => [
    F64(result.first_drop_s else 0),
    F64(result.pumps[1].arrival_delay_s else 0),
    F64(result.pumps[1].foreign_ul),
    F64(result.pumps[1].delivered_ul),
    F64(result.blockages[0].alarm_delay_s else 0),
    F64(result.blockages[0].surge?.volume_ul else 0),
  ])
  for at, fine in results[1] { expect (results[0][at] - fine).abs() < margin * fine }
}
