// Benches that the tests of several modules start from. Their numbers are round, so that answers
// can be worked out by hand.
import json { Tree }
import ./bench { Bench, Blockage, DoseCheck, Drive, Line, Pump, Rate, Syringe }

pub fn line() -> Line {
  Line {
    volume_ul: 100,
    compliance_ul_per_mmhg: 0.1,
    resistance_mmhg_per_ml_h: 0.1,
    valve_mmhg: none,
  }
}

// It has no friction. Its drive, syringe and line together take up 1 uL for each mmHg.
pub fn pump(rate_ml_h: Rate) -> Pump {
  Pump {
    rate_ml_h,
    stop_s: none,
    alarm_mmhg: 300.0,
    drive: Drive { step_ul: 0.01, compliance_ul_per_mmhg: 0.4 },
    syringe: Syringe {
      volume_ml: 50,
      compliance_ul_per_mmhg: 0.5,
      static_friction_mmhg: 0.0,
      sliding_friction_mmhg: 0.0,
    },
    line: line(),
  }
}

// The pump moves 1 uL a second.
pub fn one_pump() -> Bench {
  Bench { duration_s: 600, pumps: Map.of_pairs([("red", pump(3.6))]), shared_line: line() }
}

// Red moves 1 uL a second in steps of 1 uL, takes up 2 uL for each mmHg, and alarms at 100 mmHg.
pub fn springy(outlet_resistance: bench.Resistance) -> Bench {
  var red = Pump { ..pump(3.6), alarm_mmhg: 99.9 }
  red.drive = Drive { step_ul: 1, compliance_ul_per_mmhg: 1.0 }
  red.syringe.volume_ml = 10
  red.syringe.compliance_ul_per_mmhg = 0.9
  Bench {
    duration_s: 1200,
    pumps: Map.of_pairs([("red", red)]),
    shared_line: Line {
      volume_ul: 50,
      compliance_ul_per_mmhg: 0.05,
      resistance_mmhg_per_ml_h: outlet_resistance,
      valve_mmhg: none,
    },
  }
}

// Red stores 200 uL behind a clamp on its line, alarms at 200 s, and is let go at once.
pub fn released_at_alarm(outlet_resistance: bench.Resistance) -> Bench {
  clamp = Blockage { line: "red", at_s: 0, alarm_within_s: 300, clear_after_alarm_s: 0 }
  with_clamp(springy(outlet_resistance), clamp)
}

// Red moves 1 uL a second in steps of 1 uL, and takes up 2 uL for each mmHg. Its lines barely
// resist, so each step passes the outlet at once.
pub fn free_flowing(duration_s: bench.Period, syringe_ml: bench.SyringeVolume = 1) -> Bench {
  wide = Line { ..line(), resistance_mmhg_per_ml_h: 0.0001 }
  var red = Pump { ..pump(3.6), alarm_mmhg: 100.0, line: wide }
  red.drive = Drive { step_ul: 1, compliance_ul_per_mmhg: 1.0 }
  red.syringe = Syringe { ..red.syringe, volume_ml: syringe_ml, compliance_ul_per_mmhg: 0.9 }
  Bench {
    duration_s,
    pumps: Map.of_pairs([("red", red)]),
    shared_line: Line { ..wide, volume_ul: 10 },
  }
}

// Red notices the clamp in 105 s, and would miss it at a tenth of its rate.
pub fn lightly_clamped() -> Bench {
  var setup = free_flowing(400)
  setup.pumps["red"].alarm_mmhg = 50.0
  clamp = Blockage { line: "shared", at_s: 100, alarm_within_s: 150, clear_after_alarm_s: 10 }
  with_clamp(setup, clamp)
}

pub fn with_clamp(take setup: Bench, clamp: Blockage) -> Bench {
  setup.blockages["clamp"] = clamp
  setup
}

pub fn with_checks(take setup: Bench, checks: [(Str, DoseCheck)]) -> Bench {
  for (name, check) in checks { setup.dose_checks[name] = check }
  setup
}

// Blue's friction is above its limit, and its valve keeps it from changing red's alarm.
pub fn with_false_alarm(take setup: Bench) -> Bench {
  var blue = pump(3.6)
  blue.syringe.static_friction_mmhg = 301.0
  blue.line.valve_mmhg = 0.0
  setup.pumps["blue"] = blue
  setup
}

pub fn as_tree(setup: Bench) -> Tree { Tree.read_json(json.encode(setup)) else panic("it's JSON") }

// A choice that sets one of red's own fields.
pub fn set_red(field: Str, value: Str) -> Text {
  "\{\"pumps\": \{\"red\": \{\"{field}\": {value}}}}"
}

// One member of "vary". Each choice is a label, and a patch as JSON.
pub fn factor(name: Str, choices: [(Text, Text)]) -> Text {
  members = choices.map(((label, patch)) => "{json.quote(label)}: {patch}")
  "{json.quote(name)}: \{{members.join(", ")}}"
}

// A file that varies the bench by these members of "vary".
pub fn with_factors(setup: Bench, factors: [Text]) -> Text {
  with_vary(as_tree(setup), "\{{factors.join(", ")}}")
}

// The same for any `base` and `vary`. That's spliced in as text, so that it can have a mistake
// which no Tree could hold, such as a duplicate key.
pub fn with_vary(base: Tree, vary: Str) -> Text { "\{\"vary\": {vary}, {base.json()[1..]}" }
