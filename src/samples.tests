// Benches that the tests of several modules start from. Their numbers are round, so that answers
// can be worked out by hand.
import ./bench { Bench, Drive, Line, Pump, Rate, Syringe }

pub fn line() -> Line {
  Line {
    volume_ul: 100,
    compliance_ul_per_mmhg: 0.1,
    resistance_mmhg_per_ml_h: 0.1,
    valve_mmhg: none,
  }
}

// It has no friction. Its drive, syringe and line together take up 1 uL for each mmHg.
pub fn pump(rate_ml_h: Rate) -> Pump {
  Pump {
    rate_ml_h,
    stop_s: none,
    alarm_mmhg: 300.0,
    drive: Drive { step_ul: 0.01, compliance_ul_per_mmhg: 0.4 },
    syringe: Syringe {
      volume_ml: 50,
      compliance_ul_per_mmhg: 0.5,
      static_friction_mmhg: 0.0,
      sliding_friction_mmhg: 0.0,
    },
    line: line(),
  }
}

// The pump moves 1 uL a second.
pub fn one_pump() -> Bench {
  Bench { duration_s: 600, pumps: Map.of_pairs([("red", pump(3.6))]), shared_line: line() }
}
