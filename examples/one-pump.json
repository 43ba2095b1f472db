{
  "duration_s": 7500,
  "pumps": {
    "red": {
      "rate_ml_h": 1,
      "alarm_mmhg": 400,
      "drive": { "step_ul": 0.5, "slack_ul": 40, "compliance_ul_per_mmhg": 0.4 },
      "syringe": {
        "volume_ml": 50, "compliance_ul_per_mmhg": 0.9,
        "static_friction_mmhg": 70, "sliding_friction_mmhg": 60
      },
      "line": { "volume_ul": 900, "compliance_ul_per_mmhg": 0.1, "resistance_mmhg_per_ml_h": 0.05 }
    }
  },
  "shared_line": { "volume_ul": 300, "compliance_ul_per_mmhg": 0.05, "resistance_mmhg_per_ml_h": 1.5 },
  "blockages": {
    "clamp": { "line": "shared", "at_s": 3600, "alarm_within_s": 1800, "clear_after_alarm_s": 60 }
  },
  "vary": {
    "rate": {
      "0.5 mL/h": { "pumps": { "red": { "rate_ml_h": 0.5 } } },
      "2 mL/h": { "pumps": { "red": { "rate_ml_h": 2 } } }
    },
    "tubing": {
      "stiff": {},
      "soft": { "pumps": { "red": { "line": { "compliance_ul_per_mmhg": 0.8 } } } }
    }
  }
}
