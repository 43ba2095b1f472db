// What came of one run of a bench.
import json { Json }
import ./bench { Microliters, Percent, Seconds }
import ./script { Detection }

pub table Ending | words: Str {
  running        | "running"
  keep_open      | "keep open"
  idle           | "idle"
  empty          | "empty"
  alarm          | "alarm"
  false_alarm    | "false alarm"
}

pub data PumpResult {
  name: Text,
  ending: Ending,
  alarm_s: Seconds?,
  steps: Int,
  set_ul: Microliters,
  pumped_ul: Microliters,     // The net volume of any fluid that left its line.
  delivered_ul: Microliters,  // The volume of its own fluid that passed the outlet.
  error_percent: Percent?,    // Delivered against set. There's none if nothing was set.
  flow_delay_s: Seconds?,     // From its start until a drop had left its line.
  arrival_delay_s: Seconds?,  // From its start until a drop more of its fluid was delivered.
  backflow_ul: Microliters,
  foreign_ul: Microliters,
  peak_mmhg: F64,
}

pub data Surge {
  volume_ul: Microliters,
  released_ul: Map<Text, Microliters>,  // All that came out until the surge's peak, by fluid.
  is_cut_short: Bool,                   // The run ended before the surge was over.
}

pub data BlockageResult {
  name: Text,
  line: Text,
  at_s: Seconds,
  alarm_within_s: Seconds,
  detection: Detection,
  alarm_delay_s: Seconds?,
  alarmed_pump: Text?,
  cleared_s: Seconds?,
  due_to_clear_s: Seconds?,  // When it would have cleared, if the run ended first.
  surge: Surge?,
}

// Whether the run ended before all of its surge was measured.
pub fn BlockageResult.is_surge_cut_short(self) -> Bool {
  @due_to_clear_s is not none or (@surge is some(surge) and surge.is_cut_short)
}

// Which of a check's limits some window was beyond.
pub table Dose | words: Str {
  within       | "within"
  under        | "UNDER"
  over         | "OVER"
  both         | "BOTH"
}

// Each time is the start of a window.
pub data DoseResult {
  name: Text,
  pump: Text,
  window_s: Seconds,
  under_percent: Percent?,
  over_percent: Percent?,
  dose: Dose,
  lowest_percent: Percent,
  lowest_at_s: Seconds,
  highest_percent: Percent,
  highest_at_s: Seconds,
  settled_s: Seconds?,  // No window is out from this one on. There's none if the last is out.
} where under_percent is not none or over_percent is not none

pub data FluidResult {
  name: Text,
  loaded_ul: Microliters,
  in_pumps_ul: Microliters,
  in_shared_line_ul: Microliters,
  delivered_ul: Microliters,
}

// The worst comes first.
pub table Verdict | words: Str {
  missed_alarm    | "FAIL: missed alarm"
  late_alarm      | "FAIL: late alarm"
  false_alarm     | "FAIL: false alarm"
  dose_error      | "FAIL: dose error"
  passed          | "pass"
}

pub data Outcome {
  first_drop_s: Seconds?,  // When a drop of anything had passed the outlet.
  pumps: List<PumpResult>,
  blockages: List<BlockageResult>,
  dose_checks: List<DoseResult> = [],
  fluids: List<FluidResult>,
}

// A bench with no checks has no `dose_checks` in its JSON.
pub Outcome is Json { omits_defaults = true }

pub fn Outcome.verdict(self) -> Verdict {
  spec has_missed = any blockage in @blockages { blockage.detection == :missed }
  spec has_late = any blockage in @blockages { blockage.detection == :late }
  spec has_false = any pump in @pumps { pump.ending == :false_alarm }
  spec has_out = any check in @dose_checks { check.dose != :within }
  claim (result == :missed_alarm) == has_missed
  claim (result == :late_alarm) == (has_late and not has_missed)
  claim (result == :false_alarm) == (has_false and not has_late and not has_missed)
  claim (result == :dose_error) == (has_out and not has_false and not has_late and not has_missed)
  claim (result == :passed)
    == ((every blockage in @blockages { blockage.detection == :on_time })
      and (every pump in @pumps { pump.ending != :false_alarm })
      and every check in @dose_checks { check.dose == :within })

  if @blockages.any(blockage => blockage.detection == :missed) { return :missed_alarm }
  if @blockages.any(blockage => blockage.detection == :late) { return :late_alarm }
  if @pumps.any(pump => pump.ending == :false_alarm) { return :false_alarm }
  if @dose_checks.any(check => check.dose != :within) { return :dose_error }
  :passed
}
