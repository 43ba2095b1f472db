// A test bench, as the verification group describes it in a JSON file.
//
// The ranges are far wider than any real bench. They keep whole picoliters and milliseconds within
// an Int, and keep the solver's divisors away from zero.
import json { Json }

pub type Seconds = Decimal(3)      // Its units are milliseconds.
pub type Microliters = Decimal(6)  // Its units are picoliters.
pub type Milliliters = Decimal(9)  // So are these.
pub type MillilitersPerHour = Decimal(3)
pub type Percent = Decimal(3)

pub type Time = Seconds where 0 <= it <= 10_000_000
pub type Period = Seconds where 0.001 <= it <= 10_000_000
pub type Rate = MillilitersPerHour where 0 <= it <= 10_000
pub type Slack = Microliters where 0 <= it <= 1_000_000
pub type SmallVolume = Microliters where 0.000001 <= it <= 1_000_000
pub type LineVolume = Microliters where 1 <= it <= 1_000_000
pub type SyringeVolume = Milliliters where 0.001 <= it <= 1000
pub type UnderLimit = Percent where 0 <= it <= 100
pub type OverLimit = Percent where 0 <= it <= 1_000_000
pub type Pressure = F64 where 0.0 <= it <= 100_000.0, "must be 0 to 100000"
pub type Compliance = F64 where 0.0001 <= it <= 1000.0, "must be 0.0001 to 1000"
pub type Resistance = F64 where 0.0001 <= it <= 100_000.0, "must be 0.0001 to 100000"

pub const priming_name = "priming"
pub const shared_name = "shared"

pub data Line {
  volume_ul: LineVolume,
  compliance_ul_per_mmhg: Compliance,
  resistance_mmhg_per_ml_h: Resistance,
  valve_mmhg: Pressure?,  // A one-way valve at the downstream end opens at this pressure.
}

// The motor, and all that lies between it and the plunger.
pub data Drive {
  step_ul: SmallVolume,
  slack_ul: Slack = 0,  // The first steps take up this much play, and push nothing.
  compliance_ul_per_mmhg: Compliance,
}

// Friction is given as the pressure that would push on the plunger with the same force.
pub data Syringe {
  volume_ml: SyringeVolume,
  compliance_ul_per_mmhg: Compliance,
  static_friction_mmhg: Pressure,
  sliding_friction_mmhg: Pressure,
} where sliding_friction_mmhg <= static_friction_mmhg, "sliding friction is above static friction"

pub data Pump {
  rate_ml_h: Rate,
  start_s: Time = 0,
  stop_s: Time?,
  // From stop_s on, it goes on at this rate, or at its own if that's less.
  keep_open_ml_h: Rate = 0,
  alarm_mmhg: Pressure,
  drive: Drive,
  syringe: Syringe,
  line: Line,
}
  where (stop_s else start_s) >= start_s, "stop_s is before start_s",
    keep_open_ml_h == 0 or stop_s is not none, "keep_open_ml_h needs a stop_s"

// It closes the downstream end of a line, until the earlier of its two times to clear, if it has
// any.
pub data Blockage {
  line: Text,  // A pump's name, or "shared".
  at_s: Time,
  alarm_within_s: Time,
  clear_after_s: Period? = none,
  clear_after_alarm_s: Time? = none,
}

// Limits on how far a pump's dose may be from its rate, in any window of the given length.
pub data DoseCheck {
  pump: Text,
  window_s: Period,
  from_s: Time = 0,
  to_s: Time? = none,  // Without it, the check lasts until its pump's stop or the run's end.
  under_percent: UnderLimit? = none,
  over_percent: OverLimit? = none,
} where under_percent is not none or over_percent is not none, "needs under_percent or over_percent"

pub data Bench {
  duration_s: Period,
  tick_s: Period = 0.1,
  drop_ul: SmallVolume = 1,     // A startup delay ends once this much has flowed.
  surge_window_s: Period = 60,  // A surge is over once it gains no more than a drop in this long.
  pumps: Map<Text, Pump>,       // A pump's name is also that of its fluid.
  shared_line: Line,
  blockages: Map<Text, Blockage> = Map(),
  dose_checks: Map<Text, DoseCheck> = Map(),
}

pub Bench is Json

// The fluids, in the order of their numbers.
pub fn Bench.fluid_names(self) -> List<Text> {
  var names = @pumps.keys()
  names.push(priming_name)
  names
}

// The windows that count for a check. They begin at `first` to `last` times the tick, and each is
// `length` ticks long.
pub data Windows { first: Int, last: Int, length: Int }

pub fn Windows.has(self, start: Int) -> Bool { @first <= start <= @last }

// Whether the window that begins at that millisecond lies within the check's times and the pump's.
pub spec fn Bench.counts(self, check: DoseCheck, pump: Pump, begins: Int) -> Bool {
  ends = begins + check.window_s.units
  check.from_s.units <= begins
    and ends <= (check.to_s else @duration_s).units
    and pump.start_s.units <= begins
    and ends <= (pump.stop_s?.units else ends)
}

pub fn Bench.windows(self, check: DoseCheck, pump: Pump) -> Windows {
  require check.window_s.units % @tick_s.units == 0

  claim result.first >= 0 and result.length >= 1
  claim result.length * @tick_s.units == check.window_s.units
  claim every start: Int {
    (result.first <= start <= result.last) == @counts(check, pump, start * @tick_s.units)
  }

  tick = @tick_s.units
  to = check.to_s else @duration_s
  length = check.window_s.units / tick
  Windows {
    first: max(check.from_s, pump.start_s).units.ceil_div(tick),
    last: min(to, pump.stop_s else to).units / tick - length,
    length,
  }
}

// The file isn't a bench. The message says where and why.
pub data Invalid { message: Text }

pub fn Invalid.of(error: json.Error) -> Invalid {
  Invalid {
    message: if error.path.is_empty() {
      "the file {error}"
    } else {
      "{error.path}: {error.reason}"
    },
  }
}

pub fn is_name(name: Str) -> Bool {
  not name.is_blank() and not name.char_list().any(char => char.is_unsafe_to_print())
}

fn Bench.check_dose_check(self, name: Str, check: DoseCheck) {
  if not is_name(name) {
    fail Invalid { message: "dose_checks: {json.quote(name)} can't be a check's name" }
  }

  path = "dose_checks.{name}"
  pump = @pumps.get(check.pump) else fail Invalid { message: "{path}.pump: must be a pump's name" }
  if pump.rate_ml_h == 0 {
    fail Invalid { message: "{path}.pump: must have a rate above zero" }
  }

  if check.window_s.units % @tick_s.units != 0 {
    fail Invalid { message: "{path}.window_s: must be a multiple of tick_s" }
  }

  if check.to_s is some(to) and to > @duration_s {
    fail Invalid { message: "{path}.to_s: must not be after the end of the run" }
  }

  if check.to_s is some(to) and pump.stop_s is some(stop) and to > stop {
    fail Invalid { message: "{path}.to_s: must not be after its pump's stop_s" }
  }

  windows = @windows(check, pump)
  if windows.first > windows.last {
    fail Invalid { message: "{path}: no window fits within both its own times and its pump's" }
  }
}

fn Bench.check(self) {
  if @pumps.is_empty() {
    fail Invalid { message: "pumps: there has to be at least one" }
  }

  for name, _ in @pumps {
    if not is_name(name) or name == priming_name or name == shared_name {
      fail Invalid { message: "pumps: {json.quote(name)} can't be a pump's name" }
    }
  }

  for name, blockage in @blockages {
    if not is_name(name) {
      fail Invalid { message: "blockages: {json.quote(name)} can't be a blockage's name" }
    }

    if blockage.line != shared_name and not @pumps.has(blockage.line) {
      fail Invalid { message: "blockages.{name}.line: must be a pump's name or \"{shared_name}\"" }
    }

    if blockage.at_s >= @duration_s {
      fail Invalid { message: "blockages.{name}.at_s: must be before the end of the run" }
    }
  }

  for name, check in @dose_checks { @check_dose_check(name, check) }
}

// Whether the check, once it and its pump have begun, counts every window up to any `to_s`.
spec fn Bench.watches_to_its_end(self, check: DoseCheck) -> Bool {
  to = check.to_s else return true
  pump = @pumps.get(check.pump) else return false
  every begins in max(check.from_s, pump.start_s).units..=to.units - check.window_s.units {
    @counts(check, pump, begins)
  }
}

pub fn read(tree: json.Tree) -> Bench {
  claim if succeeds {
    every check in result.dose_checks.values() { result.watches_to_its_end(check) }
  }

  bench = tree.root().decode_strict<Bench>() catch e { fail Invalid.of(e) }
  bench.check()
  bench
}
