// Reads the results off a run that is over.
part of simulation

fn Run.ending(self, at: Size) -> Ending {
  (motor, pump) = (@rig.motors[at], @rig.pumps[at])
  if @false_alarms.has(at) { return :false_alarm }
  if motor.alarm is not none { return :alarm }
  if motor.is_empty(pump) { return :empty }
  if not motor.is_running(pump, @rig.now - 1, @rig.now) { return :idle }
  if pump.stop_s is some(stop) and stop.units < @rig.now { :keep_open } else { :running }
}

fn percent(part: Int, whole: Int) -> Percent {
  Percent.from_ratio(100 * part, whole, :half_even) else panic("a syringe's volume is limited")
}

fn Run.pump_result(self, at: Size, name: Str) -> PumpResult {
  set = motor.set_volume(@rig.pumps[at], @rig.now)
  delivered = @rig.plumbing.outlet.amount(at)
  gauge = @gauges.pumps[at]
  PumpResult {
    name,
    ending: @ending(at),
    alarm_s: @rig.motors[at].alarm.map(alarm => Seconds.units(alarm.at)),
    steps: @rig.motors[at].steps,
    set_ul: Microliters.units(set),
    pumped_ul: Microliters.units(@rig.pumped(at)),
    delivered_ul: Microliters.units(delivered),
    error_percent: if set > 0 { percent(delivered - set, set) } else { none },
    flow_delay_s: gauge.flow_delay.map(delay => Seconds.units(delay)),
    arrival_delay_s: gauge.arrival_delay.map(delay => Seconds.units(delay)),
    backflow_ul: Microliters.units(gauge.backflow),
    foreign_ul: Microliters.units(gauge.foreign),
    peak_mmhg: gauge.peak_mmhg,
  }
}

fn Run.surge_result(self, gauge: SurgeGauge) -> Surge {
  var released_ul = Map<Text, Microliters>()
  for fluid, name in @setup.fluid_names() {
    released_ul[name] = Microliters.units(gauge.released(fluid))
  }

  Surge {
    volume_ul: Microliters.units(gauge.peak),
    released_ul,
    is_cut_short: gauge.closes_at > @rig.now,
  }
}

fn Run.blockage_result(self, at: Size, name: Str) -> BlockageResult {
  // A surge is never more than what has passed the outlet since its gauge was set.
  claim if result.surge is some(surge) {
    @gauges.surges[at] is some(gauge)
      and 0 <= surge.volume_ul.units <= @rig.plumbing.outlet.volume - gauge.outlet_at_start.volume
  }

  episode = @episodes[at]
  clears_s = episode.clears_at().map(end => Seconds.units(end))
  has_cleared = clears_s is some(end) and end.units <= @rig.now
  BlockageResult {
    name,
    line: episode.blockage.line,
    at_s: episode.blockage.at_s,
    alarm_within_s: episode.blockage.alarm_within_s,
    detection: episode.detection(),
    alarm_delay_s: episode.alarm_delay().map(delay => Seconds.units(delay)),
    alarmed_pump: episode.alarm.map(alarm => @setup.pumps.keys()[alarm.pump]),
    cleared_s: if has_cleared { clears_s } else { none },
    due_to_clear_s: if has_cleared { none } else { clears_s },
    surge: @gauges.surges[at].map(gauge => @surge_result(gauge)),
  }
}

fn Run.fluid_result(self, fluid: Size, name: Str) -> FluidResult {
  claim result.in_pumps_ul + result.in_shared_line_ul + result.delivered_ul == result.loaded_ul

  account = @rig.plumbing.account(fluid)
  FluidResult {
    name,
    loaded_ul: Microliters.units(account.loaded),
    in_pumps_ul: Microliters.units(account.in_pumps),
    in_shared_line_ul: Microliters.units(account.in_shared_line),
    delivered_ul: Microliters.units(account.delivered),
  }
}

fn Run.outcome(self) -> Outcome {
  proved require @is_over()

  // No window that counts is out unreported, or beyond its check's lowest and highest errors.
  claim result.dose_checks.size == @gauges.doses.size and every at, gauge in @gauges.doses {
    spec (check, pump) = (@setup.dose_checks.values()[at], @setup.pumps.values()[gauge.fluid])
    doses.is_true_of(result.dose_checks[at], @setup, check, pump, gauge.totals)
  }

  pump_names = @setup.pumps.keys()
  blockage_names = @setup.blockages.keys()
  check_names = @setup.dose_checks.keys()
  fluid_names = @setup.fluid_names()
  Outcome {
    first_drop_s: @gauges.first_drop_at.map(time => Seconds.units(time)),
    pumps: List.filled_by(@rig.motors.size, at => @pump_result(at, pump_names[at])),
    blockages: List.filled_by(blockage_names.size, at => @blockage_result(at, blockage_names[at])),
    dose_checks: List.filled_by(check_names.size, at => @gauges.doses[at].result(check_names[at])),
    fluids: List.filled_by(fluid_names.size, at => @fluid_result(at, fluid_names[at])),
  }
}
