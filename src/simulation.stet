// Runs a bench from start to end, and measures what happens.
part ticks, results

import ./bench { Bench, Blockage, Microliters, Percent, Pump, Seconds }
import ./controls { Controls }
import ./doses
import ./fluids { Fluid }
import ./gauges { Gauges, SurgeGauge }
import ./motor { Milliseconds }
import ./outcome { BlockageResult, Ending, FluidResult, Outcome, PumpResult, Surge }
import ./rig { Rig, Site }
import ./script { Episode, Raised }

pub type Run {
  setup: read Bench,
  pub readonly rig: Rig,
  finish_times: List<Int>,  // One for each pump.
  episodes: List<Episode>,
  false_alarms: List<Size>,  // The pumps whose alarm no blockage raised.
  controls: Controls = Controls.new(),
  gauges: Gauges,
}
  claim identical(@rig.pumps, @setup.pumps.values()) and @rig.now <= @setup.duration_s.units
  claim @episodes.size == @setup.blockages.size and every at in 0..@episodes.size {
    @episodes[at].follows(@setup, @setup.blockages.values()[at])
  }
  // No pump alarms after it has finished.
  claim @finish_times.size == @rig.pumps.size and every at in 0..@rig.pumps.size {
    motor.is_finish_time(@rig.pumps[at], @finish_times[at])
      and if @rig.motors[at].alarm is some(alarm) {
        not motor.has_finished(@rig.pumps[at], alarm.at - 1)
      }
  }
  // An alarm that a blockage is credited with really sounded.
  claim every episode in @episodes {
    if episode.alarm is some(raised) { has_sounded(@rig, raised) }
  }
  claim every surge in @gauges.surges {
    if surge is some(gauge) { gauge.outlet_at_peak.volume <= @rig.plumbing.outlet.volume }
  }
  // Each check's gauge has seen the outlet at every multiple of the tick.
  claim @gauges.doses.size == @setup.dose_checks.size and every at, gauge in @gauges.doses {
    gauge.follows(@setup, @setup.dose_checks.values()[at])
      and gauge.is_current(@rig.now, @rig.plumbing.outlet.amount(gauge.fluid))
  }

spec fn has_sounded(rig: Rig, raised: Raised) -> Bool {
  raised.pump < rig.motors.size
    and rig.motors[raised.pump].alarm is some(alarm)
    and alarm.at == raised.at
}

pub fn Run.new(setup: Bench) -> Run {
  episodes = setup.blockages.values().map(blockage => Episode.new(setup, blockage))
  rig = Rig.new(setup)
  finish_times = rig.pumps.map(pump => motor.finish_time(pump))
  Run { setup, rig, finish_times, episodes, false_alarms: [], gauges: Gauges.new(setup) }
}

pub fn Run.is_over(self) -> Bool { @rig.now >= @setup.duration_s.units }

pub fn Run.step(edit self) {
  require not @is_over()

  // If the script has a blockage in place for any part of this tick, nothing passes it.
  claim every episode in old @episodes {
    if any time in old @rig.now..@rig.now { episode.covers(time) } {
      match episode.site {
        :shared => @rig.plumbing.outlet.volume == old @rig.plumbing.outlet.volume
        :pump(at) =>
          @rig.plumbing.branches[at].volume() == (old @rig).plumbing.branches[at].volume()
      }
    }
  }

  // Nor is one fluid exchanged for another across it.
  claim every episode in old @episodes {
    if any time in old @rig.now..@rig.now { episode.covers(time) } {
      spec (before, after) = (old @rig.plumbing, @rig.plumbing)
      every fluid: Fluid {
        match episode.site {
          :shared => after.outlet.amount(fluid) == before.outlet.amount(fluid)
          :pump(at) => after.branches[at].amount(fluid) == before.branches[at].amount(fluid)
        }
      }
    }
  }

  // Once a surge is over, nothing changes it.
  claim every at, surge in old @gauges.surges {
    if surge is some(gauge) and gauge.closes_at <= old @rig.now { @gauges.surges[at] == surge }
  }

  // Nor does anything change what a check's gauge has seen.
  claim every at, gauge in old @gauges.doses { gauge.totals.is_prefix_of(@gauges.doses[at].totals) }

  from = @rig.now
  until = @end_of_tick()
  blocked =
    @episodes.filter_map(episode => if episode.is_in_place(from) { episode.site } else { none })
  @controls.prepare(@rig, blocked)
  @rig.tick(until, blocked)
  @controls.follow(@rig, blocked)
  for pump in 0..@rig.motors.size {
    if @rig.motors[pump].alarm?.at != until { continue }
    if @controls.explain_alarm(pump) {
      for edit episode in @episodes { episode.hear(Raised { pump, at: until }, from, blocked) }
    } else {
      @false_alarms.push(pump)
    }
  }

  // This comes after the alarms, since one of them may clear a blockage at once.
  @gauges.watch(@setup, @rig, @episodes)
}

// A blockage with no delay is missed. A delay is that of a real alarm, from a pump that feeds the
// blocked line, before its time to clear. It's late if it's over the bench's limit.
spec fn is_borne_out(reported: BlockageResult, scripted: Blockage, pumps: [PumpResult]) -> Bool {
  delay = reported.alarm_delay_s else return reported.detection == :missed
  0 < delay <= (scripted.clear_after_s else delay)
    and reported.detection == (if delay > scripted.alarm_within_s { :late } else { :on_time })
    and any pump in pumps {
      pump.alarm_s?.units == scripted.at_s.units + delay.units
        and reported.alarmed_pump == pump.name
        and (scripted.line == bench.shared_name or scripted.line == pump.name)
    }
}

pub fn simulate(setup: Bench) -> Outcome {
  // Each motor took just the whole steps that were due by its alarm, or else by the end.
  claim result.pumps.size == setup.pumps.size
  claim every at, pump in setup.pumps.values() {
    spec ran = result.pumps[at]
    ran.name == setup.pumps.keys()[at]
      and ran.set_ul.units == motor.due_volume(pump, setup.duration_s.units)
      and motor.is_on_pace(pump, ran.steps, (ran.alarm_s else setup.duration_s).units)
  }

  // No motor is ahead of its set volume, or of its own rate with no stop.
  claim every at, pump in setup.pumps.values() {
    spec driven = result.pumps[at].steps * pump.drive.step_ul.units
    spec since_start = max(setup.duration_s.units - pump.start_s.units, 0)
    driven <= result.pumps[at].set_ul.units
      and driven * 3_600_000 <= pump.rate_ml_h.units * 1_000_000 * since_start
  }

  // A pump only alarms while it's running.
  claim every at, pump in setup.pumps.values() {
    if result.pumps[at].alarm_s is some(time) {
      time > pump.start_s and not motor.has_finished(pump, time.units - 1)
    }
  }

  // No pump's fluid is said to arrive before that pump starts.
  claim every pump in result.pumps {
    if pump.arrival_delay_s is some(delay) { delay > 0 }
  }

  // Every blockage is reported, and it's missed unless a pump alarmed after it began.
  claim result.blockages.size == setup.blockages.size
  claim every at, scripted in setup.blockages.values() {
    result.blockages[at].name == setup.blockages.keys()[at]
      and result.blockages[at].at_s == scripted.at_s
      and is_borne_out(result.blockages[at], scripted, result.pumps)
  }

  // Every check is reported as the run's gauges found it, with its own limits.
  claim last Run.outcome returned measured and result.dose_checks == measured.dose_checks
  claim result.dose_checks.size == setup.dose_checks.size
  claim every at, check in setup.dose_checks.values() {
    spec reported = result.dose_checks[at]
    reported.name == setup.dose_checks.keys()[at]
      and reported.under_percent == check.under_percent
      and reported.over_percent == check.over_percent
  }

  claim result.fluids.size == setup.pumps.size + 1
  claim every fluid in result.fluids {
    fluid.in_pumps_ul + fluid.in_shared_line_ul + fluid.delivered_ul == fluid.loaded_ul
  }

  // Each account starts from what the bench loads, and a pump's delivery is that of its own fluid.
  claim result.fluids[setup.pumps.size].loaded_ul == setup.shared_line.volume_ul
  claim every at, pump in setup.pumps.values() {
    spec fluid = result.fluids[at]
    fluid.name == result.pumps[at].name
      and fluid.loaded_ul.units == pump.syringe.volume_ml.units + pump.line.volume_ul.units
      and fluid.delivered_ul == result.pumps[at].delivered_ul
  }

  var run = Run.new(setup)
  while not run.is_over() { run.step() }
  prove every at, pump in run.rig.pumps {
    spec driven = run.rig.motors[at].steps * pump.drive.step_ul.units
    driven <= motor.due_volume(pump, run.rig.now)
      and driven * 3_600_000
        <= pump.rate_ml_h.units * 1_000_000 * max(run.rig.now - pump.start_s.units, 0)
  } by {
    motor.is_never_ahead(
      pump,
      run.rig.motors[at].steps,
      run.rig.motors[at].alarm?.at else run.rig.now,
      run.rig.now,
    )
  }

  run.outcome()
}
