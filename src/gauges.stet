// Instruments that watch the rig after each tick, and change nothing in it.
import ./fluids { Fluid, Mix }
import ./motor { Milliseconds }
import ./rig { Rig }

// Volumes are in picoliters.
pub type PumpGauge {
  pub readonly flowed_at: Milliseconds? = none,  // When a drop had left its line.
  pub readonly arrived_at: Milliseconds? = none,  // When a drop of its fluid had passed the outlet.
  pub readonly backflow: Int = 0,  // The furthest that the fluid in its line was pushed back.
  pub readonly foreign: Int = 0,  // The most of other fluids that it held at one time.
  pub readonly peak_mmhg: F64 = 0.0,
  pumped: Int = 0,
  most_pumped: Int = 0,
}

pub fn PumpGauge.new() -> PumpGauge { PumpGauge {} }

pub fn PumpGauge.watch(edit self, rig: Rig, pump: Size, drop: Int) {
  pumped = rig.pumped(pump)
  if @flowed_at is none and pumped >= drop { @flowed_at = rig.now }
  if @arrived_at is none and rig.plumbing.outlet.amount(pump) >= drop { @arrived_at = rig.now }
  @peak_mmhg = max(@peak_mmhg, rig.chamber(pump).pressure())

  // Other fluids can only come in by backflow.
  if pumped < @pumped {
    branch = rig.plumbing.branches[pump]
    @foreign = max(@foreign, branch.syringe.volume + branch.line.volume - branch.measure(pump))
    @backflow = max(@backflow, @most_pumped - pumped)
  }

  @pumped = pumped
  @most_pumped = max(@most_pumped, pumped)
}

// Watches the outlet after a blockage has cleared. The surge is the furthest that the outlet gets
// ahead of the motors, so it leaves out the flow that running pumps would have delivered anyway.
// It's followed in windows, back to back, until one adds no more than a drop to it.
pub type SurgeGauge {
  pub readonly closes_at: Int,  // When the latest window closes.
  peak_before_window: Int = 0,
  outlet_at_start: Mix,
  travel_at_start: Int,
  pub readonly peak: Int = 0,
  outlet_at_peak: Mix,
}

pub fn SurgeGauge.new(rig: Rig, window_ms: Int) -> SurgeGauge {
  SurgeGauge {
    closes_at: rig.now + window_ms,
    outlet_at_start: rig.plumbing.outlet,
    travel_at_start: rig.total_travel(),
    outlet_at_peak: rig.plumbing.outlet,
  }
}

// A tick has to end at `closes_at`.
pub fn SurgeGauge.watch(edit self, rig: Rig, window_ms: Int, drop: Int) {
  if rig.now > @closes_at { return }
  released = rig.plumbing.outlet.volume - @outlet_at_start.volume
  excess = released - (rig.total_travel() - @travel_at_start)
  if excess > @peak {
    @peak = excess
    @outlet_at_peak = rig.plumbing.outlet
  }

  if rig.now == @closes_at and @peak - @peak_before_window > drop {
    @closes_at += window_ms
    @peak_before_window = @peak
  }
}

// How much of one fluid came out between the clearing and the peak.
pub fn SurgeGauge.released(self, fluid: Fluid) -> Int {
  @outlet_at_peak.amount(fluid) - @outlet_at_start.amount(fluid)
}
