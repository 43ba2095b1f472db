// Instruments that watch the rig after each tick, and change nothing in it.
import ./fluids { Fluid, Mix }
import ./motor { Milliseconds }
import ./rig { Rig }

// Volumes are in picoliters.
pub type PumpGauge {
  pub readonly flowed_at: Milliseconds? = none,  // When a drop had left its line.
  // From its start until a drop more of its fluid had passed the outlet.
  pub readonly arrival_delay: Milliseconds? = none,
  pub readonly backflow: Int = 0,  // The furthest that the fluid in its line was pushed back.
  pub readonly foreign: Int = 0,   // The most of other fluids that it held at one time.
  pub readonly peak_mmhg: F64 = 0.0,
  pumped: Int = 0,
  most_pumped: Int = 0,
  washed_out: Int = 0,  // Its fluid that passed the outlet in the ticks that ended by its start.
}
  claim if @arrival_delay is some(delay) { delay > 0 }

pub fn PumpGauge.new() -> PumpGauge { PumpGauge {} }

pub fn PumpGauge.watch(edit self, rig: Rig, pump: Size, drop: Int) {
  pumped = rig.pumped(pump)
  if @flowed_at is none and pumped >= drop { @flowed_at = rig.now }
  @peak_mmhg = max(@peak_mmhg, rig.chamber(pump).pressure())

  delivered = rig.plumbing.outlet.amount(pump)
  since_start = rig.now - rig.pumps[pump].start_s.units
  if since_start <= 0 {
    @washed_out = delivered
  } else if @arrival_delay is none and delivered - @washed_out >= drop {
    @arrival_delay = since_start
  }

  // Other fluids can only come in by backflow.
  if pumped < @pumped {
    branch = rig.plumbing.branches[pump]
    @foreign = max(@foreign, branch.syringe.volume + branch.line.volume - branch.measure(pump))
    @backflow = max(@backflow, @most_pumped - pumped)
  }

  @pumped = pumped
  @most_pumped = max(@most_pumped, pumped)
}

// How far a pump's motor has pushed, and the net volume that has left its line.
type Progress { travel: Int, pumped: Int }

fn Progress.of(rig: Rig, pump: Size) -> Progress {
  Progress { travel: rig.travel(pump), pumped: rig.pumped(pump) }
}

// The pump's ordinary delivery, which is no part of a surge. Steps only count as far as fluid has
// left its line, and backflow counts as none.
fn Progress.share_since(self, start: Progress) -> Int {
  max(min(@travel - start.travel, @pumped - start.pumped), 0)
}

// Watches the outlet after a blockage has cleared. The surge is the furthest that the outlet gets
// ahead of the pumps' shares. It's followed in windows, back to back, until one adds no more than a
// drop to it.
pub type SurgeGauge {
  pub readonly closes_at: Int,  // When the latest window closes.
  peak_before_window: Int = 0,
  pub readonly outlet_at_start: Mix,
  pumps_at_start: List<Progress>,
  pub readonly peak: Int = 0,
  pub readonly outlet_at_peak: Mix,
}
  // A surge is never more than what passed the outlet until its peak.
  claim 0 <= @peak <= @outlet_at_peak.volume - @outlet_at_start.volume
  claim every method { @outlet_at_start == old @outlet_at_start }

pub fn SurgeGauge.new(rig: Rig, window_ms: Int) -> SurgeGauge {
  claim result.outlet_at_start == rig.plumbing.outlet
    and result.outlet_at_peak == rig.plumbing.outlet

  SurgeGauge {
    closes_at: rig.now + window_ms,
    outlet_at_start: rig.plumbing.outlet,
    pumps_at_start: List.filled_by(rig.pumps.size, pump => Progress.of(rig, pump)),
    outlet_at_peak: rig.plumbing.outlet,
  }
}

// A tick has to end at `closes_at`.
pub fn SurgeGauge.watch(edit self, rig: Rig, window_ms: Int, drop: Int) {
  claim @outlet_at_peak.volume <= max(old @outlet_at_peak.volume, rig.plumbing.outlet.volume)
  claim if rig.now > old @closes_at { self == old self }

  if rig.now > @closes_at { return }
  var excess = rig.plumbing.outlet.volume - @outlet_at_start.volume
  for pump, start in @pumps_at_start { excess -= Progress.of(rig, pump).share_since(start) }
  if excess > @peak {
    @peak = excess
    @outlet_at_peak = rig.plumbing.outlet
  }

  if rig.now == @closes_at and @peak - @peak_before_window > drop {
    @closes_at += window_ms
    @peak_before_window = @peak
  }
}

// How much of one fluid came out between the clearing and the peak.
pub fn SurgeGauge.released(self, fluid: Fluid) -> Int {
  @outlet_at_peak.amount(fluid) - @outlet_at_start.amount(fluid)
}
