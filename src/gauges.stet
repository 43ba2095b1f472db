// Instruments that watch the rig after each tick, and change nothing in it.
import ./bench { Bench }
import ./doses { DoseGauge }
import ./fluids { Fluid, Mix }
import ./motor { Milliseconds }
import ./rig { Rig }
import ./script { Episode }

// All of a run's gauges.
pub type Gauges {
  pub readonly first_drop_at: Milliseconds? = none,
  pub readonly pumps: List<PumpGauge>,
  pub readonly surges: List<SurgeGauge?>,  // One for each blockage, from when it clears.
  pub readonly doses: List<DoseGauge>,     // One for each check.
}

pub fn Gauges.new(setup: Bench) -> Gauges {
  checks = setup.dose_checks.values()
  Gauges {
    pumps: List.filled(setup.pumps.size, PumpGauge.new()),
    surges: List<SurgeGauge?>.filled(setup.blockages.size, none),
    doses: List.filled_by(checks.size, at => DoseGauge.new(setup, checks[at])),
  }
}

// Call it at the end of every tick.
pub fn Gauges.watch(edit self, setup: Bench, rig: Rig, episodes: [Episode]) {
  proved require every gauge in @doses { gauge.is_ready_for(rig.now) }

  (now, outlet) = (rig.now, rig.plumbing.outlet)
  (drop, window_ms) = (setup.drop_ul.units, setup.surge_window_s.units)
  if @first_drop_at is none and outlet.volume >= drop { @first_drop_at = now }
  for pump, edit gauge in @pumps { gauge.watch(rig, pump, drop) }
  for edit gauge in @doses { gauge.watch(now, outlet.amount(gauge.fluid)) }

  for at, episode in episodes {
    if edit @surges[at] is some(gauge) {
      gauge.watch(rig, window_ms, drop)
    } else if episode.clears_at() == now {
      @surges[at] = SurgeGauge.new(rig, window_ms)
    }
  }
}

// Volumes are in picoliters, and delays in milliseconds from the pump's start.
pub type PumpGauge {
  pub readonly flow_delay: Int? = none,  // Until a net drop had left its line.
  pub readonly arrival_delay: Int? = none,  // Until a drop more of its fluid was delivered.
  pub readonly backflow: Int = 0,  // The furthest that the fluid in its line was pushed back.
  pub readonly foreign: Int = 0,  // The most of other fluids that it held at one time.
  pub readonly peak_mmhg: F64 = 0.0,
  pumped: Int = 0,
  most_pumped: Int = 0,
  washed_out: Int = 0,  // Its fluid that passed the outlet in the ticks that ended by its start.
}
  claim if @arrival_delay is some(delay) { delay > 0 }

fn PumpGauge.new() -> PumpGauge { PumpGauge {} }

fn PumpGauge.watch(edit self, rig: Rig, pump: Size, drop: Int) {
  since_start = rig.now - rig.pumps[pump].start_s.units
  pumped = rig.pumped(pump)
  if @flow_delay is none and pumped >= drop { @flow_delay = since_start }
  @peak_mmhg = max(@peak_mmhg, rig.chamber(pump).pressure())

  delivered = rig.plumbing.outlet.amount(pump)
  if since_start <= 0 {
    @washed_out = delivered
  } else if @arrival_delay is none and delivered - @washed_out >= drop {
    @arrival_delay = since_start
  }

  // Other fluids can only come in by backflow.
  if pumped < @pumped {
    branch = rig.plumbing.branches[pump]
    @foreign = max(@foreign, branch.syringe.volume + branch.line.volume - branch.measure(pump))
    @backflow = max(@backflow, @most_pumped - pumped)
  }

  @pumped = pumped
  @most_pumped = max(@most_pumped, pumped)
}

// How far a pump's motor has pushed, and the net volume that has left its line.
type Progress { travel: Int, pumped: Int }

fn Progress.of(rig: Rig, pump: Size) -> Progress {
  Progress { travel: rig.travel(pump), pumped: rig.pumped(pump) }
}

// The pump's ordinary delivery, which is no part of a surge. Steps only count as far as fluid has
// left its line, and backflow counts as none.
fn Progress.share_since(self, start: Progress) -> Int {
  max(min(@travel - start.travel, @pumped - start.pumped), 0)
}

// Watches the outlet after a blockage has cleared. The surge is the furthest that the outlet gets
// ahead of the pumps' shares. It's followed in windows, back to back, until one adds no more than a
// drop to it.
pub type SurgeGauge {
  pub readonly closes_at: Int,  // When the latest window closes.
  peak_before_window: Int = 0,
  pub readonly outlet_at_start: Mix,
  pumps_at_start: List<Progress>,
  pub readonly peak: Int = 0,
  pub readonly outlet_at_peak: Mix,
}
  // A surge is never more than what passed the outlet until its peak.
  claim 0 <= @peak <= @outlet_at_peak.volume - @outlet_at_start.volume
  claim every method { @outlet_at_start == old @outlet_at_start }

fn SurgeGauge.new(rig: Rig, window_ms: Int) -> SurgeGauge {
  claim result.outlet_at_start == rig.plumbing.outlet
    and result.outlet_at_peak == rig.plumbing.outlet

  SurgeGauge {
    closes_at: rig.now + window_ms,
    outlet_at_start: rig.plumbing.outlet,
    pumps_at_start: List.filled_by(rig.pumps.size, pump => Progress.of(rig, pump)),
    outlet_at_peak: rig.plumbing.outlet,
  }
}

// A tick has to end at `closes_at`.
fn SurgeGauge.watch(edit self, rig: Rig, window_ms: Int, drop: Int) {
  claim @outlet_at_peak.volume <= max(old @outlet_at_peak.volume, rig.plumbing.outlet.volume)
  claim if rig.now > old @closes_at { self == old self }

  if rig.now > @closes_at { return }
  var excess = rig.plumbing.outlet.volume - @outlet_at_start.volume
  for pump, start in @pumps_at_start { excess -= Progress.of(rig, pump).share_since(start) }
  if excess > @peak {
    @peak = excess
    @outlet_at_peak = rig.plumbing.outlet
  }

  if rig.now == @closes_at and @peak - @peak_before_window > drop {
    @closes_at += window_ms
    @peak_before_window = @peak
  }
}

// How much of one fluid came out between the clearing and the peak.
pub fn SurgeGauge.released(self, fluid: Fluid) -> Int {
  @outlet_at_peak.amount(fluid) - @outlet_at_start.amount(fluid)
}
