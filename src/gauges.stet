// Instruments that watch the rig after each tick, and change nothing in it.
import ./motor { Milliseconds }
import ./rig { Rig }

// Volumes are in picoliters.
pub type PumpGauge {
  pub readonly flowed_at: Milliseconds? = none,  // When a drop had left its line.
  pub readonly arrived_at: Milliseconds? = none,  // When a drop of its fluid had passed the outlet.
  pub readonly backflow: Int = 0,  // The furthest that the fluid in its line was pushed back.
  pub readonly foreign: Int = 0,  // The most of other fluids that it held at one time.
  pub readonly peak_mmhg: F64 = 0.0,
  pumped: Int = 0,
  most_pumped: Int = 0,
}

pub fn PumpGauge.new() -> PumpGauge { PumpGauge {} }

pub fn PumpGauge.watch(edit self, rig: Rig, pump: Size, drop: Int) {
  pumped = rig.pumped(pump)
  if @flowed_at is none and pumped >= drop { @flowed_at = rig.now }
  if @arrived_at is none and rig.plumbing.outlet.amount(pump) >= drop { @arrived_at = rig.now }
  @peak_mmhg = max(@peak_mmhg, rig.chamber(pump).pressure())

  // Other fluids can only come in by backflow.
  if pumped < @pumped {
    branch = rig.plumbing.branches[pump]
    @foreign = max(@foreign, branch.syringe.volume + branch.line.volume - branch.measure(pump))
    @backflow = max(@backflow, @most_pumped - pumped)
  }

  @pumped = pumped
  @most_pumped = max(@most_pumped, pumped)
}
