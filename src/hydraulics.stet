// Works out how far each plunger slips, and how much flows through each line, in one tick.
//
// Pressures are in mmHg and volumes in picoliters. Each flow follows from the pressures at the end
// of the tick (backward Euler), so stiff tubing and long ticks can't make the pressures oscillate.
import ./bench { Line, Pump }

const picoliters_per_microliter = 1e6
const picoliters_per_ms_at_one_ml_h = 1e9 / 3.6e6

// The search for the junction's pressure ends when its flows balance to within this many
// picoliters.
const tolerance = 0.01

// A pump's syringe and line, which are at one pressure, after the motor's steps for this tick.
pub data Chamber {
  pump: read Pump,
  compression: Int,  // How far the motor is ahead of the plunger.
  stretch: Int,      // How much more the syringe and the line hold than at rest.
  is_blocked: Bool,
}

pub data SharedLine { line: read Line, stretch: Int, is_blocked: Bool }

// A negative slip pushes the plunger back, and a negative flow is backflow.
pub data Move { slip: Int, flow: Int }
pub data Solution { moves: List<Move>, outflow: Int }

fn drive_compliance(pump: Pump) -> F64 {
  pump.drive.compliance_ul_per_mmhg * picoliters_per_microliter
}

fn chamber_compliance(pump: Pump) -> F64 {
  (pump.syringe.compliance_ul_per_mmhg + pump.line.compliance_ul_per_mmhg)
    * picoliters_per_microliter
}

fn SharedLine.compliance(self) -> F64 { @line.compliance_ul_per_mmhg * picoliters_per_microliter }

pub fn SharedLine.pressure(self) -> F64 { F64(@stretch) / @compliance() }

pub fn Chamber.pressure(self) -> F64 { F64(@stretch) / chamber_compliance(@pump) }

// The force that the drive puts on the plunger.
pub fn Chamber.force(self) -> F64 { F64(@compression) / drive_compliance(@pump) }

// The force that a running pump reads in a tick in which its plunger slips this far. It's the
// greater of the force at the end and the force before anything moves, as far as the plunger can
// hold that.
pub fn Chamber.reading(self, slip: Int) -> F64 {
  claim if slip > 0 { result >= @pump.syringe.static_friction_mmhg }

  friction = @pump.syringe.static_friction_mmhg
  at_end = Chamber { ..self, compression: @compression - slip }.force()
  greater = max(at_end, min(@force(), friction + @pressure()))

  // A plunger that a surge shakes loose can end up further forward under less force than this.
  if slip > 0 { max(greater, friction) } else { greater }
}

// The volume that flows in a tick, and how much it changes for each mmHg across the line.
data Rate { volume: F64, per_mmhg: F64 }

const no_flow = Rate { volume: 0.0, per_mmhg: 0.0 }

// The pressure that it takes to move a picoliter through the line in this tick.
fn drag(line: Line, tick_ms: Int) -> F64 {
  line.resistance_mmhg_per_ml_h / (picoliters_per_ms_at_one_ml_h * F64(tick_ms))
}

// The flow out of an elastic space that holds `stored`, through `line`, against `beyond`.
fn discharge(stored: F64, compliance: F64, line: Line, beyond: F64, tick_ms: Int) -> Rate {
  per_mmhg = 1.0 / (drag(line, tick_ms) + 1.0 / compliance)
  Rate { volume: (stored / compliance - beyond - (line.valve_mmhg else 0.0)) * per_mmhg, per_mmhg }
}

// The flow into the junction if that ends the tick at the given pressure. A loose plunger slides
// until only sliding friction separates the drive's force from the pressure, and meanwhile the
// drive adds its compliance to the chamber's.
fn Chamber.rate(self, is_loose: Bool, junction: F64, tick_ms: Int) -> Rate {
  if @is_blocked { return no_flow }
  compliance = chamber_compliance(@pump)
  var rate = discharge(F64(@stretch), compliance, @pump.line, junction, tick_ms)
  if is_loose {
    drive = drive_compliance(@pump)
    stored = F64(@stretch + @compression)
    held_by_friction = @pump.syringe.sliding_friction_mmhg * drive
    forward =
      discharge(stored - held_by_friction, compliance + drive, @pump.line, junction, tick_ms)
    backward =
      discharge(stored + held_by_friction, compliance + drive, @pump.line, junction, tick_ms)
    if forward.volume > rate.volume { rate = forward }
    if backward.volume < rate.volume { rate = backward }
  }

  if @pump.line.valve_mmhg is not none and rate.volume < 0.0 { no_flow } else { rate }
}

// Whether static friction fails to hold the plunger, once `flow` has left the chamber.
fn Chamber.breaks_loose(self, flow: F64) -> Bool {
  pressure = (F64(@stretch) - flow) / chamber_compliance(@pump)
  (@force() - pressure).abs() > @pump.syringe.static_friction_mmhg
}

// How far a loose plunger slides, once `flow` has left the chamber.
fn Chamber.slip(self, flow: Int) -> Int {
  drive = drive_compliance(@pump)
  compliance = chamber_compliance(@pump)
  friction = @pump.syringe.sliding_friction_mmhg
  push = @force() - F64(@stretch - flow) / compliance
  unresisted = push - push.clamp(-friction, friction)

  // Rounding can leave a chamber a picoliter short, which mustn't pull the plunger past the motor.
  min(whole(unresisted / (1.0 / drive + 1.0 / compliance)), @compression)
}

// Rounds toward zero. What's left over stays behind as pressure, and moves in a later tick.
fn whole(volume: F64) -> Int {
  volume.trunc().to_int() else panic("a tick's volumes fit in an Int")
}

// How much more the shared line would hold and release at this pressure than it has been given.
fn imbalance(
  chambers: [Chamber],
  loose: [Bool],
  shared: SharedLine,
  junction: F64,
  tick_ms: Int,
) -> Rate {
  var volume = shared.compliance() * junction - F64(shared.stretch), per_mmhg = shared.compliance()
  across_outlet = junction - (shared.line.valve_mmhg else 0.0)
  if not shared.is_blocked and across_outlet > 0.0 {
    volume += across_outlet / drag(shared.line, tick_ms)
    per_mmhg += 1.0 / drag(shared.line, tick_ms)
  }

  for at, chamber in chambers {
    inflow = chamber.rate(loose[at], junction, tick_ms)
    volume -= inflow.volume
    per_mmhg += inflow.per_mmhg
  }

  Rate { volume, per_mmhg }
}

// The imbalance rises with the pressure in straight pieces, so Newton's method lands on the answer
// as soon as it's on the right piece. Where it would leave the bracket, the bracket is halved.
fn junction_pressure(chambers: [Chamber], loose: [Bool], shared: SharedLine, tick_ms: Int) -> F64 {
  var pressure = shared.pressure()
  var error = imbalance(chambers, loose, shared, pressure, tick_ms)
  reach = 2.0 * error.volume.abs() / shared.compliance()
  var low = pressure - reach, high = pressure + reach
  while error.volume.abs() > tolerance {
    if error.volume > 0.0 { high = pressure } else { low = pressure }
    newton = pressure - error.volume / error.per_mmhg
    next = if low < newton < high { newton } else { (low + high) / 2.0 }
    if newton == pressure or not (low < next < high) { break }  // A float can come no closer.
    pressure = next
    error = imbalance(chambers, loose, shared, pressure, tick_ms)
  }

  pressure
}

// Returns the junction's pressure, and which plungers are loose. Each starts the tick stuck, and
// one that slips can shake another loose.
fn settle(chambers: [Chamber], shared: SharedLine, tick_ms: Int) -> (F64, List<Bool>) {
  var loose = List.filled(chambers.size, false)
  loop {
    junction = junction_pressure(chambers, loose, shared, tick_ms)
    var has_changed = false
    for at, chamber in chambers {
      if not loose[at] and chamber.breaks_loose(chamber.rate(false, junction, tick_ms).volume) {
        loose[at] = true
        has_changed = true
      }
    }

    if not has_changed { return (junction, loose) }
  }
}

fn Chamber.move(self, is_loose: Bool, junction: F64, tick_ms: Int) -> Move {
  claim if @is_blocked { result.flow == 0 }
  claim if @pump.line.valve_mmhg is not none { result.flow >= 0 }

  flow = whole(@rate(is_loose, junction, tick_ms).volume)
  Move { slip: if is_loose { @slip(flow) } else { 0 }, flow }
}

// The outlet is open to the air, so nothing is drawn back in.
fn SharedLine.outflow(self, inflow: Int, tick_ms: Int) -> Int {
  if @is_blocked { return 0 }
  max(whole(discharge(F64(@stretch + inflow), @compliance(), @line, 0.0, tick_ms).volume), 0)
}

pub fn solve(chambers: [Chamber], shared: SharedLine, tick_ms: Int) -> Solution {
  require tick_ms > 0

  claim result.moves.size == chambers.size and result.outflow >= 0
  claim if shared.is_blocked { result.outflow == 0 }
  claim every at in 0..chambers.size {
    if chambers[at].is_blocked { result.moves[at].flow == 0 }
  }

  claim every at in 0..chambers.size {
    if chambers[at].pump.line.valve_mmhg is not none { result.moves[at].flow >= 0 }
  }

  (junction, loose) = settle(chambers, shared, tick_ms)
  moves = List.filled_by(chambers.size, at => chambers[at].move(loose[at], junction, tick_ms))
  outflow = shared.outflow(moves.sum(move => move.flow), tick_ms)
  Solution { moves, outflow }
}

// The part of a chamber's stretch that's in its syringe. The line has the rest, and with it any
// picoliter that rounding left the chamber short of, since an empty syringe has none to spare.
pub fn syringe_stretch(pump: Pump, stretch: Int) -> Int {
  compliance = pump.syringe.compliance_ul_per_mmhg * picoliters_per_microliter
  whole(F64(max(stretch, 0)) * compliance / chamber_compliance(pump))
}
