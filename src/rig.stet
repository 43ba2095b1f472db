// The bench in motion: its motors, plungers and fluids, stepped one tick at a time.
import ./bench { Bench, Line, Pump }
import ./fluids { Fluid }
import ./hydraulics { Chamber, Move, SharedLine }
import ./motor { Milliseconds, Motor }
import ./plumbing { Flow, Load, Plumbing }

// A place that can be blocked: the downstream end of the shared line, or of one pump's line.
pub type Site = shared | pump(Size)

// Each list has an item for each pump.
pub type Rig {
  pub readonly pumps: List<Pump>,
  pub readonly shared_line: Line,
  pub readonly now: Milliseconds,
  pub readonly motors: List<Motor>,
  plungers: List<Int>,  // How far each has moved, in picoliters.
  pub readonly plumbing: Plumbing,
  pub readonly readings: List<F64>,  // The force that each would read in the last tick, if running.
}
  // Each motor has kept to its own pump's set volume until its alarm, or else until now.
  claim @motors.size == @pumps.size and every at in 0..@pumps.size {
    motor.is_on_pace(@pumps[at], @motors[at].steps, @motors[at].alarm?.at else @now)
  }
  claim every at in 0..@pumps.size {
    if @motors[at].alarm is some(alarm) { @pumps[at].start_s.units < alarm.at <= @now }
  }
  claim @plungers.size == @pumps.size and @readings.size == @pumps.size
  claim @plumbing.loaded
    == @pumps.map(pump => pump.syringe.volume_ml.units + pump.line.volume_ul.units)
      + [@shared_line.volume_ul.units]
  // Once a pump's alarm has sounded, its motor never changes again.
  claim every method {
    @motors.size == old @motors.size and every at in 0..@motors.size {
      if (old @motors)[at].alarm is not none { @motors[at] == (old @motors)[at] }
    }
  }
  claim every method { @plumbing.loaded == old @plumbing.loaded }

// Everything starts primed, at rest and at the air's pressure.
pub fn Rig.new(bench: Bench) -> Rig {
  pumps = bench.pumps.values()
  loads = pumps.map(pump => Load {
    syringe: pump.syringe.volume_ml.units,
    line: pump.line.volume_ul.units,
  })

  Rig {
    pumps,
    shared_line: bench.shared_line,
    now: 0,
    motors: List.filled(pumps.size, Motor.new()),
    plungers: List.filled(pumps.size, 0),
    plumbing: Plumbing.new(loads, bench.shared_line.volume_ul.units),
    readings: List.filled(pumps.size, 0.0),
  }
}

// The net volume that has left a pump's line for the junction.
pub fn Rig.pumped(self, at: Size) -> Int {
  branch = @plumbing.branches[at]
  @plumbing.loaded[at] - branch.syringe.volume - branch.line.volume
}

pub fn Rig.travel(self, at: Size) -> Int { @motors[at].travel(@pumps[at]) }

// Pressures aren't stored. They follow from the fluid that each place holds.
pub fn Rig.chamber(self, at: Size, is_blocked: Bool = false) -> Chamber {
  Chamber {
    pump: @pumps[at],
    compression: @travel(at) - @plungers[at],
    stretch: @plungers[at] - @pumped(at),
    is_blocked,
  }
}

pub fn Rig.shared(self, is_blocked: Bool = false) -> SharedLine {
  stretch = @plumbing.shared.volume - @shared_line.volume_ul.units
  SharedLine { line: @shared_line, stretch, is_blocked }
}

// What has to leave a syringe for it to be left with its share of the chamber's stretch.
fn Rig.flow(self, at: Size, move: Move) -> Flow {
  claim result.to_junction == move.flow

  chamber = @chamber(at)
  stretch = hydraulics.syringe_stretch(chamber.pump, chamber.stretch + move.slip - move.flow)
  stays = chamber.pump.syringe.volume_ml.units - @plungers[at] - move.slip + stretch
  Flow { from_syringe: @plumbing.branches[at].syringe.volume - stays, to_junction: move.flow }
}

// No fluid passes a blockage, and none comes back through a valve or in at the outlet.
pub spec fn respects_barriers(
  before: Plumbing,
  after: Plumbing,
  pumps: [Pump],
  blocked: [Site],
) -> Bool {
  outflow = after.outlet.volume - before.outlet.volume
  outflow >= 0
    and (if blocked.has(:shared) { outflow == 0 })
    and before.branches.size == pumps.size
    and after.branches.size == pumps.size
    and every at in 0..pumps.size {
      gain = after.branches[at].volume() - before.branches[at].volume()
      (if blocked.has(:pump(at)) { gain == 0 })
        and (if pumps[at].line.valve_mmhg is not none { gain <= 0 })
    }
    and every fluid: Fluid {
      released = after.outlet.amount(fluid) - before.outlet.amount(fluid)
      released >= 0 and (if blocked.has(:shared) { released == 0 })
    }
    and every at in 0..pumps.size {
      every fluid: Fluid {
        gain = after.branches[at].amount(fluid) - before.branches[at].amount(fluid)
        (if blocked.has(:pump(at)) { gain == 0 })
          and (if pumps[at].line.valve_mmhg is not none { gain <= 0 })
      }
    }
}

// Moves the plungers and the fluids, in answer to the steps that the motors have just taken, and
// takes each pump's reading.
fn Rig.respond(edit self, blocked: [Site], tick_ms: Int) {
  claim respects_barriers(old @plumbing, @plumbing, @pumps, blocked)
  claim every at, pump in @pumps {
    if @plungers[at] > (old @plungers)[at] { @readings[at] >= pump.syringe.static_friction_mmhg }
  }

  chambers = List.filled_by(@pumps.size, at => @chamber(at, blocked.has(:pump(at))))
  solution = hydraulics.solve(chambers, @shared(blocked.has(:shared)), tick_ms)
  flows = List.filled_by(@pumps.size, at => @flow(at, solution.moves[at]))
  @plumbing.carry(flows, solution.outflow)
  for at, move in solution.moves {
    @plungers[at] += move.slip
    @readings[at] = chambers[at].reading(move.slip)
  }
}

// Runs one tick, which ends at `until`. An alarm comes at the end, after that tick's steps and
// flows.
pub fn Rig.tick(edit self, until: Milliseconds, blocked: [Site]) {
  require until > @now

  claim @now == until and respects_barriers(old @plumbing, @plumbing, @pumps, blocked)

  // Only a pump that was running raises an alarm, and it's timed at the end of the tick.
  claim every at in 0..@pumps.size {
    @motors[at].alarm == (old @motors)[at].alarm
      or (@motors[at].alarm?.at == until
        and not motor.has_finished(@pumps[at], max(old @now, @pumps[at].start_s.units)))
  }

  // No plunger slips forward against static friction above its running pump's limit with no alarm.
  claim every at, pump in @pumps {
    if @plungers[at] > (old @plungers)[at]
        and pump.syringe.static_friction_mmhg > pump.alarm_mmhg
        and (old @motors)[at].alarm is none
        and pump.start_s.units < until
        and not motor.has_finished(pump, max(old @now, pump.start_s.units)) {
      @motors[at].alarm?.at == until
    }
  }

  was_running = List.filled_by(@pumps.size, at => @motors[at].is_running(@pumps[at], @now, until))
  tick_ms = until - @now
  @now = until
  for at, pump in @pumps { @motors[at].advance(pump, until) }
  @respond(blocked, tick_ms)
  for at, pump in @pumps {
    if was_running[at] { @motors[at].sense(pump, @readings[at], until) }
  }
}

// Runs the tick that `leader` has just run, with its motors in place of this rig's own.
pub fn Rig.following(take self, leader: Rig, blocked: [Site]) -> Rig {
  require @now < leader.now and @plumbing.loaded == leader.plumbing.loaded

  tick_ms = leader.now - @now
  var next = Rig {
    ..leader,
    plungers: take @plungers,
    plumbing: take @plumbing,
    readings: take @readings,
  }

  next.respond(blocked, tick_ms)
  next
}
