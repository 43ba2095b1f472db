// Checks the rig against a plain model of the same physics, and against its rules on extreme
// benches.
import ./bench { Bench, Drive, Line, Pump, Syringe }
import ./markers { Markers, Shift }
import ./rig { Rig, Site }

// The plain model works in microliters and seconds. It takes explicit steps of a millisecond, and
// solves nothing.
type ModelPump { motor: F64 = 0.0, plunger: F64 = 0.0, pumped: F64 = 0.0, is_stopped: Bool = false }
type Model { pumps: List<ModelPump>, delivered: F64 = 0.0 }

fn model_flow(line: Line, drop: F64) -> F64 {
  driving = if line.valve_mmhg is some(opening) { max(drop - opening, 0.0) } else { drop }
  driving / line.resistance_mmhg_per_ml_h * 1000.0 / 3600.0
}

fn Model.step(edit self, bench: Bench, pumps: [Pump], seconds: F64, blocked: [Site]) {
  stored = @pumps.sum(pump => pump.pumped) - @delivered
  junction = stored / bench.shared_line.compliance_ul_per_mmhg
  if not blocked.has(:shared) {
    @delivered += model_flow(bench.shared_line, junction) * 0.001
  }

  for at, pump in pumps {
    edit state = @pumps[at]
    step = F64(pump.drive.step_ul)
    if not state.is_stopped {
      state.motor = (F64(pump.rate_ml_h) / 3.6 * seconds / step + 1e-9).floor() * step
    }

    drive = pump.drive.compliance_ul_per_mmhg
    chamber = pump.syringe.compliance_ul_per_mmhg + pump.line.compliance_ul_per_mmhg
    push = (state.motor - state.plunger) / drive - (state.plunger - state.pumped) / chamber
    if push.abs() > pump.syringe.static_friction_mmhg {
      state.plunger += (push - push.sign() * pump.syringe.sliding_friction_mmhg) * drive * chamber
        / (drive + chamber)
    }

    pressure = (state.plunger - state.pumped) / chamber
    if not blocked.has(:pump(at)) {
      state.pumped += model_flow(pump.line, pressure - junction) * 0.001
    }
  }
}

// What has left the syringe: all that the plunger swept, less what the syringe's stretch holds.
fn ModelPump.expelled(self, pump: Pump) -> F64 {
  syringe = pump.syringe.compliance_ul_per_mmhg
  @plunger - (@plunger - @pumped) * syringe / (syringe + pump.line.compliance_ul_per_mmhg)
}

fn Model.shifts_since(self, before: Model, pumps: [Pump]) -> List<Shift> {
  List.filled_by(3, at => Shift {
    from_syringe: @pumps[at].expelled(pumps[at]) - before.pumps[at].expelled(pumps[at]),
    from_line: @pumps[at].pumped - before.pumps[at].pumped,
  })
}

type Level = Int where 0 <= it <= 3
type LineChoice { compliance: Level, resistance: Level, valve: Level? }
type PumpChoice { rate: Level, friction: Level, stiffness: Level, line: LineChoice }

fn LineChoice.line(self) -> Line {
  Line {
    volume_ul: 20,
    compliance_ul_per_mmhg: [0.02, 0.05, 0.1, 0.3][@compliance],
    resistance_mmhg_per_ml_h: [0.3, 0.5, 1.0, 4.0][@resistance],
    valve_mmhg: @valve.map(level => 10.0 * F64(level)),
  }
}

// Its two frictions are equal. Otherwise one late slip would shift all of those after it.
fn PumpChoice.pump(self) -> Pump {
  friction = 15.0 * F64(@friction)
  Pump {
    rate_ml_h: bench.MillilitersPerHour([0, 2, 7, 18][@rate]),
    stop_s: none,
    alarm_mmhg: 250.0,
    drive: Drive { step_ul: 0.05, compliance_ul_per_mmhg: [0.02, 0.05, 0.1, 0.2][@stiffness] },
    syringe: Syringe {
      volume_ml: 10,
      compliance_ul_per_mmhg: 0.1,
      static_friction_mmhg: friction,
      sliding_friction_mmhg: friction,
    },
    line: @line.line(),
  }
}

fn named(pumps: [Pump]) -> Map<Text, Pump> {
  var by_name = Map<Text, Pump>()
  for at, pump in pumps { by_name["pump {at}"] = pump }
  by_name
}

// The shared line is 0, and the pumps are numbered from 1.
fn sites(level: Level?) -> List<Site> {
  match level {
    none => []
    some(0) => [:shared]
    some(pump) => [:pump(pump - 1)]
  }
}

fn gap(picoliters: Int, microliters: F64) -> F64 { (F64(picoliters) / 1e6 - microliters).abs() }

// The model never stirs a line, where the rig may stir 1% of it, and so move a marker by that much.
fn stirred_volume(rig: Rig) -> F64 {
  var fullest = rig.plumbing.shared.volume
  for branch in rig.plumbing.branches { fullest = max(fullest, branch.line.volume) }
  F64(fullest) / 1e6 / 100.0
}

// Each of the three phases lasts 15 s, and may have one line blocked.
//
// An alarm is all or nothing, so two runs that agree closely can part ways if a force only touches
// its limit. So the model's force has to bear out each of the rig's readings, and its motor then
// stops when the rig's does.
fn compare(choices: [PumpChoice], shared: LineChoice, phases: [Level?]) {
  pumps = choices.map(choice => choice.pump())
  setup = Bench { duration_s: 45, pumps: named(pumps), shared_line: shared.line() }
  var rig = Rig.new(setup), model = Model { pumps: List.filled(3, ModelPump {}) }
  var marked = Markers.new(setup), stirred = 0.0
  for phase in phases {
    blocked = sites(phase)
    for _ in 0..3000 {
      before = copy model
      for ms in 1..=5 {
        model.step(setup, pumps, F64(rig.now + ms) / 1000.0, blocked)
      }

      marked.carry(model.shifts_since(before, pumps), model.delivered - before.delivered)
      rig.tick(rig.now + 5, blocked)
      stirred = max(stirred, stirred_volume(rig))
      for fluid in 0..=3 {
        expect gap(rig.plumbing.outlet.amount(fluid), marked.outlet[fluid]) < 0.25 + stirred
      }

      for at, pump in pumps {
        edit state = model.pumps[at]
        if pump.rate_ml_h == 0 { expect rig.motors[at].alarm is none }
        if pump.rate_ml_h == 0 or state.is_stopped { continue }
        over = (state.motor - state.plunger) / pump.drive.compliance_ul_per_mmhg - pump.alarm_mmhg
        state.is_stopped = rig.motors[at].alarm is not none
        if state.is_stopped { expect over > -0.5 } else { expect over < 0.5 }
      }
    }

    expect gap(rig.plumbing.outlet.volume, model.delivered) < 0.25
    for at, expected in model.pumps {
      expect gap(rig.pumped(at), expected.pumped) < 0.25
      for fluid in 0..=3 {
        expect gap(rig.plumbing.branches[at].measure(fluid), marked.in_pump(at, fluid))
          < 0.25 + stirred
      }
    }
  }
}

test "the rig matches a plain model" (
  choices: [PumpChoice; 3],
  shared: LineChoice,
  phases: [Level?; 3],
) {
  set_time_limit(120s)
  compare(choices, shared, phases)
}

test "they match when a force touches its limit just as the blockage clears" {
  fast = PumpChoice {
    rate: 3,
    friction: 1,
    stiffness: 1,
    line: LineChoice { compliance: 3, resistance: 0, valve: 3 },
  }

  idle = PumpChoice {
    rate: 0,
    friction: 0,
    stiffness: 0,
    line: LineChoice { compliance: 0, resistance: 0, valve: none },
  }

  compare([fast, idle, fast], LineChoice { compliance: 3, resistance: 2, valve: none }, [
    2,
    1,
    none,
  ])
}

test "they match when a surge washes into two soft lines, which stir it" {
  stiff = LineChoice { compliance: 0, resistance: 2, valve: none }
  soft = LineChoice { compliance: 3, resistance: 3, valve: none }
  neighbor = PumpChoice { rate: 3, friction: 0, stiffness: 0, line: soft }
  surging = PumpChoice { ..neighbor, stiffness: 1, line: stiff }
  compare([surging, neighbor, neighbor], stiff, [1, none, none])
}

type Tick { length: Int where 1 <= it <= 100_000_000, blocked: Level? }

// The generated values favor the ends of each range that a bench file allows.
test "any bench keeps its fluids, and no pressure falls below the air's" (
  pumps: [Pump; 3],
  shared_line: Line,
  ticks: [Tick; 40],
) {
  var rig = Rig.new(Bench { duration_s: 1, pumps: named(pumps), shared_line })
  for tick in ticks {
    rig.tick(rig.now + tick.length, sites(tick.blocked))

    // Rounding may leave a place a few picoliters short.
    expect rig.shared().stretch >= -10
    for at in 0..3 {
      expect rig.chamber(at).stretch >= -10 and rig.chamber(at).compression >= 0
    }
  }

  for fluid in 0..=3 {
    account = rig.plumbing.account(fluid)
    expect account.in_pumps + account.in_shared_line + account.delivered == account.loaded
  }
}
