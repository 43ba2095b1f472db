// Checks the rig against a plain model of the same physics, and against its rules on extreme
// benches.
import ./bench { Bench, Drive, Line, Pump, Syringe }
import ./markers { Markers, Shift }
import ./rig { Rig, Site }

// The plain model works in microliters and seconds. It takes explicit steps of a millisecond, and
// solves nothing.
type ModelPump {
  motor: F64 = 0.0,
  plunger: F64 = 0.0,
  pumped: F64 = 0.0,
  is_stopped: Bool = false,
  is_loose: Bool = true,
}

type Model { pumps: List<ModelPump>, delivered: F64 = 0.0 }

fn model_flow(line: Line, drop: F64) -> F64 {
  driving = if line.valve_mmhg is some(opening) { max(drop - opening, 0.0) } else { drop }
  driving / line.resistance_mmhg_per_ml_h * 1000.0 / 3600.0
}

// How far the motor has pushed by this time, if no alarm stops it.
fn model_travel(pump: Pump, seconds: F64) -> F64 {
  (step, slack) = (F64(pump.drive.step_ul), F64(pump.drive.slack_ul))
  until = if pump.stop_s is some(stop) { min(seconds, F64(stop)) } else { seconds }
  creep = F64(min(pump.rate_ml_h, pump.keep_open_ml_h)) / 3.6 * (seconds - until)
  due = F64(pump.rate_ml_h) / 3.6 * (until - F64(pump.start_s)) + creep
  possible = slack + F64(pump.syringe.volume_ml) * 1000.0
  max((min(due, possible) / step + 1e-9).floor() * step - slack, 0.0)
}

// Whether it's driven just after this time, if no alarm stops it.
fn model_is_running(pump: Pump, seconds: F64) -> Bool {
  pump.rate_ml_h > 0
    and seconds >= F64(pump.start_s)
    and (pump.keep_open_ml_h > 0 or not (pump.stop_s is some(stop) and seconds >= F64(stop)))
    and model_travel(pump, seconds)
      < model_travel(Pump { ..pump, stop_s: none, keep_open_ml_h: 0 }, 1e9)
}

fn ModelPump.force(self, pump: Pump) -> F64 {
  (@motor - @plunger) / pump.drive.compliance_ul_per_mmhg
}

fn chamber_compliance(pump: Pump) -> F64 {
  pump.syringe.compliance_ul_per_mmhg + pump.line.compliance_ul_per_mmhg
}

fn ModelPump.pressure(self, pump: Pump) -> F64 { (@plunger - @pumped) / chamber_compliance(pump) }

// What friction has to hold.
fn ModelPump.push(self, pump: Pump) -> F64 { @force(pump) - @pressure(pump) }

fn ModelPump.slide(edit self, pump: Pump) {
  (drive, chamber) = (pump.drive.compliance_ul_per_mmhg, chamber_compliance(pump))
  (push, friction) = (@push(pump), pump.syringe.sliding_friction_mmhg)
  if @is_loose and push.abs() > friction {
    @plunger += (push - push.sign() * friction) * drive * chamber / (drive + chamber)
  }
}

fn Model.step(edit self, bench: Bench, pumps: [Pump], seconds: F64, blocked: [Site]) {
  stored = @pumps.sum(pump => pump.pumped) - @delivered
  junction = stored / bench.shared_line.compliance_ul_per_mmhg
  if not blocked.has(:shared) {
    @delivered += model_flow(bench.shared_line, junction) * 0.001
  }

  for at, pump in pumps {
    edit state = @pumps[at]
    if not state.is_stopped { state.motor = model_travel(pump, seconds) }

    state.slide(pump)
    if not blocked.has(:pump(at)) {
      state.pumped += model_flow(pump.line, state.pressure(pump) - junction) * 0.001
      state.slide(pump)  // It may stick from here on, so it has to answer this flow now.
    }
  }
}

// What has left the syringe: all that the plunger swept, less what the syringe's stretch holds.
fn ModelPump.expelled(self, pump: Pump) -> F64 {
  @plunger - @pressure(pump) * pump.syringe.compliance_ul_per_mmhg
}

fn Model.shifts_since(self, before: Model, pumps: [Pump]) -> List<Shift> {
  List.filled_by(3, at => Shift {
    from_syringe: @pumps[at].expelled(pumps[at]) - before.pumps[at].expelled(pumps[at]),
    from_line: @pumps[at].pumped - before.pumps[at].pumped,
  })
}

const tick_ms = 5  // The rig's.

type Level = Int where 0 <= it <= 3
type LineChoice { compliance: Level, resistance: Level, valve: Level? }

type PumpChoice {
  rate: Level,
  friction: Level,
  stiffness: Level,
  line: LineChoice,
  sticking: Level = 0,
  slack: Level = 0,
  start: Level = 0,
  stop: Level = 0,
  keep_open: Level = 0,
  is_small: Bool = false,
}

fn LineChoice.line(self) -> Line {
  Line {
    volume_ul: 20,
    compliance_ul_per_mmhg: [0.02, 0.05, 0.1, 0.3][@compliance],
    resistance_mmhg_per_ml_h: [0.3, 0.5, 1.0, 4.0][@resistance],
    valve_mmhg: @valve.map(level => 10.0 * F64(level)),
  }
}

fn PumpChoice.pump(self) -> Pump {
  friction = 15.0 * F64(@friction)
  Pump {
    rate_ml_h: bench.MillilitersPerHour([0, 2, 7, 18][@rate]),
    start_s: bench.Seconds([0, 0, 4, 17][@start]),
    stop_s: if @stop < 2 { none } else { bench.Seconds(11 * @stop) },
    keep_open_ml_h: bench.MillilitersPerHour(if @stop < 2 { 0 } else { [0, 0, 1, 9][@keep_open] }),
    alarm_mmhg: 250.0,
    drive: Drive {
      step_ul: 0.05,
      slack_ul: bench.Microliters.units(2_520_000 * @slack),
      compliance_ul_per_mmhg: [0.02, 0.05, 0.1, 0.2][@stiffness],
    },
    syringe: Syringe {
      volume_ml: if @is_small { 0.1 } else { 10 },
      compliance_ul_per_mmhg: 0.1,
      static_friction_mmhg: friction + [0.0, 0.0, 5.0, 20.0][@sticking],
      sliding_friction_mmhg: friction,
    },
    line: @line.line(),
  }
}

fn named(pumps: [Pump]) -> Map<Text, Pump> {
  var by_name = Map<Text, Pump>()
  for at, pump in pumps { by_name["pump {at}"] = pump }
  by_name
}

// The shared line is 0, and the pumps are numbered from 1.
fn sites(level: Level?) -> List<Site> {
  match level {
    none => []
    some(0) => [:shared]
    some(pump) => [:pump(pump - 1)]
  }
}

fn gap(picoliters: Int, microliters: F64) -> F64 { (F64(picoliters) / 1e6 - microliters).abs() }

// The model never stirs a line, where the rig may stir 1% of it, and so move a marker by that much.
fn stirred_volume(rig: Rig) -> F64 {
  var fullest = rig.plumbing.shared.volume
  for branch in rig.plumbing.branches { fullest = max(fullest, branch.line.volume) }
  F64(fullest) / 1e6 / 100.0
}

fn Model.run_tick(edit self, setup: Bench, pumps: [Pump], until: Int, blocked: [Site]) {
  for ms in until - tick_ms + 1..=until { @step(setup, pumps, F64(ms) / 1000.0, blocked) }
}

fn plungers(rig: Rig) -> List<Int> {
  List.filled_by(3, at => rig.motors[at].travel(rig.pumps[at]) - rig.chamber(at).compression)
}

// Their steps differ, so in a surge the two may be 0.25 uL apart. That's this many mmHg in the
// stiffest chamber.
const push_margin = 2.0

// By the rig's own pressures, friction needs no such margin.
fn check_friction(rig: Rig, were_at: [Int]) {
  for at, position in plungers(rig) {
    push = rig.chamber(at).force() - rig.chamber(at).pressure()
    syringe = rig.pumps[at].syringe
    if position == were_at[at] {
      expect push.abs() < syringe.static_friction_mmhg + 0.001
    } else {
      direction = F64((position - were_at[at]).sign())
      expect (push - direction * syringe.sliding_friction_mmhg).abs() < 0.001
    }
  }
}

// A jump from static to sliding friction is all or nothing, and one late jump would shift all of
// those after it. So such a plunger jumps in the ticks that the rig's does, and the model's forces
// have to bear that out. It returns the model at the end of the tick that the rig has just run.
fn Model.follow_slips(self, setup: Bench, rig: Rig, were_at: [Int], blocked: [Site]) -> Model {
  are_at = plungers(rig)
  var start = copy self
  for at, pump in rig.pumps {
    start.pumps[at].is_loose = not sticks(pump) or are_at[at] != were_at[at]
  }

  var end = copy start
  end.run_tick(setup, rig.pumps, rig.now, blocked)
  for at, pump in rig.pumps {
    if not end.pumps[at].is_loose {
      expect end.pumps[at].push(pump).abs() < pump.syringe.static_friction_mmhg + push_margin
    } else if sticks(pump) {
      var held = copy start
      held.pumps[at].is_loose = false
      held.run_tick(setup, rig.pumps, rig.now, blocked)
      expect held.pumps[at].push(pump).abs() > pump.syringe.static_friction_mmhg - push_margin
    }
  }

  end
}

fn sticks(pump: Pump) -> Bool {
  pump.syringe.static_friction_mmhg > pump.syringe.sliding_friction_mmhg
}

// What a pump reads in the tick that took it here from `before`.
fn ModelPump.reading(self, before: ModelPump, pump: Pump) -> F64 {
  stepped = ModelPump { ..before, motor: @motor }.force(pump)
  max(@force(pump), min(stepped, pump.syringe.static_friction_mmhg + before.pressure(pump)))
}

// An alarm is all or nothing, so two runs that agree closely can part ways if a force only touches
// its limit. So the model's force has to bear out each of the rig's readings, and its motor then
// stops when the rig's does.
fn Model.follow_alarms(edit self, before: Model, rig: Rig) {
  for at, pump in rig.pumps {
    edit state = @pumps[at]
    if state.is_stopped { continue }
    state.is_stopped = rig.motors[at].alarm is not none
    if model_is_running(pump, F64(rig.now - tick_ms) / 1000.0) {
      over = state.reading(before.pumps[at], pump) - pump.alarm_mmhg
      if state.is_stopped { expect over > -0.5 } else { expect over < 0.5 }
    } else {
      expect not state.is_stopped
    }
  }
}

// Each of the three phases lasts 15 s, and may have one line blocked.
fn compare(choices: [PumpChoice], shared: LineChoice, phases: [Level?]) {
  pumps = choices.map(choice => choice.pump())
  setup = Bench { duration_s: 45, pumps: named(pumps), shared_line: shared.line() }
  var rig = Rig.new(setup), model = Model { pumps: List.filled(3, ModelPump {}) }
  var marked = Markers.new(setup), stirred = 0.0
  for phase in phases {
    blocked = sites(phase)
    for _ in 0..15_000 / tick_ms {
      were_at = plungers(rig)
      rig.tick(rig.now + tick_ms, blocked)
      check_friction(rig, were_at)
      var next = model.follow_slips(setup, rig, were_at, blocked)
      marked.carry(next.shifts_since(model, pumps), next.delivered - model.delivered)
      next.follow_alarms(model, rig)
      model = next
      stirred = max(stirred, stirred_volume(rig))
      for fluid in 0..=3 {
        expect gap(rig.plumbing.outlet.amount(fluid), marked.outlet[fluid]) < 0.25 + stirred
      }
    }

    expect gap(rig.plumbing.outlet.volume, model.delivered) < 0.25
    for at, expected in model.pumps {
      expect gap(rig.pumped(at), expected.pumped) < 0.25
      for fluid in 0..=3 {
        expect gap(rig.plumbing.branches[at].measure(fluid), marked.in_pump(at, fluid))
          < 0.25 + stirred
      }
    }
  }
}

test "the rig matches a plain model" (
  choices: [PumpChoice; 3],
  shared: LineChoice,
  phases: [Level?; 3],
) {
  set_time_limit(120s)
  compare(choices, shared, phases)
}

test "the rig matches the model when a force touches its limit just as the blockage clears" {
  fast = PumpChoice {
    rate: 3,
    friction: 1,
    stiffness: 1,
    line: LineChoice { compliance: 3, resistance: 0, valve: 3 },
  }

  idle = PumpChoice {
    rate: 0,
    friction: 0,
    stiffness: 0,
    line: LineChoice { compliance: 0, resistance: 0, valve: none },
  }

  compare([fast, idle, fast], LineChoice { compliance: 3, resistance: 2, valve: none }, [
    2,
    1,
    none,
  ])
}

test "the rig matches the model when a surge washes into two soft lines, which stir it" {
  stiff = LineChoice { compliance: 0, resistance: 2, valve: none }
  soft = LineChoice { compliance: 3, resistance: 3, valve: none }
  neighbor = PumpChoice { rate: 3, friction: 0, stiffness: 0, line: soft }
  surging = PumpChoice { ..neighbor, stiffness: 1, line: stiff }
  compare([surging, neighbor, neighbor], stiff, [1, none, none])
}

test "the rig matches the model with slack, sticking, a late start, a stop and an empty syringe" {
  line = LineChoice { compliance: 1, resistance: 1, valve: none }
  plain = PumpChoice { rate: 3, friction: 1, stiffness: 2, line }
  pumps = [
    PumpChoice { ..plain, sticking: 3, slack: 2, is_small: true },
    PumpChoice { ..plain, sticking: 2, start: 3, stop: 3 },
    PumpChoice { ..plain, rate: 2, sticking: 3, slack: 1, start: 2 },
  ]
  compare(pumps, line, [none, 0, none])
}

test "the rig matches the model when pumps keep their lines open, until they alarm or run empty" {
  line = LineChoice { compliance: 0, resistance: 1, valve: none }
  kept = PumpChoice { rate: 3, friction: 1, stiffness: 0, line, stop: 2, keep_open: 3 }
  pumps = [
    kept,
    PumpChoice { ..kept, slack: 3, start: 2, is_small: true },
    PumpChoice { ..kept, rate: 2, sticking: 2, stop: 3, keep_open: 2 },
  ]
  compare(pumps, line, [none, none, 1])
}

test "the rig matches the model when a surge shakes a plunger loose" {
  stiff = LineChoice { compliance: 0, resistance: 0, valve: none }
  idle = PumpChoice { rate: 0, friction: 0, stiffness: 0, line: stiff }
  compare([idle, idle, PumpChoice { ..idle, rate: 2, sticking: 2 }], stiff, [3, none, none])

  guarded = PumpChoice { ..idle, line: LineChoice { ..stiff, valve: 0 } }
  surging = PumpChoice { ..idle, rate: 3, sticking: 2, line: LineChoice { ..stiff, valve: 1 } }
  compare([guarded, guarded, surging], stiff, [3, 0, none])

  (pushing, stuck) = (PumpChoice { ..idle, rate: 2 }, PumpChoice { ..idle, sticking: 3 })
  compare([pushing, guarded, stuck], stiff, [none, 1, none])
}

type Tick { length: Int where 1 <= it <= 100_000_000, blocked: Level? }

// The generated values favor the ends of each range that a bench file allows.
test "any bench keeps its fluids, and no pressure falls below the air's" (
  pumps: [Pump; 3],
  shared_line: Line,
  ticks: [Tick; 40],
) {
  var rig = Rig.new(Bench { duration_s: 1, pumps: named(pumps), shared_line })
  for tick in ticks {
    rig.tick(rig.now + tick.length, sites(tick.blocked))

    // Rounding may leave a place a few picoliters short.
    expect rig.shared().stretch >= -10
    for at in 0..3 {
      expect rig.chamber(at).stretch >= -10 and rig.chamber(at).compression >= 0
    }
  }

  for fluid in 0..=3 {
    account = rig.plumbing.account(fluid)
    expect account.in_pumps + account.in_shared_line + account.delivered == account.loaded
  }
}
