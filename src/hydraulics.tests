import ./bench { Pressure }
import ./samples

const microliter = 1_000_000
const long_enough = 1_000_000_000  // A tick this long lets the pressures even out.

fn with_friction(static: Pressure, sliding: Pressure) -> Pump {
  var pump = samples.pump(1)
  pump.syringe.static_friction_mmhg = static
  pump.syringe.sliding_friction_mmhg = sliding
  pump
}

fn is_about(picoliters: Int, microliters: F64) -> Bool {
  (F64(picoliters) / 1e6 - microliters).abs() < 0.001
}

test "a plunger sticks until the force passes static friction, and then jumps" {
  pump = with_friction(50.0, 30.0)
  line = samples.line()
  shared = SharedLine { line, stretch: 0, is_blocked: false }
  held = Chamber { pump, compression: 20 * microliter, stretch: 0, is_blocked: false }
  expect solve([held], shared, long_enough)
    == Solution { moves: [Move { slip: 0, flow: 0 }], outflow: 0 }

  // Sliding friction leaves 12 uL in the drive.
  freed = solve([Chamber { ..held, compression: 21 * microliter }], shared, long_enough)
  expect is_about(freed.moves[0].slip, 9.0) and is_about(freed.outflow, 9.0)
}

test "behind a blocked outlet, the pressure spreads to a neighbor unless it has a valve" {
  pump = samples.pump(1)
  var guarded = copy pump
  guarded.line.valve_mmhg = 0.0
  line = samples.line()
  shared = SharedLine { line, stretch: 0, is_blocked: true }
  pushing = Chamber { pump, compression: 21 * microliter, stretch: 0, is_blocked: false }
  idle = Chamber { pump, compression: 0, stretch: 0, is_blocked: false }

  // The 21 uL are shared by 2.1 uL/mmHg, and the neighbor's plunger is pushed back.
  moves = solve([pushing, idle, Chamber { ..idle, pump: guarded }], shared, long_enough).moves
  expect is_about(moves[0].flow, 11.0)
  expect is_about(moves[1].flow, -10.0) and is_about(moves[1].slip, -4.0)
  expect moves[2] == Move { slip: 0, flow: 0 }
}

test "a valve holds back its opening pressure" {
  var pump = samples.pump(1)
  pump.line.valve_mmhg = 15.0
  line = Line { ..samples.line(), valve_mmhg: 20.0 }
  shared = SharedLine { line, stretch: 0, is_blocked: false }
  chamber = Chamber { pump, compression: 100 * microliter, stretch: 0, is_blocked: false }

  // The pump keeps 35 uL at 35 mmHg, and the shared line 2 uL at 20 mmHg.
  solution = solve([chamber], shared, long_enough)
  expect is_about(solution.moves[0].flow, 65.0) and is_about(solution.outflow, 63.0)
}

test "friction never drags a plunger backward" {
  pump = with_friction(20.0, 20.0)
  line = samples.line()
  shared = SharedLine { line, stretch: 0, is_blocked: true }
  barely = Chamber { pump, compression: 8_100_000, stretch: 0, is_blocked: false }
  hard = Chamber { ..barely, compression: 25 * microliter }

  // Both break loose, but the second's pressure then holds the first where it is.
  expect solve([barely, hard], shared, long_enough).moves[0].slip == 0
}
