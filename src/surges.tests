// Checks the reported surges without using the program's rule for measuring them.
import random
import ./bench { Bench, Blockage, Microliters, Pump, Seconds }
import ./drawn
import ./samples
import ./simulation

type Draining {
  resistance: Int where 1 <= it <= 40,
  window_s: Int where 1 <= it <= 120,
  drop_nl: Int where 10 <= it <= 5000,
  duration_s: Int where 201 <= it <= 3000,
}

fn check_draining(draining: Draining) {
  setup = Bench {
    ..samples.released_at_alarm(F64(draining.resistance)),
    duration_s: Seconds(draining.duration_s),
    tick_s: 1,
    drop_ul: Microliters.units(1000 * draining.drop_nl),
    surge_window_s: Seconds(draining.window_s),
  }

  surge = simulation.simulate(setup).blockages[0].surge else panic("it never cleared")

  // The 200 uL drain exponentially, so what's left is the flow times the time constant. The flow
  // takes 0.02 s to build up through red's line, which the first window loses.
  time_constant = (F64(draining.resistance) + 0.1) * 3.6 * 2.05
  trickle = F64(setup.drop_ul) / (F64(draining.window_s) - 0.02) * time_constant
  expect surge.volume_ul <= 200
  if not surge.is_cut_short { expect 200.0 - F64(surge.volume_ul) <= trickle }
}

test "a surge with no warning has all that was stored, but for its last trickle" (
  draining: Draining,
) {
  check_draining(draining)
}

test "a surge lacks only its last trickle even if its first window falls just short of a drop" {
  for drop_nl in 3200..3300 {
    check_draining(Draining { resistance: 8, window_s: 1, drop_nl, duration_s: 201 })
  }
}

test "a surge with no warning is the same in any longer run" {
  set_time_limit(120s)
  var complete = 0, grown = 0
  for seed in 0..2000 {
    // The shorter run mostly ends partway through a tick.
    setup = drawn.some_bench(u32(seed))
    shorter = simulation.simulate(Bench { ..setup, duration_s: Seconds.units(1400 + seed) })
    longer = simulation.simulate(Bench { ..setup, duration_s: 9 })
    for at, blockage in shorter.blockages {
      surge = blockage.surge else continue
      if not surge.is_cut_short {
        expect longer.blockages[at].surge == surge
        complete += 1
      } else if longer.blockages[at].surge?.volume_ul != surge.volume_ul {
        grown += 1
      }
    }
  }

  expect complete > 100 and grown > 10
}

// It steps at any rate and from any time, behind a blockage or a valve that never opens.
fn with_shut_in_neighbor(take setup: Bench, edit rng: random.Rng) -> Bench {
  var neighbor = Pump {
    ..samples.pump(bench.MillilitersPerHour(1 + rng.below(2000))),
    start_s: Seconds.units(rng.below(2000)),
  }

  if rng.below(2) == 0 {
    neighbor.line.valve_mmhg = 100_000.0
  } else {
    setup.blockages["shut"] = Blockage { line: "neighbor", at_s: 0, alarm_within_s: 1 }
  }

  setup.pumps["neighbor"] = neighbor
  setup
}

test "a pump that delivers nothing changes no surge" {
  set_time_limit(120s)
  var large = 0
  for seed in 0..2000 {
    var rng = random.new(u32(seed))
    setup = drawn.next_bench(edit rng)
    joined = simulation.simulate(with_shut_in_neighbor(setup, edit rng))
    for at, blockage in simulation.simulate(setup).blockages {
      var expected = copy (blockage.surge else continue)
      expected.released_ul["neighbor"] = 0
      expect joined.blockages[at].surge == expected
      if expected.volume_ul > 10 { large += 1 }
    }
  }

  expect large > 100
}
