// Checks the reported surges without using the program's rule for measuring them.
import ./bench { Bench, Microliters, Seconds }
import ./logbook
import ./samples
import ./simulation

type Draining {
  resistance: Int where 1 <= it <= 40,
  window_s: Int where 1 <= it <= 120,
  drop_nl: Int where 10 <= it <= 5000,
  duration_s: Int where 201 <= it <= 3000,
}

test "a surge with no warning has all that was stored, but for its last trickle" (drawn: Draining) {
  setup = Bench {
    ..samples.released_at_alarm(F64(drawn.resistance)),
    duration_s: Seconds(drawn.duration_s),
    tick_s: 1,
    drop_ul: Microliters.units(1000 * drawn.drop_nl),
    surge_window_s: Seconds(drawn.window_s),
  }

  surge = simulation.simulate(setup).blockages[0].surge else panic("it never cleared")

  // The 200 uL drain exponentially, so what's left is the flow times the time constant.
  time_constant = (F64(drawn.resistance) + 0.1) * 3.6 * 2.05
  trickle = F64(setup.drop_ul) / F64(drawn.window_s) * time_constant
  expect surge.volume_ul <= 200
  if not surge.is_cut_short { expect 200.0 - F64(surge.volume_ul) <= trickle }
}

test "a surge with no warning is the same in any longer run" {
  set_time_limit(120s)
  var complete = 0, grown = 0
  for seed in 0..2000 {
    // The shorter run mostly ends partway through a tick.
    setup = logbook.some_bench(u32(seed))
    shorter = simulation.simulate(Bench { ..setup, duration_s: Seconds.units(1400 + seed) })
    longer = simulation.simulate(Bench { ..setup, duration_s: 9 })
    for at, blockage in shorter.blockages {
      surge = blockage.surge else continue
      if not surge.is_cut_short {
        expect longer.blockages[at].surge == surge
        complete += 1
      } else if longer.blockages[at].surge?.volume_ul != surge.volume_ul {
        grown += 1
      }
    }
  }

  expect complete > 100 and grown > 10
}
