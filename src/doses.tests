import ./drawn
import ./outcome { Outcome }
import ./samples
import ./simulation

// Judges a pump that delivers each of these volumes in turn, in picoliters a tick.
fn judged(rate: Rate, tick_s: bench.Period, check: DoseCheck, volumes: [Int]) -> DoseResult {
  var setup = Bench { ..samples.one_pump(), tick_s, duration_s: tick_s * volumes.size }
  setup.pumps["red"].rate_ml_h = rate
  var gauge = DoseGauge.new(setup, check)
  for ticks in 1..=volumes.size { gauge.watch(ticks * tick_s.units, volumes[..ticks].sum()) }
  gauge.result("steady")
}

const tenth = DoseCheck { pump: "red", window_s: 1, under_percent: 10, over_percent: 10 }

test "a window that's exactly at a limit is within it, and a picoliter more is out" {
  (volumes, dose, settled_s) = each(
    ([900_000, 1_100_000, 1_000_000], Dose.within, Seconds(0)),
    ([899_999, 1_100_000, 1_000_000], Dose.under, Seconds(1)),
    ([900_000, 1_100_001, 1_000_000], Dose.over, Seconds(2)),
    ([899_999, 1_100_001, 1_000_000], Dose.both, Seconds(2)),
  )
  result = judged(3.6, 1, tenth, volumes)
  expect (result.dose, result.settled_s) == (dose, settled_s)
  expect (result.lowest_percent, result.highest_percent) == (-10, 10)
}

test "a check never settles if its last window is out" {
  expect judged(3.6, 1, tenth, [1_000_000, 0]).settled_s is none
  expect judged(3.6, 1, DoseCheck { ..tenth, to_s: 1 }, [1_000_000, 0]).settled_s == 0
}

test "an error is timed by the earliest window that has exactly it, and a half rounds to even" {
  result = judged(3.6, 1, tenth, [999_976, 1_000_014, 999_975, 1_000_015, 999_975, 1_000_015])
  expect (result.lowest_percent, result.lowest_at_s) == (-0.002, 2)
  expect (result.highest_percent, result.highest_at_s) == (0.002, 3)
}

test "the smallest and the largest set volumes are exact" {
  // That's 5/18 of a picoliter, and then all that a syringe and its line can hold.
  check = DoseCheck { ..tenth, window_s: 0.001, over_percent: 1_000_000 }
  small = judged(0.001, 0.001, check, [1, 2_000_000_000_000])
  expect (small.lowest_percent, small.highest_percent) == (260, 719_999_999_999_900)
  expect small.dose == :over

  large =
    judged(10_000, 10_000_000, DoseCheck { ..check, window_s: 10_000_000 }, [2_000_000_000_000])
  expect (large.dose, large.lowest_percent) == (:under, -99.993)
}

test "adding a check changes no other figure, and no verdict but a pass" {
  set_time_limit(120s)
  var newly_failed = 0, still_failed = 0
  for seed in 0..2000 {
    setup = drawn.some_checked_bench(u32(seed))
    name = setup.dose_checks.keys().last() else continue
    var fewer = copy setup
    _ = fewer.dose_checks.swap_remove(name)
    (before, after) = (simulation.simulate(fewer), simulation.simulate(setup))
    added = after.dose_checks[before.dose_checks.size]
    expect after == Outcome { ..before, dose_checks: before.dose_checks + [added] }
    if before.verdict() == :passed and added.dose != :within {
      expect after.verdict() == :dose_error
      newly_failed += 1
    } else {
      expect after.verdict() == before.verdict()
      if added.dose != :within { still_failed += 1 }
    }
  }

  expect newly_failed > 10 and still_failed > 100
}
