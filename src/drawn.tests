// Draws benches at random, for the tests that check whole runs. A seed always gives the same one.
//
// A test that adds to a bench at random calls `next_bench`, and goes on with the same generator. A
// second one with that seed would repeat the bench's own draws.
import random
import ./bench {
  Bench, Blockage, DoseCheck, Drive, Line, Microliters, Percent, Pump, Seconds, Syringe,
}
import ./samples

fn pick<T: Copy>(edit rng: random.Rng, choices: [T]) -> T { choices[rng.below(choices.size)] }

// Most times are round, so that events often coincide. The rest fall inside a tick.
fn some_time(edit rng: random.Rng, tenths: Int) -> Seconds {
  Seconds.units(100 * rng.below(tenths) + pick(edit rng, [0, 0, 0, 1, 37]))
}

fn some_line(edit rng: random.Rng) -> Line {
  Line {
    volume_ul: Microliters(pick(edit rng, [1, 4, 15])),
    compliance_ul_per_mmhg: pick(edit rng, [0.01, 0.05]),
    resistance_mmhg_per_ml_h: pick(edit rng, [0.01, 0.05, 0.3]),
    valve_mmhg: if rng.below(4) == 0 { pick(edit rng, [0.0, 20.0]) } else { none },
  }
}

fn some_pump(edit rng: random.Rng) -> Pump {
  start_s = if rng.below(3) == 0 { some_time(edit rng, 22) } else { Seconds(0) }
  stop_s = if rng.below(3) == 0 { some(start_s + some_time(edit rng, 15)) } else { none }
  keep_open_rate = if stop_s is none { 0 } else { pick(edit rng, [0, 0, 7, 100, 360]) }
  friction = pick(edit rng, [0.0, 20.0])
  Pump {
    rate_ml_h: bench.MillilitersPerHour(pick(edit rng, [0, 36, 130, 360])),
    start_s,
    stop_s,
    keep_open_ml_h: bench.MillilitersPerHour(keep_open_rate),
    alarm_mmhg: pick(edit rng, [50.0, 120.0, 300.0]),
    drive: Drive {
      step_ul: Microliters.units(pick(edit rng, [10_000, 700_000])),
      slack_ul: Microliters(pick(edit rng, [0, 0, 3, 20])),
      compliance_ul_per_mmhg: pick(edit rng, [0.02, 0.2]),
    },
    syringe: Syringe {
      volume_ml: if rng.below(4) == 0 { 0.02 } else { 1 },
      compliance_ul_per_mmhg: 0.03,
      static_friction_mmhg: friction + pick(edit rng, [0.0, 10.0, 60.0]),
      sliding_friction_mmhg: friction,
    },
    line: some_line(edit rng),
  }
}

// It's small and fast, so that all of a long run's events fit in two seconds.
pub fn next_bench(edit rng: random.Rng) -> Bench {
  var setup = Bench {
    duration_s: 2,
    tick_s: Seconds.units(pick(edit rng, [30, 50, 100, 700, 5000])),
    drop_ul: Microliters(pick(edit rng, [1, 4])),
    surge_window_s: max(some_time(edit rng, 6), 0.001),
    pumps: Map(),
    shared_line: some_line(edit rng),
  }

  for name in ["red", "blue", "green"][..1 + rng.below(3)] {
    setup.pumps[name] = some_pump(edit rng)
  }

  for name in ["kink", "clamp", "tap"][..rng.below(4)] {
    setup.blockages[name] = Blockage {
      line: if rng.below(2) == 0 { "shared" } else { pick(edit rng, setup.pumps.keys()) },
      at_s: some_time(edit rng, 14),
      alarm_within_s: some_time(edit rng, 10),
      clear_after_s: if rng.below(2) == 0 { max(some_time(edit rng, 12), 0.001) } else { none },
      clear_after_alarm_s: if rng.below(2) == 0 { some_time(edit rng, 3) } else { none },
    }
  }

  setup
}

pub fn some_bench(seed: u32) -> Bench {
  var rng = random.new(seed)
  next_bench(edit rng)
}

// Whether a whole window begins on a tick, within both the check's times and its pump's.
fn has_a_window(setup: Bench, check: DoseCheck) -> Bool {
  pump = setup.pumps[check.pump]
  first = max(check.from_s, pump.start_s).units.round_up(setup.tick_s.units)
  to = check.to_s else min(pump.stop_s else setup.duration_s, setup.duration_s)
  first + check.window_s.units <= to.units
}

// A drawn bench with up to three dose checks.
pub fn some_checked_bench(seed: u32) -> Bench {
  var rng = random.new(seed)
  var setup = next_bench(edit rng)
  for name in ["early", "steady", "late"][..rng.below(4)] {
    limits = rng.below(3)
    var check = DoseCheck {
      pump: pick(edit rng, setup.pumps.keys()),
      window_s: setup.tick_s * pick(edit rng, [1, 2, 7]),
      from_s: if rng.below(2) == 0 { some_time(edit rng, 15) } else { Seconds(0) },
      to_s: if rng.below(2) == 0 { 2 - some_time(edit rng, 10) } else { none },
      under_percent: if limits == 0 { none } else { Percent(pick(edit rng, [0, 20, 70, 100])) },
      over_percent: if limits == 1 { none } else { Percent(pick(edit rng, [0, 20, 300])) },
    }

    // The program refuses a check that goes on past its pump's stop.
    pump = setup.pumps[check.pump]
    check.to_s = check.to_s.map(to => min(to, pump.stop_s else to))
    if pump.rate_ml_h > 0 and has_a_window(setup, check) { setup.dose_checks[name] = check }
  }

  setup
}

// A drawn bench with one more pump, whose short line a surge may wash out before it starts.
pub fn with_waiting_pump(seed: u32) -> Bench {
  var rng = random.new(seed)
  var setup = next_bench(edit rng)
  start_s = 0.8 + some_time(edit rng, 12)
  var waiting = Pump { ..some_pump(edit rng), start_s, stop_s: none, keep_open_ml_h: 0 }
  waiting.line = Line { ..waiting.line, volume_ul: 1, valve_mmhg: none }
  setup.pumps["waiting"] = waiting
  setup.blockages["early"] = Blockage {
    line: "shared",
    at_s: 0,
    alarm_within_s: 1,
    clear_after_s: 0.5,
  }

  setup
}

test "the program accepts every drawn bench" {
  for seed in 0..2000 {
    for setup in [some_checked_bench(u32(seed)), with_waiting_pump(u32(seed))] {
      expect bench.read(samples.as_tree(setup)) == setup
    }
  }
}
