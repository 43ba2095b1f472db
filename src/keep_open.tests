// Checks keep-open rates without using the program's rule for them. Each bench is compared with one
// in which a pump has no such rate.
import ./bench { Bench, Seconds }
import ./drawn
import ./outcome { Ending }
import ./simulation { Run }

// Visits each pump that has a keep-open rate, in the first 2,000 drawn benches.
fn for_each_kept_open(visit: fn(Bench, Size, Seconds)) {
  for seed in 0..2000 {
    setup = drawn.some_checked_bench(u32(seed))
    for at, pump in setup.pumps.values() {
      if pump.keep_open_ml_h > 0 and pump.stop_s is some(stop) { visit(setup, at, stop) }
    }
  }
}

fn without_keep_open(take setup: Bench, at: Size) -> Bench {
  name = setup.pumps.keys()[at]
  setup.pumps[name].keep_open_ml_h = 0
  setup
}

test "a keep-open rate changes no tick up to its pump's stop, and none of that pump's checks" {
  set_time_limit(120s)
  var endings = List<Ending>()
  for_each_kept_open((setup, at, stop) => {
    plain = without_keep_open(setup, at)
    var kept = Run.new(setup), stopped = Run.new(plain)
    while not kept.is_over() and kept.rig.now < stop.units {
      kept.step()
      stopped.step()
      (a, b) = (kept.rig, stopped.rig)
      expect (a.now, a.motors, a.readings) == (b.now, b.motors, b.readings)
      expect a.plumbing == b.plumbing
    }

    (after, before) = (simulation.simulate(setup), simulation.simulate(plain))
    name = after.pumps[at].name
    expect after.dose_checks.filter(check => check.pump == name)
      == before.dose_checks.filter(check => check.pump == name)
    endings.push(after.pumps[at].ending)
  })

  for ending in Ending.all { expect endings.count(each => each == ending) > 10 }
}

test "a keep-open rate changes no result of a run that ends at its pump's stop" {
  set_time_limit(120s)
  for_each_kept_open((setup, at, stop) => {
    if stop == 0 { return }
    shorter = Bench { ..setup, duration_s: stop, dose_checks: Map() }
    expect simulation.simulate(shorter) == simulation.simulate(without_keep_open(shorter, at))
  })
}

test "a pump that keeps its line open at its own rate does just what it would with no stop" {
  set_time_limit(120s)
  var late_alarms = 0
  for_each_kept_open((original, at, stop) => {
    // The stop is moved to a tick's end, so that both runs have the same ticks.
    var setup = Bench { ..original, dose_checks: Map() }
    name = setup.pumps.keys()[at]
    on_tick = Seconds.units(stop.units.round_up(setup.tick_s.units))
    setup.pumps[name].stop_s = on_tick
    setup.pumps[name].keep_open_ml_h = 360
    var endless = without_keep_open(setup, at)
    endless.pumps[name].stop_s = none

    var expected = simulation.simulate(endless)
    edit pump = expected.pumps[at]
    if pump.ending == :running and on_tick < setup.duration_s { pump.ending = :keep_open }
    if pump.alarm_s is some(time) and time > on_tick { late_alarms += 1 }
    expect simulation.simulate(setup) == expected
  })

  expect late_alarms > 10
}
