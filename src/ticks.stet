// Decides where each tick of a run ends.
part of simulation

// A tick lasts until the next multiple of `tick_s`, unless one of the events below cuts it short.
fn Run.end_of_tick(self) -> Milliseconds {
  proved require not @is_over()

  claim @rig.now < result <= @setup.duration_s.units
  claim every episode in @episodes { episode.is_steady(@rig.now, result) }
  claim every finish in @finish_times { not (@rig.now < finish < result) }
  claim every pump in @rig.pumps {
    if pump.stop_s is some(stop) and not motor.has_finished(pump, stop.units) {
      not (@rig.now < stop.units < result)
    }
  }

  claim result <= (@rig.now / @setup.tick_s.units + 1) * @setup.tick_s.units

  (now, tick_ms) = (@rig.now, @setup.tick_s.units)
  var until = min((now / tick_ms + 1) * tick_ms, @setup.duration_s.units)
  for at, finish in @finish_times {
    // A pump reads its force at the end of a tick. If that came after it had finished, it could
    // alarm at a pressure that only built up afterward.
    if finish > now { until = min(until, finish) }

    // A pump that goes on to keep its line open has the same ticks until then as one that doesn't.
    if @rig.pumps[at].stop_s is some(stop) and now < stop.units < finish {
      until = min(until, stop.units)
    }
  }

  // Even a blockage that's briefer than a tick has its effect.
  for episode in @episodes {
    if episode.next_change(now) is some(change) { until = min(until, change) }
  }

  // A surge's gauge has to see the outlet just as its window closes.
  for surge in @gauges.surges {
    if surge is some(gauge) and gauge.closes_at > now { until = min(until, gauge.closes_at) }
  }

  until
}
