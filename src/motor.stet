// A pump's stepper motor, and the alarm that stops it. Times are milliseconds from the run's start.
//
// A pump's "stop" is its `stop_s`, from which it may still keep its line open. It "finishes" when
// it has no more steps to take, even with no alarm.
import ./bench { Pump, Rate }
import ./volumes

pub type Milliseconds = Int where 0 <= it <= 10_000_000_000

// The picoliters that the set rates come to by `now`, added exactly and then rounded down.
pub spec fn due_volume(pump: Pump, now: Int) -> Int {
  stop = pump.stop_s?.units else now
  until_stop = pump.rate_ml_h.units * max(min(now, stop) - pump.start_s.units, 0)
  since_stop = min(pump.keep_open_ml_h.units, pump.rate_ml_h.units) * max(now - stop, 0)
  (until_stop + since_stop) * 1_000_000 / 3_600_000
}

// Whether `steps` is the most whole steps that fit both the set volume at `now` and the syringe.
pub spec fn is_on_pace(pump: Pump, steps: Int, now: Int) -> Bool {
  opaque
  allowed = min(due_volume(pump, now), pump.drive.slack_ul.units + pump.syringe.volume_ml.units)
  steps * pump.drive.step_ul.units <= allowed < (steps + 1) * pump.drive.step_ul.units
}

// A motor that was on pace is never ahead of its set volume, or of its own rate with no stop.
pub proof fn is_never_ahead(pump: Pump, steps: Int, then: Int, now: Int) {
  require is_on_pace(pump, steps, then) and then <= now

  spec driven = steps * pump.drive.step_ul.units
  claim driven <= due_volume(pump, now)
  claim driven * 3_600_000 <= pump.rate_ml_h.units * 1_000_000 * max(now - pump.start_s.units, 0)
}

// The rate at which the motor goes on from `stop_s`.
fn keep_open_rate(pump: Pump) -> Rate { min(pump.keep_open_ml_h, pump.rate_ml_h) }

// The picoliters that the pump was set to deliver by `now`, whether or not an alarm stopped it.
pub fn set_volume(pump: Pump, now: Milliseconds) -> Int {
  spec picoliters_an_hour = pump.rate_ml_h.units * 1_000_000
  claim 0 <= result * 3_600_000 <= picoliters_an_hour * max(now - pump.start_s.units, 0)
  claim result == due_volume(pump, now)

  until = if pump.stop_s is some(stop) { min(now, stop.units) } else { now }
  until_stop = volumes.at_rate(pump.rate_ml_h, max(until - pump.start_s.units, 0))
  since_stop = volumes.at_rate(keep_open_rate(pump), now - until)
  volumes.whole_picoliters(until_stop + since_stop)
}

// The steps that take up the slack and then empty the syringe.
fn last_step(pump: Pump) -> Int {
  (pump.drive.slack_ul.units + pump.syringe.volume_ml.units) / pump.drive.step_ul.units
}

// Whether the pump has nothing more to do from `now` on, even if it raises no alarm.
pub spec fn has_finished(pump: Pump, now: Int) -> Bool {
  opaque
  step = pump.drive.step_ul.units
  capacity = pump.drive.slack_ul.units + pump.syringe.volume_ml.units
  pump.rate_ml_h == 0
    or (pump.keep_open_ml_h == 0 and pump.stop_s is some(stop) and stop.units <= now)
    or due_volume(pump, now) >= capacity / step * step
}

// Whether a pump that has started runs until just this time.
pub spec fn is_finish_time(pump: Pump, time: Int) -> Bool {
  every now: Milliseconds {
    if now >= pump.start_s.units { has_finished(pump, now) == (now >= time) }
  }
}

// When the pump finishes if it raises no alarm: with the step that empties it, or at `stop_s`
// if it has no keep-open rate.
pub fn finish_time(pump: Pump) -> Int {
  claim if pump.keep_open_ml_h == 0 and pump.stop_s is some(stop) { result <= stop.units }
  claim is_finish_time(pump, result)

  if pump.rate_ml_h == 0 { return pump.start_s.units }
  volume = volumes.from_picoliters(last_step(pump) * pump.drive.step_ul.units)
  emptied = pump.start_s.units + volumes.time_to_reach(volume, pump.rate_ml_h)
  stop = pump.stop_s?.units else return emptied
  if emptied <= stop or pump.keep_open_ml_h == 0 { return min(emptied, stop) }

  left = volume - volumes.at_rate(pump.rate_ml_h, stop - pump.start_s.units)
  stop + volumes.time_to_reach(left, keep_open_rate(pump))
}

// Until its stop, a pump is set to deliver as much, and runs for as long, whatever its keep-open
// rate.
pub proof fn keeping_open_changes_nothing_sooner(kept: Pump, plain: Pump, now: Milliseconds) {
  require identical(plain, Pump { ..kept, keep_open_ml_h: 0 })
  require kept.stop_s is some(stop) and now <= stop.units

  claim set_volume(kept, now) == set_volume(plain, now)
  claim every steps: Int {
    is_on_pace(kept, steps, now) == is_on_pace(plain, steps, now)
  }

  claim has_finished(kept, now - 1) == has_finished(plain, now - 1)
  claim min(finish_time(kept), now) == min(finish_time(plain), now)
}

pub data Alarm { at: Milliseconds, steps: Int }

pub type Motor { pub readonly steps: Int where it >= 0, pub readonly alarm: Alarm? }
  // No step follows an alarm, and an alarm is never forgotten.
  claim if @alarm is some(alarm) { @steps == alarm.steps }
  claim every method {
    if old @alarm is not none { self == old self }
  }

pub fn Motor.new() -> Motor { Motor { steps: 0, alarm: none } }

// Whether the motor is driven at some time between `from` and `to`. Only then can it raise an
// alarm.
pub fn Motor.is_running(self, pump: Pump, from: Milliseconds, to: Milliseconds) -> Bool {
  claim if result and is_on_pace(pump, @steps, from) {
    not has_finished(pump, max(from, pump.start_s.units))
  }

  claim if @alarm is none and is_on_pace(pump, @steps, from) and pump.start_s.units < to {
    result or has_finished(pump, max(from, pump.start_s.units))
  }

  is_past_stop = pump.stop_s is some(stop) and stop.units <= max(from, pump.start_s.units)
  rate = if is_past_stop { keep_open_rate(pump) } else { pump.rate_ml_h }
  rate > 0 and pump.start_s.units < to and @alarm is none and not @is_empty(pump)
}

pub fn Motor.is_empty(self, pump: Pump) -> Bool { @steps >= last_step(pump) }

// Takes each whole step that has come due by `now`.
pub fn Motor.advance(edit self, pump: Pump, now: Milliseconds) {
  spec step = pump.drive.step_ul.units
  claim @alarm == old @alarm

  // It's never ahead of the set volume. It's less than a step behind, unless it alarmed or ran
  // empty.
  claim if @alarm is none { @steps * step <= set_volume(pump, now) }
  claim if @alarm is none and not @is_empty(pump) { set_volume(pump, now) < (@steps + 1) * step }
  claim if @alarm is none { @travel(pump) <= pump.syringe.volume_ml.units }
  claim if @alarm is none { is_on_pace(pump, @steps, now) }

  if @alarm is none {
    @steps = min(set_volume(pump, now) / pump.drive.step_ul.units, last_step(pump))
  }
}

// How far the motor has pushed, in picoliters of the syringe.
pub fn Motor.travel(self, pump: Pump) -> Int {
  max(@steps * pump.drive.step_ul.units - pump.drive.slack_ul.units, 0)
}

// Raises the alarm if the force on the plunger, in mmHg, has reached the pump's limit.
pub fn Motor.sense(edit self, pump: Pump, force: F64, now: Milliseconds) {
  claim @steps == old @steps
  claim (@alarm is not none) == (old @alarm is not none or force >= pump.alarm_mmhg)
  claim (@alarm?.at else now) == ((old @alarm)?.at else now)

  if @alarm is none and force >= pump.alarm_mmhg { @alarm = Alarm { at: now, steps: @steps } }
}
