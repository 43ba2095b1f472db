import ./bench { Rate }
import ./samples

fn steps_by(pump: Pump, now: Milliseconds) -> Int {
  var motor = Motor.new()
  motor.advance(pump, now)
  motor.steps
}

test "a step is taken when its whole volume is due" {
  pump = samples.pump(3.6)
  expect [9, 10, 19, 20, 3_600_000].map(now => steps_by(pump, now)) == [0, 1, 1, 2, 360_000]
}

test "a rate that doesn't divide into steps doesn't drift" {
  var pump = samples.pump(0.1)
  pump.drive.step_ul = 0.7
  expect steps_by(pump, 70 * 3_600_000 - 1) == 9999
  expect steps_by(pump, 70 * 3_600_000) == 10_000
}

test "a motor runs only from its start to its stop" {
  pump = Pump { ..samples.pump(3.6), start_s: 10, stop_s: 12 }
  expect [10_000, 11_000, 12_000, 99_000].map(now => steps_by(pump, now)) == [0, 100, 200, 200]

  motor = Motor.new()
  expect [9000, 10_000, 11_000, 12_000].map(from => motor.is_running(pump, from, from + 1000))
    == [false, true, true, false]
  expect not motor.is_running(Pump { ..pump, stop_s: 10 }, 9000, 11_000)
  expect not motor.is_running(Pump { ..pump, rate_ml_h: 0 }, 10_000, 11_000)
}

test "a motor goes on from its stop at the lesser of its two rates" {
  (rate, keep_open_ml_h, steps): (Rate, Rate, [Int; 3]) =
    each((3.6, 0.36, [200, 210, 300]), (3.6, 36, [200, 300, 1200]), (0, 0.36, [0, 0, 0]))
  pump = Pump { ..samples.pump(rate), start_s: 10, stop_s: 12, keep_open_ml_h }
  expect [12_000, 13_000, 22_000].map(now => steps_by(pump, now)) == steps
  expect Motor.new().is_running(pump, 12_000, 13_000) == (rate > 0)
}

test "a part of a picoliter or of a step that's left at the stop counts toward the next" {
  // That's 10/18 of a picoliter until the stop, and then 5/18 a millisecond.
  slow = Pump { ..samples.pump(0.002), stop_s: 0.001, keep_open_ml_h: 0.001 }
  expect [1, 2, 3].map(now => set_volume(slow, now)) == [0, 0, 1]

  // Half a step is left, and the other half takes 50 ms.
  pump = Pump { ..samples.pump(3.6), stop_s: 0.015, keep_open_ml_h: 0.36 }
  expect [15, 64, 65].map(now => steps_by(pump, now)) == [1, 1, 2]
}

test "a motor takes up the slack, and stops when the syringe is empty" {
  var pump = samples.pump(3.6), motor = Motor.new()
  pump.drive.slack_ul = 2
  pump.syringe.volume_ml = 0.005

  motor.advance(pump, 1500)
  expect motor.travel(pump) == 0
  motor.advance(pump, 60_000)
  expect (motor.steps, motor.travel(pump)) == (700, 5_000_000)
  expect not motor.is_running(pump, 60_000, 61_000)
}

test "an alarm stops a motor, even after the force has fallen" {
  pump = samples.pump(3.6)
  var motor = Motor.new()
  motor.advance(pump, 1000)
  motor.sense(pump, 299.9, 1000)
  motor.advance(pump, 2000)
  motor.sense(pump, 300.0, 2000)
  motor.sense(pump, 0.0, 3000)
  motor.advance(pump, 4000)

  expect motor.steps == 200
  expect motor.alarm == Alarm { at: 2000, steps: 200 }
}

// Whether it's driven in the millisecond after `now`.
fn runs_on(pump: Pump, now: Milliseconds) -> Bool {
  var motor = Motor.new()
  motor.advance(pump, now)
  motor.is_running(pump, now, now + 1)
}

test "a motor runs until its finish time, and no longer" {
  var pump = Pump { ..samples.pump(each(0.007, 3.6, 9999)), start_s: 2 }
  if each(false, true) {
    pump.stop_s = 7
    pump.keep_open_ml_h = each(0, 0.001, 0.36, 10_000)
  }

  pump.drive.step_ul = each(0.000001, 0.7)
  pump.drive.slack_ul = each(0, 3)
  pump.syringe.volume_ml = 0.004
  expect runs_on(pump, finish_time(pump) - 1) and not runs_on(pump, finish_time(pump))
}
