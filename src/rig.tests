import ./samples

fn Rig.run_to(edit self, seconds: Int, blocked: [Site] = []) {
  while @now < seconds * 1000 { @tick(@now + 100, blocked) }
}

// Stops a pump now, whatever it reads.
pub fn halt(edit rig: Rig, at: Size) {
  rig.motors[at].sense(rig.pumps[at], F64.infinity(), rig.now)
}

fn Rig.delivered_ul(self) -> F64 { F64(@plumbing.outlet.volume) / 1e6 }

fn is_within(value: F64, expected: F64, margin: F64) -> Bool { (value - expected).abs() <= margin }

test "in steady flow, each pressure is the flow times the resistance beyond it" {
  var rig = Rig.new(samples.one_pump())
  rig.run_to(60)
  expect is_within(rig.shared().pressure(), 0.36, 0.0001)
  expect is_within(rig.chamber(0).pressure(), 0.72, 0.0001)
}

test "flow starts with the time constant of the resistance and the compliance" {
  var bench = samples.one_pump()
  bench.shared_line.resistance_mmhg_per_ml_h = 25.0
  bench.pumps["red"].line.resistance_mmhg_per_ml_h = 0.0001
  var rig = Rig.new(bench)

  // 25 mmHg per mL/h is 90 mmHg per uL/s, and there are 1.1 uL/mmHg to fill.
  seconds = each(20, 99, 400)
  rig.run_to(seconds)
  expected = F64(seconds) - 99.0 * (1.0 - (-F64(seconds) / 99.0).exp())
  expect is_within(rig.delivered_ul(), expected, 0.05)
}

test "a blocked pump alarms when it has filled the compliance, and then stands still" {
  var rig = Rig.new(samples.one_pump())
  site = each(Site.shared, Site.pump(0))
  rig.run_to(400, [site])

  alarm = rig.motors[0].alarm else panic("no alarm")
  expect is_within(F64(alarm.at), if site == :shared { 330_000.0 } else { 300_000.0 }, 100.0)
  expect rig.delivered_ul() == 0.0

  rig.run_to(500)
  expect rig.motors[0].steps == alarm.at / 10
  expect is_within(rig.delivered_ul(), F64(alarm.at) / 1000.0, 0.001)
}

test "a pump that isn't running raises no alarm, however hard it's pushed" {
  var bench = samples.one_pump()
  bench.pumps["blue"] = Pump { ..samples.pump(1), start_s: 500, alarm_mmhg: 10.0 }
  var rig = Rig.new(bench)
  rig.run_to(500, [:shared])
  expect rig.motors[1].alarm is none and rig.chamber(1).force() > 200.0

  rig.run_to(501, [:shared])
  expect rig.motors[1].alarm?.at == 500_100
}

test "a syringe can be emptied to the last picoliter" {
  var bench = samples.one_pump()
  bench.pumps["red"].syringe.volume_ml = 0.05
  var rig = Rig.new(bench)
  rig.run_to(100)
  expect is_within(rig.delivered_ul(), 50.0, 0.001)
  expect rig.plumbing.branches[0].syringe.volume < 100 and rig.motors[0].alarm is none
}

test "static friction turns a steady motor into bursts" {
  var bench = samples.one_pump()
  bench.pumps["red"].syringe.static_friction_mmhg = 50.0
  bench.pumps["red"].syringe.sliding_friction_mmhg = 30.0
  var rig = Rig.new(bench), slipped_at = List<Int>()
  while rig.now < 60_000 {
    before = rig.plungers[0]
    rig.tick(rig.now + 10, [])
    if rig.plungers[0] != before { slipped_at.push(rig.now) }
  }

  // The first slip needs 50 mmHg at 0.4 uL each. It's too quick for the chamber to drain, so the
  // drive and the chamber share the 20 mmHg that it frees, and the plunger moves 4.8 uL.
  expect slipped_at.size == 9 and slipped_at[0] == 20_010
  for at in 1..slipped_at.size {
    expect is_within(F64(slipped_at[at] - slipped_at[at - 1]), 4800.0, 100.0)
  }
}
