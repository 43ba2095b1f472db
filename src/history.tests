import ./bench { Blockage }
import ./samples

test "a trace ends where the report does, with each pump in its own columns" {
  var setup = Bench { ..samples.one_pump(), tick_s: 1 }
  var blue = samples.pump(1.8)
  blue.syringe.static_friction_mmhg = 20.0
  blue.syringe.sliding_friction_mmhg = 20.0
  setup.pumps["blue"] = blue
  setup.blockages["kink"] = Blockage { line: "blue", at_s: 400, alarm_within_s: 60 }
  var text = ""
  write(setup, each(0.3, 7.5, 9999), piece => text.add(piece))

  lines = text.lines()
  var last = Map<Text, F64>()
  for at, heading in lines[0].split(',').list() {
    last[heading] = lines[lines.size - 1].split(',').get(at)?.to_float() else panic("a number")
  }

  ran = simulation.simulate(setup)
  expect last["time_s"] == 600.0 and last["delivered_ul_priming"] == 100.0
  for pump in ran.pumps {
    expect last["steps_{pump.name}"] == F64(pump.steps)
    expect last["pumped_ul_{pump.name}"] == F64(pump.pumped_ul)
    expect last["delivered_ul_{pump.name}"] == F64(pump.delivered_ul)
  }

  // Blue has stored 100 uL behind the kink, on top of the 0.72 mmHg that it flowed at.
  expect (last["mmhg_blue"], last["force_mmhg_blue"]) == (100.72, 120.72)
  expect (last["mmhg_red"], last["mmhg_shared"]) == (0.72, 0.36)
}
