// Checks which alarms count for a blockage, without using the program's rule for that. A bench is
// run with and without one blockage, to see what difference that made.
import random
import ./bench { Bench, Blockage, Seconds }
import ./drawn
import ./outcome { Outcome }
import ./simulation

type Effect = raised_the_alarm | made_no_difference

// Each pump's alarm and each blockage's clearing, if it came before `time`.
fn Outcome.events_before(self, time: Seconds) -> List<Seconds?> {
  times = @pumps.map(pump => pump.alarm_s) + @blockages.map(blockage => blockage.cleared_s)
  times.map(event => if event is some(at) and at < time { event } else { none })
}

// What the added blockage did for a pump that alarmed. There's no plain answer if another blockage
// was in that pump's way too, or if the two runs had already parted ways.
fn effect_on(pump: Size, added: Blockage, blocked: Outcome, open: Outcome) -> Effect? {
  time = try blocked.pumps[pump].alarm_s
  way = ["shared", blocked.pumps[pump].name[..]]
  is_alone = not open.blockages.any(
    other => way.has(other.line) and other.at_s < time and (other.cleared_s else time) > added.at_s
  )
  if not (way.has(added.line) and added.at_s < time and is_alone) { return none }
  if not blocked.events_before(time).starts_with(open.events_before(time)) { return none }
  if open.pumps[pump].alarm_s == time { :made_no_difference } else { :raised_the_alarm }
}

fn checked_effects(seed: u32) -> List<Effect> {
  var rng = random.new(seed)
  var setup = drawn.next_bench(edit rng)

  // A narrow outlet or a stiff valve lets pumps alarm with nothing in their way.
  if rng.below(2) == 0 { setup.shared_line.resistance_mmhg_per_ml_h = 1.0 }
  if rng.below(3) == 0 { setup.shared_line.valve_mmhg = 400.0 }
  open = simulation.simulate(setup)

  // It begins on a tick, so that both runs have the same ticks.
  lines = setup.pumps.keys() + ["shared"]
  at_s = Seconds.units(rng.below(1400) / setup.tick_s.units * setup.tick_s.units)
  added = Blockage { line: lines[rng.below(lines.size)], at_s, alarm_within_s: 2 }
  setup.blockages["added"] = added
  blocked = simulation.simulate(setup)
  reported = blocked.blockages[open.blockages.size]

  var effects = List<Effect>()
  for at, pump in blocked.pumps {
    effect = effect_on(at, added, blocked, open) else continue
    effects.push(effect)
    match effect {
      :raised_the_alarm => expect pump.ending == :alarm and reported.detection == :on_time
      :made_no_difference =>
        expect pump.ending == :false_alarm and reported.alarmed_pump != pump.name
    }
  }

  effects
}

test "an alarm counts if the blockage raised it, and not if that made no difference" (seed: u32) {
  _ = checked_effects(seed)
}

test "on thousands of benches, an alarm counts only for a blockage that raised it" {
  set_time_limit(120s)
  effects = List.filled_by(5000, seed => checked_effects(u32(seed))).flat_map(found => found)
  for kind in Effect.all { expect effects.count(effect => effect == kind) > 100 }
}

test "a pump whose plunger sticks harder than its limit delivers nothing without a false alarm" {
  set_time_limit(120s)
  var delivering = 0
  for seed in 0..2000 {
    var rng = random.new(u32(seed))
    var setup = drawn.next_bench(edit rng)

    // A valve keeps the neighbors from pushing on the plunger.
    edit red = setup.pumps["red"]
    red.syringe.static_friction_mmhg = red.alarm_mmhg + [0.001, 1.0, 30.0][rng.below(3)]
    red.line.valve_mmhg = 0.0
    result = simulation.simulate(setup).pumps[0]

    // No blockage can be the cause, since the plunger hadn't moved until then.
    if result.pumped_ul > 0.001 or result.alarm_s is not none {
      expect result.ending == :false_alarm
    }

    if result.pumped_ul > 0.001 { delivering += 1 }
  }

  expect delivering > 100
}
