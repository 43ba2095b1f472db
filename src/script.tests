import ./samples

fn episode(blockage: Blockage) -> Episode {
  var setup = samples.one_pump()
  setup.pumps["blue"] = samples.pump(1)
  Episode.new(setup, blockage)
}

fn clamp_on(line: Str) -> Blockage { Blockage { line, at_s: 10, alarm_within_s: 5 } }

test "a blockage is in place from its start until it clears" {
  timed = episode(Blockage { ..clamp_on("blue"), clear_after_s: 2 })
  expect timed.site == :pump(1)
  expect [9999, 10_000, 11_999, 12_000].map(now => timed.is_in_place(now))
    == [false, true, true, false]
  expect [0, 10_000, 12_000].map(now => timed.next_change(now)) == [10_000, 12_000, none]
}

test "a blockage clears by the clock or after its alarm, whichever is sooner" {
  (alarm_at, expected) = each((11_000, 14_000), (19_000, 20_000))
  var both = episode(Blockage { ..clamp_on("red"), clear_after_s: 10, clear_after_alarm_s: 3 })
  both.hear(Raised { pump: 0, at: alarm_at }, alarm_at - 100, [:pump(0)])
  expect both.clears_at() == expected
}

test "an alarm at the limit is on time, and one after it is late" {
  (at, expected) = each((15_000, Detection.on_time), (15_001, Detection.late))
  var clamp = episode(clamp_on("shared"))
  clamp.hear(Raised { pump: 1, at }, at - 100, [:shared])
  clamp.hear(Raised { pump: 0, at: 99_000 }, 98_900, [:shared])
  expect clamp.detection() == expected and clamp.alarm_delay() == at - 10_000
}

test "a blockage gets no credit for an alarm that it didn't raise" {
  var branch = episode(Blockage { ..clamp_on("red"), clear_after_s: 2 })
  branch.hear(Raised { pump: 0, at: 10_000 }, 9900, [])
  branch.hear(Raised { pump: 1, at: 11_000 }, 10_900, [:pump(0)])
  branch.hear(Raised { pump: 0, at: 12_100 }, 12_000, [])
  expect branch.detection() == :missed

  var outlet = episode(clamp_on("shared"))
  outlet.hear(Raised { pump: 0, at: 11_000 }, 10_900, [:shared, :pump(0)])
  expect outlet.detection() == :missed
}
