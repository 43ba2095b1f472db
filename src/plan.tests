import ./samples

fn varied(vary: Str) -> Plan {
  text = json.encode(samples.one_pump())
  read("\{\"vary\": {vary}, {text[1..]}")
}

fn refusal(vary: Str) -> Text {
  plan = varied(vary) catch e { return e.message }
  for number in 1..=plan.count {
    _ = plan.bench(number) catch e { return e.message }
  }

  "accepted"
}

test "a file with nothing to vary has one combination" {
  plan = read(json.encode(samples.one_pump()))
  expect plan.count == 1 and plan.bench(1) == samples.one_pump()
}

test "every choice is combined with every other, once" {
  time = `"time": {"a": {"duration_s": 1}, "b": {"duration_s": 2}}`
  drop = `"drop": {"x": {"drop_ul": 1}, "y": {"drop_ul": 2}, "z": {"drop_ul": 3}}`
  plan = varied("\{{time}, {drop}}")
  benches = List.filled_by(plan.count, at => plan.bench(at + 1))
  expect benches.map(setup => (setup.duration_s, setup.drop_ul))
    == [(1, 1), (1, 2), (1, 3), (2, 1), (2, 2), (2, 3)]
  expect plan.describe(4) == "combination 4 (time: b, drop: x)"
}

test "a choice changes only what it names, a null removes, and the later factor wins" {
  fit = `"fit": {"valve": {"shared_line": {"valve_mmhg": 9, "volume_ul": 7}}}`
  change = `"change": {"keep": {}, "remove": {"shared_line": {"valve_mmhg": null, "volume_ul": 8}}}`
  plan = varied("\{{fit}, {change}}")
  expect plan.bench(1).shared_line == bench.Line { ..samples.line(), valve_mmhg: 9.0, volume_ul: 7 }
  expect plan.bench(2).shared_line == bench.Line { ..samples.line(), volume_ul: 8 }
  expect plan.bench(2).pumps == samples.one_pump().pumps
}

test "a choice can add a blockage that the bench doesn't have" {
  kink = `{"line": "red", "at_s": 1, "alarm_within_s": 2, "clear_after_s": null}`
  plan = varied(`{"fault": {"none": {}, "kink": {"blockages": {"kink": ` + kink + "}}}}")
  expect plan.bench(1).blockages.is_empty()
  expect plan.bench(2).blockages["kink"]
    == bench.Blockage { line: "red", at_s: 1, alarm_within_s: 2 }
}

test "a mistake is refused, with the combination that has it" {
  expect refusal("[]") == "vary: must be an object"
  expect refusal(`{" ": {"low": {}}}`) == `vary: " " can't be a name`
  expect refusal(`{"rate": {}}`) == "vary.rate: needs at least one choice"
  expect refusal(`{"rate": {"low": 1}}`) == "vary.rate.low: must be an object"
  expect refusal(`{"rate": {"": {}}}`) == `vary.rate: "" can't be a name`
  expect refusal(`{"rate": {"low": {}, "low": {}}}`) == "the file has a duplicate key in an object"
  expect refusal(`{"rate": {"low": {}, "high": {"pumps": {"red": {"rate_ml_h": 1e6}}}}}`)
    == "combination 2 (rate: high): pumps.red.rate_ml_h: must be 0 to 10000"
  expect refusal(`{"rate": {"low": {"pumps": {"red": {"rate_mlh": 1}}}}}`)
    == "combination 1 (rate: low): pumps.red.rate_mlh: isn't allowed here. Did you mean rate_ml_h?"
}

test "a null with a misspelled name is refused" {
  expect refusal(`{"valve": {"none": {"shared_line": {"valve": null}}}}`)
    == "vary.valve.none.shared_line.valve: there's no such field to remove"
  expect refusal(`{"pumps": {"fewer": {"pumps": {"rde": null}}}}`)
    == "vary.pumps.fewer.pumps.rde: neither the bench nor any choice has that name"
}

test "a count of combinations that overflows is refused" {
  factors = List.filled_by(63, at => "\"{at}\": \{\"a\": \{}, \"b\": \{}}")
  expect refusal("\{{factors.join(", ")}}") == "vary: there are too many combinations to number"
}
