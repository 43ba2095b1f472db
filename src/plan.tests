import ./samples { factor, with_factors, with_vary }

fn varied(vary: Str) -> Plan { read(with_vary(samples.as_tree(samples.one_pump()), vary)) }

fn refusal(vary: Str) -> Text {
  plan = varied(vary) catch e { return e.message }
  for number in 1..=plan.count {
    _ = plan.bench(number) catch e { return e.message }
  }

  "accepted"
}

test "a file with nothing to vary has one combination" {
  plan = read(json.encode(samples.one_pump()))
  expect plan.count == 1 and plan.bench(1) == samples.one_pump()
}

test "every choice is combined with every other, once" {
  time = `"time": {"a": {"duration_s": 1}, "b": {"duration_s": 2}}`
  drop = `"drop": {"x": {"drop_ul": 1}, "y": {"drop_ul": 2}, "z": {"drop_ul": 3}}`
  plan = varied("\{{time}, {drop}}")
  benches = List.filled_by(plan.count, at => plan.bench(at + 1))
  expect benches.map(setup => (setup.duration_s, setup.drop_ul))
    == [(1, 1), (1, 2), (1, 3), (2, 1), (2, 2), (2, 3)]
  expect plan.describe(4) == "combination 4 (time: b, drop: x)"
}

test "a choice changes only what it names, a null removes, and the later factor wins" {
  fit = `"fit": {"valve": {"shared_line": {"valve_mmhg": 9, "volume_ul": 7}}}`
  change = `"change": {"keep": {}, "remove": {"shared_line": {"valve_mmhg": null, "volume_ul": 8}}}`
  plan = varied("\{{fit}, {change}}")
  expect plan.bench(1).shared_line == bench.Line { ..samples.line(), valve_mmhg: 9.0, volume_ul: 7 }
  expect plan.bench(2).shared_line == bench.Line { ..samples.line(), volume_ul: 8 }
  expect plan.bench(2).pumps == samples.one_pump().pumps
}

test "a choice can add a blockage that the bench doesn't have" {
  kink = `{"line": "red", "at_s": 1, "alarm_within_s": 2, "clear_after_s": null}`
  plan = varied(`{"fault": {"none": {}, "kink": {"blockages": {"kink": ` + kink + "}}}}")
  expect plan.bench(1).blockages.is_empty()
  expect plan.bench(2).blockages["kink"]
    == bench.Blockage { line: "red", at_s: 1, alarm_within_s: 2 }
}

test "a mistake is refused, with the combination that has it" {
  expect refusal("[]") == "vary: must be an object"
  expect refusal(`{" ": {"low": {}}}`) == `vary: " " can't be a name`
  expect refusal(`{"rate": {}}`) == "vary.rate: needs at least one choice"
  expect refusal(`{"rate": {"low": 1}}`) == "vary.rate.low: must be an object"
  expect refusal(`{"rate": {"": {}}}`) == `vary.rate: "" can't be a name`
  expect refusal(`{"rate": {"low": {}, "low": {}}}`) == "the file has a duplicate key in an object"
  expect refusal(`{"rate": {"low": {}, "high": {"pumps": {"red": {"rate_ml_h": 1e6}}}}}`)
    == "combination 2 (rate: high): pumps.red.rate_ml_h: must be 0 to 10000"
  expect refusal(`{"rate": {"low": {"pumps": {"red": {"rate_mlh": 1}}}}}`)
    == "combination 1 (rate: low): pumps.red.rate_mlh: isn't allowed here. Did you mean rate_ml_h?"
}

test "a null with a misspelled name is refused" {
  expect refusal(`{"valve": {"none": {"shared_line": {"valve": null}}}}`)
    == "vary.valve.none.shared_line.valve: there's no such field to remove"
  expect refusal(`{"pumps": {"fewer": {"pumps": {"rde": null}}}}`)
    == "vary.pumps.fewer.pumps.rde: neither the bench nor any choice has that name"
}

// It has every field that a bench can have.
fn full_bench() -> Bench {
  var setup = samples.one_pump()
  setup.pumps["red"].stop_s = 500
  setup.pumps["red"].keep_open_ml_h = 0.1
  setup.pumps["red"].line.valve_mmhg = 1.0
  setup.pumps["blue"] = samples.pump(1)
  setup.shared_line.valve_mmhg = 2.0
  setup.blockages["clamp"] = bench.Blockage {
    line: "shared",
    at_s: 1,
    alarm_within_s: 2,
    clear_after_s: 3,
    clear_after_alarm_s: 4,
  }

  setup.dose_checks["steady"] = bench.DoseCheck {
    pump: "red",
    window_s: 5,
    from_s: 6,
    to_s: 70,
    under_percent: 8,
    over_percent: 9,
  }

  setup
}

// Each member at any depth, with the names of the objects that it's inside.
fn all_members(tree: Tree, outer: [Text] = []) -> List<(List<Text>, Text, Tree)> {
  :object(fields) = tree else return []
  var found = List<(List<Text>, Text, Tree)>()
  for at, name in fields.names {
    found.push((copy outer, name, fields.values[at]))
    found.append(all_members(fields.values[at], outer + [name]))
  }

  found
}

fn choice_of(outer: [Text], name: Str, value: Str) -> Text {
  var patch = "\{\"{name}\": {value}}"
  for parent in reverse outer { patch = "\{\"{parent}\": {patch}}" }
  patch
}

fn chosen(base: Tree, choice: Str) -> Bench {
  read(with_vary(base, "\{{factor("factor", [("choice", choice)])}}")).bench(1)
}

test "no name in a choice is ignored, whatever its place and its value" {
  base = samples.as_tree(full_bench())
  unchanged = bench.read(base)
  for (outer, name, value) in all_members(base) {
    for given in [value.json(), "null", "\{}", `{"inner": null}`] {
      // Only a whole pump, blockage or check can have a new name, and then it's added.
      changed = chosen(base, choice_of(outer, "{name}x", given)) catch _ { continue }
      expect outer.size == 1 and given == value.json() and changed != unchanged
    }
  }
}

test "a null has the effect of leaving its member out, even if it's out already" {
  base = samples.as_tree(full_bench())
  for (outer, name, _) in all_members(base) {
    var without = copy base
    _ = without.remove_at((outer + [name]).map(step => step[..]))
    choice = choice_of(outer, name, "null")
    expected = bench.read(without) catch _ {
      expect chosen(base, choice) fails Invalid { .. }
      continue
    }

    expect chosen(base, choice) == expected
    is_named_by_user = outer is ["pumps" | "blockages" | "dose_checks"]
    if not is_named_by_user { expect chosen(without, choice) == expected }
  }
}

test "a choice can remove a blockage that only another choice adds" {
  kink = `{"blockages": {"kink": {"line": "red", "at_s": 1, "alarm_within_s": 2}}}`
  plan = varied(`{"fault": {"none": {"blockages": {"kink": null}}, "kink": ` + kink + "}}")
  expect [1, 2].map(number => plan.bench(number).blockages.size) == [0, 1]
}

test "a count of combinations that overflows is refused" {
  factors = List.filled_by(63, at => "\"{at}\": \{\"a\": \{}, \"b\": \{}}")
  expect refusal("\{{factors.join(", ")}}") == "vary: there are too many combinations to number"
}

// There are few of these, and they nest, so that drawn choices often meet.
const spots: List<Text> = [
  "drop_ul",
  "shared_line",
  "shared_line.valve_mmhg",
  "pumps",
  "pumps.blue",
  "pumps.red.line",
  "pumps.red.line.valve_mmhg",
  "pumps.blue.rate_ml_h",
  "blockages",
  "blockages.clamp",
  "blockages.clamp.clear_after_s",
  "dose_checks",
  "dose_checks.steady.to_s",
]

type Action = give | remove | give_nothing
type Change { spot: Int where 0 <= it <= 12, action: Action }

// It gives the same values as `source` has, be that a number or a whole part.
fn patch_of(changes: [Change?], source: Tree) -> Tree {
  var patch = json.from_members([])
  for change in changes.filter_map(change => change) {
    path = spots[change.spot].split('.').list()
    var value = copy source
    for name in path {
      value = value.get(name) else panic("the bench has every field")
    }

    _ = patch.put_at(path, match change.action {
      :give => value
      :remove => :null
      :give_nothing => json.from_members([])
    })
  }

  patch
}

// The place of each value and each null.
fn leaves(tree: Tree) -> List<(List<Text>, Tree)> {
  all_members(tree)
    .filter(((_, _, value)) => value is not :object(_))
    .map(((outer, name, value)) => (copy outer + [name], copy value))
}

// Marks each value with the number of its choice, and sees whether anything of the first choice is
// left once the later ones have given theirs.
fn leaves_a_trace(patches: [Tree]) -> Bool {
  var marked = json.from_members([])
  for at, patch in patches {
    for (place, value) in leaves(patch) {
      if value is not :null {
        _ = marked.put_at(place.map(name => name[..]), :text("{at}"))
      }
    }
  }

  leaves(patches[0]).any(((place, value)) => {
    if value is not :null { return leaves(marked).has((place, :text("0"))) }
    place is ["pumps" | "blockages" | "dose_checks"]
      or not all_members(marked).any(((outer, name, _)) => outer + [name] == place)
  })
}

test "a combination runs unless it's invalid, or nothing is left of one of its choices" (
  changes: [[Change?; 2]; 4],
) {
  base = samples.as_tree(full_bench())
  patches = changes.map(some_changes => patch_of(some_changes, base))
  factors = List.filled_by(4, at => factor("f{at}", [("off", `{}`), ("on", patches[at].json())]))
  plan = read(with_factors(full_bench(), factors))
  for number in 1..=plan.count {
    are_on = [0, 1, 2, 3].filter(at => plan.choices(number)["f{at}"] == "on")
    lost = are_on.first_where(at => {
      from_here = are_on.filter(other => other >= at).map(other => patches[other])
      not leaves(patches[at]).is_empty() and not leaves_a_trace(from_here)
    })

    if lost is some(at) {
      message = "{plan.describe(number)}: vary.f{at}.on: is overridden by later choices"
      expect plan.bench(number) fails Invalid(refused) and refused.message == message
      continue
    }

    var tree = copy base
    for at in are_on { tree = merged(tree, patches[at]) }
    expected = bench.read(tree) catch e {
      expect plan.bench(number) fails Invalid(refused) and refused.message.ends_with(e.message)
      continue
    }

    expect plan.bench(number) == expected
  }
}
