import ./samples

const text = """
  \{
    "duration_s": 600,
    "pumps": \{
      "red": \{
        "rate_ml_h": 3.6,
        "alarm_mmhg": 300,
        "drive": \{ "step_ul": 0.01, "compliance_ul_per_mmhg": 0.4 },
        "syringe": \{
          "volume_ml": 50, "compliance_ul_per_mmhg": 0.5,
          "static_friction_mmhg": 0, "sliding_friction_mmhg": 0
        },
        "line": \{ "volume_ul": 100, "compliance_ul_per_mmhg": 0.1, "resistance_mmhg_per_ml_h": 0.1 }
      }
    },
    "shared_line": \{ "volume_ul": 100, "compliance_ul_per_mmhg": 0.1, "resistance_mmhg_per_ml_h": 0.1 }
  }
  """

fn tree_of(source: Str) -> json.Tree { json.Tree.read_json(source) else panic("it's JSON") }

// Returns why the sample is refused after one change to its text.
fn refusal(from: Str, to: Str) -> Text {
  _ = read(tree_of(text.replace(from, to))) catch e { return e.message }
  "accepted"
}

expect read(tree_of(text)) == samples.one_pump()

test "a mistake is refused, with its place" {
  expect refusal("3.6", "-1") == "pumps.red.rate_ml_h: must be 0 to 10000"
  expect refusal("3.6", "3.6001")
    == "pumps.red.rate_ml_h: must have at most 3 digits after the point"
  expect refusal("0.01", "0") == "pumps.red.drive.step_ul: must be 0.000001 to 1000000"
  expect refusal("0.4", "0") == "pumps.red.drive.compliance_ul_per_mmhg: must be 0.0001 to 1000"
  expect refusal("0.4", `"NaN"`) == "pumps.red.drive.compliance_ul_per_mmhg: must be 0.0001 to 1000"
  expect refusal("alarm_mmhg", "alarm_mmgh").ends_with("Did you mean alarm_mmhg?")
  expect refusal(`"sliding_friction_mmhg": 0`, `"sliding_friction_mmhg": 1`)
    == "pumps.red.syringe: sliding friction is above static friction"
  expect refusal("3.6,", `3.6, "start_s": 2, "stop_s": 1,`) == "pumps.red: stop_s is before start_s"
}

test "a pump's name can't be mistaken for something else" {
  name = each(`"shared"`, `"priming"`, `" "`, `"a\nb"`)
  expect refusal(`"red"`, name) == "pumps: {name} can't be a pump's name"
}

test "a bench needs a pump" {
  expect Bench { ..samples.one_pump(), pumps: Map() }.check() fails Invalid { .. }
}

fn blockage_refusal(name: Str, line: Str, at_s: Str) -> Text {
  blockage = "\"{name}\": \{ \"line\": \"{line}\", \"at_s\": {at_s}, \"alarm_within_s\": 60 }"
  refusal("600,", "600, \"blockages\": \{ {blockage} },")
}

test "a blockage has to be on a line of the bench, and within the run" {
  expect blockage_refusal("kink", each("red", "shared"), "599.999") == "accepted"
  expect blockage_refusal("", "red", "0") == `blockages: "" can't be a blockage's name`
  expect blockage_refusal("kink", "blue", "0")
    == `blockages.kink.line: must be a pump's name or "shared"`
  expect blockage_refusal("kink", "red", "600")
    == "blockages.kink.at_s: must be before the end of the run"
}
