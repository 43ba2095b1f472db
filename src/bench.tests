import ./samples

const text = """
  \{
    "duration_s": 600,
    "pumps": \{
      "red": \{
        "rate_ml_h": 3.6,
        "alarm_mmhg": 300,
        "drive": \{ "step_ul": 0.01, "compliance_ul_per_mmhg": 0.4 },
        "syringe": \{
          "volume_ml": 50, "compliance_ul_per_mmhg": 0.5,
          "static_friction_mmhg": 0, "sliding_friction_mmhg": 0
        },
        "line": \{ "volume_ul": 100, "compliance_ul_per_mmhg": 0.1, "resistance_mmhg_per_ml_h": 0.1 }
      }
    },
    "shared_line": \{ "volume_ul": 100, "compliance_ul_per_mmhg": 0.1, "resistance_mmhg_per_ml_h": 0.1 }
  }
  """

fn tree_of(source: Str) -> json.Tree { json.Tree.read_json(source) else panic("it's JSON") }

// Returns why the sample is refused after one change to its text.
fn refusal(from: Str, to: Str) -> Text {
  _ = read(tree_of(text.replace(from, to))) catch e { return e.message }
  "accepted"
}

expect read(tree_of(text)) == samples.one_pump()

test "a mistake is refused, with its place" {
  expect refusal("3.6", "-1") == "pumps.red.rate_ml_h: must be 0 to 10000"
  expect refusal("3.6", "3.6001")
    == "pumps.red.rate_ml_h: must have at most 3 digits after the point"
  expect refusal("0.01", "0") == "pumps.red.drive.step_ul: must be 0.000001 to 1000000"
  expect refusal("0.4", "0") == "pumps.red.drive.compliance_ul_per_mmhg: must be 0.0001 to 1000"
  expect refusal("0.4", `"NaN"`) == "pumps.red.drive.compliance_ul_per_mmhg: must be 0.0001 to 1000"
  expect refusal("alarm_mmhg", "alarm_mmgh").ends_with("Did you mean alarm_mmhg?")
  expect refusal(`"sliding_friction_mmhg": 0`, `"sliding_friction_mmhg": 1`)
    == "pumps.red.syringe: sliding friction is above static friction"
  expect refusal("3.6,", `3.6, "start_s": 2, "stop_s": 1,`) == "pumps.red: stop_s is before start_s"
}

test "a keep-open rate has a rate's range, and needs a stop unless it's zero" {
  (fields, expected) = each(
    (`"stop_s": 0, "keep_open_ml_h": 0.001`, "accepted"),
    (`"stop_s": 9, "keep_open_ml_h": 10000`, "accepted"),
    (`"keep_open_ml_h": 0`, "accepted"),
    (`"keep_open_ml_h": 0.001`, "pumps.red: keep_open_ml_h needs a stop_s"),
    (`"stop_s": 9, "keep_open_ml_h": -1`, "pumps.red.keep_open_ml_h: must be 0 to 10000"),
    (`"stop_s": 9, "keep_open_ml_h": 10000.001`, "pumps.red.keep_open_ml_h: must be 0 to 10000"),
    (
      `"stop_s": 9, "keep_open_ml_h": 0.0005`,
      "pumps.red.keep_open_ml_h: must have at most 3 digits after the point",
    ),
  )
  expect refusal("3.6,", "{each("3.6", "0")}, {fields},") == expected
}

test "a pump's name can't be mistaken for something else" {
  name = each(`"shared"`, `"priming"`, `" "`, `"a\nb"`)
  expect refusal(`"red"`, name) == "pumps: {name} can't be a pump's name"
}

test "a bench needs a pump" {
  expect Bench { ..samples.one_pump(), pumps: Map() }.check() fails Invalid { .. }
}

fn blockage_refusal(name: Str, line: Str, at_s: Str) -> Text {
  blockage = "\"{name}\": \{ \"line\": \"{line}\", \"at_s\": {at_s}, \"alarm_within_s\": 60 }"
  refusal("600,", "600, \"blockages\": \{ {blockage} },")
}

test "a blockage has to be on a line of the bench, and within the run" {
  expect blockage_refusal("kink", each("red", "shared"), "599.999") == "accepted"
  expect blockage_refusal("", "red", "0") == `blockages: "" can't be a blockage's name`
  expect blockage_refusal("kink", "blue", "0")
    == `blockages.kink.line: must be a pump's name or "shared"`
  expect blockage_refusal("kink", "red", "600")
    == "blockages.kink.at_s: must be before the end of the run"
}

// The check is on red, which runs from 10.05 to 500.05 s.
fn check_refusal(fields: Str, name: Str = "steady", rate: Str = "3.6") -> Text {
  source = text
    .replace("3.6,", "{rate}, \"start_s\": 10.05, \"stop_s\": 500.05,")
    .replace("600,", "600, \"dose_checks\": \{ \"{name}\": \{ {fields} } },")
  _ = read(tree_of(source)) catch e { return e.message }
  "accepted"
}

test "a dose check needs a name, and a pump with a rate" {
  fields = `"pump": "red", "window_s": 60, "over_percent": 5`
  expect check_refusal(fields) == "accepted"
  expect check_refusal(fields, name: " ") == `dose_checks: " " can't be a check's name`
  expect check_refusal(fields.replace("red", each("blue", "shared", "priming")))
    == "dose_checks.steady.pump: must be a pump's name"
  expect check_refusal(fields, rate: "0") == "dose_checks.steady.pump: must have a rate above zero"
}

test "a dose check needs a limit, within its range and to a thousandth" {
  (limits, expected) = each(
    (`, "under_percent": 0, "over_percent": 0`, "accepted"),
    (`, "under_percent": 100`, "accepted"),
    (`, "over_percent": 1000000`, "accepted"),
    ("", "dose_checks.steady: needs under_percent or over_percent"),
    (`, "under_percent": -0.001`, "dose_checks.steady.under_percent: must be 0 to 100"),
    (`, "under_percent": 100.001`, "dose_checks.steady.under_percent: must be 0 to 100"),
    (`, "over_percent": 1000000.001`, "dose_checks.steady.over_percent: must be 0 to 1000000"),
    (
      `, "over_percent": 0.0001`,
      "dose_checks.steady.over_percent: must have at most 3 digits after the point",
    ),
  )
  expect check_refusal(`"pump": "red", "window_s": 60` + limits) == expected
}

test "a dose check needs a window of whole ticks that counts" {
  no_window = "dose_checks.steady: no window fits within both its own times and its pump's"
  after_stop = "dose_checks.steady.to_s: must not be after its pump's stop_s"
  (times, expected) = each(
    (`"window_s": 0.1, "to_s": 500.05`, "accepted"),
    (`"window_s": 0.1, "to_s": 500.051`, after_stop),
    (`"window_s": 0.1, "to_s": 600`, after_stop),
    (`"window_s": 0.15`, "dose_checks.steady.window_s: must be a multiple of tick_s"),
    (
      `"window_s": 1, "to_s": 600.001`,
      "dose_checks.steady.to_s: must not be after the end of the run",
    ),
    (`"window_s": 489.9`, "accepted"),
    (`"window_s": 490`, no_window),
    (`"window_s": 30, "from_s": 69.95, "to_s": 100`, "accepted"),
    (`"window_s": 30, "from_s": 69.95, "to_s": 99.95`, no_window),
    (`"window_s": 1, "from_s": 200, "to_s": 100`, no_window),
    (`"window_s": 1, "from_s": 500`, no_window),
    (`"window_s": 1, "to_s": 11`, no_window),
  )
  expect check_refusal(`"pump": "red", "under_percent": 5, ` + times) == expected
}

test "a dose check may last until the run's end, if its own pump doesn't stop sooner" {
  var setup = samples.one_pump()
  setup.pumps["red"].stop_s = each(none, 600, 700)
  setup.pumps["blue"] = Pump { ..samples.pump(1), stop_s: 10 }
  setup.dose_checks["steady"] = DoseCheck { pump: "red", window_s: 1, to_s: 600, over_percent: 5 }
  expect read(tree_of(json.encode(setup))) == setup
}
