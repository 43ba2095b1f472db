// The outcome of one run, as tables for a person to read, or as JSON.
import format
import json { Json }
import unicode { Align }
import ./bench { Microliters, Percent, Seconds }
import ./outcome { BlockageResult, DoseResult, FluidResult, Outcome, PumpResult, Surge, Verdict }
import ./script { Detection }

pub fn seconds(time: Seconds?) -> Text {
  if time is some(known) { known.text().without_trailing_zeros() } else { "-" }
}

// Adding zero keeps a tiny negative number from printing as "-0.0".
pub fn fixed(number: F64, places: Int) -> Text { (number.round_to(places) + 0.0).to_fixed(places) }

pub fn volume(amount: Microliters) -> Text { fixed(F64(amount), 1) }

expect (volume(-0.000001), volume(-0.06), volume(2)) == ("0.0", "-0.1", "2.0")

pub fn percent(share: Percent?) -> Text {
  if share is some(known) { fixed(F64(known), 1) } else { "-" }
}

// The first `word_columns` columns hold words, and the rest hold numbers.
pub fn grid(headings: [Str], word_columns: Int, rows: [List<Text>]) -> Text {
  alignments =
    List.filled_by(headings.size, at => if at < word_columns { Align.left } else { Align.right })
  var all: List<List<Text>> = [headings.map(heading => copy heading)]
  all.extend(rows)
  unicode.format_table(all, alignments)
}

table detection_words(detection: Detection) -> Str {
  :missed  => "MISSED"
  :late    => "LATE"
  :on_time => "on time"
}

fn startup(outcome: Outcome) -> Text {
  headings = ["pump", "flow delay s", "arrival delay s", "backflow uL", "foreign uL", "peak mmHg"]
  rows: List<List<Text>> = outcome.pumps.map(pump => [
    pump.name,
    seconds(pump.flow_delay_s),
    seconds(pump.arrival_delay_s),
    volume(pump.backflow_ul),
    volume(pump.foreign_ul),
    pump.peak_mmhg.to_fixed(1),
  ])
  first_drop = if outcome.first_drop_s is some(time) { "{seconds(time)} s" } else { "never" }
  "First drop at the outlet: {first_drop}\n\n{grid(headings, 1, rows)}"
}

fn deliveries(pumps: [PumpResult]) -> Text {
  headings = [
    "pump", "at end", "alarm s", "steps", "set uL", "pumped uL", "delivered uL", "error %",
  ]
  grid(headings, 2, pumps.map(pump => [
    pump.name,
    pump.ending.words,
    seconds(pump.alarm_s),
    "{pump.steps}",
    volume(pump.set_ul),
    volume(pump.pumped_ul),
    volume(pump.delivered_ul),
    percent(pump.error_percent),
  ]))
}

fn alarms(blockages: [BlockageResult]) -> Text {
  headings = ["blockage", "line", "alarm", "from", "at s", "alarm delay s", "limit s", "cleared s"]
  grid(headings, 4, blockages.map(blockage => [
    blockage.name,
    blockage.line,
    detection_words(blockage.detection),
    blockage.alarmed_pump else "-",
    seconds(blockage.at_s),
    seconds(blockage.alarm_delay_s),
    seconds(blockage.alarm_within_s),
    seconds(blockage.cleared_s),
  ]))
}

fn surge_line(blockage: BlockageResult) -> Text? {
  name = blockage.name
  if blockage.due_to_clear_s is some(time) {
    return "Surge after {name}: not measured. It was due to clear after the run, at {seconds(time)} s.\n"
  }

  surge = try blockage.surge
  released = surge.released_ul.map((fluid, amount) => "{fluid} {volume(amount)}").join(", ")
  warning = if surge.is_cut_short { " The run ended while it was being measured." } else { "" }
  "Surge after {name}: {volume(surge.volume_ul)} uL (released: {released}).{warning}\n"
}

fn limit(share: Percent?) -> Text {
  if share is some(known) { known.text().without_trailing_zeros() } else { "-" }
}

fn doses(checks: [DoseResult]) -> Text {
  headings = [
    "check", "pump", "dose", "window s", "lowest %", "at s", "highest %", "at s", "under limit %",
    "over limit %", "settled s",
  ]
  grid(headings, 3, checks.map(check => [
    check.name,
    check.pump,
    check.dose.words,
    seconds(check.window_s),
    percent(check.lowest_percent),
    seconds(check.lowest_at_s),
    percent(check.highest_percent),
    seconds(check.highest_at_s),
    limit(check.under_percent),
    limit(check.over_percent),
    if check.settled_s is none { "never" } else { seconds(check.settled_s) },
  ]))
}

fn accounts(fluids: [FluidResult]) -> Text {
  headings = ["fluid", "loaded uL", "in pumps uL", "in shared line uL", "delivered uL"]
  grid(headings, 1, fluids.map(fluid => [
    fluid.name,
    volume(fluid.loaded_ul),
    volume(fluid.in_pumps_ul),
    volume(fluid.in_shared_line_ul),
    volume(fluid.delivered_ul),
  ]))
}

pub fn text(outcome: Outcome) -> Text {
  var sections: List<Text> = [startup(outcome), deliveries(outcome.pumps)]
  if not outcome.blockages.is_empty() { sections.push(alarms(outcome.blockages)) }
  surges = outcome.blockages.filter_map(blockage => surge_line(blockage))
  if not surges.is_empty() { sections.push(surges.join("")) }
  if not outcome.dose_checks.is_empty() { sections.push(doses(outcome.dose_checks)) }
  sections.push(accounts(outcome.fluids))
  sections.push("{outcome.verdict().words}\n")
  sections.join("\n")
}

data Document { verdict: Verdict, outcome: format.Flat<Outcome> }
Document is Json

// Its volumes are exact, where the tables round them.
pub fn as_json(outcome: Outcome) -> Text {
  document = Document { verdict: outcome.verdict(), outcome: format.Flat(outcome) }
  "{json.pretty(json.encode(document))}\n"
}
