// The combinations to test physically, with a count of all the verdicts.
import json { Json }
import ./outcome { Verdict }
import ./plan { Plan }
import ./ranking { Measure, Score }
import ./report

pub data Entry { choices: Map<Text, Text>, score: Score }

pub data Shortlist {
  combinations: Int,
  missed_alarm: Int,
  late_alarm: Int,
  false_alarm: Int,
  dose_error: Int?,  // There's none if no combination has a dose check.
  passed: Int,
  worst: List<Entry>,
}

pub Shortlist is Json

spec fn Shortlist.lists(self, score: Score) -> Bool {
  any entry in @worst { entry.score == score }
}

pub fn Shortlist.of(plan: Plan, measure: Measure, top: Size) -> Shortlist {
  claim if succeeds {
    result.combinations == plan.count and result.worst.size == min(top, plan.count)
  }

  claim if succeeds {
    every later in 0..result.worst.size {
      every earlier in 0..later {
        if result.worst[later].score.missed > 0 { result.worst[earlier].score.missed > 0 }
      }
    }
  }

  // Each entry has the choices and the score of the combination with its number.
  claim if succeeds {
    every entry in result.worst {
      spec number = entry.score.combination
      1 <= number <= plan.count
        and entry.score == ranking.score_one(plan, number)
        and identical(entry.choices, plan.choices(number))
    }
  }

  // The list is in strict order by this measure, so it has no repeats, and nothing that's left out
  // is worse than an entry.
  claim if succeeds {
    every later in 0..result.worst.size {
      every earlier in 0..later {
        result.worst[earlier].score.key(measure) < result.worst[later].score.key(measure)
      }
    }
  }

  claim if succeeds {
    every score in ranking.score_all(plan) {
      result.lists(score)
        or every entry in result.worst { entry.score.key(measure) <= score.key(measure) }
    }
  }

  // A missed alarm is never left out to make room for another verdict.
  claim if succeeds {
    every score in ranking.score_all(plan) {
      if score.missed > 0 and not result.lists(score) {
        every entry in result.worst { entry.score.missed > 0 }
      }
    }
  }

  // Every combination is counted, whether or not it's listed.
  claim if succeeds {
    spec all = ranking.score_all(plan)
    result.missed_alarm == all.count(score => score.verdict == :missed_alarm)
      and result.late_alarm == all.count(score => score.verdict == :late_alarm)
      and result.false_alarm == all.count(score => score.verdict == :false_alarm)
      and (result.dose_error else 0) == all.count(score => score.verdict == :dose_error)
      and result.passed == all.count(score => score.verdict == :passed)
  }

  scores = ranking.score_all(plan)
  has_checks = scores.any(score => score.dose_excess_percent is not none)
  Shortlist {
    combinations: scores.size,
    missed_alarm: count(scores, :missed_alarm),
    late_alarm: count(scores, :late_alarm),
    false_alarm: count(scores, :false_alarm),
    dose_error: if has_checks { count(scores, :dose_error) } else { none },
    passed: count(scores, :passed),
    worst: ranking.select(scores, measure, top)
      .map(score => Entry { choices: plan.choices(score.combination), score }),
  }
}

fn count(scores: [Score], verdict: Verdict) -> Int {
  scores.count(score => score.verdict == verdict)
}

fn surge_text(score: Score) -> Text {
  surge = score.surge_ul else return if score.is_surge_cut_short { "not measured" } else { "-" }
  if score.is_surge_cut_short { "at least {report.volume(surge)}" } else { report.volume(surge) }
}

fn Entry.cells(self, has_checks: Bool) -> List<Text> {
  var cells: List<Text> = ["{@score.combination}", @score.verdict.words]
  cells.extend(@choices.values())
  cells.push(if @score.missed > 0 { "never" } else { report.seconds(@score.alarm_delay_s) })
  cells.push(surge_text(@score))
  cells.push(report.percent(@score.error_percent))
  cells.push(
    if @score.never_arrived > 0 { "never" } else { report.seconds(@score.arrival_delay_s) }
  )
  if has_checks { cells.push(report.percent(@score.dose_error_percent)) }
  cells
}

pub fn Shortlist.text(self) -> Text {
  factors = @worst.first()?.choices.keys() else []
  var headings: List<Str> = ["number", "verdict"]
  for factor in factors { headings.push(factor) }
  headings.extend(["alarm delay s", "surge uL", "error %", "arrival delay s"])
  has_checks = @dose_error is not none
  if has_checks { headings.push("dose error %") }
  listing = report.grid(headings, 2 + factors.size, @worst.map(entry => entry.cells(has_checks)))

  var failures =
    "{@missed_alarm} missed an alarm, {@late_alarm} alarmed late, {@false_alarm} alarmed falsely"
  if @dose_error is some(errors) { failures.add(", {errors} had a dose error") }
  "Of {@combinations.with_noun("combination", "combinations")}, {failures} and {@passed} passed.\n\n{listing}"
}

pub fn Shortlist.as_json(self) -> Text { "{json.pretty(json.encode(self))}\n" }
