import ./bench { Bench, Blockage }
import ./samples

const passing = Score {
  combination: 0,
  verdict: :passed,
  missed: 0,
  alarm_delay_s: none,
  overdue_s: none,
  surge_ul: none,
  is_surge_cut_short: false,
  error_percent: none,
  arrival_delay_s: none,
  never_arrived: 0,
  dose_error_percent: none,
  dose_excess_percent: none,
}

// Numbers the scores from 1, and returns their numbers with the worst first.
fn order(take scores: List<Score>, measure: Measure, top: Size = 99) -> List<Int> {
  for at in 0..scores.size { scores[at].combination = at + 1 }
  select(scores, measure, top).map(score => score.combination)
}

test "a missed alarm ranks ahead of the latest possible alarm, by every measure" {
  late = Score {
    ..passing,
    verdict: :late_alarm,
    overdue_s: 10_000_000,
    surge_ul: 1_000_000,
    error_percent: -100,
    never_arrived: 9,
  }

  missed = Score { ..passing, verdict: :missed_alarm, missed: 1 }
  scores: List<Score> = [
    passing,
    Score { ..passing, verdict: :false_alarm },
    late,
    missed,
    Score { ..missed, missed: 2 },
  ]
  measure = each(Measure.all)
  expect order(scores, measure) == [5, 4, 3, 2, 1]
  expect order(scores, measure, 2) == [5, 4]
}

test "each measure puts its own worst first" {
  scores: List<Score> = [
    passing,
    Score { ..passing, overdue_s: -50, surge_ul: 9, error_percent: 3, arrival_delay_s: 70 },
    Score { ..passing, overdue_s: -20, surge_ul: 1, error_percent: 1, arrival_delay_s: 80 },
    Score { ..passing, overdue_s: -90, surge_ul: 5, error_percent: -4, never_arrived: 1 },
  ]
  expect order(scores, :alarm) == [3, 2, 4, 1]
  expect order(scores, :surge) == [2, 4, 3, 1]
  expect order(scores, :delivery) == [4, 2, 3, 1]
  expect order(scores, :startup) == [4, 3, 2, 1]
}

test "by surge, one that was cut short comes first within its verdict" {
  cut_short = Score { ..passing, is_surge_cut_short: true }
  scores: List<Score> = [
    Score { ..passing, surge_ul: 9 },
    cut_short,
    Score { ..cut_short, surge_ul: 1 },
    Score { ..passing, verdict: :late_alarm },
  ]
  expect order(scores, :surge) == [4, 3, 2, 1]
  expect order(scores, :alarm) == [4, 1, 3, 2]
}

test "ties in the ranking go to the larger surge, and then stay in order" {
  expect order([passing, passing, Score { ..passing, surge_ul: 1 }, passing], :alarm)
    == [3, 1, 2, 4]
  expect order([], :alarm) == []
}

test "ties in the ranking go to the alarm, then the surge, and then the error" {
  mild = Score { ..passing, overdue_s: -9, surge_ul: 1, error_percent: 1, arrival_delay_s: 5 }
  scores: List<Score> = [
    mild,
    Score { ..mild, error_percent: -2 },
    Score { ..mild, surge_ul: 2 },
    Score { ..mild, overdue_s: -8 },
  ]
  expect order(scores, :startup) == [4, 3, 2, 1]
}

test "a score has the worst of a run's pumps and blockages" {
  var setup = Bench { ..samples.one_pump(), duration_s: 1000 }
  setup.pumps["blue"] = samples.pump(1.8)
  setup.pumps["idle"] = samples.pump(0)
  setup.blockages["a"] = Blockage {
    line: "red",
    at_s: 200,
    alarm_within_s: 100,
    clear_after_alarm_s: 0,
  }

  setup.blockages["b"] = Blockage {
    line: "blue",
    at_s: 200,
    alarm_within_s: 700,
    clear_after_alarm_s: 0,
  }

  setup.blockages["c"] = Blockage { line: "idle", at_s: 900, alarm_within_s: 1 }
  outcome = simulation.simulate(setup)
  score = Score.of(7, outcome)

  // Blue's alarm took longer, but only red's was overdue.
  expect (score.verdict, score.missed, score.never_arrived) == (:missed_alarm, 1, 0)
  expect (score.alarm_delay_s, score.overdue_s) == (299.1, 199.1)
  expect score.surge_ul is some(surge) and (surge - 300).abs() < 1
  expect score.error_percent == outcome.pumps[0].error_percent
  expect score.arrival_delay_s == outcome.pumps[1].arrival_delay_s
}

test "a dose error ranks after a false alarm and ahead of a pass, by every measure" {
  scores: List<Score> = [
    Score { ..passing, overdue_s: 0, surge_ul: 9, error_percent: -100, dose_excess_percent: 0 },
    Score { ..passing, verdict: :dose_error, dose_excess_percent: 0 },
    Score { ..passing, verdict: :false_alarm },
  ]
  expect order(scores, each(Measure.all)) == [3, 2, 1]
}

test "by dose, the greatest excess comes first, and an unchecked combination last" {
  scores: List<Score> = [
    Score { ..passing, surge_ul: 9 },
    Score { ..passing, dose_error_percent: 90, dose_excess_percent: -999_910 },
    Score { ..passing, dose_error_percent: -1, dose_excess_percent: -2 },
    Score { ..passing, dose_error_percent: 1, dose_excess_percent: -2, surge_ul: 1 },
  ]
  expect order(scores, :dose) == [4, 3, 2, 1]
  expect order(scores, :alarm) == [1, 4, 2, 3]
}

// Its errors run from `lowest` to `highest`.
fn checked(lowest: Percent, highest: Percent, under: Percent?, over: Percent?) -> DoseResult {
  DoseResult {
    name: "steady",
    pump: "red",
    window_s: 1,
    under_percent: under,
    over_percent: over,
    dose: :within,
    lowest_percent: lowest,
    lowest_at_s: 0,
    highest_percent: highest,
    highest_at_s: 0,
    settled_s: 0,
  }
}

fn worst_dose(dose_checks: [DoseResult]) -> (Percent?, Percent?) {
  ran = Outcome { first_drop_s: none, pumps: [], blockages: [], dose_checks, fluids: [] }
  score = Score.of(1, ran)
  (score.dose_error_percent, score.dose_excess_percent)
}

test "a score has the dose error with the greatest excess, which needn't be the largest" {
  expect worst_dose([]) == (none, none)
  expect worst_dose([checked(-100, 3, none, 5)]) == (3, -2)
  expect worst_dose([checked(4, 900, 5, none)]) == (4, -9)
  expect worst_dose([checked(-7, 50, 5, 49)]) == (-7, 2)
  expect worst_dose([checked(-50, 50, 60, 60), checked(-1, 2, 5, 1.999)]) == (2, 0.001)
}

test "a tie in excess goes to the earlier check, and to under before over" {
  expect worst_dose([checked(-7, 12, 5, 10)]) == (-7, 2)
  expect worst_dose([checked(0, 12, 5, 10), checked(-7, 0, 5, 10)]) == (12, 2)
}
