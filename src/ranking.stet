// Scores each combination, and selects the worst for physical testing.
import parallel
import ./bench { Microliters, Percent, Seconds }
import ./outcome { DoseResult, Outcome, Verdict }
import ./plan { Plan }
import ./simulation

// What decides between two combinations with the same verdict.
pub type Measure = alarm | surge | delivery | startup | dose

// The worst of each kind of result in one combination.
pub data Score {
  combination: Int,
  verdict: Verdict,
  missed: Size,             // Blockages that raised no alarm.
  alarm_delay_s: Seconds?,  // Of the alarm that was most overdue.
  overdue_s: Seconds?,      // It's negative if that alarm came before its limit.
  surge_ul: Microliters?,
  is_surge_cut_short: Bool,  // The run ended too soon, so there may be a larger one.
  error_percent: Percent?,
  arrival_delay_s: Seconds?,
  never_arrived: Size,  // Pumps that were set to run, but whose fluid didn't reach the outlet.
  dose_error_percent: Percent?,  // Of the dose limit with the greatest excess.
  dose_excess_percent: Percent?,  // It's negative if that error is inside its limit.
}

// A check's lowest or highest error, and how many percentage points that lies beyond its limit.
type Excess { error: Percent, points: Percent }

// Under comes before over, and so wins a tie.
fn excesses(check: DoseResult) -> List<Excess> {
  var found = List<Excess>()
  if check.under_percent is some(limit) {
    found.push(Excess { error: check.lowest_percent, points: -limit - check.lowest_percent })
  }

  if check.over_percent is some(limit) {
    found.push(Excess { error: check.highest_percent, points: check.highest_percent - limit })
  }

  found
}

pub fn Score.of(combination: Int, outcome: Outcome) -> Score {
  spec has_missed = any blockage in outcome.blockages { blockage.detection == :missed }
  claim result.combination == combination
  claim (result.verdict == :missed_alarm) == has_missed and (result.missed > 0) == has_missed
  claim result.verdict == outcome.verdict()
  claim result.missed == outcome.blockages.count(blockage => blockage.detection == :missed)

  claim result.is_surge_cut_short == any blockage in outcome.blockages {
    blockage.due_to_clear_s is not none or blockage.surge?.is_cut_short == true
  }

  // No blockage or pump did worse than the score says.
  claim every blockage in outcome.blockages {
    if blockage.alarm_delay_s is some(delay) {
      result.overdue_s is some(worst) and delay - blockage.alarm_within_s <= worst
    }
  }

  claim every blockage in outcome.blockages {
    if blockage.surge is some(surge) { result.surge_ul is some(worst) and surge.volume_ul <= worst }
  }

  claim every pump in outcome.pumps {
    if pump.set_ul > 0 and pump.error_percent is some(error) {
      result.error_percent is some(worst) and error.abs() <= worst.abs()
    }
  }

  claim every pump in outcome.pumps {
    if pump.set_ul > 0 {
      match pump.arrival_delay_s {
        some(delay) => result.arrival_delay_s is some(worst) and delay <= worst
        none => result.never_arrived > 0
      }
    }
  }

  claim every check in outcome.dose_checks {
    if check.under_percent is some(limit) {
      result.dose_excess_percent is some(worst) and -check.lowest_percent - limit <= worst
    }
  }

  claim every check in outcome.dose_checks {
    if check.over_percent is some(limit) {
      result.dose_excess_percent is some(worst) and check.highest_percent - limit <= worst
    }
  }

  // Nor does the score overstate them, which would push a worse combination off the list.
  claim (result.overdue_s is none) == (result.alarm_delay_s is none)
  claim if result.overdue_s is some(worst) {
    any blockage in outcome.blockages {
      blockage.alarm_delay_s is some(delay)
        and result.alarm_delay_s == delay
        and worst == delay - blockage.alarm_within_s
    }
  }

  claim if result.surge_ul is some(worst) {
    any blockage in outcome.blockages { blockage.surge?.volume_ul == worst }
  }

  claim if result.error_percent is some(worst) {
    any pump in outcome.pumps { pump.set_ul > 0 and pump.error_percent == worst }
  }

  claim if result.arrival_delay_s is some(worst) {
    any pump in outcome.pumps { pump.set_ul > 0 and pump.arrival_delay_s == worst }
  }

  claim if result.never_arrived > 0 {
    any pump in outcome.pumps { pump.set_ul > 0 and pump.arrival_delay_s is none }
  }

  claim (result.dose_excess_percent is none) == outcome.dose_checks.is_empty()
  claim (result.dose_error_percent is none) == outcome.dose_checks.is_empty()
  claim if result.dose_excess_percent is some(worst) and result.dose_error_percent is some(error) {
    any check in outcome.dose_checks {
      (error == check.lowest_percent
          and check.under_percent is some(under)
          and worst == -error - under)
        or (error == check.highest_percent
          and check.over_percent is some(over)
          and worst == error - over)
    }
  }

  latest = outcome.blockages
    .filter_map(
      blockage => blockage.alarm_delay_s.map(delay => (delay - blockage.alarm_within_s, delay))
    )
    .max()
  driven = outcome.pumps.filter(pump => pump.set_ul > 0)
  greatest = outcome.dose_checks.flat_map(check => excesses(check)).max_by(excess => excess.points)
  Score {
    combination,
    verdict: outcome.verdict(),
    missed: outcome.blockages.count(blockage => blockage.detection == :missed),
    alarm_delay_s: latest.map(((_, delay)) => delay),
    overdue_s: latest.map(((overdue, _)) => overdue),
    surge_ul: outcome.blockages.filter_map(blockage => blockage.surge?.volume_ul).max(),
    is_surge_cut_short: outcome.blockages.any(blockage => blockage.is_surge_cut_short()),
    error_percent: driven.filter_map(pump => pump.error_percent).max_by(error => error.abs()),
    arrival_delay_s: driven.filter_map(pump => pump.arrival_delay_s).max(),
    never_arrived: driven.count(pump => pump.arrival_delay_s is none),
    dose_error_percent: greatest?.error,
    dose_excess_percent: greatest?.points,
  }
}

// A lower number is worse. A result that doesn't apply comes last.
fn Score.mildness(self, measure: Measure) -> Int {
  severity = match measure {
    :alarm => @overdue_s?.units
    :surge => @surge_ul?.units
    :delivery => @error_percent.map(error => error.units.abs())
    :startup => if @never_arrived > 0 { Int.max_value() } else { @arrival_delay_s?.units }
    :dose => @dose_excess_percent?.units
  }

  if severity is some(amount) { -amount } else { Int.max_value() }
}

// The worst combination has the lowest key. A surge that was cut short could be the largest of all.
pub fn Score.key(self, measure: Measure) -> (Int, Int, Int, Int, Int, Int, Int, Int) {
  (
    Int(@verdict),
    -@missed,
    if measure == :surge and @is_surge_cut_short { 0 } else { 1 },
    @mildness(measure),
    @mildness(:alarm),
    @mildness(:surge),
    @mildness(:delivery),
    @combination,
  )
}

// Whether both results apply, and the first is the larger.
spec fn is_above(a: Int?, b: Int?) -> Bool { a is some(x) and b is some(y) and x > y }

spec fn Score.is_worse_by(self, other: Score, measure: Measure) -> Bool {
  match measure {
    :alarm => is_above(@overdue_s?.units, other.overdue_s?.units)
    :surge => if @is_surge_cut_short == other.is_surge_cut_short {
      is_above(@surge_ul?.units, other.surge_ul?.units)
    } else {
      @is_surge_cut_short
    }
    :delivery => is_above(@error_percent?.units.abs(), other.error_percent?.units.abs())
    :startup => other.never_arrived == 0
      and is_above(
        if @never_arrived > 0 { Int.max_value() } else { @arrival_delay_s?.units },
        other.arrival_delay_s?.units,
      )
    :dose =>
      is_above(@dose_excess_percent?.units, other.dose_excess_percent?.units else -Int.max_value())
  }
}

// The claims about the shortlist compare keys, so this says what a lower key means.
pub proof fn worse_has_the_lower_key(a: Score, b: Score, measure: Measure) {
  require a.key(measure) returns _, b.key(measure) returns _  // Only -2^63 overflows a key.

  spec is_ahead = a.key(measure) < b.key(measure)
  claim if a.verdict == :missed_alarm and b.verdict != :missed_alarm { is_ahead }
  claim if a.verdict == :late_alarm and b.verdict == :false_alarm { is_ahead }
  claim if a.verdict is :late_alarm | :false_alarm and b.verdict == :dose_error { is_ahead }
  claim if a.verdict != :passed and b.verdict == :passed { is_ahead }
  claim if a.verdict == b.verdict and a.missed > b.missed { is_ahead }
  claim if a.verdict == b.verdict and a.missed == b.missed and a.is_worse_by(b, measure) {
    is_ahead
  }
}

// Returns the `top` worst, in order.
pub fn select(scores: [Score], measure: Measure, top: Size) -> List<Score> {
  claim result.size == min(top, scores.size)
  claim every chosen in result { scores.has(chosen) }

  // Nothing that's left out is worse than something that's chosen.
  claim every score in scores {
    result.has(score) or every chosen in result { chosen.key(measure) <= score.key(measure) }
  }

  claim every later in 0..result.size {
    every earlier in 0..later { result[earlier].key(measure) <= result[later].key(measure) }
  }

  // Whatever the measure, a missed alarm is listed ahead of every other verdict, and is never left
  // out to make room for one.
  claim every later in 0..result.size {
    every earlier in 0..later {
      if result[later].verdict == :missed_alarm { result[earlier].verdict == :missed_alarm }
    }
  }

  claim every score in scores {
    if score.verdict == :missed_alarm and not result.has(score) {
      every chosen in result { chosen.verdict == :missed_alarm }
    }
  }

  var worst = scores.sorted_by(score => score.key(measure))
  worst.truncate(top)
  worst
}

// Simulates one combination, which has to be valid.
pub fn score_one(plan: Plan, number: Int) -> Score {
  claim result.combination == number and (result.missed > 0) == (result.verdict == :missed_alarm)
  claim if result.verdict == :dose_error { result.dose_excess_percent is not none }
  claim result == Score.of(number, simulation.simulate(plan.bench(number)))
  claim before simulation.Run.new(simulated) {
    last Plan.bench returned valid and identical(simulated, valid)
  }

  setup = plan.bench(number) catch _ { panic("the combination was checked") }
  Score.of(number, simulation.simulate(setup))
}

pub fn score_all(plan: Plan) -> List<Score> {
  claim succeeds == every number in 1..=plan.count { plan.bench(number) succeeds }
  claim if succeeds { result.size == plan.count }
  claim if succeeds {
    every at in 0..plan.count { result[at] == score_one(plan, at + 1) }
  }

  claim if succeeds {
    every at, score in result {
      score.combination == at + 1 and (score.missed > 0) == (score.verdict == :missed_alarm)
    }
  }

  claim if succeeds {
    every score in result {
      if score.verdict == :dose_error { score.dose_excess_percent is not none }
    }
  }

  // A mistake in the last combination is reported before any time goes into the first.
  for number in 1..=plan.count { _ = plan.bench(number) }
  parallel.filled_by(plan.count, at => score_one(plan, at + 1))
}
