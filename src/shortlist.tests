// Checks the listed surges against those of the same benches when they're given time to finish.
import ./bench { Bench, Microliters }
import ./drawn
import ./logbook
import ./simulation

data Trial { score: Score, is_marked: Bool, full_surge: Microliters? }

fn Score.surge_cell(self) -> Text { Entry { choices: Map(), score: self }.cells(false)[3] }

// A blockage that was missed might yet raise an alarm, so those benches are left out.
fn checked_trial(seed: u32) -> Trial? {
  setup = drawn.some_bench(seed)
  score = Score.of(1, simulation.simulate(setup))
  if score.missed > 0 { return none }

  longer = simulation.simulate(Bench { ..setup, duration_s: 9 })
  needs_longer = longer.blockages.any(blockage => (blockage.cleared_s else 0) > setup.duration_s)
    or logbook.surge_ends(setup).any(end => end > setup.duration_s)
  cell = score.surge_cell()
  is_marked = cell != "-" and cell.to_float() is none
  full_surge = Score.of(1, longer).surge_ul
  expect is_marked == needs_longer
  if not is_marked { expect score.surge_ul == full_surge }
  Trial { score, is_marked, full_surge }
}

test "a surge that's listed without a warning is complete, and no larger one ranks behind it" {
  set_time_limit(120s)
  trials = List.filled_by(2000, seed => u32(seed)).filter_map(seed => checked_trial(seed))
  for ahead in trials.filter(trial => not trial.is_marked) {
    for behind in trials.filter(trial => trial.score.verdict == ahead.score.verdict) {
      if ahead.score.key(:surge) < behind.score.key(:surge) {
        expect (ahead.full_surge else 0) >= (behind.full_surge else 0)
      }
    }
  }

  expect trials.any(trial => trial.is_marked and trial.score.surge_ul is none)
  expect trials.any(trial => trial.is_marked and trial.score.surge_ul is not none)
  expect trials.any(trial => not trial.is_marked and trial.score.surge_ul is not none)
}
