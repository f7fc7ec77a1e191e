// What the tests and the scripts in test/ share. It isn't a .tests file, as a script can't import
// one of those.
import race { Budget, Decision, Race, Rules, Trial }
import random

pub const letters: List<Text> = ["a", "b", "c", "d", "e"]

pub fn numbered_names(count: Size) -> List<Text> { List.filled_by(count, n => "c{n}") }

pub const usual = Rules { worst_score: 0.0, best_score: 1.0, budget: Budget { trials: 1000 } }

pub fn with_trials(trials: Size) -> Rules { Rules { ..usual, budget: Budget { trials } } }

// Runs a race in which each candidate always gets the same score. It's run by hand and by `run`,
// so that a test of its outcome covers both.
pub fn steady_race(rules: Rules, scores: [F64]) -> Race {
  var race = Race.new(letters[..scores.size], rules), by_hand = copy race
  race.run(trial => scores[trial.candidate])
  while by_hand.next_trial() is some(trial) { by_hand.report(trial, scores[trial.candidate]) }
  if race.outcome() != by_hand.outcome() { panic("`run` gave another outcome") }
  race
}

// Each candidate's level and each trial's noise get a random stream of their own, up to this many
// candidates.
const most_candidates = 8

// A level of the candidate's own, plus noise from 0 up to `noise`. The levels are `step` apart,
// starting at 0, and there are few, so ties are common. By default the score is from 0 to 1.
pub fn noisy_score(
  seed: u32,
  trial: Trial,
  levels: Int = 3,
  step: F64 = 0.45,
  noise: F64 = 0.1,
) -> F64 {
  require trial.candidate < most_candidates

  var of_candidate = random.stream(seed, trial.candidate)
  var of_trial = random.stream(seed, (trial.case + 1) * most_candidates + trial.candidate)
  F64(of_candidate.below(levels)) * step + of_trial.float() * noise
}

pub fn hand_out_all(edit race: Race) -> List<Trial> {
  var trials = List<Trial>()
  while race.next_trial() is some(trial) { trials.push(trial) }
  trials
}

pub fn candidates(decisions: [Decision]) -> List<Size> { decisions.map(made => made.candidate) }
