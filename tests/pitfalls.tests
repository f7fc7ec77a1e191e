// Follows README.md's warnings about what a race can't see, and its advice for each.
import race { Budget, Outcome, Race, Rules }
import random

// Each case gives a's score and b's. a wins the first 10, and b wins the other 90.
fn cases_in_order() -> List<[F64; 2]> { List.filled(10, [1.0, 0.0]) + List.filled(90, [0.0, 1.0]) }

fn race_over(cases: [[F64; 2]]) -> Outcome {
  budget = Budget { trials: 1000, cases: cases.size }
  var race = Race.new(["a", "b"], Rules { worst_score: 0.0, best_score: 1.0, budget })
  race.run(trial => cases[trial.case][trial.candidate])
  race.outcome()
}

fn shuffled(seed: Int) -> List<[F64; 2]> {
  var cases = cases_in_order(), rng = random.new(seed)
  rng.shuffle(edit cases)
  cases
}

test "cases are taken by their numbers, so a list in order is judged by its start" {
  expect "{race_over(cases_in_order())}".lines()[..2] == ["Decided after 14 trials.", "won: a"]
}

test "the same list gives the best candidate once it's shuffled" {
  expect "{race_over(shuffled(1))}".lines()[..2] == ["Decided after 26 trials.", "won: b"]
  for seed in 0..200 { expect race_over(shuffled(seed)).winners[0].candidate == 1 }
}

// Scores are seconds. b takes 3. a takes 1, but 100 on every twentieth case, so its mean is 5.95.
fn race_capped_at(worst_score: F64) -> Outcome {
  rules = Rules { worst_score, best_score: 0.0, budget: Budget { trials: 1000 } }
  var race = Race.new(["a", "b"], rules)
  race.run(trial => {
    seconds = [if trial.case % 20 == 9 { 100.0 } else { 1.0 }, 3.0][trial.candidate]
    min(seconds, worst_score)
  })

  race.outcome()
}

test "a race ranks the scores that it's given, so a cap can change which candidate is best" {
  expect "{race_capped_at(10.0)}".lines()[..2] == ["Decided after 80 trials.", "won: a"]
  expect "{race_capped_at(100.0)}".lines()[..2] == ["Decided after 580 trials.", "won: b"]
}
