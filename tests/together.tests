// Withdraws several candidates together, as a caller would.
import race { Budget, Race, Rules }

const names: List<Text> = ["a", "b", "c", "d"]

fn with_trials(trials: Size) -> Rules {
  Rules { worst_score: 0.0, best_score: 1.0, budget: Budget { trials } }
}

// Runs a race in which each candidate always gets the same score.
fn steady_race(rules: Rules, scores: [F64]) -> Race {
  var race = Race.new(names[..scores.size], rules)
  race.run(trial => scores[trial.candidate])
  race
}

// This is all that a caller can do so far.
fn Race.withdraw_together(edit self, candidates: [Int]) {
  for candidate in candidates { @withdraw(candidate) }
}

test "the margin can't give the place to one of those that have to go" {
  (first, second) = each((0, 1), (1, 0))
  var race = steady_race(Rules { ..with_trials(120), margin: 0.1 }, [0.5, 0.5, 0.45])
  expect race.state() == :out_of_trials

  race.withdraw_together([first, second])
  expect "{race.outcome()}" == """
    Decided after 120 trials.
    won: c
      every losing place was filled
    withdrawn: {names[first]}
    withdrawn: {names[second]}
    """
}

test "the cases that were waiting can't give the place to one of those that have to go" {
  var race = Race.new(names, Rules { ..with_trials(160), cases_at_once: 40 })
  while race.next_trial() is some(trial) {
    if trial.candidate != 0 { race.report(trial, [1.0, 0.5, 0.0][trial.candidate - 1]) }
  }

  race.withdraw_together([0, 1])
  expect race.pending().is_empty()
  expect "{race.outcome()}" == """
    Decided after 160 trials.
    won: c
      every losing place was filled
    lost: d
      c beats d by 0.00294 to 1.00, from 16 cases
    withdrawn: a
    withdrawn: b
    """
}

test "if a loser needs the second as a rival, the first isn't withdrawn either" {
  var race = steady_race(with_trials(64), [0.55, 0.55, 0.3, 0.0])
  before = race.outcome()
  expect "{before}".lines()[..4] == [
    "Not decided: the budget ran out after 63 trials.",
    "lost: d",
    "  a beats d by 0.00922 to 1.00, from 15 cases",
    "  b beats d by 0.00922 to 1.00, from 15 cases",
  ]

  expect race.withdraw_together([0, 1]) fails :needed_as_rival(1, 3)
  expect race.outcome() == before
  expect race.withdraw(0) succeeds
}
