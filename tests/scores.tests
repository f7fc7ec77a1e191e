// Starts again from an earlier race's scores, as a caller would.
import race { Budget, Race, Rules, Trial }

const names: List<Text> = ["a", "b", "c"]

fn with_trials(trials: Size) -> Rules {
  Rules { worst_score: 0.0, best_score: 1.0, budget: Budget { trials } }
}

// Holds a new race without a. Returns it, with the trials that had to be run for it.
fn start_again(_first: Race, rules: Rules, measure: fn(Trial) -> F64) -> (Race, List<Trial>) {
  var again = Race.new(names, rules), fresh = List<Trial>()
  again.withdraw(0)
  again.run(trial => {
    // The first race won't give its score back.
    fresh.push(trial)
    measure(trial)
  })

  (again, fresh)
}

fn swinging(trial: Trial) -> F64 { [0.68, F64(trial.case % 2), 0.54][trial.candidate] }

test "after a refused withdrawal, a new race finds the best of the rest from the old scores" {
  var first = Race.new(names, with_trials(180))
  first.run(trial => swinging(trial))
  expect first.withdraw(0) fails :needed_as_rival(0, 2)

  (again, fresh) = start_again(first, with_trials(10_000), trial => swinging(trial))
  outcome = again.outcome()
  expect "{outcome}".lines()[..2] == ["Decided after 5,174 trials.", "won: c"]
  expect outcome.losers[0].evidence[0].lead.cases == 2587
  expect outcome.trials - fresh.size == 112
}

fn slow_start(trial: Trial) -> F64 {
  [0.5, if trial.case == 0 { 0.0 } else { 0.5 }, 0.0][trial.candidate]
}

// c is at least 0.0245 behind a, and b is less than that behind a. But c only names a.
test "only the rivals that a loser names count, and starting again then costs one trial" {
  var first = Race.new(names, with_trials(999))
  first.run(trial => slow_start(trial))
  expect first.outcome().trials == 999 and first.lead(0, 1).high < first.lead(0, 2).low
  expect first.withdraw(0) fails :needed_as_rival(0, 2)

  (again, fresh) = start_again(first, with_trials(10_000), trial => slow_start(trial))
  expect "{again.outcome()}" == """
    Decided after 32 trials.
    won: b
      every losing place was filled
    lost: c
      b beats c by 0.0229 to 0.997, from 16 cases
    withdrawn: a
    """
  expect fresh == [Trial { candidate: 2, case: 15 }]
}
