// Raises a race's budget as a caller would, and watches which cases it then asks for.
import race { Budget, Race, Rules }

// Two candidates that always tie, so that only the budget ends their race.
fn tie(budget: Budget) -> Race {
  Race.new(["a", "b"], Rules { worst_score: 0.0, best_score: 1.0, budget })
}

// Runs the race to its end, and returns the last case that it asked for on the way.
fn run_on(edit race: Race) -> Size? {
  var last: Size? = none
  race.run(trial => {
    last = trial.case
    0.5
  })

  last
}

test "raising only the trials keeps the limit on cases" {
  var race = tie(Budget { trials: 10, cases: 20 })
  expect run_on(edit race) == 4
  expect race.state() == :out_of_trials and race.outcome().trials == 10

  race.raise_budget(Budget { trials: 100 })
  expect run_on(edit race) == 19
  expect race.state() == :out_of_cases and race.outcome().trials == 40
}
