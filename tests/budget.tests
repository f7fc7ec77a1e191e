// Raises a race's budget as a caller would, and watches which cases it then asks for.
import race { Budget, BudgetLowered, Race, Rules, Trial }

// Two candidates that always tie, so that only the budget ends their race.
fn tie(budget: Budget, cases_at_once: Size = 1) -> Race {
  Race.new(["a", "b"], Rules { worst_score: 0.0, best_score: 1.0, budget, cases_at_once })
}

// Runs the race to its end, and returns the last case that it asked for on the way.
fn run_on(edit race: Race) -> Size? {
  var last: Size? = none
  race.run(trial => {
    last = trial.case
    0.5
  })

  last
}

test "raising only the trials keeps the limit on cases" {
  var race = tie(Budget { trials: 10, cases: 20 })
  expect run_on(edit race) == 4
  expect race.state() == :out_of_trials and race.outcome().trials == 10

  race.raise_budget(Budget { trials: 100 })
  expect run_on(edit race) == 19
  expect race.state() == :out_of_cases and race.outcome().trials == 40
}

test "only a larger number gives a race more cases" {
  var race = tie(Budget { trials: 10, cases: 20 })
  _ = run_on(edit race)
  race.raise_budget(Budget { trials: 100 })
  _ = run_on(edit race)

  race.raise_budget(Budget { trials: 200 })
  expect race.state() == :out_of_cases and race.next_trial() is none
  expect race.raise_budget(Budget { trials: 300, cases: 19 }) fails BudgetLowered {}

  race.raise_budget(Budget { trials: 200, cases: 30 })
  expect run_on(edit race) == 29
  expect race.state() == :out_of_cases and race.outcome().trials == 60

  race.raise_budget(Budget { trials: 300 })
  expect race.state() == :out_of_cases and race.next_trial() is none
  expect race.raise_budget(Budget { trials: 300, cases: 29 }) fails BudgetLowered {}
  expect race.raise_budget(Budget { trials: 300, cases: 30 }) succeeds
}

test "a race with no limit on cases keeps having none" {
  var race = tie(Budget { trials: 10 })
  _ = run_on(edit race)
  race.raise_budget(Budget { trials: 100 })
  expect run_on(edit race) == 49
  expect race.state() == :out_of_trials and race.outcome().trials == 100
  expect race.raise_budget(Budget { trials: 200, cases: 1000 }) fails BudgetLowered {}
}

// With so few of each, either limit may be the one that ends a race.
type FewCases = Int where 0 <= it <= 12
data SmallBudget { trials: Int where 0 <= it <= 40, cases: FewCases? }

fn SmallBudget.budget(self) -> Budget {
  Budget { trials: @trials, cases: @cases.map(cases => Size(cases)) }
}

type Call = raise(SmallBudget) | take_trial | score_pending | run

// All that the caller knows: the last trials and the last cases that it gave and the race accepted.
data Caller { trials: Int, cases: Int? }

fn Caller.expect_to_have(self, trial: Trial) {
  if @cases is some(cases) { expect trial.case < cases }
}

fn Caller.raise(edit self, edit race: Race, budget: Budget) {
  has_fewer_cases = budget.cases is some(cases) and cases < (@cases else Int.max_value())
  if budget.trials < @trials or has_fewer_cases {
    expect race.raise_budget(budget) fails BudgetLowered {}
    return
  }

  race.raise_budget(budget)
  @trials = budget.trials
  if budget.cases is some(cases) { @cases = cases }
}

// A tie takes every case that the caller has and can pay for, and no other.
fn Caller.run(self, edit race: Race) {
  race.run(trial => {
    @expect_to_have(trial)
    0.5
  })

  cases = min(@trials / 2, @cases else Int.max_value())
  expect race.outcome().trials == 2 * cases
  expect race.state() == if @cases == cases { :out_of_cases } else { :out_of_trials }
}

test "whatever is called, a race asks for just the cases that its caller last said it has" (
  first: SmallBudget,
  calls: List<Call>,
) {
  var race = tie(first.budget(), Size(each(1, 5)))
  var caller = Caller { trials: first.trials, cases: first.budget().cases }
  for call in calls {
    match call {
      :raise(small) => caller.raise(edit race, small.budget())
      :take_trial => if race.next_trial() is some(trial) { caller.expect_to_have(trial) }
      :score_pending => if race.pending().last() is some(trial) { race.report(trial, 0.5) }
      :run => caller.run(edit race)
    }

    for trial in race.pending() { caller.expect_to_have(trial) }
  }

  caller.run(edit race)
}
