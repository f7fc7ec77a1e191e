// Follows whole races that mix budgets, margins, withdrawals and late scores, down to the words
// that a caller sees.
import race { BadWithdrawal, Budget, BudgetLowered, Race, Rules, Trial }
import ./helpers { hand_out_all, letters, steady_race, usual, with_trials }

test "a lone candidate wins with no trials" {
  var race = Race.new(["a"], with_trials(0))
  expect "{race.outcome()}".lines()
    == ["Decided after 0 trials.", "won: a", "  every losing place was filled"]
  expect race.next_trial() is none
  expect race.withdraw(0) fails :already_won(0)
}

test "if two losers need a rival, the refusal names the one that was dropped first" {
  var race = Race.new(letters[..4], with_trials(150))
  race.run(trial => [0.68, F64(trial.case % 2), 0.5, 0.4][trial.candidate])
  expect "{race.outcome()}".lines()[..6] == [
    "Not decided: the budget ran out after 149 trials.",
    "lost: d",
    "  a beats d by 0.00758 to 0.567, from 27 cases",
    "lost: c",
    "  a beats c by 0.00369 to 0.360, from 40 cases",
    "unresolved: a",
  ]

  expect race.withdraw(0) fails :needed_as_rival(0, 3)
  expect "{BadWithdrawal.needed_as_rival(0, 3)}"
    == "candidate 3 lost to candidate 0, and might deserve a place without it"
}

test "a race goes by its latest margin and budget, and not by its first ones" {
  scores = [0.5, 0.5, 0.45]
  rules = Rules { ..usual, margin: 0.1, budget: Budget { trials: 60, cases: 40 } }
  var race = steady_race(rules, scores)
  expect race.state() == :out_of_trials

  race.set_margin(0.0)
  race.raise_budget(Budget { trials: 1000 })
  race.run(trial => scores[trial.candidate])
  race.withdraw(1)
  expect "{race.outcome()}" == """
    Not decided: the cases ran out after 120 trials.
    withdrawn: b
    unresolved: a
      leads so far
    unresolved: c
    A margin of 0.0954 would settle it.
    """
  expect race.raise_budget(Budget { trials: 500 }) fails BudgetLowered {}
  expect "{BudgetLowered {}}" == "a race's budget can't be lowered"
}

test "a group that has a loser's rival is refused, and another then decides the race" {
  rules = Rules { ..with_trials(150), worst_score: 60.0, best_score: 0.0, winners: 2 }
  var race = steady_race(rules, [10.0, 10.0, 12.0, 12.0, 50.0])
  before = race.outcome()
  expect before.state == :out_of_trials
  expect race.withdraw_together([2, 0]) fails :needed_as_rival(0, 4)

  race.withdraw_together([3, 2])
  expect race.outcome().losers == before.losers
  expect "{race.outcome()}" == """
    Decided after 150 trials.
    won: a
      every losing place was filled
    won: b
      every losing place was filled
    lost: e
      a beats e by 0.830 to 60.0, from 14 cases
      b beats e by 0.830 to 60.0, from 14 cases
    withdrawn: d
    withdrawn: c
    """
}

test "a winner's late score is taken and can be read back, but leaves the report as it was" {
  var race = Race.new(letters[..3], Rules { ..usual, winners: 2, cases_at_once: 20 })
  trials = hand_out_all(edit race)
  expect trials.size == 60
  for trial in trials.filter(trial => trial.case <= 14) {
    race.report(trial, [1.0, 0.5, 0.5][trial.candidate])
  }

  before = race.outcome()
  expect before.winners.map(made => made.candidate) == [0]
  expect race.pending().size == 10 and race.pending().all(trial => trial.candidate != 0)

  race.report(Trial { candidate: 0, case: 19 }, 0.0)
  expect race.outcome() == before
  expect race.score(Trial { candidate: 0, case: 19 }) == 0.0
  expect race.score(Trial { candidate: 0, case: 18 }) is none
}

test "a margin settles what's left after an outright win and a withdrawal" {
  rules = Rules { ..usual, winners: 2, budget: Budget { trials: 10_000, cases: 30 } }
  var race = steady_race(rules, [1.0, 0.5, 0.52, 0.5])
  expect race.state() == :out_of_cases

  race.withdraw(2)
  race.set_margin(0.25)
  expect "{race.outcome()}" == """
    Decided after 106 trials, within a margin of 0.250.
    won: a
      a beats b by 0.00294 to 1.00, from 16 cases
      a beats d by 0.00294 to 1.00, from 16 cases
    won within the margin: b
      every losing place was filled
    lost within the margin: d
      d is at most 0.217 better than b, from 30 cases
      a had already won a place
    withdrawn: c
    """
}

test "a copy of a race is a race of its own" {
  var first = Race.new(letters[..2], usual)
  for _ in 0..6 {
    trial = first.next_trial() else panic("a tie always has another trial")
    first.report(trial, 0.5)
  }

  var second = copy first
  second.run(trial => [1.0, 0.0][trial.candidate])
  expect "{second.outcome()}".starts_with("Decided after 20 trials.\n")
  expect "{second.outcome()}".ends_with("\n  a beats b by 0.0308 to 1.00, from 10 cases")

  next = Trial { candidate: 0, case: 3 }
  expect "{first.outcome()}".starts_with("Still running after 6 trials.\n")
  expect first.score(next) is none
  expect first.next_trial() == next
}

// Why a race of two candidates is refused, in the words that a caller would print.
fn refusal_of(rules: Rules, names: [Text] = ["a", "b"]) -> Text? {
  _ = Race.new(names, rules) catch e { return "{e}" }
  none
}

test "each bad rule is refused in its own words" {
  expect refusal_of(Rules { ..usual, winners: 3 })
    == "winners must be from 1 to the number of candidates"
  expect refusal_of(Rules { ..usual, best_score: 0.0 })
    == "worst_score and best_score must differ by a finite amount, above 2.3e-308"
  expect refusal_of(Rules { ..usual, confidence: 1.0 }) == "confidence must be above 0 and below 1"
  expect refusal_of(Rules { ..usual, cases_at_once: 0 }) == "cases_at_once must be at least 1"
  expect refusal_of(Rules { ..usual, margin: 1.0 })
    == "margin must be at least 0, and narrower than the range of the scores"
  expect refusal_of(usual, ["a", "a"]) == "two candidates are named a"
}
