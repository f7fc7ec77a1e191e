// Near ties: who leads them and by what gap, and how a margin settles them.
import race { Budget, Outcome, Race, Rules, Trial }

const names: List<Text> = ["a", "b", "c", "d"]
const usual = Rules { worst_score: 0.0, best_score: 1.0, budget: Budget { trials: 1000 } }

// Runs a race in which each candidate always gets the same score.
fn steady_race(rules: Rules, scores: [F64]) -> Race {
  var race = Race.new(names[..scores.size], rules)
  race.run(trial => scores[trial.candidate])
  race
}

fn with_trials(trials: Size) -> Rules { Rules { ..usual, budget: Budget { trials } } }
fn gap_of(race: Race) -> F64 { race.outcome().gap else panic("there should be a gap") }

test "an undecided race gives its leaders and their gap, and leaves them unresolved" {
  race = steady_race(with_trials(100), [0.5, 0.52])
  expect race.outcome().leaders == [1] and race.outcome().unresolved == [0, 1]
  expect gap_of(race).is_near(0.07244, 1e-5) and gap_of(race) == race.lead(0, 1).high
  expect "{race.outcome()}" == """
    Not decided: the budget ran out after 100 trials.
    unresolved: a
    unresolved: b
      leads so far
    A margin of 0.0725 would settle it.
    """
}

test "there are no leaders or gap while the gap is the whole range" {
  var race = steady_race(with_trials(8), [0.5, 0.5])
  expect race.outcome().leaders == [] and race.outcome().gap is none
  expect "{race.outcome()}"
    == "Not decided: the budget ran out after 8 trials.\nunresolved: a\nunresolved: b"

  race.raise_budget(Budget { trials: 10 })
  race.run(_ => 0.5)
  expect race.outcome().leaders == [0] and gap_of(race).is_near(0.9225, 1e-3)
  expect "{race.outcome()}".lines()[1..]
    == ["unresolved: a", "  leads so far", "unresolved: b", "A margin of 0.923 would settle it."]
}

// The gap is 0.9225 of the range at a confidence of 0.95, and just under all of it at this one.
test "a report doesn't round the gap up to a margin that would be refused" {
  race = steady_race(Rules { ..with_trials(10), confidence: 0.9653 }, [0.5, 0.5])
  expect 0.999 < gap_of(race) < 1.0
  expect "{race.outcome()}".lines().last() == "A margin of {gap_of(race)} would settle it."
}

test "a decided race has no leaders or gap" {
  outcome = steady_race(Rules { ..usual, winners: Size(each(1, 2)) }, [1.0, 0.0]).outcome()
  expect outcome.state == :decided and outcome.leaders == [] and outcome.gap is none
}

test "only survivors lead, for the places that are still open" {
  race = steady_race(Rules { ..with_trials(200), winners: 2 }, [0.5, 1.0, 0.0, 0.51])
  expect race.outcome().unresolved == [0, 3] and race.outcome().leaders == [3]
  expect gap_of(race) == race.lead(0, 3).high
}

// As fractions of this range, the differences 1, 2 and -3 don't add up to 0 in floats.
test "equal means favor the earlier candidate, though their scores differ" {
  (worst_score, best_score) = each((0.0, 10.0), (10.0, 0.0))
  var race = Race.new(["a", "b"], Rules { ..with_trials(60), worst_score, best_score })
  race.run(trial => if trial.candidate == 0 { 5.0 } else { [6.0, 7.0, 2.0][trial.case % 3] })
  expect race.outcome().leaders == [0]
}

// a and b score 0.5 on twenty cases. Three more are under way, and b has scored 1 on the first.
fn race_with_scores_pending() -> Race {
  var race = Race.new(["a", "b"], Rules { ..usual, cases_at_once: 3 })
  while race.next_trial() is some(trial) {
    if trial.case < 20 { race.report(trial, 0.5) }
  }

  race.report(Trial { candidate: 1, case: 20 }, 1.0)
  race
}

test "a score doesn't count toward the lead until its case is compared" {
  outcome = race_with_scores_pending().outcome()
  expect outcome.state == :running and outcome.trials == 46 and outcome.leaders == [0]
  expect "{outcome}" == """
    Still running after 46 trials.
    unresolved: a
      leads so far
    unresolved: b
    A margin of 0.231 would settle it.
    """
}
