// Near ties: who leads them and by what gap, and how a margin settles them.
import race { Budget, Decision, Race, Rules, Trial }
import ./helpers { letters, steady_race, usual, with_trials }

fn gap_of(race: Race) -> F64 { race.outcome().gap else panic("there should be a gap") }

test "an undecided race gives its leaders and their gap, and leaves them unresolved" {
  race = steady_race(with_trials(100), [0.5, 0.52])
  expect race.outcome().leaders == [1] and race.outcome().unresolved == [0, 1]
  expect gap_of(race).is_near(0.07244, 1e-5) and gap_of(race) == race.lead(0, 1).high
  expect "{race.outcome()}" == """
    Not decided: the budget ran out after 100 trials.
    unresolved: a
    unresolved: b
      leads so far
    A margin of 0.0725 would settle it.
    """
}

test "there are no leaders or gap while the gap is the whole range" {
  var race = steady_race(with_trials(8), [0.5, 0.5])
  expect race.outcome().leaders == [] and race.outcome().gap is none
  expect "{race.outcome()}"
    == "Not decided: the budget ran out after 8 trials.\nunresolved: a\nunresolved: b"

  race.raise_budget(Budget { trials: 10 })
  race.run(_ => 0.5)
  expect race.outcome().leaders == [0] and gap_of(race).is_near(0.9225, 1e-3)
  expect "{race.outcome()}".lines()[1..]
    == ["unresolved: a", "  leads so far", "unresolved: b", "A margin of 0.923 would settle it."]
}

// The gap is 0.9225 of the range at a confidence of 0.95, and just under all of it at this one.
test "a report doesn't round the gap up to a margin that would be refused" {
  race = steady_race(Rules { ..with_trials(10), confidence: 0.9653 }, [0.5, 0.5])
  expect 0.999 < gap_of(race) < 1.0
  expect "{race.outcome()}".lines().last() == "A margin of {gap_of(race)} would settle it."
}

test "a decided race has no leaders or gap" {
  outcome = steady_race(Rules { ..usual, winners: Size(each(1, 2)) }, [1.0, 0.0]).outcome()
  expect outcome.state == :decided and outcome.leaders == [] and outcome.gap is none
}

test "only survivors lead, for the places that are still open" {
  race = steady_race(Rules { ..with_trials(200), winners: 2 }, [0.5, 1.0, 0.0, 0.51])
  expect race.outcome().unresolved == [0, 3] and race.outcome().leaders == [3]
  expect gap_of(race) == race.lead(0, 3).high
}

// As fractions of this range, the differences 1, 2 and -3 don't add up to 0 in floats.
test "equal means favor the earlier candidate, though their scores differ" {
  (worst_score, best_score) = each((0.0, 10.0), (10.0, 0.0))
  var race = Race.new(["a", "b"], Rules { ..with_trials(60), worst_score, best_score })
  race.run(trial => if trial.candidate == 0 { 5.0 } else { [6.0, 7.0, 2.0][trial.case % 3] })
  expect race.outcome().leaders == [0]
}

// a and b score 0.5 on twenty cases. Three more are under way, and b has scored 1 on the first.
fn race_with_scores_pending() -> Race {
  var race = Race.new(["a", "b"], Rules { ..usual, cases_at_once: 3 })
  while race.next_trial() is some(trial) {
    if trial.case < 20 { race.report(trial, 0.5) }
  }

  race.report(Trial { candidate: 1, case: 20 }, 1.0)
  race
}

test "a score doesn't count toward the lead until its case is compared" {
  outcome = race_with_scores_pending().outcome()
  expect outcome.state == :running and outcome.trials == 46 and outcome.leaders == [0]
  expect "{outcome}" == """
    Still running after 46 trials.
    unresolved: a
      leads so far
    unresolved: b
    A margin of 0.231 would settle it.
    """
}

// Each decision's candidate, whether it's within the margin, and how many rivals it needed.
fn summary(decisions: [Decision]) -> List<(Size, Bool, Size)> {
  decisions.map(made => (made.candidate, made.is_within_margin, made.rivals_needed))
}

test "a margin settles a tie for the earlier candidate" {
  outcome = steady_race(Rules { ..usual, margin: 0.1 }, [0.5, 0.5, 0.0]).outcome()
  expect outcome.margin == 0.1 and outcome.leaders == [] and outcome.gap is none
  expect "{outcome}" == """
    Decided after 131 trials, within a margin of 0.100.
    won within the margin: a
      every losing place was filled
    lost: c
      a beats c by 0.0245 to 1.00, from 15 cases
      b beats c by 0.0245 to 1.00, from 15 cases
    lost within the margin: b
      b is at most 0.0995 better than a, from 58 cases
    """
}

test "a loser within the margin names the winner that had already won outright" {
  outcome = steady_race(Rules { ..usual, winners: 2, margin: 0.1 }, [1.0, 0.5, 0.5]).outcome()
  expect summary(outcome.winners) == [(0, false, 1), (1, true, 0)]
  expect summary(outcome.losers) == [(2, true, 1)]
  expect "{outcome}" == """
    Decided after 131 trials, within a margin of 0.100.
    won: a
      a beats b by 0.0245 to 1.00, from 15 cases
      a beats c by 0.0245 to 1.00, from 15 cases
    won within the margin: b
      every losing place was filled
    lost within the margin: c
      c is at most 0.0995 better than b, from 58 cases
      a had already won a place
    """
}

test "each loser within the margin names every leader, and all go in the order of the list" {
  outcome = steady_race(Rules { ..usual, winners: 2, margin: 0.3 }, [0.5, 0.75, 0.5, 0.4]).outcome()
  expect summary(outcome.winners) == [(0, true, 0), (1, true, 0)]
  expect summary(outcome.losers) == [(2, true, 2), (3, true, 2)]
  expect "{outcome}" == """
    Decided after 88 trials, within a margin of 0.300.
    won within the margin: a
      every losing place was filled
    won within the margin: b
      every losing place was filled
    lost within the margin: c
      c is at most 0.296 better than a, from 22 cases
      c is at most 0.0711 better than b, from 22 cases
    lost within the margin: d
      d is at most 0.200 better than a, from 22 cases
      b beats d by 0.00676 to 0.721, from 22 cases
    """
}

const seconds = Rules { ..usual, worst_score: 60.0, best_score: 0.0 }

test "a margin is in the scores' own units, even if lower ones are better" {
  expect "{steady_race(Rules { ..seconds, margin: 5.0 }, [12.0, 10.0, 11.0]).outcome()}" == """
    Decided after 174 trials, within a margin of 5.00.
    won within the margin: b
      every losing place was filled
    lost within the margin: a
      a is at most 4.00 better than b, from 58 cases
    lost within the margin: c
      c is at most 4.98 better than b, from 58 cases
    """
}

test "a bad margin is refused, at the start or later, and changes nothing" {
  margin = each(-1.0, 60.0, F64.infinity(), F64.nan())
  expect Race.new(letters[..4], Rules { ..seconds, margin }) fails :margin

  scores = [12.0, 10.0, 11.0]
  rules = Rules { ..seconds, margin: 5.0 }
  var race = Race.new(letters[..3], rules)
  expect race.set_margin(margin) fails :margin
  race.run(trial => scores[trial.candidate])
  expect race.set_margin(margin) fails :margin
  expect race.outcome() == steady_race(rules, scores).outcome()
}

test "a race that's decided without its margin doesn't mention it" {
  outcome = steady_race(Rules { ..usual, margin: 0.01 }, [1.0, 0.0]).outcome()
  expect outcome == steady_race(usual, [1.0, 0.0]).outcome() and outcome.margin is none
  expect not (outcome.winners + outcome.losers).any(made => made.is_within_margin)
  expect "{outcome}".starts_with("Decided after 14 trials.\n")
    and not "{outcome}".contains("margin")
}

test "a name is escaped in a decision within the margin" {
  var race = Race.new(["a\r", "b\n"], Rules { ..usual, margin: 0.5 })
  race.run(_ => 0.5)
  expect "{race.outcome()}".lines()[1..] == [
    `won within the margin: a\u{d}`,
    "  every losing place was filled",
    `lost within the margin: b\u{a}`,
    `  b\u{a} is at most 0.462 better than a\u{d}, from 10 cases`,
  ]
}

test "a new margin leaves a decided race as it was" {
  scores: List<F64> = each([0.5, 0.5, 0.0], [1.0, 0.0, 0.0])
  var race = steady_race(Rules { ..usual, margin: 0.1 }, scores)
  before = race.outcome()
  race.set_margin(each(0.5, 0.01, 0.0))
  expect before.state == :decided and race.outcome() == before
}

test "the gap is the least margin that decides a race whose budget or cases have run out" {
  budget = each(Budget { trials: 100 }, Budget { trials: 1000, cases: 50 })
  var race = steady_race(Rules { ..usual, budget }, [0.5, 0.52])
  before = race.outcome()
  race.set_margin(each(0.07, gap_of(race).nextafter(0.0)))
  expect race.outcome() == before

  race.set_margin(gap_of(race))
  expect "{race.outcome()}" == """
    Decided after 100 trials, within a margin of 0.0725.
    won within the margin: b
      every losing place was filled
    lost within the margin: a
      a is at most 0.0725 better than b, from 50 cases
    """
}

test "a new margin decides a race at once, though scores are pending" {
  var race = race_with_scores_pending()
  race.set_margin(0.25)
  outcome = race.outcome()
  expect outcome.state == :decided and outcome.trials == 46 and outcome.margin == 0.25
  expect summary(outcome.winners) == [(0, true, 0)]
    and outcome.losers[0].evidence[0].lead.cases == 20
  expect race.pending().is_empty() and race.next_trial() is none

  race.report(Trial { candidate: 0, case: 20 }, 0.0)
  expect race.outcome() == outcome
}

test "a race goes on by its latest margin, whether that's larger, smaller or none" {
  margin = each(0.15, 0.05, 0.0)
  var race = steady_race(Rules { ..with_trials(40), margin: 0.1 }, [0.5, 0.5])
  race.set_margin(margin)
  race.raise_budget(usual.budget)
  race.run(_ => 0.5)
  expect race.outcome() == steady_race(Rules { ..usual, margin }, [0.5, 0.5]).outcome()
}

test "the margin is tried after each of the cases that one late score releases" {
  var race = Race.new(["a", "b"], Rules { ..usual, margin: 0.5, cases_at_once: 40 })
  late = race.next_trial() else panic("a new race has a trial")
  while race.next_trial() is some(trial) { race.report(trial, 0.5) }
  race.report(late, 0.5)
  expect race.outcome().margin == 0.5 and race.lead(0, 1).cases == 10
}

// In the narrowest range, a bound that's very near 0 is rounded to it.
fn three_straight_wins(confidence: F64) -> Race {
  best_score = F64.smallest_normal()
  steady_race(Rules { ..with_trials(6), best_score, confidence }, [best_score, 0.0])
}

test "a gap works as a margin even if the bound is exactly 0" {
  // This finds the lowest confidence at which the lead isn't clear.
  var clear = 0.25, unclear = 0.5
  for _ in 0..60 {
    middle = (clear + unclear) / 2.0
    if three_straight_wins(middle).state() == :decided { clear = middle } else { unclear = middle }
  }

  var race = three_straight_wins(unclear)
  race.set_margin(0.0)
  expect race.lead(0, 1).low == 0.0 and race.state() == :out_of_trials

  race.set_margin(gap_of(race))
  expect "{race.outcome()}".lines().last() == "  b is at most 0 better than a, from 3 cases"
}
