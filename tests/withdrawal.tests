// Withdraws candidates from races, as a caller would.
import race { Budget, Race, Rules, Trial }
import ./helpers { hand_out_all, letters, steady_race, usual, with_trials }

test "the cases that were waiting for a withdrawn candidate are compared at once" {
  var race = Race.new(letters[..3], Rules { ..usual, cases_at_once: 10 })
  trials = hand_out_all(edit race)
  expect trials.size == 30
  for trial in trials.filter(trial => trial.candidate != 2) {
    race.report(trial, [1.0, 0.0][trial.candidate])
  }

  race.withdraw(2)
  outcome = race.outcome()
  expect race.pending().is_empty() and race.next_trial() is none
  expect "{outcome}" == """
    Decided after 30 trials.
    won: a
      every losing place was filled
    lost: b
      a beats b by 0.0619 to 1.00, from 9 cases
    withdrawn: c
    """

  late = Trial { candidate: 2, case: 0 }
  expect race.report(late, 1.5) fails :out_of_range(_, _)
  expect race.report(Trial { candidate: 2, case: 10 }, 1.0) fails :not_asked_for(_)
  race.report(late, 1.0)
  expect race.report(late, 1.0) fails :already_scored(_)
  expect race.outcome() == outcome
}

test "those that are withdrawn at the start are never asked for, and the bounds are no tighter" {
  var race = Race.new(letters[..4], usual)
  race.withdraw(3)
  race.withdraw(0)
  race.run(trial => {
    expect trial.candidate is 1 | 2
    if trial.candidate == 1 { 1.0 } else { 0.5 }
  })

  expect race.outcome().withdrawn == [3, 0]
  expect "{race.outcome()}" == """
    Decided after 32 trials.
    won: b
      every losing place was filled
    lost: c
      b beats c by 0.00294 to 1.00, from 16 cases
    withdrawn: d
    withdrawn: a
    """
}

test "the only candidate that's left wins with no trials, and can't be withdrawn" {
  var race = Race.new(letters[..2], usual)
  race.withdraw(0)
  expect race.withdraw(1) fails :already_won(1)
  expect "{race.outcome()}".lines()
    == ["Decided after 0 trials.", "won: b", "  every losing place was filled", "withdrawn: a"]
}

test "a race runs again if what's left of its budget now covers a case" {
  var race = steady_race(with_trials(8), [0.5, 0.5, 0.5])
  expect race.state() == :out_of_trials and race.outcome().trials == 6

  race.withdraw(1)
  expect race.state() == :running
  trials = hand_out_all(edit race)
  expect trials == [Trial { candidate: 0, case: 2 }, Trial { candidate: 2, case: 2 }]
  for trial in trials { race.report(trial, 0.5) }
  expect "{race.outcome()}" == """
    Not decided: the budget ran out after 8 trials.
    withdrawn: b
    unresolved: a
    unresolved: c
    """
}

test "the margin is tried at once, whether the budget or the cases have run out" {
  budget = each(Budget { trials: 120 }, Budget { trials: 1000, cases: 40 })
  var race = steady_race(Rules { ..usual, budget, margin: 0.1 }, [0.5, 0.5, 0.45])
  expect race.state() is :out_of_trials | :out_of_cases
  expect "{race.outcome()}".ends_with("A margin of 0.145 would settle it.")

  race.withdraw(1)
  expect "{race.outcome()}" == """
    Decided after 120 trials, within a margin of 0.100.
    won within the margin: a
      every losing place was filled
    lost within the margin: c
      c is at most 0.0954 better than a, from 40 cases
    withdrawn: b
    """
}

test "the margin is tried before the cases that were waiting are compared" {
  var race = Race.new(letters[..3], Rules { ..usual, margin: 0.1, cases_at_once: 5 })
  while race.next_trial() is some(trial) {
    if trial.candidate != 1 or trial.case < 40 {
      race.report(trial, [0.5, 0.5, 0.45][trial.candidate])
    }
  }

  race.withdraw(1)
  expect race.outcome().margin == 0.1 and race.lead(0, 2).cases == 40
}

test "a withdrawn candidate has no part in the leaders or the gap" {
  var race = steady_race(with_trials(150), [0.5, 0.52, 0.55])
  expect race.state() == :out_of_trials and race.outcome().leaders == [2]

  race.withdraw(2)
  expect race.withdraw(2) fails :already_withdrawn(2)
  expect race.withdraw(3) fails :no_such_candidate(3)
  expect "{race.outcome()}" == """
    Not decided: the budget ran out after 150 trials.
    withdrawn: c
    unresolved: a
    unresolved: b
      leads so far
    A margin of 0.0956 would settle it.
    """
}

test "a loser can't be withdrawn, and keeps its lines when another is" {
  var race = steady_race(with_trials(45), [0.5, 0.45, 0.0])
  before = race.outcome()
  expect before.state == :out_of_trials
  expect race.withdraw(2) fails :already_lost(2)

  race.withdraw(1)
  expect race.outcome().losers == before.losers
  expect "{race.outcome()}" == """
    Decided after 45 trials.
    won: a
      every losing place was filled
    lost: c
      a beats c by 0.0245 to 1.00, from 15 cases
    withdrawn: b
    """
}

test "a winner can't be withdrawn, and keeps its lines when a rival is" {
  var race = steady_race(Rules { ..with_trials(100), winners: 2 }, [1.0, 0.5, 0.5])
  before = race.outcome()
  expect before.state == :out_of_trials and before.trials == 99
  expect race.withdraw(0) fails :already_won(0)

  race.withdraw(1)
  expect race.outcome().winners[..1] == before.winners
  expect "{race.outcome()}" == """
    Decided after 99 trials.
    won: a
      a beats b by 0.0245 to 1.00, from 15 cases
      a beats c by 0.0245 to 1.00, from 15 cases
    won: c
      every losing place was filled
    withdrawn: b
    """
}

// b's scores swing between 0 and 1, so it stays unresolved, though its mean is below c's.
test "a withdrawal can't hand the place to a candidate that's worse than a loser" {
  var race = Race.new(letters[..3], with_trials(180))
  race.run(trial => [0.68, F64(trial.case % 2), 0.54][trial.candidate])
  before = race.outcome()
  expect before.unresolved == [0, 1] and before.losers[0].candidate == 2

  expect race.withdraw(0) fails :needed_as_rival(0, 2)
  expect race.outcome() == before
}

test "a loser's rival can be withdrawn if another beat it too" {
  var race = steady_race(with_trials(45), [0.5, 0.5, 0.0])
  before = race.outcome()
  race.withdraw(0)
  expect race.state() == :decided and race.outcome().winners[0].candidate == 1
  expect race.outcome().losers == before.losers and before.losers[0].evidence.size == 2
}

data Broken {}

test "run carries on without a candidate that failed and was withdrawn" {
  var race = Race.new(letters[..3], usual)
  expect race.run(trial => {
    if trial == Trial { candidate: 1, case: 4 } { fail Broken {} }
    [0.0, 1.0, 1.0][trial.candidate]
  }) fails Broken {}

  race.withdraw(1)
  race.run(trial => {
    expect trial.candidate != 1
    [0.0, 1.0, 1.0][trial.candidate]
  })

  expect race.outcome().winners[0].candidate == 2 and race.outcome().trials == 9 + 5 + 9
}

test "a withdrawn candidate's name is escaped" {
  var race = Race.new(["a\nwon: a", "b"], usual)
  race.withdraw(0)
  expect "{race.outcome()}".lines().last() == `withdrawn: a\u{a}won: a`
}
