import ./tests/helpers { candidates, hand_out_all, steady_race, usual, with_trials }

const three: List<Text> = ["a", "b", "c"]

expect Race.new([], usual) fails :winners

// A lead of 1 is clear once n ln 1.95 > ln(2 * 6 / 0.05), at n = 9. A lead of 0.5 takes 15.
test "a clear loser is dropped early, and the rest race on" {
  result = steady_race(usual, [0.5, 0.0, 1.0]).outcome()
  expect result.state == :decided and result.unresolved.is_empty()
  expect candidates(result.winners) == [2] and candidates(result.losers) == [1, 0]
  expect result.trials == 9 + 15 + 15

  [evidence] = result.losers[0].evidence else panic("b should have one rival")
  expect (evidence.ahead, evidence.behind, evidence.lead.cases) == (2, 1, 9)
  expect 0.0 < evidence.lead.low < 1.0 and evidence.lead.high == 1.0
}

test "the lowest score wins if that's the best one" {
  result = steady_race(Rules { ..usual, worst_score: 1.0, best_score: 0.0 }, [0.5, 0.0, 1.0])
  expect candidates(result.outcome().winners) == [1]
}

test "winners needn't be told apart from each other" {
  result = steady_race(Rules { ..usual, winners: 2 }, [1.0, 0.0, 1.0]).outcome()
  expect result.state == :decided and candidates(result.winners) == [0, 2]
}

test "if there's a place for everyone, no trial is run" {
  result = steady_race(Rules { ..usual, winners: 3 }, [0.5, 0.0, 1.0]).outcome()
  expect result.state == :decided and result.winners.size == 3 and result.trials == 0
}

test "a leader isn't a winner when the budget ends one trial short" {
  result = steady_race(with_trials(38), [0.5, 0.0, 1.0]).outcome()
  expect result.state == :out_of_trials and result.trials == 37
  expect result.winners.is_empty() and result.unresolved == [0, 2]
}

test "a race that's decided by its last trial or case is decided" {
  rules = Rules { ..usual, budget: Budget { trials: 39, cases: 15 } }
  expect steady_race(rules, [0.5, 0.0, 1.0]).state() == :decided
}

test "a budget that's too small for one case resolves nothing" {
  result = steady_race(with_trials(Size(each(0, 2))), [0.5, 0.0, 1.0]).outcome()
  expect result.state == :out_of_trials and result.trials == 0 and result.unresolved == [0, 1, 2]
}

test "a tie for the last place stays unresolved, beside a sure winner" {
  rules = Rules { ..usual, winners: 2, budget: Budget { trials: 1000, cases: 50 } }
  result = steady_race(rules, [0.0, 1.0, 0.0]).outcome()
  expect result.state == :out_of_cases and result.trials == 9 + 50 + 50
  expect candidates(result.winners) == [1] and result.unresolved == [0, 2]
}

test "a case that finishes early waits for those before it" {
  var race = Race.new(three, Rules { ..usual, cases_at_once: 2 })
  trials = hand_out_all(edit race)
  expect trials.size == 6
  for trial in trials[1..] { race.report(trial, 0.5) }
  expect race.next_trial() is none and race.state() == :running
  expect race.pending() == [trials[0]] and race.lead(0, 1).cases == 0

  race.report(trials[0], 1.0)
  expect race.lead(0, 1).cases == 2 and race.lead(0, 1).mean == 0.25
}

test "a dropped candidate's trials are no longer pending, and its late scores have no effect" {
  var race = Race.new(three, Rules { ..usual, cases_at_once: 10 })
  trials = hand_out_all(edit race)
  for trial in trials[..27] { race.report(trial, [0.5, 0.0, 1.0][trial.candidate]) }
  expect race.pending() == [trials[27], trials[29]]

  before = race.outcome()
  race.report(trials[28], 1.0)
  expect race.outcome() == before
  expect hand_out_all(edit race).all(trial => trial.candidate != 1)
}

test "a score outside the range is refused, and its trial stays pending" {
  var race = Race.new(three, usual)
  trial = race.next_trial() else panic("a new race has a trial")
  expect race.report(trial, each(1.5, -0.1, F64.nan())) fails :out_of_range(_, _)
  expect race.pending() == [trial]
}

data Crashed {}

test "run carries on from a trial that failed, without paying for it twice" {
  scores = [0.5, 0.0, 1.0]
  var race = Race.new(three, usual)
  expect race.run(trial => {
    if trial == Trial { candidate: 1, case: 4 } { fail Crashed {} }
    scores[trial.candidate]
  }) fails Crashed {}

  expect race.pending() == [Trial { candidate: 1, case: 4 }] and race.state() == :running
  race.run(trial => scores[trial.candidate])
  expect race.outcome() == steady_race(usual, scores).outcome()
}

test "run finishes a batch that was handed out in no more trials than the race needs" {
  var race = Race.new(three, Rules { ..usual, cases_at_once: 300 }), calls = 0
  _ = hand_out_all(edit race)
  race.run(trial => {
    calls += 1
    [0.5, 0.0, 1.0][trial.candidate]
  })

  expect race.state() == :decided and calls == 9 + 15 + 15
}

test "run stops at a score that's out of range" {
  var race = Race.new(three, usual)
  expect race.run(_ => 2.0) fails :out_of_range(Trial { candidate: 0, case: 0 }, _)
}

test "a race whose budget is raised ends as if it had had that budget all along" {
  scores = [0.5, 0.0, 1.0]
  (budget, raised) = each(
    (Budget { trials: 20 }, usual.budget),
    (Budget { trials: 1000, cases: 12 }, Budget { trials: 1000, cases: 1000 }),
  )

  var race = steady_race(Rules { ..usual, budget }, scores)
  expect race.state() is :out_of_trials | :out_of_cases
  race.raise_budget(raised)
  race.run(trial => scores[trial.candidate])
  expect race.outcome() == steady_race(Rules { ..usual, budget: raised }, scores).outcome()
}

test "a raised budget is kept to, and its limit is the one that's reported" {
  (budget, trials, state) = each(
    (Budget { trials: 30 }, 6, State.out_of_cases),
    (Budget { trials: 30, cases: 99 }, 30, State.out_of_trials),
    (Budget { trials: 32, cases: 11 }, 30, State.out_of_trials),
    (Budget { trials: 99, cases: 7 }, 21, State.out_of_cases),
    (Budget { trials: 21, cases: 7 }, 21, State.out_of_cases),
  )

  var race = steady_race(Rules { ..usual, budget: Budget { trials: 9, cases: 2 } }, [0.5, 0.5, 0.5])
  race.raise_budget(budget)
  race.run(_ => 0.5)
  expect race.outcome().trials == trials and race.state() == state
}

test "a budget can't be lowered" {
  (budget, lower) = each(
    (Budget { trials: 9 }, Budget { trials: 8 }),
    (Budget { trials: 9 }, Budget { trials: 99, cases: 99 }),
    (Budget { trials: 9, cases: 3 }, Budget { trials: 9, cases: 2 }),
  )

  var race = Race.new(three, Rules { ..usual, budget })
  expect race.raise_budget(lower) fails BudgetLowered {}
  expect race.rules.budget == budget
  expect race.raise_budget(budget) succeeds
}

test "a report names each rival and its bounds" {
  expect "{steady_race(usual, [0.5, 0.0, 1.0]).outcome()}" == """
    Decided after 39 trials.
    won: c
      every losing place was filled
    lost: b
      c beats b by 0.0619 to 1.00, from 9 cases
    lost: a
      c beats a by 0.0245 to 1.00, from 15 cases
    """
}

test "a report says when the budget ran out" {
  race = steady_race(with_trials(30), [0.5, 0.0, 1.0])
  expect "{race.outcome()}" == """
    Not decided: the budget ran out after 29 trials.
    lost: b
      c beats b by 0.0619 to 1.00, from 9 cases
    unresolved: a
    unresolved: c
      leads so far
    A margin of 0.168 would settle it.
    """
}

test "a report says when the cases ran out, though a winner is known" {
  rules = Rules { ..usual, winners: 2, budget: Budget { trials: 1000, cases: 50 } }
  expect "{steady_race(rules, [0.0, 1.0, 0.0]).outcome()}" == """
    Not decided: the cases ran out after 109 trials.
    won: b
      b beats a by 0.0619 to 1.00, from 9 cases
      b beats c by 0.0619 to 1.00, from 9 cases
    unresolved: a
      leads so far
    unresolved: c
    A margin of 0.116 would settle it.
    """
}

test "a report says when the race is still running" {
  var race = Race.new(three, usual)
  _ = race.next_trial()
  expect "{race.outcome()}" == """
    Still running after 1 trial.
    unresolved: a
    unresolved: b
    unresolved: c
    """
}

test "a line break in a name can't make a report show a winner" {
  race = Race.new(["a\nwon: b", "b é\\x"], with_trials(0))
  expect "{race.outcome()}".lines() == [
    "Not decided: the budget ran out after 0 trials.",
    `unresolved: a\u{a}won: b`,
    `unresolved: b é\x`,
  ]
}

test "a name is escaped in a decision and its evidence too" {
  var race = Race.new(["a\r", "b\n"], usual)
  race.run(trial => F64(trial.candidate))
  expect "{race.outcome()}".lines()[1..] == [
    `won: b\u{a}`,
    "  every losing place was filled",
    `lost: a\u{d}`,
    `  b\u{a} beats a\u{d} by 0.0440 to 1.00, from 7 cases`,
  ]
}

test "a name is escaped where it's an earlier winner too" {
  var race = Race.new(["a\nwon: c", "b", "c"], Rules { ..usual, winners: 2 })
  race.run(trial => [1.0, 0.4, 0.2][trial.candidate])
  expect "{race.outcome()}".lines().last() == `  a\u{a}won: c had already won a place`
}

test "a long race ends on the very case that makes the lead clear" {
  var race = Race.new(["a", "b"], usual)
  gap = each(0.011, 0.02, 0.03)
  while race.next_trial() is some(trial) {
    expect not race.lead(1, 0).is_clear()
    race.report(trial, gap * F64(trial.candidate))
  }

  expect race.state() == :decided and race.lead(1, 0).cases > 100
}

test "as many cases are handed out at once as the rules allow" {
  var race = Race.new(three, Rules { ..usual, cases_at_once: 300 })
  expect hand_out_all(edit race).size == 900 and race.pending().size == 900
}
