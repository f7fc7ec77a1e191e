// Hands out all that it can, and returns each trial as (candidate, case).
fn Ledger.drain(edit self, runners: [Size], budget: Budget, end: Int = 99) -> List<(Size, Size)> {
  var trials = List<(Size, Size)>()
  while @hand_out(runners, budget, end) is some(trial) {
    trials.push((trial.candidate, trial.case))
  }

  trials
}

test "every runner gets a case before any gets the next" {
  budget = Budget { trials: 99 }
  var ledger = Ledger.new(3)
  expect ledger.drain([0, 1, 2], budget, 1) == [(0, 0), (1, 0), (2, 0)]
  expect ledger.drain([0, 2], budget, 3) == [(0, 1), (2, 1), (0, 2), (2, 2)]
  expect ledger.spent == 7
}

test "a case isn't begun unless the budget covers every runner" {
  budget = Budget { trials: 5 }
  var ledger = Ledger.new(3)
  expect ledger.drain([0, 1, 2], budget).size == 3
  expect ledger.drain([1, 2], budget) == [(1, 1), (2, 1)]
}

test "no case is asked for beyond the last one" {
  budget = Budget { trials: 99, cases: 2 }
  var ledger = Ledger.new(2)
  expect ledger.drain([0, 1], budget) == [(0, 0), (1, 0), (0, 1), (1, 1)]
}

test "a case's scores are only given once every runner has one" {
  budget = Budget { trials: 4 }
  var ledger = Ledger.new(2)
  _ = ledger.drain([0, 1], budget)
  ledger.record(Trial { candidate: 1, case: 0 }, 7.0)
  ledger.record(Trial { candidate: 0, case: 1 }, 8.0)
  expect ledger.scores_on([0, 1], Size(each(0..3))) is none
  expect ledger.awaited([0, 1], 0)
    == [Trial { candidate: 0, case: 0 }, Trial { candidate: 1, case: 1 }]

  ledger.record(Trial { candidate: 0, case: 0 }, 6.0)
  expect ledger.scores_on([0, 1], 0) == [6.0, 7.0]
}

test "a score is taken once, and only for a trial that was handed out" {
  budget = Budget { trials: 2 }
  var ledger = Ledger.new(2)
  _ = ledger.drain([0, 1], budget)
  ledger.record(Trial { candidate: 0, case: 0 }, 1.0)
  before = ledger
  expect ledger.record(Trial { candidate: 0, case: 0 }, 2.0) fails :already_scored(_)
  expect ledger.record(Trial { candidate: 0, case: 1 }, 2.0) fails :not_asked_for(_)
  expect ledger.record(Trial { candidate: 2, case: 0 }, 2.0) fails :not_asked_for(_)
  expect ledger == before
}

test "a refusal says which trial it's about" {
  trial = Trial { candidate: 2, case: 7 }
  expect "{Refusal.not_asked_for(trial)}" == "candidate 2 on case 7 wasn't asked for"
  expect "{Refusal.already_scored(trial)}" == "candidate 2 on case 7 already has a score"
  expect "{Refusal.out_of_range(trial, 1.5)}"
    == "candidate 2 on case 7 scored 1.5, outside the declared range"
}
