// The trials that have been handed out, and their scores.

import ./budget { Budget }

// A request to run one candidate on one test case. Both are numbered from 0.
pub data Trial { candidate: Size, case: Size }

// Why a score wasn't taken.
pub type Refusal = not_asked_for(Trial) | already_scored(Trial) | out_of_range(Trial, F64)

pub Refusal is Shown {
  fn text(self) -> Text {
    match self {
      :not_asked_for(trial) => "{name_of(trial)} wasn't asked for"
      :already_scored(trial) => "{name_of(trial)} already has a score"
      :out_of_range(trial, score) => "{name_of(trial)} scored {score}, outside the declared range"
    }
  }
}

fn name_of(trial: Trial) -> Text { "candidate {trial.candidate} on case {trial.case}" }

pub type Ledger {
  pub readonly spent: Size,
  // scores[candidate][case] exists once that trial is handed out, and is none until it's scored.
  pub readonly scores: List<List<F64?>>,
}
  claim @spent == @scores.sum(row => row.size)
  claim every row in @scores { row.size <= @spent }
  // A new trial or score changes nothing about the cases that were already completed.
  claim every pub method {
    every a: Size, b: Size, cases: Size, span: F64 {
      if (old self).has_completed(a, cases) and (old self).has_completed(b, cases) {
        identical(@differences(a, b, cases, span), (old self).differences(a, b, cases, span))
      }
    }
  }

pub fn Ledger.new(candidates: Size) -> Ledger {
  Ledger { spent: 0, scores: List.filled(candidates, List<F64?>()) }
}

// The trial to hand out next, which is for the first of the runners that has been given the fewest.
// A case is only begun if the budget covers it for every runner, since it's no use unless they all
// complete it.
pub fn Ledger.upcoming(self, runners: [Size], budget: Budget) -> Trial? {
  proved require @has_all(runners)

  candidate = try runners.min_by(runner => @scores[runner].size)
  case = @scores[candidate].size
  if budget.cases is some(cases) and case >= cases { return none }
  if runners.count(runner => @scores[runner].size == case) > budget.trials - @spent { return none }
  Trial { candidate, case }
}

// Hands out the upcoming trial, if there is one and its case comes before `end`.
pub fn Ledger.hand_out(edit self, runners: [Size], budget: Budget, end: Int) -> Trial? {
  proved require @has_all(runners)

  trial = try @upcoming(runners, budget)
  if trial.case >= end { return none }
  @scores[trial.candidate].push(none)
  @spent += 1
  trial
}

pub fn Ledger.record(edit self, trial: Trial, score: F64) fails Refusal {
  claim succeeds == ((old self).was_asked(trial) and not (old self).is_scored(trial))
  claim (fails :already_scored(_)) == (old self).is_scored(trial)
  claim if fails { identical(self, old self) }

  if trial.candidate >= @scores.size or trial.case >= @scores[trial.candidate].size {
    fail :not_asked_for(trial)
  }

  if @scores[trial.candidate][trial.case] is not none { fail :already_scored(trial) }
  @scores[trial.candidate][trial.case] = score
}

// The score that was recorded for a trial, if there is one.
pub fn Ledger.score(self, trial: Trial) -> F64? {
  // It's the one that the bounds take in.
  claim if result is some(score) {
    identical(score, @score_or_zero(trial.candidate, trial.case))
  }

  row = try @scores.get(trial.candidate)
  try row.get(trial.case)
}

// Each runner's score on a case, or none unless they have all completed it.
pub fn Ledger.scores_on(self, runners: [Size], case: Size) -> List<F64>? {
  proved require @has_all(runners)

  claim (result is not none)
    == every runner in runners { @is_scored(Trial { candidate: runner, case }) }
  claim if result is some(scores) {
    scores.size == runners.size and every i, runner in runners {
      identical(@score(Trial { candidate: runner, case }), some(scores[i]))
    }
  }

  var found = List<F64>()
  for runner in runners {
    if case >= @scores[runner].size { return none }
    found.push(try @scores[runner][case])
  }

  found
}

// The runners' trials that are handed out but not scored, from first_case on, earliest case first.
pub fn Ledger.awaited(self, runners: [Size], first_case: Size) -> List<Trial> {
  proved require @has_all(runners)

  claim every trial: Trial {
    result.has(trial)
      == (runners.has(trial.candidate) and trial.case >= first_case and @is_unscored(trial))
  }

  claim is_in_case_order(result)

  var found = List<Trial>()
  for case in first_case..@cases_begun(runners) {
    for at, candidate in runners {
      invariant every trial: Trial {
        found.has(trial)
          == (((runners.has(trial.candidate) and first_case <= trial.case < case)
              or (runners[..at].has(trial.candidate) and trial.case == case))
            and @is_unscored(trial))
      }

      if @is_awaited(Trial { candidate, case }) { found.push(Trial { candidate, case }) }
    }
  }

  found
}

// The first trial that `awaited` would list. It stops there, as the rest may be a long backlog.
pub fn Ledger.first_awaited(self, runners: [Size], first_case: Size) -> Trial? {
  proved require @has_all(runners)

  claim if result is some(first) {
    runners.has(first.candidate) and first.case >= first_case and @is_unscored(first)
  }

  claim every trial: Trial {
    if runners.has(trial.candidate) and trial.case >= first_case and @is_unscored(trial) {
      result is some(first) and first.case <= trial.case
    }
  }

  for case in first_case..@cases_begun(runners) {
    if runners.first_where(candidate => @is_awaited(Trial { candidate, case })) is some(candidate) {
      return Trial { candidate, case }
    }
  }

  none
}

// How many cases have been handed out to at least one of the runners.
fn Ledger.cases_begun(self, runners: [Size]) -> Size {
  proved require @has_all(runners)

  claim every runner in runners { @scores[runner].size <= result }

  var most: Size = 0
  for runner in runners { most = max(most, @scores[runner].size) }
  most
}

fn Ledger.is_awaited(self, trial: Trial) -> Bool {
  require trial.candidate < @scores.size

  claim result == @is_unscored(trial)

  row = @scores[trial.candidate]
  trial.case < row.size and row[trial.case] is none
}

// The claims are written in terms of these definitions.

pub spec fn Ledger.is_within(self, budget: Budget) -> Bool {
  @spent <= budget.trials
    and if budget.cases is some(cases) {
      every row in @scores { row.size <= cases }
    }
}

pub spec fn Ledger.has_all(self, runners: [Size]) -> Bool {
  every runner in runners { runner < @scores.size }
}

pub spec fn Ledger.was_asked(self, trial: Trial) -> Bool {
  trial.candidate < @scores.size and trial.case < @scores[trial.candidate].size
}

pub spec fn Ledger.is_scored(self, trial: Trial) -> Bool {
  @was_asked(trial) and @scores[trial.candidate][trial.case] is not none
}

spec fn Ledger.is_unscored(self, trial: Trial) -> Bool {
  @was_asked(trial) and not @is_scored(trial)
}

pub spec fn is_in_case_order(trials: [Trial]) -> Bool {
  every j in 0..trials.size {
    every i in 0..j { trials[i].case <= trials[j].case }
  }
}

// Whether the candidate has a score for each of the cases 0..cases.
pub spec fn Ledger.has_completed(self, candidate: Size, cases: Int) -> Bool {
  candidate < @scores.size
    and cases <= @scores[candidate].size
    and every case in 0..cases { @scores[candidate][case] is not none }
}

// This is only for `differences`, which needs a number even where there's no score.
spec fn Ledger.score_or_zero(self, candidate: Int, case: Int) -> F64 {
  row = @scores.get(candidate) else return 0.0
  score = row.get(case) else return 0.0
  score else 0.0
}

// How far a's score was from b's on each of the cases 0..cases, as a fraction of the span.
pub spec fn Ledger.differences(self, a: Size, b: Size, cases: Int, span: F64) -> [F64] {
  range_list(0, cases).map(case => (@score_or_zero(a, case) - @score_or_zero(b, case)) / span)
}
