// Reads a race's scores back, and starts again from them, as a caller would.
import race { Budget, Race, Rules, Trial }
import random
import ./helpers { noisy_score, with_trials }

const names: List<Text> = ["a", "b", "c"]

test "a race gives back a score that it took, and none for any other trial" {
  var race = Race.new(names, with_trials(120))
  a = Trial { candidate: 0, case: 0 }
  b = Trial { candidate: 1, case: 0 }
  c = Trial { candidate: 2, case: 0 }
  for trial in [a, b, c] { expect race.next_trial() == trial }

  race.report(a, 0.25)
  expect race.report(a, 0.75) fails :already_scored(_)
  expect race.report(b, 2.0) fails :out_of_range(_, _)
  race.withdraw(2)
  race.report(c, 0.0)
  expect race.score(a) == 0.25 and race.score(b) is none and race.score(c) == 0.0
  expect race.score(Trial { candidate: 0, case: 1 }) is none
  expect race.score(Trial { candidate: 3, case: 0 }) is none
  expect race.score(Trial { candidate: Size.largest(), case: Size.largest() }) is none
}

test "a score comes back as it was given, whichever way the range runs" {
  var race = Race.new(names, Rules { ..with_trials(120), worst_score: 10.0, best_score: -3.0 })
  score = each(-0.0, 0.1, 5e-324, -3.0, 10.0)
  trial = race.next_trial() else panic("a new race has a trial")
  race.report(trial, score)
  expect race.score(trial).map(kept => kept.bits()) == score.bits()
}

// Holds a new race without a. Returns it, with the trials that had to be run for it.
fn start_again(first: Race, rules: Rules, measure: fn(Trial) -> F64) -> (Race, List<Trial>) {
  var again = Race.new(names, rules), fresh = List<Trial>()
  again.withdraw(0)
  again.run(trial => {
    if first.score(trial) is some(score) { return score }
    fresh.push(trial)
    measure(trial)
  })

  (again, fresh)
}

fn swinging(trial: Trial) -> F64 { [0.68, F64(trial.case % 2), 0.54][trial.candidate] }

test "after a refused withdrawal, a new race finds the best of the rest from the old scores" {
  var first = Race.new(names, with_trials(180))
  first.run(trial => swinging(trial))
  expect first.withdraw(0) fails :needed_as_rival(0, 2)
  expect first.score(Trial { candidate: 2, case: 43 }) == 0.54
  expect first.score(Trial { candidate: 2, case: 44 }) is none

  (again, fresh) = start_again(first, with_trials(10_000), trial => swinging(trial))
  outcome = again.outcome()
  expect "{outcome}".lines()[..2] == ["Decided after 5,174 trials.", "won: c"]
  expect outcome.losers[0].evidence[0].lead.cases == 2587
  expect outcome.trials - fresh.size == 112
}

fn slow_start(trial: Trial) -> F64 {
  [0.5, if trial.case == 0 { 0.0 } else { 0.5 }, 0.0][trial.candidate]
}

// c is at least 0.0245 behind a, and b is less than that behind a. But c only names a.
test "only the rivals that a loser names count, and starting again then costs one trial" {
  var first = Race.new(names, with_trials(999))
  first.run(trial => slow_start(trial))
  expect first.outcome().trials == 999 and first.lead(0, 1).high < first.lead(0, 2).low
  expect first.withdraw(0) fails :needed_as_rival(0, 2)

  (again, fresh) = start_again(first, with_trials(10_000), trial => slow_start(trial))
  expect "{again.outcome()}" == """
    Decided after 32 trials.
    won: b
      every losing place was filled
    lost: c
      b beats c by 0.0229 to 0.997, from 16 cases
    withdrawn: a
    """
  expect fresh == [Trial { candidate: 2, case: 15 }]
}

// It starts again by the same calls as README.md's example.
test "starting again leaves out those that were withdrawn from the first race too" {
  rules = with_trials(180)
  var first = Race.new(names + ["d"], rules)
  first.withdraw(3)
  first.run(trial => swinging(trial))

  var again = Race.new(first.outcome().names, Rules { ..rules, budget: Budget { trials: 10_000 } })
  again.withdraw_together(first.outcome().withdrawn + [0])
  old_trial = Trial { candidate: 2, case: 0 }
  expect first.score(old_trial) == 0.54 and again.score(old_trial) is none
  expect again.report(old_trial, 0.54) fails :not_asked_for(_)

  again.run(trial => first.score(trial) else swinging(trial))
  expect again.outcome().winners[0].candidate == 2 and again.outcome().withdrawn == [3, 0]
}

// The last of these is no candidate's.
type Number = Int where 0 <= it <= 3

type Call =
  | hand_out
  | report(u8)
  | report_out_of_range(u8)
  | report_unasked(Number)
  | run_for(u8)
  | withdraw(List<Number>)
  | set_margin(Bool)
  | raise_budget(u8)

data Stopped {}

// A caller, with its own record of the trials that it was given and the scores that were taken.
data Caller { seed: u32, race: Race, asked: List<Trial> = [], taken: Map<Trial, F64> = Map() }

fn Caller.new(seed: u32) -> Caller {
  Caller { seed, race: Race.new(names, Rules { ..with_trials(90), cases_at_once: 3 }) }
}

fn Caller.make(edit self, call: Call) {
  match call {
    :hand_out => {
      while @race.next_trial() is some(trial) { @asked.push(trial) }
    }
    :report(pick) => {
      trial = @asked.get(@asked.size - 1 - pick % 16) else return
      if @taken.has(trial) {
        expect @race.report(trial, 0.5) fails :already_scored(_)
      } else {
        @race.report(trial, noisy_score(@seed, trial))
        @taken[trial] = noisy_score(@seed, trial)
      }
    }
    :report_out_of_range(pick) => {
      trial = @asked.get(@asked.size - 1 - pick % 16) else return
      expect @race.report(trial, 2.0) fails :out_of_range(_, _)
    }
    :report_unasked(candidate) => {
      case = @asked.count(trial => trial.candidate == candidate)
      expect @race.report(Trial { candidate, case }, 0.5) fails :not_asked_for(_)
    }
    :run_for(count) => {
      end = @taken.size + count
      @race.run(trial => {
        @asked.push_unique(trial)
        if @taken.size == end { fail Stopped {} }
        @taken[trial] = noisy_score(@seed, trial)
        noisy_score(@seed, trial)
      }) catch Stopped(_) {}
    }
    :withdraw(group) => @race.withdraw_together(group) catch _ {}
    :set_margin(is_wide) => @race.set_margin(if is_wide { 0.9 } else { 0.0 })
    :raise_budget(extra) => @race.raise_budget(Budget { trials: 90 + Int(extra) }) catch _ {}
  }
}

test "after each call, a race gives back just the scores that it took" (
  seed: u32,
  calls: List<Call>,
) {
  var caller = Caller.new(seed)
  for call in calls {
    caller.make(call)
    for candidate in 0..=names.size {
      for case in 0..=caller.asked.size {
        trial = Trial { candidate, case }
        expect caller.race.score(trial) == caller.taken.get(trial)
      }
    }
  }
}

test "whatever a race went through, starting again runs just the trials that it took no score for" (
  seed: u32,
  calls: List<Call>,
) {
  var caller = Caller.new(seed)
  for call in calls { caller.make(call) }

  var afresh = Race.new(names, with_trials(200)), needed = List<Trial>()
  afresh.withdraw(0)
  afresh.run(trial => {
    needed.push(trial)
    noisy_score(seed, trial)
  })

  (again, fresh) = start_again(caller.race, with_trials(200), trial => noisy_score(seed, trial))
  expect again.outcome() == afresh.outcome()
  expect fresh == needed.filter(trial => not caller.taken.has(trial))
}
