// Holds many races whose true means are known, and counts the mistakes. The seeds are fixed.
import race { BadRules, Outcome, Race, Rules, Trial }
import random
import ./helpers { numbered_names, with_trials }

const names: List<Text> = ["a", "b", "c"]

fn coin(edit rng: random.Rng, chance: F64) -> F64 {
  if rng.chance(chance) { 1.0 } else { 0.0 }
}

test "few races ever show a wrong bound, though they're checked after every trial" {
  means = each([0.5, 0.5, 0.5], [0.7, 0.6, 0.1])
  var rng = random.new(1), mistakes = 0
  for _ in 0..200 {
    var race = Race.new(names, Rules { ..with_trials(600), confidence: 0.8 }), is_wrong = false
    while race.next_trial() is some(trial) {
      race.report(trial, coin(edit rng, means[trial.candidate]))
      for (a, b) in [(0, 1), (0, 2), (1, 2)] {
        lead = race.lead(a, b)
        if not lead.low <= means[a] - means[b] <= lead.high { is_wrong = true }
      }
    }

    if is_wrong { mistakes += 1 }
  }

  expect mistakes <= 40
}

// Whether a loser's true mean is above a winner's by more than the margin that settled the race.
fn is_beyond_margin(outcome: Outcome, means: [F64]) -> Bool {
  margin = outcome.margin else 0.0
  outcome.losers.any(loser => {
    outcome.winners.any(winner => means[loser.candidate] - means[winner.candidate] > margin)
  })
}

// After every trial, this caller sees what would come of giving the gap as the margin.
test "few races could be settled for the wrong leaders by a margin that's picked in hindsight" {
  means = each([0.4, 0.5, 0.6], [0.6, 0.65, 0.95])
  winners = Size(each(1, 2))
  var rng = random.new(3), mistakes = 0, settled = 0
  for _ in 0..50 {
    var race = Race.new(names, Rules { ..with_trials(600), winners, confidence: 0.8 })
    var is_wrong = false
    while race.next_trial() is some(trial) {
      race.report(trial, coin(edit rng, means[trial.candidate]))
      gap = race.outcome().gap else continue
      var hasty = copy race
      hasty.set_margin(gap)
      expect hasty.state() == :decided
      settled += 1
      if is_beyond_margin(hasty.outcome(), means) { is_wrong = true }
    }

    if is_wrong { mistakes += 1 }
  }

  expect mistakes <= 10 and settled > 1000
}

// After every trial, this caller sees what would come of withdrawing the best candidate. b swings
// between 0 and 1, so c is often dropped first, though it's the better of the two.
test "few races could be won by the wrong candidate through a withdrawal" {
  means = [0.75, 0.5, 0.55]
  var rng = random.new(4), mistakes = 0, withdrawals = 0, refusals = 0
  for _ in 0..50 {
    var race = Race.new(names, Rules { ..with_trials(600), confidence: 0.8 }), is_wrong = false
    while race.next_trial() is some(trial) {
      mean = means[trial.candidate]
      race.report(trial, if trial.candidate == 1 { coin(edit rng, mean) } else { mean })
      var without = copy race
      without.withdraw(0) catch e {
        if e is :needed_as_rival(_, _) { refusals += 1 }
        continue
      }

      withdrawals += 1
      if without.outcome().gap is some(gap) { without.set_margin(gap) }
      if is_beyond_margin(without.outcome(), means) { is_wrong = true }
    }

    if is_wrong { mistakes += 1 }
  }

  expect mistakes <= 10 and withdrawals > 1000 and refusals > 100
}

// a scores 1 on 19 cases in 20, so it nearly always looks best at first. But its mean is the
// lowest.
test "a candidate that's usually ahead but sometimes fails badly seldom wins" {
  var rng = random.new(2), mistakes = 0
  for _ in 0..200 {
    var race = Race.new(names, with_trials(600))
    race.run(trial => if trial.candidate == 0 { coin(edit rng, 0.95) } else { 0.951 })
    if not race.outcome().winners.is_empty() { mistakes += 1 }
  }

  expect mistakes <= 10
}

// Hoeffding's bound for a fixed sample needs 2 ln(10 * 9 / 0.05) / 0.05^2 cases to show the gap
// between the third and the fourth, which is 6,000 cases and 60,000 trials.
test "the best three of ten are found in a thirtieth of a fixed design's trials" {
  for seed in 0..20 {
    var race = Race.new(numbered_names(10), Rules { ..with_trials(2000), winners: 3 })
    race.run(trial => shared_difficulty_score(seed, trial))
    expect race.outcome().winners.map(winner => winner.candidate).sorted() == [7, 8, 9]
  }
}

fn shared_difficulty_score(seed: Int, trial: Trial) -> F64 {
  var shared = random.stream(seed, trial.case * 11 + 10)
  var own = random.stream(seed, trial.case * 11 + trial.candidate)
  0.05 * F64(trial.candidate) + 0.4 * shared.float() + 0.1 * own.float()
}

// The first candidate wins 3 cases in 10 and ties the rest.
fn race_over(best_score: F64) -> Race {
  var race = Race.new(["a", "b"], Rules { ..with_trials(600), best_score })
  race.run(trial => if trial.candidate == 0 and trial.case % 10 < 3 { best_score } else { 0.0 })
  race
}

test "a range of any size is refused, or gives the same race as a range of 1" {
  expected = race_over(1.0).lead(0, 1)
  sign = each(1.0, -1.0)
  for exponent in -1074..=1023 {
    width = (1.0).ldexp(exponent)
    race = race_over(width * sign) catch BadRules(_) {
      expect width < 1e-307
      continue
    }

    lead = race.lead(0, 1)
    expect race.state() == :decided and lead.cases == expected.cases
    expect (lead.low / width).is_near(expected.low, 1e-15)
    expect (lead.high / width).is_near(expected.high, 1e-15)
  }
}
