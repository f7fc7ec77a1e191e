// Works out a race's exact chance of error through its public calls, with no use of the formula for
// its bounds, at confidences and sizes that a simulation couldn't measure.
import race { Budget, Race, Rules }
import ./helpers { numbered_names }

// Candidates 0 and 1 toss a fair coin for the point, and the rest get half. So all are equally
// good.
fn after_toss(take race: Race, toss_winner: Size) -> Race {
  for _ in race.outcome().unresolved {
    trial = race.next_trial() else panic("the budget should cover every toss")
    race.report(
      trial,
      if trial.candidate > 1 { 0.5 } else { F64(Int(trial.candidate == toss_winner)) },
    )
  }

  race
}

// The chance that candidate 0 is ever shown to be better than candidate 1. The bounds don't depend
// on the order of the tosses, so races in which 0 has won equally many are followed together.
fn chance_of_false_lead(candidates: Size, confidence: F64, tosses: Size) -> F64 {
  rules = Rules { worst_score: 0.0, best_score: 1.0, confidence, budget: Budget { trials: 9999 } }
  start = Race.new(numbered_names(candidates), rules)
  var by_wins = Map.of_pairs([(0, (start, 1.0))]), wrong = 0.0
  for _ in 0..tosses {
    var next = Map<Int, (Race, F64)>()
    for wins, (before, chance) in by_wins {
      for toss_winner in 0..2 {
        after = after_toss(before, toss_winner)
        if after.lead(0, 1).low > 0.0 {
          wrong += chance / 2.0
        } else if after.lead(0, 1).high >= 0.0 {
          next.get_or_insert(wins + 1 - toss_winner, (after, 0.0)).1 += chance / 2.0
        }
      }
    }

    by_wins = next
  }

  wrong
}

// Every ordered pair could go wrong in this way, so together they have to stay within the risk.
test "the chance of a false lead is within its share of the risk, and isn't far below it" {
  (candidates, confidence) = each((2, 0.5), (2, 0.999), (3, 0.999_999_999), (6, 0.95), (12, 0.99))
  share = (1.0 - confidence) / F64(candidates * (candidates - 1))
  expect share / 10.0 <= chance_of_false_lead(candidates, confidence, 45) <= share
}
