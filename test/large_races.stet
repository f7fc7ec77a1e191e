// Holds a wide race and a long one, with trials that cost next to nothing.
import race { Outcome, Race, Rules }
import random
import /tests/helpers { numbered_names, with_trials }

// Each candidate's mean is `step` above that of the one before it.
fn hold(candidates: Size, winners: Size, step: F64, margin: F64 = 0.0) -> Outcome {
  rules = Rules { ..with_trials(1_000_000), winners, margin }
  var race = Race.new(numbered_names(candidates), rules), rng = random.new(1)
  race.run(trial => step * F64(trial.candidate) + 0.1 * rng.float())
  race.outcome()
}

// Half of the candidates tie, and each of the rest loses and names all of those as rivals.
fn half_tied(candidates: Size) -> Race {
  var race = Race.new(numbered_names(candidates), with_trials(30 * candidates))
  race.run(trial => F64(trial.candidate % 2))
  race
}

// The tied ones are withdrawn, until the last is left to win.
fn withdraw_from_tie(candidates: Size) -> Outcome {
  var race = half_tied(candidates)
  for candidate in 1..candidates - 1 by 2 { race.withdraw(candidate) }
  race.outcome()
}

// Withdrawing the tied ones together has to take far less time than withdrawing them in turn,
// whatever the machine.
fn check_withdrawing_together(candidates: Size) {
  var together = half_tied(candidates), in_turn = copy together
  group = together.outcome().unresolved[1..].reversed()

  start = Clock.monotonic()
  together.withdraw_together(group)
  middle = Clock.monotonic()
  for candidate in group { in_turn.withdraw(candidate) }
  if middle - start > (Clock.monotonic() - middle) / 5 { panic("withdrawing together was slow") }
  if together.state() != :decided or together.outcome() != in_turn.outcome() {
    panic("withdrawing together gave another outcome")
  }
}

fn main() {
  wide = hold(200, 10, 0.004)
  if wide.state != :decided or wide.winners.any(winner => winner.candidate < 190) {
    panic("the wide race didn't find its best ten")
  }

  if wide.losers.any(loser => loser.earlier_winners.size + loser.rivals_needed != 10)
      or wide.losers.all(loser => loser.earlier_winners.is_empty()) {
    panic("the wide race's losers didn't name its earlier winners")
  }

  long = hold(2, 1, 0.0)
  if long.state != :out_of_trials or long.trials != 1_000_000 or long.unresolved != [0, 1] {
    panic("the long tie wasn't left unresolved")
  }

  wide_tie = hold(200, 100, 0.0, margin: 0.1)
  if wide_tie.margin != 0.1 or wide_tie.losers.any(loser => loser.evidence.size != 100) {
    panic("the wide tie wasn't settled within its margin")
  }

  long_tie = hold(2, 1, 0.0, margin: 0.0002)
  if long_tie.margin != 0.0002 or long_tie.trials < 100_000 {
    panic("the long tie wasn't settled within its margin")
  }

  emptied = withdraw_from_tie(400)
  if emptied.winners.map(winner => winner.candidate) != [399] or emptied.withdrawn.size != 199 {
    panic("the last of the tie didn't win")
  }

  check_withdrawing_together(1000)
}
