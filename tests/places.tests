// Races for several places, in which a loser may be dropped after some of them have been won.
import race { Decision, Rules }
import ./helpers { steady_race, usual }

// Each rival that a loser names, and how many cases its bounds are from.
fn rivals(loser: Decision) -> List<(Size, Size)> {
  loser.evidence.map(evidence => (evidence.ahead, evidence.lead.cases))
}

test "a loser names the winner that had taken the other place" {
  outcome = steady_race(Rules { ..usual, winners: 2 }, [1.0, 0.4, 0.2]).outcome()
  expect outcome.state == :decided and outcome.trials == 74

  [c] = outcome.losers else panic("there should be one loser")
  expect c.candidate == 2 and rivals(c) == [(1, 32)] and c.earlier_winners == [0]
  expect "{outcome}".lines().last_items(3)
    == ["lost: c", "  b beats c by 0.00282 to 0.403, from 32 cases", "  a had already won a place"]
}

test "earlier winners are named in the order of their acceptance" {
  outcome = steady_race(Rules { ..usual, winners: 3 }, [0.8, 1.0, 0.1, 0.0]).outcome()
  expect outcome.state == :decided and outcome.trials == 159

  [d] = outcome.losers else panic("there should be one loser")
  expect d.candidate == 3 and rivals(d) == [(2, 69)] and d.earlier_winners == [1, 0]
  expect "{outcome}".ends_with("69 cases\n  b had already won a place\n  a had already won a place")
}

test "a loser that's dropped before anyone has won names no earlier winner" {
  outcome = steady_race(Rules { ..usual, winners: 2 }, [1.0, 1.0, 0.0]).outcome()
  expect outcome.state == :decided and outcome.trials == 27

  [c] = outcome.losers else panic("there should be one loser")
  expect c.candidate == 2 and rivals(c) == [(0, 9), (1, 9)] and c.earlier_winners == []
  expect not "{outcome}".contains("already")
}

test "a winner that's accepted just after a loser, on the same case, isn't named by it" {
  outcome = steady_race(Rules { ..usual, winners: 2 }, [1.0, 0.55, 0.45, 0.0]).outcome()
  expect outcome.state == :decided and outcome.trials == 168

  a = outcome.winners[0]
  expect a.candidate == 0 and a.evidence.all(evidence => evidence.lead.cases == 15)

  [d, c] = outcome.losers else panic("there should be two losers")
  expect d.candidate == 3 and rivals(d) == [(0, 15), (1, 15)] and d.earlier_winners == []
  expect c.candidate == 2 and rivals(c) == [(1, 69)] and c.earlier_winners == [0]
  expect "{outcome}".count("already") == 1 and "{outcome}".ends_with("  a had already won a place")
}
