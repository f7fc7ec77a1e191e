// The harm that a margin must never do.

part of race

// Take any true means that bear out the bounds that an outcome cites. Then none of its losers is
// better than any of its winners by more than the margin, whether or not either is marked.
pub proof fn no_loser_is_better_by_more_than_the_margin(
  race: Race,
  truth: [Verdict],
  means: [Int],
  slack: Int,
) {
  spec shown = race.outcome()

  require truths.is_possible(truth, race.names.size, race.rules.winners),
    truths.leaves_out(truth, shown.withdrawn)
  require truths.is_by_merit(truth, means, shown.withdrawn)
  require slack >= 0
  require truths.cite_true_bounds(shown.winners, shown.margin, means, slack)
  require truths.cite_true_bounds(shown.losers, shown.margin, means, slack)

  claim every loser in shown.losers {
    every winner in shown.winners { means[loser.candidate] - means[winner.candidate] <= slack }
  } by {
    prove truths.cite_true_bounds(race.standings.decisions, race.standings.settled_by, means, slack)
    standings.no_loser_is_far_ahead(race.standings, truth, means, slack, loser, winner)
  }
}
