// Why true bounds can't lead to a wrong verdict.

part of standings

// Suppose that a dropped candidate were a true winner. Then so would be all the rivals ahead of it.
// With them, and those that have already won, there would be more winners than places. The same
// goes for an accepted candidate that's a true loser.
proof fn enough_rivals_make_it_right(
  statuses: [Status],
  places: Int,
  candidate: Int,
  verdict: Verdict,
  evidence: [Evidence],
  truth: [Verdict],
) {
  spec other = opposite(verdict)
  spec room = if other == :won { places } else { statuses.size - places }

  require is_possible(truth, statuses.size, places), agree_with(statuses, truth)
  require 0 <= candidate < statuses.size, statuses[candidate] == :racing
  require is_evidence_for(evidence, candidate, verdict, statuses.size)
  require every item in evidence {
    statuses[item.rival(verdict)] != status_for(other)
      and statuses[item.rival(verdict)] != :withdrawn
  }

  require evidence.count(item => fits(item, truth)) >= room - known_to_deserve(statuses, other)

  claim truth[candidate] == verdict

  if truth[candidate] == other {
    rivals_take_places(
      statuses.with_item_at(candidate, status_for(other)),
      truth,
      other,
      evidence.filter(item => fits(item, truth)).map(item => Int(item.rival(verdict))),
    )
  }
}

// How many are known to deserve a verdict. A truth counts the withdrawn among its losers.
spec fn known_to_deserve(statuses: [Status], verdict: Verdict) -> Int {
  match verdict {
    :won => tally(statuses, :won)
    :lost => tally(statuses, :lost) + tally(statuses, :withdrawn)
  }
}

// Those that are known to deserve a verdict, and survivors that do, are no more than all who do.
proof fn rivals_take_places(statuses: [Status], truth: [Verdict], verdict: Verdict, rivals: [Int]) {
  require agree_with(statuses, truth)
  require every rival in rivals {
    0 <= rival < truth.size and truth[rival] == verdict and statuses[rival] == :racing
  }

  require is_ascending(rivals)

  claim known_to_deserve(statuses, verdict) + rivals.size <= truth.count(each => each == verdict)

  decreases rivals.size

  if rivals.last() is some(last) {
    rivals_take_places(
      statuses.with_item_at(last, status_for(verdict)),
      truth,
      verdict,
      rivals[..rivals.size - 1],
    )
  }
}

// Each decision has enough rivals without the withdrawn, so their bounds needn't fit the truth.
pub proof fn true_bounds_make_right_decisions(standings: Standings, truth: [Verdict]) {
  spec gone = standings.withdrawn

  require is_possible(truth, standings.statuses.size, standings.places), leaves_out(truth, gone)
  require cite_only_truths(standings.decisions, truth, gone)

  claim are_right(standings.decisions, truth)
}

// Splitting the decisions into winners and losers loses none of them, and repeats none.
pub proof fn everyone_is_listed_once(standings: Standings) {
  spec winners = standings.decisions.filter(made => made.verdict == :won)
  spec losers = standings.decisions.filter(made => made.verdict == :lost)

  claim every candidate in 0..standings.statuses.size {
    winners.count(made => made.candidate == candidate)
        + losers.count(made => made.candidate == candidate)
        + standings.withdrawn.count(other => other == candidate)
        + standings.survivors().count(other => other == candidate)
      == 1
  } by {
    prove standings.survivors().count(other => other == candidate)
      == Int(standings.statuses[candidate] == :racing)
  }
}

// Decisions are only added at the end, so the winners before any of them begin the whole list.
pub proof fn earlier_winners_come_first(standings: Standings) {
  spec decisions = standings.decisions
  spec winners = decisions.filter(made => made.verdict == :won)

  claim every at, made in decisions {
    made.earlier_winners.size <= winners.size
      and every i, winner in made.earlier_winners { winner == winners[i].candidate }
  } by {
    prove identical(decisions[..at] + decisions[at..], decisions)
  }
}

// A loser names a rival only once, so it has one fewer if that one goes.
proof fn one_more_goes(made: Decision, candidates: Int, gone: [Int], leaving: Int) {
  spec is_named = any item in made.evidence { item.ahead == leaving }

  require made.is_supported(candidates), made.candidate != leaving, not gone.has(leaving)

  claim made.count_rivals(gone + [leaving]) == made.count_rivals(gone) - Int(is_named)
}

proof fn rivals_only_dwindle(evidence: [Evidence], gone: [Int], more: [Int]) {
  require every candidate in gone { more.has(candidate) }

  claim evidence.count(item => not more.has(item.ahead))
    <= evidence.count(item => not gone.has(item.ahead))
}

// If the losers can spare a group, they can spare any of it.
proof fn fewer_can_be_spared(standings: Standings, few: [Int], group: [Int]) {
  spec gone = standings.withdrawn

  require every candidate in few { group.has(candidate) }

  claim if standings.losers_can_spare(group) { standings.losers_can_spare(few) }

  prove every made in standings.decisions {
    made.count_rivals(gone + group) <= made.count_rivals(gone + few)
  } by {
    rivals_only_dwindle(made.evidence, gone + few, gone + group)
  }
}

// Leaving some candidates out of a list shortens it by just their number.
proof fn the_rest_are_counted(all: [Size], left_out: [Size]) {
  require is_ascending(all), is_ascending(left_out), every one in left_out { all.has(one) }

  claim all.filter(one => not left_out.has(one)).size == all.size - left_out.size

  decreases all.size

  if all.last() is some(last) {
    front = all[..all.size - 1]
    rest = if left_out.last() == last { left_out[..left_out.size - 1] } else { left_out }
    the_rest_are_counted(front, rest)
    count_same(front, one => not left_out.has(one), one => not rest.has(one))
    prove all.count(one => not left_out.has(one)) == all.size - left_out.size
  }
}

// The margin's bounds only compare its own losers with its own winners. But if it drops a true
// winner, then it accepts a true loser, and the other way round. That candidate links the rest.
pub proof fn no_loser_is_far_ahead(
  standings: Standings,
  truth: [Verdict],
  means: [Int],
  slack: Int,
  loser: Decision,
  winner: Decision,
) {
  spec decisions = standings.decisions
  spec statuses = standings.statuses

  require standings.margin_decided_all_or_none(), slack >= 0
  require is_possible(truth, statuses.size, standings.places),
    leaves_out(truth, standings.withdrawn)
  require is_by_merit(truth, means, standings.withdrawn)
  require cite_true_bounds(decisions, standings.settled_by, means, slack)
  require any made in decisions { identical(made, loser) }, loser.verdict == :lost
  require any made in decisions { identical(made, winner) }, winner.verdict == :won

  claim means[loser.candidate] - means[winner.candidate] <= slack

  true_bounds_make_right_decisions(standings, truth)
  prove every made in decisions { not standings.withdrawn.has(made.candidate) }

  // These are the pairs that the margin's own bounds compare.
  prove every dropped in decisions {
    every accepted in decisions {
      if dropped.is_within_margin
          and dropped.verdict == :lost
          and accepted.is_within_margin
          and accepted.verdict == :won {
        means[dropped.candidate] - means[accepted.candidate] <= slack
      }
    }
  }

  if standings.settled_by is not none {
    mistakes_come_in_pairs(statuses, truth)
    if truth[loser.candidate] == :won {
      prove any i in 0..truth.size { statuses[i] == :won and truth[i] == :lost }
      prove any made in decisions { made.verdict == :won and truth[made.candidate] == :lost }
    }

    if truth[winner.candidate] == :lost {
      prove any made in decisions { made.verdict == :lost and truth[made.candidate] == :won }
    }
  }
}

// Once nobody is racing, wrong winners and wrong losers make up for each other.
proof fn mistakes_come_in_pairs(statuses: [Status], truth: [Verdict]) {
  spec surplus = tally(statuses, :won) - truth.count(each => each == :won)
  spec has_wrong_winner = any i in 0..truth.size { statuses[i] == :won and truth[i] == :lost }

  spec has_wrong_loser = any i in 0..truth.size { statuses[i] == :lost and truth[i] == :won }

  require statuses.size == truth.size, every status in statuses { status != :racing }
  require every i, status in statuses { status != :withdrawn or truth[i] == :lost }

  claim tally(statuses, :won) + tally(statuses, :lost) + tally(statuses, :withdrawn)
    == statuses.size
  claim if not has_wrong_winner { surplus <= -Int(has_wrong_loser) }
  claim if not has_wrong_loser { surplus >= Int(has_wrong_winner) }

  decreases truth.size

  if truth.size > 0 {
    mistakes_come_in_pairs(statuses[..truth.size - 1], truth[..truth.size - 1])
  }
}
