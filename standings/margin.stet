// The gap between the leaders and the other survivors, and settling a race within a margin.

part of standings

// A gap has to work as a margin, and a margin of 0 means none. This is the next F64 above that.
const smallest_gap = 5e-324

// Decides the race for the leaders, if no other survivor could be better than any of them by more
// than the margin.
pub fn Standings.settle_within(edit self, margin: F64, leaders: [Size], leads: Leads) {
  proved require @could_lead(leaders),
    leads.candidates() == @statuses.size,
    @margin_decided_all_or_none()

  claim @places == old @places
    and @statuses.size == old @statuses.size
    and @margin_decided_all_or_none()
  claim is_start_of(old @decisions, @decisions)
  claim cite_from(old @decisions.size, @decisions, (a, b) => leads.get(a, b))
  claim @withdrawn == old @withdrawn and name_none_of(@withdrawn, old @decisions.size, @decisions)
  claim if not leaders.is_empty() and (old self).gap(leaders, leads) <= margin {
    identical(@settled_by, some(margin)) and @is_settled_for(leaders, old self)
  } else {
    identical(self, old self)
  }

  if leaders.is_empty() or not @gap(leaders, leads) <= margin { return }
  losers = @survivors_besides(leaders)
  for at, loser in losers {
    invariant identical(@settled_by, if at == 0 { none } else { some(margin) })
    invariant every candidate, status in old @statuses {
      @statuses[candidate] == if losers[..at].has(candidate) { Status.lost } else { status }
    }

    invariant @to_win() == leaders.size and @to_lose() == losers.size - at
    invariant every made in @decisions {
      not made.is_within_margin or (made.verdict == :lost and made.names(leaders))
    }

    @drop_within(margin, loser, leaders, leads)
  }

  for at, leader in leaders {
    invariant identical(
      @settled_by,
      if at == 0 and losers.is_empty() { none } else { some(margin) },
    )
    invariant every candidate, status in old @statuses {
      @statuses[candidate]
        == if losers.has(candidate) {
          Status.lost
        } else if leaders[..at].has(candidate) {
          Status.won
        } else {
          status
        }
    }

    invariant @to_win() == leaders.size - at and @to_lose() == 0
    invariant every made in @decisions {
      not made.is_within_margin or made.verdict == :won or made.names(leaders)
    }

    @accept_within(margin, leader)
  }
}

fn Standings.drop_within(edit self, margin: F64, loser: Size, leaders: [Size], leads: Leads) {
  proved require @could_lead(leaders), leads.candidates() == @statuses.size
  proved require @can_decide_within(margin, loser), not leaders.has(loser)
  proved require @to_lose() > 0
  proved require every leader in leaders { -leads.get(leader, loser).low <= margin }
  proved require every made in @decisions { not made.is_within_margin or made.verdict == :lost }

  claim @has_decided_within(old self, margin, loser, :lost)
  claim @decisions[old @decisions.size].names(leaders)
  claim cite_from(old @decisions.size, @decisions, (a, b) => leads.get(a, b))
  claim @withdrawn == old @withdrawn and name_none_of(@withdrawn, old @decisions.size, @decisions)

  made = Decision {
    candidate: loser,
    verdict: :lost,
    rivals_needed: leaders.size,
    evidence: leaders.map(ahead => Evidence {
      ahead,
      behind: loser,
      lead: leads.get(ahead, loser),
    }),
    earlier_winners: @winners(),
    is_within_margin: true,
  }

  // This makes the proof quicker and steadier.
  prove made.accounts_for(@places) by { prove @winners().size == tally(@statuses, :won) }
  @settled_by = margin
  @statuses[loser] = :lost
  @decisions.push(made)
}

fn Standings.accept_within(edit self, margin: F64, leader: Size) {
  proved require @can_decide_within(margin, leader)
  proved require @to_win() > 0, @to_lose() == 0
  proved require every made in @decisions {
    not made.is_within_margin
      or made.verdict == :won
      or any item in made.evidence { item.ahead == leader }
  }

  claim @has_decided_within(old self, margin, leader, :won)
  claim @decisions[old @decisions.size].evidence.is_empty()

  @settled_by = margin
  @statuses[leader] = :won
  @decisions.push(Decision {
    candidate: leader,
    verdict: :won,
    rivals_needed: 0,
    evidence: [],
    is_within_margin: true,
  })
}

// The most by which any other survivor could be better than any of the leaders.
pub fn Standings.gap(self, leaders: [Size], leads: Leads) -> F64 {
  proved require @could_lead(leaders), leads.candidates() == @statuses.size

  claim not result <= 0.0
  claim result.is_nan() or every leader in leaders {
    every other in @survivors_besides(leaders) { -leads.get(leader, other).low <= result }
  }

  claim result.is_nan() or result == smallest_gap or any leader in leaders {
    any other in @survivors_besides(leaders) { -leads.get(leader, other).low == result }
  }

  var gap = smallest_gap
  others = @survivors_besides(leaders)
  for leader in leaders {
    for other in others { gap = max(gap, -leads.get(leader, other).low) }
  }

  gap
}

fn Standings.survivors_besides(self, leaders: [Size]) -> List<Size> {
  proved require @could_lead(leaders)

  claim every candidate: Size {
    result.has(candidate) == (@survivors().has(candidate) and not leaders.has(candidate))
  }

  claim is_ascending(result)
  claim result.size == @to_lose()

  proof the_rest_are_counted(@survivors(), leaders)
  @survivors().filter(candidate => not leaders.has(candidate))
}

// The claims are written in terms of these definitions.

// They're different survivors, in order, and there's one for each winning place that's open.
pub spec fn Standings.could_lead(self, leaders: [Size]) -> Bool {
  leaders.size == @to_win()
    and (every leader in leaders { leader < @statuses.size and @statuses[leader] == :racing })
    and is_ascending(leaders)
}

// A margin decides nobody unless it settles the whole race. This is only false partway through
// `settle_within`.
pub spec fn Standings.margin_decided_all_or_none(self) -> Bool {
  @settled_by is none or every status in @statuses { status != :racing }
}

// Of those that were still racing, the leaders have won and the rest have lost.
pub spec fn Standings.is_settled_for(self, leaders: [Size], before: Standings) -> Bool {
  @statuses.size == before.statuses.size and every candidate, status in before.statuses {
    if status == :racing {
      @statuses[candidate] == if leaders.has(candidate) { Status.won } else { :lost }
    } else {
      @statuses[candidate] == status
    }
  }
}

spec fn Standings.can_decide_within(self, margin: F64, candidate: Size) -> Bool {
  candidate < @statuses.size
    and @statuses[candidate] == :racing
    and (@settled_by is none or identical(@settled_by, some(margin)))
}

// The only change is one more decision, which is within the margin.
spec fn Standings.has_decided_within(
  self,
  before: Standings,
  margin: F64,
  candidate: Size,
  verdict: Verdict,
) -> Bool {
  @places == before.places
    and identical(@settled_by, some(margin))
    and candidate < before.statuses.size
    and @statuses == before.statuses.with_item_at(candidate, status_for(verdict))
    and is_start_of(before.decisions, @decisions)
    and @decisions.size == before.decisions.size + 1
    and @decisions[before.decisions.size].verdict == verdict
}
