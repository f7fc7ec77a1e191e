// The exact decisions, which are those that the bounds allow with no margin.

part of standings

// Makes every decision that the bounds allow. lead(a, b) is a's lead over b.
pub fn Standings.decide_exactly(edit self, lead: pure fn(Size, Size) -> Lead) {
  proved require @margin_decided_all_or_none()

  claim @places == old @places and @statuses.size == old @statuses.size
  claim identical(@settled_by, old @settled_by) and @margin_decided_all_or_none()
  claim if (old self).survivors().is_empty() { identical(self, old self) }
  claim every i, status in old @statuses { status == :racing or @statuses[i] == status }
  claim is_start_of(old @decisions, @decisions)
  claim cite_from(old @decisions.size, @decisions, lead)
  claim @withdrawn == old @withdrawn and name_none_of(@withdrawn, old @decisions.size, @decisions)
  claim @has_losing_place()
  claim every candidate in 0..@statuses.size {
    not @is_due(candidate, :lost, lead) and not @is_due(candidate, :won, lead)
  }

  // A decision lowers the number of rivals that others need, so it may allow more.
  loop {
    decreases @statuses.size - @decisions.size

    decided = @decisions.size
    @sweep(:lost, lead)
    @sweep(:won, lead)
    if @decisions.size == decided { return }
  }
}

fn Standings.sweep(edit self, verdict: Verdict, lead: pure fn(Size, Size) -> Lead) {
  proved require @margin_decided_all_or_none()

  claim identical(@settled_by, old @settled_by) and @margin_decided_all_or_none()
  claim is_start_of(old @decisions, @decisions) and cite_from(old @decisions.size, @decisions, lead)
  claim @withdrawn == old @withdrawn and name_none_of(@withdrawn, old @decisions.size, @decisions)
  claim if @decisions.size == old @decisions.size {
    identical(self, old self)
      and every candidate in 0..@statuses.size { not @is_due(candidate, verdict, lead) }
  }

  for candidate in 0..@statuses.size {
    invariant cite_from(old @decisions.size, @decisions, lead)

    // If it has decided nobody so far, that's because nobody so far was due.
    invariant if @decisions.size == old @decisions.size {
      identical(self, old self)
        and every earlier in 0..candidate { not @is_due(earlier, verdict, lead) }
    }

    @try_to_decide(candidate, verdict, lead)
  }
}

fn Standings.try_to_decide(
  edit self,
  candidate: Size,
  verdict: Verdict,
  lead: pure fn(Size, Size) -> Lead,
) {
  proved require candidate < @statuses.size, @margin_decided_all_or_none()

  claim identical(@settled_by, old @settled_by) and @margin_decided_all_or_none()
  claim is_start_of(old @decisions, @decisions) and cite_from(old @decisions.size, @decisions, lead)
  claim @withdrawn == old @withdrawn and name_none_of(@withdrawn, old @decisions.size, @decisions)
  claim if @decisions.size == old @decisions.size {
    identical(self, old self) and not @is_due(candidate, verdict, lead)
  }

  if @statuses[candidate] != :racing or not @has_room(verdict) { return }
  rivals_needed = @open_places(opposite(verdict))
  evidence = @evidence_for(candidate, verdict, lead)
  if evidence.size < rivals_needed { return }
  prove every truth: [Verdict] {
    if is_possible(truth, @statuses.size, @places)
        and agree_with(@statuses, truth)
        and evidence.count(item => fits(item, truth)) >= rivals_needed {
      truth[candidate] == verdict
    }
  } by {
    enough_rivals_make_it_right(@statuses, @places, candidate, verdict, evidence, truth)
  }

  earlier_winners = if verdict == :lost { @winners() } else { [] }
  @statuses[candidate] = status_for(verdict)
  @decisions.push(Decision { candidate, verdict, rivals_needed, evidence, earlier_winners })

  // This makes the proof quicker and steadier.
  prove every item in @decisions[old @decisions.size].evidence {
    identical(item.lead, lead(item.ahead, item.behind))
  }
}

// The last winning place is kept until all the losers are known. Otherwise those that were left
// would lose for lack of a place, with no rival to name.
fn Standings.has_room(self, verdict: Verdict) -> Bool {
  kept = if verdict == :won and @open_places(:lost) > 0 { 1 } else { 0 }
  @open_places(verdict) > kept
}

fn Standings.evidence_for(
  self,
  candidate: Size,
  verdict: Verdict,
  lead: pure fn(Size, Size) -> Lead,
) -> List<Evidence> {
  claim is_evidence_for(result, candidate, verdict, @statuses.size) and are_clear(result)
  claim result.size == @clear_rivals(candidate, verdict, @statuses.size, lead)
  claim every evidence in result {
    @statuses[evidence.rival(verdict)] != status_for(opposite(verdict))
      and not @withdrawn.has(evidence.rival(verdict))
      and identical(evidence.lead, lead(evidence.ahead, evidence.behind))
  }

  var found = List<Evidence>()
  for rival in 0..@statuses.size {
    invariant every earlier in found { earlier.rival(verdict) < rival }
    invariant found.size == @clear_rivals(candidate, verdict, rival, lead)

    // That rival's place is no longer among the open ones, so it mustn't be counted twice.
    if rival == candidate or @statuses[rival] == status_for(opposite(verdict)) { continue }
    (ahead, behind) = if verdict == :won { (candidate, rival) } else { (rival, candidate) }
    evidence = Evidence { ahead, behind, lead: lead(ahead, behind) }
    if evidence.lead.is_clear() and @statuses[rival] != :withdrawn { found.push(evidence) }
  }

  found
}

fn opposite(verdict: Verdict) -> Verdict {
  if verdict == :won { :lost } else { :won }
}

// The claims are written in terms of these definitions.

// Whether a survivor should get this verdict now, by README.md's rule.
spec fn Standings.is_due(
  self,
  candidate: Size,
  verdict: Verdict,
  lead: pure fn(Size, Size) -> Lead,
) -> Bool {
  to_win = @to_win()
  to_lose = @to_lose()
  rivals = @clear_rivals(candidate, verdict, @statuses.size, lead)
  candidate < @statuses.size and @statuses[candidate] == :racing and match verdict {
    :lost => to_lose > 0 and rivals >= to_win
    :won => to_lose == 0 or (to_win > 1 and rivals >= to_lose)
  }
}

// How many of the rivals 0..end count toward the verdict.
spec fn Standings.clear_rivals(
  self,
  candidate: Size,
  verdict: Verdict,
  end: Int,
  lead: pure fn(Size, Size) -> Lead,
) -> Int {
  range_list(0, end).count(number => {
    Size.of(number) is some(rival)
      and rival < @statuses.size
      and rival != candidate
      and not @withdrawn.has(rival)
      and match verdict {
        :won => @statuses[rival] != :lost and lead(candidate, rival).low > 0.0
        :lost => @statuses[rival] != :won and lead(rival, candidate).low > 0.0
      }
  })
}

// If anyone is still racing, someone still has to lose. This is only false until
// `decide_exactly` is called.
pub spec fn Standings.has_losing_place(self) -> Bool {
  @to_lose() > 0 or every status in @statuses { status != :racing }
}
