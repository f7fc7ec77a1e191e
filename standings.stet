// Who has won, lost or been withdrawn, and who is still racing, with the evidence for each
// decision.

part proofs/standings

import ./decision {
  Decision, Evidence, Verdict, are_clear, cite_from, is_evidence_for, is_start_of,
  name_every_leader, name_none_of, winners_among,
}
import ./leads { Lead, Leads }
import ./order { is_ascending }
import ./truths {
  are_right, cite_enough_truths, cite_only_truths, cite_true_bounds, fits, is_by_merit, is_possible,
  leaves_out,
}

// A gap has to work as a margin, and a margin of 0 means none. This is the next F64 above that.
const smallest_gap = 5e-324

// Why nobody was withdrawn. Each case begins with the first number that was refused.
pub type BadWithdrawal =
  | no_such_candidate(Int)
  | already_won(Size)
  | already_lost(Size)
  | already_withdrawn(Size)
  // The second number is a loser that would be left with too few rivals, and so might be one of the
  // best after all.
  | needed_as_rival(Size, Size)
  // Without it and those that were named before it, the winning places couldn't be filled.
  | too_few_left(Size)

pub BadWithdrawal is Shown {
  fn text(self) -> Text {
    match self {
      :no_such_candidate(number) => "there's no candidate {number}"
      :already_won(candidate) => "candidate {candidate} has already won"
      :already_lost(candidate) => "candidate {candidate} has already lost"
      :already_withdrawn(candidate) => "candidate {candidate} has already been withdrawn"
      :needed_as_rival(candidate, loser) => {
        "candidate {loser} lost to candidate {candidate}, and might deserve a place without it"
      }
      :too_few_left(candidate) => {
        "withdrawing candidate {candidate} too would leave fewer candidates than winning places"
      }
    }
  }
}

pub type Standings {
  // How many candidates are to win.
  pub readonly places: Size,
  // The kind of place that each candidate has taken, or none if it's still racing. One that's
  // withdrawn takes a losing place with no decision, which leaves the others one fewer.
  pub readonly verdicts: List<Verdict?>,
  // Oldest first.
  pub readonly decisions: List<Decision>,
  // The margin that settled the race, if one did.
  pub readonly margin: F64? = none,
  // In the order of their withdrawal.
  pub readonly withdrawn: List<Size> = [],
}
  claim 1 <= @places <= @verdicts.size
  claim tally(@verdicts, :won) <= @places and tally(@verdicts, :lost) <= @verdicts.size - @places
  // While anyone still has to lose, a winning place is open.
  claim tally(@verdicts, :won) < @places or tally(@verdicts, :lost) == @verdicts.size - @places
  // Each verdict has one decision or one withdrawal.
  claim every candidate in @withdrawn {
    candidate < @verdicts.size and @verdicts[candidate] == Verdict.lost
  }
  claim every made in @decisions {
    made.candidate < @verdicts.size and @verdicts[made.candidate] == made.verdict
  }
  claim every candidate, verdict in @verdicts {
    @decisions.count(made => made.candidate == candidate)
        + @withdrawn.count(other => other == candidate)
      == if verdict is none { 0 } else { 1 }
  }
  claim @decisions.count(made => made.verdict == :won) == tally(@verdicts, :won)
  claim @decisions.size + @withdrawn.size == tally(@verdicts, :won) + tally(@verdicts, :lost)
  claim every made in @decisions { made.is_supported(@verdicts.size) }
  // No withdrawal leaves a decision short of rivals.
  claim every made in @decisions { made.has_rivals_besides(@withdrawn) }
  // A loser names just the winners that came before it, and a winner names none.
  claim every at, made in @decisions {
    made.earlier_winners == if made.verdict == :lost { winners_among(@decisions[..at]) } else { [] }
  }
  claim every made in @decisions { made.verdict == :won or made.accounts_for(@places) }
  claim (@margin is not none) == any made in @decisions { made.is_within_margin }
  claim every made in @decisions { made.keeps_to(@margin) }
  claim name_every_leader(@decisions)
  // Unless it's within the margin, a verdict can only be wrong if some decision has fewer true
  // bounds than the rivals that it needed.
  claim every truth: [Verdict] {
    if is_possible(truth, @verdicts.size, @places)
        and leaves_out(truth, @withdrawn)
        and cite_enough_truths(@decisions, truth) {
      if @margin is none { agree_with(@verdicts, truth) } else { are_right(@decisions, truth) }
    }
  }

pub fn Standings.new(candidates: Size, places: Size) -> Standings {
  require 1 <= places <= candidates

  claim result.places == places
    and result.verdicts.size == candidates
    and result.decisions.is_empty()
    and result.margin is none
    and result.withdrawn.is_empty()

  Standings { places, verdicts: List<Verdict?>.filled(candidates, none), decisions: [] }
}

// The candidates that are still racing, in order.
pub fn Standings.survivors(self) -> List<Size> {
  claim every candidate in result { candidate < @verdicts.size and @verdicts[candidate] is none }
  claim every candidate, verdict in @verdicts { verdict is not none or result.has(candidate) }
  claim is_ascending(result)
  claim result.size == @verdicts.size - tally(@verdicts, :won) - tally(@verdicts, :lost)

  var survivors = List<Size>()
  for candidate, verdict in @verdicts {
    if verdict is none { survivors.push(candidate) }
  }

  survivors
}

// Takes all of these survivors out of the race, or none of them. Each is checked as if those before
// it were gone. `decide_exactly` then has to be called again.
pub fn Standings.withdraw(edit self, numbers: [Int]) fails BadWithdrawal {
  claim if succeeds {
    identical(self, Standings { ..old self, verdicts: @verdicts, withdrawn: @withdrawn })
      and @withdrawn == old @withdrawn + numbers
      and are_marked_as_gone(old @verdicts, numbers, @verdicts)
  } else {
    identical(self, old self)
  }

  claim succeeds == (old self).can_withdraw_together(numbers)
  claim if (old self).has_losing_place() and numbers.size == 1 { never (fails :too_few_left(_)) }

  var verdicts = copy @verdicts, gone = copy @withdrawn, rivals_left = List<Int>()
  losing_places = @open_places(:lost)
  for at, number in numbers {
    invariant gone == @withdrawn + numbers[..at]
    invariant are_marked_as_gone(@verdicts, numbers[..at], verdicts)
    invariant every i in 0..at {
      0 <= numbers[i] < verdicts.size and not numbers[..i].has(numbers[i])
    }

    invariant at <= losing_places
    invariant tally(verdicts, :won) == tally(@verdicts, :won)
    invariant tally(verdicts, :lost) == tally(@verdicts, :lost) + at
    invariant every made in @decisions { made.has_rivals_besides(gone) }
    invariant rivals_left.size == if at == 0 { 0 } else { @decisions.size }
    invariant every index, left in rivals_left { left == @decisions[index].count_rivals(gone) }

    if not 0 <= number < verdicts.size { fail :no_such_candidate(number) }
    candidate = Size(number)
    if gone.has(candidate) { fail :already_withdrawn(candidate) }
    if verdicts[candidate] == Verdict.lost { fail :already_lost(candidate) }
    if verdicts[candidate] == Verdict.won { fail :already_won(candidate) }

    // A loser can't be brought back, so it has to stay a loser among the candidates that are left.
    // Its rivals are only counted once, since it may name thousands.
    spec earlier = gone
    gone.push(candidate)
    for index, made in @decisions {
      invariant rivals_left.size == if at == 0 { index } else { @decisions.size }
      invariant every i, left in rivals_left {
        left == @decisions[i].count_rivals(if i < index { gone } else { earlier })
      }

      invariant every i in 0..index { @decisions[i].has_rivals_besides(gone) }

      proof one_more_goes(made, verdicts.size, earlier, candidate)
      if at == 0 {
        rivals_left.push(made.rivals_besides(gone))
      } else if made.has_ahead(candidate) {
        rivals_left[index] -= 1
      }

      if rivals_left[index] < made.rivals_needed {
        prove made.verdict == :lost
        proof rivals_only_dwindle(made.evidence, gone, @withdrawn + numbers)
        fail :needed_as_rival(candidate, made.candidate)
      }
    }

    // Each one that goes takes a losing place, and once those are full, all the rest have to win.
    if at == losing_places { fail :too_few_left(candidate) }
    verdicts[candidate] = :lost
  }

  @verdicts = verdicts
  @withdrawn = gone
}

// Makes every decision that the bounds allow. lead(a, b) is a's lead over b.
pub fn Standings.decide_exactly(edit self, lead: pure fn(Size, Size) -> Lead) {
  proved require @margin_decided_all_or_none()

  claim @places == old @places and @verdicts.size == old @verdicts.size
  claim identical(@margin, old @margin) and @margin_decided_all_or_none()
  claim if (old self).survivors().is_empty() { identical(self, old self) }
  claim every i, verdict in old @verdicts { verdict is none or @verdicts[i] == verdict }
  claim is_start_of(old @decisions, @decisions)
  claim cite_from(old @decisions.size, @decisions, lead)
  claim @withdrawn == old @withdrawn and name_none_of(@withdrawn, old @decisions.size, @decisions)
  claim @has_losing_place()
  claim every candidate in 0..@verdicts.size {
    not @is_due(candidate, :lost, lead) and not @is_due(candidate, :won, lead)
  }

  // A decision lowers the number of rivals that others need, so it may allow more.
  loop {
    decreases @verdicts.size - @decisions.size

    decided = @decisions.size
    @sweep(:lost, lead)
    @sweep(:won, lead)
    if @decisions.size == decided { return }
  }
}

// Decides the race for the leaders, if no other survivor could be better than any of them by more
// than the margin.
pub fn Standings.settle_within(edit self, margin: F64, leaders: [Size], leads: Leads) {
  proved require @could_lead(leaders),
    leads.candidates() == @verdicts.size,
    @margin_decided_all_or_none()

  claim @places == old @places
    and @verdicts.size == old @verdicts.size
    and @margin_decided_all_or_none()
  claim is_start_of(old @decisions, @decisions)
  claim cite_from(old @decisions.size, @decisions, (a, b) => leads.get(a, b))
  claim @withdrawn == old @withdrawn and name_none_of(@withdrawn, old @decisions.size, @decisions)
  claim if not leaders.is_empty() and (old self).gap(leaders, leads) <= margin {
    identical(@margin, some(margin)) and @is_settled_for(leaders, old self)
  } else {
    identical(self, old self)
  }

  if leaders.is_empty() or not @gap(leaders, leads) <= margin { return }
  losers = @survivors_besides(leaders)
  for at, loser in losers {
    invariant is_start_of(old @decisions, @decisions)
    invariant identical(@margin, if at == 0 { none } else { some(margin) })
    invariant every candidate, verdict in old @verdicts {
      @verdicts[candidate] == if losers[..at].has(candidate) { some(Verdict.lost) } else { verdict }
    }

    invariant tally(@verdicts, :won) == tally(old @verdicts, :won)
    invariant tally(@verdicts, :lost) == tally(old @verdicts, :lost) + at
    invariant every made in @decisions {
      not made.is_within_margin or (made.verdict == :lost and made.names(leaders))
    }

    @drop_within(margin, loser, leaders, leads)
  }

  for at, leader in leaders {
    invariant identical(@margin, if at == 0 and losers.is_empty() { none } else { some(margin) })
    invariant every candidate, verdict in old @verdicts {
      @verdicts[candidate]
        == if losers.has(candidate) {
          some(Verdict.lost)
        } else if leaders[..at].has(candidate) {
          some(Verdict.won)
        } else {
          verdict
        }
    }

    invariant tally(@verdicts, :won) == tally(old @verdicts, :won) + at
    invariant tally(@verdicts, :lost) == @verdicts.size - @places
    invariant every made in @decisions {
      not made.is_within_margin or made.verdict == :won or made.names(leaders)
    }

    @accept_within(margin, leader)
  }
}

fn Standings.drop_within(edit self, margin: F64, loser: Size, leaders: [Size], leads: Leads) {
  proved require @could_lead(leaders), leads.candidates() == @verdicts.size
  proved require @can_decide_within(margin, loser), not leaders.has(loser)
  proved require tally(@verdicts, :lost) < @verdicts.size - @places
  proved require every leader in leaders { -leads.get(leader, loser).low <= margin }
  proved require every made in @decisions { not made.is_within_margin or made.verdict == :lost }

  claim @has_decided_within(old self, margin, loser, :lost)
  claim @decisions[old @decisions.size].names(leaders)
  claim cite_from(old @decisions.size, @decisions, (a, b) => leads.get(a, b))
  claim @withdrawn == old @withdrawn and name_none_of(@withdrawn, old @decisions.size, @decisions)

  made = Decision {
    candidate: loser,
    verdict: :lost,
    rivals_needed: leaders.size,
    evidence: leaders.map(ahead => Evidence {
      ahead,
      behind: loser,
      lead: leads.get(ahead, loser),
    }),
    earlier_winners: @winners(),
    is_within_margin: true,
  }

  // This makes the proof quicker and steadier.
  prove made.accounts_for(@places) by { prove @winners().size == tally(@verdicts, :won) }
  @margin = margin
  @verdicts[loser] = :lost
  @decisions.push(made)
}

fn Standings.accept_within(edit self, margin: F64, leader: Size) {
  proved require @can_decide_within(margin, leader)
  proved require tally(@verdicts, :won) < @places,
    tally(@verdicts, :lost) == @verdicts.size - @places
  proved require every made in @decisions {
    not made.is_within_margin
      or made.verdict == :won
      or any item in made.evidence { item.ahead == leader }
  }

  claim @has_decided_within(old self, margin, leader, :won)
  claim @decisions[old @decisions.size].evidence.is_empty()

  @margin = margin
  @verdicts[leader] = :won
  @decisions.push(Decision {
    candidate: leader,
    verdict: :won,
    rivals_needed: 0,
    evidence: [],
    is_within_margin: true,
  })
}

// The most by which any other survivor could be better than any of the leaders.
pub fn Standings.gap(self, leaders: [Size], leads: Leads) -> F64 {
  proved require @could_lead(leaders), leads.candidates() == @verdicts.size

  claim not result <= 0.0
  claim result.is_nan() or every leader in leaders {
    every other in @survivors_besides(leaders) { -leads.get(leader, other).low <= result }
  }

  claim result.is_nan() or result == smallest_gap or any leader in leaders {
    any other in @survivors_besides(leaders) { -leads.get(leader, other).low == result }
  }

  var gap = smallest_gap
  others = @survivors_besides(leaders)
  for leader in leaders {
    for other in others { gap = max(gap, -leads.get(leader, other).low) }
  }

  gap
}

fn Standings.survivors_besides(self, leaders: [Size]) -> List<Size> {
  proved require @could_lead(leaders)

  claim every candidate: Size {
    result.has(candidate) == (@survivors().has(candidate) and not leaders.has(candidate))
  }

  claim is_ascending(result)
  claim result.size == @verdicts.size - @places - tally(@verdicts, :lost)

  proof the_rest_are_counted(@survivors(), leaders)
  @survivors().filter(candidate => not leaders.has(candidate))
}

fn Standings.sweep(edit self, verdict: Verdict, lead: pure fn(Size, Size) -> Lead) {
  proved require @margin_decided_all_or_none()

  claim identical(@margin, old @margin) and @margin_decided_all_or_none()
  claim is_start_of(old @decisions, @decisions) and cite_from(old @decisions.size, @decisions, lead)
  claim @withdrawn == old @withdrawn and name_none_of(@withdrawn, old @decisions.size, @decisions)
  claim if @decisions.size == old @decisions.size {
    identical(self, old self)
      and every candidate in 0..@verdicts.size { not @is_due(candidate, verdict, lead) }
  }

  for candidate in 0..@verdicts.size {
    invariant cite_from(old @decisions.size, @decisions, lead)
    invariant if @decisions.size == old @decisions.size {
      identical(self, old self)
        and every earlier in 0..candidate { not @is_due(earlier, verdict, lead) }
    }

    @try_to_decide(candidate, verdict, lead)
  }
}

fn Standings.try_to_decide(
  edit self,
  candidate: Size,
  verdict: Verdict,
  lead: pure fn(Size, Size) -> Lead,
) {
  proved require candidate < @verdicts.size, @margin_decided_all_or_none()

  claim identical(@margin, old @margin) and @margin_decided_all_or_none()
  claim is_start_of(old @decisions, @decisions) and cite_from(old @decisions.size, @decisions, lead)
  claim @withdrawn == old @withdrawn and name_none_of(@withdrawn, old @decisions.size, @decisions)

  if @verdicts[candidate] is not none or not @has_room(verdict) { return }
  rivals_needed = @open_places(opposite(verdict))
  evidence = @evidence_for(candidate, verdict, lead)
  if evidence.size < rivals_needed { return }
  prove every truth: [Verdict] {
    if is_possible(truth, @verdicts.size, @places)
        and agree_with(@verdicts, truth)
        and evidence.count(item => fits(item, truth)) >= rivals_needed {
      truth[candidate] == verdict
    }
  } by {
    enough_rivals_make_it_right(@verdicts, @places, candidate, verdict, evidence, truth)
  }

  earlier_winners = if verdict == :lost { @winners() } else { [] }
  @verdicts[candidate] = verdict
  @decisions.push(Decision { candidate, verdict, rivals_needed, evidence, earlier_winners })

  // This makes the proof quicker and steadier.
  prove every item in @decisions[old @decisions.size].evidence {
    identical(item.lead, lead(item.ahead, item.behind))
  }
}

// The candidates that have won so far, in the order of their acceptance.
fn Standings.winners(self) -> List<Size> {
  @decisions.filter_map(made => if made.verdict == :won { made.candidate } else { none })
}

// The last winning place is kept until all the losers are known. Otherwise those that were left
// would lose for lack of a place, with no rival to name.
fn Standings.has_room(self, verdict: Verdict) -> Bool {
  kept = if verdict == :won and @open_places(:lost) > 0 { 1 } else { 0 }
  @open_places(verdict) > kept
}

// How many more candidates have to win, or to lose.
pub fn Standings.open_places(self, verdict: Verdict) -> Int {
  total = if verdict == :won { @places } else { @verdicts.size - @places }
  total - @verdicts.count(other => other == verdict)
}

fn Standings.evidence_for(
  self,
  candidate: Size,
  verdict: Verdict,
  lead: pure fn(Size, Size) -> Lead,
) -> List<Evidence> {
  claim is_evidence_for(result, candidate, verdict, @verdicts.size) and are_clear(result)
  claim result.size == @clear_rivals(candidate, verdict, @verdicts.size, lead)
  claim every evidence in result {
    @verdicts[evidence.rival(verdict)] != opposite(verdict)
      and not @withdrawn.has(evidence.rival(verdict))
      and identical(evidence.lead, lead(evidence.ahead, evidence.behind))
  }

  var found = List<Evidence>()
  for rival in 0..@verdicts.size {
    invariant every earlier in found { earlier.rival(verdict) < rival }
    invariant found.size == @clear_rivals(candidate, verdict, rival, lead)

    // That rival's place is no longer among the open ones, so it mustn't be counted twice.
    if rival == candidate or @verdicts[rival] == opposite(verdict) { continue }
    (ahead, behind) = if verdict == :won { (candidate, rival) } else { (rival, candidate) }
    evidence = Evidence { ahead, behind, lead: lead(ahead, behind) }
    if evidence.lead.is_clear() and not @withdrawn.has(rival) { found.push(evidence) }
  }

  found
}

fn opposite(verdict: Verdict) -> Verdict {
  if verdict == :won { :lost } else { :won }
}

// The claims are written in terms of these definitions.

pub spec fn tally(verdicts: [Verdict?], verdict: Verdict) -> Int {
  verdicts.count(other => other == verdict)
}

// Whether a survivor should get this verdict now, by README.md's rule.
spec fn Standings.is_due(
  self,
  candidate: Size,
  verdict: Verdict,
  lead: pure fn(Size, Size) -> Lead,
) -> Bool {
  to_win = @places - tally(@verdicts, :won)
  to_lose = @verdicts.size - @places - tally(@verdicts, :lost)
  rivals = @clear_rivals(candidate, verdict, @verdicts.size, lead)
  candidate < @verdicts.size and @verdicts[candidate] is none and match verdict {
    :lost => to_lose > 0 and rivals >= to_win
    :won => to_lose == 0 or (to_win > 1 and rivals >= to_lose)
  }
}

// How many of the rivals 0..end count toward the verdict.
spec fn Standings.clear_rivals(
  self,
  candidate: Size,
  verdict: Verdict,
  end: Int,
  lead: pure fn(Size, Size) -> Lead,
) -> Int {
  range_list(0, end).count(number => {
    Size.of(number) is some(rival)
      and rival < @verdicts.size
      and rival != candidate
      and not @withdrawn.has(rival)
      and match verdict {
        :won => @verdicts[rival] != Verdict.lost and lead(candidate, rival).low > 0.0
        :lost => @verdicts[rival] != Verdict.won and lead(rival, candidate).low > 0.0
      }
  })
}

// If anyone is still racing, someone still has to lose. This is only false until
// `decide_exactly` is called.
pub spec fn Standings.has_losing_place(self) -> Bool {
  tally(@verdicts, :lost) < @verdicts.size - @places
    or every verdict in @verdicts { verdict is not none }
}

// It's a survivor's number, and no loser needs it as a rival.
pub spec fn Standings.can_withdraw(self, number: Int) -> Bool {
  Size.of(number) is some(candidate)
    and candidate < @verdicts.size
    and @verdicts[candidate] is none
    and every made in @decisions {
      made.verdict == :won or made.has_rivals_besides(@withdrawn + [candidate])
    }
}

// They're different survivors' numbers, the rest can fill the winning places, and each loser has
// enough rivals without any of them.
pub spec fn Standings.can_withdraw_together(self, numbers: [Int]) -> Bool {
  (every at, number in numbers {
    0 <= number < @verdicts.size and @verdicts[number] is none and not numbers[..at].has(number)
  })
    and @verdicts.size - tally(@verdicts, :lost) - numbers.size >= @places
    and every made in @decisions {
      made.verdict == :won or made.has_rivals_besides(@withdrawn + numbers)
    }
}

// Just these numbers' verdicts have changed, each from none to a losing place.
spec fn are_marked_as_gone(before: [Verdict?], numbers: [Int], after: [Verdict?]) -> Bool {
  after.size == before.size and every candidate, verdict in before {
    if numbers.has(candidate) {
      verdict is none and after[candidate] == Verdict.lost
    } else {
      after[candidate] == verdict
    }
  }
}

// They're different survivors, in order, and there's one for each winning place that's open.
pub spec fn Standings.could_lead(self, leaders: [Size]) -> Bool {
  leaders.size == @places - tally(@verdicts, :won)
    and (every leader in leaders { leader < @verdicts.size and @verdicts[leader] is none })
    and is_ascending(leaders)
}

// A margin decides nobody unless it settles the whole race. This is only false partway through
// `settle_within`.
pub spec fn Standings.margin_decided_all_or_none(self) -> Bool {
  @margin is none or every verdict in @verdicts { verdict is not none }
}

// Of those that were still racing, the leaders have won and the rest have lost.
pub spec fn Standings.is_settled_for(self, leaders: [Size], before: Standings) -> Bool {
  @verdicts.size == before.verdicts.size and every candidate, verdict in before.verdicts {
    @verdicts[candidate] == (verdict else if leaders.has(candidate) { Verdict.won } else { :lost })
  }
}

spec fn Standings.can_decide_within(self, margin: F64, candidate: Size) -> Bool {
  candidate < @verdicts.size
    and @verdicts[candidate] is none
    and (@margin is none or identical(@margin, some(margin)))
}

// The only change is one more decision, which is within the margin.
spec fn Standings.has_decided_within(
  self,
  before: Standings,
  margin: F64,
  candidate: Size,
  verdict: Verdict,
) -> Bool {
  @places == before.places
    and identical(@margin, some(margin))
    and candidate < before.verdicts.size
    and @verdicts == before.verdicts.with_item_at(candidate, some(verdict))
    and is_start_of(before.decisions, @decisions)
    and @decisions.size == before.decisions.size + 1
    and @decisions[before.decisions.size].verdict == verdict
}

spec fn agree_with(verdicts: [Verdict?], truth: [Verdict]) -> Bool {
  verdicts.size == truth.size
    and every i, verdict in verdicts { verdict is none or verdict == truth[i] }
}
