// Who has won, who has lost and who is still racing, with the evidence for each decision.

import ./leads { Lead }

pub type Verdict = won | lost

// Bounds that show one candidate to be better than another.
pub data Evidence { ahead: Size, behind: Size, lead: Lead }

// A loser is clearly behind enough rivals to fill the winning places that were still open, not
// counting rivals that had already won. A winner is clearly ahead of enough rivals to fill the
// losing places that were still open, not counting rivals that had already lost.
pub data Decision {
  candidate: Size,
  verdict: Verdict,
  // How many such rivals it took. This is 0 only for a winner, once all the losers are known.
  rivals_needed: Size,
  // Every such rival, in the candidates' order.
  evidence: List<Evidence>,
}

pub type Standings {
  // How many candidates are to win.
  pub readonly places: Size,
  // A candidate that's still racing has none.
  pub readonly verdicts: List<Verdict?>,
  // Oldest first.
  pub readonly decisions: List<Decision>,
}

pub fn Standings.new(candidates: Size, places: Size) -> Standings {
  require 1 <= places <= candidates

  Standings { places, verdicts: List<Verdict?>.filled(candidates, none), decisions: [] }
}

// The candidates that are still racing, in order.
pub fn Standings.survivors(self) -> List<Size> {
  var survivors = List<Size>()
  for candidate, verdict in @verdicts {
    if verdict is none { survivors.push(candidate) }
  }

  survivors
}

// Makes every decision that the bounds allow. lead(a, b) is a's lead over b.
pub fn Standings.settle(edit self, lead: pure fn(Size, Size) -> Lead) {
  // A decision lowers the number of rivals that others need, so it may allow more.
  loop {
    decided = @decisions.size
    for candidate in 0..@verdicts.size { @try_to_decide(candidate, :lost, lead) }
    for candidate in 0..@verdicts.size { @try_to_decide(candidate, :won, lead) }
    if @decisions.size == decided { return }
  }
}

fn Standings.try_to_decide(
  edit self,
  candidate: Size,
  verdict: Verdict,
  lead: pure fn(Size, Size) -> Lead,
) {
  if @verdicts[candidate] is not none or not @has_room(verdict) { return }
  rivals_needed = @open_places(opposite(verdict))
  evidence = @evidence_for(candidate, verdict, lead)
  if evidence.size < rivals_needed { return }
  @verdicts[candidate] = verdict
  @decisions.push(Decision { candidate, verdict, rivals_needed, evidence })
}

// The last winning place is kept until all the losers are known. Otherwise those that were left
// would lose for lack of a place, with no rival to name.
fn Standings.has_room(self, verdict: Verdict) -> Bool {
  kept = if verdict == :won and @open_places(:lost) > 0 { 1 } else { 0 }
  @open_places(verdict) > kept
}

// How many more candidates have to win, or to lose.
fn Standings.open_places(self, verdict: Verdict) -> Int {
  total = if verdict == :won { @places } else { @verdicts.size - @places }
  total - @verdicts.count(other => other == verdict)
}

fn Standings.evidence_for(
  self,
  candidate: Size,
  verdict: Verdict,
  lead: pure fn(Size, Size) -> Lead,
) -> List<Evidence> {
  var found = List<Evidence>()
  for rival in 0..@verdicts.size {
    // That rival's place is no longer among the open ones, so it mustn't be counted twice.
    if rival == candidate or @verdicts[rival] == opposite(verdict) { continue }
    (ahead, behind) = if verdict == :won { (candidate, rival) } else { (rival, candidate) }
    evidence = Evidence { ahead, behind, lead: lead(ahead, behind) }
    if evidence.lead.is_clear() { found.push(evidence) }
  }

  found
}

fn opposite(verdict: Verdict) -> Verdict {
  if verdict == :won { :lost } else { :won }
}
