// A decision that a candidate has won or lost, with its evidence, as a caller sees it.

import ./leads { Lead }

pub type Verdict = won | lost

// Bounds that show one candidate to be better than another. In a decision that's within the margin,
// they may only show that it's no more than the margin behind.
pub data Evidence { ahead: Size, behind: Size, lead: Lead }

// A loser is clearly behind enough rivals to fill the winning places that were still open, not
// counting rivals that had already won. A winner is clearly ahead of enough rivals to fill the
// losing places that were still open, not counting rivals that had already lost. Neither counts a
// rival that had been withdrawn.
//
// If a margin settles the race, a loser's rivals are the leaders, and a winner needs none.
pub data Decision {
  candidate: Size,
  verdict: Verdict,
  // How many such rivals it took. This is 0 only for a winner, once all the losers are known.
  rivals_needed: Size,
  // Every such rival, in the candidates' order.
  evidence: List<Evidence>,
  // For a loser, the winners that were accepted before it was dropped, in the order of their
  // acceptance. They had taken the winning places that weren't open. For a winner, it's empty.
  earlier_winners: List<Size> = [],
  // Whether it was the margin that decided this. If not, the verdict is exactly right.
  is_within_margin: Bool = false,
}

// The claims about one decision are written in terms of these definitions.

// It names as many rivals as it needed, which for a loser is at least one.
pub spec fn Decision.is_supported(self, candidates: Int) -> Bool {
  is_evidence_for(@evidence, @candidate, @verdict, candidates)
    and (@is_within_margin or are_clear(@evidence))
    and @evidence.size >= @rivals_needed
    and (@verdict == :won or @rivals_needed >= 1)
}

// Each item compares the candidate with a different rival, in the verdict's direction.
pub spec fn is_evidence_for(
  items: [Evidence],
  candidate: Int,
  verdict: Verdict,
  candidates: Int,
) -> Bool {
  (every item in items {
    item.ahead != item.behind
      and item.rival(verdict) < candidates
      and candidate == if verdict == :won { item.ahead } else { item.behind }
  })
    and every j in 0..items.size {
      every i in 0..j { items[i].rival(verdict) < items[j].rival(verdict) }
    }
}

pub spec fn are_clear(items: [Evidence]) -> Bool {
  every item in items { item.lead.low > 0.0 }
}

internal spec fn Evidence.rival(self, verdict: Verdict) -> Size {
  if verdict == :won { @behind } else { @ahead }
}

// Each winning place is put down to an earlier winner or to a rival, and nobody is counted as both.
pub spec fn Decision.accounts_for(self, places: Int) -> Bool {
  @earlier_winners.size + @rivals_needed == places
    and every item in @evidence { not @earlier_winners.has(item.ahead) }
}

pub spec fn Decision.has_rivals_besides(self, gone: [Int]) -> Bool {
  @count_rivals(gone) >= @rivals_needed
}

// How many of its rivals still count if these candidates are gone. For a winner they all do, since
// it's the one that's ahead, and each rival that goes takes a losing place with it.
internal spec fn Decision.count_rivals(self, gone: [Int]) -> Int {
  @evidence.count(item => not gone.has(item.ahead))
}

// Its rivals are just these, in this order.
internal spec fn Decision.names(self, rivals: [Size]) -> Bool {
  @evidence.size == rivals.size and every at, rival in rivals { @evidence[at].ahead == rival }
}

// If it's within the margin, it names just the rivals that it needed, and its bounds leave it no
// more than the margin ahead of any of them. For a winner, those are none.
pub spec fn Decision.keeps_to(self, margin: F64?) -> Bool {
  not @is_within_margin
    or (margin is some(most)
      and @evidence.size == @rivals_needed
      and (@verdict == :lost or @rivals_needed == 0)
      and every item in @evidence { -item.lead.low <= most })
}

// These are for claims about a list of decisions, oldest first.

pub spec fn winners_among(decisions: [Decision]) -> [Size] {
  decisions.filter(made => made.verdict == :won).map(made => made.candidate)
}

pub spec fn is_start_of(earlier: [Decision], later: [Decision]) -> Bool {
  earlier.size <= later.size and identical(later[..earlier.size], earlier)
}

// The decisions from `first` on cite just what `lead` gives.
pub spec fn cite_from(
  first: Int,
  decisions: [Decision],
  lead: pure fn(Size, Size) -> Lead,
) -> Bool {
  every at, made in decisions {
    at < first
      or every item in made.evidence { identical(item.lead, lead(item.ahead, item.behind)) }
  }
}

// The decisions from `first` on cite no bound on any of these candidates.
pub spec fn name_none_of(gone: [Size], first: Int, decisions: [Decision]) -> Bool {
  every at, made in decisions {
    at < first
      or every item in made.evidence { not gone.has(item.ahead) and not gone.has(item.behind) }
  }
}

// Each loser within the margin names each winner within it as a rival.
pub spec fn name_every_leader(decisions: [Decision]) -> Bool {
  every loser in decisions {
    every winner in decisions {
      if loser.is_within_margin
          and loser.verdict == :lost
          and winner.is_within_margin
          and winner.verdict == :won {
        any item in loser.evidence { item.ahead == winner.candidate }
      }
    }
  }
}
