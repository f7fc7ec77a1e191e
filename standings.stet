// Who has won, lost or been withdrawn, and who is still racing, with the evidence for each
// decision. Each way of changing that has a part in standings/.

part standings/exact, standings/margin, standings/withdrawals, proofs/standings

import ./decision {
  Decision, Evidence, Verdict, are_clear, cite_from, is_evidence_for, is_start_of,
  name_every_leader, name_none_of, winners_among,
}
import ./leads { Lead, Leads }
import ./order { is_ascending }
import ./truths {
  are_right, cite_enough_truths, cite_only_truths, cite_true_bounds, fits, is_by_merit, is_possible,
  leaves_out,
}

pub type Standings {
  // How many candidates are to win.
  pub readonly places: Size,
  // The kind of place that each candidate has taken, or none if it's still racing. One that's
  // withdrawn takes a losing place with no decision, which leaves the others one fewer.
  pub readonly verdicts: List<Verdict?>,
  // Oldest first.
  pub readonly decisions: List<Decision>,
  // The margin that settled the race, if one did.
  pub readonly margin: F64? = none,
  // In the order of their withdrawal.
  pub readonly withdrawn: List<Size> = [],
}
  claim 1 <= @places <= @verdicts.size
  claim tally(@verdicts, :won) <= @places and tally(@verdicts, :lost) <= @verdicts.size - @places
  // While anyone still has to lose, a winning place is open.
  claim tally(@verdicts, :won) < @places or tally(@verdicts, :lost) == @verdicts.size - @places
  // Each verdict has one decision or one withdrawal.
  claim every candidate in @withdrawn {
    candidate < @verdicts.size and @verdicts[candidate] == Verdict.lost
  }
  claim every made in @decisions {
    made.candidate < @verdicts.size and @verdicts[made.candidate] == made.verdict
  }
  claim every candidate, verdict in @verdicts {
    @decisions.count(made => made.candidate == candidate)
        + @withdrawn.count(other => other == candidate)
      == if verdict is none { 0 } else { 1 }
  }
  claim @decisions.count(made => made.verdict == :won) == tally(@verdicts, :won)
  claim @decisions.size + @withdrawn.size == tally(@verdicts, :won) + tally(@verdicts, :lost)
  claim every made in @decisions { made.is_supported(@verdicts.size) }
  // No withdrawal leaves a decision short of rivals.
  claim every made in @decisions { made.has_rivals_besides(@withdrawn) }
  // A loser names just the winners that came before it, and a winner names none.
  claim every at, made in @decisions {
    made.earlier_winners == if made.verdict == :lost { winners_among(@decisions[..at]) } else { [] }
  }
  claim every made in @decisions { made.verdict == :won or made.accounts_for(@places) }
  claim (@margin is not none) == any made in @decisions { made.is_within_margin }
  claim every made in @decisions { made.keeps_to(@margin) }
  claim name_every_leader(@decisions)
  // Unless it's within the margin, a verdict can only be wrong if some decision has fewer true
  // bounds than the rivals that it needed.
  claim every truth: [Verdict] {
    if is_possible(truth, @verdicts.size, @places)
        and leaves_out(truth, @withdrawn)
        and cite_enough_truths(@decisions, truth) {
      if @margin is none { agree_with(@verdicts, truth) } else { are_right(@decisions, truth) }
    }
  }

pub fn Standings.new(candidates: Size, places: Size) -> Standings {
  require 1 <= places <= candidates

  claim result.places == places
    and result.verdicts.size == candidates
    and result.decisions.is_empty()
    and result.margin is none
    and result.withdrawn.is_empty()

  Standings { places, verdicts: List<Verdict?>.filled(candidates, none), decisions: [] }
}

// The candidates that are still racing, in order.
pub fn Standings.survivors(self) -> List<Size> {
  claim every candidate in result { candidate < @verdicts.size and @verdicts[candidate] is none }
  claim every candidate, verdict in @verdicts { verdict is not none or result.has(candidate) }
  claim is_ascending(result)
  claim result.size == @verdicts.size - tally(@verdicts, :won) - tally(@verdicts, :lost)

  var survivors = List<Size>()
  for candidate, verdict in @verdicts {
    if verdict is none { survivors.push(candidate) }
  }

  survivors
}

// The candidates that have won so far, in the order of their acceptance.
fn Standings.winners(self) -> List<Size> {
  @decisions.filter_map(made => if made.verdict == :won { made.candidate } else { none })
}

// How many more candidates have to win, or to lose.
pub fn Standings.open_places(self, verdict: Verdict) -> Int {
  total = if verdict == :won { @places } else { @verdicts.size - @places }
  total - @verdicts.count(other => other == verdict)
}

// The claims are written in terms of these definitions.

pub spec fn tally(verdicts: [Verdict?], verdict: Verdict) -> Int {
  verdicts.count(other => other == verdict)
}

spec fn agree_with(verdicts: [Verdict?], truth: [Verdict]) -> Bool {
  verdicts.size == truth.size
    and every i, verdict in verdicts { verdict is none or verdict == truth[i] }
}
