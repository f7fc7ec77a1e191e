// Who has won, lost or been withdrawn, and who is still racing, with the evidence for each
// decision. Each way of changing that has a part in standings/.

part standings/exact, standings/margin, standings/withdrawals, proofs/standings

import ./decision {
  Decision, Evidence, Verdict, are_clear, cite_from, is_evidence_for, is_start_of,
  name_every_leader, name_none_of, winners_among,
}
import ./leads { Lead, Leads }
import ./order { is_ascending }
import ./truths {
  are_right, cite_enough_truths, cite_only_truths, cite_true_bounds, fits, is_by_merit, is_possible,
  leaves_out,
}

pub type Status = racing | won | lost | withdrawn

pub type Standings {
  // How many candidates are to win.
  pub readonly places: Size,
  // Each candidate's, by its number.
  pub readonly statuses: List<Status>,
  // Oldest first.
  pub readonly decisions: List<Decision>,
  // The margin that settled the race, if one did.
  pub readonly settled_by: F64? = none,
  // In the order of their withdrawal.
  pub readonly withdrawn: List<Size> = [],
}
  claim 1 <= @places <= @statuses.size
  claim @to_win() >= 0 and @to_lose() >= 0
  // While anyone still has to lose, a winning place is open.
  claim @to_win() > 0 or @to_lose() == 0
  // Each winner and loser has one decision, and each withdrawn candidate is listed once.
  claim every candidate in @withdrawn {
    candidate < @statuses.size and @statuses[candidate] == :withdrawn
  }
  claim every made in @decisions {
    made.candidate < @statuses.size and @statuses[made.candidate] == status_for(made.verdict)
  }
  claim every candidate, status in @statuses {
    @decisions.count(made => made.candidate == candidate)
        + @withdrawn.count(other => other == candidate)
      == if status == :racing { 0 } else { 1 }
  }
  claim @decisions.count(made => made.verdict == :won) == tally(@statuses, :won)
  claim @decisions.size == tally(@statuses, :won) + tally(@statuses, :lost)
  claim @withdrawn.size == tally(@statuses, :withdrawn)
  claim every made in @decisions { made.is_supported(@statuses.size) }
  // No withdrawal leaves a decision short of rivals.
  claim every made in @decisions { made.has_rivals_besides(@withdrawn) }
  // A loser names just the winners that came before it, and a winner names none.
  claim every at, made in @decisions {
    made.earlier_winners == if made.verdict == :lost { winners_among(@decisions[..at]) } else { [] }
  }
  claim every made in @decisions { made.verdict == :won or made.accounts_for(@places) }
  claim (@settled_by is not none) == any made in @decisions { made.is_within_margin }
  claim every made in @decisions { made.keeps_to(@settled_by) }
  claim name_every_leader(@decisions)
  // Unless it's within the margin, a verdict can only be wrong if some decision has fewer true
  // bounds than the rivals that it needed.
  claim every truth: [Verdict] {
    if is_possible(truth, @statuses.size, @places)
        and leaves_out(truth, @withdrawn)
        and cite_enough_truths(@decisions, truth) {
      if @settled_by is none { agree_with(@statuses, truth) } else { are_right(@decisions, truth) }
    }
  }

pub fn Standings.new(candidates: Size, places: Size) -> Standings {
  require 1 <= places <= candidates

  claim result.places == places
    and result.statuses.size == candidates
    and result.decisions.is_empty()
    and result.settled_by is none
    and result.withdrawn.is_empty()

  Standings { places, statuses: List.filled(candidates, Status.racing), decisions: [] }
}

// The candidates that are still racing, in order.
pub fn Standings.survivors(self) -> List<Size> {
  claim every candidate in result {
    candidate < @statuses.size and @statuses[candidate] == :racing
  }

  claim every candidate, status in @statuses { status != :racing or result.has(candidate) }
  claim is_ascending(result)
  claim result.size == @to_win() + @to_lose()

  var survivors = List<Size>()
  for candidate, status in @statuses {
    invariant survivors.size == tally(@statuses[..candidate], :racing)

    if status == :racing { survivors.push(candidate) }
  }

  survivors
}

// The candidates that have won so far, in the order of their acceptance.
fn Standings.winners(self) -> List<Size> {
  @decisions.filter_map(made => if made.verdict == :won { made.candidate } else { none })
}

// How many more candidates have to win, or to lose. Each withdrawal leaves one losing place fewer.
pub fn Standings.open_places(self, verdict: Verdict) -> Int {
  claim result == if verdict == :won { @to_win() } else { @to_lose() }

  total = if verdict == :won { @places } else { @statuses.size - @withdrawn.size - @places }
  total - @statuses.count(status => status == status_for(verdict))
}

fn status_for(verdict: Verdict) -> Status {
  match verdict {
    :won => :won
    :lost => :lost
  }
}

// The claims are written in terms of these definitions.

pub spec fn tally(statuses: [Status], status: Status) -> Int {
  statuses.count(other => other == status)
}

// How many of the survivors have to win, and how many have to lose.
spec fn Standings.to_win(self) -> Int { @places - tally(@statuses, :won) }

spec fn Standings.to_lose(self) -> Int {
  @statuses.size - @places - tally(@statuses, :lost) - tally(@statuses, :withdrawn)
}

// Of those that are no longer racing, just the winners are true winners.
spec fn agree_with(statuses: [Status], truth: [Verdict]) -> Bool {
  statuses.size == truth.size
    and every i, status in statuses { status == :racing or (status == :won) == (truth[i] == :won) }
}
