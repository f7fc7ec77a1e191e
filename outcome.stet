// The result of a race, or of a race so far.

import error
import ./decision { Decision, Evidence, Verdict }
import ./truths

// Only :decided means that all of the winners are known.
pub type State = running | decided | out_of_trials | out_of_cases

// Each candidate is in exactly one of winners, losers, withdrawn and unresolved. Those in the first
// two are there at the stated confidence, whatever the state is, though some may only be within the
// margin.
pub data Outcome {
  state: State,
  names: List<Text>,
  winners: List<Decision>,  // These are in the order that they were decided, which isn't a ranking.
  losers: List<Decision>,
  withdrawn: List<Size> = [],  // In the order of their withdrawal.
  unresolved: List<Size>,
  trials: Size,  // How many were handed out.
  // The margin that settled the race, if one did.
  margin: F64? = none,
  // The unresolved candidates with the best means so far, one for each winning place that's open,
  // in the candidates' order. It's empty unless there's a gap.
  leaders: List<Size> = [],
  // The most by which another unresolved candidate could be better than a leader. It's none if the
  // race is decided, or if that's still the whole range of the scores.
  gap: F64? = none,
  // How wide the range of the scores is. Any margin has to be narrower.
  range_width: F64 = F64.infinity(),
}

// A report for people, with a line for each candidate, piece of evidence and earlier winner.
pub Outcome is Shown {
  fn text(self) -> Text {
    claim result.starts_with("Decided") == (@state == :decided)
    claim result == @lines().join("\n")

    @lines().join("\n")
  }
}

fn Outcome.lines(self) -> List<Text> {
  // The headline is long enough that a later line can't complete the word.
  claim result.size >= 1 and result[0].size >= "Decided".size
  claim result[0].starts_with("Decided") == (@state == :decided)
  claim every decision in @winners + @losers {
    every evidence in decision.evidence { result.has("  {describe_evidence(evidence, @names)}") }
  }

  claim every decision in @winners + @losers {
    every winner in decision.earlier_winners {
      result.has("  {describe_earlier_winner(winner, @names)}")
    }
  }

  claim every candidate in @withdrawn { result.has(describe_withdrawal(candidate, @names)) }

  within = if @margin is some(margin) { ", within a margin of {rounded(margin, :up)}" } else { "" }
  var lines: List<Text> = [
    "{headline(@state)} after {@trials.with_noun("trial", "trials")}{within}.",
  ]
  decisions = @winners + @losers
  for at, decision in decisions {
    invariant every earlier in decisions[..at] {
      every evidence in earlier.evidence { lines.has("  {describe_evidence(evidence, @names)}") }
    }

    invariant every earlier in decisions[..at] {
      every winner in earlier.earlier_winners {
        lines.has("  {describe_earlier_winner(winner, @names)}")
      }
    }

    lines.push(describe_verdict(decision, @names))
    if decision.rivals_needed == 0 { lines.push("  every losing place was filled") }
    for evidence in decision.evidence { lines.push("  {describe_evidence(evidence, @names)}") }
    for winner in decision.earlier_winners {
      lines.push("  {describe_earlier_winner(winner, @names)}")
    }
  }

  lines + @withdrawn.map(candidate => describe_withdrawal(candidate, @names)) + @unresolved_lines()
}

fn Outcome.unresolved_lines(self) -> List<Text> {
  claim if @gap is some(gap) { result.last() == describe_gap(gap, @range_width) }

  var lines = List<Text>()
  for candidate in @unresolved {
    lines.push("unresolved: {printed(@names[candidate])}")
    if @leaders.has(candidate) { lines.push("  leads so far") }
  }

  if @gap is some(gap) { lines.push(describe_gap(gap, @range_width)) }
  lines
}

table headline(state: State) -> Str {
  :running       => "Still running"
  :decided       => "Decided"
  :out_of_trials => "Not decided: the budget ran out"
  :out_of_cases  => "Not decided: the cases ran out"
}

fn describe_verdict(decision: Decision, names: [Text]) -> Text {
  mark = if decision.is_within_margin { " within the margin" } else { "" }
  "{decision.verdict.name}{mark}: {printed(names[decision.candidate])}"
}

fn describe_evidence(evidence: Evidence, names: [Text]) -> Text {
  lead = evidence.lead
  ahead = printed(names[evidence.ahead])
  behind = printed(names[evidence.behind])
  bounds = if lead.is_clear() {
    "{ahead} beats {behind} by {rounded(lead.low, :down)} to {rounded(lead.high, :up)}"
  } else {
    "{behind} is at most {rounded(lead.low.abs(), :up)} better than {ahead}"
  }

  "{bounds}, from {lead.cases.with_noun("case", "cases")}"
}

fn describe_earlier_winner(winner: Size, names: [Text]) -> Text {
  "{printed(names[winner])} had already won a place"
}

fn describe_withdrawal(candidate: Size, names: [Text]) -> Text {
  "withdrawn: {printed(names[candidate])}"
}

// If rounding up would suggest a margin that's refused as too wide, the gap is given in full.
fn describe_gap(gap: F64, range_width: F64) -> Text {
  short = rounded(gap, :up)
  is_allowed = short.to_float() is some(margin) and margin < range_width
  "A margin of {if is_allowed { short } else { "{gap}" }} would settle it."
}

// Without escapes, a line break in a name could start a line that reads as a verdict.
fn printed(name: Str) -> Text { error.printable(name, max_bytes: Int.max_value()) }

// A bound is rounded outward, since the nearest number could leave out the true lead.
type Rounding = down | up

// Keeps at least three significant digits, so that a bound just above 0 doesn't read as 0.
fn rounded(number: F64, rounding: Rounding) -> Text {
  exponent = number.abs().log10().floor().to_int(-9, 9) else return "{number}"
  places = max(2 - exponent, 0)
  scale = (10.0).powi(places)

  // The product is itself rounded, so its floor or ceiling could be one out.
  var units = (number * scale).round()
  if rounding == :down and units / scale > number { units -= 1.0 }
  if rounding == :up and units / scale < number { units += 1.0 }
  (units / scale).to_fixed(places)
}

// The claims of `Race.outcome` are written in terms of these definitions.

internal spec fn Outcome.lists_each_candidate_once(self) -> Bool {
  every candidate in 0..@names.size {
    @winners.count(made => made.candidate == candidate)
        + @losers.count(made => made.candidate == candidate)
        + @withdrawn.count(other => other == candidate)
        + @unresolved.count(other => other == candidate)
      == 1
  }
}

// Printing it can't panic for want of a name.
internal spec fn Outcome.has_every_name(self) -> Bool {
  (every made in @winners + @losers { made.candidate < @names.size })
    and (every candidate in @withdrawn + @unresolved { candidate < @names.size })
    and every made in @losers {
      every winner in made.earlier_winners { winner < @names.size }
    }
}

// It's decided exactly if nobody is unresolved, and then each winning place is filled.
internal spec fn Outcome.keeps_to_places(self, places: Int) -> Bool {
  (@state == :decided) == @unresolved.is_empty()
    and @winners.size <= places
    and if @state == :decided { @winners.size == places }
}

// Each decision names the rivals that it needed, and a loser still has those without the withdrawn.
internal spec fn Outcome.justifies_decisions(self, places: Int) -> Bool {
  (every made in @winners { made.verdict == :won and made.is_supported(@names.size) })
    and every made in @losers {
      made.verdict == :lost
        and made.is_supported(@names.size)
        and made.accounts_for(places)
        and made.has_rivals_besides(@withdrawn)
    }
}

// It gives a margin exactly if some decision is marked as within one, and is then decided.
internal spec fn Outcome.keeps_to_margin(self) -> Bool {
  (@margin is not none) == (any made in @winners + @losers { made.is_within_margin })
    and (@margin is none or @state == :decided)
    and every made in @winners + @losers { made.keeps_to(@margin) }
}

// A loser's earlier winners begin the list of winners, and a winner has none.
internal spec fn Outcome.names_earlier_winners(self) -> Bool {
  (every made in @winners { made.earlier_winners.is_empty() }) and every made in @losers {
    made.earlier_winners.size <= @winners.size
      and every at, winner in made.earlier_winners { winner == @winners[at].candidate }
  }
}

// These could be the true verdicts for those that weren't withdrawn, and no cited bound contradicts
// them.
internal spec fn Outcome.bounds_fit(self, truth: [Verdict], places: Int) -> Bool {
  truths.is_possible(truth, @names.size, places)
    and truths.leaves_out(truth, @withdrawn)
    and truths.cite_only_truths(@winners, truth, @withdrawn)
    and truths.cite_only_truths(@losers, truth, @withdrawn)
}

// Each winner and loser is a true one, unless it's marked as within the margin.
internal spec fn Outcome.verdicts_fit(self, truth: [Verdict]) -> Bool {
  (every made in @winners {
    made.is_within_margin or truth.get(made.candidate) == Verdict.won
  })
    and every made in @losers {
      made.is_within_margin or truth.get(made.candidate) == Verdict.lost
    }
}
