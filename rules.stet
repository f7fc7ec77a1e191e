// What a caller declares before a race begins.

import ./budget { Budget }

pub data Rules {
  // The range that every score lies in. If lower scores are better, best_score is the lower one.
  // A narrower range decides the race sooner.
  worst_score: F64,
  best_score: F64,
  budget: Budget,
  // How many of the candidates to pick.
  winners: Size = 1,
  // The chance that all of the race's bounds and decisions are right is at least this.
  confidence: F64 = 0.95,
  // How many cases may be under way. More keeps more workers busy, but may spend trials on a
  // candidate that's about to be dropped.
  cases_at_once: Size = 1,
  // How small a difference doesn't matter, in the scores' own units. 0 means that there's no
  // margin.
  margin: F64 = 0.0,
}

// Why a race can't be held.
pub type BadRules =
  | winners
  | score_range
  | confidence
  | cases_at_once
  | repeated_name(Text)
  | margin

pub BadRules is Shown {
  fn text(self) -> Text {
    match self {
      :winners => "winners must be from 1 to the number of candidates"
      :score_range => "worst_score and best_score must differ by a finite amount, above 2.3e-308"
      :confidence => "confidence must be above 0 and below 1"
      :cases_at_once => "cases_at_once must be at least 1"
      :repeated_name(name) => "two candidates are named {name}"
      :margin => "margin must be at least 0, and narrower than the range of the scores"
    }
  }
}

pub fn Rules.check(self, names: [Text]) fails BadRules {
  claim succeeds == @make_sense_for(names)

  if not 1 <= @winners <= names.size { fail :winners }

  // A bound is a fraction of the range, so a subnormal range could round it past the true lead.
  if not @span().is_finite() or @span().abs() < F64.smallest_normal() { fail :score_range }
  if not 0.0 < @confidence < 1.0 { fail :confidence }
  if @cases_at_once == 0 { fail :cases_at_once }

  // A report couldn't say which of the two it meant.
  var seen = Set<Text>()
  for at, name in names {
    invariant every other: Text { seen.has(other) == names[..at].has(other) }

    if seen.has(name) { fail :repeated_name(name) }
    seen.add(name)
  }

  @check_margin(@margin)
}

// A margin as wide as the range would settle a race before its first trial.
pub fn Rules.check_margin(self, margin: F64) fails BadRules {
  if not 0.0 <= margin < @width() { fail :margin }
}

// This is negative if lower scores are better.
pub fn Rules.span(self) -> F64 { @best_score - @worst_score }

pub fn Rules.width(self) -> F64 { @span().abs() }

pub fn Rules.allows(self, score: F64) -> Bool {
  @worst_score <= score <= @best_score or @best_score <= score <= @worst_score
}

pub spec fn Rules.make_sense_for(self, names: [Text]) -> Bool {
  span = @best_score - @worst_score
  1 <= @winners <= names.size
    and span.is_finite()
    and span.abs() >= F64.smallest_normal()
    and 0.0 < @confidence < 1.0
    and @cases_at_once >= 1
    and 0.0 <= @margin < span.abs()
    and every j in 0..names.size {
      every i in 0..j { names[i] != names[j] }
    }
}
