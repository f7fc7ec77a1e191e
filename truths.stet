// What it means for bounds and decisions to be right. A race never knows the true verdicts or the
// true means, so these are only for claims, which have to hold whatever the truth is.

import ./decision { Decision, Evidence, Verdict }

// Whether this could be the right verdict for each candidate.
pub spec fn is_possible(truth: [Verdict], candidates: Int, places: Int) -> Bool {
  truth.size == candidates and truth.count(verdict => verdict == :won) == places
}

// The true winners are all among the candidates that weren't withdrawn.
pub spec fn leaves_out(truth: [Verdict], withdrawn: [Size]) -> Bool {
  every candidate in withdrawn { truth.get(candidate) == Verdict.lost }
}

// It doesn't put a true loser ahead of a true winner.
pub spec fn fits(item: Evidence, truth: [Verdict]) -> Bool {
  not (truth.get(item.ahead) == Verdict.lost and truth.get(item.behind) == Verdict.won)
}

// None of the decisions' bounds puts a true loser ahead of a true winner. Those of a decision
// within the margin aren't asked about, and a withdrawn candidate may be ahead of anyone.
pub spec fn cite_only_truths(decisions: [Decision], truth: [Verdict], withdrawn: [Size]) -> Bool {
  every made in decisions {
    made.is_within_margin
      or every item in made.evidence { withdrawn.has(item.ahead) or fits(item, truth) }
  }
}

// Each decision has as many bounds that fit the truth as it needed, or is within the margin.
pub spec fn cite_enough_truths(decisions: [Decision], truth: [Verdict]) -> Bool {
  every made in decisions {
    made.is_within_margin or made.evidence.count(item => fits(item, truth)) >= made.rivals_needed
  }
}

// Each decision that isn't within the margin has the true verdict.
pub spec fn are_right(decisions: [Decision], truth: [Verdict]) -> Bool {
  every made in decisions {
    made.is_within_margin or truth.get(made.candidate) == made.verdict
  }
}

// Whether the true verdicts go to the candidates with the best true means, of those that weren't
// withdrawn. The means are whole numbers of a unit that can be as fine as you like, and higher is
// better.
pub spec fn is_by_merit(truth: [Verdict], means: [Int], withdrawn: [Size]) -> Bool {
  truth.size == means.size and every a in 0..truth.size {
    every b in 0..truth.size {
      if truth[a] == :won and truth[b] == :lost and not withdrawn.any(gone => gone == b) {
        means[a] >= means[b]
      }
    }
  }
}

// Whether the true means bear out what the cited bounds say. `slack` is the margin in the means'
// unit, and is 0 if no margin settled the race.
pub spec fn cite_true_bounds(
  decisions: [Decision],
  margin: F64?,
  means: [Int],
  slack: Int,
) -> Bool {
  every made in decisions {
    every item in made.evidence {
      item.ahead < means.size
        and item.behind < means.size
        and (if item.lead.low > 0.0 { means[item.ahead] > means[item.behind] })
        and if margin is some(most) and -item.lead.low <= most {
          means[item.behind] - means[item.ahead] <= slack
        }
    }
  }
}
