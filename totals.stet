// Each candidate's total score, which says who has the best mean so far.
//
// The totals are exact. Rounding would let the order of the cases break a tie, and could even put
// three candidates in a circle if each pair were judged by its own differences.

import math { ExactSum }
import ./order { is_ascending }

pub type Totals {
  // It's -1 if lower scores are better, so that a higher total always is.
  direction: F64,
  totals: List<Total>,
}
  claim every pub method { @candidates() == (old self).candidates() }

// An ExactSum can be added to another but not subtracted, so its negation is kept too.
type Total { sum: ExactSum, negated: ExactSum }

// span is the best score minus the worst.
pub fn Totals.new(candidates: Size, span: F64) -> Totals {
  claim result.candidates() == candidates

  zero = Total { sum: ExactSum.new(), negated: ExactSum.new() }
  Totals { direction: span.sign(), totals: List.filled(candidates, zero) }
}

// Takes in one case, on which each of the runners got the score at the same position.
pub fn Totals.add_case(edit self, runners: [Size], scores: [F64]) {
  require runners.size == scores.size
  proved require every runner in runners { runner < @candidates() }

  for at, runner in runners {
    gain = scores[at] * @direction
    @totals[runner].sum.add(gain)
    @totals[runner].negated.add(-gain)
  }
}

// The `count` runners with the best totals, in the candidates' order. The runners have to be in
// that order too, and a tie favors the earlier one.
pub fn Totals.best(self, runners: [Size], count: Size) -> List<Size> {
  proved require count <= runners.size
  proved require every runner in runners { runner < @candidates() }
  proved require is_ascending(runners)

  claim result.size == count and every runner in result { runners.has(runner) }
  claim is_ascending(result)

  var ranked = copy runners
  ranked.sort_with((a, b) => @totals[a].exceeds(@totals[b]))
  ranked[..count].sorted()
}

fn Total.exceeds(self, other: Total) -> Bool {
  var difference = copy @sum
  difference.merge(other.negated)
  difference.value() > 0.0
}

pub spec fn Totals.candidates(self) -> Int { @totals.size }
