// Confidence bounds on how far each candidate is ahead of each other one.

import ./floor { Floor, lower_bound, total_of }
import ./order { is_ascending }

// How much better one candidate's score is than a rival's on average, in the scores' own units. A
// positive lead is in the candidate's favor, even if lower scores are better.
pub data Lead {
  cases: Size,  // It's measured on the cases 0..cases.
  mean: F64,    // The lead that was seen on those cases, or 0 if there are none.
  low: F64,     // The true lead is from low to high, at the race's confidence.
  high: F64,
}

// Whether the bounds show that the candidate is better than its rival.
pub fn Lead.is_clear(self) -> Bool { @low > 0.0 }

pub type Leads {
  // The best score minus the worst. Dividing a difference by it gives a lead from -1 to 1.
  pub readonly span: F64,
  pub readonly log_risk: F64,
  // floors[a][b] is a lower bound on a's lead over b, and so an upper bound on b's lead over a.
  floors: List<List<Floor>>,
}
  claim every row in @floors { row.size == @floors.size }
  claim every row in @floors {
    every floor in row {
      identical(floor.value, lower_bound(floor.numbers, @log_risk))
    }
  }
  claim every pub method { @candidates() == (old self).candidates() }

// risk is the chance that any bound is ever wrong. It's split evenly among them.
pub fn Leads.new(candidates: Size, span: F64, risk: F64) -> Leads {
  claim result.candidates() == candidates
  claim every a: Size, b: Size { result.cases(a, b) == 0 }
  claim identical(result.span, span) and identical(result.log_risk, log_share_of(risk, candidates))

  Leads {
    span,
    log_risk: (risk / (F64(candidates) * F64(candidates - 1))).ln(),
    floors: List.filled(candidates, List.filled(candidates, Floor.new())),
  }
}

// Takes in one case, on which each of the runners got the score at the same position.
pub fn Leads.add_case(edit self, runners: [Size], scores: [F64]) {
  require runners.size == scores.size
  proved require every runner in runners { runner < @candidates() }
  proved require every a: Size, b: Size { @cases(a, b) < Size.largest() }
  proved require is_ascending(runners)

  claim every a: Size, b: Size {
    @cases(a, b) == (old self).cases(a, b) + Int(a != b and runners.has(a) and runners.has(b))
  }

  claim identical(@span, old @span) and identical(@log_risk, old @log_risk)
  claim every a: Size, b: Size { is_start_of((old self).seen(a, b), @seen(a, b)) }
  claim every i, a in runners {
    every j, b in runners {
      i == j or identical(@seen(a, b), (old self).seen(a, b) + [(scores[i] - scores[j]) / @span])
    }
  }

  for i, candidate in runners {
    invariant every a: Size, b: Size {
      @cases(a, b)
        == (old self).cases(a, b) + Int(a != b and runners[..i].has(a) and runners.has(b))
    }

    spec before = self
    for j, rival in runners {
      invariant every a: Size, b: Size {
        @cases(a, b) == before.cases(a, b) + Int(a != b and a == candidate and runners[..j].has(b))
      }

      if i != j {
        @floors[candidate][rival].add((scores[i] - scores[j]) / @span, @log_risk)
      }
    }
  }
}

pub fn Leads.get(self, candidate: Size, rival: Size) -> Lead {
  require candidate < @floors.size, rival < @floors.size

  claim result.cases == @cases(candidate, rival)
  claim result.is_from(@seen(candidate, rival), @seen(rival, candidate), @span, @log_risk)

  floor = @floors[candidate][rival]
  width = @span.abs()
  Lead {
    cases: floor.count,
    mean: if floor.count == 0 { 0.0 } else { floor.total / F64(floor.count) * width },
    low: floor.value * width,
    high: -@floors[rival][candidate].value * width,
  }
}

// The claims are written in terms of these definitions.

pub spec fn Leads.candidates(self) -> Int { @floors.size }

// How many cases the bound on a's lead over b has taken in.
pub spec fn Leads.cases(self, a: Size, b: Size) -> Int {
  if a < @floors.size and b < @floors[a].size { @floors[a][b].count } else { 0 }
}

// The differences that it has taken in, as fractions of the span.
pub spec fn Leads.seen(self, a: Size, b: Size) -> [F64] {
  if a < @floors.size and b < @floors[a].size { @floors[a][b].numbers } else { [] }
}

// Whether these are the bounds that a stream of gains gives. `losses` is the rival's view of it.
pub spec fn Lead.is_from(self, gains: [F64], losses: [F64], span: F64, log_risk: F64) -> Bool {
  @cases == gains.size
    and identical(@low, lower_bound(gains, log_risk) * span.abs())
    and identical(@high, -lower_bound(losses, log_risk) * span.abs())
    and identical(@mean, if @cases == 0 { 0.0 } else { total_of(gains) / F64(@cases) * span.abs() })
}

// The logarithm of one bound's share of the risk. There's a bound for each ordered pair.
pub spec fn log_share_of(risk: F64, candidates: Size) -> F64 {
  (risk / (F64(candidates) * F64(candidates - 1))).ln()
}

spec fn is_start_of(earlier: [F64], later: [F64]) -> Bool {
  earlier.size <= later.size and identical(later[..earlier.size], earlier)
}
