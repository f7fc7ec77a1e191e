// Confidence bounds on how far each candidate is ahead of each other one.

import ./floor { Floor }

// How much better one candidate's score is than a rival's on average, in the scores' own units. A
// positive lead is in the candidate's favor, even if lower scores are better.
pub data Lead {
  cases: Size,  // It's measured on the cases 0..cases.
  mean: F64,    // The lead that was seen on those cases, or 0 if there are none.
  low: F64,     // The true lead is from low to high, at the race's confidence.
  high: F64,
}

// Whether the bounds show that the candidate is better than its rival.
pub fn Lead.is_clear(self) -> Bool { @low > 0.0 }

pub type Leads {
  // The best score minus the worst. Dividing a difference by it gives a lead from -1 to 1.
  span: F64,
  log_risk: F64,
  // floors[a][b] is a lower bound on a's lead over b, and so an upper bound on b's lead over a.
  floors: List<List<Floor>>,
}
  claim every row in @floors { row.size == @floors.size }
  claim every pub method { @candidates() == (old self).candidates() }

// risk is the chance that any bound is ever wrong. It's split evenly among them.
pub fn Leads.new(candidates: Size, span: F64, risk: F64) -> Leads {
  claim result.candidates() == candidates
  claim every a: Size, b: Size { result.cases(a, b) == 0 }

  Leads {
    span,
    log_risk: (risk / (F64(candidates) * F64(candidates - 1))).ln(),
    floors: List.filled(candidates, List.filled(candidates, Floor.new())),
  }
}

// Takes in one case, on which each of the runners got the score at the same position.
pub fn Leads.add_case(edit self, runners: [Size], scores: [F64]) {
  require runners.size == scores.size
  proved require every j in 0..runners.size {
    every i in 0..j { runners[i] < runners[j] }
  }

  claim every a: Size, b: Size {
    @cases(a, b) == (old self).cases(a, b) + Int(a != b and runners.has(a) and runners.has(b))
  }

  for i, candidate in runners {
    invariant every a: Size, b: Size {
      @cases(a, b)
        == (old self).cases(a, b) + Int(a != b and runners[..i].has(a) and runners.has(b))
    }

    spec before = self
    for j, rival in runners {
      invariant every a: Size, b: Size {
        @cases(a, b) == before.cases(a, b) + Int(a != b and a == candidate and runners[..j].has(b))
      }

      if i != j {
        @floors[candidate][rival].add((scores[i] - scores[j]) / @span, @log_risk)
      }
    }
  }
}

pub fn Leads.get(self, candidate: Size, rival: Size) -> Lead {
  claim result.cases == @cases(candidate, rival)

  floor = @floors[candidate][rival]
  width = @span.abs()
  Lead {
    cases: floor.count,
    mean: if floor.count == 0 { 0.0 } else { floor.total / F64(floor.count) * width },
    low: floor.value * width,
    high: -@floors[rival][candidate].value * width,
  }
}

pub spec fn Leads.candidates(self) -> Int { @floors.size }

// How many cases the bound on a's lead over b has taken in.
pub spec fn Leads.cases(self, a: Size, b: Size) -> Int {
  if a < @floors.size and b < @floors[a].size { @floors[a][b].count } else { 0 }
}
