// The limits on how many trials a race may hand out, and on which cases.

pub data Budget {
  // The most trials to hand out, whether or not their scores come back.
  trials: Size,
  // How many test cases there are, if they can run out. If a raised budget doesn't give this, the
  // race keeps the limit that it has.
  cases: Size? = none,
}

// A smaller budget might not cover the trials that were already handed out.
pub data BudgetLowered {}

pub BudgetLowered is Shown {
  fn text(self) -> Text { "a race's budget can't be lowered" }
}

// The budget that a race has once its caller has asked for a larger one.
pub fn raised(present: Budget, wanted: Budget) -> Budget fails BudgetLowered {
  has_fewer_cases = wanted.cases is some(now) and not (present.cases is some(was) and was <= now)
  if wanted.trials < present.trials or has_fewer_cases { fail BudgetLowered {} }
  Budget { trials: wanted.trials, cases: wanted.cases else present.cases }
}

// A budget that gives no cases keeps the other's, so it never has fewer.
pub spec fn Budget.is_at_least(self, other: Budget) -> Bool {
  @trials >= other.trials and match (@cases, other.cases) {
    (none, _) => true
    (some(_), none) => false
    (some(cases), some(other_cases)) => cases >= other_cases
  }
}
