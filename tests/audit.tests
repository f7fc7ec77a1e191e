// Plays several workers that take trials and finish them in any order, and checks the race's rules
// from the outside, with only the workers' own records.
import race { Budget, Decision, Evidence, Lead, Outcome, Race, Rules, Trial }
import random
import ./helpers { candidates, noisy_score, numbered_names }

table Confidence | chance: F64 {
  low            | 0.8
  high           | 0.999
  even           | 0.5
  extreme        | 0.999_999_999
}

// Scores run from -10 to 10 of these. Each is a power of two, so that scaling rounds nothing.
table Unit | size: F64 {
  one      | 1.0
  tiny     | 0.0009765625
  huge     | 1073741824.0
}

data Setup {
  seed: u32,
  candidates: Int where 2 <= it <= 8,
  winners: u8,
  workers: Int where 1 <= it <= 12,
  cases_at_once: Int where 1 <= it <= 4,
  trials_short: Int where 0 <= it <= 511,
  cases_short: u8?,
  is_lowest_best: Bool,
  confidence: Confidence,
  unit: Unit,
}

// Generated numbers lean toward 0, so the budgets count down from sizes that decide most races.
fn Setup.rules(self) -> Rules {
  best_score = @unit.size * if @is_lowest_best { -10.0 } else { 10.0 }
  Rules {
    worst_score: -best_score,
    best_score,
    budget: Budget {
      trials: 511 - @trials_short,
      cases: @cases_short.map(short => Size(63 - Int(short) / 4)),
    },
    winners: 1 + Int(@winners) % @candidates,
    confidence: @confidence.chance,
    cases_at_once: @cases_at_once,
  }
}

fn Setup.start(self) -> Race { Race.new(numbered_names(@candidates), @rules()) }

fn Setup.score(self, trial: Trial) -> F64 {
  (noisy_score(@seed, trial, levels: 5, step: 4.0, noise: 4.0) - 10.0) * @unit.size
}

// The bound that README.md describes, worked out afresh.
fn plain_lower_bound(setup: Setup, leads: [F64]) -> F64 {
  risk = (1.0 - setup.confidence.chance) / F64(setup.candidates * (setup.candidates - 1))
  var bound = -20.0, stake = 0.95
  for rank in 1..=14 {
    var wealth = risk / F64(rank * (rank + 1))
    for lead in leads { wealth *= 1.0 + stake * lead / 20.0 }
    bound = max(bound, 20.0 * wealth.ln() / stake / F64(leads.size))
    stake *= 0.6
  }

  bound
}

fn audit_lead(setup: Setup, scored: Map<Trial, F64>, candidate: Size, rival: Size, lead: Lead) {
  unit = setup.unit.size
  var leads = List<F64>()
  for case in 0..lead.cases {
    own = scored.get(Trial { candidate, case }) else panic("not completed")
    other = scored.get(Trial { candidate: rival, case }) else panic("not completed")
    leads.push((if setup.is_lowest_best { other - own } else { own - other }) / unit)
  }

  expect (lead.low / unit).is_near(plain_lower_bound(setup, leads), 1e-9)
  expect (lead.high / unit).is_near(-plain_lower_bound(setup, leads.map(each => -each)), 1e-9)
  expect (lead.mean / unit).is_near(leads.sum() / F64(max(leads.size, 1)), 1e-9)
}

fn audit_evidence(setup: Setup, scored: Map<Trial, F64>, evidence: Evidence) {
  expect evidence.lead.low > 0.0
  audit_lead(setup, scored, evidence.ahead, evidence.behind, evidence.lead)
}

// Checks the decisions that one score or withdrawal led to.
fn audit_change(setup: Setup, scored: Map<Trial, F64>, before: Outcome, after: Outcome) {
  expect after.winners[..before.winners.size] == before.winners
  expect after.losers[..before.losers.size] == before.losers
  for decision in after.winners[before.winners.size..] + after.losers[before.losers.size..] {
    for evidence in decision.evidence {
      subject = if decision.verdict == :won { evidence.ahead } else { evidence.behind }
      expect subject == decision.candidate
      expect not after.withdrawn.has(evidence.ahead) and not after.withdrawn.has(evidence.behind)
      audit_evidence(setup, scored, evidence)
    }
  }

  for loser in after.losers[before.losers.size..] {
    rivals = loser.evidence.map(evidence => evidence.ahead)
    expect not rivals.is_empty()
    expect Set.of(rivals + candidates(after.winners)).size >= setup.rules().winners

    earlier = loser.earlier_winners
    expect earlier.size >= before.winners.size
    expect earlier == candidates(after.winners)[..earlier.size]
    expect earlier.size + loser.rivals_needed == setup.rules().winners
    expect not rivals.any(rival => earlier.has(rival))
  }
}

// Checks a race that has no trial to give and none under way.
fn audit_end(setup: Setup, scored: Map<Trial, F64>, race: Race) {
  rules = setup.rules()
  result = race.outcome()
  everyone = candidates(result.winners + result.losers) + result.withdrawn + result.unresolved
  expect everyone.sorted() == List.filled_by(setup.candidates, n => Size(n))
  expect result.state != :running and result.trials <= rules.budget.trials
  expect (result.state == :decided) == (result.winners.size == rules.winners)
  expect (result.state == :decided) == result.unresolved.is_empty()
  if result.state == :out_of_trials {
    expect result.trials + result.unresolved.size > rules.budget.trials
  }

  for candidate in everyone {
    for rival in everyone.filter(other => other != candidate) {
      audit_lead(setup, scored, candidate, rival, race.lead(candidate, rival))
    }
  }
}

fn has_trial_to_give(take race: Race) -> Bool { race.next_trial() is not none }

// Plays a race to its end, and audits each step. A step is a try at withdrawing someone, with this
// chance, or else the score of any trial that's under way.
fn audit_workers(setup: Setup, withdrawal_chance: F64) -> Outcome {
  var race = setup.start(), rng = random.new(setup.seed), gone = List<Size>()
  var asked = Set<Trial>(), running = List<Trial>(), scored = Map<Trial, F64>()
  loop {
    waiting = race.outcome()
    while running.size < setup.workers and race.next_trial() is some(trial) {
      expect waiting.state == :running and waiting.unresolved.has(trial.candidate)
      expect not asked.has(trial) and not gone.has(trial.candidate)
      expect setup.rules().budget.cases != trial.case
      asked.add(trial)
      running.push(trial)
    }

    before = race.outcome()
    needed = running.filter(trial => waiting.unresolved.has(trial.candidate))
    expect before == Outcome { ..waiting, trials: asked.size, withdrawn: gone }
    expect Set.of(race.pending()) == Set.of(needed)

    // A withdrawal frees no worker, so it can leave them all busy with trials that aren't needed.
    expect (race.state() == :running)
      == (not needed.is_empty() or (not gone.is_empty() and has_trial_to_give(race)))
    if running.is_empty() { break }

    if rng.chance(withdrawal_chance) {
      candidate = Size(rng.below(setup.candidates))
      race.withdraw(candidate) catch _ {
        expect race.outcome() == before
        continue
      }

      gone.push(candidate)
    } else {
      trial = running.swap_remove(rng.below(running.size))
      scored[trial] = setup.score(trial)
      race.report(trial, setup.score(trial))
    }

    audit_change(setup, scored, before, race.outcome())
  }

  audit_end(setup, scored, race)
  race.outcome()
}

test "workers that finish in any order see every rule kept" (setup: Setup) {
  result = audit_workers(setup, withdrawal_chance: 0.0)

  // Workers can use more of the budget, but they can't change a decision.
  var alone = setup.start()
  alone.run(trial => setup.score(trial))
  expect alone.outcome().winners[..result.winners.size] == result.winners
  expect alone.outcome().losers[..result.losers.size] == result.losers
}

test "workers see every rule kept while candidates are withdrawn" (setup: Setup) {
  _ = audit_workers(setup, withdrawal_chance: 0.02)
}

data Lost {}

// `run` is the only caller of a costly `measure`, so this counts the calls that it makes.
test "run measures each trial once, within each budget, and never for a decided candidate" (
  setup: Setup,
  extra: u8,
  lost_call: u8,
) {
  first = setup.rules().budget
  raised = Budget {
    trials: first.trials + extra,
    cases: first.cases.map(cases => cases + extra / 8),
  }

  var race = setup.start(), by_hand = setup.start(), measured = Set<Trial>(), calls = 0
  for budget in [first, raised] {
    race.raise_budget(budget)
    by_hand.raise_budget(budget)
    while race.state() == :running {
      race.run(trial => {
        calls += 1
        if calls == lost_call { fail Lost {} }
        expect not measured.has(trial) and by_hand.outcome().unresolved.has(trial.candidate)
        expect measured.size < budget.trials and trial.case < (budget.cases else Int.max_value())
        measured.add(trial)
        expect by_hand.next_trial() == trial
        by_hand.report(trial, setup.score(trial))
        setup.score(trial)
      }) catch _ {
        expect calls == lost_call
      }
    }

    expect by_hand.next_trial() is none and race.outcome() == by_hand.outcome()
    expect race.outcome().trials == measured.size
  }
}

// Workers take trials and score some of them, and are then lost with the rest.
fn Setup.abandoned(self, cases_at_once: Size, steps: Int) -> Race {
  var race = Race.new(numbered_names(@candidates), Rules { ..@rules(), cases_at_once })
  var rng = random.new(@seed), running = List<Trial>()
  for _ in 0..steps {
    while race.next_trial() is some(trial) { running.push(trial) }
    if running.is_empty() { break }
    trial = running.swap_remove(rng.below(running.size))
    race.report(trial, @score(trial))
  }

  race
}

test "finishing what workers left takes no trial that a race without them would skip" (
  setup: Setup,
  steps: u8,
) {
  var alone = setup.start(), needed = Set<Trial>()
  alone.run(trial => {
    needed.add(trial)
    setup.score(trial)
  })

  var by_run = setup.abandoned(Size(each(setup.cases_at_once, 40)), steps), by_hand = copy by_run
  by_run.run(trial => {
    expect needed.has(trial)
    setup.score(trial)
  })

  while by_hand.pending().first() is some(trial) {
    expect needed.has(trial)
    by_hand.report(trial, setup.score(trial))
  }
}
