// Compares a race whose margin keeps changing, and whose candidates may be withdrawn, with a slow,
// plain model of the rules for both.
import race { Budget, Decision, Evidence, Race, Rules, Trial }
import random
import ./helpers { noisy_score, numbered_names }

// Scores are whole numbers from 0 to this, so ties are common and the model's totals are exact.
const width = 10

data Setup {
  seed: u32,
  candidates: Int where 2 <= it <= 6,
  winners: u8,
  cases_at_once: Int where 1 <= it <= 4,
  is_lowest_best: Bool,
  margin_tenths: Int where 0 <= it <= 40,
}

fn Setup.places(self) -> Size { 1 + Int(@winners) % (@candidates - 1) }

fn Setup.start(self, margin: F64, cases_at_once: Size) -> Race {
  (worst_score, best_score) = if @is_lowest_best { (F64(width), 0.0) } else { (0.0, F64(width)) }
  winners = @places()
  budget = Budget { trials: 9999, cases: 50 }
  rules = Rules { worst_score, best_score, budget, winners, cases_at_once, margin }
  Race.new(numbered_names(@candidates), rules)
}

fn Setup.score(self, trial: Trial) -> F64 {
  noisy_score(@seed, trial, step: 4.0, noise: 3.0).floor()
}

// It takes the bounds and the exact decisions from a race with no margin, which it feeds one case
// at a time.
data Model { setup: Setup, plain: Race, margin: F64, compared: Size = 0, settled_by: F64? = none }

fn Model.merit(self, candidate: Size) -> F64 {
  total = List.filled_by(@compared, case => @setup.score(Trial { candidate, case })).sum()
  if @setup.is_lowest_best { -total } else { total }
}

// The leaders, and then the other survivors.
fn Model.sides(self) -> (List<Size>, List<Size>) {
  outcome = @plain.outcome()
  open = @setup.places() - outcome.winners.size
  leaders = outcome.unresolved.filter(one => {
    outcome.unresolved.count(other => (@merit(other), one) > (@merit(one), other)) < open
  })

  (leaders, outcome.unresolved.filter(one => not leaders.has(one)))
}

fn Model.gap(self) -> F64? {
  (leaders, others) = @sides()
  others.flat_map(other => leaders.map(leader => @plain.lead(other, leader).high)).max()
}

fn Model.try_margin(edit self) {
  if @settled_by is none and @margin > 0.0 and @gap() is some(gap) and gap <= @margin {
    @settled_by = @margin
  }
}

// Its race with no margin has no case waiting, so that makes just the usual decisions.
fn Model.withdraw(edit self, group: [Size]) -> Bool {
  outcome = @plain.outcome()
  var gone = copy outcome.withdrawn, left = outcome.winners.size + outcome.unresolved.size
  for candidate in group {
    if @settled_by is not none or not outcome.unresolved.has(candidate) { return false }
    if gone.has(candidate) { return false }
    gone.push(candidate)
    for loser in outcome.losers {
      rivals = loser.evidence.map(evidence => evidence.ahead).filter(rival => not gone.has(rival))
      if rivals.size < loser.rivals_needed { return false }
    }

    left -= 1
    if left < @setup.places() { return false }
  }

  @plain.withdraw_together(group)
  expect @plain.outcome().withdrawn == gone
  @try_margin()
  true
}

fn Model.catch_up(edit self, scored: Set<Trial>) {
  while @settled_by is none {
    trials = @plain.outcome().unresolved.map(candidate => Trial { candidate, case: @compared })
    if trials.is_empty() or not trials.all(trial => scored.has(trial)) { return }
    for trial in trials {
      expect @plain.next_trial() == trial
      @plain.report(trial, @setup.score(trial))
    }

    @compared += 1
    @try_margin()
  }
}

fn Model.expect_to_match(self, race: Race) {
  outcome = race.outcome()
  exact = @plain.outcome()
  (leaders, others) = @sides()
  expect outcome.margin == @settled_by and outcome.withdrawn == exact.withdrawn
  if @settled_by is none {
    expect outcome.winners == exact.winners and outcome.losers == exact.losers
    expect outcome.gap == if @gap() == F64(width) { none } else { @gap() }
    expect outcome.leaders == if outcome.gap is none { [] } else { leaders }
    return
  }

  expect outcome.state == :decided and outcome.gap is none and outcome.leaders.is_empty()
  expect race.pending().is_empty()
  expect outcome.winners
    == exact.winners + leaders.map(candidate => {
      Decision { candidate, verdict: :won, rivals_needed: 0, evidence: [], is_within_margin: true }
    })

  expect outcome.losers
    == exact.losers + others.map(behind => Decision {
      candidate: behind,
      verdict: :lost,
      rivals_needed: leaders.size,
      evidence: leaders.map(ahead => Evidence { ahead, behind, lead: @plain.lead(ahead, behind) }),
      earlier_winners: exact.winners.map(made => made.candidate),
      is_within_margin: true,
    })
}

test "a race does as the model does, whenever its scores, margins and withdrawals come" (
  setup: Setup,
) {
  (withdrawal_chance, group_chance) = each((0.0, 0.0), (0.03, 0.0), (0.0, 0.1))
  margin = F64(setup.margin_tenths) / 10.0
  var race = setup.start(margin, setup.cases_at_once)
  var model = Model { setup, plain: setup.start(0.0, 1), margin }
  var rng = random.new(setup.seed), running = List<Trial>(), scored = Set<Trial>()
  loop {
    while race.next_trial() is some(trial) {
      expect model.settled_by is none
      running.push(trial)
    }

    if running.is_empty() { break }
    trial = running.swap_remove(rng.below(running.size))
    race.report(trial, setup.score(trial))
    scored.add(trial)
    model.catch_up(scored)
    model.expect_to_match(race)

    if rng.chance(0.02) {
      model.margin = [0.0, rng.float() * 3.0, race.outcome().gap else 0.0][rng.below(3)]
      race.set_margin(model.margin)
      model.try_margin()
      model.expect_to_match(race)
    }

    if rng.chance(withdrawal_chance) {
      candidate = Size(rng.below(setup.candidates + 1))
      if model.withdraw([candidate]) {
        race.withdraw(candidate)
      } else {
        expect race.withdraw(candidate) fails _
      }

      model.catch_up(scored)
      model.expect_to_match(race)
    }

    if rng.chance(group_chance) {
      group = List.filled_by(rng.below(4), _ => Size(rng.below(setup.candidates + 1)))
      if model.withdraw(group) {
        race.withdraw_together(group)
      } else {
        expect race.withdraw_together(group) fails _
      }

      model.catch_up(scored)
      model.expect_to_match(race)
    }
  }
}
