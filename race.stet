// Finds the best few of several noisy candidates, to a stated confidence, in few trials.
//
// A race asks for its surviving candidates to be run on case 0, then on case 1, and so on. Each
// time that they have all completed a case, it updates the bounds on their paired differences, and
// accepts or drops those that the bounds set apart. If you give a margin, it ends as soon as no
// other survivor could be better than a leader by more than that.
//
// The confidence holds if the cases are independent draws from the workload that you care about. So
// use the case's number as a seed, or as a position in a list that you've shuffled.

pub module

part proofs/race

import ./budget { raised }
import ./decision
import ./leads
import ./ledger
import ./outcome
import ./rules
import ./standings
import ./totals
import ./truths

pub type BadRules = rules.BadRules
pub type BadWithdrawal = standings.BadWithdrawal
pub type Budget = budget.Budget
pub type BudgetLowered = budget.BudgetLowered
pub type Decision = decision.Decision
pub type Evidence = decision.Evidence
pub type Lead = leads.Lead
pub type Outcome = outcome.Outcome
pub type Refusal = ledger.Refusal
pub type Rules = rules.Rules
pub type State = outcome.State
pub type Trial = ledger.Trial
pub type Verdict = decision.Verdict

pub type Race {
  names: List<Text>,
  rules: Rules,  // With the latest budget and margin that the race accepted.
  ledger: ledger.Ledger,
  leads: leads.Leads,
  totals: totals.Totals,
  standings: standings.Standings,
  // The bounds and totals have taken in the cases 0..compared. They take them in order, since
  // taking whichever finished first would favor the quick cases.
  compared: Size,
}
  claim @ledger.scores.size == @names.size and @standings.statuses.size == @names.size
  claim @leads.candidates() == @names.size and @standings.places == @rules.winners
  claim @totals.candidates() == @names.size
  claim @ledger.is_within(@rules.budget)
  // No bound, present or cited, rests on a case that either candidate hasn't completed.
  claim every candidate, status in @standings.statuses {
    status != :racing or @ledger.has_completed(candidate, @compared)
  }
  claim every a in 0..@names.size {
    every b in 0..@names.size {
      @leads.cases(a, b) <= @compared and both_completed(@ledger, a, b, @leads.cases(a, b))
    }
  }
  claim every made in @standings.decisions {
    every item in made.evidence {
      both_completed(@ledger, item.ahead, item.behind, item.lead.cases)
    }
  }
  // The bounds are held at the stated confidence, and have taken in just the reported scores.
  claim identical(@leads.span, span_of(@rules))
    and identical(@leads.log_risk, leads.log_share_of(1.0 - @rules.confidence, @names.size))
  claim every a in 0..@names.size {
    every b in 0..@names.size {
      @leads.cases(a, b) == @leads.cases(b, a)
        and identical(@leads.seen(a, b), @ledger.differences(a, b, @leads.cases(a, b), @leads.span))
    }
  }
  // No two survivors have skipped a case.
  claim every a, a_status in @standings.statuses {
    every b, b_status in @standings.statuses {
      if a != b and a_status == :racing and b_status == :racing { @leads.cases(a, b) == @compared }
    }
  }
  // The survivors are asked for the same cases, and each gets a case before any gets the next.
  claim every a, a_status in @standings.statuses {
    every b, b_status in @standings.statuses {
      if a_status == :racing and b_status == :racing {
        @ledger.scores[a].size <= @ledger.scores[b].size + 1
      }
    }
  }
  // Each bound that's cited can be worked out again from the scores.
  claim every made in @standings.decisions {
    every item in made.evidence {
      is_from_scores(item.lead, item.ahead, item.behind, @ledger, @rules, @names.size)
    }
  }
  claim @standings.margin_decided_all_or_none()
  claim 0.0 <= @rules.margin < span_of(@rules).abs()
  // These two keep a race from stalling.
  claim @rules.cases_at_once >= 1
  claim every pub method {
    if (old self).is_up_to_date() { @is_up_to_date() }
  }
  claim every pub method {
    if (old @standings).has_losing_place() { @standings.has_losing_place() }
  }
  // Only a withdrawal changes who is withdrawn, and no new decision cites a bound on one of them.
  claim every pub method except [withdraw, withdraw_together] {
    @standings.withdrawn == old @standings.withdrawn
  }
  claim every pub method {
    decision.name_none_of(@standings.withdrawn, old @standings.decisions.size, @standings.decisions)
  }
  // No score is changed.
  claim every pub method {
    every trial: Trial {
      (old self).score(trial) is none or identical(@score(trial), (old self).score(trial))
    }
  }
  // No score is made up. Only `report` adds one, and `run` does so through it.
  claim every pub method except [report, run] {
    every trial: Trial { identical(@score(trial), (old self).score(trial)) }
  }
  // No decision is taken back, and no trial is forgotten.
  claim every pub method {
    decision.is_start_of(old @standings.decisions, @standings.decisions) and every trial: Trial {
      not (old @ledger).was_asked(trial) or @ledger.was_asked(trial)
    }
  }
  // What the caller declared stays as it was, unless they raise the budget or change the margin.
  claim every pub method {
    @names == old @names
      and identical(@rules, Rules { ..old @rules, budget: @rules.budget, margin: @rules.margin })
  }
  claim every pub method except [raise_budget] { @rules.budget == old @rules.budget }
  claim every pub method except [set_margin] { identical(@rules.margin, old @rules.margin) }
  // A race is only settled by the margin that it has, and a decided one keeps its outcome.
  claim every pub method {
    identical(@standings.settled_by, old @standings.settled_by)
      or (@rules.margin > 0.0 and identical(@standings.settled_by, some(@rules.margin)))
  }
  claim every pub method {
    if (old @standings).survivors().is_empty() { identical(@standings, old @standings) }
  }
  claim every pub method except [next_trial, run] { @ledger.spent == old @ledger.spent }
  // A caller may have no more cases than its limit, so no call can lift that.
  claim every pub method {
    (@rules.budget.cases is none) == (old @rules.budget.cases is none)
  }

// A candidate's number is its position in names.
pub fn Race.new(names: [Text], rules: Rules) -> Race fails BadRules {
  claim never panics except [Race.decide_exactly]
  claim terminates
  claim succeeds == rules.make_sense_for(names)
  claim if succeeds {
    result.names == names
      and identical(result.rules, rules)
      and result.ledger.spent == 0
      and result.standings.settled_by is none
      and result.standings.withdrawn.is_empty()
      and result.standings.has_losing_place()
      and result.is_up_to_date()
  }

  claim if succeeds {
    every trial: Trial { result.score(trial) is none }
  }

  rules.check(names)
  var race = Race {
    names,
    rules,
    ledger: ledger.Ledger.new(names.size),
    leads: leads.Leads.new(names.size, rules.span(), 1.0 - rules.confidence),
    totals: totals.Totals.new(names.size, rules.span()),
    standings: standings.Standings.new(names.size, rules.winners),
    compared: 0,
  }

  race.decide_exactly()  // If there's a place for everyone, no trial is needed.
  race
}

// Hands out a trial to run, and charges it to the budget. Returns none if the race has ended, or
// has to wait for the scores of pending trials.
pub fn Race.next_trial(edit self) -> Trial? {
  claim never panics
  claim terminates
  claim if result is some(trial) {
    (every made in @standings.decisions { made.candidate != trial.candidate })
      and not @standings.withdrawn.has(trial.candidate)
      and not (old @ledger).was_asked(trial)
      and @ledger.was_asked(trial)
      and @ledger.spent == old @ledger.spent + 1
  } else {
    identical(self, old self)
  }

  // A race that's running and has no trial to give is waiting for a score.
  claim if result is none and @is_up_to_date() and @state() == :running {
    not @pending().is_empty()
  }

  claim @ledger.spent <= old @rules.budget.trials
  claim if result is some(trial) and old @rules.budget.cases is some(cases) { trial.case < cases }
  claim if result is some(trial) { trial.case < @compared + @rules.cases_at_once }

  // A race that says it has ended asks for nothing more.
  claim if result is not none { (old self).state() == :running }

  @ledger.hand_out(@standings.survivors(), @rules.budget, @compared + @rules.cases_at_once)
}

// Takes the score of a trial that was handed out. Scores may come in any order. One that comes
// after its candidate was accepted, dropped or withdrawn is taken, but decides nothing.
pub fn Race.report(edit self, trial: Trial, score: F64) fails Refusal {
  spec worst = (old @rules).worst_score
  spec best = (old @rules).best_score
  spec is_in_range = worst <= score <= best or best <= score <= worst

  claim never panics except [Race.decide_exactly]
  claim terminates
  claim succeeds
    == (is_in_range and (old @ledger).was_asked(trial) and not (old @ledger).is_scored(trial))
  claim if fails { identical(self, old self) }
  claim (fails :out_of_range(_, _)) == not is_in_range
  claim (fails :already_scored(_)) == (is_in_range and (old @ledger).is_scored(trial))
  claim every other: Trial {
    identical(
      @score(other),
      if succeeds and other == trial { some(score) } else { (old self).score(other) },
    )
  }

  if not @rules.allows(score) { fail :out_of_range(trial, score) }
  @ledger.record(trial, score)
  @catch_up()
}

// The score that the race took for a trial, whatever has become of its candidate since. It's none
// if the race took no score for it, or has no such candidate or case.
pub fn Race.score(self, trial: Trial) -> F64? {
  claim never panics
  claim terminates
  claim (result is not none) == @ledger.is_scored(trial)
  claim identical(result, @ledger.score(trial))

  @ledger.score(trial)
}

// The trials that were handed out and whose scores the race still needs, earliest case first. A
// trial can't be skipped, as that could hide a candidate's bad cases. If one is lost, run it again.
pub fn Race.pending(self) -> List<Trial> {
  claim never panics
  claim terminates
  claim every trial in result {
    @ledger.was_asked(trial)
      and not @ledger.is_scored(trial)
      and not @standings.withdrawn.has(trial.candidate)
      and every made in @standings.decisions { made.candidate != trial.candidate }
  }

  claim every trial: Trial {
    if @ledger.was_asked(trial)
        and not @ledger.is_scored(trial)
        and @standings.statuses[trial.candidate] == :racing {
      result.has(trial)
    }
  }

  claim if @rules.budget.cases is some(cases) {
    every trial in result { trial.case < cases }
  }

  // A case may decide a candidate, and so make its later trials needless.
  claim ledger.is_in_case_order(result)

  @ledger.awaited(@standings.survivors(), @compared)
}

// Runs one trial at a time until the race ends, starting with any that are pending. If measure
// fails, its trial stays pending, so calling this again carries on from there.
pub fn Race.run<E>(edit self, measure: fn(Trial) -> F64 fails E) fails E | Refusal {
  claim if succeeds and (old self).is_up_to_date() { @state() != :running }

  while @needed_trial() is some(trial) { @report(trial, measure(trial)) }
}

// Replaces the budget with one that's at least as large, so that an unresolved race can go on.
// Deciding to do that after seeing the outcome costs no confidence. A budget that doesn't give
// `cases` keeps the race's limit on them, if it has one.
pub fn Race.raise_budget(edit self, budget: Budget) fails BudgetLowered {
  claim never panics
  claim terminates
  claim succeeds == budget.is_at_least(old @rules.budget)
  claim if succeeds { @rules.budget.trials == budget.trials } else { identical(self, old self) }
  claim @rules.budget.cases
    == if succeeds and budget.cases is not none { budget.cases } else { old @rules.budget.cases }

  @rules.budget = raised(@rules.budget, budget)
}

// Replaces the margin with any other, or with 0 for none, and tries it at once. Choosing it after
// seeing the outcome costs no confidence. It has no effect on a race that's already decided.
pub fn Race.set_margin(edit self, margin: F64) fails BadRules {
  claim never panics
  claim terminates
  claim succeeds == (0.0 <= margin < span_of(old @rules).abs())
  claim if succeeds {
    identical(@rules.margin, margin)
  } else {
    fails :margin and identical(self, old self)
  }

  // The gap that the outcome gives is a good margin, and the least that decides the race.
  claim if (old self).outcome().gap is some(gap) {
    (margin != gap or succeeds)
      and if succeeds and margin >= gap {
        @state() == :decided and every candidate in (old self).outcome().unresolved {
          (@standings.statuses[candidate] == :won) == (old self).outcome().leaders.has(candidate)
        }
      } else {
        identical(@standings, old @standings)
      }
  }

  @rules.check_margin(margin)
  @rules.margin = margin
  @try_margin()
}

// Takes an unresolved candidate out of the race, which goes on for the best of the others. Its
// trials stay charged. It's refused if a loser would be left with fewer rivals than it needed.
pub fn Race.withdraw(edit self, candidate: Int) fails BadWithdrawal {
  claim never panics except [Race.decide_exactly]
  claim terminates
  claim if (old @standings).has_losing_place() {
    succeeds == (old @standings).can_withdraw(candidate) and not (fails :too_few_left(_))
  }

  claim if succeeds {
    Size.of(candidate) is some(number)
      and @standings.withdrawn == old @standings.withdrawn + [number]
      and @is_up_to_date()
  } else {
    identical(self, old self)
  }

  claim identical(@ledger, old @ledger)

  @withdraw_together([candidate])
}

// Withdraws all of these candidates, or none of them. Each is checked in turn, as if those before
// it were gone, and nothing is decided until they all are. So none of them can win meanwhile.
pub fn Race.withdraw_together(edit self, candidates: [Int]) fails BadWithdrawal {
  claim never panics except [Race.decide_exactly]
  claim terminates
  claim succeeds == (old @standings).can_withdraw_together(candidates)
  claim if (old @standings).has_losing_place() and candidates.size == 1 {
    never (fails :too_few_left(_))
  }

  claim if succeeds and not candidates.is_empty() {
    @standings.withdrawn == old @standings.withdrawn + candidates and @is_up_to_date()
  } else {
    identical(self, old self)
  }

  claim identical(@ledger, old @ledger)

  if candidates.is_empty() { return }
  @standings.withdraw(candidates)

  // The cases that were waiting for them come last, as the bounds so far may already be enough.
  @make_decisions()
  @catch_up()
}

// The present bounds on how much better a candidate is than a rival. They stop changing once either
// is accepted, dropped or withdrawn.
pub fn Race.lead(self, candidate: Size, rival: Size) -> Lead {
  require candidate < @names.size, rival < @names.size, candidate != rival

  claim never panics
  claim terminates
  claim result.cases == @leads.cases(candidate, rival)
  claim both_completed(@ledger, candidate, rival, result.cases)
  claim is_from_scores(result, candidate, rival, @ledger, @rules, @names.size)

  @leads.get(candidate, rival)
}

pub fn Race.state(self) -> State {
  spec racing = @standings.survivors()

  claim never panics
  claim terminates
  claim (result == :decided) == racing.is_empty()
  claim result == :running or @pending().is_empty()
  claim if result == :out_of_cases {
    @rules.budget.cases is some(cases)
      and every candidate in racing { @ledger.has_completed(candidate, cases) }
  }

  claim if result == :out_of_trials and @is_up_to_date() {
    @ledger.spent + racing.size > @rules.budget.trials
  }

  survivors = @standings.survivors()
  if survivors.is_empty() { return :decided }
  if @first_pending() is not none or @ledger.upcoming(survivors, @rules.budget) is not none {
    return :running
  }

  if @rules.budget.cases == @compared { :out_of_cases } else { :out_of_trials }
}

// This may be read at any time, and as often as you like, at no cost in confidence.
pub fn Race.outcome(self) -> Outcome {
  claim never panics
  claim terminates
  claim @is_shown_by(result) and @has_gap_shown_by(result)
  claim result.trials <= @rules.budget.trials

  // It accounts for every candidate and every place.
  claim result.lists_each_candidate_once() by { standings.everyone_is_listed_once(@standings) }
  claim result.has_every_name() and result.keeps_to_places(@rules.winners)

  // Each decision is justified, by bounds that come from the reported scores.
  claim result.justifies_decisions(@rules.winners) and result.keeps_to_margin()
  claim @has_scores_behind(result.winners + result.losers)
  claim result.names_earlier_winners() by {
    // Without this, the proof is only found on some runs.
    standings.earlier_winners_come_first(@standings)
  }

  // If those bounds are true, so are the exact decisions.
  claim every truth: [Verdict] {
    if result.bounds_fit(truth, @rules.winners) { result.verdicts_fit(truth) }
  } by {
    standings.true_bounds_make_right_decisions(@standings, truth)
  }

  prove @standings.decisions.filter(made => made.verdict == :won).size
    == standings.tally(@standings.statuses, :won)
  prove if @standings.survivors().is_empty() {
    standings.tally(@standings.statuses, :won) == @rules.winners
  }

  leaders = @leaders()
  gap = @standings.gap(leaders, @leads)
  has_gap = not leaders.is_empty() and gap < @rules.width()
  Outcome {
    state: @state(),
    names: @names,
    winners: @standings.decisions.filter(made => made.verdict == :won),
    losers: @standings.decisions.filter(made => made.verdict == :lost),
    withdrawn: @standings.withdrawn,
    unresolved: @standings.survivors(),
    trials: @ledger.spent,
    margin: @standings.settled_by,
    leaders: if has_gap { leaders } else { [] },
    gap: if has_gap { gap } else { none },
    range_width: @rules.width(),
  }
}

// The survivors with the best means so far, as many as there are winning places open.
fn Race.leaders(self) -> List<Size> {
  claim @standings.could_lead(result)

  @totals.best(@standings.survivors(), @standings.open_places(:won))
}

// The trial for `run` to measure, or none if the race has ended.
fn Race.needed_trial(edit self) -> Trial? {
  // It's on the very next case to be compared, so no other score could have made it needless.
  claim if result is some(trial) {
    @pending().has(trial) and if (old self).is_up_to_date() { trial.case == @compared }
  }

  claim if result is none and (old self).is_up_to_date() { @state() != :running }

  // At most, it hands out a trial.
  claim identical(self, Race { ..old self, ledger: @ledger })
  claim @is_up_to_date() == (old self).is_up_to_date()
  claim every trial: Trial { identical(@score(trial), (old self).score(trial)) }
  claim every trial: Trial {
    not (old @ledger).was_asked(trial) or @ledger.was_asked(trial)
  }

  @first_pending() else @next_trial()
}

fn Race.first_pending(self) -> Trial? {
  claim (result is none) == @pending().is_empty()

  @ledger.first_awaited(@standings.survivors(), @compared)
}

// Compares each case that all the survivors have completed, and makes the decisions that it allows.
fn Race.catch_up(edit self) {
  claim never panics except [Race.decide_exactly]
  claim terminates
  claim @is_up_to_date() and @has_only_advanced(old self)
  claim if (old @standings).has_losing_place() { @standings.has_losing_place() }

  while @compare_next_case() {
    decreases @ledger.spent - @compared

    @make_decisions()
  }
}

// Returns false if some survivor has yet to complete the next case, or none is left.
fn Race.compare_next_case(edit self) -> Bool {
  claim identical(self, Race { ..old self, leads: @leads, totals: @totals, compared: @compared })
  claim if result {
    @compared == old @compared + 1
      and @compared <= @ledger.spent
      and not @standings.survivors().is_empty()
  } else {
    identical(self, old self) and @is_up_to_date()
  }

  survivors = @standings.survivors()
  if survivors.is_empty() { return false }
  scores = @ledger.scores_on(survivors, @compared) else return false
  @leads.add_case(survivors, scores)
  @totals.add_case(survivors, scores)
  @compared += 1
  true
}

// The order is a rule. If the margin came first, it could mark a decision that the bounds make
// exactly, and its gap could count candidates that are due to lose.
fn Race.make_decisions(edit self) {
  claim never panics except [Race.decide_exactly]
  claim terminates
  claim identical(self, Race { ..old self, standings: @standings })
  claim @has_only_advanced(old self) and @standings.has_losing_place()

  @decide_exactly()
  @try_margin()
}

// `never panics` makes an exception of this. The prover checks the closure for any two numbers, so
// it can't see that it's only given candidates.
fn Race.decide_exactly(edit self) {
  claim terminates
  claim identical(self, Race { ..old self, standings: @standings })
  claim @has_only_advanced(old self) and @standings.has_losing_place()

  @standings.decide_exactly((candidate, rival) => @leads.get(candidate, rival))
}

fn Race.try_margin(edit self) {
  spec leaders = (old self).leaders()
  spec gap = (old @standings).gap(leaders, old @leads)

  claim identical(self, Race { ..old self, standings: @standings })
  claim @has_only_advanced(old self)
  claim if (old @standings).has_losing_place() { @standings.has_losing_place() }
  claim if not leaders.is_empty() and gap <= @rules.margin {
    identical(@standings.settled_by, some(@rules.margin))
      and @rules.margin > 0.0
      and @standings.is_settled_for(leaders, old @standings)
  } else {
    identical(self, old self)
  }

  if @rules.margin > 0.0 { @standings.settle_within(@rules.margin, @leaders(), @leads) }
}

// The claims are written in terms of these definitions.

// The bounds have taken in every case that all the survivors have completed. A new race is up to
// date, and each public method leaves it so.
spec fn Race.is_up_to_date(self) -> Bool {
  (every status in @standings.statuses { status != :racing })
    or any candidate, status in @standings.statuses {
      status == :racing and not @ledger.is_scored(Trial { candidate, case: @compared })
    }
}

// At most, it has compared more cases and made more decisions, in which the withdrawn had no part.
spec fn Race.has_only_advanced(self, before: Race) -> Bool {
  earlier = before.standings
  @names == before.names
    and identical(@rules, before.rules)
    and identical(@ledger, before.ledger)
    and @standings.withdrawn == earlier.withdrawn
    and decision.is_start_of(earlier.decisions, @standings.decisions)
    and decision.name_none_of(earlier.withdrawn, earlier.decisions.size, @standings.decisions)
    and (identical(@standings.settled_by, earlier.settled_by)
      or (@rules.margin > 0.0 and identical(@standings.settled_by, some(@rules.margin))))
    and if earlier.survivors().is_empty() { identical(@standings, earlier) }
}

// The outcome has the race's own names, state, count of trials and standings.
spec fn Race.is_shown_by(self, shown: Outcome) -> Bool {
  shown.names == @names
    and shown.state == @state()
    and shown.trials == @ledger.spent
    and identical(shown.winners, @standings.decisions.filter(made => made.verdict == :won))
    and identical(shown.losers, @standings.decisions.filter(made => made.verdict == :lost))
    and shown.withdrawn == @standings.withdrawn
    and identical(shown.margin, @standings.settled_by)
}

// The outcome has the leaders and their gap, unless the race is decided or that's the whole range.
spec fn Race.has_gap_shown_by(self, shown: Outcome) -> Bool {
  gap = @standings.gap(@leaders(), @leads)
  width = span_of(@rules).abs()
  if shown.gap is some(given) {
    identical(given, gap)
      and 0.0 < given < width
      and shown.state != :decided
      and shown.leaders == @leaders()
      and @standings.could_lead(shown.leaders)
  } else {
    shown.leaders.is_empty() and (shown.state == :decided or not gap < width)
  }
}

// Each bound that these decisions cite is worked out from cases that both candidates completed.
spec fn Race.has_scores_behind(self, decisions: [Decision]) -> Bool {
  every made in decisions {
    every item in made.evidence {
      both_completed(@ledger, item.ahead, item.behind, item.lead.cases)
        and is_from_scores(item.lead, item.ahead, item.behind, @ledger, @rules, @names.size)
    }
  }
}

spec fn both_completed(trials: ledger.Ledger, a: Size, b: Size, cases: Int) -> Bool {
  trials.has_completed(a, cases) and trials.has_completed(b, cases)
}

// Whether this is just what floor.stet's formula gives for a's lead over b, from their reported
// scores, at one bound's share of the stated risk.
spec fn is_from_scores(
  lead: Lead,
  a: Size,
  b: Size,
  trials: ledger.Ledger,
  declared: Rules,
  candidates: Size,
) -> Bool {
  span = span_of(declared)
  lead.is_from(
    trials.differences(a, b, lead.cases, span),
    trials.differences(b, a, lead.cases, span),
    span,
    leads.log_share_of(1.0 - declared.confidence, candidates),
  )
}

spec fn span_of(declared: Rules) -> F64 { declared.best_score - declared.worst_score }
