// Withdraws several candidates together, as a caller would.
import race { BadWithdrawal, Outcome, Race, Rules, Trial }
import random
import ./helpers { letters, noisy_score, numbered_names, steady_race, with_trials }

test "the margin can't give the place to one of those that have to go" {
  (first, second) = each((0, 1), (1, 0))
  var race = steady_race(Rules { ..with_trials(120), margin: 0.1 }, [0.5, 0.5, 0.45])
  expect race.state() == :out_of_trials

  race.withdraw_together([first, second])
  expect "{race.outcome()}" == """
    Decided after 120 trials.
    won: c
      every losing place was filled
    withdrawn: {letters[first]}
    withdrawn: {letters[second]}
    """
}

test "the cases that were waiting can't give the place to one of those that have to go" {
  var race = Race.new(letters[..4], Rules { ..with_trials(160), cases_at_once: 40 })
  while race.next_trial() is some(trial) {
    if trial.candidate != 0 { race.report(trial, [1.0, 0.5, 0.0][trial.candidate - 1]) }
  }

  race.withdraw_together([0, 1])
  expect race.pending().is_empty()
  expect "{race.outcome()}" == """
    Decided after 160 trials.
    won: c
      every losing place was filled
    lost: d
      c beats d by 0.00294 to 1.00, from 16 cases
    withdrawn: a
    withdrawn: b
    """
}

test "if a loser needs the second as a rival, the first isn't withdrawn either" {
  var race = steady_race(with_trials(64), [0.55, 0.55, 0.3, 0.0])
  before = race.outcome()
  expect "{before}".lines()[..4] == [
    "Not decided: the budget ran out after 63 trials.",
    "lost: d",
    "  a beats d by 0.00922 to 1.00, from 15 cases",
    "  b beats d by 0.00922 to 1.00, from 15 cases",
  ]

  expect race.withdraw_together([0, 1]) fails :needed_as_rival(1, 3)
  expect race.outcome() == before
  expect race.withdraw(0) succeeds
}

test "the first refusal is the answer, and nobody is withdrawn" {
  var race = Race.new(letters[..3], with_trials(120))
  expect race.withdraw_together([0, 1, 2]) fails :too_few_left(2)
  expect race.withdraw_together([0, 0]) fails :already_withdrawn(0)
  expect race.withdraw_together([0, 3]) fails :no_such_candidate(3)
  expect race.withdraw_together([0, -1, 0]) fails :no_such_candidate(-1)
  expect race.withdraw_together([0, 1, 2, 3]) fails :too_few_left(2)
  expect race.withdraw_together([]) succeeds
  expect race.state() == :running and race.outcome().unresolved == [0, 1, 2]
  expect race.next_trial() == Trial { candidate: 0, case: 0 }
}

test "leaving too few is only the reason if there's no other" {
  var race = steady_race(with_trials(45), [0.5, 0.5, 0.0])
  expect race.withdraw_together([0, 1]) fails :needed_as_rival(1, 2)
  expect race.withdraw_together([0, 2]) fails :already_lost(2)
  expect race.withdraw_together([0, 0]) fails :already_withdrawn(0)
}

test "a winner counts among those that are left" {
  var race = steady_race(Rules { ..with_trials(100), winners: 2 }, [1.0, 0.5, 0.5])
  expect race.withdraw_together([1, 0]) fails :already_won(0)
  expect race.withdraw_together([1, 2]) fails :too_few_left(2)
  expect race.withdraw_together([1]) succeeds
}

test "naming nobody changes nothing, even in a decided race" {
  var race = steady_race(with_trials(120), [1.0, 0.0])
  before = race.outcome()
  race.withdraw_together([])
  expect before.state == :decided and race.outcome() == before
}

expect "{BadWithdrawal.too_few_left(2)}"
  == "withdrawing candidate 2 too would leave fewer candidates than winning places"

data Setup {
  seed: u32,
  candidates: Int where 2 <= it <= 7,
  winners: u8,
  cases_at_once: Int where 1 <= it <= 30,
  margin_tenths: Int where 0 <= it <= 3,
}

fn Setup.places(self) -> Size { 1 + Int(@winners) % (@candidates - 1) }

// Plays a race whose scores come back in any order. Now and then, it gives `check` the race so far
// and a few numbers, which are mostly those of unresolved candidates.
fn Setup.play(self, check: fn(Race, [Int])) {
  rules = Rules {
    ..with_trials(200),
    winners: @places(),
    cases_at_once: @cases_at_once,
    margin: F64(@margin_tenths) / 10.0,
  }

  var race = Race.new(numbered_names(@candidates), rules)
  var rng = random.new(@seed), running = List<Trial>()
  loop {
    while race.next_trial() is some(trial) { running.push(trial) }
    if running.is_empty() or rng.chance(0.1) {
      var group = race.outcome().unresolved.map(candidate => Int(candidate))
      if rng.chance(0.3) { group.push(rng.between(-1, @candidates)) }
      rng.shuffle(edit group)
      check(race, group[..rng.between(0, group.size)])
    }

    if running.is_empty() { return }
    trial = running.swap_remove(rng.below(running.size))
    race.report(trial, noisy_score(@seed, trial))
    if rng.chance(0.005) {
      race.withdraw(rng.below(@candidates)) catch _ {}
    }
  }
}

// They're different and unresolved, the rest can fill the places, and each loser is still a loser.
fn can_all_go(outcome: Outcome, places: Size, group: [Int]) -> Bool {
  leaving = outcome.unresolved.filter(candidate => group.has(candidate))
  gone = outcome.withdrawn + leaving
  leaving.size == group.size
    and outcome.winners.size + outcome.unresolved.size - leaving.size >= places
    and outcome.losers.all(loser => {
      loser.evidence.count(item => not gone.has(item.ahead)) >= loser.rivals_needed
    })
}

test "a group that can go does, with no part in what's decided, and any other changes nothing" (
  setup: Setup,
) {
  setup.play((race, group) => {
    var tried = copy race
    before = race.outcome()
    if not can_all_go(before, setup.places(), group) {
      expect tried.withdraw_together(group) fails _
      expect tried.outcome() == before and tried.pending() == race.pending()
      return
    }

    tried.withdraw_together(group)
    after = tried.outcome()
    expect after.withdrawn == before.withdrawn + group.map(number => Size(number))
    for made in after.winners[before.winners.size..] + after.losers[before.losers.size..] {
      expect not group.has(made.candidate)
      expect not made.evidence.any(item => group.has(item.ahead) or group.has(item.behind))
    }

    // Their order only shows in the list of the withdrawn.
    var backward = copy race
    backward.withdraw_together(group.reversed())
    expect Outcome { ..backward.outcome(), withdrawn: after.withdrawn } == after
  })
}
