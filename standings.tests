import random

// Each pair (a, b) says that a is clearly ahead of b.
fn Standings.learn(edit self, clear: [(Size, Size)]) {
  @decide_exactly((a, b) => {
    Lead { cases: 9, mean: 0.5, low: if clear.has((a, b)) { 0.25 } else { 0.0 }, high: 1.0 }
  })
}

fn decided(candidates: Size, places: Size, clear: [(Size, Size)]) -> Standings {
  var standings = Standings.new(candidates, places)
  standings.learn(clear)
  standings
}

expect decided(3, 1, []).survivors() == [0, 1, 2]
expect decided(2, 2, []).statuses == [:won, :won]

test "one clear rival drops a candidate from a race for one place" {
  lead = Lead { cases: 9, mean: 0.5, low: 0.25, high: 1.0 }
  evidence: List<Evidence> = [Evidence { ahead: 2, behind: 1, lead }]
  expect decided(3, 1, [(2, 1)]).decisions
    == [Decision { candidate: 1, verdict: :lost, rivals_needed: 1, evidence }]
}

test "it takes two rivals in a race for two places" {
  expect decided(4, 2, [(0, 3)]).survivors() == [0, 1, 2, 3]
  expect decided(4, 2, [(0, 3), (1, 3)]).statuses == [:racing, :racing, :racing, :lost]
}

test "a candidate that's ahead of enough rivals wins early" {
  expect decided(4, 2, [(0, 2), (0, 3)]).statuses == [:won, :racing, :racing, :racing]
}

test "a rival that has already won doesn't fill a second place" {
  var standings = decided(3, 2, [(0, 2)])
  standings.learn([(0, 2), (0, 1)])
  expect standings.statuses == [:won, :racing, :racing]
}

test "a rival that has been dropped still counts against those behind it" {
  expect decided(3, 1, [(0, 1), (1, 2)]).statuses == [:won, :lost, :lost]
}

test "the last place isn't given while a loser has no rival to name" {
  expect decided(3, 2, [(0, 2), (1, 0)]).statuses == [:won, :racing, :racing]
}

test "bounds that contradict each other still leave a winner" {
  expect decided(3, 1, [(0, 1), (1, 2), (2, 0)]).statuses == [:lost, :lost, :won]
}

// The true order is 0, 1, 2, 3, with each rotation of it, and any of its six facts may be known.
test "true bounds never lead to a wrong decision, and all of them decide the race" {
  places = Size(each(1..=4))
  shift = each(0..4)
  order = List.filled_by(4, rank => Size((rank + shift) % 4))
  facts = [(0, 1), (0, 2), (0, 3), (1, 2), (1, 3), (2, 3)].map(((a, b)) => (order[a], order[b]))
  truth = List.filled_by(4, c => if order[..places].has(Size(c)) { Status.won } else { :lost })
  for known in 0..64 {
    var clear = List<(Size, Size)>()
    for bit, fact in facts {
      if ((known >> bit) & 1) == 1 { clear.push(fact) }
    }

    var standings = decided(4, places, clear)
    for candidate, status in standings.statuses {
      expect status == :racing or status == truth[candidate]
    }

    standings.learn(facts)
    expect standings.statuses == truth
    expect standings.decisions.all(made => made.verdict == :won or not made.evidence.is_empty())
  }
}

type Seat = Int where 0 <= it < 7

// The rivals that count toward a verdict by README.md's rule, and how many it takes.
fn plain_case_for(
  candidate: Size,
  verdict: Verdict,
  verdicts: [Verdict?],
  places: Size,
  clear: [(Size, Size)],
) -> (List<Size>, Int) {
  (other, total) = if verdict == :won {
    (Verdict.lost, verdicts.size - places)
  } else {
    (Verdict.won, places)
  }

  rivals = List.filled_by(verdicts.size, rival => Size(rival)).filter(rival => {
    pair = if verdict == :won { (candidate, rival) } else { (rival, candidate) }
    rival != candidate and verdicts[rival] != other and clear.has(pair)
  })

  (rivals, total - verdicts.count(each => each == other))
}

test "each decision names all its rivals and earlier winners, and none that the bounds allow is left" (
  pairs: List<(Seat, Seat)>,
) {
  places = Size(each(1..=6))
  clear = pairs.map(((a, b)) => (Size(a), Size(b)))
  standings = decided(7, places, clear)
  var verdicts = List<Verdict?>.filled(7, none), accepted = List<Size>()
  for made in standings.decisions {
    (rivals, needed) = plain_case_for(made.candidate, made.verdict, verdicts, places, clear)
    expect made.rivals_needed == needed
    expect made.evidence.map(item => if made.verdict == :won { item.behind } else { item.ahead })
      == rivals
    expect made.earlier_winners == if made.verdict == :lost { accepted } else { [] }
    verdicts[made.candidate] = made.verdict
    if made.verdict == :won { accepted.push(made.candidate) }
  }

  is_last_place = verdicts.count(each => each == Verdict.won) == places - 1
  for candidate in standings.survivors() {
    (ahead, to_drop) = plain_case_for(candidate, :lost, verdicts, places, clear)
    (behind, to_accept) = plain_case_for(candidate, :won, verdicts, places, clear)
    expect ahead.size < to_drop and to_accept > 0
    expect behind.size < to_accept or is_last_place
  }
}

test "a candidate is dropped as soon as a new winner leaves too few places for it" {
  expect decided(4, 2, [(0, 1), (0, 2), (1, 3)]).statuses == [:won, :racing, :racing, :lost]
}

test "a winner is named by a loser that it made due, though the same bounds decided both" {
  expect decided(4, 2, [(0, 1), (0, 2), (1, 3)]).decisions[1].earlier_winners == [0]
}

test "a withdrawal leaves one losing place fewer, and the same winning places" {
  var standings = decided(4, 2, [(0, 1)])
  standings.withdraw([3])
  expect standings.statuses == [:racing, :racing, :racing, :withdrawn]
  expect standings.open_places(:won) == 2 and standings.open_places(:lost) == 1
  expect standings.survivors() == [0, 1, 2] and standings.decisions.is_empty()

  standings.learn([(0, 1)])
  expect standings.survivors() == [1, 2] and standings.winners() == [0]
}

test "a withdrawn candidate isn't a rival, whether it's ahead or behind" {
  (places, pair) = each((Size(1), (Size(3), Size(0))), (Size(2), (Size(0), Size(3))))
  var standings = decided(4, places, [])
  standings.withdraw([3])
  standings.learn([pair])
  expect standings.decisions.is_empty()
}

test "a withdrawal that's refused says why, and changes nothing" {
  var standings = decided(5, 2, [(0, 1), (0, 2), (0, 3), (2, 1)])
  standings.withdraw([4])
  before = standings
  (number, reason, text) = each(
    (-1, BadWithdrawal.no_such_candidate(-1), "there's no candidate -1"),
    (5, BadWithdrawal.no_such_candidate(5), "there's no candidate 5"),
    (0, BadWithdrawal.already_won(0), "candidate 0 has already won"),
    (1, BadWithdrawal.already_lost(1), "candidate 1 has already lost"),
    (4, BadWithdrawal.already_withdrawn(4), "candidate 4 has already been withdrawn"),
    (
      2,
      BadWithdrawal.needed_as_rival(2, 1),
      "candidate 1 lost to candidate 2, and might deserve a place without it",
    ),
  )

  var refusal: BadWithdrawal? = none
  standings.withdraw([number]) catch e { refusal = e }
  expect refusal == reason and "{reason}" == text and standings == before
}

// The true order is 0, 1, 2, 3, 4. Any of its ten facts may be known before two withdrawals.
test "true bounds never lead to a wrong decision among those that aren't withdrawn" {
  places = Size(each(1..=3))
  everyone = List.filled_by(5, n => Size(n))
  facts = everyone.flat_map(a => everyone[a + 1..].map(b => (a, b)))
  first = each(0..5)
  for known in 0..1024 {
    var clear = List<(Size, Size)>()
    for bit, fact in facts {
      if ((known >> bit) & 1) == 1 { clear.push(fact) }
    }

    var standings = decided(5, places, clear)
    for number in [first, (first + 1 + known % 4) % 5] {
      standings.withdraw([number]) catch _ { continue }
      standings.learn(clear)
    }

    standings.learn(facts)
    rest = everyone.filter(candidate => not standings.withdrawn.has(candidate))
    expect standings.winners().sorted() == rest[..places]
  }
}

test "a loser's rivals can be withdrawn while it has some to spare" {
  var standings = decided(5, 1, [(0, 4), (1, 4), (2, 4)])
  standings.withdraw([2])
  standings.withdraw([0])
  expect standings.withdraw([1]) fails :needed_as_rival(1, 4)
  expect standings.withdraw([3]) succeeds
}

test "the rivals that a winner was ahead of can all be withdrawn" {
  var standings = decided(4, 2, [(0, 1), (0, 2)])
  standings.withdraw([1])
  standings.withdraw([2])
  standings.learn([])
  expect standings.winners() == [0, 3]
}

// A candidate's number in a list that leaves out `gone`.
fn renumbered(candidate: Size, gone: Size) -> Size {
  if candidate > gone { candidate - 1 } else { candidate }
}

test "after a withdrawal, the decisions are those of a race that never had the candidate" (
  pairs: List<(Seat, Seat)>,
  seat: Seat,
) {
  places = Size(each(1..=6))
  gone = Size(seat)
  clear = pairs.map(((a, b)) => (Size(a), Size(b)))
  var standings = decided(7, places, [])
  standings.withdraw([gone])
  standings.learn(clear)

  others = clear.filter(((a, b)) => a != gone and b != gone)
  expect standings.decisions.map(made => Decision {
    ..made,
    candidate: renumbered(made.candidate, gone),
    evidence: made.evidence.map(item => {
      Evidence {
        ..item,
        ahead: renumbered(item.ahead, gone),
        behind: renumbered(item.behind, gone),
      }
    }),
    earlier_winners: made.earlier_winners.map(winner => renumbered(winner, gone)),
  })
    == decided(
      6,
      places,
      others.map(((a, b)) => (renumbered(a, gone), renumbered(b, gone))),
    ).decisions
}

test "the last losing place can only be taken once, even before the next decisions are made" {
  var standings = decided(2, 1, [])
  standings.withdraw([0])
  expect standings.withdraw([1]) fails :too_few_left(1)
}

test "losers don't count among those that are left, even if their bounds go in a circle" {
  var standings = decided(5, 1, [(0, 1), (1, 2), (2, 0)])
  expect standings.withdraw([3, 4]) fails :too_few_left(4)
}

// A seat, or a number on either side of them.
type AnyNumber = Int where -1 <= it <= 7

// The first reason to refuse a group, by README.md's rules.
fn plain_refusal(standings: Standings, numbers: [Int]) -> BadWithdrawal? {
  losers = standings.decisions.filter(made => made.verdict == :lost)
  var gone = copy standings.withdrawn
  for number in numbers {
    if not 0 <= number < standings.statuses.size { return :no_such_candidate(number) }
    candidate = Size(number)
    if gone.has(candidate) { return :already_withdrawn(candidate) }
    if standings.winners().has(candidate) { return :already_won(candidate) }
    if losers.any(loser => loser.candidate == candidate) { return :already_lost(candidate) }

    gone.push(candidate)
    for loser in losers {
      rivals = loser.evidence.filter(item => not gone.has(item.ahead))
      if rivals.size < loser.rivals_needed { return :needed_as_rival(candidate, loser.candidate) }
    }

    left = standings.statuses.size - losers.size - gone.size
    if left < standings.places { return :too_few_left(candidate) }
  }

  none
}

// The survivors and one more number are shuffled into groups, so later groups follow withdrawals.
test "a group is refused for the first reason that applies to the first that can't go" (
  pairs: List<(Seat, Seat)>,
  stray: AnyNumber,
  seed: u32,
) {
  start = decided(7, Size(each(1..=4)), pairs.map(((a, b)) => (Size(a), Size(b))))
  var rng = random.new(seed)
  for _ in 0..10 {
    var standings = copy start, numbers: List<Int> = [stray]
    numbers.extend(start.survivors())
    rng.shuffle(edit numbers)
    for group in numbers.chunks(rng.between(1, 7)) {
      before = standings
      var refusal: BadWithdrawal? = none
      standings.withdraw(group) catch e { refusal = e }
      expect refusal == plain_refusal(before, group)
      expect refusal is none or standings == before
    }
  }
}
