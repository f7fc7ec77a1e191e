// Taking candidates out of a race, and the reasons to refuse that.

part of standings

// Why nobody was withdrawn. Each case begins with the first number that was refused.
pub type BadWithdrawal =
  | no_such_candidate(Int)
  | already_won(Size)
  | already_lost(Size)
  | already_withdrawn(Size)
  // The second number is a loser that would be left with too few rivals, and so might be one of the
  // best after all.
  | needed_as_rival(Size, Size)
  // Without it and those that were named before it, the winning places couldn't be filled.
  | too_few_left(Size)

pub BadWithdrawal is Shown {
  fn text(self) -> Text {
    match self {
      :no_such_candidate(number) => "there's no candidate {number}"
      :already_won(candidate) => "candidate {candidate} has already won"
      :already_lost(candidate) => "candidate {candidate} has already lost"
      :already_withdrawn(candidate) => "candidate {candidate} has already been withdrawn"
      :needed_as_rival(candidate, loser) => {
        "candidate {loser} lost to candidate {candidate}, and might deserve a place without it"
      }
      :too_few_left(candidate) => {
        "withdrawing candidate {candidate} too would leave fewer candidates than winning places"
      }
    }
  }
}

// Takes all of these survivors out of the race, or none of them. `decide_exactly` then has to be
// called again.
pub fn Standings.withdraw(edit self, numbers: [Int]) fails BadWithdrawal {
  claim if succeeds {
    identical(self, Standings { ..old self, statuses: @statuses, withdrawn: @withdrawn })
      and @withdrawn == old @withdrawn + numbers
      and are_marked_as_withdrawn(old @statuses, numbers, @statuses)
  } else {
    identical(self, old self)
  }

  claim succeeds == (old self).can_withdraw_together(numbers)
  claim if (old self).has_losing_place() and numbers.size == 1 { never (fails :too_few_left(_)) }

  group = @checked_group(numbers)
  mark_as_withdrawn(edit @statuses, group)
  @withdrawn.extend(group)
}

// The candidates with these numbers, or else the first reason to refuse the first that can't go.
// Each is checked as if those before it were gone.
fn Standings.checked_group(self, numbers: [Int]) -> List<Size> fails BadWithdrawal {
  claim succeeds == @can_withdraw_together(numbers)
  claim if succeeds { result == numbers }
  claim if @has_losing_place() and numbers.size == 1 { never (fails :too_few_left(_)) }

  losing_places = @open_places(:lost)
  var group = List<Size>(), rivals_left = List<Int?>.filled(@decisions.size, none)
  for at, number in numbers {
    invariant group == numbers[..at] and at <= losing_places
    invariant are_different_survivors(@statuses, group)
    invariant @losers_can_spare(group) and @are_counts_without(group, rivals_left)

    candidate = @checked_survivor(number)
    if group.has(candidate) { fail :already_withdrawn(candidate) }
    if @loser_needing(candidate, edit rivals_left, proof_only(group)) is some(loser) {
      proof fewer_can_be_spared(self, group + [candidate], numbers)
      fail :needed_as_rival(candidate, loser)
    }

    // Each one that goes takes a losing place, and once there are none, all the rest have to win.
    if group.size == losing_places { fail :too_few_left(candidate) }
    group.push(candidate)
  }

  group
}

fn Standings.checked_survivor(self, number: Int) -> Size fails BadWithdrawal {
  status = @statuses.get(number) else fail :no_such_candidate(number)
  candidate = Size(number)
  match status {
    :racing => candidate
    :won => fail :already_won(candidate)
    :lost => fail :already_lost(candidate)
    :withdrawn => fail :already_withdrawn(candidate)
  }
}

// The first loser that would be short of rivals if this candidate went with the group. A loser
// can't be brought back, so it has to stay a loser among the candidates that are left.
//
// A loser may name thousands of rivals, so they're only counted when the first of them goes. From
// then on, rivals_left keeps the count, at the position of its decision.
fn Standings.loser_needing(
  self,
  candidate: Size,
  edit rivals_left: List<Int?>,
  group: ProofOnly<List<Size>>,
) -> Size? {
  proved require candidate < @statuses.size,
    @statuses[candidate] == :racing,
    not group.has(candidate)
  proved require @losers_can_spare(group), @are_counts_without(group, rivals_left)

  claim (result is none) == @losers_can_spare(group + [candidate])
  claim if result is none { @are_counts_without(group + [candidate], rivals_left) }

  spec before = @withdrawn + group
  spec after = @withdrawn + (group + [candidate])
  for at, made in @decisions {
    invariant rivals_left.size == @decisions.size

    // The losers so far can spare the candidate, and their counts already leave it out.
    invariant every i in 0..at {
      @decisions[i].verdict == :won or @decisions[i].has_rivals_besides(after)
    }

    invariant every i, left in rivals_left {
      @is_count_for(@decisions[i], left, if i < at { after } else { before })
    }

    proof one_more_goes(made, @statuses.size, before, candidate)
    if made.verdict == :won or not names_as_rival(made, candidate) { continue }
    left = (rivals_left[at] else @rivals_not_withdrawn(made)) - 1
    if left < made.rivals_needed { return made.candidate }
    rivals_left[at] = left
  }

  none
}

// It can search by halves, as a loser's rivals are in order.
fn names_as_rival(loser: Decision, candidate: Size) -> Bool {
  proved require is_ascending(loser.evidence.map(item => item.ahead))

  claim result == any item in loser.evidence { item.ahead == candidate }

  at = loser.evidence.partition_point(item => item.ahead < candidate)
  at < loser.evidence.size and loser.evidence[at].ahead == candidate
}

fn Standings.rivals_not_withdrawn(self, loser: Decision) -> Int {
  proved require every item in loser.evidence { item.ahead < @statuses.size }

  claim result == loser.count_rivals(@withdrawn)

  loser.evidence.count(item => @statuses[item.ahead] != :withdrawn)
}

fn mark_as_withdrawn(edit statuses: List<Status>, group: [Size]) {
  proved require are_different_survivors(statuses, group)

  claim are_marked_as_withdrawn(old statuses, group, statuses)

  for at, candidate in group {
    invariant are_marked_as_withdrawn(old statuses, group[..at], statuses)

    statuses[candidate] = :withdrawn
  }
}

// The claims are written in terms of these definitions.

// It's a survivor's number, and no loser needs it as a rival.
pub spec fn Standings.can_withdraw(self, number: Int) -> Bool {
  Size.of(number) is some(candidate)
    and candidate < @statuses.size
    and @statuses[candidate] == :racing
    and every made in @decisions {
      made.verdict == :won or made.has_rivals_besides(@withdrawn + [candidate])
    }
}

// They're different survivors' numbers, the rest can fill the winning places, and each loser has
// enough rivals without any of them.
pub spec fn Standings.can_withdraw_together(self, numbers: [Int]) -> Bool {
  are_different_survivors(@statuses, numbers)
    and @statuses.size - tally(@statuses, :lost) - @withdrawn.size - numbers.size >= @places
    and @losers_can_spare(numbers)
}

spec fn are_different_survivors(statuses: [Status], numbers: [Int]) -> Bool {
  every at, number in numbers {
    0 <= number < statuses.size and statuses[number] == :racing and not numbers[..at].has(number)
  }
}

spec fn Standings.losers_can_spare(self, group: [Int]) -> Bool {
  every made in @decisions {
    made.verdict == :won or made.has_rivals_besides(@withdrawn + group)
  }
}

// Whether rivals_left is right for each loser, once this group has gone.
spec fn Standings.are_counts_without(self, group: [Int], rivals_left: [Int?]) -> Bool {
  rivals_left.size == @decisions.size
    and every at, left in rivals_left { @is_count_for(@decisions[at], left, @withdrawn + group) }
}

// A loser that hasn't been counted has lost no rival but those that were already withdrawn.
spec fn Standings.is_count_for(self, made: Decision, left: Int?, gone: [Int]) -> Bool {
  made.verdict == :won or made.count_rivals(gone) == (left else made.count_rivals(@withdrawn))
}

// Just these numbers' statuses have changed, each from racing to withdrawn.
spec fn are_marked_as_withdrawn(before: [Status], numbers: [Int], after: [Status]) -> Bool {
  after.size == before.size
    and tally(after, :won) == tally(before, :won)
    and tally(after, :lost) == tally(before, :lost)
    and tally(after, :withdrawn) == tally(before, :withdrawn) + numbers.size
    and every candidate, status in before {
      if numbers.has(candidate) {
        status == :racing and after[candidate] == :withdrawn
      } else {
        after[candidate] == status
      }
    }
}
