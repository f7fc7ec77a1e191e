// Taking candidates out of a race, and the reasons to refuse that.

part of standings

// Why nobody was withdrawn. Each case begins with the first number that was refused.
pub type BadWithdrawal =
  | no_such_candidate(Int)
  | already_won(Size)
  | already_lost(Size)
  | already_withdrawn(Size)
  // The second number is a loser that would be left with too few rivals, and so might be one of the
  // best after all.
  | needed_as_rival(Size, Size)
  // Without it and those that were named before it, the winning places couldn't be filled.
  | too_few_left(Size)

pub BadWithdrawal is Shown {
  fn text(self) -> Text {
    match self {
      :no_such_candidate(number) => "there's no candidate {number}"
      :already_won(candidate) => "candidate {candidate} has already won"
      :already_lost(candidate) => "candidate {candidate} has already lost"
      :already_withdrawn(candidate) => "candidate {candidate} has already been withdrawn"
      :needed_as_rival(candidate, loser) => {
        "candidate {loser} lost to candidate {candidate}, and might deserve a place without it"
      }
      :too_few_left(candidate) => {
        "withdrawing candidate {candidate} too would leave fewer candidates than winning places"
      }
    }
  }
}

// Takes all of these survivors out of the race, or none of them. Each is checked as if those before
// it were gone. `decide_exactly` then has to be called again.
pub fn Standings.withdraw(edit self, numbers: [Int]) fails BadWithdrawal {
  claim if succeeds {
    identical(self, Standings { ..old self, statuses: @statuses, withdrawn: @withdrawn })
      and @withdrawn == old @withdrawn + numbers
      and are_marked_as_gone(old @statuses, numbers, @statuses)
  } else {
    identical(self, old self)
  }

  claim succeeds == (old self).can_withdraw_together(numbers)
  claim if (old self).has_losing_place() and numbers.size == 1 { never (fails :too_few_left(_)) }

  var statuses = copy @statuses, gone = copy @withdrawn, rivals_left = List<Int>()
  losing_places = @open_places(:lost)
  for at, number in numbers {
    invariant gone == @withdrawn + numbers[..at]
    invariant are_marked_as_gone(@statuses, numbers[..at], statuses)
    invariant every i in 0..at {
      0 <= numbers[i] < statuses.size and not numbers[..i].has(numbers[i])
    }

    invariant at <= losing_places
    invariant tally(statuses, :won) == tally(@statuses, :won)
    invariant tally(statuses, :lost) == tally(@statuses, :lost)
    invariant tally(statuses, :withdrawn) == tally(@statuses, :withdrawn) + at
    invariant every made in @decisions { made.has_rivals_besides(gone) }
    invariant rivals_left.size == if at == 0 { 0 } else { @decisions.size }
    invariant every index, left in rivals_left { left == @decisions[index].count_rivals(gone) }

    if not 0 <= number < statuses.size { fail :no_such_candidate(number) }
    candidate = Size(number)
    match statuses[candidate] {
      :racing => {}
      :won => fail :already_won(candidate)
      :lost => fail :already_lost(candidate)
      :withdrawn => fail :already_withdrawn(candidate)
    }

    // A loser can't be brought back, so it has to stay a loser among the candidates that are left.
    // Its rivals are only counted once, since it may name thousands.
    spec earlier = gone
    gone.push(candidate)
    for index, made in @decisions {
      invariant rivals_left.size == if at == 0 { index } else { @decisions.size }
      invariant every i, left in rivals_left {
        left == @decisions[i].count_rivals(if i < index { gone } else { earlier })
      }

      invariant every i in 0..index { @decisions[i].has_rivals_besides(gone) }

      proof one_more_goes(made, statuses.size, earlier, candidate)
      if at == 0 {
        rivals_left.push(made.rivals_besides(gone))
      } else if made.has_ahead(candidate) {
        rivals_left[index] -= 1
      }

      if rivals_left[index] < made.rivals_needed {
        prove made.verdict == :lost
        proof rivals_only_dwindle(made.evidence, gone, @withdrawn + numbers)
        fail :needed_as_rival(candidate, made.candidate)
      }
    }

    // Each one that goes takes a losing place, and once those are full, all the rest have to win.
    if at == losing_places { fail :too_few_left(candidate) }
    statuses[candidate] = :withdrawn
  }

  @statuses = statuses
  @withdrawn = gone
}

// The claims are written in terms of these definitions.

// It's a survivor's number, and no loser needs it as a rival.
pub spec fn Standings.can_withdraw(self, number: Int) -> Bool {
  Size.of(number) is some(candidate)
    and candidate < @statuses.size
    and @statuses[candidate] == :racing
    and every made in @decisions {
      made.verdict == :won or made.has_rivals_besides(@withdrawn + [candidate])
    }
}

// They're different survivors' numbers, the rest can fill the winning places, and each loser has
// enough rivals without any of them.
pub spec fn Standings.can_withdraw_together(self, numbers: [Int]) -> Bool {
  (every at, number in numbers {
    0 <= number < @statuses.size and @statuses[number] == :racing and not numbers[..at].has(number)
  })
    and @statuses.size - tally(@statuses, :lost) - @withdrawn.size - numbers.size >= @places
    and every made in @decisions {
      made.verdict == :won or made.has_rivals_besides(@withdrawn + numbers)
    }
}

// Just these numbers' statuses have changed, each from racing to withdrawn.
spec fn are_marked_as_gone(before: [Status], numbers: [Int], after: [Status]) -> Bool {
  after.size == before.size and every candidate, status in before {
    if numbers.has(candidate) {
      status == :racing and after[candidate] == :withdrawn
    } else {
      after[candidate] == status
    }
  }
}
