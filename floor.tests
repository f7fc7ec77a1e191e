import random

fn floor_of(numbers: [F64], risk: F64) -> F64 {
  var floor = Floor.new()
  for number in numbers { floor.add(number, risk.ln()) }
  floor.value
}

expect floor_of([], 0.05) == -1.0
expect floor_of(List.filled(50, -1.0), 0.05) == -1.0

test "the stakes can't be ruined, and share no more than the whole risk" {
  expect stakes.all(stake => 0.0 < stake < 1.0)
  expect log_shares.map(share => share.exp()).sum() <= 1.0
}

// By hand, the first stake gives (10 ln 1.95 + ln 0.05 + ln 0.5) / 9.5.
expect floor_of(List.filled(10, 1.0), 0.05).is_near(0.314675, 1e-6)

// No valid method can do it in four, since a fair coin gives four heads more often than 1 in 20.
test "six straight wins show a lead at a risk of 1 in 20" {
  expect floor_of(List.filled(5, 1.0), 0.05) < 0.0
  expect floor_of(List.filled(6, 1.0), 0.05) > 0.0
}

test "the bound is below the mean that was seen" (first: i8, rest: List<i8>) {
  numbers = ([first] + rest).map(number => F64(number) / 128.0)
  expect -1.0 <= floor_of(numbers, 0.5) <= numbers.sum() / F64(numbers.size)
}

test "the bound closes in on the mean of noisy numbers" {
  var rng = random.new(1)
  numbers = List.filled_by(50_000, _ => if rng.chance(0.55) { 1.0 } else { -1.0 })
  expect 0.07 < floor_of(numbers, 0.05) < 0.1
}

// Returns the exact chance that the bound is ever above the true mean, in a stream of `length`
// numbers that are each `high` with the given chance, and otherwise `low`. The bound doesn't depend
// on their order, so streams that have had the same number of highs are followed together.
fn chance_of_error(low: F64, high: F64, chance: F64, risk: F64, length: Size) -> F64 {
  mean = low + chance * (high - low)
  var floors: List<Floor> = [Floor.new()], still_right: List<F64> = [1.0], wrong = 0.0
  for _ in 0..length {
    var all_high = floors[floors.size - 1]
    all_high.add(high, risk.ln())
    for edit floor in floors { floor.add(low, risk.ln()) }
    floors.push(all_high)
    still_right.push(0.0)
    for highs in reverse 0..floors.size {
      still_right[highs] *= 1.0 - chance
      if highs > 0 { still_right[highs] += still_right[highs - 1] * chance }
      if floors[highs].value > mean { wrong += replace(edit still_right[highs], 0.0) }
    }
  }

  wrong
}

test "the chance of ever being too high is within the risk" {
  (low, high) = each((-1.0, 1.0), (-1.0, 0.1), (-0.1, 1.0))
  risk = each(0.2, 0.01)
  expect chance_of_error(low, high, each(0.1, 0.5, 0.91), risk, 150) <= risk
}

test "a fair share of the risk is used, so the bound isn't needlessly wide" {
  expect chance_of_error(-1.0, 1.0, 0.5, 0.2, 150) > 0.08
}

// The same for a list of `highs` highs and `lows` lows that's taken in a shuffled order. Those
// aren't independent draws, so the argument in floor.stet doesn't cover them.
fn chance_of_error_in_list(low: F64, high: F64, highs: Size, lows: Size, risk: F64) -> F64 {
  mean = (high * F64(highs) + low * F64(lows)) / F64(highs + lows)
  var by_highs = Map.of_pairs([(0, (Floor.new(), 1.0))]), wrong = 0.0
  for left in reverse 1..=highs + lows {
    var next = Map<Int, (Floor, F64)>()
    for seen, (before, chance) in by_highs {
      for (number, ways, now_seen) in [
        (high, highs - seen, seen + 1),
        (low, left - highs + seen, seen),
      ] {
        if ways == 0 { continue }
        var after = copy before
        after.add(number, risk.ln())
        share = chance * F64(ways) / F64(left)
        if after.value > mean {
          wrong += share
        } else {
          next.get_or_insert(now_seen, (after, 0.0)).1 += share
        }
      }
    }

    by_highs = next
  }

  wrong
}

test "the bound holds for the mean of a shuffled list, all the way to its end" {
  (low, high) = each((-1.0, 1.0), (-1.0, 0.1), (-0.1, 1.0))
  highs = each(10, 50, 90)
  risk = each(0.45, 0.025)
  expect chance_of_error_in_list(low, high, highs, 100 - highs, risk) <= risk
}

// This figure was worked out separately, and shows that the test above can see an error.
expect chance_of_error_in_list(-1.0, 1.0, 100, 100, 0.45).is_near(0.1526, 1e-4)
