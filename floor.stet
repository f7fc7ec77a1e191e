// A lower confidence bound on the mean of a stream of numbers from -1 to 1, which stays valid
// however often it's read.
//
// Imagine staking a fixed fraction s of your wealth on each number x, so that the wealth is
// multiplied by 1 + s * x. If the numbers are independent and have the mean m, that factor averages
// 1 + s * m, which is at most exp(s * m). So wealth / exp(s * m * n), after n numbers, is a
// nonnegative supermartingale. By Ville's inequality, the chance that it ever reaches 1 / risk is
// at most risk. Solving for m gives a bound that holds for every n at once:
//
//     m > (ln(wealth) + ln(risk)) / (s * n)
//
// A large stake suits steady numbers and a small one suits noisy numbers. So several are played
// side by side, each with its own share of the risk, and the highest of their bounds is used.

// The smallest stake is about 0.001. A smaller one would only help after ten million noisy numbers.
const stake_count = 14

// Every stake is below 1, so that a single -1 doesn't ruin it.
const stakes: List<F64> = List.filled_by(stake_count, rank => 0.95 * (0.6).powi(rank))

// The shares are 1/2, 1/6, 1/12 and so on, and must add up to no more than 1.
const log_shares: List<F64> =
  List.filled_by(stake_count, rank => -F64((rank + 1) * (rank + 2)).ln())

pub type Floor {
  pub readonly count: Size,
  pub readonly total: F64,
  pub readonly value: F64,
  log_wealth: [F64; stake_count],
  // All that it has taken in, oldest first.
  pub readonly numbers: ProofOnly<List<F64>>,
}
  claim @count == @numbers.size and identical(@total, total_of(@numbers))
  claim every rank in 0..stake_count {
    identical(@log_wealth[rank], log_wealth_after(@numbers, stakes[rank]))
  }

pub fn Floor.new() -> Floor {
  claim result.numbers.is_empty() and identical(result.value, -1.0)

  Floor {
    count: 0,
    total: 0.0,
    value: -1.0,
    log_wealth: [0.0; stake_count],
    numbers: proof_only([]),
  }
}

// Takes in a number from -1 to 1. log_risk is the natural logarithm of the chance that the bound is
// ever too high, and has to be the same on every call.
pub fn Floor.add(edit self, number: F64, log_risk: F64) {
  proved require @count < Size.largest()

  claim identical(@numbers, old @numbers + [number])
  claim identical(@value, lower_bound(@numbers, log_risk))

  @numbers = proof_only(@numbers + [number])
  @count += 1
  @total += number
  @value = -1.0
  for rank, stake in stakes {
    @log_wealth[rank] += (stake * number).log1p()
    bound = (@log_wealth[rank] + log_risk + log_shares[rank]) / (stake * F64(@count))
    @value = max(@value, bound)
  }
}

// The claims are written in terms of these definitions.

// The bound that's derived at the top of this file, worked out from the whole stream.
pub spec fn lower_bound(numbers: [F64], log_risk: F64) -> F64 {
  if numbers.is_empty() { -1.0 } else { best_bound(numbers, log_risk, stake_count) }
}

// The highest bound that any of the first `ranks` stakes gives.
spec fn best_bound(numbers: [F64], log_risk: F64, ranks: Int) -> F64 {
  if not 1 <= ranks <= stake_count { return -1.0 }
  count = Size.of(numbers.size) else return -1.0
  stake = stakes[ranks - 1]
  max(
    best_bound(numbers, log_risk, ranks - 1),
    (log_wealth_after(numbers, stake) + log_risk + log_shares[ranks - 1]) / (stake * F64(count)),
  )
}

spec fn log_wealth_after(numbers: [F64], stake: F64) -> F64 {
  last = numbers.last() else return 0.0
  log_wealth_after(numbers[..numbers.size - 1], stake) + (stake * last).log1p()
}

pub spec fn total_of(numbers: [F64]) -> F64 {
  last = numbers.last() else return 0.0
  total_of(numbers[..numbers.size - 1]) + last
}
