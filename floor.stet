// A lower confidence bound on the mean of a stream of numbers from -1 to 1, which stays valid
// however often it's read.
//
// Imagine staking a fixed fraction s of your wealth on each number x, so that the wealth is
// multiplied by 1 + s * x. If the numbers are independent and have the mean m, that factor averages
// 1 + s * m, which is at most exp(s * m). So wealth / exp(s * m * n), after n numbers, is a
// nonnegative supermartingale. By Ville's inequality, the chance that it ever reaches 1 / risk is
// at most risk. Solving for m gives a bound that holds for every n at once:
//
//     m > (ln(wealth) + ln(risk)) / (s * n)
//
// A large stake suits steady numbers and a small one suits noisy numbers. So several are played
// side by side, each with its own share of the risk, and the highest of their bounds is used.

// The smallest stake is about 0.001. A smaller one would only help after ten million noisy numbers.
const stake_count = 14

// Every stake is below 1, so that a single -1 doesn't ruin it.
const stakes: List<F64> = List.filled_by(stake_count, rank => 0.95 * (0.6).powi(rank))

// The shares are 1/2, 1/6, 1/12 and so on, and must add up to no more than 1.
const log_shares: List<F64> =
  List.filled_by(stake_count, rank => -F64((rank + 1) * (rank + 2)).ln())

pub type Floor {
  pub readonly count: Size,
  pub readonly total: F64,
  pub readonly value: F64,
  log_wealth: [F64; stake_count],
}

pub fn Floor.new() -> Floor {
  Floor { count: 0, total: 0.0, value: -1.0, log_wealth: [0.0; stake_count] }
}

// Takes in a number from -1 to 1. log_risk is the natural logarithm of the chance that the bound is
// ever too high, and has to be the same on every call.
pub fn Floor.add(edit self, number: F64, log_risk: F64) {
  @count += 1
  @total += number
  @value = -1.0
  for rank, stake in stakes {
    @log_wealth[rank] += (stake * number).log1p()
    bound = (@log_wealth[rank] + log_risk + log_shares[rank]) / (stake * F64(@count))
    @value = max(@value, bound)
  }
}
