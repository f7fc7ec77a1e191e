import ./tests/helpers { usual }

const pair: List<Text> = ["a", "b"]

expect usual.check(pair) succeeds
expect usual.check([]) fails :winners
expect usual.check(["a", "b", "a"]) fails :repeated_name("a")

test "rules that make no sense are refused" {
  expect Rules { ..usual, winners: Size(each(0, 3)) }.check(pair) fails :winners
  expect Rules { ..usual, cases_at_once: 0 }.check(pair) fails :cases_at_once
}

test "a confidence has to be strictly between 0 and 1" {
  confidence = each(0.0, 1.0, 95.0, -0.5, F64.nan())
  expect Rules { ..usual, confidence }.check(pair) fails :confidence
}

test "a range has to have a finite width that isn't 0" {
  (worst_score, best_score) =
    each((1.0, 1.0), (0.0, F64.infinity()), (F64.nan(), 1.0), (-1e308, 1e308))

  expect Rules { ..usual, worst_score, best_score }.check(pair) fails :score_range
}

test "a range that's too narrow for its bounds to be written in is refused" {
  expect Rules { ..usual, best_score: each(5e-324, -5e-324) }.check(pair) fails :score_range
}

test "a margin has to be from 0 up to the width of the range, whichever way is better" {
  rules = each(usual, Rules { ..usual, worst_score: 1.0, best_score: 0.0 })
  for margin in [-5e-324, 1.0, 2.0, F64.infinity(), F64.nan()] {
    expect Rules { ..rules, margin }.check(pair) fails :margin
  }

  for margin in [0.0, -0.0, 5e-324, (1.0).nextafter(0.0)] {
    expect Rules { ..rules, margin }.check(pair) succeeds
  }
}

test "a range includes its ends, whichever is better" {
  rules = each(usual, Rules { ..usual, worst_score: 1.0, best_score: 0.0 })
  expect [0.0, 0.5, 1.0].all(score => rules.allows(score))
  expect not [-1e-9, 1.000001, F64.nan(), F64.infinity()].any(score => rules.allows(score))
}
