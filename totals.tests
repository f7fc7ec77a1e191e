// Each row has one case's scores.
fn best_of(count: Size, span: F64, cases: [List<F64>]) -> List<Size> {
  everyone = List.filled_by(cases[0].size, n => Size(n))
  var totals = Totals.new(everyone.size, span)
  for scores in cases { totals.add_case(everyone, scores) }
  totals.best(everyone, count)
}

expect best_of(2, 1.0, [[0.5, 0.1, 0.9, 0.2]]) == [0, 2]
expect best_of(2, -1.0, [[0.5, 0.2, 0.9, 0.1]]) == [1, 3]

test "a tie favors the earlier candidates, whichever way is better" {
  expect best_of(3, each(1.0, -1.0), [List.filled(50, 0.5)]) == [0, 1, 2]
}

// In floats, 0.1 + 0.2 + 0.3 is more than 0.3 + 0.2 + 0.1.
test "the order of the cases doesn't break a tie" {
  expect best_of(1, each(1.0, -1.0), [[0.1, 0.3], [0.2, 0.2], [0.3, 0.1]]) == [0]
}

test "a lead counts, however small it is beside the totals" {
  expect best_of(1, 1e308, [[1e308, 1e308], [0.0, 5e-324]]) == [1]
}

test "totals that are too large for an F64 are still told apart" {
  expect best_of(1, 1.7e308, List<List<F64>>.filled(9, [1e308, 1.7e308, 0.0])) == [1]
}
