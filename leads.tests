test "before any case, a lead could be the whole range either way" {
  expect Leads.new(2, each(10.0, -10.0), 0.05).get(0, 1)
    == Lead { cases: 0, mean: 0.0, low: -10.0, high: 10.0 }
}

test "the risk is split among both bounds of every pair" {
  var leads = Leads.new(3, 100.0, 0.3)
  for _ in 0..10 { leads.add_case([0, 1, 2], [100.0, 0.0, 50.0]) }

  // Each of the six bounds gets 0.05, as in the case that floor.tests works out by hand.
  expect leads.get(0, 1).low.is_near(31.4675, 1e-4)
  expect leads.get(1, 0).high.is_near(-31.4675, 1e-4)
  expect leads.get(0, 2).mean == 50.0
}

test "if lower scores are better, the lower scorer has the positive lead" {
  var leads = Leads.new(2, -8.0, 0.05)
  for _ in 0..20 { leads.add_case([0, 1], [1.0, 7.0]) }
  expect leads.get(0, 1).is_clear() and not leads.get(1, 0).is_clear()
  expect leads.get(0, 1).mean == 6.0
}

test "how hard a case is for everyone doesn't matter" {
  var steady = Leads.new(2, 64.0, 0.05), varied = Leads.new(2, 64.0, 0.05)
  for case in 0..60 {
    steady.add_case([0, 1], [4.0, 0.0])
    varied.add_case([0, 1], [F64(case) + 4.0, F64(case)])
  }

  expect varied.get(0, 1) == steady.get(0, 1)
}

test "a pair only takes in the cases that both ran" {
  var leads = Leads.new(3, 1.0, 0.05)
  leads.add_case([0, 1, 2], [1.0, 0.5, 0.0])
  before = leads.get(0, 1)
  leads.add_case([0, 2], [0.0, 1.0])
  expect leads.get(0, 1) == before
  expect leads.get(2, 0).cases == 2 and leads.get(2, 0).mean == 0.0
}
