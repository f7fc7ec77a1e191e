// Reads the printed report as a person would, and compares it with the outcome.
import race { Budget, Evidence, Outcome, Race, Rules }
import ./helpers { numbered_names }

fn expect_evidence(line: Str, evidence: Evidence, names: [Text]) {
  [ahead, "beats", behind, "by", low, "to", high, "from", cases, "cases"] = line.words()
      .list() else {
    panic("this isn't evidence: {line}")
  }

  expect ahead == names[evidence.ahead] and behind == names[evidence.behind]
  expect cases.to_int() == evidence.lead.cases
  expect evidence.lead.low * 0.99 <= number_in(low) <= evidence.lead.low
  expect evidence.lead.high <= number_in(high) <= evidence.lead.high * 1.01
}

fn number_in(word: Str) -> F64 {
  word.trim_suffix(",").to_float() else panic("not a number: {word}")
}

fn expect_whole_report(outcome: Outcome) {
  report = "{outcome}"
  lines = report.lines()
  expect lines[0].starts_with("Decided") == outcome.unresolved.is_empty()

  var at = 1
  for (word, decisions) in [("won", outcome.winners), ("lost", outcome.losers)] {
    for decision in decisions {
      expect lines[at] == "{word}: {outcome.names[decision.candidate]}"
      at += 1
      if decision.rivals_needed == 0 {
        expect lines[at] == "  every losing place was filled"
        at += 1
      }

      for evidence in decision.evidence {
        expect_evidence(lines[at], evidence, outcome.names)
        at += 1
      }

      for winner in decision.earlier_winners {
        expect lines[at] == "  {outcome.names[winner]} had already won a place"
        at += 1
      }
    }
  }

  for candidate in outcome.withdrawn {
    expect lines[at] == "withdrawn: {outcome.names[candidate]}"
    at += 1
  }

  for candidate in outcome.unresolved {
    expect lines[at] == "unresolved: {outcome.names[candidate]}"
    at += 1
    if outcome.leaders.has(candidate) {
      expect lines[at] == "  leads so far"
      at += 1
    }
  }

  if outcome.gap is some(gap) {
    shown = number_in(lines[at].trim_prefix("A margin of ").trim_suffix(" would settle it."))
    expect gap <= shown <= gap * 1.01 and shown < outcome.range_width
    at += 1
  }

  expect at == lines.size
}

// Twelve candidates always score 1, twelve 0.5 and twelve 0, so a decision has up to 24 rivals.
test "a report has every candidate, rival and bound, however the race stands" {
  winners = Size(each(12, 18, 24))
  budget = each(Budget { trials: 1100 }, Budget { trials: 9999, cases: 40 })
  names = numbered_names(36)
  var race = Race.new(names, Rules { worst_score: 0.0, best_score: 1.0, winners, budget })
  if each(false, true) {
    for candidate in [30, 3] { race.withdraw(candidate) }
  }

  while race.next_trial() is some(trial) {
    if trial.candidate == 1 { expect_whole_report(race.outcome()) }
    race.report(trial, F64(trial.candidate % 3) / 2.0)
  }

  expect race.outcome().losers.any(loser => loser.evidence.size >= 12)
  expect winners < 24 or race.outcome().losers.all(loser => loser.earlier_winners.size == 12)
  expect_whole_report(race.outcome())
}

// a is always ahead by the whole range, so that's its true lead, and the upper bound is exact.
test "a printed bound isn't rounded past the true lead" {
  best_score = each(100.4, 0.12341, 1.0, 0.3, 98765.4)
  var race =
    Race.new(["a", "b"], Rules { worst_score: 0.0, best_score, budget: Budget { trials: 99 } })
  race.run(trial => if trial.candidate == 0 { best_score } else { 0.0 })
  report = "{race.outcome()}"
  words = report.lines()[4].words().list()
  expect number_in(words[4]) <= best_score <= number_in(words[6])
}
