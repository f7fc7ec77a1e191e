// A race's own work for a trial mustn't grow with the number of cases that are under way.
import race { Budget, Race, Refusal, Rules }

const trials = 100_000

fn long_tie(cases_at_once: Size) -> Race {
  Race.new(["a", "b"], Rules {
    worst_score: 0.0,
    best_score: 1.0,
    cases_at_once,
    budget: Budget { trials },
  })
}

// One worker is stuck on the first trial, while the others go on as README.md says.
fn go_past_a_straggler(edit race: Race) {
  stuck = race.next_trial() else panic("a new race has a trial")
  while race.state() == :running and race.next_trial() is some(trial) { race.report(trial, 0.5) }
  race.report(stuck, 0.5)
}

fn time_to_finish(take race: Race, play: fn(edit Race) fails Refusal) -> Duration {
  start = Clock.monotonic()
  play(edit race)
  if race.state() != :out_of_trials { panic("the race wasn't finished") }
  Clock.monotonic() - start
}

fn main() {
  plain = time_to_finish(long_tie(1), (edit race) => race.run(_ => 0.5))
  taken = time_to_finish(long_tie(trials), go_past_a_straggler)
  if taken > plain * 10 + 2s { panic("a straggler made {plain} of work take {taken}") }
}
