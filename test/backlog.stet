// A race's own work for a trial mustn't grow with the number of cases that are under way.
import race { Budget, Race, Refusal, Rules, Trial }
import random
import /tests/helpers { hand_out_all }

const trials = 100_000

type Backlog = straggler | oldest_first | newest_first | shuffled | lost | half_lost

// Plays a tie to its end, by the calls that README.md gives for each trial.
fn play(edit race: Race, backlog: Backlog) {
  match backlog {
    :straggler => {
      stuck = race.next_trial() else panic("a new race has a trial")
      while race.next_trial() is some(trial) { finish(edit race, [trial]) }
      finish(edit race, [stuck])
    }
    :oldest_first => finish(edit race, hand_out_all(edit race))
    :newest_first => finish(edit race, hand_out_all(edit race).reversed())
    :shuffled => {
      var batch = hand_out_all(edit race), rng = random.new(1)
      rng.shuffle(edit batch)
      finish(edit race, batch)
    }
    :lost => {
      _ = hand_out_all(edit race)
      race.run(_ => 0.5)
    }
    :half_lost => {
      finish(edit race, hand_out_all(edit race).filter(trial => trial.candidate == 0))
      race.run(_ => 0.5)
    }
  }
}

fn finish(edit race: Race, batch: [Trial]) {
  for trial in batch {
    if race.state() != :running { panic("the race ended with a trial pending") }
    race.report(trial, 0.5)
  }
}

fn time_to_finish(cases_at_once: Size, work: fn(edit Race) fails Refusal) -> Duration {
  rules = Rules { worst_score: 0.0, best_score: 1.0, cases_at_once, budget: Budget { trials } }
  var race = Race.new(["a", "b"], rules)
  start = Clock.monotonic()
  work(edit race)
  if race.state() != :out_of_trials { panic("the race wasn't finished") }
  Clock.monotonic() - start
}

// The limit comes from a race with no backlog, so that it follows the machine's speed.
fn main() -> u8 {
  limit = time_to_finish(1, (edit race) => race.run(_ => 0.5)) * 10 + 2s
  var code: u8 = 0
  for backlog in Backlog.all {
    taken = time_to_finish(trials, (edit race) => play(edit race, backlog))
    if taken > limit {
      Log.line("{backlog.name} took {taken}, and the limit is {limit}")
      code = 1
    }
  }

  code
}
