// Which of six bin-packing heuristics needs the fewest bins? Each case is a random load of parcels.
import race { Budget, Race, Rules }
import random

const bin_size = 100
const parcels_per_load = 40

type Fit = next | first | best | emptiest

table Heuristic        | fit: Fit  | is_largest_first: Bool {
  next_fit             | :next     | false
  next_fit_decreasing  | :next     | true
  worst_fit            | :emptiest | false
  first_fit            | :first    | false
  best_fit             | :best     | false
  first_fit_decreasing | :first    | true
}

// The case's number is the seed, so every heuristic gets the same load.
fn load(case: Size) -> List<Int> {
  var rng = random.new(case)
  List.filled_by(parcels_per_load, _ => rng.between(10, 70))
}

fn bins_needed(heuristic: Heuristic, take parcels: List<Int>) -> Size {
  if heuristic.is_largest_first { parcels.sort_by(parcel => -parcel) }
  var spaces = List<Int>()
  for parcel in parcels {
    fitting = List.filled_by(spaces.size, bin => bin).filter(bin => spaces[bin] >= parcel)
    chosen = match heuristic.fit {
      :next => fitting.first_where(bin => bin == spaces.size - 1)
      :first => fitting.first()
      :best => fitting.min_by(bin => spaces[bin])
      :emptiest => fitting.max_by(bin => spaces[bin])
    }

    if chosen is some(bin) { spaces[bin] -= parcel } else { spaces.push(bin_size - parcel) }
  }

  spaces.size
}

fn main() {
  // At worst each parcel gets its own bin, and at best ten share one.
  rules = Rules {
    worst_score: F64(parcels_per_load),
    best_score: F64(parcels_per_load / 10),
    winners: 2,
    budget: Budget { trials: 20_000 },
  }

  var race = Race.new(Heuristic.all.map(heuristic => "{heuristic.name}"), rules)
  race.run(trial => F64(bins_needed(Heuristic.all[trial.candidate], load(trial.case))))
  Console.print("{race.outcome()}")
}
