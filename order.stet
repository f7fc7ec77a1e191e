// The order that lists of candidates are kept in, for the claims of the modules that pass them on.

// Each number is above all those before it, so none is there twice.
pub spec fn is_ascending(candidates: [Int]) -> Bool {
  every j in 0..candidates.size {
    every i in 0..j { candidates[i] < candidates[j] }
  }
}
