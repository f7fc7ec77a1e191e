// The result of a race, or of a race so far.

import ./standings { Decision }

// Only :decided means that all of the winners are known.
pub type State = running | decided | out_of_trials | out_of_cases

// Each candidate is in exactly one of winners, losers and unresolved. Those in the first two are
// there at the stated confidence, whatever the state is.
pub data Outcome {
  state: State,
  names: List<Text>,
  winners: List<Decision>,  // These are in the order that they were decided, which isn't a ranking.
  losers: List<Decision>,
  unresolved: List<Size>,
  trials: Size,  // How many were handed out.
}
