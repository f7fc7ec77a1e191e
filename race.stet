// Finds the best few of several noisy candidates, to a stated confidence, in few trials.

pub module
