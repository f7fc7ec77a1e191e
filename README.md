# race
A Stet package that finds the best few of several noisy candidates in few trials. SPEC.md describes it.
