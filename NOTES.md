# Notes

## Open questions
- **Should a near tie be settled?** SPEC.md gives no margin within which either candidate would do. So there is none: candidates that tie for the last winning place race until the budget ends, and are reported as unresolved.
- **What does "best" mean?** It's taken to be the best mean score over the source that the cases are drawn from. The winners aren't ranked among themselves.
- **What is the budget counted in?** In trials, each of which costs the same, and optionally in cases.

## Rules that must always hold
1. The chance that a race names any wrong winner or loser, or shows any wrong bound, is within the risk that I stated, however often I look.
2. Two candidates are compared only on cases that both have completed.
3. Every elimination names the rivals and bounds that justified it, and no decision is taken back.
4. An eliminated candidate gets no new trials.
5. Running out of budget is never reported as a confident win.
6. I'm never asked for more trials than my budget, or for the same trial twice.
7. A score that's out of range, repeated or never asked for is refused, and changes nothing.
