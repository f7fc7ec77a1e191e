# Notes

## Open questions
None.

## Rules that must always hold
1. The chance that a race shows any wrong bound, or names any wrong winner or loser that isn't marked as within the margin, is within the risk that I stated, however often I look. Winners and losers are judged among the candidates that I haven't withdrawn.
2. At my stated confidence, however often I look or change the margin, no loser's true mean is better than any winner's by more than the margin that settled the race.
3. Two candidates are compared only on cases that both have completed.
4. Each loser names the rivals and bounds that justified dropping it, and the winners that came before it. Those winners and the number of rivals that it needed add up to exactly the number of winning places, and nobody is named as both.
5. No decision is taken back or changed. A loser always keeps as many rivals as it needed, not counting those that I've withdrawn, so a withdrawal that would leave it with fewer is refused.
6. A candidate that has won, lost or been withdrawn gets no new trials. A withdrawn one never wins, and plays no part in any later decision, or in the leaders and the gap.
7. Running out of budget is never reported as a confident win.
8. I'm never asked for the same trial twice, or for more trials or a later case than the last limits that I gave and the race accepted allow.
9. A score that's out of range, repeated or never asked for is refused, and changes nothing. A race gives back exactly the scores that it took from me, and never one that I didn't report.
10. Those that I withdraw together all go, or nothing changes. A withdrawal that's refused, of one or of several, says why.

## Other rules
- When a margin settles a race, its losers are decided in the order of my list, and then so are its winners.
- The leaders' means are compared exactly, so the order of the cases can't break a tie.
- A margin of 0 means none, so a gap of exactly 0 is given as the smallest F64 above it, 5e-324.
- `run` finishes pending trials earliest case first, and skips any that an earlier case makes needless. Those stay charged.
- A loser doesn't name a winner that's accepted after it as an earlier winner, even on the same case.
- A score that comes after its candidate was accepted, dropped or withdrawn is checked as usual and taken. I can read it back, but it has no other effect.
- A decision that was made before a withdrawal keeps its lines, even those that name the withdrawn candidate.
- If several losers need a candidate as a rival, the refusal to withdraw it names the one that was dropped first.
- If there are as many places as candidates, they all win with no trials.
- Setting a limit on cases where there was none counts as lowering the budget, so it's refused.
- If the trials and the cases run out together, the state is `:out_of_cases`.
- A report rounds a lower bound down and an upper bound up, and keeps at least three significant digits. It rounds the margin, the gap and each "at most" up. If that would make the gap as wide as the score range, and so a margin that's refused, it prints the gap in full.
- A report shows a control character in a name as an escape, such as `\u{a}` for a line break.
