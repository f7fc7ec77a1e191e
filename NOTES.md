# Notes

## Open questions
None.

## Rules that must always hold
1. The chance that a race shows any wrong bound, or names any wrong winner or loser that isn't marked as within the margin, is within the risk that I stated, however often I look. Winners and losers are judged among the candidates that I haven't withdrawn.
2. Two candidates are compared only on cases that both have completed.
3. Every elimination names the rivals and bounds that justified it, and no decision is taken back.
4. An eliminated candidate gets no new trials.
5. Running out of budget is never reported as a confident win.
6. I'm never asked for more trials than my budget, or for the same trial twice.
7. A score that's out of range, repeated or never asked for is refused, and changes nothing.
8. I'm never asked for a case beyond the last limit on cases that I gave and the race accepted.
9. For each loser, the earlier winners that it names and the number of rivals that it needed add up to exactly the number of winning places. Nobody is named as both, and the list never changes later.
10. At my stated confidence, however often I look or change the margin, no loser's true mean is better than any winner's by more than the margin that settled the race.
11. With no margin, leaders and gaps have no effect on any trial, bound or decision.
12. A withdrawn candidate gets no new trials, never wins, and plays no part in any later decision, or in the leaders and the gap.
13. Each loser names at least as many rivals as it needed, not counting those that I've withdrawn. A withdrawal that would leave it with fewer is refused.
14. Those that I withdraw together all go, or nothing changes. A withdrawal that's refused, of one or of several, says why.
15. If I withdraw nobody, the rules for withdrawing have no effect on any trial, bound, decision or report.
16. A race gives back exactly the scores that it took from me, and never one that I didn't report.

## Other rules
- The best candidates are those with the best mean score over the source that the cases are drawn from. The winners aren't ranked among themselves.
- The race never picks a margin for me. Unless I give one, those that tie for the last winning place race until the budget ends.
- A margin that's negative, not a number, or at least as wide as the score range is refused, and changes nothing. Once the race is decided, a good one is accepted and leaves the outcome as it was.
- When a margin settles a race, the other survivors are dropped and then the leaders are accepted, each group in the order of my list. Each such loser needs every leader as a rival, and each such winner names no rival.
- The leaders' means are compared exactly, so the order of the cases can't break a tie.
- A margin of 0 means none, so a gap of exactly 0 is given as the smallest F64 above it, 5e-324.
- A case is compared once all the survivors have completed it and every case before it. So one missing score holds up the race, which hands out no more than `cases_at_once` cases meanwhile.
- A case isn't begun unless the budget covers it for every survivor, so a few trials may be left over.
- A trial is charged when it's handed out. Running a pending trial again costs nothing more.
- `run` finishes pending trials earliest case first, and skips any that an earlier case makes needless. Those stay charged.
- A loser names the winners that were accepted before it was dropped, in the order of their acceptance. One that's accepted after it isn't named, even on the same case. A report gives each a line after that loser's bounds.
- A winner that's accepted early gets no new trials either.
- A score that comes after its candidate was accepted, dropped or withdrawn is checked as usual and taken. I can read it back, but it has no other effect.
- A withdrawn candidate's trials stay charged, and are no longer pending.
- Once all those that I named have gone, the usual decisions and then the margin are tried on the cases compared so far. Only then are the cases that were waiting for them compared, in order.
- A decision that was made before a withdrawal keeps its lines, even those that name the withdrawn candidate.
- If several losers need a candidate as a rival, the refusal to withdraw it names the one that was dropped first.
- If there are as many places as candidates, they all win with no trials. More places than that, or none, is refused.
- A range of scores that's narrower than about 2.2e-308 is refused, since its bounds would lose their precision.
- Two candidates can't have the same name.
- A budget can be raised, but not lowered. Fewer trials, fewer cases, or a limit on cases where there was none, is refused and changes nothing.
- If the trials and the cases run out together, the state is `:out_of_cases`.
- A report rounds a lower bound down and an upper bound up, and keeps at least three significant digits. It rounds the margin, the gap and each "at most" up. If that would make the gap as wide as the score range, and so a margin that's refused, it prints the gap in full.
- A report shows a control character in a name as an escape, such as `\u{a}` for a line break.
