# Reviews

## 2027-01-07, at 524eb18
**No bug found.**

### What I tried
All of it was through a separate program that added the package as README.md says.
- README.md's first example, which prints just what it shows.
- 6,000 random races of 1 to 8 candidates, compared call by call with a new model in Python, down to the report's lines and rounding. They mixed ties, late, repeated and bad scores, raised budgets, limits on cases, changed margins and 8,073 withdrawals. The ranges were from 1e-300 to 1.7e308 wide, and in some a lower score was better. Nothing differed.
- 30,000 races between two candidates with equal means and skewed differences of three values, on independent draws and on shuffled lists. At a risk of 5%, the worst setup named a winner 2.8% of the time.
- Names that are empty, blank or not ASCII, or that hold line breaks, direction marks or text like an escape. None broke a report's lines.
- Size. 100,000 trials of 1,000 candidates for 500 places took 20 s. A backlog of a million cases, released by a withdrawal, took 0.5 s in all. A withdrawal took 11 to 30 ms among 1,000 candidates, and 60 ms among 2,000.
- Three deliberate slips in scratch copies, to see where the claims stop. A panic among the decisions was caught by the proofs. Filling in a score that was never reported, and listing each pending trial twice, both passed all 256 claims and failed the tests.

### For the owner to decide
These are gaps that README.md or NOTES.md names, and that could hurt a user. Scores run from 0 to 1, with one place and the default confidence.

1. **If a withdrawal is refused as `:needed_as_rival`, racing on doesn't find the best of the rest, and can name the worst.** This is NOTES.md's open question. a scores 0.68, b alternates between 0 and 1, and c scores 0.54. After 180 trials c has lost to a alone, so a can't be withdrawn. Without a, the best is c. With the budget raised to 1,000:
   - If a no longer builds and I give it the worst score from then on, as README.md suggests for a crash, it's "Decided after 336 trials" for **b**, with no warning. I don't count that as a bug, since no bound can hold for a candidate that changes partway.
   - If I keep running a, it wins, and still can't be withdrawn.
   - If I give a no more scores, the race stays `:running` for ever.

   A new race with a withdrawn at the start does find c. But a race doesn't give its scores back, so a caller that didn't keep them loses all its trials, which the ticket wanted to avoid. Should the package offer a way to start again from its scores?
2. **That refusal can be needless even with one place,** though NOTES.md only expects that with several. a scores 0.5 and c scores 0. b scores 0 on case 0, and 0.5 after that. After 999 trials, a beats c by at least 0.0245 and leads b by at most 0.0132, so the bounds show that b is better than c. Withdrawing a is still refused, because c "might deserve a place without it". Should such bounds count?
3. **A list of cases that isn't shuffled can give a confident wrong winner.** Of 100 cases, with `budget.cases` set to 100, a wins the first 10 by 1 to 0, and b wins the other 90. It's "Decided after 14 trials" for a. README.md tells the caller to shuffle, but forgetting to is easy and gives no warning. Should the package offer to shuffle a list of known size?

## 2027-01-07, a second review, at 5869415
**No bug found.** I looked where the review above didn't. Its three questions are still open.

### What I tried
All of it was through callers in a scratch copy.
- 20,000 races of 2 to 24 candidates with known means and many ties, half of them with a margin. None named a wrong winner. Mirroring, scaling or shifting the range changed no winner, leader or count of trials, and nor did shuffling the list of candidates in those with no margin. Raising the budget by one trial or case at a time, in 4,000 of them, gave the same report. Each of 7,595 printed gaps, read back as a margin, settled its race.
- The exact chance of a wrong lower bound on 3,000 shuffled lists of up to three values, which floor.stet's argument doesn't cover. At confidences from 0.01 to 0.99, the worst used 48% of its share of the risk.
- 32 tasks sharing one race, with 1 to 58 cases at once, and a `measure` that failed or gave NaN 906 times. Each gave the decisions and bounds of a plain run. A race inside another's `measure` works too.
- Other builds. 500 races with margins and withdrawals printed the same reports natively, in JavaScript and in WebAssembly. A program that adds the package can be released, and `stet prove deps` passes there.
- README.md's way to start again from kept scores. It works through `run`. Passing an old score straight to `report` is refused until the new race has asked for that trial, which README.md doesn't say.
- Size. Memory was as README.md says: 2.2 GB for 4,000 candidates, and 180 MB for 20 million trials. A million trials of two survivors out of 1,000 took 10 s. A report of 250,000 lines printed in under 0.1 s. Withdrawing half of the candidates took 3 to 5 s among 1,000, and 34 to 39 s among 2,000.

### For the owner to decide
Both follow the rules as they're written, and could hurt a user. There's one place, and the default confidence.

4. **If two candidates have to go, withdrawing the first can make the second win, and then it can't be withdrawn.** Say that a and b share a bad license. Scores run from 0 to 1, there are 120 trials, and the only usable candidate is c.
   - In the ticket's case 5, the scores are 0.5, 0.5 and 0.45, with a margin of 0.1. Withdrawing b gives the place to a, and withdrawing a gives it to b. So in either order the second is refused as `:already_won`, and c has lost. Calling `set_margin(0.0)` first lets both go, and c wins, but README.md doesn't mention that.
   - With no margin, the order matters. With 40 cases at once, b has scored 1 and c 0.5 on them all, and none of a's scores has come back. Withdrawing b and then a gives the place to c. Withdrawing a first gives it to b, for good.

   Should `withdraw` take several candidates, and decide only once they're all gone? Withdrawing them one at a time is also what took 39 s above.
5. **A score beyond the range stops the race, and the way past that can name the slower candidate.** Scores are seconds, from 10 (worst) to 0. b always takes 3. a takes 1, but 100 on cases 9, 29, 49 and so on, so its mean is 5.95. `run` fails on case 9 with `:out_of_range` each time that it's called, and the range can't be widened. If I report the worst score for those cases, as README.md suggests for a timeout, it's "Decided after 80 trials" for **a**. That's right for the capped scores, but a race from 100 to 0 picks b, after 580 trials. README.md says to keep the range narrow. Should it also warn that capping a score changes which candidate is best?
