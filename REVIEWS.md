# Reviews

## 2027-01-07, at 524eb18
**No bug found.**

### What I tried
All of it was through a separate program that added the package as README.md says.
- README.md's first example, which prints just what it shows.
- 6,000 random races of 1 to 8 candidates, compared call by call with a new model in Python, down to the report's lines and rounding. They mixed ties, late, repeated and bad scores, raised budgets, limits on cases, changed margins and 8,073 withdrawals. The ranges were from 1e-300 to 1.7e308 wide, and in some a lower score was better. Nothing differed.
- 30,000 races between two candidates with equal means and skewed differences of three values, on independent draws and on shuffled lists. At a risk of 5%, the worst setup named a winner 2.8% of the time.
- Names that are empty, blank or not ASCII, or that hold line breaks, direction marks or text like an escape. None broke a report's lines.
- Size. 100,000 trials of 1,000 candidates for 500 places took 20 s. A backlog of a million cases, released by a withdrawal, took 0.5 s in all. A withdrawal took 11 to 30 ms among 1,000 candidates, and 60 ms among 2,000.
- Three deliberate slips in scratch copies, to see where the claims stop. A panic among the decisions was caught by the proofs. Filling in a score that was never reported, and listing each pending trial twice, both passed all 256 claims and failed the tests.

### For the owner to decide
These are gaps that README.md or NOTES.md names, and that could hurt a user. Scores run from 0 to 1, with one place and the default confidence.

1. **If a withdrawal is refused as `:needed_as_rival`, racing on doesn't find the best of the rest, and can name the worst.** This is NOTES.md's open question. a scores 0.68, b alternates between 0 and 1, and c scores 0.54. After 180 trials c has lost to a alone, so a can't be withdrawn. Without a, the best is c. With the budget raised to 1,000:
   - If a no longer builds and I give it the worst score from then on, as README.md suggests for a crash, it's "Decided after 336 trials" for **b**, with no warning. I don't count that as a bug, since no bound can hold for a candidate that changes partway.
   - If I keep running a, it wins, and still can't be withdrawn.
   - If I give a no more scores, the race stays `:running` for ever.

   A new race with a withdrawn at the start does find c. But a race doesn't give its scores back, so a caller that didn't keep them loses all its trials, which the ticket wanted to avoid. Should the package offer a way to start again from its scores?
2. **That refusal can be needless even with one place,** though NOTES.md only expects that with several. a scores 0.5 and c scores 0. b scores 0 on case 0, and 0.5 after that. After 999 trials, a beats c by at least 0.0245 and leads b by at most 0.0132, so the bounds show that b is better than c. Withdrawing a is still refused, because c "might deserve a place without it". Should such bounds count?
3. **A list of cases that isn't shuffled can give a confident wrong winner.** Of 100 cases, with `budget.cases` set to 100, a wins the first 10 by 1 to 0, and b wins the other 90. It's "Decided after 14 trials" for a. README.md tells the caller to shuffle, but forgetting to is easy and gives no warning. Should the package offer to shuffle a list of known size?
