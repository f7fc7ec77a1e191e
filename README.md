# race
This Stet package finds the best few of several candidates, such as heuristics or configurations, when measuring them is noisy and costly. It asks you to run the candidates on the same test cases, stops asking about each one as soon as it has clearly won or lost, and ends when the winners are known at the confidence that you stated. If your budget runs out first, it says so. You do the measuring, and the package uses no files, clock or network.

## Running a race
Add the package with `stet add DIR local/race`, where DIR is this folder. Then name your candidates, declare the range of their scores and a budget, and give `run` a function that measures one candidate on one case. This program finds the fastest of three:

```stet
import local/race { Budget, Race, Rules, Trial }
import random

// Stands in for a costly trial. The case's number is the seed, so all candidates get the same input.
fn seconds_taken(trial: Trial) -> F64 {
  var rng = random.new(trial.case)
  (1.0 + 4.0 * rng.float()) * [1.8, 1.0, 1.2][trial.candidate]
}

fn main() {
  rules = Rules { worst_score: 10.0, best_score: 0.0, budget: Budget { trials: 1000 } }
  var race = Race.new(["greedy", "annealing", "tabu"], rules)
  race.run(trial => seconds_taken(trial))
  Console.print("{race.outcome()}")
}
```
```
Decided after 222 trials.
won: annealing
  every losing place was filled
lost: greedy
  annealing beats greedy by 0.115 to 5.35, from 26 cases
lost: tabu
  annealing beats tabu by 0.00437 to 1.23, from 98 cases
```
So at 95% confidence, annealing is the fastest, and takes from 0.115 to 5.35 seconds less than greedy on average. It won because both of the others had lost. Before you rely on a race of your own, read [Avoiding a wrong winner](#avoiding-a-wrong-winner). demo/main.stet is a longer example, which picks the best two of six bin-packing heuristics.

### The words that it uses
- A **case** is one test input, and a **trial** is one candidate's run on one case, which gives a score. Candidates and cases are both numbered from 0.
- A candidate's **true mean** is its mean score over the whole workload that your cases are drawn from. The best candidates are those with the best true means.
- One candidate's **lead** over another is how much better its true mean is. A race can't know that exactly, so it keeps a lower and an upper **bound** on it. A candidate is **clearly ahead** of another if the lower bound is above 0.
- A race has a **winning place** for each winner that you ask for, and a **losing place** for each other candidate. The winners aren't ranked among themselves.
- A candidate is **accepted** when the race decides that it has won, and **dropped** when it decides that it has lost. Its **rivals** are the candidates that the decision compares it with.
- A **survivor** is a candidate that hasn't won or lost, and that you haven't withdrawn. An outcome lists the survivors as `unresolved`.
- A **margin** is a difference that's too small to matter to you. If you give one, a near tie can be **settled** for the **leaders**, which are the survivors with the best means so far. Their **gap** is the least margin that would do that.

### Rules and calls
| Field of `Rules` | What it says | Default |
|-|-|-|
| `worst_score`, `best_score` | The range of the scores, and so which way is better | |
| `budget` | The most `trials` to run, and how many `cases` there are if they can run out | |
| `winners` | How many candidates to pick | 1 |
| `confidence` | The least chance that every bound and decision of the race is right, or right to within the margin if it's marked so | 0.95 |
| `cases_at_once` | How many cases may be under way. Raise it if you have more workers than survivors | 1 |
| `margin` | How small a difference doesn't matter, in the scores' units. It has to be narrower than their range, and 0 means none. The race never picks one for you | 0 |

| Call | What it does |
|-|-|
| `Race.new(names, rules)` | Begins a race. A candidate's number is its position in `names` |
| `run(measure)` | Runs one trial at a time until the race ends, starting with any that are pending. If `measure` fails, call it again to carry on |
| `next_trial()` | Hands out a trial for you to run, or none if the race has ended or is waiting for scores |
| `report(trial, score)` | Takes a score. Scores may come back in any order |
| `score(trial)` | Gives back the score that the race took for a trial, at any time and whatever became of its candidate. It's none if the race took none, or has no such candidate or case |
| `pending()` | Lists the trials whose scores are still needed, earliest case first |
| `state()` | Returns `:running`, `:decided`, `:out_of_trials` or `:out_of_cases` |
| `outcome()` | Lists the `winners`, the `losers`, the `withdrawn` and the `unresolved`, at any time. Each winner and loser has its `evidence`, and each loser has its `earlier_winners`. It also gives the `leaders` and their `gap`, or the `margin` that settled the race |
| `lead(a, b)` | Gives the bounds on how much better a is than b, in the scores' units |
| `raise_budget(budget)` | Lets an unresolved race go on. If you don't give `cases`, it keeps its limit on them. You can raise that limit, but not lift it |
| `set_margin(margin)` | Replaces the margin, and tries it at once, even if the budget has run out or scores are pending. A bad one fails with `BadRules.margin` |
| `withdraw(candidate)` | Takes an unresolved candidate out of the race, even if the budget has run out or its scores are pending. A refusal is a `BadWithdrawal`, which says why |
| `withdraw_together(candidates)` | Withdraws all of a list, or none of them, and decides nothing until they've all gone |

For parallel workers, call `next_trial` whenever one is free, and `report` whenever one finishes, until `state()` isn't `:running`. A case is compared once all the survivors have completed it and every case before it. So one missing score holds up the race, which has no more than `cases_at_once` cases under way meanwhile.

A trial is charged to the budget when it's handed out, and running a pending trial again costs nothing more. A case isn't begun unless the budget covers it for every survivor, so a few trials may be left over. A copy of a `Race` is a race of its own, and will hand out the same trials again.

## Avoiding a wrong winner
The confidence depends on you in four ways.
- The cases have to be independent draws from the workload that you care about. Use a case's number as a seed, or as a position in a list that you've shuffled, as below. Don't cycle through a short list: set `budget.cases` to its size.
- Every trial needs a score. If a worker was lost, run its trial again. If the candidate itself crashed or timed out, report the score that this deserves, such as the worst. But that caps its score, which can change who is best, as below. If you can't use it at all, withdraw it.
- Each candidate has to stay the same throughout. If one breaks for good partway, don't give it the worst score from then on: those that it has beaten stay dropped, so a worse one could win. Withdraw it, or start again if that's refused.
- The range has to be declared beforehand. Keep it narrow, since the cases that it takes grow with the range divided by the lead. But don't make it so narrow that you have to cap scores that matter.

### Capped scores
**A cap can change which candidate is best.** The race only ranks the scores that you report. Say that b always takes 3 seconds, and a takes 1, but 100 on every twentieth case, so its mean is 5.95. With a range from 10 to 0, and 10 reported for those cases, a's mean is 1.45, and it's "Decided after 80 trials" for a. With a range from 100 to 0 and the real scores, it's "Decided after 580 trials" for b.

A cap is right if everything beyond it is equally bad for you, as when you'd give up after 10 seconds in real use too. If it matters how far beyond a score goes, choose a range and a timeout that cover the worst that you could really meet, though that takes more trials. A race's range can't be widened. If it proves too narrow, begin a new race, and run any trial that you capped again instead of reusing its score.

### A list of cases
**Shuffle your list, or you can get a confident wrong winner.** The race takes cases by their numbers, and can't see how your list is ordered. It stops as soon as a lead is clear, so it may only ever see the start. If a wins the first 10 of 100 cases by 1 to 0, and b wins the other 90, it's "Decided after 14 trials" for a, with no warning. Shuffle the list once, before the race, so that every candidate gets the same case for each number:
```stet
import local/race { Budget, Race, Rules }
import random

fn main() {
  // Each case gives a's score and b's. Yours would hold the input for a trial.
  var cases = List.filled(10, [1.0, 0.0]) + List.filled(90, [0.0, 1.0])
  var rng = random.new(1)
  rng.shuffle(edit cases)

  budget = Budget { trials: 1000, cases: cases.size }
  var race = Race.new(["a", "b"], Rules { worst_score: 0.0, best_score: 1.0, budget })
  race.run(trial => cases[trial.case][trial.candidate])
  Console.print("{race.outcome()}")
}
```
```
Decided after 26 trials.
won: b
  every losing place was filled
lost: a
  b beats a by 0.0515 to 1.00, from 13 cases
```
Pick the seed before you see any scores, and keep it, since starting again from old scores needs the same order.

## How it decides
Each ordered pair of candidates has a lower bound on the mean of its differences. It's a betting confidence sequence, which floor.stet derives, so it holds after every case at once, and gets tighter sooner if the differences are steady. The risk, which is 1 − `confidence`, is split evenly among these bounds.

There are two kinds of exact decision. A candidate is dropped when it's clearly behind enough rivals to fill the winning places that are still open. It's accepted when it's clearly ahead of enough rivals to fill the losing places, or when those are full. The last winning place is only given once they're full, so that each loser has a rival to name. Without a margin, a tie for the last place stays unresolved.

So a loser names the rivals for the places that were open, and the `earlier_winners` that had taken the others, in the order of their acceptance. In a race for two places, that's printed as:
```
lost: c
  b beats c by 0.00282 to 0.403, from 32 cases
  a had already won a place
```

### Near ties
The `leaders` are the survivors with the best means on the cases compared so far, one for each winning place that's open. Equal means favor the one that's earlier in your list. The `gap` is the most by which any other survivor could be better than any leader, by the present bounds. An undecided race's outcome has both, once the gap is narrower than the range:
```
Not decided: the budget ran out after 100 trials.
unresolved: a
unresolved: b
  leads so far
A margin of 0.0725 would settle it.
```
After each case, the exact decisions come first. Then, if you have a margin and the gap is no more than it, the margin settles the race: the other survivors are dropped and the leaders are accepted. Those decisions have `is_within_margin` set. You can pick the margin after seeing the gap, at no cost in confidence, so `if race.outcome().gap is some(gap) { race.set_margin(gap) }` gives:
```
Decided after 100 trials, within a margin of 0.0725.
won within the margin: b
  every losing place was filled
lost within the margin: a
  a is at most 0.0725 better than b, from 50 cases
```
At your confidence, no loser's true mean is then better than any winner's by more than that margin, and the decisions that aren't marked are exactly right.

### Withdrawing candidates
After `withdraw`, the race is for the best of your other candidates, with the same winning places and one losing place fewer. The exact decisions and then the margin are tried at once, and then the cases that were only waiting for that candidate are compared. Its trials stay charged, and the bounds don't get tighter. The outcome lists the `withdrawn` in the order of their withdrawal:
```
Decided after 30 trials.
won: a
  every losing place was filled
lost: b
  a beats b by 0.0619 to 1.00, from 9 cases
withdrawn: c
```
**If several have to go, use `withdraw_together`.** If you withdraw them one at a time, the first withdrawal can make the second a winner, and then it can't be withdrawn. `race.withdraw_together([0, 1])` checks each in your order, as if those before it were gone and nothing had been decided since. The first refusal is the answer, and then nobody is withdrawn. Otherwise they're listed in your order, and the decisions, the margin and the waiting cases are tried once they've all gone. Naming nobody changes nothing, even in a decided race.

| `BadWithdrawal` | When |
|-|-|
| `:no_such_candidate(number)` | The number is no candidate's |
| `:already_won(candidate)`, `:already_lost(candidate)`, `:already_withdrawn(candidate)` | It isn't unresolved, or you've named it twice |
| `:needed_as_rival(candidate, loser)` | That loser would be left with fewer rivals than it needed, not counting any that are withdrawn |
| `:too_few_left(candidate)` | It passes the checks above, but would leave fewer candidates than winning places, not counting losers. This only happens with several together |

**You can't withdraw a candidate that a loser still needs as a rival.** If c lost to a alone, then without a it might be the best of the rest, and a decision is never taken back. Only the rivals that a loser names count, even where other bounds would show that it's still a loser, as they can with one place too. Racing on won't find the best of the rest, so start again.

### Starting again from your scores
Begin a new race with the same list of candidates and the same cases. Before its first trial, withdraw those that have to go, including any that you'd withdrawn from the old race. Then take each score from the old race where it has one. Here a has to go, but c lost to it alone:
```stet
import local/race { Budget, Race, Rules, Trial }

// a and c are steady, and b swings between 0 and 1.
fn measure(trial: Trial) -> F64 { [0.68, F64(trial.case % 2), 0.54][trial.candidate] }

fn main() {
  rules = Rules { worst_score: 0.0, best_score: 1.0, budget: Budget { trials: 180 } }
  var first = Race.new(["a", "b", "c"], rules)
  first.run(trial => measure(trial))
  first.withdraw(0) catch refusal { Console.print("Refused: {refusal}") }

  var again = Race.new(first.outcome().names, Rules { ..rules, budget: Budget { trials: 10_000 } })
  again.withdraw_together(first.outcome().withdrawn + [0])
  again.run(trial => first.score(trial) else measure(trial))
  Console.print("{again.outcome()}")
}
```
```
Refused: candidate 2 lost to candidate 0, and might deserve a place without it
Decided after 5,174 trials.
won: c
  every losing place was filled
lost: b
  c beats b by 0.00000172 to 0.0813, from 2,587 cases
withdrawn: a
```
The new race has to ask for each trial first, by `run` or `next_trial`, or `report` refuses its score. It charges each trial as usual, even one whose score is old, so its budget has to cover those too. If your cases can run out, give it `cases` again.

### What it costs
With n candidates, a race holds about 140 n² + 1,100 n bytes, plus its evidence, each loser's earlier winners, and about 9 bytes for each trial. Its own work came to 0.1 to 0.2 ms a trial with 1,000 candidates, and under 1 µs with two. `pending` looks at every case that's under way, so with a large `cases_at_once`, check `state` after each score instead. Do that in a wide race too, since `outcome` ranks the survivors and compares each leader with each of the rest. With 1,000 survivors, that took 0.7 ms for one place and 7 ms for 500. Withdrawing one of 1,000 candidates took 8 to 20 ms, and withdrawing 1,000 of 2,000 together took under 0.1 s.

## What's proved
These five promises matter most.

1. **If the bounds that a race cites are true, its winners and losers are right,** apart from those that are marked as within the margin. They're judged among the candidates that you haven't withdrawn.
2. **A margin costs no more than it says.** If those bounds are true, no loser's true mean is better than any winner's by more than the margin that settled the race, whether or not either is marked.
3. **Candidates are compared fairly.** No bound takes in a case until both of its candidates have completed it.
4. **Every loser names at least one rival, with the bounds between them, and gets no new trials.** No decision is taken back or changed.
5. **Running out of budget is never reported as a win.** A race is `:decided` only if no candidate is unresolved and every winning place is filled, and a printed report begins with "Decided" exactly if the race is `:decided`.

The proofs hold for any number of candidates, any rules and any order of calls. They rely on what Stet's own libraries claim, some of which is assumed. The rest of this section gives the smaller promises.

**Bounds**
- Every bound that a race cites, or that `lead` gives, is just what the formula in floor.stet gives for the two candidates' reported scores, at an even share of the risk that you stated.

**Decisions**
- Unless a loser lost within the margin, each rival that it names is clearly ahead of it.
- A loser's `earlier_winners` are just the winners that were decided before it, in that order. Their number and its `rivals_needed` add up to the number of winning places, and none of them is also named as its rival. A winner has none.
- When a race makes decisions, it makes all those that the bounds allow by the rule in [How it decides](#how-it-decides).
- Each candidate is a winner, a loser, withdrawn or unresolved, and only one of those.
- A race is `:out_of_trials` only if its budget can't cover another case, and `:out_of_cases` only if the survivors have completed them all.
- A printed report has a line for each piece of evidence, each earlier winner and each withdrawn candidate.

**The margin**
- A race is only settled by the margin that it has at the time, and never by 0. The outcome gives that margin exactly if some decision is marked, and the race is then `:decided`.
- A loser within the margin names each winner within the margin as a rival, and its bounds put it no more than the margin ahead of any rival. Such a winner needs no rival, and names none.
- If the outcome gives a gap, its leaders are survivors, one for each winning place that's open. The gap is the most by which the bounds let another survivor be better than a leader, and is always above 0.
- `set_margin` takes a margin exactly if it's at least 0 and narrower than the range, and one that's refused changes nothing. No other call changes the margin, and no call changes a decided race's decisions or the margin that settled it.
- If the outcome gives a gap, `set_margin` takes it. That or any larger margin that it takes decides the race for just those leaders, and a smaller one decides nobody.

**Withdrawals**
- `withdraw` takes a number exactly if it's an unresolved candidate's, and every loser would still name as many rivals as it needed, not counting the withdrawn. One that's refused changes nothing. It's never refused as `:too_few_left`.
- `withdraw_together` takes a list exactly if its numbers are different unresolved candidates', enough that haven't lost are left for the winning places, and every loser would still name as many rivals as it needed without any of them. A list that's refused, or empty, changes nothing.
- Each call adds all those that you named to the end of `withdrawn`, in your order, and no other call changes that list. It leaves the trials, their scores and the budget as they were, and leaves no case waiting that all the survivors have completed.
- A withdrawn candidate gets no new trials, has none pending, never wins and is never a leader. No decision that its withdrawal leads to, or any later one, cites a bound on it, and the gap leaves it out.

**Trials and scores**
- `next_trial` gives no trial to a candidate that was dropped or accepted, and never gives the same one twice. It keeps to `cases_at_once`, and to the last limits on trials and on cases that you gave and the race accepted. It gives each survivor a case before it gives any of them the next, and gives nothing unless the race is `:running`.
- `raise_budget` takes a budget exactly if it's no smaller. If that gives no `cases`, the race keeps its limit on them, or keeps having none. No call lifts the limit, and neither `pending` nor `run` picks a case beyond it. Only `raise_budget` changes the budget, and one that's refused changes nothing.
- `pending` lists just the survivors' trials that were handed out and have no score, earliest case first. A race is `:running` while it lists any, and a running race always has one of those or a trial to give.
- Each trial that `run` picks is a survivor's, has no score, and is on the next case to be compared. If `run` returns without failing, the race has ended.
- A score is taken exactly if it's in range, was asked for and isn't a repeat, and is then kept as it was given. One that's refused changes nothing, and the refusal says if it was out of range or a repeat.
- `score` gives none for every trial of a new race. Once `report` takes a score, `score` gives just that for the trial from then on, and what it gives for the others stays the same. No other call changes what it gives, except that `run` adds scores.
- `Race.new` succeeds exactly if the names all differ, `winners` is from 1 to their number, `confidence` is above 0 and below 1, `cases_at_once` is at least 1, the range's width is finite and at least about 2.2e-308, and the margin is one that `set_margin` would take.

**Panics and endless loops**
- `next_trial`, `score`, `pending`, `state`, `outcome`, `raise_budget`, `set_margin` and a valid call of `lead` always end, and never panic.
- `Race.new`, `report`, `withdraw` and `withdraw_together` always end. They can't panic, unless they look up the lead of a candidate that doesn't exist. That they don't is checked on every call.

Running out of memory isn't covered. Nor is it proved that `run` ends, or that `run` and printing never panic, and the other proofs about them are of the calls that return. Those about `run` were made only for a `measure` that fails with an `Int` or not at all.

## What's only tested
**It isn't proved that the bounds are true at the confidence that you stated,** and the first two promises depend on them. That rests on the argument in floor.stet, on its table of stakes and shares, and on floating-point arithmetic. The argument assumes independent draws, so it doesn't cover a shuffled list. Tests work out the exact error rate for streams and shuffled lists of two values, and for races of up to twelve candidates at risks down to one in a billion. They also recompute the bounds in another way, and count the mistakes in hundreds of simulated races, some with margins or withdrawals.

These are tested too, some by comparing races with a plain model while their margins change and their candidates are withdrawn.
- **Decisions.** Each is made on the very case or withdrawal that allows it, and names every rival that counts. A winner's `rivals_needed` is right, and a race takes few trials.
- **The margin.** The leaders have the best means, with ties to the earlier candidate. The margin is tried after the exact decisions, and makes its own in the order that NOTES.md gives.
- **Withdrawals.** A refusal gives the first reason that applies, and the order of a list that's taken only shows in `withdrawn`. The exact decisions and the margin are tried before the cases that were waiting, and the race runs again if its budget now covers a case.
- **Starting again.** A race that starts from another's scores runs only the trials that have none, and ends as if it had run them all.
- **`run`.** It calls `measure` once for each trial that it picks, and again only if that call failed or its score was refused. It adds the scores that `measure` gave, and no others.
- **The order of scores.** It doesn't change a decision, though with more than one case at once, it can change how soon the budget runs out. A withdrawal or a new margin acts on the cases that have been compared by then.
- **Trials.** A case isn't begun unless the budget covers it for every survivor, and `pending` lists no trial twice.
- **Speed.** A backlog of pending trials doesn't slow `next_trial`, `report`, `state` or `run`. Withdrawing candidates together is far quicker than one at a time.
- **Wording.** A printed report's lines name the right winners, losers and rivals, in the right order, and round the bounds outward and the gap up. `Race.new` gives the right reason for a refusal.

## What's checked at run time
`lead` checks that it's given two different candidates of the race, and panics otherwise. Printing an `Outcome` that you've edited panics if it has a candidate with no name.

## Where the code is
| File | What it holds |
|-|-|
| race.stet | `Race` and its calls. It's the only module that a caller imports |
| rules.stet, budget.stet | What a caller declares |
| outcome.stet, decision.stet | What a caller gets back, and the printed report |
| ledger.stet | The trials that were handed out, and their scores |
| floor.stet, leads.stet, totals.stet | The formula for one bound, the bounds for every pair, and the totals that pick the leaders |
| standings.stet, standings/ | Each candidate's status, and the exact decisions, margins and withdrawals that change it |
| truths.stet, order.stet, proofs/ | Definitions and lemmas that only the claims use |
| tests/, test/ | Tests through the public calls, with their helpers in tests/helpers.stet, and scripts that hold large races |
