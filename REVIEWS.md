# Reviews

## 2027-01-08, at e2ba427
I found no wrong answer and no panic, and two bugs of speed.

### What I tried
All of it was from a separate project that imports the package, built with `stet build`.
- 40,000 surveys and 40,000 exact searches, against a new model in Python's fractions. They had many ties, single rates, negative and 130-bit numbers, wrong plans, weak and broken floors, earlier answers inside and outside the interval, steps from 3 down to 1/10^30, and every refusal. Every question, report and kind of failure matched.
- 120,000 calls of `parse`, `from_float`, and `to_float` with `to_fixed`, on odd text, halves, and the smallest and largest floats. All matched.
- A search inside an optimizer, an optimizer that fails partway, and the largest limit.
- Times for four smooth optimizers with exact floors, fixed gaps and percentage gaps, and for 100,000 ranges or earlier answers.

### Bugs, worst first
**1. With floors that are 0.1% below the cost, a survey of 100 calls can run for more than five minutes.**
- Input: the interval is 1 to 8, the tolerance is 1/10, the limit is 100, and there's no step. At rate r the optimizer returns fixed 2r³ and per unit −3r², as in the ticket's case 7. That costs −r³, and its floor is 1001/1000 of that, so the floor is true.
- Right answer: a report within seconds. The ticket that asked for `survey` is about a solver that "stops within 0.1%", and says that "a thousand calls of an instant optimizer should take a few seconds at most". README.md gives 2 to 15 seconds for 1,000 calls on a cubic, and says that a tolerance stops it sooner.
- What it did: I stopped it after five minutes, with no report. A limit of 55 took 0.4 s, 58 took 23 s and 59 took 88 s, of which 7 s were the optimizer's. By then the rates had 267,875 bits, and were doubling in length with each call. With exact floors, a tolerance of 0.52 or a step of 1/1,000,000, it takes 0.02 s or less.
- The same ticket's rule picks these questions, so the owner may have to choose between that rule and the speed.

**2. A survey with 100,000 ranges takes minutes, even if it asks nothing.** This is minor, since few users will have so many, and README.md does give 14 seconds for 50,000 calls.
- Input: plan k has fixed k² and per unit −2k. The optimizer returns the k that's nearest to the rate, the even one at a half, with its cost as the floor. The interval is 0 to 100,000, with no tolerance and a limit of 1,000,000.
- Right answer: a report within seconds. `explore` asks about the same rates, and takes 0.34 s.
- What it did: it took 139 s. On 1 to 100,000, with a limit of 0 and an earlier answer for each whole rate, highest first, it took 84 s. With 25,000 such answers it took 3 s, and with 50,000 it took 14 s.

### For the owner to decide
README.md or NOTES.md names each of these gaps. I tried them, and each could hurt a user. Costs are (fixed, per unit).
1. **Should a survey try the multiple on the other side?** This is the open question in NOTES.md, and it can cost far more than the example there. Take plans (0, 1000), (400, 0) and (10, 4) on 0 to 100, with exact floors, no tolerance, a step of 1 and a limit of 100. The first tie, 2/5, rounds to 0, so it stops after the two ends and isn't cut short. It never finds (10, 4), which is best at every whole rate from 1 to 97, and its safest plan has a regret of 400 where 10 was possible. Asking about 1 would have found that plan. The only warning is the `doubt` of 1992/5, and README.md's advice to use a finer step is no help if the solver can't take one.
2. **Should one weak answer end a survey?** Take truck, rail and barge on 1 to 6, with an earlier answer of truck at 20/7 and a floor of 0, as from a solver that ran out of time. Even with an exact optimizer and 100 calls, it asks only about the ends, never finds rail, and isn't cut short. It reports a doubt of 286/7. The user has to leave that answer out to get any further.
3. **Should a survey that fails hand back its answers?** An optimizer that failed at its 100th call got back only its own failure. The 99 good answers are lost unless the caller kept them, and with a slow solver they may have taken hours.
4. **Is it enough that the safest plan is one of those found?** With plans (0, 10), (100, −10) and (51, 0) on 0 to 10, `explore` picks the first, with a regret of 100. The third's is only 51, but it's never best, so it's never found. SPEC.md asks for this.
5. **Is it enough that `explore` trusts an optimizer that never contradicts itself?** One that returns truck at both 1 and 6 gets one range and a regret of 0, though barge saves 110 at 6. The package can't notice that.

## 2027-01-08, at 19ac7e4
This review looked where the one above didn't. I found no wrong answer and no panic, and a worse case of its first bug.

### What I tried
All of it was from a separate project that imports the package, apart from the demo and `stet release`, which both work.
- 13,727 searches on 1,000 knapsack problems, with an exact solver and a greedy one whose floor is the fractional bound, running in another process. Every doubt and regret held against every plan that exists. Surveys that were continued one call at a time, from shuffled answers that had been saved as text, matched a single run. I also continued them with another interval, tolerance, step or solver.
- Arithmetic, printing and rounding on 10,000 pairs of fractions of up to 40,000 bits, including Fibonacci numbers and numbers beside a power of two. All matched Python's. So did 500 pairs in a JavaScript build, where 100 of the knapsack problems passed too.
- Plans whose `details` are a text, a Map, a tree, an optional, a Frozen or a NaN, since the proofs don't cover those. Each range kept its own.
- 32 surveys at once whose optimizers wait, the largest and smallest decimals, and the wording of every failure.
- Times for 1,000 calls with floors that are noisy, keep improving or are seldom exact, with and without a step. Apart from the bug below, each took under a second. With steadily improving floors, 10,000 calls took 19 s. A survey of 1,000 plans of 1 MB each used 2.9 GB.

### Bugs
**1. Even with exact floors and a tolerance, a survey of 20 calls can run for more than five minutes.** The first bug above needed weak floors and about 60 calls, and exact floors avoided it. So try any cure on both.
- Input: the interval is 1 to 8, the tolerance is 1/100, the limit is 20, and there's no step. The optimizer is a ridge regression with five weights, and the rate r is its penalty. For k from 1 to 5, weight w is k / (k + r). The fixed cost is the sum of k(w − 1)², the per-unit cost is the sum of w², and the floor is that plan's cost, which is the true minimum.
- Right answer: a report within seconds. The ticket that asked for `survey` says that "a thousand calls of an instant optimizer should take a few seconds at most". README.md warns that rates can get long, but also says that a tolerance stops such a search sooner. Here neither the tolerance nor a small limit gets the user a report in good time.
- What it did: I stopped it after five minutes, with no report. A limit of 8 took 0.2 s, 10 took 5 s and 16 took 39 s, of which 3 s were the optimizer's. With ten weights, a limit of just 10 also ran for more than five minutes. With five weights, no tolerance and a step of 1/1,000,000, 1,000 calls took 0.2 s.

### For the owner to decide
These are in addition to the five above. I tried each, and each could hurt a user.
1. **Should one weak floor take up all the calls?** Use fixed r² and per unit −2r on 0 to 8, with no tolerance, no step and a limit of 100. Every floor is exact, but the one at 8 is 100 too low, as from a solver that once ran out of time. It asks 0, 8, 4, 6, 7, 15/2 and so on toward 8. Ninety calls are above 7.99, and none is between 0 and 4, where a plan that it missed saves 4. With that floor exact, no missed plan saves more than 1/256. The ticket's rule asks for this, and the doubts are right. A step of 1/100 avoids it.
2. **Should a step that can't be read mean no step?** `step` is optional, and so is the result of `Fraction.parse`. So `step: Fraction.parse(text)` compiles, and works for "0.01". For "1e-2", or "0.01" with a newline after it, the survey silently has no step, and asks a solver of whole cents about 20/7. `step: Fraction.from_float(0.01)` compiles too, and asks about rates that aren't quite whole cents. README.md's section on the step warns of neither.
3. **Should there be a way to save answers, and continue in a later run?** `json.encode` doesn't compile for them, so a user has to write each fraction as text. But `parse` by default refuses some that the package prints. After 8 calls of bug 1's survey, three answers had a fixed cost that it wouldn't read back. A larger `max_digits` reads them, but README.md doesn't mention that limit.
