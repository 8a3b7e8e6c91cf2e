# Reviews

## 2027-01-08, at e2ba427
I found no wrong answer and no panic, and two bugs of speed.

### What I tried
All of it was from a separate project that imports the package, built with `stet build`.
- 40,000 surveys and 40,000 exact searches, against a new model in Python's fractions. They had many ties, single rates, negative and 130-bit numbers, wrong plans, weak and broken floors, earlier answers inside and outside the interval, steps from 3 down to 1/10^30, and every refusal. Every question, report and kind of failure matched.
- 120,000 calls of `parse`, `from_float`, and `to_float` with `to_fixed`, on odd text, halves, and the smallest and largest floats. All matched.
- A search inside an optimizer, an optimizer that fails partway, and the largest limit.
- Times for four smooth optimizers with exact floors, fixed gaps and percentage gaps, and for 100,000 ranges or earlier answers.

### Bugs, worst first
**1. With floors that are 0.1% below the cost, a survey of 100 calls can run for more than five minutes.**
- Input: the interval is 1 to 8, the tolerance is 1/10, the limit is 100, and there's no step. At rate r the optimizer returns fixed 2r³ and per unit −3r², as in the ticket's case 7. That costs −r³, and its floor is 1001/1000 of that, so the floor is true.
- Right answer: a report within seconds. The ticket that asked for `survey` is about a solver that "stops within 0.1%", and says that "a thousand calls of an instant optimizer should take a few seconds at most". README.md gives 2 to 15 seconds for 1,000 calls on a cubic, and says that a tolerance stops it sooner.
- What it did: I stopped it after five minutes, with no report. A limit of 55 took 0.4 s, 58 took 23 s and 59 took 88 s, of which 7 s were the optimizer's. By then the rates had 267,875 bits, and were doubling in length with each call. With exact floors, a tolerance of 0.52 or a step of 1/1,000,000, it takes 0.02 s or less.
- The same ticket's rule picks these questions, so the owner may have to choose between that rule and the speed.

**2. A survey with 100,000 ranges takes minutes, even if it asks nothing.** This is minor, since few users will have so many, and README.md does give 14 seconds for 50,000 calls.
- Input: plan k has fixed k² and per unit −2k. The optimizer returns the k that's nearest to the rate, the even one at a half, with its cost as the floor. The interval is 0 to 100,000, with no tolerance and a limit of 1,000,000.
- Right answer: a report within seconds. `explore` asks about the same rates, and takes 0.34 s.
- What it did: it took 139 s. On 1 to 100,000, with a limit of 0 and an earlier answer for each whole rate, highest first, it took 84 s. With 25,000 such answers it took 3 s, and with 50,000 it took 14 s.

### For the owner to decide
README.md or NOTES.md names each of these gaps. I tried them, and each could hurt a user. Costs are (fixed, per unit).
1. **Should a survey try the multiple on the other side?** This is the open question in NOTES.md, and it can cost far more than the example there. Take plans (0, 1000), (400, 0) and (10, 4) on 0 to 100, with exact floors, no tolerance, a step of 1 and a limit of 100. The first tie, 2/5, rounds to 0, so it stops after the two ends and isn't cut short. It never finds (10, 4), which is best at every whole rate from 1 to 97, and its safest plan has a regret of 400 where 10 was possible. Asking about 1 would have found that plan. The only warning is the `doubt` of 1992/5, and README.md's advice to use a finer step is no help if the solver can't take one.
2. **Should one weak answer end a survey?** Take truck, rail and barge on 1 to 6, with an earlier answer of truck at 20/7 and a floor of 0, as from a solver that ran out of time. Even with an exact optimizer and 100 calls, it asks only about the ends, never finds rail, and isn't cut short. It reports a doubt of 286/7. The user has to leave that answer out to get any further.
3. **Should a survey that fails hand back its answers?** An optimizer that failed at its 100th call got back only its own failure. The 99 good answers are lost unless the caller kept them, and with a slow solver they may have taken hours.
4. **Is it enough that the safest plan is one of those found?** With plans (0, 10), (100, −10) and (51, 0) on 0 to 10, `explore` picks the first, with a regret of 100. The third's is only 51, but it's never best, so it's never found. SPEC.md asks for this.
5. **Is it enough that `explore` trusts an optimizer that never contradicts itself?** One that returns truck at both 1 and 6 gets one range and a regret of 0, though barge saves 110 at 6. The package can't notice that.
