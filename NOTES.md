# Notes

## Rules that must always hold
Of both searches:

1. The ranges cover the interval that I asked for, with no gaps and no overlaps, and neighboring plans cost exactly the same where they meet.
2. My optimizer is never asked about the same rate twice, or about one outside the interval. A survey never asks about one that has an earlier answer, or beyond my limit on calls.
3. It's an optimizer error exactly when my answers contradict each other, so a correct optimizer is never blamed. In `explore`, that's when one answer is worse than another's plan. In `survey`, it's when some answer's plan breaks some answer's floor. Nothing is asked after that, or after my optimizer fails.
4. If my optimizer is right, or in a survey if its floors are true, no plan beats a range's plan anywhere in that range: not at all in `explore`, and by no more than the range's doubt in `survey`.
5. On the same condition, the safest plan never costs me more than its stated regret, and no other plan that was found has a smaller worst regret.

Of `explore`, which is exact and has no partial report:

6. Finding n ranges takes at most 2n + 1 calls of my optimizer.

Of `survey`, which can stop early:

7. Continuing from a cut-short report's answers, with the same step, asks just what a larger limit would have.
8. With floors equal to the plans' costs, no tolerance, no step, no earlier answers and calls to spare, it asks about the same rates as `explore`, and gives the same ranges and safest plan.
9. With a step, every rate that I'm asked about, other than the two ends, is a whole multiple of it. With no step and a tolerance above zero, each such rate has a denominator of at most 10^18 or is a multiple of the fine step. That's 1/10^18, times the interval's width if that's less than 1.
10. With a step, and floors equal to the plans' costs, a search that isn't cut short has missed no plan that saves more than the tolerance at any multiple in the interval.

Of fractions:

11. Two fractions are `==` exactly when they're the same number.

## Other rules that a user would notice
- Regret, doubt and tolerance are amounts, and not percentages.
- A plan that's best at just one rate gets no range, unless that rate is the whole interval. If the optimizer returned it, it can still be the safest.
- Of plans that have the same fixed and per-unit costs, or are equally safe, the one that was returned for the lowest rate gets their shared range, or is chosen as the safest.
- If the safest plan's regret is the same at both ends, `worst_at` is the low end.
- `explore` asks about the low end, then the high end, and then always about the lowest gap that's still open. So the same answers always lead to the same questions.
- If several floors are broken at once, the error names one of them. A plan is checked against its own floor first.
- `to_fixed` rounds a half to the even digit.
