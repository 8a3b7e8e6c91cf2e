# Notes

## Open questions
None.

## Rules that must always hold
Of `explore`, which is exact and has no partial report:

1. The ranges cover the interval that I asked for, with no gaps and no overlaps.
2. Neighboring plans cost exactly the same where they meet.
3. If my optimizer is right, no plan is cheaper than a range's plan anywhere in that range.
4. My optimizer is never asked about the same rate twice, or about one outside the interval.
5. An answer that's worse than another plan that my optimizer gave is reported as its error, and a correct optimizer is never blamed.
6. The safest plan never costs me more than its stated regret, and no other plan that was found has a smaller worst regret.
7. Finding n ranges takes at most 2n + 1 calls of my optimizer, and it isn't called again once it has failed or contradicted itself.

Of fractions:

8. Two fractions are `==` exactly when they're the same number.

Of `survey`, which can stop early:

9. It's an optimizer error exactly when some answer's plan breaks some answer's floor, so if my floors are true I'm never blamed. Nothing is asked after that, or after my optimizer fails.
10. If my floors are true, no plan beats a range's plan in that range by more than its doubt, and the safest plan's regret never exceeds what's stated.
11. The ranges cover the interval, and neighboring plans cost exactly the same where they meet.
12. I'm never asked twice about a rate, about one that has an earlier answer, about one outside the interval, or beyond the limit. That holds with a step too.
13. Continuing from a cut-short report's answers, with the same step, asks just what a larger limit would have.
14. With floors equal to the plans' costs, no tolerance, no step, no earlier answers and calls to spare, it asks about the same rates as `explore`, and gives the same ranges and safest plan.
15. With a step, every rate that I'm asked about, other than the two ends, is a whole multiple of it.
16. With a step, and floors equal to the plans' costs, a search that isn't cut short has missed no plan that saves more than the tolerance at any multiple in the interval.
17. With a tolerance above zero and no step, every rate that I'm asked about, other than the two ends, has a denominator of at most 10^18 or is a multiple of the fine step. That's 1/10^18, times the interval's width if that's less than 1.

## Other rules that a user would notice
- Regret, doubt and tolerance are amounts, and not percentages.
- A plan that's best at just one rate gets no range, unless that rate is the whole interval. If the optimizer returned it, it can still be the safest.
- Plans with the same fixed and per-unit costs share one range, which has the one that was returned for the lowest rate.
- Of plans that are equally safe, the one that was returned for the lowest rate is chosen. If its regret is the same at both ends, `worst_at` is the low end.
- `explore` asks about the low end, then the high end, and then always about the lowest gap that's still open. So the same answers always lead to the same questions.
- If `survey` has several reasons to refuse, it gives the first of these: a backward interval, a negative tolerance, two earlier answers for one rate, too low a limit, a step of zero or less. A refusal comes before an error in the earlier answers. A negative limit is always too low.
- If several floors are broken at once, the error names one of them. A plan is checked against its own floor first.
- A search that fails returns none of its answers.
- `Fraction.parse` refuses a number of more than 5,000 digits, unless it's given a larger `max_digits`.
- `to_fixed` rounds a half to the even digit.
