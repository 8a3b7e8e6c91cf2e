# Notes

## Open questions
- **Is regret an amount or a percentage?** It's taken to be an amount: what a plan costs at a rate, less what the best plan costs there. A percentage would have no meaning for costs that are zero or negative.
- **Is it an error when a later answer shows up an earlier one?** SPEC.md only names an answer that's worse than a plan already known. The other order is reported in the same way, since the earlier answer can't have been the best, and the ranges would be wrong.
- **Should a search that's stopped early return what it has found?** It returns nothing, and an optimizer whose best plan changes smoothly never gets a report. The alternative is a limit on calls or on regret, with a report that's marked as approximate.
- **Should a solver that works in floats be allowed a tolerance?** It gets none, so a rounding error can be reported as an optimizer error. With a tolerance, a range's plan would only be nearly the best.

## Rules that must always hold
1. The ranges cover the interval that I asked for, with no gaps and no overlaps.
2. Neighboring plans cost exactly the same where they meet.
3. If my optimizer is right, no plan is cheaper than a range's plan anywhere in that range.
4. My optimizer is never asked about the same rate twice, or about one outside the interval.
5. An answer that's worse than another plan that my optimizer gave is reported as its error, and a correct optimizer is never blamed.
6. The safest plan never costs me more than its stated regret, and no other plan that was found has a smaller worst regret.
7. Finding n ranges takes at most 2n + 1 calls of my optimizer, and it isn't called again once it has failed or contradicted itself.
8. Two fractions are `==` exactly when they're the same number.

## Other rules that a user would notice
- A plan that's best at just one rate gets no range, unless that rate is the whole interval. If the optimizer returned it, it can still be the safest.
- Plans with the same fixed and per-unit costs share one range, which has the one that was returned for the lowest rate.
- Of plans that are equally safe, the one that was returned for the lowest rate is chosen. If its regret is the same at both ends, `worst_at` is the low end.
- The optimizer is asked about the low end, then the high end, and then always about the lowest gap that's still open. So the same answers always lead to the same questions.
- A search that fails returns none of its answers.
- `Fraction.parse` refuses a number of more than 5,000 digits, unless it's given a larger `max_digits`.
- `to_fixed` rounds a half to the even digit.
